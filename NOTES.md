# Notes

## Open questions
- **Should a newcomer inherit a high boat?** A player can `throw 99` to themselves and quit. Whoever
  takes that arm next is still due the boat, so their first pattern waits for it, and they can't
  `join` until it's 12 beats away. Rule 7 is read as being about who has the arm when the boat is
  thrown. The alternatives are to hand out such arms last, or to let those boats land on the water.

## Rules that must always hold
1. I am never due to catch two boats on the same beat. A throw that would cause that is refused,
   and a refused throw changes nothing.
2. No boat is lost or doubled: each one is held, flying or afloat.
3. A boat comes down to the arm that I chose, after just as many beats as I chose.
4. A pattern is accepted only if it can repeat forever, with exactly the boats committed to it. It
   has exactly those for as long as it runs, and no arm is in two patterns.
5. When someone joins, leaves or wants a new pattern, connecting throws get us there without a
   collision. The throws and the wait that are announced are what the chart then shows.
6. The passengers cheer for a pattern that they haven't seen, and not for one that they have.
7. Nobody outside my pattern can throw me a boat, or join me with one, that's more than 12 beats
   from landing. Neither refusal changes a boat, a pattern or a proposal.
8. A throw by hand is refused only for these reasons, and the first that applies is given: nobody
   has the receiving arm, it's higher than 12 and to neither me nor a partner, I've already thrown
   on this beat, I hold no boat, or it would collide.
9. Whatever I do with my chart, I'm sent every line about my own arm, once and in order.

## Other rules
- The boats "committed" to a pattern are all those that its arms hold or are due to catch.
- There are 26 arms (A to Z) and 234 boats. Typed heights go up to 99, and rows up to 32 throws.
- Anyone may join a pattern or throw a boat into it without asking, within rule 7, and it adapts.
- A `join` is refused for a high boat only if there's no other reason. The refusal gives the
  joiner's latest boat, whoever threw it. The host's boats don't count.
- Players may gather any number of boats, even if newcomers then get none. An idle player keeps
  their arm, and one person may take all 26.
- A guest on a slow link hears less by following fewer arms, or by pausing. No player is slowed for
  their sake.
- An arm never drops a boat, and can hold any number. It throws at most one on a beat.
- A throw by hand is made at once, on the current beat. Only boats that are already flying can be in
  its way, since a pattern's future throws are planned again around it.
- When a pattern gains or loses a boat or an arm, the server alters it to fit, without a vote. The
  server's own throws may be higher than 99.
- A wait is announced even if no connecting throws follow it. The current beat counts as the first
  of the wait.
- The connecting throws may lead into any beat of the pattern, and which one isn't announced.
- A pattern may have no boats. It's then all rests, until someone scoops one up.
- A proposal is replaced by the next one. It lapses when an arm joins or leaves, or one of the
  pattern's boats is moved by hand.
- A row with no label is the writer's own.
- An arm can't scoop once it has nine boats, though it can be thrown more.
- When a player goes, their boats are set afloat, and those still due to the arm are as they land.
  Whoever takes the arm before then gets those, which count toward their three.
- A pattern is seen once it has been juggled for a whole period since it was last announced. It
  isn't new for having other arms, another starting beat or more repeats, or for being old patterns
  side by side. The passengers remember the latest 100,000.
- Names are 1 to 12 letters or digits, and can't differ only in case.
- The chart stands still while none of the arms that it shows has a boat in the air. Boats share
  letters once more than 26 are out. A throw that wouldn't fit loses its space, as in `a100B*`.
- The server takes 1,000 connections, lines of 8 KB, and up to 50 lines a second from each guest. A
  silent guest stays connected, even if newcomers have to be turned away. One who falls both 256 KB
  and 5 seconds behind, or reads nothing for a minute once their connection is full, is dropped.
