# Notes

## Open questions
- **Which boats are "committed" to a pattern?** The spec doesn't say. Here they are all the boats
  that the pattern's arms hold or are due to catch.
- **How many arms and boats are there, and how high is a throw?** The spec gives no numbers. The
  server's sizes are 26 arms (A to Z), 234 boats, typed heights of up to 99 and rows of up to 32
  throws.
- **May one player disturb another's pattern?** Here anyone may join it or throw a boat into it
  without asking, and it adapts. A very high throw can make its arms wait until that boat is nearly
  down.
- **May a few players keep everything?** Here two can gather all the boats by scooping and throwing,
  so that newcomers get none. An idle player keeps their arm, and one person may take all 26. The
  alternatives are to refuse a throw to an arm that has its share, and to free idle arms.
- **Should a guest hear every troupe's news?** Here they do, even with the chart off. In the largest
  troupe, one player who floods can cause 150 KB a second, and all of them over 1 MB, which would
  get a guest on a slow link dropped. The alternatives are to slow such players further, or to spell
  out a pattern only to its own arms.

## Rules that must always hold
1. I am never due to catch two boats on the same beat. A throw that would cause that is refused,
   and a refused throw changes nothing.
2. No boat is lost or doubled: each one is held, flying or afloat.
3. A boat comes down to the arm that I chose, after just as many beats as I chose.
4. A pattern is accepted only if it can repeat forever, with exactly the boats committed to it. It
   has exactly those for as long as it runs, and no arm is in two patterns.
5. When someone joins, leaves or wants a new pattern, connecting throws get us there without a
   collision. The throws and the wait that are announced are what the chart then shows.
6. The passengers cheer for a pattern that they haven't seen, and not for one that they have.

## Other rules
- An arm never drops a boat, and can hold any number. It throws at most one on a beat.
- A throw by hand is made at once, on the current beat. Only boats that are already flying can be in
  its way, since a pattern's future throws are planned again around it.
- When a pattern gains or loses a boat or an arm, the server alters it to fit, without a vote. The
  server's own throws may be higher than 99.
- A wait is announced even if no connecting throws follow it. The current beat counts as the first
  of the wait.
- The connecting throws may lead into any beat of the pattern, and which one isn't announced.
- A pattern may have no boats. It's then all rests, until someone scoops one up.
- A proposal is replaced by the next one. It lapses when an arm joins or leaves, or one of the
  pattern's boats is moved by hand.
- A row with no label is the writer's own.
- An arm can't scoop once it has nine boats, though it can be thrown more.
- When a player goes, their boats are set afloat, and those still due to the arm are as they land.
  Whoever takes the arm before then gets those, which count toward their three.
- A pattern is seen once it has been juggled for a whole period since it was last announced. It
  isn't new for having other arms, another starting beat or more repeats, or for being old patterns
  side by side. The passengers remember the latest 100,000.
- Names are 1 to 12 letters or digits, and can't differ only in case.
- The chart stands still while none of the arms that it shows has a boat in the air. Boats share
  letters once more than 26 are out. A throw that wouldn't fit loses its space, as in `a100B*`.
- The server takes 1,000 connections, lines of 8 KB, and up to 50 lines a second from each guest. A
  silent guest stays connected, even if newcomers have to be turned away. One who falls both 256 KB
  and 5 seconds behind, or reads nothing for a minute once their connection is full, is dropped.
