# Notes

## Rules that must always hold
1. I am never due to catch two boats on the same beat. My throw by hand is refused only for these
   reasons, and the first that applies is given: nobody has the receiving arm, rule 6 forbids it,
   I've already thrown on this beat, I hold no boat, or it would collide.
2. No boat is lost or doubled: each one is held, flying or afloat. One that I throw comes down to
   the arm that I chose, after just as many beats as I chose.
3. A pattern is accepted only if it can repeat forever, with exactly the boats committed to it,
   which are those that its arms hold or are due once any have been fetched. It has exactly those
   for as long as it runs, and no arm is in two patterns.
4. When someone joins, leaves or wants a new pattern, connecting throws get us there without a
   collision. The throws and the wait that are announced are what the chart then shows.
5. The passengers cheer for a pattern that they haven't seen, and not for one that they have.
6. Nobody outside my pattern can throw me a boat, or join me with one, that's more than 12 beats
   from landing. This is about whoever had my arm at the throw.
7. Whatever I do with my chart, I'm sent every line about my own arm, once and in order.
8. A command that's refused changes no boat, pattern or proposal.
9. The book touches the game only through `perform`, which is `juggle` with an entry's rows, except
   that it fetches any missing boats as the pattern begins. Nothing else fetches, and nor does a
   proposal that's still waiting, has lapsed or was replaced.
10. Until I erase it, what I kept comes back throw for throw, whichever arms perform it. The book
    never holds a title or a pattern twice, even when players race.
11. With `--data`, a `keep` or `erase` is saved before it's announced, and outlasts any restart or
    crash. After an orderly stop, the book is as its players were told, or else the stop's error
    names `book`.
12. With `--data`, a crash forgets at most the last five seconds of cheers, and an orderly stop
    forgets none.
13. A server never overwrites data that it can't read, or data in a folder that it didn't start
    with.

## Other rules

### Arms and boats
- Names follow the rules for titles: 1 to 12 letters or digits, and no two that differ only in case.
- An idle player keeps their arm, and one person may take all 26.
- An arm can't scoop once it has nine boats. It can be thrown any number, even if newcomers then get
  none, and it never drops one. It throws at most one on a beat.
- A throw by hand is made at once, on the current beat. Only boats that are already flying can be in
  its way, since a pattern's future throws are planned again around it.
- When a player goes, the boats that they hold are set afloat. Those still due to the arm count
  toward the three of whoever takes it before they land.
- Of free arms whose last high boats land together, `play` gives the first.

### Patterns
- Typed heights go up to 99, and rows up to 32 throws. The server's own throws may be higher.
- A row with no label is the writer's own.
- A pattern may have no boats. It's then all rests, until someone scoops one up.
- When a pattern gains or loses a boat or an arm, the server alters it to fit, without a vote.
- A proposal is replaced by the next one. It lapses when an arm joins or leaves, or one of the
  pattern's boats is moved by hand. No boats are set aside for it, so others may take them first.
- A `join` is refused for a high boat only if there's no other reason. The refusal gives the
  joiner's latest boat, whoever threw it. The host's boats don't count.
- A wait is announced even if no connecting throws follow it. The current beat counts as the first
  of the wait.
- The connecting throws may lead into any beat of the pattern, and which one isn't announced.
- A pattern is seen once it has been juggled for a whole period since it was last announced. It
  isn't new for having other arms, another starting beat or more repeats, or for being old patterns
  side by side. The passengers remember the latest 100,000.

### The book
- A title or an arm's letter that's malformed gets advice, and a watcher's `keep`, `erase` or
  `perform` gets `take an arm first`. Both come before any of the book's refusals.
- `keep` is refused for the first of these: I'm in no pattern, it hasn't gone round since it was
  last announced, the title is taken, the pattern is in the book, or the book is full.
- The book counts every arm of a pattern, even one that only rests. So `3`, `A: 3 | B: 3` and
  `A: 3 | B: 0` can all be kept, though the passengers cheer only once. So can one of no boats.
- The news of a `keep` has the arms' own letters. The entry has the starting beat and the repeats
  that were announced.
- The news of fetching lists the players by their arms' letters, however the rows were dealt.

### Saving
- After any `keep` or `erase` that can't be saved, the old book counts as unsaved until it has been
  saved again, even if the file was never touched, as when the disk is full or the folder is away.
- While saves keep failing, each new reason is logged once.
- A data file that's a link stops the start, unless it leads to an ordinary file within the data
  folder. The book is saved through its link, but a `seen-` file that's a link can only be read, so
  its cheers count as unsaved. Only the book's link may go out of the folder by `..` and come back.
- A second server on a data folder waits five seconds for it, and then exits with 1.

### The chart and connections
- The chart stands still while none of the arms that it shows has a boat in the air. Boats share
  letters once more than 26 are out. A throw that wouldn't fit loses its space, as in `a100B*`.
- The server takes 1,000 connections, lines of 8 KB, and up to 50 lines a second from each guest. A
  silent guest stays connected, even if newcomers have to be turned away.
- No player is slowed for a guest on a slow link. One who falls both 256 KB and 5 seconds behind, or
  reads nothing for a minute once their connection is full, is dropped.
