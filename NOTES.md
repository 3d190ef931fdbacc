# Notes

## Open questions
- **Should a stop fail if the folder is away but everything was saved?** The ticket has it exit with
  1 for something unsaved, so this one exits with 0, and rule 18 is read as about the book in the
  server's own folder, wherever that now is. That goes even for a folder that was deleted.

## Rules that must always hold
1. I am never due to catch two boats on the same beat. A throw that would cause that is refused,
   and a refused throw changes nothing.
2. No boat is lost or doubled: each one is held, flying or afloat.
3. A boat comes down to the arm that I chose, after just as many beats as I chose.
4. A pattern is accepted only if it can repeat forever, with exactly the boats committed to it. It
   has exactly those for as long as it runs, and no arm is in two patterns.
5. When someone joins, leaves or wants a new pattern, connecting throws get us there without a
   collision. The throws and the wait that are announced are what the chart then shows.
6. The passengers cheer for a pattern that they haven't seen, and not for one that they have.
7. Nobody outside my pattern can throw me a boat, or join me with one, that's more than 12 beats
   from landing. Neither refusal changes a boat, a pattern or a proposal.
8. A throw by hand is refused only for these reasons, and the first that applies is given: nobody
   has the receiving arm, it's higher than 12 and to neither me nor a partner, I've already thrown
   on this beat, I hold no boat, or it would collide.
9. Whatever I do with my chart, I'm sent every line about my own arm, once and in order.
10. Until I erase it, what I kept comes back throw for throw, whichever arms perform it, and after
    any restart with the same data.
11. The book never holds a title or a pattern twice, even when players race.
12. `keep`, `erase`, `book` and a refused `perform` or `agree` change no boat, pattern or proposal.
13. With `--data`, a `keep` or `erase` is saved before it's announced, and survives a crash. A crash
    forgets at most the last five seconds of cheers, and an orderly stop forgets none.
14. Data that the server can't read is never overwritten. It says so, and exits with 1.
15. Nothing is fetched for a proposal that's still waiting, has lapsed or was replaced. `juggle` and
    `surprise` never fetch.
16. A `perform` that fits is just `juggle` with the entry's rows.
17. A server never overwrites data in a folder that it didn't start with.
18. After an orderly stop, the book is as its players were told, or else the stop's error names
    `book`.

## Other rules
- The boats "committed" to a pattern are all those that its arms hold or are due to catch, including
  any that are fetched as it begins.
- `perform` fetches the boats that its arms are short of, unless the entry uses more than nine for
  each arm. None is set aside for a proposal, so others may take them first.
- Each fetched boat goes to the arm that then has the fewest. Ties and the news go by the arms'
  letters, and not by the players' names or the order in which the rows were dealt.
- There are 26 arms (A to Z) and 234 boats. Typed heights go up to 99, and rows up to 32 throws.
- Anyone may join a pattern or throw a boat into it without asking, within rule 7, and it adapts.
- A `join` is refused for a high boat only if there's no other reason. The refusal gives the
  joiner's latest boat, whoever threw it. The host's boats don't count.
- Players may gather any number of boats, even if newcomers then get none. An idle player keeps
  their arm, and one person may take all 26.
- A guest on a slow link hears less by following fewer arms, or by pausing. No player is slowed for
  their sake.
- An arm never drops a boat, and can hold any number. It throws at most one on a beat.
- A throw by hand is made at once, on the current beat. Only boats that are already flying can be in
  its way, since a pattern's future throws are planned again around it.
- When a pattern gains or loses a boat or an arm, the server alters it to fit, without a vote. The
  server's own throws may be higher than 99.
- A wait is announced even if no connecting throws follow it. The current beat counts as the first
  of the wait.
- The connecting throws may lead into any beat of the pattern, and which one isn't announced.
- A pattern may have no boats. It's then all rests, until someone scoops one up.
- A proposal is replaced by the next one. It lapses when an arm joins or leaves, or one of the
  pattern's boats is moved by hand.
- A row with no label is the writer's own.
- An arm can't scoop once it has nine boats, though it can be thrown more.
- When a player goes, their boats are set afloat, and those still due to the arm are as they land.
  Whoever takes the arm before then gets those, which count toward their three.
- `play` gives the first free arm that isn't due a boat in more than 12 beats, or else the free arm
  whose last boat lands soonest, the first on a tie. Rule 7 is about who had the arm at the throw.
- A pattern is seen once it has been juggled for a whole period since it was last announced. It
  isn't new for having other arms, another starting beat or more repeats, or for being old patterns
  side by side. The passengers remember the latest 100,000.
- Names are 1 to 12 letters or digits, and can't differ only in case. The same goes for titles. A
  title or an arm's letter that's malformed gets advice, and not one of the book's refusals.
- A watcher's `keep`, `erase` or `perform` gets `take an arm first`, before any of the book's
  refusals.
- `keep` is refused for the first of these: I'm in no pattern, it hasn't gone round since it was
  last announced, the title is taken, the pattern is in the book, or the book has its 500 entries.
- The book counts every arm of a pattern, even one that only rests. So `3`, `A: 3 | B: 3` and `A: 3
  | B: 0` can all be kept, though the passengers cheer only once. So can a pattern of no boats.
- The news of a `keep` has the arms' own letters. The entry has the starting beat and the repeats
  that were announced.
- After any `keep` or `erase` that can't be saved, the old book counts as unsaved until it has been
  saved again, even if the file was never touched, as when the disk is full or the folder is away.
- Cheers that can't be saved are tried again each second, and each new reason is logged once. If
  something still can't be saved at an orderly stop, the server says so and exits with 1.
- The folder's place is checked at each save, and not in between, so a move isn't logged till then.
- A data file may be a link only to an ordinary file within the data folder. Any other link stops
  the start, even one to nothing. The book is saved through its link, but a `seen-` file that's a
  link can only be read, so its cheers count as unsaved.
- One server at a time may use a data folder. A second waits five seconds, and then exits with 1.
- The chart stands still while none of the arms that it shows has a boat in the air. Boats share
  letters once more than 26 are out. A throw that wouldn't fit loses its space, as in `a100B*`.
- The server takes 1,000 connections, lines of 8 KB, and up to 50 lines a second from each guest. A
  silent guest stays connected, even if newcomers have to be turned away. One who falls both 256 KB
  and 5 seconds behind, or reads nothing for a minute once their connection is full, is dropped.
