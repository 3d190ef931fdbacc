# Reviews

## 2027-01-07, of 31d13e7

No bug was found.

### What was tried, on the built server
- Six random games of 3 to 26 players, about 118,000 beats in all. A separate model read only the
  news and the chart. It checked each throw, wait, boat count, cheer and fetched share (728
  fetches), and that no pattern was kept twice. Each book read back the same after a restart.
- Malformed commands and patterns, bytes that aren't UTF-8, lines on each side of 8 KB, and a client
  that sends its lines and hangs up.
- Twenty players keeping at once, through dropped connections, kills and SIGTERM. No `keep` that was
  announced was lost. Also a stop while a guest wasn't reading.
- Data files that were cut short, swapped or linked, a folder that was removed or replaced while in
  use, and a second server.
- 26 players racing to fill the book, and then 990 watchers listing it over and over. The beat kept
  its pace.

A full memory of 100,000 patterns and a failing disk weren't tried, beyond reading their code.

### For the owner to decide
Each of these was seen, and could hurt a player. README.md or NOTES.md allows the first three, and
the last takes an operator's mistake.

1. **Anyone can erase your entries.** ann types `keep Mine` and quits. A stranger types `play ANN`
   and `erase mine`, and it's gone for good. One player can also fill the book for everyone.
2. **A stranger can hold up a pattern for minutes.** While ann juggles `3`, bob types `join A`,
   `throw 99 A` and `stop`, and ann gets `Connecting throws, after 93 beats`. Held boats do it too,
   since the limit of 12 doesn't count them. An arm holding 226 joined `A: 5B | B: 3A`, and later
   stopped. That left the pair connecting to `A: (115)B | B: (114)A`.
3. **Two players can empty the water, and the refusal doesn't say so.** One scoops and throws to the
   other, who ended up with 228 boats. A newcomer then gets none, and their `perform Five` gets
   `that pattern uses 5 boats, not the 0 committed to it`. A troupe's last `agree` gets the same
   words, and its partners aren't told. This is the open question in NOTES.md.
4. **Replacing the data folder under a running server goes unnoticed.** After `mv data old` and
   `mkdir data`, a second server could use `data` while the first still ran. Both stopped with 0,
   and the next start had an empty book. The entries were still in `old`.

## 2027-01-07, of 3d1f8f2

One bug was found. It takes a failing disk.

### Bug: a refused `erase` or `keep` takes effect after an orderly stop
Input:
1. Start with `--beat 10ms --data data`. Type `play ann` and `juggle 3`, and after the cheer,
   `keep Three`. Wait two seconds.
2. Make syncs of the folder fail, while files can still be written and renamed:
   `strace -f -p PID -P "$PWD/data" -e trace=fsync -e inject=fsync:error=EIO`.
3. Type `juggle 531`, and after the cheer, `erase Three`. The reply is `Refused: the book couldn't
   be saved, so it stays as it was.`, and `book` still lists Three.
4. Wait three seconds, and send SIGTERM. Start again without the fault, and type `book`.

The right answer is `Three: 1 arm, 3 boats, kept by ann`. README.md says that the book stays as it
was, and NOTES.md that a refused change might turn out to have been made "only after a crash".

The program said `The book is empty.` The stop had exited with 1, but its error named only `seen-0`.
In the same way, a refused `keep Two` was in the book after the restart. It happened on every try.
- With no new cheer in step 3, the book was right after the restart.
- It also happens when the syncs work again three seconds before the stop, if `seen-0` still can't
  be saved. For that try, `seen-0` was made a link to another file in the folder.

### What else was tried, on the built server
- A full memory: 102,345 patterns from 26 players, through SIGTERM, Ctrl-C and a kill. At each edge
  that was sampled, the latest 100,000 were remembered and the rest forgotten, even after a restart.
- Failed writes, syncs, renames and opens, each followed by a stop or a kill, with and without the
  disk recovering. Also syncs of 1.5 to 8 seconds, and a stop in the middle of one.
- The largest book, of 500 entries with 26 rows of 32 throws. The slowest `keep` took 50 ms. After a
  kill, the server started in 4 seconds, and each entry read back the same.
- `--data` through a link, as `.`, and with `..` or odd characters. A folder, a pipe or a dangling
  link in a file's place. A `book` that's a pipe makes the start wait, without a word.
- 1,100 connections with too few file descriptors, 20,000 that came and went, a guest on a slow
  link, one who never read, a last line that was cut short, and the server's output piped back in.

### For the owner to decide
Each of these was seen, and NOTES.md allows it. They're in addition to the four above.

1. **A stranger who joins and goes idle blocks every new pattern.** mal joins ann and bob, and never
   types `agree`. Their proposals go on waiting, and one without a row for mal is refused. They
   can't put mal out, and can only leave.
2. **`agree` goes to whichever proposal is the latest.** ann proposes a pattern, and mal then
   proposes `A: 0 | B: 0 | C: 9`. An `agree` that bob was typing for ann's counts for mal's.
3. **A stranger's throw can spoil a pattern before it's kept.** While ann is on her way into `531`,
   mal types `throw 12 A`. Her pattern becomes `5 3 4`, and `juggle 531` is refused for her 4 boats.
4. **One person can keep newcomers out, or waiting.** They can take all 26 arms, or fill the server
   with idle connections. Or they can `play`, `throw 99` and `quit` 26 times, after which a
   newcomer's `juggle 3` had to wait 63 beats.
