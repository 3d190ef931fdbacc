# Reviews

## 2027-01-07, of 31d13e7

No bug was found.

### What was tried, on the built server
- Six random games of 3 to 26 players, about 118,000 beats in all. A separate model read only the
  news and the chart. It checked each throw, wait, boat count, cheer and fetched share (728
  fetches), and that no pattern was kept twice. Each book read back the same after a restart.
- Malformed commands and patterns, bytes that aren't UTF-8, lines on each side of 8 KB, and a client
  that sends its lines and hangs up.
- Twenty players keeping at once, through dropped connections, kills and SIGTERM. No `keep` that was
  announced was lost. Also a stop while a guest wasn't reading.
- Data files that were cut short, swapped or linked, a folder that was removed or replaced while in
  use, and a second server.
- 26 players racing to fill the book, and then 990 watchers listing it over and over. The beat kept
  its pace.

A full memory of 100,000 patterns and a failing disk weren't tried, beyond reading their code.

### For the owner to decide
Each of these was seen, and could hurt a player. README.md or NOTES.md allows the first three, and
the last takes an operator's mistake.

1. **Anyone can erase your entries.** ann types `keep Mine` and quits. A stranger types `play ANN`
   and `erase mine`, and it's gone for good. One player can also fill the book for everyone.
2. **A stranger can hold up a pattern for minutes.** While ann juggles `3`, bob types `join A`,
   `throw 99 A` and `stop`, and ann gets `Connecting throws, after 93 beats`. Held boats do it too,
   since the limit of 12 doesn't count them. An arm holding 226 joined `A: 5B | B: 3A`, and later
   stopped. That left the pair connecting to `A: (115)B | B: (114)A`.
3. **Two players can empty the water, and the refusal doesn't say so.** One scoops and throws to the
   other, who ended up with 228 boats. A newcomer then gets none, and their `perform Five` gets
   `that pattern uses 5 boats, not the 0 committed to it`. A troupe's last `agree` gets the same
   words, and its partners aren't told. This is the open question in NOTES.md.
4. **Replacing the data folder under a running server goes unnoticed.** After `mv data old` and
   `mkdir data`, a second server could use `data` while the first still ran. Both stopped with 0,
   and the next start had an empty book. The entries were still in `old`.
