# The Kraken Juggles

A cooperative juggling toy. Each player is one of the kraken's arms, and throws the harbor's
rowboats to land on future beats. It's a TCP server, and any line-by-line client will do, such as
`nc 127.0.0.1 7000` or telnet.

    stet build
    tmp/main --listen 127.0.0.1:7000 --beat 1s --data data

There are no passwords. Without `--data`, nothing is saved.

## Playing

Type `play ann`, and then `juggle 531`:

    * New pattern for ann: 5 3 1
    * Connecting throws: 3 3 3
      A ann
      a 3*  |..a......
      b 3*  |.ab......
      c 3*  |abc......
      a 5   |bc..a....
      b 3   |c.ba.....
      c 1   |cba......
    * \o/ \o/ \o/  The passengers cheer for ann: they've never seen 5 3 1!

The chart has a row for each beat and a column for each arm. `a 5` is a throw of boat a with a
height of 5, and `a 5B` would be one to arm B. After the bar come the arm's catches on the next nine
beats, so each boat drifts left until it's caught. A `*` marks a connecting throw, a `+` a boat
that's above the chart, and `(2)` an arm that's just holding two boats. A throw by hand has no mark.

| Type | To |
|-|-|
| `play ann` | take an arm, with three boats if that many are afloat. Until then, you watch |
| `throw 4 B`, `throw 4` | throw a boat to arm B or to yourself, to land in 4 beats |
| `scoop`, `float` | lift a boat out of the water, or set down one that you're holding |
| `juggle 441` | repeat a pattern |
| `surprise` | have the kraken think of a pattern that the passengers haven't seen |
| `join B` | be woven into arm B's pattern, along with your boats |
| `juggle A: 3B 3 \| B: 3A 3` | propose a pattern to your partners, with a row for each arm |
| `agree` | accept a partner's proposal, which begins once you all have |
| `stop` | drop out of your pattern, and leave the others to carry on |
| `keep Ferry`, `erase Ferry` | write your pattern in the harbor's book, or take out one that you kept |
| `book`, `book Ferry` | list the book's patterns, or read one. A watcher can too |
| `perform Ferry`, `perform Ferry C A` | juggle or propose a pattern from the book, and fetch any boats that it's short of |
| an empty line | pause the chart and the news while you type, or start them again |
| `chart A C`, `chart on` | follow some arms or all, on the chart and in the news. Four fit in 80 columns |
| `chart off` | hide the chart and end any pause, to get only the news of the arms that you follow |
| `look`, `help`, `quit` | see who has what, list the commands, or go home |

Patterns are written in siteswap, as jugglers write them. Each digit is one beat's height, a letter
after it is the receiver, `0` is a rest, and a height over 9 goes in parentheses, as in `(12)`. Each
row's heights are averaged, and the averages have to add up to the number of boats that the arms
have. With three boats, try `3`, `423`, `51` and `55500`.

### High boats

Anyone may join your pattern or throw into it, unasked, and it may have to wait for the new boat. So
a throw by hand higher than 12 can go only to the thrower or a partner, which is an arm in the same
pattern. Nor can you `join` while a boat is due to you in more than 12 beats. A pattern's own throws
can be higher. Partners can still keep each other waiting, even by a `throw 99` just after joining
or just before stopping.

A boat still lands as thrown after its arm's player has gone. So `play` gives you the first free arm
that isn't due a boat in more than 12 beats, or failing that, the one whose last boat lands soonest.

### News

Each line of news begins with `*`, and is about some arms:

- Taking an arm, letting go, a throw, `scoop`, `float`, `join`, `agree` and `stop` are about the arm
  that did it, any receiver or host, and all of their partners just before the move.
- A proposal, a new pattern, its fetched boats, its connecting throws, a cheer and a `keep` are
  about that pattern's arms.
- An `erase` is about just the arm that did it.

You're sent a line if it's about your own arm, or if you aren't paused and it's about an arm that
you follow. You follow them all at first, and after `chart A C` just those letters, whoever has
them. An empty line pauses you if your chart is on, and otherwise starts the chart and the news
again, for the same arms. Lines that you miss are never sent later. Replies to your own commands
always come, and `look` shows everything.

### The book

The harbor has one book, of up to 500 patterns. `keep Ferry` writes down the pattern that you're in,
never a proposal, once it has been juggled for a whole period since it was last announced. A title
is 1 to 12 letters or digits, and matches in any case. The book holds no title or pattern twice.
Patterns are the same if they differ only in which arm has which row, the starting beat, or repeats,
and groups of arms that never pass to each other may each start on any beat. Only a player with the
keeper's name can `erase` an entry, which is anyone who takes that name.

    book ferry
    Ferry: 2 arms, 6 boats, kept by bob (fits)
    A: 5B 3 | B: 2 2A

`(fits)` means that your troupe, or your arm when you're alone, has just that many arms and boats.
An entry's arms are relettered from A. `perform Ferry` deals its rows to your troupe's arms in
alphabetical order, and `perform Ferry C A` gives the first row to C and the second to A. From there
an entry that fits is just `juggle` with those rows, even if they're too high or long to type.

### Fetching

If an entry uses more boats than you have, `perform` fetches the difference from the water as the
pattern begins: at once when you're alone, or else at the last `agree`. Nothing is fetched for a
proposal that's still waiting, has lapsed or was replaced, and `juggle` and `surprise` never fetch.

    * Fetched from the water: 2 boats for ann, 1 boat for bob.

The boats are handed out one at a time, each to the arm that then has the fewest, held or due. A tie
goes to the first letter.

`perform` is refused if the entry uses fewer boats than you have, or if you're short and it uses
more than nine for each arm. If the water has too few, none is fetched, and your lone `perform` or
the last `agree` is refused. Only the player who typed it is told:

    Refused: that pattern needs 2 more boats, and the water has only 1.

A proposal can be made while the water is short, and goes on waiting after that refusal, so `agree`
again once enough are afloat.

## Saving

With `--data DIR`, which is created if it's missing, the book and the passengers' memory outlast a
restart. Arms, boats and running patterns start afresh.

- A `keep` or `erase` is saved before it's announced, and survives a crash. If it can't be saved,
  the player is told so, the book stays as it was, and the game goes on.
- A save that fails may have replaced the file all the same. So the old book is saved again at once,
  and then each second and at a stop, until that works. Till then, a restart might find that the
  refused change was made. If the disk still won't allow it at a stop, the server exits with 1, and
  its error names `book`. Trouble with the cheers doesn't hold up the book, nor the other way round.
- Cheers are saved each second. A crash may forget the last five seconds of them, and SIGTERM or
  Ctrl-C forgets none, or else says so and exits with 1.
- The book is the file `book`, and the memory is `seen-0` to `seen-100`. If one can't be read, or
  is anything but an ordinary file or a link to one, the server names it and exits with 1, without
  changing anything. Restore that file, or move it away to start without what it held.
- Only one server at a time can use a folder.
- The server saves only while `DIR` leads to the folder that it started with. If that's moved or
  replaced, the log says so at the next save, and it's as if the disk were failing until the folder
  is back. A save that has already begun ends in the server's own folder, wherever that now is, and
  never in the one that took its place. Files that are copied into its own folder aren't noticed, so
  stop the server before you restore a backup that way.
- A stop with nothing unsaved exits with 0, even if the folder was moved or deleted.

## What's proved

### Boats and throws

- No arm is ever due to catch two boats on the same beat.
- There are always 234 boats, and each is held, flying or afloat.
- A throw by hand is refused just when it would collide, the arm holds no boat or has already thrown
  on this beat, the receiver has no player, or it's higher than 12 and to neither the thrower nor a
  partner. A refused throw changes nothing. Any other sends one boat, to the chosen arm at the
  chosen height.
- Only the beat moves a flying boat, one beat nearer each time. It lands in the arm that it was
  thrown to, or on the water if that arm has no player.
- A `scoop` or a `float` that's accepted moves one boat between the water and that arm.
- A boat that's thrown higher than 12, by hand or by a pattern, goes to the thrower or to an arm
  that's their partner at the time.
- A free arm is found for a newcomer if there is one, and it's due a boat in more than 12 beats only
  if every free arm is. The rest of `play` is only tested, such as the newcomer's three boats.

### Patterns

- Rows make a pattern just when they're of one length, pass only among their own arms, and never
  bring two boats down together or one on a rest. Then no two of the pattern's throws land together,
  however long it's repeated.
- A pattern begins only if it keeps up exactly the boats that its arms hold or are due, counting any
  that were just fetched. Its arms have that many for as long as it runs, whatever anyone does.
- A pattern that a player asks for is begun or proposed as it is, or else refused.
- No arm is in two patterns, and each arm that's in one has a player. It goes on juggling until that
  player stops or leaves.
- Connecting throws are always found, wherever the boats are. The wait and the throws together take
  no more beats than the longest flight has left, plus one for each of the arms' boats, plus one.
- No connecting throw or pattern's throw collides or lacks a boat. Once the connecting throws are
  over, an arm holds one boat on each beat that it throws, and none on a rest.
- When a pattern gains or loses a boat or an arm, the altered one can repeat, has the right arms,
  and uses exactly their boats. The same goes for a `surprise`.
- Arms become partners only by `join`, which brings just the one arm. It's refused just when the
  host isn't in a pattern, or the joiner is in that one already or is due a boat in more than 12
  beats. A refused `join` changes nothing.

### The book and fetching

- The book has at most 500 entries, and no title twice, whatever its capitals. Nor has it two
  patterns that the server takes for the same. That it compares patterns rightly is only tested.
- An entry holds a pattern throw for throw, relettered from A, and `perform` deals it throw for
  throw to the arms in the order asked for. That `keep` picks the pattern that you're juggling, and
  that a title finds the right entry, are only tested.
- While the server runs, an entry stays as it is until it's erased under its keeper's name.
- With `--data`, a change to the book is announced only after it has been saved. What the file
  holds, and reading it back, are only tested.
- `keep`, `erase`, `book` and a refused `perform` change no boat, pattern or proposal, nor the
  passengers' memory.
- Once an entry's rows are dealt, `perform` is refused just when the arms have too many boats, or
  they're short and it uses more than nine for each, or a lone arm needs more than the water has.
- Only `play`, `scoop`, `perform` and `agree` take a boat from the water. Making a proposal takes
  none. An `agree` takes some only if the proposal was waiting for nobody else, and it then begins.
  A refused `agree` changes nothing. Whom a proposal waits for, and when it lapses or is replaced,
  are only tested.
- Fetching moves just the missing boats, from the water to the pattern's arms, and takes no arm past
  nine. Each goes to an arm that has the fewest. That a tie goes by the alphabet is only tested.

### The data folder

- Once the folder has been created and locked, the server never writes by path, but only through an
  open folder, and each save comes after a check of its place that passed. That the check notices a
  move is only tested.
- At a stop, saving the cheers and making the book safe are both tried, and the server fails unless
  both succeed. Knowing when the book needs saving again, and the error's words, are only tested.

### News

- No setting of your chart hides a line that's marked as about your arm. Marking the lines and
  delivering them are only tested.

## Where the proofs stop

- They cover the moves, and not the text that goes in or out. That a typed line makes the right move
  for the right player is only tested.
- They're about arms, and not players. A newcomer gets an arm that's still due a high boat if every
  free arm is.
- Where a rule above says "just when", it's proved both ways. Otherwise, that a move is accepted
  when it should be is only tested, as for `juggle`, `agree`, `scoop` and `keep`.
- Making a beat's throws is proved never to panic, which is to halt on an internal error. The rest
  isn't. A panic in a command would drop that command and close its connection, and one as a player
  leaves would leave the arm taken. One in the rest of a beat, such as the chart or the cheers,
  would stop the server.
- That relettered rows can still repeat is checked on every call.

## What's only tested

- That the chart shows what was announced: each wait, connecting throw, `*`, throw by hand, pattern
  and cheer. A spectator who reads only that text (src/spectator.tests) follows drawn games of up
  to 26 arms and 234 boats, with throws of 99 and rows of 32.
- The cheers. They're compared with a brute-force definition of "the same pattern"
  (src/plain_audience.tests), on every small pattern and on drawn ones up to full size.
- Which patterns the book takes for the same, by that brute-force comparison. Also when a pattern
  can be kept, `(fits)`, and that of players who race for a title or a pattern, just one gets it.
- That a `perform` that fits does just what `juggle` does, that nothing is fetched at the `agree` to
  a `juggle` or `surprise`, the news of fetching, and races for the last boats. The drawn games
  compare each arm's share with a plain model, and test/full_book.stet fetches all 234 at once.
- Saving. The real main runs on a simulated disk, through kills, power cuts, full and failing disks
  and damaged files. A full memory of 100,000 is saved and read back in order. test/full_book.stet
  fills the built server's book, kills it and starts it again.
- That a moved or replaced folder is left alone, that a refused change is undone, and that neither
  the book nor the cheers suffer for the other's trouble, in drawn runs of swaps and faults. Also a
  start on files that aren't ordinary. On the built server, test/swap.stet swaps the folder, and
  test/failing_syncs.sh fails just the folder's syncs, if strace is there.
- That the connecting throws from one running pattern to another are the fewest, by trying every
  throw for small patterns of one arm. An arm that holds several boats throws them all, even where
  keeping the last would save a beat.
- That each guest is sent just the news that's for them, once and in order. A plain reading of the
  rules (src/plain_news.tests) follows drawn games of up to 30 guests.
- Which reason a refusal gives, and its numbers, such as the beats in a refused `join` or the boats
  that the water is short of.
- That an altered pattern resembles the old one, which has a few examples.
- Reading commands and patterns, voting on proposals, and that surprises are new.
- Connections: races between players, pasted lines, bursts of news, a guest who stops reading, a
  full server, and shutting down. test/run.stet runs the built server with all 26 arms and 234 boats
  in one pattern, before 500 guests.
- That unread output doesn't slow the game, and how much work a `surprise` can be.

## The code

| In src/ | |
|-|-|
| sky, arm, fleet | where each boat is, and the names of arms and boats |
| pattern, notation | what can repeat, and how it's written |
| route, act | connecting throws, and a pattern in progress |
| arrange, invent | altering a pattern, and making one up |
| fetch | which arms get the boats that are fetched for a pattern |
| audience | which patterns count as new |
| show, chart | the game and its news, its picture, and which arms a guest follows |
| book | the book's entries, and the rules for changing and performing them |
| data_folder, archive, scribe | the data folder, its files, and when they're saved |
| harbor, outbox | the shared state, and what each guest has yet to be sent |
| command, talk, main | the protocol, a connection, and the beat |
| proofs/ | the lemmas behind the claims, which are never built into the server |
