# The Kraken Juggles

This is a cooperative juggling toy, played over TCP with any line-by-line client. A kraken keeps the
harbor's 234 rowboats in the air, and each player is one of its 26 arms, A to Z. You throw boats to
land on future beats, or have your arm repeat a pattern, alone or with partners. The server refuses
any throw that would collide, and works out the throws that connect one pattern to the next. The
passengers cheer for patterns that they haven't seen, and you can keep the best in a book.

## Starting the server

Build it and run it from this folder:

    stet build
    tmp/main --listen 127.0.0.1:7000 --beat 1s --data data

It prints `listening on 127.0.0.1:7000`, and runs until Ctrl-C or SIGTERM. Only `--listen` is
needed. A beat lasts a second unless `--beat` says otherwise, and must be at least 10ms. Without
`--data`, nothing is saved. The server exits with 2 for a bad option, and with 1 for any other
failure. There are no passwords, so anyone who can reach it can play.

## Playing

Connect from another terminal, with `nc 127.0.0.1 7000` or `telnet 127.0.0.1 7000`. Then type `play
ann` and `juggle 531`. On a new server, this is what you'll see, with those two lines among it:

    The Kraken Juggles! Type `play NAME` to take an arm, or `help`.
    play ann
    * ann takes arm A, with 3 boats.
    Try `juggle 3`, `juggle 531` or `surprise`. An empty line pauses the chart.
    juggle 531
    * New pattern for ann: 5 3 1
    * Connecting throws: 3 3 3
      A ann
      a 3*  |..a......
      b 3*  |.ab......
      c 3*  |abc......
      a 5   |bc..a....
      b 3   |c.ba.....
      c 1   |cba......
    * \o/ \o/ \o/  The passengers cheer for ann: they've never seen 5 3 1!
    * "Again, again!" shouts someone aboard the Merry Anchovy. Patterns seen: 1.

Your arm goes on juggling until you type `stop` or `quit`.

The chart has a row for each beat and a column for each arm. `a 5` is a throw of boat a with a
height of 5, and `a 5B` would be one to arm B. After the bar come the arm's catches on the next nine
beats, so each boat drifts left until it's caught. A `*` marks a connecting throw, a `+` a boat
that's above the chart, and `(2)` an arm that's just holding two boats. A throw by hand has no mark.

| Type | To |
|-|-|
| `play ann` | take an arm, with three boats if that many are afloat. Until then, you watch |
| `throw 4 B`, `throw 4` | throw a boat to arm B or to yourself, to land in 4 beats |
| `scoop`, `float` | lift a boat out of the water, or set down one that you're holding |
| `juggle 441` | repeat a pattern |
| `surprise` | have the kraken think of a pattern that the passengers haven't seen |
| `join B` | be woven into arm B's pattern, along with your boats |
| `juggle A: 3B 3 \| B: 3A 3` | propose a pattern to your partners, with a row for each arm |
| `agree` | accept a partner's proposal, which begins once you all have |
| `stop` | drop out of your pattern, and leave the others to carry on |
| `keep Ferry`, `erase Ferry` | write your pattern in the harbor's book, or take out one that you kept |
| `book`, `book Ferry` | list the book's patterns, or read one. A watcher can too |
| `perform Ferry`, `perform Ferry C A` | juggle or propose a pattern from the book, and fetch any boats that it's short of |
| an empty line | pause the chart and the news while you type, or start them again |
| `chart A C`, `chart on` | follow some arms or all, on the chart and in the news. Four fit in 80 columns |
| `chart off` | hide the chart and end any pause, to get only the news of the arms that you follow |
| `look`, `help`, `quit` | see who has what, list the commands, or go home |

Patterns are written in siteswap, as jugglers write them. Each digit is one beat's height, a letter
after it is the receiver, `0` is a rest, and a height over 9 goes in parentheses, as in `(12)`. Each
row's heights are averaged, and the averages have to add up to the number of boats that the arms
have. With three boats, try `3`, `423`, `51` and `55500`.

### High boats

Anyone may join your pattern or throw into it, unasked, and it may have to wait for the new boat. So
a throw by hand higher than 12 can go only to the thrower or a partner, which is an arm in the same
pattern. Nor can you `join` while a boat is due to you in more than 12 beats. A pattern's own throws
can be higher. Partners can still keep each other waiting, even by a `throw 99` just after joining
or just before stopping.

A boat still lands as thrown after its arm's player has gone. So `play` gives you the first free arm
that isn't due a boat in more than 12 beats, or failing that, the one whose last boat lands soonest.

### News

Each line of news begins with `*`, and is about some arms:

- Taking an arm, letting go, a throw, `scoop`, `float`, `join`, `agree` and `stop` are about the arm
  that did it, any receiver or host, and all of their partners just before the move.
- A proposal, a new pattern, its fetched boats, its connecting throws, a cheer and a `keep` are
  about that pattern's arms.
- An `erase` is about just the arm that did it.

You're sent a line if it's about your own arm, or if you aren't paused and it's about an arm that
you follow. You follow them all at first, and after `chart A C` just those letters, whoever has
them. An empty line pauses you if your chart is on, and otherwise starts the chart and the news
again, for the same arms. Lines that you miss are never sent later. Replies to your own commands
always come, and `look` shows everything.

### The book

The harbor has one book, of up to 500 patterns. `keep Ferry` writes down the pattern that you're in,
never a proposal, once it has been juggled for a whole period since it was last announced. A title
is 1 to 12 letters or digits, and matches in any case. The book holds no title or pattern twice.
Patterns are the same if they differ only in which arm has which row, the starting beat, or repeats,
and groups of arms that never pass to each other may each start on any beat. Only a player with the
keeper's name can `erase` an entry, which is anyone who takes that name.

    book ferry
    Ferry: 2 arms, 6 boats, kept by bob (fits)
    A: 5B 3 | B: 2 2A

`(fits)` means that your troupe, or your arm when you're alone, has just that many arms and boats.
An entry's arms are relettered from A. `perform Ferry` deals its rows to your troupe's arms in
alphabetical order, and `perform Ferry C A` gives the first row to C and the second to A. From there
an entry that fits is just `juggle` with those rows, even if they're too high or long to type.

### Fetching

If an entry uses more boats than you have, `perform` fetches the difference from the water as the
pattern begins: at once when you're alone, or else at the last `agree`. Nothing is fetched for a
proposal that's still waiting, has lapsed or was replaced, and `juggle` and `surprise` never fetch.

    * Fetched from the water: 2 boats for ann, 1 boat for bob.

The boats are handed out one at a time, each to the arm that then has the fewest, held or due. A tie
goes to the first letter.

`perform` is refused if the entry uses fewer boats than you have, or if you're short and it uses
more than nine for each arm. If the water has too few, none is fetched, and your lone `perform` or
the last `agree` is refused. Only the player who typed it is told:

    Refused: that pattern needs 2 more boats, and the water has only 1.

A proposal can be made while the water is short, and goes on waiting after that refusal, so `agree`
again once enough are afloat.

## Saving

With `--data DIR`, which is created if it's missing, the book and the passengers' memory outlast a
restart. Arms, boats and running patterns start afresh.

- A `keep` or `erase` is saved before it's announced, and survives a crash. If it can't be saved,
  the player is told so, the book stays as it was, and the game goes on.
- A save that fails may have replaced the file all the same. So the old book is saved again at once,
  and then each second and at a stop, until that works. Till then, a restart might find that the
  refused change was made. If the disk still won't allow it at a stop, the server exits with 1, and
  its error names `book`. Trouble with the cheers doesn't hold up the book, nor the other way round.
- Cheers are saved each second. A crash may forget the last five seconds of them, and SIGTERM or
  Ctrl-C forgets none, or else says so and exits with 1.
- The book is the file `book`, and the memory is `seen-0` to `seen-100`. If one can't be read, or
  is anything but an ordinary file or a link to one, the server names it and exits with 1, without
  changing anything. Restore that file, or move it away to start without what it held.
- Only one server at a time can use a folder.
- The server saves only while `DIR` leads to the folder that it started with. If that's moved or
  replaced, the log says so at the next save, and it's as if the disk were failing until the folder
  is back. A save that has already begun ends in the server's own folder, wherever that now is, and
  never in the one that took its place. Files that are copied into its own folder aren't noticed, so
  stop the server before you restore a backup that way.
- A stop with nothing unsaved exits with 0, even if the folder was moved or deleted.

## What's proved, and what's only tested

`stet prove` checks the proofs, which hold for every input. `stet test --scripts` runs the tests,
which try chosen and random cases. Each subject below lists the one and then the other.

The proofs cover the moves, and not the text that goes in or out. They're about arms, and not the
players who come and go. Where a proved rule says "just when", it's proved both ways. Otherwise only
tests show that a move is accepted when it should be, as for `juggle`, `agree`, `scoop` and `keep`.

### Boats and throws

These are proved:

- No arm is ever due to catch two boats on the same beat.
- There are always 234 boats, and each is held, flying or afloat.
- A throw by hand is refused just when it would collide, the arm holds no boat or has already thrown
  on this beat, the receiver has no player, or it's higher than 12 and to neither the thrower nor a
  partner. A refused throw changes nothing. Any other sends one boat, to the chosen arm at the
  chosen height.
- Only the beat moves a flying boat, one beat nearer each time. It lands in the arm that it was
  thrown to, or on the water if that arm has no player.
- A `scoop` or a `float` that's accepted moves one boat between the water and that arm.
- A boat that's thrown higher than 12, by hand or by a pattern, goes to the thrower or to an arm
  that's their partner at the time.
- A free arm is found for a newcomer if there is one, and it's due a boat in more than 12 beats only
  if every free arm is.

These are only tested:

- The rest of `play` works as described, such as the newcomer's three boats.
- An arm can't scoop once it has nine boats.

### Patterns

These are proved:

- Rows make a pattern just when they're of one length, pass only among their own arms, and never
  bring two boats down together or one on a rest. Then no two of the pattern's throws land together,
  however long it's repeated.
- A pattern begins only if it keeps up exactly the boats that its arms hold or are due, counting any
  that were just fetched. Its arms have that many for as long as it runs, whatever anyone does.
- A pattern that a player asks for is begun or proposed as it is, or else refused.
- No arm is in two patterns, and each arm that's in one has a player. It goes on juggling until that
  player stops or leaves.
- Connecting throws are always found, wherever the boats are. The wait and the throws together take
  no more beats than the longest flight has left, plus one for each of the arms' boats, plus one.
- No connecting throw or pattern's throw collides or lacks a boat. Once the connecting throws are
  over, an arm holds one boat on each beat that it throws, and none on a rest.
- When a pattern gains or loses a boat or an arm, the altered one can repeat, has the right arms,
  and uses exactly their boats. The same goes for a `surprise`.
- Arms become partners only by `join`, which brings just the one arm. It's refused just when the
  host isn't in a pattern, or the joiner is in that one already or is due a boat in more than 12
  beats. A refused `join` changes nothing.

These are only tested:

- A proposal waits for the right players, and lapses or is replaced when it should be.
- The connecting throws from one running pattern to another are the fewest. The test tries every
  throw for small patterns of one arm. An arm that holds several boats throws them all, even where
  keeping the last would save a beat.
- An altered pattern resembles the old one, in a few examples.
- A `surprise` is new, and isn't too much work to find.
- The passengers cheer just for new patterns. They're compared with a brute-force definition of "the
  same pattern" (src/plain_audience.tests), on every small pattern and on random ones up to full
  size.

### The book

These are proved:

- The book has at most 500 entries, and no title twice, whatever its capitals. Nor has it two
  patterns that the server takes for the same.
- An entry holds a pattern throw for throw, relettered from A, and `perform` deals it throw for
  throw to the arms in the order asked for. That the relettered rows can still repeat isn't proved,
  but is checked on every call.
- While the server runs, an entry stays as it is until it's erased under its keeper's name.
- `keep`, `erase`, `book` and a refused `perform` change no boat, pattern or proposal, nor the
  passengers' memory.

These are only tested:

- The server takes the right patterns for the same, by that brute-force comparison.
- `keep` picks the pattern that you're juggling, once it has gone round. A title finds the right
  entry, and `(fits)` marks the right ones.
- Of players who race for a title or a pattern, just one gets it.
- A `perform` that fits does just what `juggle` does.

### Fetching

These are proved:

- Once an entry's rows are dealt, `perform` is refused just when the arms have too many boats, or
  they're short and it uses more than nine for each, or a lone arm needs more than the water has.
- Only `play`, `scoop`, `perform` and `agree` take a boat from the water. Making a proposal takes
  none. An `agree` takes some only if the proposal was waiting for nobody else, and it then begins.
  A refused `agree` changes nothing.
- Fetching moves just the missing boats, from the water to the pattern's arms, and takes no arm past
  nine. Each goes to an arm that has the fewest.

These are only tested:

- A tie goes by the alphabet, and the news gives the right shares. Random games compare each arm's
  share with a plain model, and test/full_book.stet fetches all 234 boats at once.
- Nothing is fetched at the `agree` to a `juggle` or a `surprise`.
- Of players who race for the last boats, one gets all that they need.

### Saving

These are proved:

- With `--data`, a change to the book is announced only after it has been saved.
- Once the folder has been created and locked, the server never writes by path, but only through an
  open folder, and each save comes after a check of its place that passed.
- At a stop, saving the cheers and making the book safe are both tried, and the server fails unless
  both succeed.

These are only tested:

- What's saved reads back the same, through kills, power cuts, and full and failing disks. A full
  memory of 100,000 patterns is saved and read back in order. test/full_book.stet fills the built
  server's book, kills it and starts it again.
- The server won't start on a file that's damaged or isn't ordinary, and follows just the links that
  it should.
- The check notices a folder that was moved or replaced. test/swap.stet swaps the built server's.
- The book is saved again whenever it needs to be, so a refused change is undone. Neither the book
  nor the cheers suffer for the other's trouble, and a stop's error names what it couldn't save.
  test/failing_syncs.sh fails just the built server's syncs of its folder, if strace is there.

### The chart, the news and connections

These are proved:

- No setting of your chart hides a line that's marked as about your arm.
- Making a beat's throws never panics, which is to halt on an internal error.

These are only tested:

- A typed line makes the right move for the right player. A refusal gives the right reason, with the
  right numbers.
- Each guest is sent just the news that's for them, once and in order. A plain reading of the rules
  (src/plain_news.tests) follows random games of up to 30 guests.
- The chart shows each wait, connecting throw, `*`, throw by hand, pattern and cheer as it was
  announced. A spectator who reads only that text (src/spectator.tests) follows random games of up
  to 26 arms and 234 boats, with throws of 99 and rows of 32.
- The server copes with races between players, pasted lines, bursts of news, a guest who stops
  reading, being full and shutting down. Unread output doesn't slow the game. test/run.stet runs the
  built server with all 26 arms and 234 boats in one pattern, before 500 guests.
- Nothing else panics. A panic in a command would drop that command and close its connection, and
  one as a player leaves would leave the arm taken. One in the rest of a beat, such as the chart or
  the cheers, would stop the server.

## The code

SPEC.md is the owner's brief, and NOTES.md has the rules that must always hold and the finer ones
that aren't given here.

| In src/ | |
|-|-|
| sky, arm, fleet | where each boat is, and the names of arms and boats |
| pattern, notation | what can repeat, and how it's written |
| route, act | connecting throws, and a pattern in progress |
| arrange, invent | altering a pattern, and making one up |
| fetch | which arms get the boats that are fetched for a pattern |
| audience | which patterns count as new |
| show | the game's state, its lasting claims, and what happens on a beat |
| show/ | its parts: seating, moves by hand, troupes, requests for patterns, fetching, cheers and `look` |
| message | a refusal, and a line of news |
| chart | the game's picture, and which arms a guest follows |
| book | the book's entries, and the rules for changing and performing them |
| data_folder, archive | the data folder and its links, and what its files hold |
| pen | changing and saving the book, and whether the one on the disk is in doubt |
| scribe | loading at the start, and saving each second and at a stop |
| harbor, outbox | the shared state, and what each guest has yet to be sent |
| command, talk, main | the protocol, a connection, and the beat's timer |
| proofs/ | the lemmas behind the claims, which are never built into the server |

A module's tests are beside it, in a .tests file of the same name, and src/samples.tests makes the
values that they share. The scenes in src/main.tests and src/scenes/ run the real main on a
simulated network, disk and clock, with the helpers in guest_helpers.tests and
operator_helpers.tests there. The scripts in test/ run the built server.
