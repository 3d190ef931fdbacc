import ./arrange
import ./pattern { Pattern, Throw }
import ./pen
import ./plain_news { PlainGuest, Reader }
import ./samples
import ./work

test "a guest who stops reading is dropped, and the others miss nothing" {
  var harbor = Harbor {}, tx = Tx.for_test()
  slow = harbor.arrive(edit tx)
  ann = harbor.arrive(edit tx)
  _ = harbor.run(edit tx, ann, :play("ann"))
  _ = harbor.run(edit tx, ann, :move(:juggle("3")))
  harbor.tell(edit tx, slow, "x".repeat(outbox.max_size - 1000))
  for _ in 0..100 {
    _ = tasks.sleep(1s)
    harbor.end_beat(edit tx)
    output = harbor.take_output(ann)
    expect output.text.contains("|") and not output.is_last
  }

  output = harbor.take_output(slow)
  expect output.is_last and output.text.ends_with("\nYou fell too far behind.\n")
}

fn arrive() -> Int {
  shared_state.change(Shared, (harbor, tx) => harbor.arrive(edit tx))
}

fn run(id: Int, order: Command) {
  _ = shared_state.change(Shared, (harbor, tx) => harbor.run(edit tx, id, order)) catch _ {
    panic("a command was refused")
  }
}

test "guests who stop reading don't make a player's move slower" with Shared = new() {
  ann = arrive()
  run(ann, :play("ann"))
  crowd = List.filled_by(20, _ => arrive())
  at_first = work.steps_of(() => run(ann, :move(:scoop)))
  for guest in crowd {
    for _ in 0..200 { run(guest, :help) }
  }

  expect work.steps_of(() => run(ann, :move(:scoop))) < 2 * at_first
}

fn end_beat() {
  shared_state.change(Shared, (harbor, tx) => harbor.end_beat(edit tx))
}

type Event = beat | reply | move | visit

fn Event.happen(self, player: Int) {
  match self {
    :beat => end_beat()
    :reply => run(player, :look)
    :move => run(player, :move(:juggle("3")))
    :visit => {
      bob = arrive()
      run(bob, :play("bob"))
      shared_state.change(Shared, (harbor, tx) => harbor.depart(edit tx, bob))
    }
  }
}

test "nothing gets slower as unread output of any kind piles up" with Shared = new() {
  (event, unread) = (each(Event.all), each(Event.all))
  ann = arrive()
  for _ in 0..10 { _ = arrive() }
  run(ann, :play("ann"))
  run(ann, :move(:juggle("3")))

  at_first = work.steps_of(() => event.happen(ann))
  for _ in 0..1500 { unread.happen(ann) }
  expect work.steps_of(() => event.happen(ann)) < 2 * at_first
}

// Takes all of a guest's output, as their connection does.
fn read(id: Int) -> Text {
  var text = ""
  while shared_state.read(Shared, harbor => harbor.has_output(id)) {
    text.add(shared_state.change(Shared, (harbor, _) => harbor.take_output(id)).text)
  }

  text
}

test "a guest who keeps up isn't dropped when every player moves at once" with Shared = new() {
  first = Arm { index: 0 }
  players = List.filled_by(26, _ => arrive())
  for id in players { run(id, :play(samples.name("p{id}"))) }

  // With most of the boats in one arm, there are many connecting throws to announce.
  for _ in 0..150 {
    run(players[1], :move(:throw(1, first)))
    run(players[1], :move(:scoop))
    end_beat()
  }

  run(players[1], :move(:juggle("(96){"0".repeat(31)}")))
  for id in players.filter(id => id != players[1]) {
    run(id, :move(:join(Arm { index: 1 })))
    for reader in players { _ = read(reader) }
  }

  for id in players { run(id, :move(:float)) }
  expect read(players[0]).count("afloat.\n") == 26
}

type Burst { lines: u8, padding: u16 }

test "a guest who keeps up gets every line in order, however much comes at once" (
  bursts: [Burst; 3],
) with Shared = new() {
  guest = arrive()
  _ = read(guest)
  for burst in bursts {
    lines = List.filled_by(burst.lines, index => "{index}".pad_end(burst.padding / 8))
    for line in lines {
      shared_state.change(Shared, (harbor, tx) => harbor.tell(edit tx, guest, line))
    }

    _ = tasks.sleep(1s)
    expect read(guest) == lines.map(line => "{line}\n").join("")
  }
}

// Anything that a guest might type, which names only the first few arms.
fn any_line(name: Str, arms: Int, edit rng: random.Rng) -> Text {
  (arm, other) = (Arm { index: rng.below(arms) }, Arm { index: rng.below(arms) })
  match rng.below(37) {
    0 => "quit"
    1..=4 => "play {name}"
    5..=7 => "throw {1 + rng.below(15)} {arm}"
    8 => "scoop"
    9 => "float"
    10 | 11 => "juggle 3"
    12 | 13 => "surprise"
    14..=17 => "agree"
    18..=20 => "join {arm}"
    21 => "stop"
    22 => "chart on"
    23 => "chart off"
    24 => "chart {arm}"
    25 => "chart {arm} {other}"
    26..=28 => "keep {arm}"
    29 | 30 => "erase {arm}"
    31 | 32 => "perform {arm}"
    else => ""
  }
}

fn read_news(id: Int) -> List<Text> {
  read(id).lines().filter(line => line.starts_with("* ")).map(line => copy line)
}

test "whatever anyone types, each guest is sent just the news that's for them, once and in order" (
  seed: u32,
) with Shared = new(), pen.Pen = pen.new() {
  set_time_limit(120s)
  var rng = random.new(seed), reader = Reader(), guests = Map<Int, PlainGuest>()
  (crowd, arms) = [(2, 2), (4, 3), (7, 5), (30, 26)][rng.below(4)]
  hears_all = arrive()
  for _ in 0..300 {
    while guests.size < crowd {
      newcomer = arrive()
      guests[newcomer] = PlainGuest("p{newcomer}")
    }

    typist = guests.keys()[rng.below(crowd)]
    typed = any_line(guests[typist].name, arms, edit rng)
    order = command.parse(typed)
    guests[typist].types(typed)
    {
      asked = shared_state.change(Shared, (harbor, tx) => harbor.run(edit tx, typist, order))
      if asked is some(revision) { pen.revise(none, revision) }
    } catch Refused(_) {}

    if order is :quit {
      guests.swap_remove(typist)
      shared_state.change(Shared, (harbor, tx) => harbor.depart(edit tx, typist))
    }

    if rng.below(2) == 0 { end_beat() }

    news = read_news(hears_all).map(line => (copy line, reader.about(line)))
    for id, edit guest in guests {
      sent = news.filter(((line, about)) => guest.is_sent(line, about))
      expect read_news(id) == sent.map(((line, _)) => copy line)
    }
  }
}

// Returns what the guest is sent for typing a line.
fn Harbor.reply(edit self, id: Int, line: Str) -> Text {
  var tx = Tx.for_test()
  while @has_output(id) { _ = @take_output(id) }
  _ = @run(edit tx, id, command.parse(line))
  @take_output(id).text
}

test "a pattern that's too high and long to type is performed, and cheered if it's new" {
  var harbor = Harbor {}, tx = Tx.for_test()
  arm = Arm { index: 7 }
  row = List.filled_by(40, beat => Throw { height: if beat == 0 { 120 } else { 0 }, to: arm })
  high = Pattern(Map.of_pairs([(arm, row)]), 40)
  harbor.book.edit_value(book => book.keep("High", "bob", high))

  ann = harbor.arrive(edit tx)
  _ = harbor.reply(ann, "play ann")
  expect harbor.reply(ann, "perform high")
    .starts_with("* New pattern for ann: (120){" 0".repeat(39)}\n")
  for _ in 0..200 { harbor.end_beat(edit tx) }
  expect harbor.take_output(ann).text.count("The passengers cheer for ann") == 1
}

test "performing is juggling the same rows, and a refusal leaves a proposal standing" {
  var harbor = Harbor {}, tx = Tx.for_test()
  ferry = notation.parse("A: 5B 3 | B: 2 2A", Arm { index: 0 })
  harbor.book.edit_value(book => book.keep("Ferry", "bob", ferry))
  harbor.book.edit_value(book => book.keep("Five", "bob", arrange.with_boats(ferry, 5)))
  (ann, bob) = (harbor.arrive(edit tx), harbor.arrive(edit tx))
  for (id, line) in [(ann, "play ann"), (ann, "juggle 3"), (bob, "play bob"), (bob, "join A")] {
    _ = harbor.reply(id, line)
  }

  var typed = copy harbor
  expect harbor.reply(ann, "perform Ferry B A") == typed.reply(ann, "juggle A: 2 2B | B: 5A 3")
  expect harbor.reply(bob, "perform {each("Wave", "Ferry A", "Five")}") fails Refused { .. }
  expect harbor.reply(bob, "agree") == typed.reply(bob, "agree")
  for _ in 0..20 {
    harbor.end_beat(edit tx)
    typed.end_beat(edit tx)
    expect harbor.take_output(bob) == typed.take_output(bob)
  }
}
