// The state that all connections share: who is here, and what each of them has yet to be sent.
import random
import shared_state { SharedState, Table, Tx, Visitor }
import tasks
import ./arm { Arm }
import ./audience { Audience }
import ./book { Book, Cast, Revision }
import ./chart
import ./command { Command, Move, Name }
import ./message { News, Refused }
import ./notation
import ./outbox { Line, Outbox, Output }
import ./show { Show }

pub const output_added = tasks.Notify.new()

pub shared port Shared = SharedState<Harbor>

// One connection. A guest who has no arm watches from the quay.
type Guest { arm: Arm? = none, view: chart.View = chart.View(), outbox: Outbox = Outbox() }

fn Guest.visit_tables(edit self, edit visitor: Visitor) { @outbox.visit_tables(edit visitor) }

fn Guest.hears(self, news: News) -> Bool {
  // No setting of the chart hides a line about the guest's own arm.
  claim every arm in news.about {
    if @arm == arm { result }
  }

  (@arm is some(own) and news.about.has(own)) or @view.wants_news(news.about)
}

pub type Harbor {
  guests: Table<Int, Guest> = Table(),
  next_guest: Int = 0,
  pub readonly show: Show = Show(),
  pub readonly book: Frozen<Book> = Frozen.of(Book()),  // Frozen, or every change would copy it.
}

fn Harbor.visit_tables(edit self, edit visitor: Visitor) {
  @guests.visit_with_rows(edit visitor, Guest.visit_tables)
  @show.visit_tables(edit visitor)
}

pub fn new(take book: Book = Book(), take audience: Audience = Audience()) -> SharedState<Harbor> {
  shared_state.new(Harbor { show: Show(audience), book: Frozen.of(book) }, Harbor.visit_tables)
}

pub fn Harbor.tell(edit self, edit tx: Tx, id: Int, text: Str) { @post(edit tx, id, Line(text)) }

fn Harbor.post(edit self, edit tx: Tx, id: Int, line: Line) {
  @guests.at_to_edit(id).outbox.add(line)
  tx.wake_all(output_added.derive(id))
}

fn Harbor.spread_news(edit self, edit tx: Tx) {
  for news in @show.take_news() { @spread(edit tx, news) }
}

fn Harbor.spread(edit self, edit tx: Tx, news: News) {
  line = Line("* {news.text}")
  for id in @guests.keys_where((_, guest) => guest.hears(news)) { @post(edit tx, id, line) }
}

pub fn Harbor.has_output(self, id: Int) -> Bool { not @guests.at(id).outbox.is_empty() }

pub fn Harbor.take_output(edit self, id: Int) -> Output {
  @guests.at_to_edit(id).outbox.take_output()
}

// Returns the new guest's id.
pub fn Harbor.arrive(edit self, edit tx: Tx) -> Int {
  id = @next_guest
  @next_guest += 1
  @guests.put(id, Guest {})
  @tell(edit tx, id, "The Kraken Juggles! Type `play NAME` to take an arm, or `help`.")
  id
}

pub fn Harbor.depart(edit self, edit tx: Tx, id: Int) {
  played = @guests.at(id).arm
  @guests.remove(id)
  if played is some(arm) { @show.exit(arm) }
  @spread_news(edit tx)
}

pub fn Harbor.end_beat(edit self, edit tx: Tx) {
  row = @show.next_beat()
  for id in @guests.keys() {
    lines = @guests.at_to_edit(id).view.draw(row)
    for line in lines { @tell(edit tx, id, line) }
  }

  @spread_news(edit tx)
}

// A command that's refused has no effect, since a change that fails is dropped. A revision of the
// book has to be saved first, so it's only returned, for `pen.revise` to make.
pub fn Harbor.run(edit self, edit tx: Tx, id: Int, order: Command) -> Revision? {
  claim if order is :keep(_) | :erase(_) | :book(_) or (order is :move(:perform(_, _)) and fails) {
    @show.is_same_game(old @show)
  }

  match order {
    :play(name) => @play(edit tx, id, name)
    :move(move) => @make_move(id, move)
    :keep(title) => return @ask_to_keep(@arm_of(id), title)
    :erase(title) => return @ask_to_erase(@arm_of(id), title)
    :book(title) => @tell(edit tx, id, @read_book(id, title))
    :chart(setting) => {
      message = @guests.at_to_edit(id).view.set(setting)
      @tell(edit tx, id, message)
    }
    :look => @tell(edit tx, id, @show.summary())
    :help => @tell(edit tx, id, command.help)
    :quit => @guests.at_to_edit(id).outbox.close("The kraken waves goodbye.")
  }

  @spread_news(edit tx)
  none
}

fn Harbor.play(edit self, edit tx: Tx, id: Int, name: Name) {
  if @guests.at(id).arm is some(arm) { fail Refused { reason: "you already have arm {arm}" } }
  arm = @show.enter(name)
  @guests.at_to_edit(id).arm = arm
  @spread_news(edit tx)
  @tell(edit tx, id, "Try `juggle 3`, `juggle 531` or `surprise`. An empty line pauses the chart.")
}

fn Harbor.arm_of(self, id: Int) -> Arm {
  @guests.at(id).arm else fail Refused { reason: "take an arm first, with `play NAME`" }
}

fn Harbor.make_move(edit self, id: Int, move: Move) {
  arm = @arm_of(id)
  match move {
    :throw(height, to) => @show.throw(arm, to else arm, height)
    :scoop => @show.scoop(arm)
    :float => @show.set_afloat(arm)
    :juggle(written) => @show.juggle(arm, notation.parse(written, arm))
    :perform(title, arms) => @show.perform(arm, @book.find(title).deal(@show.troupe(arm), arms))
    :join(host) => @show.join(arm, host)
    :surprise => {
      var rng = random.new(Random.below(1 << 60))
      @show.surprise(arm, edit rng)
    }
    :agree => @show.agree(arm)
    :stop => @show.stop(arm)
  }
}

fn Harbor.read_book(self, id: Int, title: Name?) -> Text {
  reader = @guests.at(id).arm.map(arm => {
    troupe = @show.troupe(arm)
    Cast { arms: troupe.size, boats: @show.sky.boats_of(troupe) }
  })

  if title is some(wanted) { @book.find(wanted).page(reader) } else { @book.contents(reader) }
}

fn Harbor.ask_to_keep(self, arm: Arm, title: Name) -> Revision {
  pattern = @show.pattern_to_keep(arm)
  Revision { player: @show.name(arm), about: pattern.arms(), change: :keep(title, pattern) }
}

fn Harbor.ask_to_erase(self, arm: Arm, title: Name) -> Revision {
  Revision { player: @show.name(arm), about: [arm], change: :erase(title) }
}

// Puts a revised book in the old one's place.
pub fn Harbor.publish(edit self, edit tx: Tx, book: Frozen<Book>, news: News) {
  claim identical(@book, book) and identical(@show, old @show)

  @book = book
  @spread(edit tx, news)
}
