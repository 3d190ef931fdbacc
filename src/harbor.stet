// The state that all connections share: who is here, and what each of them has yet to be sent.
import shared_state { SharedState, Table, Tx, Visitor }
import tasks
import ./arm { Arm, all_arms }
import ./command { Command, Name }

const max_outbox_size = 256 << 10  // A guest who falls further behind than this is disconnected.

pub const output_added = tasks.Notify.new()

pub shared port Shared = SharedState<Harbor>

// If `is_last` is set, the connection ends after this text.
pub data Outbox { text: Text = "", is_last: Bool = false }

// One connection. A guest who has no arm watches from the quay.
type Guest { arm: Arm? = none, outbox: Outbox = Outbox {} }

pub type Harbor {
  guests: Table<Int, Guest> = Table(),
  next_guest: Int = 0,
  names: Map<Arm, Name> = Map(),
}

// A command that isn't allowed just now. Its change is dropped, so it has no effect.
pub data Refused { reason: Text }

fn Harbor.visit_tables(edit self, edit visitor: Visitor) { @guests.visit(edit visitor) }

pub fn new() -> SharedState<Harbor> { shared_state.new(Harbor {}, Harbor.visit_tables) }

pub fn Harbor.tell(edit self, edit tx: Tx, id: Int, line: Str) {
  edit outbox = @guests.at_to_edit(id).outbox
  if outbox.is_last { return }
  outbox.is_last = outbox.text.size + line.size > max_outbox_size
  outbox.text.add(if outbox.is_last { "You fell too far behind.\n" } else { "{line}\n" })
  tx.wake_all(output_added.derive(id))
}

fn Harbor.tell_everyone(edit self, edit tx: Tx, line: Str) {
  for id in @guests.keys() { @tell(edit tx, id, line) }
}

pub fn Harbor.has_output(self, id: Int) -> Bool { @guests.at(id).outbox.text != "" }

pub fn Harbor.take_outbox(edit self, id: Int) -> Outbox {
  replace(edit @guests.at_to_edit(id).outbox, Outbox {})
}

// Returns the new guest's id.
pub fn Harbor.arrive(edit self, edit tx: Tx) -> Int {
  id = @next_guest
  @next_guest += 1
  @guests.put(id, Guest {})
  @tell(edit tx, id, "The Kraken Juggles! Type `play NAME` to take an arm, or `help`.")
  id
}

pub fn Harbor.depart(edit self, edit tx: Tx, id: Int) {
  played = @guests.at(id).arm
  @guests.remove(id)
  arm = played else return
  name = @names.swap_remove(arm) else panic("an arm that's played has a name")
  @tell_everyone(edit tx, "* {name} lets go of arm {arm}.")
}

pub fn Harbor.run(edit self, edit tx: Tx, id: Int, order: Command) {
  match order {
    :play(name) => @play(edit tx, id, name)
    :help => @tell(edit tx, id, command.help)
    :quit => {
      @tell(edit tx, id, "The kraken waves goodbye.")
      @guests.at_to_edit(id).outbox.is_last = true
    }
  }
}

fn Harbor.play(edit self, edit tx: Tx, id: Int, name: Name) {
  if @guests.at(id).arm is some(arm) { fail Refused { reason: "you already have arm {arm}" } }
  if @names.any((_, other) => other.equals_no_case_ascii(name)) {
    fail Refused { reason: "that name is taken" }
  }

  arm = all_arms.first_where(each => not @names.has(each))
    else fail Refused { reason: "every arm is taken, but you can watch" }
  @names[arm] = name
  @guests.at_to_edit(id).arm = arm
  @tell_everyone(edit tx, "* {name} takes arm {arm}.")
}
