// Handles one connection: it reads each line, runs it, and sends what's in the guest's outbox.
import net
import shared_state
import tasks
import server/listener
import ./command { Mistake }
import ./data_folder { DataFolder }
import ./harbor { Shared }
import ./message { Refused }
import ./pen

const max_line_size = 8 << 10

// Everyone hears of most commands, so one guest's flood mustn't fill the others' outboxes.
const pause_after_line = 20ms

pub const options: listener.Options = listener.Options {
  max_connections: 1000,
  files_per_connection: 0,
  memory_per_connection: 1 << 20,
  idle_timeout: forever,  // A guest may only watch. TCP keepalive drops a dead one.
  evict_when_full: :never,
  shutdown_timeout: 4s,
}

// However the connection ends, even in a panic, its Visit is dropped, and that runs the cleanup.
unique type Visit { id: Int } cleanup depart(id)

fn depart(id: Int) {
  shared_state.change(Shared, (state, tx) => state.depart(edit tx, id))
}

pub fn handle_connection(edit connection: listener.Connection, folder: DataFolder?) {
  visit = Visit { id: shared_state.change(Shared, (state, tx) => state.arrive(edit tx)) }
  id = visit.id
  var is_too_long = false  // The start of the line that's arriving has been thrown away.
  loop {
    output = shared_state.change(Shared, (state, _) => state.take_output(id))
    connection.send(output.text)
    connection.flush()
    if output.is_last { return }

    connection.mark_idle()
    line = (connection.read_line_or(
      max_line_size,
      harbor.output_added.derive(id),
      () => shared_state.read(Shared, state => state.has_output(id)),
    ) catch :too_long {
      connection.skip(max_line_size)
      is_too_long = true
      none
    }) else continue

    if replace(edit is_too_long, false) {
      tell(id, "? that line is too long")
    } else {
      run_line(id, line.utf8_lossy(), folder) catch e {
        match e {
          Mistake(mistake) => tell(id, "? {mistake.advice}")
          Refused(refused) => tell(id, "Refused: {refused.reason}.")
        }
      }
    }

    _ = tasks.sleep(pause_after_line)
  }
}

fn tell(id: Int, line: Str) {
  shared_state.change(Shared, (state, tx) => state.tell(edit tx, id, line))
}

fn run_line(id: Int, line: Str, folder: DataFolder?) {
  parsed = command.parse(line)
  asked = shared_state.change(Shared, (state, tx) => state.run(edit tx, id, parsed))
  if asked is some(revision) { pen.revise(folder, revision) }
}

pub fn send_goodbye(socket: net.Conn, reason: listener.EndReason) {
  match reason {
    :full => _ = Net.write(socket, "The quay is full. Try again later.\n")
    :draining => _ = Net.write(socket, "The kraken is going to sleep.\n")
    :idle | :too_long | :stopped(_) | :closed | :aborted => {}
  }
}
