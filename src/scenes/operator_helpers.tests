// What the server's operator does in a scene.
import file_details
import io
import server/scenarios { checkpoint, kill, power_loss, send_sigterm, start }

pub type Ending = kill | power_loss | sigterm

pub fn end_by(ending: Ending) {
  match ending {
    :kill => kill()
    :power_loss => power_loss()
    :sigterm => send_sigterm()
  }
}

pub fn restart_after(ending: Ending) {
  end_by(ending)
  start([])
}

// Returns the stop's error, or none if it exited with 0.
pub fn stop() -> Text? {
  since = checkpoint()
  send_sigterm()
  errors = since.log_lines().filter(line => line.starts_with("error: "))
  expect since.exit_codes() == [errors.size]
  errors.first()
}

// The operator's own work on the server's disk.
pub fn on_disk<R>(work: fn() -> R) -> R { scenarios.main_host().run_function(work) }

pub fn rename(from: Path, to: Path) { on_disk(() => io.rename(from, to, durable: false)) }

pub fn link(at: Path, target: Path) { on_disk(() => file_details.make_symlink(target, at)) }

// Each name in the folder, with its file's bytes.
pub fn files_in(folder: Path) -> List<(Text, List<u8>)> {
  on_disk(() => io.list_names(folder).map(name => (copy name, io.read("{folder}/{name}"))))
}
