// The Kraken Juggles: a cooperative juggling toy, played over TCP with a line-by-line client.

import cli
import io
import net
import shared_state
import tasks
import server/listener
import ./data_folder
import ./harbor { Shared }
import ./pen
import ./scribe
import ./talk

// A path can come to lead to another folder at any moment, so nothing is ever written by one.
claim never uses files except [files.read, data_folder.open, io.Folder.save]

// Nor is anything saved unless the path was just seen to lead to the folder that was opened.
claim before io.Folder.save inside data_folder.DataFolder.save {
  last data_folder.DataFolder.is_in_place returned true
}

type BeatLength = Duration where it >= 10ms, "must be at least 10ms"

data Options is cli.Cli {
  listen: net.Address,    // where players connect
  beat: BeatLength = 1s,  // how long a beat lasts
  data: cli.File?,        // the folder that keeps the book and the passengers' memory
}

// The exit code is 2 for a bad option, and 1 for any other failure.
fn main() {
  Options { listen: address, beat, data } = cli.read<Options>("kraken")
  folder = data.map(option => data_folder.open(option.path()))
  with Shared = scribe.restore(folder), pen.Pen = pen.new() {
    scribe.save_during(folder, () => {
      has_listened = listener.serve(
        address.host,
        address.port,
        talk.options,
        port => Console.line("listening on {address.line_with_port(port)}"),
        connection => talk.handle_connection(edit connection, folder),
        talk.send_goodbye,
        background: () => keep_time(beat),
      )
      if not has_listened { tasks.quit(1) }
    })
  }
}

// If the machine stalls, the beats go on from there and don't rush to catch up.
fn keep_time(beat: Duration) {
  while tasks.sleep(beat) is :woke {
    shared_state.change(Shared, (state, tx) => state.end_beat(edit tx))
  }
}
