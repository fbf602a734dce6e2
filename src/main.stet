// clubscore watch LOGS OUT [--settle DURATION] [--poll DURATION]
// clubscore count LOGS
import cli
import io
import ./board { Board }
import ./club { Club }
import ./follower { SettlingTime }
import ./log_folder { LogFolder }
import ./logbook
import ./out_folder
import ./watcher

// Nothing is written anywhere but by the output folder's own two functions.
claim never uses files except [files.read, out_folder.OutFolder.open, out_folder.OutFolder.publish]

// No version of a log reaches the club without the follower's word on its writer.
claim never uses Club.offer except [follower.Follower.see]

// Keeps a radio club's contest score from its operators' logs.
type Command =
  | watch(logs: cli.File, out: cli.File, Options)  // follow the logs, and publish the score in OUT
  | count(logs: cli.File)                          // score the files as they are now, and exit

data Options {
  settle: SettlingTime = 1s,  // how long an edited log has to stay the same
  poll: Interval = 5s,        // how often to read every log
}

type Interval = Duration where it > 0s, "has to be more than 0s"

Command is cli.Cli
Options is cli.Cli { settle as "--settle DURATION", poll as "--poll DURATION" }

fn count(path: Path) {
  folder = LogFolder.open(path)
  logs = Map.of(folder.names(), name => (name, logbook.parse(folder.read(name))))
  io.write_stdout(Board.new(Club.new(logs), []).to_text())
}

fn run(command: Command) {
  match command {
    :watch(logs, out, Options { settle, poll }) =>
      watcher.watch(logs.path(), out.path(), watcher.Timing { settle, poll })
    :count(logs) => count(logs.path())
  }
}

fn main() -> u8 {
  command = cli.read<Command>("clubscore") catch e { return cli.report(e) }
  run(command) catch e { return io.report(1, "clubscore: {e}") }
  0
}
