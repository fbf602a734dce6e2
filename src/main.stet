// clubscore count LOGS
import cli
import io
import ./board { Board }
import ./log_folder { LogFolder }
import ./logbook
import ./score

// Keeps a radio club's contest score from its operators' logs.
type Command =
  | count(logs: cli.File)  // score the files as they are now, and exit

Command is cli.Cli

fn count(path: Path) {
  folder = LogFolder.open(path)
  logs = Map.of(folder.names(), name => (name, logbook.parse(folder.read(name))))
  io.write_stdout(Board.new(logs, score.count(logs)).to_text())
}

fn run(command: Command) {
  match command {
    :count(logs) => count(logs.path())
  }
}

fn main() -> u8 {
  command = cli.read<Command>("clubscore") catch e { return cli.report(e) }
  run(command) catch e { return io.report(1, "clubscore: {e}") }
  0
}
