// clubscore watch LOGS OUT [--rules FILE] [--settle DURATION] [--poll DURATION]
// clubscore count LOGS [--rules FILE]
import cli
import io
import ./board { Board }
import ./club { Club }
import ./follower { SettlingTime }
import ./log_folder { LogFolder }
import ./logbook
import ./out_folder
import ./rules { Rules }
import ./rules_file
import ./watcher

// Nothing is written anywhere but by the output folder's own two functions.
claim never uses files except [files.read, out_folder.OutFolder.open, out_folder.OutFolder.publish]

// No version of a log reaches the club without the follower's word on its writer.
claim never uses Club.offer except [follower.Follower.see]

// Keeps a radio club's contest score from its operators' logs.
type Command =
  | watch(logs: cli.File, out: cli.File, Options)  // follow the logs, and publish the score in OUT
  | count(logs: cli.File, CountOptions)            // score the files as they are now, and exit

data Options {
  rules: cli.File?,           // the contest's hours, bands and regions
  settle: SettlingTime = 1s,  // how long an edited log has to stay the same
  poll: Interval = 5s,        // how often to read every log
}

data CountOptions {
  rules: cli.File?,  // the contest's hours, bands and regions
}

type Interval = Duration where it > 0s, "has to be more than 0s"

Command is cli.Cli

Options is cli.Cli {
  rules as "--rules FILE", settle as "--settle DURATION", poll as "--poll DURATION"
}

CountOptions is cli.Cli { rules as "--rules FILE" }

fn read_rules(file: cli.File?) -> Rules {
  if file is some(given) { rules_file.parse(io.read(given.path())) } else { Rules {} }
}

fn count(path: Path, rules: Rules) {
  folder = LogFolder.open(path)
  logs = Map.of(folder.names(), name => (name, logbook.parse(folder.read(name))))
  io.write_stdout(Board.new(Club.new(logs, rules), []).to_text())
}

fn run(command: Command) {
  match command {
    :watch(logs, out, Options { rules, settle, poll }) =>
      watcher.watch(logs.path(), out.path(), read_rules(rules), watcher.Timing { settle, poll })
    :count(logs, CountOptions { rules }) => count(logs.path(), read_rules(rules))
  }
}

fn main() -> u8 {
  command = cli.read<Command>("clubscore") catch e { return cli.report(e) }
  run(command) catch e { return io.report(1, "clubscore: {e}") }
  0
}
