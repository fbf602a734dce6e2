// The folder that the watcher publishes in, and keeps the accepted logs in. Each file is replaced
// whole, so no reader sees a part.
import bytes
import io
import json
import ./board { Board }
import ./club { Club }

pub type OutFolder { path: Path, lock: io.Lock, identity: io.Stat }

pub table Refusal | message: LogLine {
  in_use          | "another clubscore is publishing in that folder"
  damaged         | "accepted.state is damaged. Remove it to start again from the logs as they are now"
}

pub Refusal is Shown {
  fn text(self) -> LogLine { @message }
}

// The system releases the lock however this process ends, so it's never left stale.
pub fn OutFolder.open(path: Path) -> OutFolder {
  claim never uses files except [files.read, io.make_folders, io.lock]

  io.make_folders(path)
  lock = io.lock("{path}/", 0s) catch io.Error { reason: :busy, .. } { fail Refusal.in_use }
  identity = io.stat(path) else fail io.error(path, :missing)
  OutFolder { path, lock, identity }
}

// If someone has removed or replaced the folder, this makes and locks the new one, and returns
// true.
pub fn OutFolder.reopen_if_lost(edit self) -> Bool {
  if io.stat(@path) is some(now) and now.is_same_file(@identity) { return false }
  self = OutFolder.open(@path)
  true
}

fn OutFolder.state_file(self) -> Path { "{@path}/accepted.state" }

// Without this, a restart in the middle of a rewrite would take half a log for the whole of it.
pub fn OutFolder.load(self) -> Club {
  // Only a missing file gives an empty club. Otherwise it's the one that the file holds.
  claim if succeeds {
    (io.read failed io.Error { reason: :missing, .. } and result.logs.is_empty())
      or any io.read(path, _) returned state {
        path == @state_file()
          and bytes.try_decode<club.Saved>(state) is some(saved)
          and result.matches(saved)
      }
  }

  state = io.read(@state_file()) catch io.Error { reason: :missing, .. } { return Club.new(Map()) }
  saved = bytes.try_decode<club.Saved>(state) else fail Refusal.damaged
  Club.restore(saved) else fail Refusal.damaged
}

// The logs are saved first, so that no crash can lose a contact that has been on the board.
pub fn OutFolder.publish(self, accepted: Club, shown: Board) {
  proved require shown.shows(accepted)
  claim before io.save(path, contents, is_durable) {
    if io.save.calls.size == 0 {
      path == @state_file() and contents == bytes.encode(accepted.to_saved()) and is_durable
    } else {
      io.save never failed
    }
  }

  claim never uses files except [io.save]
  claim if succeeds { io.save.calls.size == 4 and io.save never failed }

  io.save(@state_file(), bytes.encode(accepted.to_saved()))
  io.save("{@path}/worked.txt", board.worked_list(accepted))
  io.save("{@path}/score.json", json.pretty(json.encode(shown)) + "\n")
  io.save("{@path}/score.txt", shown.to_text())
}
