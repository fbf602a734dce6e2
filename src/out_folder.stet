// The folder that the watcher publishes in, and keeps the accepted logs in. Each file is replaced
// whole, so no reader sees a part.
import bytes
import io
import json
import ./board { Board }
import ./club { Club }

pub type OutFolder { path: Path, lock: io.Lock, identity: io.Stat }

pub table Refusal | message: LogLine {
  in_use          | "another clubscore is publishing in that folder"
  damaged         | "accepted.state is damaged. Remove it to start again from the logs as they are now"
}

pub Refusal is Shown {
  fn text(self) -> LogLine { @message }
}

// The system releases the lock however this process ends, so it's never left stale.
pub fn OutFolder.open(path: Path) -> OutFolder {
  claim never uses files except [files.read, io.make_folders, io.lock]

  io.make_folders(path)
  lock = io.lock("{path}/", 0s) catch io.Error { reason: :busy, .. } { fail Refusal.in_use }
  identity = io.stat(path) else fail io.error(path, :missing)
  OutFolder { path, lock, identity }
}

// If someone has removed or replaced the folder, this makes and locks the new one, and returns
// true.
pub fn OutFolder.reopen_if_lost(edit self) -> Bool {
  if io.stat(@path) is some(now) and now.is_same_file(@identity) { return false }
  self = OutFolder.open(@path)
  true
}

const state_name = "accepted.state"

fn OutFolder.state_file(self) -> Path { "{@path}/{state_name}" }

// Without this, a restart in the middle of a rewrite would take half a log for the whole of it.
pub fn OutFolder.load(self) -> Club {
  // Only a missing file gives an empty club. Otherwise it's the one that the file holds.
  claim if succeeds {
    (io.read failed io.Error { reason: :missing, .. } and result.logs.is_empty())
      or any io.read(path, _) returned state {
        path == @state_file()
          and bytes.try_decode<club.Saved>(state) is some(saved)
          and result.matches(saved)
      }
  }

  state = io.read(@state_file()) catch io.Error { reason: :missing, .. } { return Club.new(Map()) }
  saved = bytes.try_decode<club.Saved>(state) else fail Refusal.damaged
  Club.restore(saved) else fail Refusal.damaged
}

// The logs are saved first, so that no crash can lose a contact that has been on the board.
pub fn OutFolder.publish(self, accepted: Club, shown: Board) {
  proved require accepted.is_between_batches() and shown.shows(accepted)
  claim before io.Folder.save(_, name, contents, _, is_durable) {
    if io.Folder.save.calls.size == 0 {
      name == state_name and contents == bytes.encode(accepted.to_saved()) and is_durable
    } else {
      io.Folder.save never failed
    }
  }

  // A link here could lead to a log. A Folder refuses one, where io.save would write through it.
  claim never uses files except [files.read, io.Folder.open_to_edit, io.Folder.save]
  claim before io.Folder.open_to_edit(path) { path == @path }
  claim if succeeds {
    io.Folder.save.calls.size == 4 and io.Folder.save never failed
  }

  folder = io.Folder.open_to_edit(@path)
  save(folder, state_name, bytes.encode(accepted.to_saved()))
  save(folder, "worked.txt", board.worked_list(accepted))
  save(folder, "score.json", json.pretty(json.encode(shown)) + "\n")
  save(folder, "score.txt", shown.to_text())
}

// The Folder would refuse a link too, but the runtime then logs that, which can block.
fn save(folder: io.Folder, name: Str, contents: [u8]) {
  if folder.stat(name)?.kind is some(:link) { fail folder.error(name, :link) }
  folder.save(name, contents)
}
