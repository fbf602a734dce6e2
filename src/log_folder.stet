// The folder that the operators write their logs in. It's only ever read.
import io

pub type LogFolder { folder: io.Folder }

pub fn LogFolder.open(path: Path) -> LogFolder {
  LogFolder { folder: io.Folder.open_to_read(path) }
}

// Editors and rsync keep their drafts under names that begin with a dot or have another ending.
pub fn is_log_name(name: Str) -> Bool {
  lower = name.lower_ascii()
  not lower.starts_with(".") and (lower.ends_with(".log") or lower.ends_with(".cbr"))
}

expect is_log_name("ann.log") and is_log_name("W1AW.CBR")
expect not ["ann.log~", ".ann.log", "ann.log.tmp", "log"].any(name => is_log_name(name))

pub fn LogFolder.names(self) -> List<Text> {
  @folder.list_names().filter(name => is_log_name(name))
}

// This is room for some 400,000 contacts. With no limit, one stray file could use up the memory.
const max_log_bytes = 32 * 1024 * 1024

pub fn LogFolder.read(self, name: Str) -> List<u8> { @folder.read(name, max_log_bytes) }

// Linux answers this by whether it grants a lease. It can't for another user's file or on a network
// disk, and then the result is none.
pub fn LogFolder.has_writer(self, name: Str) -> Bool? {
  claim if succeeds { io.Folder.is_open_for_writing(_, name) returned result }

  @folder.is_open_for_writing(name)
}
