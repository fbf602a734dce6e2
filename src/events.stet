// What inotify says about the logs. The watcher would work by polling alone, only later, so a watch
// that fails is dropped and started again at the next poll.
import file_watch { TreeWatch }
import system
import tasks
import unix
import ./log_folder { is_log_name }

pub unique type Events {
  folder: Path,
  watch: TreeWatch? = none,
  being_written: Set<Text> = Set(),  // written to, and not closed or replaced since
}

// Which logs are worth a look.
pub type Changed = these(List<Text>) | all

pub fn Events.new(folder: Path) -> Events { Events { folder } }

// Call this before listing the folder, or a change in between would wait for the next poll.
pub fn Events.keep_watching(edit self) {
  if @watch is none {
    @watch = file_watch.watch_tree_filtered(@folder, [], is_skipped)
  }
}

fn is_skipped(_path: [u8], is_folder: Bool) -> Bool { is_folder }

// This stands in for the system's own answer, which it doesn't give for another user's file. It's
// only a sign, since setting a closed file's time or size by name is reported as a write too.
pub fn Events.saw_unclosed_write(self, name: Str) -> Bool { @being_written.has(name) }

// Waits for a change, but no longer than `timeout`.
pub fn Events.wait(edit self, timeout: Duration) -> Changed {
  edit watch = @watch else {
    _ = tasks.sleep(timeout)
    return :these([])
  }

  changes = tasks.limit_waits(timeout, () => watch.next_skipping(is_skipped)) catch _ {
    @drop_watch()
    return :these([])
  }

  @note(changes else [])
}

fn Events.drop_watch(edit self) {
  @watch = none
  @being_written.clear()
}

fn Events.note(edit self, changes: [unix.Change]) -> Changed {
  var names = Set<Text>()
  for change in changes {
    name = system.decode_file_name(change.name)
    if not is_log_name(name) { continue }
    names.add(name)
    match change.kind {
      :written => { @being_written.add(name) }
      :closed_after_write | :removed | :moved_away | :moved_here => {
        _ = @being_written.swap_remove(name)
      }
      :created | :metadata_changed | :unreadable | :events_lost | :watch_ended => {}
    }
  }

  if changes.any(change => change.kind is :watch_ended) { @drop_watch() }
  if changes.any(change => change.kind is :events_lost | :watch_ended) { return :all }
  :these(names.keys())
}
