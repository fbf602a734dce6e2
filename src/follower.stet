// Follows each file over time: whether it has settled, when to look at it again, and what its
// operator should be warned of. It's told what was seen and when, and uses no ports.
import ./board { Warning }
import ./club { Club }
import ./logbook
import ./report { Report }
import ./rewrites { Writer }

// What one look at a file found.
pub type Sight = contents(List<u8>) | unreadable(reason: Text)

pub type SettlingTime = Duration where it > 0s, "has to be more than 0s"

pub type Follower { pub readonly club: Club, settle: SettlingTime, files: Map<Text, File> = Map() }

type File {
  sight: Sight,
  unchanged_since: MonotonicTime,
  held: Held? = none,  // none if the club has accepted what was seen
}

type Held { since: MonotonicTime, next_look: MonotonicTime? = none, warning: Text? = none }

pub fn Follower.new(take club: Club, settle: SettlingTime) -> Follower { Follower { club, settle } }

pub fn Follower.is_holding(self, name: Str) -> Bool { @files.get(name)?.held is not none }

// `may_be_open` has to be found out before the file is read. Otherwise a writer could finish and
// close it in between, and half a file would pass for a closed one.
pub fn Follower.see(
  edit self,
  name: Text,
  take sight: Sight,
  may_be_open: Bool,
  now: MonotonicTime,
) -> Report? {
  // A file that's missing or can't be read changes nothing.
  claim if old sight is :unreadable(_) { identical(@club, old @club) }

  if @files.get(name) is some(known) and known.sight == sight {
    if known.held is none { return none }
  } else {
    held = copy @files.get(name)?.held
    @files[name] = File { sight, unchanged_since: now, held }
  }

  edit file = @files[name]
  settles_at = file.unchanged_since + @settle
  writer: Writer = if now < settles_at { :active } else if may_be_open { :has_open } else { :done }
  problem = match file.sight {
    :unreadable(reason) => copy reason
    :contents(bytes) => match @club.offer(name, logbook.parse(bytes), writer) {
      :held(why) => "its latest version is held, because {why.message}"
      :unchanged => {
        file.held = none
        return none
      }
      :accepted(report) => {
        file.held = none
        return report
      }
    }
  }

  var held = file.held.take() else Held { since: now }
  held.next_look = match writer {
    :active => settles_at
    :has_open => now + @settle
    :done => none
  }

  // Every rewrite is held for a moment, which isn't news, and doesn't replace an earlier warning.
  is_news = writer is not :active or held.warning is none and now >= held.since + @settle
  if is_news { held.warning = problem }
  file.held = held
  none
}

// Every name that's worth a look even if the folder doesn't list it.
pub fn Follower.names(self) -> List<Text> { @club.logs.keys() + @files.keys() }

// Drops a file that came and went without ever being accepted.
pub fn Follower.forget(edit self, name: Str) { _ = @files.swap_remove(name) }

pub fn Follower.next_look(self) -> MonotonicTime? {
  @files.filter_map((_, file) => try file.held?.next_look).min()
}

pub fn Follower.due(self, now: MonotonicTime) -> List<Text> {
  @files.filter_map((name, file) => if (try file.held?.next_look) <= now { name } else { none })
}

pub fn Follower.warnings(self) -> List<Warning> {
  @files.filter_map((name, file) => Warning { log: name, message: try file.held?.warning })
}
