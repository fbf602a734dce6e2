// Follows each file over time: whether it has settled, when to look at it again, and what its
// operator should be warned of. It's told what was seen and when, and uses no ports.
import ./board { Warning }
import ./club { Club }
import ./logbook
import ./report { Report }
import ./rewrites { Openness, Writer, only_adds_spec }

// What one look at a file found.
pub type Sight = contents(List<u8>) | unreadable(reason: Text)

pub type SettlingTime = Duration where it > 0s, "has to be more than 0s"

pub type Follower { pub readonly club: Club, settle: SettlingTime, files: Map<Text, File> = Map() }
  // A file that isn't held is the accepted log, so nothing is missed by not offering it again.
  claim every name, file in @files {
    file.held is not none
      or file.sight is :contents(bytes) and @club.logs.get(name) == logbook.parse(bytes)
  }

type File {
  sight: Sight,
  unchanged_since: MonotonicTime,
  held: Held? = none,  // none if the club has accepted what was seen
}

type Held { since: MonotonicTime, next_look: MonotonicTime? = none, warning: Text? = none }

pub fn Follower.new(take club: Club, settle: SettlingTime) -> Follower { Follower { club, settle } }

pub fn Follower.is_holding(self, name: Str) -> Bool { @files.get(name)?.held is not none }

// `openness` has to be found out before the file is read. Otherwise a writer could finish and
// close it in between, and half a file would pass for a closed one. Returns whether the club
// changed.
pub fn Follower.see(
  edit self,
  name: Text,
  take sight: Sight,
  openness: Openness,
  now: MonotonicTime,
) -> Bool {
  // A file that's missing or can't be read changes nothing.
  claim if old sight is :unreadable(_) { identical(@club, old @club) }

  // Each change that's seen starts the settling time again, for that file alone.
  claim @files.get(name) is some(file)
    and file.sight == old sight
    and file.unchanged_since == (old self).first_seen(name, old sight, now)
  claim every other: Text {
    other == name or @files.get(other) == (old @files).get(other)
  }

  claim @settle == old @settle and identical(@club.rules, (old @club).rules)

  // The club is offered what was seen, and is told the truth about its writer.
  claim before Club.offer(_, offered, found, writer) {
    offered == name
      and old sight is :contents(bytes)
      and found == logbook.parse(bytes)
      and (writer is :active) == (old self).is_settling(name, old sight, now)
      and if writer is :idle(told) { told == openness }
  }

  // So a file that has just changed withdraws nothing, and nor does a shorter one that may be open.
  claim if (old @club).logs.get(name) is some(was) {
    @club.logs.get(name) is some(is_now)
      and (if (old self).is_settling(name, old sight, now) { only_adds_spec(was, is_now) })
      and (if openness is not :closed { is_now.contacts.size >= was.contacts.size })
  }

  // A new log or an append is accepted at once.
  claim if old sight is :contents(bytes) and @club.logs.get(name) != logbook.parse(bytes) {
    (old @club).logs.get(name) is some(was) and not only_adds_spec(was, logbook.parse(bytes))
  }

  // Every change to the club is reported, so that it gets published.
  claim if not result { identical(@club, old @club) }

  has_changed = record(edit @files, name, sight, now)
  edit file = @files[name]
  if not has_changed and file.held is none { return false }

  writer = file.writer(openness, now, @settle)
  problem = match file.sight {
    :unreadable(reason) => copy reason
    :contents(bytes) => {
      outcome = @club.offer(name, logbook.parse(bytes), writer)
      :held(why) = outcome else {
        file.held = none
        return outcome is :accepted
      }

      "its latest version is held, because {why.message}"
    }
  }

  file.hold(problem, writer, now, @settle)
  false
}

// Returns whether this differs from what was last seen. If so, the file has to settle anew.
fn record(edit files: Map<Text, File>, name: Text, take sight: Sight, now: MonotonicTime) -> Bool {
  if files.get(name) is some(known) and known.sight == sight { return false }
  held = copy files.get(name)?.held
  files[name] = File { sight, unchanged_since: now, held }
  true
}

fn File.settles_at(self, settle: SettlingTime) -> MonotonicTime { @unchanged_since + settle }

fn File.writer(self, openness: Openness, now: MonotonicTime, settle: SettlingTime) -> Writer {
  if now < @settles_at(settle) { :active } else { :idle(openness) }
}

fn File.hold(
  edit self,
  take problem: Text,
  writer: Writer,
  now: MonotonicTime,
  settle: SettlingTime,
) {
  var held = @held.take() else Held { since: now }
  held.next_look = held.time_to_look_again(writer, @settles_at(settle), now + settle)
  if held.is_worth_a_warning(writer, now, settle) { held.warning = problem }
  @held = held
}

// A closed file that has settled needs no look until it changes.
fn Held.time_to_look_again(
  self,
  writer: Writer,
  settles_at: MonotonicTime,
  retry_at: MonotonicTime,
) -> MonotonicTime? {
  match writer {
    :active => max(settles_at, @next_look else settles_at)  // It may be waiting for other edits.
    :idle(:open | :maybe_open | :not_asked) => retry_at
    :idle(:closed) => none
  }
}

// Every rewrite is held for a moment, which isn't news, and doesn't replace an earlier warning.
fn Held.is_worth_a_warning(self, writer: Writer, now: MonotonicTime, settle: SettlingTime) -> Bool {
  writer is not :active or @warning is none and now >= @since + settle
}

// Call this after each look at the logs.
pub fn Follower.end_batch(edit self) -> List<Report> {
  claim @club.is_between_batches()
  claim if (old @club).is_between_batches() { identical(@club, old @club) }

  @club.end_batch()
}

// Puts off the next look at each edit that's been found since `began` until the last of them has
// settled, so that they make one batch.
pub fn Follower.settle_together(edit self, began: MonotonicTime) {
  claim identical(@club, old @club)

  last_settles_at = @files.map((_, file) => file.settles_at(@settle)).max() else return
  for _, edit file in @files {
    if file.unchanged_since >= began and edit file.held is some(held) {
      held.next_look = last_settles_at
    }
  }
}

// Every name that's worth a look even if the folder doesn't list it.
pub fn Follower.names(self) -> List<Text> { @club.logs.keys() + @files.keys() }

// Drops a file that has gone and left no contacts behind. Returns whether that changed the club.
pub fn Follower.forget(edit self, name: Text) -> Bool {
  require not @club.has_contacts_in(name)
  claim if not result { identical(@club, old @club) }
  claim identical(@club.rules, (old @club).rules)

  // So a missing file costs no contact and no need this way either.
  claim every each_name, log in (old @club).logs {
    log.contacts.is_empty() or @club.logs.get(each_name) == log
  }

  claim identical(@club.kept_needs, (old @club).kept_needs)
    and identical(@club.kept_region_needs, (old @club).kept_region_needs)

  _ = @files.swap_remove(name)
  @club.forget(name)
}

pub fn Follower.next_look(self) -> MonotonicTime? {
  @files.filter_map((_, file) => try file.held?.next_look).min()
}

pub fn Follower.due(self, now: MonotonicTime) -> List<Text> {
  @files.filter_map((name, file) => if (try file.held?.next_look) <= now { name } else { none })
}

pub fn Follower.warnings(self) -> List<Warning> {
  @files.filter_map((name, file) => Warning { log: name, message: try file.held?.warning })
}

// When this file was first seen as it is now, with nothing else seen since.
spec fn Follower.first_seen(self, name: Text, sight: Sight, now: MonotonicTime) -> MonotonicTime {
  if @files.get(name) is some(file) and file.sight == sight { file.unchanged_since } else { now }
}

spec fn Follower.is_settling(self, name: Text, sight: Sight, now: MonotonicTime) -> Bool {
  now < @first_seen(name, sight, now) + @settle
}
