// The loop that looks at the logs, and publishes what has changed.
import io
import tasks
import ./board { Board, Warning }
import ./club { Club }
import ./events { Changed, Events }
import ./follower { Follower, SettlingTime }
import ./log_folder { LogFolder }
import ./out_folder { OutFolder }
import ./printer { Print }
import ./rewrites { Openness }
import ./rules { Rules }

pub data Timing { settle: SettlingTime, poll: Duration }

// `file_warnings` are the follower's, on files that are held or can't be read. They can change
// while the club doesn't, so we keep them to compare. The board mixes them with its warnings on
// lines.
data Published { board: Board, file_warnings: List<Warning> }

unique type Watcher {
  logs: Path,
  events: Events,
  out: OutFolder,
  follower: Follower,
  published: Published? = none,
  is_stale: Bool = true,  // what's published may be out of date
  news: Text = "",        // what to print once it has been
  complaint: Text? = none,
}
  // No change to the club can go unpublished without our knowing.
  claim @is_stale or @published is some(last) and last.board.shows(@follower.club)
  claim @is_stale or @follower.club.is_between_batches()

// Only returns if it can't start, or is canceled.
pub fn watch(logs: Path, out: Path, rules: Rules, timing: Timing) {
  // The rules that were saved never stay in force in place of these.
  claim before Follower.new(accepted, _) { accepted.rules == rules }

  // These two are where the claims on what the follower is told are made.
  claim never uses Follower.see except [Watcher.look_at, Watcher.lose_folder]

  // These block the whole program while nobody is reading, which would stop the score. io.lock only
  // logs when it waits, and we never let it.
  claim never uses Log except [io.lock, printer.complain]
  claim never uses Console except [io.write_stdout]

  _ = LogFolder.open(logs).names()
  out_folder = OutFolder.open(out)
  var club = out_folder.load()
  club.change_rules(rules)
  follower = Follower.new(club, timing.settle)
  var watcher = Watcher { logs, events: Events.new(logs), out: out_folder, follower }
  printer.with_printer(
    print => while not tasks.is_canceled() {
      watcher.round(:all, print)
      watcher.follow_events(Clock.monotonic() + timing.poll, print)
    }
  )
}

// Returns when it's time to look at every log, as it is now and then in any case: inotify doesn't
// see what another machine writes to a shared disk.
fn Watcher.follow_events(edit self, until: MonotonicTime, print: Print) {
  while not tasks.is_canceled() and Clock.monotonic() < until {
    wake_at = min(until, @follower.next_look() else until)

    // A wait of no time wouldn't collect the events that are ready.
    :these(changed) = @events.wait(max(wake_at - Clock.monotonic(), 1ms)) else return
    names = changed + @follower.due(Clock.monotonic())
    if not names.is_empty() { @round(:these(names), print) }
  }
}

// Looks at these logs, or at all of them, and publishes the result. Whatever fails is tried again
// at the next poll, since a full disk or a lost mount shouldn't end the contest.
fn Watcher.round(edit self, changed: Changed, print: Print) {
  var complaint: Text? = none
  @events.keep_watching() catch e { complaint = "can't use inotify, so only polling: {e}" }
  began = Clock.monotonic()
  @look(changed) catch e {
    complaint = "can't read the logs: {e}"
    @lose_folder()
  }

  @follower.settle_together(began)
  for report in @follower.end_batch() {
    if report.is_news() { @news.add(report.to_text()) }
  }

  @publish() catch e { complaint = "can't publish: {e}" }
  if not @is_stale and not @news.is_empty() and print(:news(@news)) { @news.clear() }
  if complaint != @complaint and print(:complaint(complaint else "working again")) {
    @complaint = complaint
  }
}

// The folder is opened anew each time, in case it has been replaced.
fn Watcher.look(edit self, changed: Changed) {
  folder = LogFolder.open(@logs)
  names = match changed {
    :these(some_names) => copy some_names
    :all => folder.names() + @follower.names()
  }

  for name in Set.of(names).keys().sorted() { @look_at(folder, name) }
}

fn Watcher.look_at(edit self, folder: LogFolder, name: Text) {
  // A writer could close the file just after it's read, so the question has to come first.
  claim before LogFolder.has_writer(_, _) { LogFolder.read never called }

  // A file only passes for closed if the system says so, or can't say and no write is unclosed.
  claim before Follower.see(_, seen, _, told, _) {
    seen == name
      and (told is not :closed
        or LogFolder.has_writer(_, name) returned some(false)
        or LogFolder.has_writer(_, name) returned none
          and Events.saw_unclosed_write(_, name) returned false)
  }

  // And it's only said to be open if the system says so.
  claim before Follower.see(_, _, _, told, _) {
    if told is :open { LogFolder.has_writer(_, name) returned some(true) }
  }

  // What's passed on is what was read, with a time from after that.
  claim before Follower.see(_, _, sight, _, now) {
    last Clock.monotonic returned time
      and time == now
      and if sight is :contents(bytes) { LogFolder.read(_, name) returned bytes }
  }

  claim before LogFolder.read(_, _) { Clock.monotonic never called }

  // Asking can hold up the log's own program for an instant, so we only ask when it matters.
  openness: Openness = if @follower.is_holding(name) { @openness(folder, name) } else { :not_asked }

  sight = follower.Sight.contents(folder.read(name)) catch e {
    if e.reason is :missing and not @follower.club.has_contacts_in(name) {
      if @follower.forget(name) { @is_stale = true }
      return
    }

    follower.Sight.unreadable(kept("it can't be read ({e.reason})"))
  }

  if @follower.see(name, sight, openness, Clock.monotonic()) { @is_stale = true }
}

fn Watcher.openness(self, folder: LogFolder, name: Str) -> Openness {
  // A failure mustn't let a rewrite through.
  has_writer = folder.has_writer(name) catch _ { return :maybe_open }
  match has_writer {
    some(true) => :open
    some(false) => :closed
    none => if @events.saw_unclosed_write(name) { :maybe_open } else { :closed }
  }
}

fn Watcher.lose_folder(edit self) {
  claim before Follower.see(_, _, sight, _, _) { sight is :unreadable(_) }

  sight = follower.Sight.unreadable(kept("its folder can't be read"))
  for name in @follower.names() {
    _ = @follower.see(name, sight, :not_asked, Clock.monotonic())
  }
}

fn kept(problem: Str) -> Text { "{problem}, so any contacts that were accepted still stand" }

fn Watcher.publish(edit self) {
  proved require @follower.club.is_between_batches()

  // It's only up to date once the files have been written.
  claim if succeeds { not @is_stale }
  claim if old @is_stale and not @is_stale { OutFolder.publish returned _ }

  file_warnings = @follower.warnings()
  if @out.reopen_if_lost() or @published?.file_warnings != file_warnings { @is_stale = true }
  if not @is_stale { return }

  shown = Board.new(@follower.club, file_warnings)
  @out.publish(@follower.club, shown)

  known = Set.of(@published?.board.warnings else [])
  for warning in shown.warnings {
    if not known.has(warning) { @news.add("warning: {warning.describe()}\n") }
  }

  (@published, @is_stale) = (Published { board: shown, file_warnings }, false)
}
