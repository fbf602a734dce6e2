import tasks
import ./samples { file }

const a = "1200 20 K1A MA"
const b = "1202 20 K2A MA"
const c = "1204 20 K3A MA"

fn following(lines: [Str]) -> Follower {
  var follower = Follower.new(Club.new(Map()), 1s)
  follower.after(0s, lines)
  follower
}

fn Follower.see_after(edit self, time: Duration, sight: Sight, openness: Openness = :closed) {
  _ = tasks.sleep(time)
  _ = @see("ann", sight, openness, Clock.monotonic())
}

fn Follower.after(edit self, time: Duration, lines: [Str], openness: Openness = :closed) {
  @see_after(time, :contents(file(lines).into_bytes()), openness)
}

fn Follower.points(self) -> Int { @club.tally.score() }
fn Follower.warned(self) -> Text { @warnings().map(warning => warning.message).join("") }

test "an edit is accepted once it has stayed the same for the settling time, with no warning" {
  var follower = following([a, b, c])
  follower.after(1m, [b, c])
  expect follower.next_look() == Clock.monotonic() + 1s
  follower.after(999ms, [b, c])
  expect follower.points() == 3 and follower.warned() == ""
  expect follower.due(Clock.monotonic()).is_empty()
  expect follower.due(Clock.monotonic() + 1ms) == ["ann"]
  follower.after(1ms, [b, c])
  expect follower.points() == 2 and follower.next_look() is none and not follower.is_holding("ann")
}

test "edits that one look finds are due together, however long it takes to read them" {
  var follower = following([a, b, c])
  _ = follower.see("bob", :contents(file([a, b]).into_bytes()), :closed, Clock.monotonic())
  follower.settle_together(Clock.monotonic())

  began = Clock.monotonic()
  follower.after(10ms, [b, c])
  _ = tasks.sleep(10ms)
  _ = follower.see("bob", :contents(file([b]).into_bytes()), :closed, Clock.monotonic())
  follower.settle_together(began)
  if each(false, true) { follower.after(100ms, [b, c]) }  // A poll comes while they settle.
  expect follower.next_look() == began + 1020ms
  expect follower.due(began + 1019ms).is_empty() and follower.due(began + 1020ms) == ["ann", "bob"]

  // A later edit doesn't keep an earlier one waiting.
  follower.after(500ms, [a, c])
  follower.settle_together(Clock.monotonic())
  expect follower.due(began + 1020ms) == ["bob"]
}

test "each change starts the wait again, and a long one is reported" {
  var follower = following([a, b, c])
  for lines in [[b, c], [a, c], [b, c]] { follower.after(600ms, lines) }
  expect follower.points() == 3 and follower.warned().ends_with("it's still changing")
}

test "a file that's open is looked at until it's closed" {
  var follower = following([a, b, c])
  for _ in 0..3 { follower.after(1h, [b, c], :open) }
  expect follower.points() == 3 and follower.warned().ends_with("open for writing")
  expect follower.next_look() == Clock.monotonic() + 1s
  follower.after(1s, [b, c])
  expect follower.points() == 2 and follower.warned() == ""
}

test "a file that's gone keeps its contacts, and has to settle anew when it's back" {
  var follower = following([a, b, c])
  follower.after(1s, [b, c])
  for _ in 0..2 { follower.see_after(1h, :unreadable("it's gone")) }
  expect follower.points() == 3 and follower.warned() == "it's gone"
  follower.after(1s, [b, c])
  expect follower.points() == 3
  follower.after(1s, [a, b, c])
  expect follower.points() == 3 and follower.warned() == ""
}
