import tasks
import ./samples { file }

const a = "1200 20 K1A MA"
const b = "1202 20 K2A MA"
const c = "1204 20 K3A MA"

fn following(lines: [Str]) -> Follower {
  var follower = Follower.new(Club.new(Map()), 1s)
  follower.after(0s, lines)
  follower
}

fn Follower.see_after(edit self, time: Duration, sight: Sight, is_open: Bool = false) {
  _ = tasks.sleep(time)
  _ = @see("ann", sight, is_open, Clock.monotonic())
}

fn Follower.after(edit self, time: Duration, lines: [Str], is_open: Bool = false) {
  @see_after(time, :contents(file(lines).into_bytes()), is_open)
}

fn Follower.points(self) -> Int { @club.tally.score() }
fn Follower.warned(self) -> Text { @warnings().map(warning => warning.message).join("") }

test "an edit is accepted once it has stayed the same for the settling time, with no warning" {
  var follower = following([a, b, c])
  follower.after(1m, [b, c])
  expect follower.next_look() == Clock.monotonic() + 1s
  follower.after(999ms, [b, c])
  expect follower.points() == 3 and follower.warned() == ""
  expect follower.due(Clock.monotonic()).is_empty()
  expect follower.due(Clock.monotonic() + 1ms) == ["ann"]
  follower.after(1ms, [b, c])
  expect follower.points() == 2 and follower.next_look() is none and not follower.is_holding("ann")
}

test "each change starts the wait again, and a long one is reported" {
  var follower = following([a, b, c])
  for lines in [[b, c], [a, c], [b, c]] { follower.after(600ms, lines) }
  expect follower.points() == 3 and follower.warned().ends_with("it's still changing")
}

test "a file that's open is looked at until it's closed" {
  var follower = following([a, b, c])
  for _ in 0..3 { follower.after(1h, [b, c], is_open: true) }
  expect follower.points() == 3 and follower.warned().ends_with("open for writing")
  expect follower.next_look() == Clock.monotonic() + 1s
  follower.after(1s, [b, c])
  expect follower.points() == 2 and follower.warned() == ""
}

test "a file that's gone keeps its contacts, and has to settle anew when it's back" {
  var follower = following([a, b, c])
  follower.after(1s, [b, c])
  for _ in 0..2 { follower.see_after(1h, :unreadable("it's gone")) }
  expect follower.points() == 3 and follower.warned() == "it's gone"
  follower.after(1s, [b, c])
  expect follower.points() == 3
  follower.after(1s, [a, b, c])
  expect follower.points() == 3 and follower.warned() == ""
}
