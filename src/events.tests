fn change(kind: unix.ChangeKind, name: Str = "") -> unix.Change {
  unix.Change { id: 1, kind, name: name.bytes }
}

test "a log counts as open from a write until it's closed or replaced" {
  var events = Events.new("logs")
  expect events.note([change(:written, "a.log"), change(:written, "a.log~")]) == :these(["a.log"])
  _ = events.note([change(:metadata_changed, "a.log"), change(:closed_after_write, "b.log")])
  expect events.saw_unclosed_write("a.log") and not events.saw_unclosed_write("b.log")

  _ = events.note([change(each(:closed_after_write, :moved_here, :removed), "a.log")])
  expect not events.saw_unclosed_write("a.log")
}

test "when events were lost, or the folder has gone, every log is looked at" {
  var events = Events.new("logs")
  expect events.note([change(:written, "a.log"), change(each(:events_lost, :watch_ended))]) == :all
}

test "a write is forgotten when the watch ends, since its close would never be seen" {
  var events = Events.new("logs")
  _ = events.note([change(:written, "a.log"), change(:watch_ended)])
  expect not events.saw_unclosed_write("a.log")
}
