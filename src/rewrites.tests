import ./logbook
import ./samples { Few, Sample, file, log_of }

const a = "1200 20 K1A MA"
const b = "1202 20 K2A NY"
const c = "1204 40 K3A PA"
const d = "1206 40 K4A GA"
const end = "END-OF-LOG:"

fn verdict(before: [Str], after: [Str], writer: Writer = :idle(:closed)) -> Verdict {
  judge(log_of(before), log_of(after), writer)
}

test "an append is accepted at once, and a rewrite when its writer is done" {
  expect verdict([a], [a, b], each(Writer.active, :idle(each(Openness.all)))) == :append
  expect verdict([a, b, c], [a, c], :active) == :hold(:unsettled)
  expect verdict([a, b, c], [a, c, end], :idle(:open)) == :hold(:open)
  expect verdict([a, b, c], [a, c, end], :idle(each(:maybe_open, :not_asked))) == :hold(:maybe_open)
  expect verdict([a, b, c], [a, c]) == :rewrite
}

test "the last contact can be corrected or struck out" {
  expect verdict([a, b], [a, "1202 20 K2B NJ"]) == :rewrite
  expect verdict([a], ["X {a}"]) == :rewrite
  expect verdict([a, b, c], [a, "X {c}"]) == :rewrite
}

test "correcting the last contact along with a deletion takes an end mark, or a newer contact" {
  corrected = each("1204 40 K3B PA", "X 1204 40 K3B PA")
  expect verdict([a, b, c], [a, corrected]) == :hold(:cut_short)
  expect verdict([a, b, c], [a, corrected, each(end, d)]) == :rewrite
}

test "deleting the last contact takes an end mark, or a newer contact" {
  expect verdict([a, b], [a]) == :hold(:cut_short)
  expect verdict([a, b], []) == :hold(:cut_short)
  expect verdict([a, b], [a, end]) == :rewrite
  expect verdict([a, b], [end]) == :rewrite
  expect verdict([a, b], [a, c]) == :rewrite
}

test "a program that keeps its log open is believed once it logs another contact" {
  expect verdict([a, b, c], [a, c], :idle(:open)) == :hold(:open)
  expect verdict([a, b, c], [a, c, d], :idle(each(:open, :maybe_open, :not_asked))) == :rewrite
}

test "a program that keeps its log open can set back the time of its last contact" {
  expect verdict([a, b, "2304 40 K3A PA"], [a, b, c, d], :idle(:open)) == :rewrite
}

// A stalled writer that's inserting those lines before the last one leaves the same file.
test "an open log is held if its last contact is deleted and the new ones are all earlier" {
  expect verdict([a, "2304 40 K9A PA"], [a, b, c, d], :idle(:open)) == :hold(:open)
}

type Fix = strike | region | time | call

test "whatever a log's times were, a correction in an open file is believed at the next contact" {
  var lines = List<Text>()
  for n in 0..3 { lines.push("{each("1100", "1200", "2300")} 20 K{n}A MA") }
  accepted = log_of(lines.map(line => line[..]))

  at = each(0..3)
  lines[at] = match each(Fix.all) {
    :strike => "X {lines[at]}"
    :region => lines[at].replace("MA", "ME")
    :time => "1130 20 K{at}A MA"
    :call => lines[at].replace("K", "N")
  }

  lines.push("1201 20 K9A OH")
  expect judge(accepted, log_of(lines.map(line => line[..])), :idle(:open)) == :rewrite
}

test "a writer that stalls after inserting contacts in the last minute withdraws nothing" {
  // It has yet to write b.
  expect verdict([a, b], [a, "1202 20 K8A OH", "1202 20 K9A OH"], :idle(:open)) == :hold(:open)
}

test "one new contact after a rewrite has died doesn't confirm that two were lost" {
  expect verdict([a, b, c], [a, d]) == :hold(:cut_short)
}

test "a new contact with the old last one's call or minute doesn't confirm that two were lost" {
  expect verdict([a, b, c], [a, each("1204 20 K5A OH", "1208 20 K3A PA")]) == :hold(:cut_short)
}

// These two pin the limits that README.md gives. Each file is also that of a finished edit.
test "what's appended after a rewrite has died can pass for a finished edit" {
  expect verdict([a, b, c], [a, d, "1208 20 K5A OH"], :idle(each(:closed, :open))) == :rewrite
  expect verdict([a, b, c], [a, each(c, end)]) == :rewrite
  expect verdict([a, b, each(c, "X {c}")], [a, "X {c}"]) == :rewrite  // c has followed an X-.
}

test "a rewrite that inserts, reorders or overwrites lines, and stops, can pass for a finished edit" {
  expect verdict([a, b], [a, "1202 20 K5A OH"]) == :rewrite        // It's inserting that before b.
  expect verdict([a, b], [a, c], :idle(:open)) == :rewrite         // The same, out of time order.
  expect verdict([a, d, b], [a, b, c], :idle(:open)) == :rewrite   // It's inserting c and sorting.
  expect verdict([a, b, c], [c]) == :rewrite                       // It's reversing the log.
  expect verdict([a, b, c], [a, "1201 20 K5A OH", c]) == :rewrite  // b is overwritten in place.
}

test "an end mark that had contacts after it doesn't show that a file is complete" {
  expect verdict([a, end, b], [a, end]) == :hold(:old_end_mark)
  expect verdict([a, end, b], [a, end, end]) == :rewrite
}

test "an edit can drop an old end mark and keep the last one" {
  expect verdict([a, end, b, end], ["X {a}", b, end]) == :rewrite
}

type Marks = [Bool; 4]

// A mark may come before each of three lines, and after the last.
fn with_marks(lines: [Str; 3], marks: Marks) -> Logbook {
  var marked = List<Str>()
  for at, has_mark in marks {
    if has_mark { marked.push(end) }
    if at < lines.size { marked.push(lines[at]) }
  }

  log_of(marked)
}

fn each_marks() -> Marks {
  [each(false, true), each(false, true), each(false, true), each(false, true)]
}

test "wherever a log's end marks are, a strike is only held if the last one has gone" {
  (was, now) = (each_marks(), each_marks())
  expected: Verdict = if was[3] and not now[3] { :hold(:cut_short) } else { :rewrite }
  expect judge(with_marks([a, b, c], was), with_marks([a, "X {b}", c], now), :idle(:closed))
    == expected
}

test "a log that ended with a mark isn't finished without one" {
  expect verdict([a, b, c, end], [a, c]) == :hold(:cut_short)
  expect verdict([a, b, c, end], [a, c, end]) == :rewrite
  expect verdict([a, b, c, end], [a, c, d]) == :rewrite
}

test "a contact that has become unreadable isn't taken for a deleted one" {
  expect verdict([a, b, c], [a, "QSO: 14025 CW 20", c]) == :hold(:damaged)
  expect verdict(["oops", a, b, c], ["oops", a, c]) == :rewrite
}

test "a broken contact isn't hidden by a line that's mended or added in the same edit" {
  broken = "QSO: 14025 CW"
  expect verdict([a, each("oops", "QSO: 7025"), b, c], [a, "1200 20 K5A OH", broken, c])
    == :hold(:damaged)
  expect verdict([a, b, c], [a, broken, each("1202 20 K5A OH", "1203 20 K2A OH"), c])
    == :hold(:damaged)
  expect verdict([a, broken, b, c], [a, broken, broken, c, end]) == :hold(:damaged)
  expect verdict([a, b, c], [a, broken, c, c]) == :hold(:damaged)
}

test "a damaged log is accepted once its line is mended or deleted, or logging resumes" {
  expect verdict([a, b, c], [a, "1202 20 K2B NY", c]) == :rewrite
  expect verdict([a, b, c], [a, c]) == :rewrite
  expect verdict([a, b, c], [a, "QSO: 14025 CW", c, d]) == :rewrite
}

test "an unreadable line that has only moved isn't a new one" {
  expect verdict([a, b, "oops", c, d], [a, "oops", c, d]) == :rewrite
}

test "a doubled line doesn't show that logging has resumed" {
  // This is the log being reversed in place, with one line still to write.
  expect verdict([a, b, c], [c, b, c], :idle(:open)) == :hold(:open)
}

test "a file that's being sorted another way isn't finished just because its old end is there" {
  expect verdict([a, b, c], [c, b]) == :hold(:cut_short)
  expect verdict([a, b, c], [c, b, a]) == :rewrite
  expect verdict([a, b, c], [a, "1201 40 K3A PA"]) == :hold(:cut_short)
  expect verdict([a, b, c], ["1204 40 K3B PA", a]) == :hold(:cut_short)
}

test "a clock that was an hour slow is corrected only when all of it is" {
  expect verdict([a, b], ["1300 20 K1A MA"]) == :hold(:cut_short)
  expect verdict([a, b], ["1300 20 K1A MA", "1302 20 K2A NY"]) == :rewrite
}

type Edit = keep | fix_call | fix_region | fix_time | strike | delete | insert_before

fn edited(edit_: Edit, n: Int) -> List<Text> {
  line = "12{n}5 20 K{n}A R{n}"
  match edit_ {
    :keep => [line]
    :fix_call => ["12{n}5 20 K{n}B R{n}"]
    :fix_region => ["12{n}5 20 K{n}A XX"]
    :fix_time => ["23{n}5 20 K{n}A R{n}"]
    :strike => ["X {line}"]
    :delete => []
    :insert_before => ["12{n}0 40 N{n}A R{n}", line]
  }
}

// The worst case: the writer died, so nothing but the file's bytes shows that it wasn't finished.
test "a rewrite is held wherever it's cut, and accepted when it's whole" {
  edits = [each(Edit.all), each(Edit.all), each(Edit.all), each(Edit.all)]
  var before = List<Text>(), after = List<Text>()
  for n, edit_ in edits {
    before.append(edited(:keep, n))
    after.append(edited(edit_, n))
  }

  is_last_corrected = edits[3] is :fix_call | :fix_region | :fix_time
  if edits[3] is :delete or is_last_corrected and after.size < before.size { after.push(end) }
  accepted = log_of(before.map(line => line[..]))
  whole = file(after.map(line => line[..]))
  expect judge(accepted, logbook.parse(whole), :idle(:closed)) is not :hold(_)
  for size in 0..whole.size {
    found = logbook.parse(whole.bytes[..size])
    if judge(accepted, found, :idle(:closed)) is :hold(_) { continue }
    expect found.contacts == logbook.parse(whole).contacts
  }
}

// Real logs have several contacts in a minute, a call on several bands, doubled lines and
// unreadable ones. Samples have so few values that all of those are common.
type OldLine = readable(Sample) | unreadable(Few)

type LineEdit =
  | keep
  | delete
  | toggle_strike
  | keep_call(Sample)
  | keep_minute(Sample)
  | garble(Few)

type BusyRewrite = List<(OldLine, LineEdit)> where it.size <= 6

fn OldLine.written(self) -> Text {
  match self {
    :readable(sample) => samples.line(sample.short())
    :unreadable(n) => "QSO: {n}\n"
  }
}

fn OldLine.rewritten(self, edit_: LineEdit) -> Text {
  now: OldLine = match (self, edit_) {
    (_, :delete) => return ""
    (_, :garble(n)) => :unreadable(n)
    (:readable(was), :toggle_strike) => :readable(Sample { ..was, is_struck: not was.is_struck })
    (:readable(was), :keep_call(fix)) => :readable(Sample { ..fix, station: was.station })
    (:readable(was), :keep_minute(fix)) => :readable(Sample { ..fix, minute: was.minute })
    (:unreadable(_), :keep_call(fix) | :keep_minute(fix)) => :readable(fix)
    (_, :keep) | (:unreadable(_), :toggle_strike) => self
  }

  now.written()
}

// What comes before each line, in both versions.
table Filler | text: Str {
  nothing    | ""
  own_header | "X-NOTE: rig\n"
  header     | "NAME: Ann\n"
  comment    | "# rig\n"
  end_mark   | "END-OF-LOG:\n"
}

// The version that the rewrite replaces.
fn old_log(rewrite: [(OldLine, LineEdit)], filler: Filler = :nothing) -> Logbook {
  logbook.parse(rewrite.map(((was, _)) => filler.text + was.written()).join(""))
}

// What a rewrite leaves if it dies at some byte, and the old contacts that it has yet to write.
data Cut { written: List<u8>, owed: List<Contact> }

fn cuts(rewrite: BusyRewrite, filler: Filler = :nothing) -> List<Cut> {
  var found = List<Cut>(), whole_lines = ""
  for index, (line, edit_) in rewrite {
    owed = old_log(rewrite[index..].filter(((_, each)) => each is not :delete)).contacts
    next = filler.text + line.rewritten(edit_)
    for size in 0..next.size {
      found.push(Cut { written: concat([whole_lines, next.bytes[..size]]), owed })
    }

    whole_lines.add(next)
  }

  found
}

fn withdraws_none_of(owed: [Contact], accepted: Logbook, found: Logbook) -> Bool {
  judge(accepted, found, :idle(:closed)) is :hold(_)
    or owed.all(contact => found.contacts.has(contact))
}

test "wherever a busy log's rewrite is cut, no contact that it has yet to write is withdrawn" (
  rewrite: BusyRewrite,
) {
  accepted = old_log(rewrite)
  for cut in cuts(rewrite) {
    expect withdraws_none_of(cut.owed, accepted, logbook.parse(cut.written))
  }
}

type Logged = List<Sample> where it.size <= 2

test "new contacts don't confirm a busy log's cut rewrite until the log is as long as it was" (
  rewrite: BusyRewrite,
  filler: Filler,
  logged: Logged,
) {
  accepted = old_log(rewrite, filler)
  appended = samples.file_of_samples(
    logged.filter(
      sample => not rewrite.any(
        ((was, _)) => was is :readable(known)
          and known == Sample { ..sample, is_struck: known.is_struck }
      )
    )
  )

  for cut in cuts(rewrite, filler) {
    found = logbook.parse(concat([cut.written, appended]))
    expect found.contacts.size >= accepted.contacts.size
      or withdraws_none_of(cut.owed, accepted, found)
  }
}

test "a line that's corrected to match the last one isn't taken for the log's end" {
  // The whole rewrites would have gone on to b, and then to the last line.
  expect verdict([a, b, "X {a}"], ["X {a}"]) == :hold(:cut_short)
  expect verdict([a, b, "1200 40 K1A MA"], ["1200 40 K1A MA"]) == :hold(:cut_short)
  expect verdict([a, b, "1200 40 K1A MA"], ["1200 40 K1A MA", d]) == :hold(:cut_short)
  expect verdict([a, b, "1200 40 K1A MA"], ["1200 40 K1A MA", end]) == :rewrite
  expect verdict([a, b, "1200 40 K1A MA"], ["1200 40 K1A MA", c, d]) == :rewrite
}

test "a deletion and a strike of the same call are accepted, unless they could be one correction" {
  expect verdict([a, b, "1204 40 K1A MA"], [b, "X 1204 40 K1A MA"]) == :rewrite
  expect verdict([a, "1204 40 K1A MA"], ["X 1204 40 K1A MA"]) == :hold(:cut_short)
  expect verdict([a, "1200 20 K2A MA"], ["1200 20 K2A ME"]) == :hold(:cut_short)
}

test "a mended line isn't taken for the last contact's correction, or for a new contact" {
  mended = each("1204 20 K5A OH", "1203 20 K3A PA", "1205 20 K5A OH")
  expect verdict([a, "oops", c], [a, mended]) == :hold(:cut_short)
  expect verdict([a, "oops", c], [a, mended], :idle(:open)) == :hold(:open)
  expect verdict([a, "oops", c], [a, mended, c]) == :rewrite
}

test "an unreadable line can be deleted along with a correction elsewhere" {
  expect verdict([a, "oops", c], ["X {a}", c]) == :rewrite
  expect verdict([a, "oops", b, c], [a, b, "X {c}"]) == :rewrite
  expect verdict([a, c, "oops"], [a, "X {c}"]) == :rewrite
}

test "any one line of a busy log can be corrected, struck out, mended or deleted" (
  rewrite: BusyRewrite,
) {
  lines = rewrite.map(((was, _)) => was.written())
  accepted = logbook.parse(lines.join(""))
  for index, (line, chosen) in rewrite {
    for edit_ in [chosen, :delete, :toggle_strike] {
      var edited_lines = copy lines
      edited_lines[index] = line.rewritten(edit_)
      found = logbook.parse(edited_lines.join(""))
      is_shorter = found.contacts.size < accepted.contacts.size
      expected: Hold? = if is_shorter and edit_ is :garble(_) {
        :damaged
      } else if is_shorter and found.contacts == accepted.contacts[..found.contacts.size] {
        :cut_short
      } else {
        none
      }

      expect (if judge(accepted, found, :idle(:closed)) is :hold(why) { why } else { none })
        == expected
    }
  }
}

test "either copy of a doubled line can be struck out or deleted" {
  expect verdict([a, b, b], [a, "X {b}", b]) == :rewrite
  expect verdict([a, b, b], [a, b, "X {b}"]) == :rewrite
  expect verdict([a, b, a, c], [b, a, c]) == :rewrite
  expect verdict([a, b, a, c], [a, b, c]) == :rewrite
  expect verdict([a, b, b], [a, b]) == :hold(:cut_short)
}
