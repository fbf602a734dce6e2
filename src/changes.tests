import ./logbook
import ./samples { Sample, file_of_samples, log_of }

const a = "1200 20 K1A MA"
const b = "1201 20 K2A NY"
const c = "1202 40 K3A PA"

fn described(before: [Str], after: [Str]) -> List<Text> {
  between(log_of(before).contacts, log_of(after).contacts)
    .map(change => change.describe().replace("2027-01-09 ", ""))
}

test "additions, removals and strikes are told apart" {
  expect described([a], [a, b]) == ["added K2A on 20m (NY, 1201)"]
  expect described([a, b, c], [a, c]) == ["removed K2A on 20m (NY, 1201)"]
  expect described([a, b], ["X {a}", b]) == ["struck out K1A on 20m (MA, 1200)"]
  expect described(["X {a}", b], [a, b]) == ["restored K1A on 20m (MA, 1200)"]
}

test "a correction keeps either the call or the minute" {
  expect described([a, b], ["1200 40 K1B ME", b])
    == ["corrected K1A on 20m (MA, 1200) to K1B on 40m (ME, 1200)"]
  expect described([a, b], [b, "1300 20 K1A MA"])
    == ["corrected K1A on 20m (MA, 1200) to K1A on 20m (MA, 1300)"]
  expect described([a], [b]) == ["removed K1A on 20m (MA, 1200)", "added K2A on 20m (NY, 1201)"]
}

test "a strike isn't taken for the correction of a deleted line with the same call" {
  expect described([a, b, "1202 40 K1A MA"], [b, "X 1202 40 K1A MA"])
    == ["removed K1A on 20m (MA, 1200)", "struck out K1A on 40m (MA, 1202)"]
}

test "moving a line changes nothing" { expect described([a, b, c], [c, a, b]).is_empty() }

test "of two lines that are alike, the later is the one that's missing" {
  expect compare(log_of([a, b, a]).contacts, log_of([a]).contacts).fates
    == [:kept(0), :removed, :removed]
  expect compare(log_of([a, "1200 20 K2A MA"]).contacts, log_of(["1200 20 K3A ME"]).contacts).fates
    == [:corrected(0), :removed]
}

test "the changes turn the old contacts into the new" (first: List<Sample>, second: List<Sample>) {
  var contacts = logbook.parse(file_of_samples(first)).contacts
  wanted = logbook.parse(file_of_samples(second)).contacts
  changes = between(contacts, wanted)
  for change in changes {
    if change is :removed(gone) | :corrected(gone, _) {
      _ = contacts.remove(contacts.find(gone) else panic("it was there"))
    }

    if change is :added(fresh) | :corrected(_, fresh) { contacts.push(fresh) }
  }

  expect contacts.map(contact => with_mark(contact)).sorted()
    == wanted.map(contact => with_mark(contact)).sorted()
}

type Edit = keep | delete | toggle_strike | fix_region

test "any mix of deletions, strikes and new regions is reported as it was made" (
  lines: List<(Sample, Edit)>,
) {
  var before = List<Contact>(), after = List<Contact>(), made = List<Change>()
  for (sample, edit_) in lines {
    was = log_of([sample.short()]).contacts[0]

    // Nothing tells two lines with the same call, band and minute apart once they're edited.
    if before.any(other => other.slot == was.slot and other.time == was.time) { continue }
    before.push(was)
    now = match edit_ {
      :keep => copy was
      :toggle_strike => Contact { ..was, is_struck: not was.is_struck }
      :fix_region => Contact { ..was, region: "XX" }
      :delete => {
        made.push(:removed(was))
        continue
      }
    }

    after.push(now)
    if now != was { made.push(:corrected(was, now)) }
  }

  expect between(before, after) == made
}
