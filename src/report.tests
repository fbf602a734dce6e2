import ./logbook
import ./rules_file
import ./samples { Sample, SampleRules, file_of_samples, log_of }

// What's printed when Ann's log changes, and Bob's doesn't.
fn printed(was: [Str], now: [Str], rules_text: Str = "") -> List<Text> {
  rules = rules_file.parse(rules_text)
  report = Report.new(
    "ann",
    log_of(was),
    log_of(now),
    rules,
    tally_with(was, rules),
    tally_with(now, rules),
  )
  report.to_text().replace("2027-01-09 ", "").lines().map(line => copy line)
}

fn tally_with(ann: [Str], rules: Rules) -> Tally {
  score.count(Map.of_pairs([("ann", log_of(ann)), ("bob", log_of(["1201 20 K1A ME"]))]), rules)
}

test "an append says what's new and what's a duplicate" {
  expect printed([], ["1202 20 K1A ME", "1203 20 K2A NY"]) == [
    "ann: appended, score 1 -> 4 (+3)",
    "  added K1A on 20m (ME, 1202)",
    "  added K2A on 20m (NY, 1203)",
    "  duplicate: K1A on 20m is credited to bob (1201)",
    "  new region NY",
  ]
}

test "a strike passes the credit on, and the region goes with it" {
  expect printed(["1200 20 K1A MA"], ["X 1200 20 K1A MA"]) == [
    "ann: edited, score 1 -> 1 (+0)",
    "  struck out K1A on 20m (MA, 1200)",
    "  credit for K1A on 20m passes from ann (1200) to bob (1201)",
    "  new region ME",
    "  NEEDED AGAIN: region MA",
  ]
}

test "a corrected call leaves the miscopied one needed" {
  expect printed(["1202 20 K2A ME"], ["1202 20 K1A ME"]) == [
    "ann: edited, score 2 -> 1 (-1)",
    "  corrected K2A on 20m (ME, 1202) to K1A on 20m (ME, 1202)",
    "  duplicate: K1A on 20m is credited to bob (1201)",
    "  NEEDED AGAIN: K2A on 20m",
  ]
}

test "a contact that's only moved or retimed keeps its credit" {
  expect printed(
    ["1202 20 K1A ME", "1203 20 K2A ME", "1204 20 K3A ME"],
    ["1203 20 K2A ME", "1205 20 K3A ME"],
  )
    == [
      "ann: edited, score 3 -> 3 (+0)",
      "  removed K1A on 20m (ME, 1202)",
      "  corrected K3A on 20m (ME, 1204) to K3A on 20m (ME, 1205)",
    ]
}

test "a line that's logged twice is a duplicate the second time" {
  expect printed(["1202 20 K2A ME"], ["1202 20 K2A ME", "1202 20 K2A ME"]) == [
    "ann: appended, score 2 -> 2 (+0)",
    "  added K2A on 20m (ME, 1202)",
    "  duplicate: K2A on 20m is credited to ann (1202)",
  ]
}

test "an edit that excludes a contact has a strike's effects" {
  rules = "from 2027-01-09 1200\nregions MA ME"
  was: List<Str> = ["1200 20 K1A MA", "1202 20 K2A MA"]
  struck = printed(was, ["X 1200 20 K1A MA", "X 1202 20 K2A MA"], rules)
  excluded = printed(was, ["1159 20 K1A MA", "1202 20 K2A NU"], rules)
  expect excluded[0] == struck[0] and excluded[3..] == struck[3..] and excluded.size == 7
}

test "a region that's lost on one band is needed again, though it counts on another" {
  expect printed(["1202 20 K2A NY"], ["1202 40 K2A NY"], "bands 40m 20m\nmultiply per-band")[2..]
    == ["  NEEDED AGAIN: K2A on 20m", "  new region NY/40m", "  NEEDED AGAIN: region NY/20m"]
}

test "each appended contact is struck out, excluded, credited or reported as a duplicate" (
  start: List<Sample>,
  more: List<Sample>,
  contest: SampleRules,
) {
  given = each(SampleRules {}, contest)
  rules = rules_file.parse(given.file())
  was = logbook.parse(file_of_samples(start))
  now = logbook.parse(file_of_samples(start + more))
  after = score.count(Map.of_pairs([("ann", now)]), rules)
  report =
    Report.new("ann", was, now, rules, score.count(Map.of_pairs([("ann", was)]), rules), after)

  credited = after.credits.count((_, credit) => credit.position >= start.size)
  expect report.effects.count(effect => effect is :duplicate(_))
    == more.count(sample => not sample.is_struck and not given.excludes(sample)) - credited
}

const portable = "suffixes P M"

test "a line is named as it was logged, and a station by its short call" {
  was: List<Str> = ["1200 20 K1A/P ME", "1202 20 K2A/M ME"]
  expect printed(was, ["X 1200 20 K1A/P ME", "X 1202 20 K2A/M ME", "1203 20 K1A/M ME"], portable)
    == [
      "ann: edited, score 2 -> 1 (-1)",
      "  struck out K1A/P on 20m (ME, 1200)",
      "  struck out K2A/M on 20m (ME, 1202)",
      "  added K1A/M on 20m (ME, 1203)",
      "  duplicate: K1A on 20m is credited to bob (1201)",
      "  credit for K1A on 20m passes from ann (1200) to bob (1201)",
      "  NEEDED AGAIN: K2A on 20m",
    ]
}

test "correcting a suffix, or a portable contact's time, changes no credit" {
  (call, clock) = each(("K1A", "1200"), ("K1A/M", "1200"), ("K1A/P", "1159"))
  expect printed(["1200 20 K1A/P ME"], ["{clock} 20 {call} ME"], portable) == [
    "ann: edited, score 1 -> 1 (+0)",
    "  corrected K1A/P on 20m (ME, 1200) to {call} on 20m (ME, {clock})",
  ]
}

test "correcting a suffix changes no credit when another line of that minute is deleted with it" {
  was: List<Str> = ["X 1202 20 K3A ME", "1202 20 K2A/P ME"]
  expect not printed(was, ["1202 20 K2A ME"], portable).any(line => line.contains("credit"))
}

test "of two ways to sign in one minute, the second is a duplicate" {
  expect printed([], ["1202 20 K2A/P ME", "1202 20 K2A ME"], portable)[3..]
    == ["  duplicate: K2A on 20m is credited to ann (1202)"]
}
