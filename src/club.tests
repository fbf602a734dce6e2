import ./logbook
import ./board { Board }
import ./rules_file
import ./samples {
  Few, Model, Sample, SampleRules, file_of_samples, log_of, needs_on, needs_printed,
}

const end = "END-OF-LOG:"

fn finished_log(samples: [Sample]) -> Logbook { logbook.parse(file_of_samples(samples) + end) }

fn Club.give_log(edit self, name: Str, log: Logbook) -> Outcome {
  outcome = @offer(name, log, :idle(:closed))
  _ = @end_batch()
  outcome
}

fn Club.give(edit self, name: Str, lines: [Str]) -> Outcome { @give_log(name, log_of(lines)) }
fn Club.kept_stations(self) -> List<Text> { @kept_needs.map((slot, _) => slot.describe()).sorted() }

test "credit passes down the line, and then the station is needed again until it's worked" {
  var club = Club.new(Map())
  _ = club.give("ann", ["1200 20 K1A MA"])
  _ = club.give("bob", ["1201 20 K1A ME"])

  expect club.give("ann", ["X 1200 20 K1A MA"]) == :accepted
  expect club.tally.credits.values().map(credit => credit.log) == ["bob"]
  expect club.kept_stations().is_empty()
    and club.kept_region_needs.map(region => region.name()) == ["MA"]

  expect club.give("bob", [end]) == :accepted
  expect club.kept_stations() == ["K1A on 20m"] and club.tally.score() == 0

  expect club.give("cy", ["1300 20 K1A MA"]) == :accepted
  expect club.kept_stations().is_empty()
    and club.kept_region_needs.map(region => region.name()) == ["ME"]
}

test "a held version changes nothing, and neither does the same one again" {
  var club = Club.new(Map())
  _ = club.give("ann", ["1200 20 K1A MA"])
  expect club.give("ann", []) == :held(:cut_short)
  expect club.give("ann", ["1200 20 K1A MA"]) == :unchanged
  expect club.tally.score() == 1
}

test "after any finished rewrites, the score and the needs match a plain model" (
  steps: List<(Few, List<Sample>)>,
) {
  var club = Club.new(Map()), model = Model()
  for (operator, samples) in steps {
    model.logs[operator] = samples
    _ = model.accept()
    _ = club.give_log("op{operator}", finished_log(samples))

    saved = bytes.try_decode<Saved>(bytes.encode(club.to_saved())) else panic("it reads back")
    club = Club.restore(saved) else panic("it can be restored")
    expect club.tally.score() == model.score()
    expect club.kept_stations() == model.needs().filter(need => not need.starts_with("region "))
  }
}

test "saved needs that contradict the logs, or themselves, are refused" {
  var club = Club.new(Map())
  _ = club.give("ann", ["1200 20 K1A MA", "1201 20 K2A NY"])
  counted = copy club.to_saved().logs
  _ = club.give("ann", ["X 1200 20 K1A MA", "1201 20 K2A NY"])
  saved = club.to_saved()
  misfiled = Map.of(saved.needed.values(), lost => (Slot { call: "K9A", band: :m20 }, lost))

  expect Club.restore(saved) is not none
  expect Club.restore(Saved { ..saved, logs: counted, needed_regions: Set() }) is none
  expect Club.restore(Saved { ..saved, logs: counted, needed: Map() }) is none
  expect Club.restore(Saved { ..saved, needed: misfiled }) is none
}

// Saves the club, and restores it under these rules.
fn Club.restart(edit self, rules: Str) {
  saved = bytes.try_decode<Saved>(bytes.encode(@to_saved())) else panic("it reads back")
  self = Club.restore(saved) else panic("it can be restored")
  @change_rules(rules_file.parse(rules))
  _ = @end_batch()
}

fn Club.needs_on_board(self) -> List<Text> { needs_on(Board.new(self, [])) }

test "what new rules exclude is needed again, unless it's out of their reach" {
  var club = Club.new(Map())
  _ = club.give("ann", ["1200 20 K1A MA", "1201 20 K2A NU", "1202 40 K3A NY"])
  club.restart("bands 20m\nregions MA NY")
  expect club.needs_on_board() == ["K2A on 20m", "region NY"]
  club.restart("from 2027-01-10 0000")
  expect club.needs_on_board()
    == ["K1A on 20m", "K2A on 20m", "K3A on 40m", "region MA", "region NU", "region NY"]
  club.restart("")
  expect club.needs_on_board().is_empty() and club.tally.score() == 9
}

test "a need that's hidden shows again when the rules allow it" {
  per_band = "bands 40m 20m\nmultiply per-band"
  var club = Club.new(Map(), rules_file.parse(per_band))
  _ = club.give("ann", ["1200 20 K1A NY", "1201 40 K1A NY"])
  _ = club.give("ann", ["X 1200 20 K1A NY", "1201 40 K1A NY"])
  expect club.needs_on_board() == ["K1A on 20m", "region NY/20m"]

  club.restart("bands 40m\nmultiply per-band")
  expect club.needs_on_board().is_empty()
  club.restart("")
  expect club.needs_on_board() == ["K1A on 20m"]
  _ = club.give("ann", ["X 1200 20 K1A NY", "X 1201 40 K1A NY"])
  expect club.needs_on_board() == ["K1A on 40m", "K1A on 20m", "region NY"]
  club.restart(per_band)
  expect club.needs_on_board() == ["K1A on 40m", "K1A on 20m", "region NY/20m", "region NY/40m"]
}

test "the loss of an excluded contact is held like any other" {
  var club = Club.new(Map(), rules_file.parse("regions MA"))
  _ = club.give("ann", ["1200 20 K1A MA", "1201 20 K2A NU"])
  expect club.give("ann", ["1200 20 K1A MA"]) == :held(:cut_short)
}

test "a station that still counts isn't needed when its suffix is listed" {
  var club = Club.new(Map())
  _ = club.give("ann", ["1200 20 K1A/P MA", "1201 20 K2A MA", "1202 20 K2A/P MA"])
  club.restart("suffixes P")
  expect club.tally.score() == 2 and club.needs_on_board().is_empty()
  _ = club.give("ann", ["X 1200 20 K1A/P MA", "1201 20 K2A MA", "1202 20 K2A/P MA"])
  expect club.needs_on_board() == ["K1A on 20m"]
}

test "needs for one station are shown as one, by the last that was lost, and none is forgotten" {
  var club = Club.new(Map())
  calls: List<Text> = ["K1A", "K1A/M", "K1A/P"]
  for at, call in calls { _ = club.give("op{at}", ["1200 20 {call} R{at}"]) }
  last = each(0..3)
  for at in [(last + 1) % 3, (last + 2) % 3, last] { _ = club.give("op{at}", [end]) }

  club.restart("suffixes P M")
  expect Board.new(club, []).needed_again
    == [board.Need { call: "K1A", band: "20m", region: "R{last}", was_in: "op{last}" }]

  _ = club.give("cy", ["1300 20 K1A/M R0"])
  expect club.needs_on_board() == ["region R1", "region R2"]
  club.restart("")
  expect club.needs_on_board() == ["K1A on 20m", "K1A/P on 20m", "region R1", "region R2"]
}

test "a short call that has counted is needed again once its suffix isn't listed" {
  var club = Club.new(Map(), rules_file.parse("suffixes P"))
  _ = club.give("ann", ["1200 20 K1A/P MA"])
  club.restart("")
  expect club.tally.score() == 1 and club.needs_on_board() == ["K1A on 20m"]
  club.restart("suffixes P")
  expect club.needs_on_board().is_empty()
}

test "suffixes have no say in what's held" {
  var club = Club.new(Map(), rules_file.parse(each("", "suffixes P")))
  _ = club.give("ann", ["1200 20 K2A MA", "1201 20 K1A/P MA"])
  expect club.give("ann", ["1200 20 K2A MA", "1159 20 K1A MA"]) == :held(:cut_short)
}

type Step = rewrite(operator: Few, List<Sample>) | restart(SampleRules)

test "through any edits and changes of rules, the needs shown match a plain model" (
  steps: List<Step>,
) {
  var club = Club.new(Map()), model = Model()
  for step in steps {
    match step {
      :rewrite(operator, samples) => {
        model.logs[operator] = samples
        _ = club.give_log("op{operator}", finished_log(samples))
      }
      :restart(other) => {
        model.rules = other
        club.restart(other.file())
      }
    }

    _ = model.accept()
    expect club.tally.score() == model.score()
    expect club.needs_on_board().sorted() == model.needs()
  }
}

type Rewrites = [List<Sample>; 3]

test "logs that are rewritten together make needs of just what counted before and doesn't now" (
  batches: List<Rewrites>,
) {
  var club = Club.new(Map()), model = Model()
  for logs in batches {
    for operator, samples in logs {
      _ = club.offer("op{operator}", finished_log(samples), :idle(:closed))
    }

    reports = club.end_batch()
    model.logs = copy logs[..]
    lost = model.accept()
    expect Set.of(needs_printed(reports.map(report => report.to_text()).join(""))) == lost
    expect club.needs_on_board().sorted() == model.needs()
  }
}

test "a need shows the contact that counted, and not one that the credit passed through" {
  var club = Club.new(Map())
  _ = club.give("ann", ["1200 20 K1A MA"])
  _ = club.give("bob", ["1201 20 K1A ME"])
  for name in ["ann", "bob"] { _ = club.offer(name, log_of([end]), :idle(:closed)) }
  _ = club.end_batch()
  expect club.kept_needs.values().map(lost => lost.log) == ["ann"]
  expect club.needs_on_board() == ["K1A on 20m", "region MA"]
}
