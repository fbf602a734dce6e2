import ./rules_file
import ./samples { Sample, SampleRules, file_of_samples, log_of, model_score }

fn tally_of(ann: [Str], bob: [Str], rules: Str = "") -> Tally {
  count(Map.of_pairs([("bob", log_of(bob)), ("ann", log_of(ann))]), rules_file.parse(rules))
}

fn holders(tally: Tally) -> List<Text> {
  tally.credits.map((slot, credit) => "{slot.describe()}: {credit.log} {credit.position}").sorted()
}

test "no contacts score nothing" { expect count(Map(), Rules {}).score() == 0 }

test "a station counts once on each band, and a region once in all" {
  tally = tally_of(["1201 20 K1A MA", "1202 40 K1A MA"], ["1200 20 K1A MA", "1203 20 K2A NY"])
  expect holders(tally) == ["K1A on 20m: bob 0", "K1A on 40m: ann 1", "K2A on 20m: bob 1"]
  expect tally.score() == 3 * 2
}

test "a tie goes to the first log by name, and then to the earlier line" {
  tally = tally_of(["1205 20 K1A ME", "1200 20 K1A MA", "1200 20 K1A NH"], ["1200 20 K1A RI"])
  expect holders(tally) == ["K1A on 20m: ann 1"]
}

test "neither a duplicate nor a struck contact brings a region" {
  tally = tally_of(["X 1200 20 K1A ME", "1201 20 K1A MA", "1202 20 K1A NH"], [])
  expect tally.regions.map(region => region.name()) == ["MA"]
}

test "an excluded contact earns nothing, and doesn't block a later one" {
  tally = tally_of(["1200 20 K1A NU", "1201 20 K2A NU"], ["1202 20 K1A NY"], "regions NY")
  expect holders(tally) == ["K1A on 20m: bob 0"] and tally.score() == 1
}

test "under per-band, a region multiplies once on each band" {
  ann: List<Str> = ["1200 20 K1A MA", "1201 40 K1A MA", "1202 20 K2A MA"]
  tally = tally_of(ann, [], "bands 40m 20m\nmultiply per-band")
  expect tally.regions.map(region => region.name()) == ["MA/20m", "MA/40m"]
  expect tally.score() == 3 * 2
}

test "the score matches a plain model, in either order" (
  ann: List<Sample>,
  bob: List<Sample>,
  contest: SampleRules,
) {
  pairs: List<(Text, Logbook)> = [
    ("ann", logbook.parse(file_of_samples(ann))),
    ("bob", logbook.parse(file_of_samples(bob))),
  ]

  given = each(SampleRules {}, contest)
  rules = rules_file.parse(given.file())
  tally = count(Map.of_pairs(pairs), rules)
  expect tally.score() == model_score([ann, bob], given)
  expect count(Map.of_pairs(pairs.reversed()), rules) == tally
}
