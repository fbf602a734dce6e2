// Short ways to write logs in tests, and at the end, a plain model of what they should count for.
import ./board { Board }
import ./logbook { Logbook }

// Expands "1405 20 DL1AB BY" (time, band in meters, call, region) to a whole QSO line. With "X " in
// front, it's struck out. Anything that doesn't have those four words is left as it is.
pub fn line(short: Str) -> Text {
  tag = if short.starts_with("X ") { "X-QSO" } else { "QSO" }
  [clock, meters, call, region] = short.trim_prefix("X ").words().list() else return "{short}\n"
  khz = if meters == "40" { 7025 } else { 14025 }
  "{tag}: {khz} CW 2027-01-09 {clock} W1AW 599 CT {call} 599 {region}\n"
}

pub fn file(shorts: [Str]) -> Text { shorts.map(short => line(short)).join("") }

pub fn log_of(shorts: [Str]) -> Logbook { logbook.parse(file(shorts)) }

// A board's needs in its own order, such as "K1A on 20m" and "region NY".
pub fn needs_on(shown: Board) -> List<Text> {
  shown.needed_again.map(need => "{need.call} on {need.band}")
    + shown.regions_needed_again.map(region => "region {region}")
}

// The same from reports, sorted.
pub fn needs_printed(output: Str) -> List<Text> {
  output.lines().filter_map(line => copy try line.strip_prefix("  NEEDED AGAIN: ")).sorted()
}

// A generated contact. It has few possible values, so that duplicates and ties are common.
pub data Sample { minute: Few, is_on_40: Bool, station: Few, region: Few, is_struck: Bool }
pub type Few = Int where 0 <= it <= 2

// These are one, two or three stations, depending on the rules.
const calls: List<Text> = ["K1A", "K1A/P", "K1A/M/P"]

pub fn Sample.call(self) -> Text { calls[@station] }

pub fn Sample.short(self) -> Text {
  mark = if @is_struck { "X " } else { "" }
  "{mark}120{@minute} {if @is_on_40 { 40 } else { 20 }} {@call()} R{@region}"
}

pub fn file_of_samples(samples: [Sample]) -> Text {
  samples.map(sample => line(sample.short())).join("")
}

// Generated rules for those contacts. An empty list of bands or regions leaves its line out.
pub data SampleRules {
  from: Few? = none,
  to: Few? = none,
  bands: Set<Bool> = Set(),  // as a Sample's is_on_40
  regions: Set<Few> = Set(),
  multiplies_per_band: Bool = false,  // only if there are bands
  lists_p: Bool = false,
  lists_m: Bool = false,
}

fn band_name(is_on_40: Bool) -> Str {
  if is_on_40 { "40m" } else { "20m" }
}

// A file with a `to` before its `from` is refused, so this takes them in either order.
fn SampleRules.hours(self) -> (Few?, Few?) {
  if @from is some(from) and @to is some(to) and to < from { (@to, @from) } else { (@from, @to) }
}

fn SampleRules.is_per_band(self) -> Bool { @multiplies_per_band and not @bands.is_empty() }

pub fn SampleRules.file(self) -> Text {
  var text = ""
  if @hours().0 is some(from) { text.add("from 2027-01-09 120{from}\n") }
  if @hours().1 is some(to) { text.add("to 2027-01-09 120{to}\n") }
  if not @bands.is_empty() {
    text.add("bands {@bands.map(band => band_name(band)).join(" ")}\n")
  }

  for region in @regions { text.add("regions R{region}\n") }
  if @is_per_band() { text.add("multiply per-band\n") }
  if @lists_p or @lists_m {
    text.add("suffixes {if @lists_p { "P" } else { "" }} {if @lists_m { "M" } else { "" }}\n")
  }

  text
}

// The model follows SPEC.md and README.md, and uses none of the program's code.

// The score and the needs of three operators' logs, through any changes to them and to the rules.
pub type Model {
  pub logs: List<List<Sample>> = [[], [], []],
  pub rules: SampleRules = SampleRules {},
  counting: Set<Text> = Set(),
  ever_counted: Set<Text> = Set(),
}

pub fn Model.new() -> Model { Model {} }

// Makes the logs and the rules count as they now are. Returns what counted before and doesn't now.
pub fn Model.accept(edit self) -> Set<Text> {
  (worked, regions) = model_count(@logs, @rules)
  counted = replace(edit @counting, Set.of(worked + regions))
  @ever_counted.add_all(@counting)
  counted.difference(@counting)
}

pub fn Model.score(self) -> Int { model_score(@logs, @rules) }

fn Model.lacking(self) -> Set<Text> { @rules.within_reach().difference(@counting) }

// The needs that are shown, sorted.
pub fn Model.needs(self) -> List<Text> {
  known = Set.of(@ever_counted.map(need => @rules.shorten(need)))
  @lacking().intersection(known).keys().sorted()
}

pub fn Model.missing_regions(self) -> List<Text> {
  if @rules.regions.is_empty() { return [] }
  @lacking().filter_map(need => copy try need.strip_prefix("region ")).sorted()
}

// The stations that count, such as "K1A on 20m", and the regions, such as "region R1/20m". The logs
// are in order of name.
fn model_count(logs: [List<Sample>], rules: SampleRules) -> (List<Text>, List<Text>) {
  var worked = List<Text>(), regions = List<Text>()
  for minute in 0..=2 {
    for log in logs {
      for sample in log {
        slot = rules.shorten("{sample.call()} on {band_name(sample.is_on_40)}")
        if sample.minute != minute or sample.is_struck or worked.has(slot) { continue }
        if rules.excludes(sample) { continue }
        worked.push(slot)
        band = if rules.is_per_band() { "/{band_name(sample.is_on_40)}" } else { "" }
        regions.push_unique("region R{sample.region}{band}")
      }
    }
  }

  (worked, regions)
}

pub fn model_score(logs: [List<Sample>], rules: SampleRules = SampleRules {}) -> Int {
  (worked, regions) = model_count(logs, rules)
  worked.size * regions.size
}

// Gives "K1A/P on 20m" its short call, and leaves a region as it is.
fn SampleRules.shorten(self, need: Str) -> Text {
  without_p = if @lists_p { need.replace("/P on", " on") } else { copy need }
  if @lists_m { without_p.replace("/M on", " on") } else { without_p }
}

// Every need that may be shown, such as "K1A on 20m", "region R1" or "region R1/20m".
fn SampleRules.within_reach(self) -> Set<Text> {
  var needs = Set<Text>()
  for few in 0..=2 {
    for is_on_40 in [false, true] {
      if not @lists_band(is_on_40) { continue }
      for call in calls + ["K1A/M"] { needs.add("{call} on {band_name(is_on_40)}") }
      band = if @is_per_band() { "/{band_name(is_on_40)}" } else { "" }
      if @lists_region(few) { needs.add("region R{few}{band}") }
    }
  }

  needs
}

pub fn SampleRules.excludes(self, sample: Sample) -> Bool {
  (from, to) = @hours()
  is_inside = (from else 0) <= sample.minute <= (to else 2)
    and @lists_band(sample.is_on_40)
    and @lists_region(sample.region)
  not sample.is_struck and not is_inside
}

fn SampleRules.lists_band(self, is_on_40: Bool) -> Bool {
  @bands.is_empty() or @bands.has(is_on_40)
}

fn SampleRules.lists_region(self, region: Few) -> Bool {
  @regions.is_empty() or @regions.has(region)
}
