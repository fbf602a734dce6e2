// Short ways to write logs in tests.
import ./logbook { Logbook }

// Expands "1405 20 DL1AB BY" (time, band in meters, call, region) to a whole QSO line. With "X " in
// front, it's struck out. Anything that doesn't have those four words is left as it is.
pub fn line(short: Str) -> Text {
  tag = if short.starts_with("X ") { "X-QSO" } else { "QSO" }
  [clock, meters, call, region] = short.trim_prefix("X ").words().list() else return "{short}\n"
  khz = if meters == "40" { 7025 } else { 14025 }
  "{tag}: {khz} CW 2027-01-09 {clock} W1AW 599 CT {call} 599 {region}\n"
}

pub fn file(shorts: [Str]) -> Text { shorts.map(short => line(short)).join("") }

pub fn log_of(shorts: [Str]) -> Logbook { logbook.parse(file(shorts)) }

// A generated contact. It has few possible values, so that duplicates and ties are common.
pub data Sample { minute: Few, is_on_40: Bool, station: Few, region: Few, is_struck: Bool }
pub type Few = Int where 0 <= it <= 2

pub fn Sample.short(self) -> Text {
  mark = if @is_struck { "X " } else { "" }
  "{mark}120{@minute} {if @is_on_40 { 40 } else { 20 }} K{@station}A R{@region}"
}

pub fn file_of_samples(samples: [Sample]) -> Text {
  samples.map(sample => line(sample.short())).join("")
}

// What counts by SPEC.md's words, with none of the program's code: stations such as "K1A on 20m",
// and regions such as "R1". The logs are in order of name.
pub fn model_count(logs: [List<Sample>]) -> (List<Text>, List<Text>) {
  var worked = List<Text>(), regions = List<Text>()
  for minute in 0..=2 {
    for log in logs {
      for sample in log {
        slot = "K{sample.station}A on {if sample.is_on_40 { 40 } else { 20 }}m"
        if sample.minute != minute or sample.is_struck or worked.has(slot) { continue }
        worked.push(slot)
        regions.push_unique("R{sample.region}")
      }
    }
  }

  (worked, regions)
}

pub fn model_score(logs: [List<Sample>]) -> Int {
  (worked, regions) = model_count(logs)
  worked.size * regions.size
}
