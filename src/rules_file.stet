// How a contest's rules are read from the file that --rules names.
import ./contact { Band }
import ./logbook { byte_order_mark }
import ./rules { Rules }

pub data BadRule { line: Int, problem: Problem }

pub table Problem | message: LogLine {
  unknown_rule    | "a rule begins with from, to, bands, regions, multiply or suffixes"
  repeated        | "only regions may be given more than once"
  empty_list      | "the list is empty"
  bad_time        | "the date and time should look like 2027-01-09 1405"
  bad_band        | "a band should be a known one, such as 20m or 70cm"
  bad_region      | "a region has only letters and digits"
  bad_suffix      | "a suffix has only letters and digits"
  bad_multiply    | "multiply is followed by once or per-band"
  ends_too_soon   | "the contest ends before it begins"
  needs_bands     | "per-band needs a list of bands"
}

pub BadRule is Shown {
  fn text(self) -> LogLine { "line {@line} of the rules: {@problem.message}" }
}

pub fn parse(file: [u8]) -> Rules {
  var rules = Rules { is_given: true }, line_of = Map<Text, Int>()
  for index, bytes in (file.strip_prefix(byte_order_mark) else file).split('\n').list() {
    line = index + 1
    text = bytes.utf8_lossy().upper_ascii()
    words = text.words().list()
    keyword = words.first() else continue
    if keyword.starts_with("#") { continue }
    if keyword != "REGIONS" and line_of.has(keyword) { fail BadRule { line, problem: :repeated } }
    line_of[keyword] = line
    add_rule(edit rules, keyword, words[1..]) catch problem { fail BadRule { line, problem } }
  }

  if rules.from is some(from) and rules.to is some(to) and to < from {
    fail BadRule { line: line_of["TO"], problem: :ends_too_soon }
  }

  if rules.is_per_band and rules.bands is none {
    fail BadRule { line: line_of["MULTIPLY"], problem: :needs_bands }
  }

  rules
}

fn add_rule(edit rules: Rules, keyword: Str, words: [Str]) {
  match keyword {
    "FROM" => rules.from = parse_time(words)
    "TO" => rules.to = parse_time(words)
    "BANDS" => rules.bands = parse_bands(words)
    "REGIONS" => rules.regions = (rules.regions.take() else Set()).union(parse_regions(words))
    "MULTIPLY" => rules.is_per_band = match words {
      ["ONCE"] => false
      ["PER-BAND"] => true
      else => fail Problem.bad_multiply
    }
    "SUFFIXES" => rules.suffixes = parse_suffixes(words)
    else => fail Problem.unknown_rule
  }
}

fn parse_time(words: [Str]) -> Moment {
  [date, clock] = words else fail Problem.bad_time
  contact.parse_time(date, clock) else fail Problem.bad_time
}

fn parse_bands(words: [Str]) -> Set<Band> {
  if words.is_empty() { fail Problem.empty_list }
  Set.of(words.map(word => {
    Band.all.first_where(band => band.label.equals_no_case_ascii(word)) else fail Problem.bad_band
  }))
}

fn parse_regions(words: [Str]) -> Set<Text> {
  if words.is_empty() { fail Problem.empty_list }
  Set.of(words.map(word => contact.parse_region(word) else fail Problem.bad_region))
}

fn parse_suffixes(words: [Str]) -> Set<Text> {
  if words.is_empty() { fail Problem.empty_list }
  Set.of(words.map(word => {
    if not word.bytes.all(byte => byte.is_letter() or byte.is_digit()) { fail Problem.bad_suffix }
    copy word
  }))
}
