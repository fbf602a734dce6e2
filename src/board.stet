// What the operators see: the score, and how each log contributes to it.
import json { Json }
import printf
import unicode
import ./club { Club }
import ./contact { Band, Contact, Slot }
import ./logbook { Logbook }
import ./rules { Multiplier, Rules }
import ./score { Entry, Logs, Tally }

pub data Board {
  score: Int,
  contacts: Int,
  regions: List<Text>,
  missing_regions: List<Text>,
  bands: List<BandRow>,
  logs: List<LogRow>,
  needed_again: List<Need>,
  regions_needed_again: List<Text>,
  warnings: List<Warning>,
  has_rules: Bool = false,
}

pub Board is Json { skip has_rules }

pub data BandRow { band: Text, contacts: Int }
pub data LogRow { log: Text, credited: Int, duplicates: Int, struck: Int, excluded: Int }
pub data Need { call: Text, band: Text, region: Text, was_in: Text }
pub data Warning { log: Text, message: Text }

pub fn Board.new(club: Club, file_warnings: [Warning]) -> Board {
  claim result.shows(club)

  logs = club.logs
  tally = club.tally
  names = logs.keys().sorted()
  rules = club.rules
  warnings = names.flat_map(name => log_warnings(name, logs[name], rules)) + file_warnings
  Board {
    score: tally.score(),
    contacts: tally.credits.size,
    regions: region_names(tally.regions),
    missing_regions: missing_regions(club),
    bands: band_rows(tally),
    logs: log_rows(names, logs, rules, tally),
    needed_again: needed_stations(club),
    regions_needed_again: needed_regions(club),
    warnings: warnings.sorted_by(warning => warning.log[..]),
    has_rules: rules.is_given,
  }
}

// The board has the club's score. It lists each station and region that's needed again and within
// the rules, once, and each listed region that doesn't count.
pub spec fn Board.shows(self, club: Club) -> Bool {
  @score == club.tally.credits.size * club.tally.regions.size
    and @contacts == club.tally.credits.size
    and is_list_of(@regions, club.tally.regions)
    and lists_needed_stations(@needed_again, club)
    and lists_needed_regions(@regions_needed_again, club)
    and lists_missing_regions(@missing_regions, club)
}

spec fn is_list_of(listed: [Text], regions: Set<Multiplier>) -> Bool {
  listed.size == regions.size
    and (every region in regions {
      any name in listed { region.is_named(name) }
    })
    and every name in listed {
      any region in regions { region.is_named(name) }
    }
}

spec fn lists_needed_stations(needs: [Need], club: Club) -> Bool {
  needs.size == club.shown_needs().size
    and (every station: Slot {
      if club.shows_need_for(station) {
        any listed in needs { listed.names(station) }
      }
    })
    and every listed in needs {
      any slot, lost in club.kept_needs {
        club.shows_need_for(club.rules.station(slot))
          and listed.names(club.rules.station(slot))
          and listed.region == lost.contact.region
          and listed.was_in == lost.log
      }
    }
}

spec fn lists_needed_regions(listed: [Text], club: Club) -> Bool {
  listed.size == club.kept_region_needs.count(region => club.rules.can_count_spec(region))
    and (every region in club.kept_region_needs {
      if club.rules.can_count_spec(region) {
        any name in listed { region.is_named(name) }
      }
    })
    and every name in listed {
      any region in club.kept_region_needs {
        club.rules.can_count_spec(region) and region.is_named(name)
      }
    }
}

spec fn lists_missing_regions(listed: [Text], club: Club) -> Bool {
  (every region: Multiplier {
    if is_missing(region, club) {
      any name in listed { region.is_named(name) }
    }
  })
    and every name in listed {
      any region: Multiplier { is_missing(region, club) and region.is_named(name) }
    }
}

spec fn is_missing(region: Multiplier, club: Club) -> Bool {
  club.rules.regions is not none
    and club.rules.can_count_spec(region)
    and not club.tally.regions.has(region)
}

spec fn Need.names(self, slot: Slot) -> Bool { @call == slot.call and @band == slot.band.label }

// No two bands have the same label, so a need names just one station and band.
pub proof fn needs_are_unambiguous(listed: Need, a: Slot, b: Slot) {
  claim if listed.names(a) and listed.names(b) { a == b }
}

fn needed_stations(club: Club) -> List<Need> {
  claim lists_needed_stations(result, club)

  by_call(club.shown_needs()).map(lost => need(lost))
}

fn needed_regions(club: Club) -> List<Text> {
  claim lists_needed_regions(result, club)

  prove club.kept_region_needs.count(region => club.rules.can_count(region))
    == club.kept_region_needs.count(region => club.rules.can_count_spec(region))

  region_names(club.kept_region_needs.filter(region => club.rules.can_count(region)))
}

fn missing_regions(club: Club) -> List<Text> {
  claim lists_missing_regions(result, club)

  region_names(club.rules.listed_multipliers().difference(club.tally.regions))
}

fn region_names(regions: Set<Multiplier>) -> List<Text> {
  claim is_list_of(result, regions)

  regions.keys().map(region => region.name()).sorted()
}

fn need(lost: Entry) -> Need {
  slot = lost.contact.slot
  Need { call: slot.call, band: slot.band.label, region: lost.contact.region, was_in: lost.log }
}

fn band_rows(tally: Tally) -> List<BandRow> {
  var by_band = Map<Band, Int>()
  for slot, _ in tally.credits { by_band.increment(slot.band) }
  Band.all.filter_map(band => BandRow { band: band.label, contacts: try by_band.get(band) })
}

fn log_rows(names: [Text], logs: Logs, rules: Rules, tally: Tally) -> List<LogRow> {
  var by_log = Map<Text, Int>()
  for _, credit in tally.credits { by_log.increment(credit.log) }
  names.map(name => {
    contacts = logs[name].contacts
    credited = by_log.get(name) else 0
    struck = contacts.count(contact => contact.is_struck)
    excluded = contacts.count(contact => rules.exclusion(contact) is not none)
    duplicates = contacts.size - credited - struck - excluded
    LogRow { log: name, credited, duplicates, struck, excluded }
  })
}

// A log's bad lines are listed up to this many, and so are its excluded contacts.
//
// Our own output may have been sent to a .log file beside the others. If every bad line got a new
// warning, or the last warning had a count, each would cause another until the disk was full.
const max_warnings_of_a_kind = 10

fn log_warnings(name: Str, log: Logbook, rules: Rules) -> List<Warning> {
  messages = line_messages(log) + exclusion_messages(log, rules)
  messages.map(message => Warning { log: name, message })
}

fn line_messages(log: Logbook) -> List<Text> {
  var messages = log.bad_lines.first_items(max_warnings_of_a_kind)
    .map(bad => "line {bad.number} isn't counted: {bad.problem.message}")
  if log.bad_lines.size > max_warnings_of_a_kind {
    messages.push("more lines can't be read either")
  }

  if log.has_partial_line {
    messages.push("the last line isn't counted until it has a line break")
  }

  messages
}

fn exclusion_messages(log: Logbook, rules: Rules) -> List<Text> {
  var messages = List<Text>()
  for contact in log.contacts {
    reason = rules.exclusion(contact) else continue
    if messages.size == max_warnings_of_a_kind {
      return messages + ["more contacts are excluded too"]
    }

    messages.push("{contact.describe()} is excluded: {reason.message}")
  }

  messages
}

// A file's name is its operator's choice, so it mustn't be able to add lines or move the cursor.
fn printable(name: Str) -> Text { printf.replace_control_chars(name) }

pub fn Warning.describe(self) -> Text { "{printable(@log)}: {@message}" }

fn Need.describe(self) -> Text {
  "{@call} on {@band} ({@region}), was in {printable(@was_in)}"
}

pub fn Board.to_text(self) -> Text {
  factors =
    "{@contacts.with_noun("contact", "contacts")} x " + @regions.size.with_noun("region", "regions")
  var text = "Score: {@score} ({factors})\n"
  if @contacts > 0 {
    text.add("Bands: {@bands.map(row => "{row.band} {row.contacts}").join(", ")}\n")
    text.add("Regions: {@regions.join(" ")}\n")
  }

  if not @missing_regions.is_empty() { text.add("Missing: {@missing_regions.join(" ")}\n") }
  if not @logs.is_empty() { text.add("\n{log_table(@logs, @has_rules)}") }
  needs = @needed_again.map(need => need.describe())
    + @regions_needed_again.map(region => "region {region}")
  text.add(section("Needed again", needs))
  text.add(section("Warnings", @warnings.map(warning => warning.describe())))
  text
}

fn log_table(rows: [LogRow], has_rules: Bool) -> Text {
  var cells: List<List<Text>> = [["Log", "Credited", "Duplicates", "Struck", "Excluded"]]
  for row in rows {
    cells.push([row.log, "{row.credited}", "{row.duplicates}", "{row.struck}", "{row.excluded}"])
  }

  if not has_rules {
    for edit line in cells { _ = line.pop() }
  }

  unicode.format_table(cells, [:left, :right, :right, :right, :right])
}

fn section(title: Str, lines: [Text]) -> Text {
  if lines.is_empty() { return "" }
  "\n{title}:\n{lines.map(line => "  {line}\n").join("")}"
}

// Who has the credit for each station and band, for an operator to check before calling.
pub fn worked_list(club: Club) -> Text {
  var rows: List<List<Text>> = [["Call", "Band", "Region", "Time", "Log"]]
  for credit in by_call(club.tally.credits) {
    Contact { slot, region, .. } = credit.contact
    rows.push([slot.call, slot.band.label, region, credit.contact.logged_time(), credit.log])
  }

  unicode.format_table(rows, [])
}

fn by_call(entries: Map<Slot, Entry>) -> List<Entry> {
  entries.values().sorted_by(entry => (entry.contact.slot.call[..], Int(entry.contact.slot.band)))
}
