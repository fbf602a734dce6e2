// What the operators see: the score, and how each log contributes to it.
import printf
import unicode
import ./contact { Band }
import ./logbook { Logbook }
import ./score { Logs, Tally }

pub data Board {
  score: Int,
  contacts: Int,
  regions: List<Text>,
  bands: List<BandRow>,
  logs: List<LogRow>,
  warnings: List<Warning>,
}

pub data BandRow { band: Text, contacts: Int }
pub data LogRow { log: Text, credited: Int, duplicates: Int, struck: Int }
pub data Warning { log: Text, message: Text }

pub fn Board.new(logs: Logs, tally: Tally) -> Board {
  claim result.score == tally.credits.size * tally.regions.size

  names = logs.keys().sorted()
  Board {
    score: tally.score(),
    contacts: tally.credits.size,
    regions: tally.regions.keys().sorted(),
    bands: band_rows(tally),
    logs: log_rows(names, logs, tally),
    warnings: names.flat_map(name => line_warnings(name, logs[name])),
  }
}

fn band_rows(tally: Tally) -> List<BandRow> {
  var by_band = Map<Band, Int>()
  for slot, _ in tally.credits { by_band.increment(slot.band) }
  Band.all.filter_map(band => BandRow { band: band.label, contacts: try by_band.get(band) })
}

fn log_rows(names: [Text], logs: Logs, tally: Tally) -> List<LogRow> {
  var by_log = Map<Text, Int>()
  for _, credit in tally.credits { by_log.increment(credit.log) }
  names.map(name => {
    contacts = logs[name].contacts
    credited = by_log.get(name) else 0
    struck = contacts.count(contact => contact.is_struck)
    LogRow { log: name, credited, duplicates: contacts.size - credited - struck, struck }
  })
}

fn line_warnings(name: Str, log: Logbook) -> List<Warning> {
  var messages = log.bad_lines.map(bad => "line {bad.number} isn't counted: {bad.problem.message}")
  if log.has_partial_line {
    messages.push("the last line isn't counted until it has a line break")
  }

  messages.map(message => Warning { log: name, message })
}

// A file's name is its operator's choice, so it mustn't be able to add lines or move the cursor.
pub fn printable(name: Str) -> Text { printf.replace_control_chars(name) }

pub fn Warning.describe(self) -> Text { "{printable(@log)}: {@message}" }

pub fn Board.to_text(self) -> Text {
  factors =
    "{@contacts.with_noun("contact", "contacts")} x " + @regions.size.with_noun("region", "regions")
  var text = "Score: {@score} ({factors})\n"
  if @contacts > 0 {
    text.add("Bands: {@bands.map(row => "{row.band} {row.contacts}").join(", ")}\n")
    text.add("Regions: {@regions.join(" ")}\n")
  }

  if not @logs.is_empty() { text.add("\n{log_table(@logs)}") }
  text.add(section("Warnings", @warnings.map(warning => warning.describe())))
  text
}

fn log_table(rows: [LogRow]) -> Text {
  var cells: List<List<Text>> = [["Log", "Credited", "Duplicates", "Struck"]]
  for row in rows {
    cells.push([printable(row.log), "{row.credited}", "{row.duplicates}", "{row.struck}"])
  }

  unicode.format_table(cells, [:left, :right, :right, :right])
}

fn section(title: Str, lines: [Text]) -> Text {
  if lines.is_empty() { return "" }
  "\n{title}:\n{lines.map(line => "  {line}\n").join("")}"
}
