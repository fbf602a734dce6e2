// One version of an operator's log, and how it's read from a file's bytes.
import ./contact { Contact, Problem }

pub data BadLine {
  number: Int,
  problem: Problem,
  text: List<u8> = [],  // to know it again, since an edit above it changes its number
  contacts_before: Size = 0,
}

pub data Logbook {
  contacts: List<Contact> = [],  // in the file's order, including those that are struck out
  bad_lines: List<BadLine> = [],
  has_partial_line: Bool = false,
  inner_end_marks: Int = 0,  // the END-OF-LOG lines that have a contact after them
  final_end_marks: Int = 0,  // those that don't
}

// A contact, or none for a line that can't be read.
pub type Row = Contact?

// The contacts and the unreadable lines, in the file's order.
pub fn Logbook.rows(self) -> List<Row> {
  claim result.filter_map(row => row) == @contacts
  claim result.size == @contacts.size + @bad_lines.size

  var rows = List<Row>(), next_bad = 0
  for at, contact in @contacts {
    while next_bad < @bad_lines.size and @bad_lines[next_bad].contacts_before <= at {
      rows.push(none)
      next_bad += 1
    }

    rows.push(contact)
  }

  for _ in next_bad..@bad_lines.size { rows.push(none) }
  rows
}

type Line = qso(Contact) | end_mark | other

const header_tags: List<Text> = [
  "START-OF-LOG", "CALLSIGN", "CONTEST", "CERTIFICATE", "CLAIMED-SCORE", "CLUB", "CREATED-BY",
  "EMAIL", "GRID-LOCATOR", "LOCATION", "NAME", "OPERATORS", "OFFTIME", "SOAPBOX", "ARRL-SECTION",
]

const header_prefixes: List<Text> = ["CATEGORY", "ADDRESS", "X-"]
const end_mark = "END-OF-LOG:"
pub const byte_order_mark = "\u{feff}"

// A last line with no line break isn't read as a contact, since the rest of it may still be coming.
pub fn parse(file: [u8]) -> Logbook {
  lines = (file.strip_prefix(byte_order_mark) else file).split('\n').list()
  var log = Logbook {}
  for index, untrimmed in lines {
    var line = untrimmed.trim()
    if index == lines.size - 1 and not line.equals_no_case_ascii(end_mark) {
      log.has_partial_line = not line.is_empty()
      break
    }

    // An end mark needs no line break, so the next contact may be appended to its line.
    if line.first_items(end_mark.size).equals_no_case_ascii(end_mark) and ends_with_contact(line) {
      log.final_end_marks += 1
      line = line[end_mark.size..].trim()
    }

    parsed = parse_line(line) catch problem {
      contacts_before = log.contacts.size
      log.bad_lines.push(BadLine { number: index + 1, problem, text: line, contacts_before })
      continue
    }

    match take parsed {
      :qso(contact) => {
        log.contacts.push(contact)
        log.inner_end_marks += replace(edit log.final_end_marks, 0)
      }
      :end_mark => log.final_end_marks += 1
      :other => {}
    }
  }

  log
}

fn parse_line(line: [u8]) -> Line {
  if line.is_empty() or line.starts_with("#") { return :other }
  (before_colon, some(rest)) = line.cut(':') else fail Problem.unknown_tag
  tag = before_colon.utf8_lossy().upper_ascii()
  header: Line = match tag {
    "QSO" => return :qso(contact.parse(rest, false))
    "X-QSO" => return :qso(contact.parse(rest, true))
    "END-OF-LOG" => :end_mark
    else => if is_header(tag) { :other } else { fail Problem.unknown_tag }
  }

  if ends_with_contact(line) { fail Problem.joined }
  header
}

fn ends_with_contact(line: [u8]) -> Bool {
  (start, some(rest)) = line.cut_last(':') else return false
  _ = contact.parse(rest, false) catch _ { return false }
  start.last_items(3).equals_no_case_ascii("QSO")
}

fn is_header(tag: Str) -> Bool {
  header_tags.any(known => known == tag) or header_prefixes.any(prefix => tag.starts_with(prefix))
}
