// One version of an operator's log, and how it's read from a file's bytes.
import ./contact { Contact, Problem }

pub data BadLine {
  number: Int,
  problem: Problem,
  text: List<u8> = [],  // to know it again, since an edit above it changes its number
  contacts_before: Size = 0,
}

pub data Logbook {
  contacts: List<Contact> = [],  // in the file's order, including those that are struck out
  bad_lines: List<BadLine> = [],
  has_partial_line: Bool = false,
  inner_end_marks: Int = 0,  // the END-OF-LOG lines that have a contact after them
  final_end_marks: Int = 0,  // those that don't
}

// A contact, or none for a line that can't be read.
pub type Row = Contact?

// The contacts and the unreadable lines, in the file's order.
pub fn Logbook.rows(self) -> List<Row> {
  claim result.filter_map(row => row) == @contacts
  claim result.size == @contacts.size + @bad_lines.size

  var rows = List<Row>(), next_bad = 0
  for at, contact in @contacts {
    while next_bad < @bad_lines.size and @bad_lines[next_bad].contacts_before <= at {
      rows.push(none)
      next_bad += 1
    }

    rows.push(contact)
  }

  for _ in next_bad..@bad_lines.size { rows.push(none) }
  rows
}

const header_tags: List<Text> = [
  "START-OF-LOG", "CALLSIGN", "CONTEST", "CERTIFICATE", "CLAIMED-SCORE", "CLUB", "CREATED-BY",
  "EMAIL", "GRID-LOCATOR", "LOCATION", "NAME", "OPERATORS", "OFFTIME", "SOAPBOX", "ARRL-SECTION",
  "END-OF-LOG",
]

const header_prefixes: List<Text> = ["CATEGORY", "ADDRESS", "X-"]
const end_mark = "END-OF-LOG:"
pub const byte_order_mark = "\u{feff}"

// A last line with no line break isn't read as a contact, since the rest of it may still be coming.
pub fn parse(file: [u8]) -> Logbook {
  lines = (file.strip_prefix(byte_order_mark) else file).split('\n').list()
  var log = Logbook {}
  for index, untrimmed in lines {
    var line = untrimmed.trim()
    has_line_break = index < lines.size - 1

    // An end mark needs no line break, so the next contact may be appended to its line.
    if begins_with(line, end_mark) {
      rest = line[end_mark.size..].trim()
      ends_here = rest.is_empty() or begins_with(rest, "QSO:") or begins_with(rest, "X-QSO:")
      if ends_here or has_line_break { log.final_end_marks += 1 }
      if ends_here { line = rest }
    }

    if not has_line_break {
      log.has_partial_line = not line.is_empty()
      break
    }

    parsed = parse_line(line) catch problem {
      contacts_before = log.contacts.size
      log.bad_lines.push(BadLine { number: index + 1, problem, text: line, contacts_before })
      continue
    }

    log.contacts.push(parsed else continue)
    log.inner_end_marks += replace(edit log.final_end_marks, 0)
  }

  log
}

// Returns none for a blank line, a comment or a header.
fn parse_line(line: [u8]) -> Contact? {
  if line.is_empty() or line.starts_with("#") { return none }
  (before_colon, some(rest)) = line.cut(':') else fail Problem.unknown_tag
  tag = before_colon.utf8_lossy().upper_ascii()
  if tag == "QSO" { return contact.parse(rest, false) }
  if tag == "X-QSO" { return contact.parse(rest, true) }
  if not is_header(tag) { fail Problem.unknown_tag }
  if has_joined_contact(line) { fail Problem.joined }
  none
}

// It goes by a contact's shape, so that one with a typo is noticed too.
fn has_joined_contact(header: [u8]) -> Bool {
  upper = header.upper_ascii()
  var rest = upper[..]
  while rest.cut_bytes("QSO:").1 is some(after) {
    rest = after.trim_start()

    // No later QSO: can have more words after it.
    if rest.first() is some('0'..='9') { return rest.words().count() >= contact.min_words }
  }

  false
}

fn begins_with(line: [u8], tag: Str) -> Bool {
  line.first_items(tag.size).equals_no_case_ascii(tag)
}

fn is_header(tag: Str) -> Bool {
  header_tags.any(known => known == tag) or header_prefixes.any(prefix => tag.starts_with(prefix))
}
