// One version of an operator's log, and how it's read from a file's bytes.
import ./contact { Contact, Problem }

pub data BadLine {
  number: Int,
  problem: Problem,
  text: List<u8> = [],  // to know it again, since an edit above it changes its number
  contacts_before: Size = 0,
}

pub data Logbook {
  contacts: List<Contact> = [],  // in the file's order, including those that are struck out
  bad_lines: List<BadLine> = [],
  has_partial_line: Bool = false,
  inner_end_marks: Int = 0,  // the END-OF-LOG lines that have a contact after them
  final_end_marks: Int = 0,  // those that don't
}

// A contact, or none for a line that can't be read.
pub type Row = Contact?

// The contacts and the unreadable lines, in the file's order.
pub fn Logbook.rows(self) -> List<Row> {
  claim result.filter_map(row => row) == @contacts
  claim result.size == @contacts.size + @bad_lines.size

  var rows = List<Row>(), next_bad = 0
  for at, contact in @contacts {
    while next_bad < @bad_lines.size and @bad_lines[next_bad].contacts_before <= at {
      rows.push(none)
      next_bad += 1
    }

    rows.push(contact)
  }

  for _ in next_bad..@bad_lines.size { rows.push(none) }
  rows
}

pub const byte_order_mark = "\u{feff}"

pub fn parse(file: [u8]) -> Logbook {
  lines = (file.strip_prefix(byte_order_mark) else file).split('\n').list()
  var log = Logbook {}
  for index, line in lines {
    has_line_break = index < lines.size - 1
    if has_line_break { log.add_line(index + 1, line.trim()) } else { log.add_tail(line.trim()) }
  }

  log
}

fn Logbook.add_line(edit self, number: Int, line: [u8]) {
  if line.is_empty() or line.starts_with("#") { return }
  (tag, rest) = cut_tag(line)
  match tag {
    :contact | :struck_contact => @add_contact(number, line)
    :end_mark => {
      // The mark needs no line break, so the next contact may have been appended to its line.
      @final_end_marks += 1
      after = rest.trim()
      if after.is_empty() { return }
      if is_contact(after) { @add_contact(number, after) } else { @check_header(number, line) }
    }
    :header => @check_header(number, line)
    :unknown => @add_bad_line(number, line, :unknown_tag)
  }
}

// What follows the last line break isn't read, since the rest of it may still be coming. Only an
// end mark counts there, by itself or with the start of a contact after it.
fn Logbook.add_tail(edit self, tail: [u8]) {
  (tag, rest) = cut_tag(tail)
  if tag is :end_mark and (rest.is_empty() or is_contact(rest.trim())) {
    @final_end_marks += 1
    @has_partial_line = not rest.is_empty()
  } else {
    @has_partial_line = not tail.is_empty()
  }
}

fn Logbook.add_contact(edit self, number: Int, line: [u8]) {
  (tag, words) = cut_tag(line)
  parsed = contact.parse(words, tag is :struck_contact) catch problem {
    return @add_bad_line(number, line, problem)
  }

  @contacts.push(parsed)
  @inner_end_marks += replace(edit @final_end_marks, 0)
}

fn Logbook.check_header(edit self, number: Int, line: [u8]) {
  if has_joined_contact(line) { @add_bad_line(number, line, :joined) }
}

fn Logbook.add_bad_line(edit self, number: Int, line: [u8], problem: Problem) {
  @bad_lines.push(BadLine { number, problem, text: line, contacts_before: @contacts.size })
}

// It goes by a contact's shape, so that one with a typo is noticed too. A joined tag has no known
// start, and searching for it is several times faster than trying `tag_named` at every colon.
fn has_joined_contact(header: [u8]) -> Bool {
  upper = header.upper_ascii()
  var rest = upper[..]
  while rest.cut_bytes(joined_tag).1 is some(after) {
    rest = after.trim_start()

    // No later QSO: can have more words after it.
    if rest.first() is some('0'..='9') { return rest.words().count() >= contact.min_words }
  }

  false
}

// What the word before a colon makes of a line.
type Tag = contact | struck_contact | end_mark | header | unknown

const contact_tag = "QSO"
const joined_tag = "{contact_tag}:"

const header_tags: List<Text> = [
  "START-OF-LOG", "CALLSIGN", "CONTEST", "CERTIFICATE", "CLAIMED-SCORE", "CLUB", "CREATED-BY",
  "EMAIL", "GRID-LOCATOR", "LOCATION", "NAME", "OPERATORS", "OFFTIME", "SOAPBOX", "ARRL-SECTION",
]

const header_prefixes: List<Text> = ["CATEGORY", "ADDRESS", "X-"]

// Every line's tag is recognized here, in either case.
fn tag_named(name: [u8]) -> Tag {
  if name.equals_no_case_ascii(contact_tag) { return :contact }
  if name.equals_no_case_ascii("X-QSO") { return :struck_contact }
  if name.equals_no_case_ascii("END-OF-LOG") { return :end_mark }
  is_header = header_tags.any(known => name.equals_no_case_ascii(known))
    or header_prefixes.any(prefix => name.first_items(prefix.size).equals_no_case_ascii(prefix))
  if is_header { :header } else { :unknown }
}

// Returns a line's tag, and what follows its colon.
fn cut_tag(line: [u8]) -> (Tag, [u8]) {
  (name, some(rest)) = line.cut(':') else return (:unknown, line)
  (tag_named(name), rest)
}

fn is_contact(line: [u8]) -> Bool { cut_tag(line).0 is :contact | :struck_contact }
