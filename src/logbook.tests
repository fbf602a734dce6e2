const first = "QSO: 14025 CW 2027-01-09 1405 W1AW 599 CT DL1AB 599 BY\n"
const struck = "X-QSO: 7025 CW 2027-01-09 1406 W1AW 599 CT K2CD 599 NY\n"

test "contacts are read in order, past headers, comments and Windows line ends" {
  file = "\u{feff}START-OF-LOG: 3.0\nCATEGORY-BAND: ALL\n\n# a note\n{first}{struck}END-OF-LOG:"
  log = parse(file.replace("\n", "\r\n"))
  expect log.contacts.map(each => (each.slot.describe(), each.is_struck))
    == [("DL1AB on 20m", false), ("K2CD on 40m", true)]
  expect log == Logbook { contacts: log.contacts, final_end_marks: 1 }
}

test "a header needn't be UTF-8" {
  expect parse(concat(["NAME: J", [0xf6], "rg\n"])) == Logbook {}
}

test "a line isn't a contact until its line break has been written" {
  size = each(1..first.size)
  expect parse(first.bytes[..size]) == Logbook { has_partial_line: true }
}

test "a bad line is noted, and the rest are read" {
  log = parse("QS0: 14025\n{first}QSO: 14025\nhello\n")
  expect log.contacts.size == 1
  expect log.bad_lines.map(bad => (bad.number, bad.problem))
    == [(1, :unknown_tag), (3, :bad_exchange), (4, :unknown_tag)]
}

test "an end mark is only final if no contact follows it" {
  log = parse("END-OF-LOG:\n{first}END-OF-LOG:\n{struck}END-OF-LOG:\n")
  expect (log.contacts.size, log.inner_end_marks, log.final_end_marks) == (2, 2, 1)
}

test "damage to one line never costs another" (position: u8, junk: List<u8>) {
  at = Int(position) % struck.size
  log = parse(concat([first, struck.bytes[..at], junk, struck.bytes[at..], first]))
  expect log.contacts.first() == parse(first).contacts.first()
  expect log.contacts.last() == parse(first).contacts.first()
}

test "each unreadable line has its place among the contacts" {
  log = parse("one\nNAME: Ann\n{first}two\n\nthree\n{struck}four\nfi")
  expect log.rows() == [none, log.contacts[0], none, none, log.contacts[1], none]
  expect log.bad_lines.map(bad => bad.text.utf8_lossy()) == ["one", "two", "three", "four"]
}

test "a contact that's appended to an end mark with no line break is counted" {
  expect parse("{first}END-OF-LOG:{struck}") == parse("{first}END-OF-LOG:\n{struck}")
}

test "wherever a file stops, a contact that's appended to it is read or warned of" {
  file =
    "START-OF-LOG: 3.0\r\nCATEGORY-BAND: ALL\nSOAPBOX: \nX-RIG: K3\n{first}{struck}END-OF-LOG:\n"
  appended = "{each("QSO", "qso", "X-QSO")}: 3525 CW 2027-01-09 1500 W1AW 599 CT N1NEW 599 ME\n"
  log = parse(file.first_bytes(each(0..=file.size)) + appended)
  expect log.contacts.any(contact => contact.slot.call == "N1NEW")
    or log.bad_lines.any(bad => bad.text.contains("N1NEW"))
}

test "a header may talk of contacts, and one can be commented out" {
  expect parse("SOAPBOX: best QSO: DL1AB\n# {first}END-OF-LOG: 73\n")
    == Logbook { final_end_marks: 1 }
}

// Pieces of a line, which make contacts, mistyped ones and mere talk of them.
table Piece  | text: Str {
  tag        | "QSO:"
  lower_tag  | "qso:"
  struck_tag | "X-QSO:"
  end_mark   | "END-OF-LOG:"
  comment    | "#"
  space      | " "
  tab        | "\t"
  number     | "14025"
  word       | "fun"
  accented   | "é"
  middle     | " CW 2027-01-09 1500 W1AW CT "
  ending     | "N1NEW ME"
  contact    | " 3525 CW 2027-01-09 1500 W1AW CT N1NEW ME"
}

fn text_of(pieces: [Piece]) -> Text { pieces.map(piece => copy piece.text).join("") }

test "whatever follows QSO: after an end mark is read as on a line of its own, but for its number" (
  pieces: List<Piece>,
) {
  mark = each("END-OF-LOG:", "end-of-log: \r")
  rest = each("QSO:", "x-qso:") + text_of(pieces) + each("", "\n", "\n{struck}oops\n")
  var expected = parse("{first}{mark}\n{rest}")
  for edit bad in expected.bad_lines { bad.number -= 1 }
  expect parse("{first}{mark}{rest}") == expected
}

test "a header is warned of just if a QSO: in it has eight words after it, and a digit first" (
  pieces: List<Piece>,
) {
  header = each("SOAPBOX:", "X-NOTE: a", "X-QQSO:", "end-of-log: 73") + text_of(pieces)
  is_joined = any at in 0..header.size {
    header.bytes[at..].lower_ascii().strip_prefix("qso:") is some(rest)
      and rest.words().count() >= 8
      and rest.trim()[0].is_digit()
  }

  log = parse("{header}\n")
  expect log.bad_lines.map(bad => bad.problem) == if is_joined { [:joined] } else { [] }
  expect log.contacts.is_empty()
  expect log.final_end_marks == if header.starts_with("end") { 1 } else { 0 }
  expect parse("# {header}\n") == Logbook {}
}
