// One contact, and how it's read from the words of a Cabrillo QSO line.
import time

// Cabrillo gives a frequency in kHz. From 50 MHz up, it may give the band's designator instead.
pub table Band | label: Str | low_khz: Int | high_khz: Int | designator: Str? {
  m160         | "160m"     | 1_800        | 2_000         | none
  m80          | "80m"      | 3_500        | 4_000         | none
  m60          | "60m"      | 5_250        | 5_450         | none
  m40          | "40m"      | 7_000        | 7_300         | none
  m30          | "30m"      | 10_100       | 10_150        | none
  m20          | "20m"      | 14_000       | 14_350        | none
  m17          | "17m"      | 18_068       | 18_168        | none
  m15          | "15m"      | 21_000       | 21_450        | none
  m12          | "12m"      | 24_890       | 24_990        | none
  m10          | "10m"      | 28_000       | 29_700        | none
  m6           | "6m"       | 50_000       | 54_000        | "50"
  m4           | "4m"       | 69_900       | 70_500        | "70"
  m2           | "2m"       | 144_000      | 148_000       | "144"
  cm125        | "1.25m"    | 219_000      | 225_000       | "222"
  cm70         | "70cm"     | 420_000      | 450_000       | "432"
  cm33         | "33cm"     | 902_000      | 928_000       | "902"
  cm23         | "23cm"     | 1_240_000    | 1_300_000     | "1.2G"
}

// A station on a band. The club can get credit for each slot once.
pub data Slot { call: Text, band: Band }

// The parts of a line that bear on the score. The call and the region are in upper case.
pub data Contact { time: Moment, slot: Slot, region: Text, is_struck: Bool = false }

// Why a line can't be read.
pub table Problem | message: Str {
  unknown_tag     | "it doesn't begin with QSO:, X-QSO: or a Cabrillo header"
  bad_exchange    | "it needs a call and an exchange of the same length for each side"
  bad_frequency   | "the frequency isn't in a known band"
  bad_time        | "the date and time should look like 2027-01-09 1405"
  bad_call        | "a call has letters and digits, and may have slashes"
  bad_region      | "a region has only letters and digits"
  joined          | "a contact has been joined to a header. Put a line break before it"
}

pub fn Slot.describe(self) -> Text { "{@call} on {@band.label}" }

// The time as a log gives it, such as 2027-01-09 1405.
pub fn Contact.logged_time(self) -> Text {
  clock = time.time_of_day(@time)
  "{time.date(@time)} {clock.hour.zero_pad(2)}{clock.minute.zero_pad(2)}"
}

pub fn Contact.describe(self) -> Text { "{@slot.describe()} ({@region}, {@logged_time()})" }

// A contact has this many words after its tag if each exchange is a single word.
pub const min_words = 8

// Reads what follows a line's tag: the frequency, mode, date and time, then the call and exchange
// that were sent, then those that were received, and perhaps a transmitter's number.
pub fn parse(line: [u8], is_struck: Bool) -> Contact {
  // A second colon means that a line was cut off, and that the next one was appended to it.
  if not line.is_ascii() or line.has(':') { fail Problem.bad_exchange }
  text = line.utf8_lossy().upper_ascii()
  words = text.words().list()
  if words.size < min_words { fail Problem.bad_exchange }

  band = parse_band(words[0]) else fail Problem.bad_frequency
  logged_at = parse_time(words[2], words[3]) else fail Problem.bad_time

  sides = words[4..]
  side_size = sides.size / 2
  if sides.size % 2 == 1 and not is_transmitter(sides[sides.size - 1]) { fail Problem.bad_exchange }
  call = sides[side_size]
  if not is_call(call) { fail Problem.bad_call }
  region = parse_region(sides[2 * side_size - 1]) else fail Problem.bad_region

  Contact { time: logged_at, slot: Slot { call, band }, region, is_struck }
}

fn parse_band(word: Str) -> Band? {
  khz = word.parse_digits(10)
  for band in Band.all {
    if band.designator is some(name) and name == word { return band }
    if khz is some(number) and band.low_khz <= number <= band.high_khz { return band }
  }

  none
}

pub fn parse_time(date: Str, clock: Str) -> Moment? {
  if clock.size != 4 { return none }
  digits = try clock.parse_digits(10)
  day = try time.Date.parse(date)
  day.at(try time.TimeOfDay.of(digits / 100, digits % 100, 0))
}

fn is_transmitter(word: Str) -> Bool { word.size == 1 and word[0].is_digit() }

fn is_call(word: Str) -> Bool {
  word.bytes.all(byte => byte.is_letter() or byte.is_digit() or byte == '/')
    and word.bytes.any(byte => byte.is_letter())
    and word.bytes.any(byte => byte.is_digit())
}

// The word is in upper case. Some programs write zone 5 as 05, which mustn't be another region.
pub fn parse_region(word: Str) -> Text? {
  if not word.bytes.all(byte => byte.is_letter() or byte.is_digit()) { return none }
  if word.parse_digits(10) is some(zone) { "{zone}" } else { word }
}
