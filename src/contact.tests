fn described(line: Str) -> Text { parse(line, false).describe() }

test "the received call and the last word of its exchange are read, whatever its length" {
  expected = "DL1AB on 20m (BY, 2027-01-09 1405)"
  expect described("14025 CW 2027-01-09 1405 W1AW CT DL1AB BY") == expected
  expect described("14025 CW 2027-01-09 1405 W1AW 599 CT DL1AB 599 BY") == expected
  expect described("14025 CW 2027-01-09 1405 W1AW 599 1 CT DL1AB 599 77 BY") == expected
  expect described("14025 CW 2027-01-09 1405 W1AW 599 CT DL1AB 599 BY 1") == expected
}

test "case, spacing and a zone's leading zero make no difference" {
  expect parse(" 7000\tph 2027-01-09 0000  w1aw 59 5  ve3/k1ab 59 05 \r", false)
    == parse("7300 CW 2027-01-09 0000 W1AW 599 5 VE3/K1AB 599 5", false)
}

test "a band is found by its edges or its designator" {
  band = each(Band.all)
  for word in ["{band.low_khz}", "{band.high_khz}", "{band.designator else "{band.low_khz}"}"] {
    expect parse_band(word) == band
  }

  expect parse_band("{band.low_khz - 1}") is none and parse_band("{band.high_khz + 1}") is none
}

test "a line that can't be read says why" {
  expect described("") fails :bad_exchange
  expect described("14025 CW 2027-01-09 1405 W1AW 599 CT DL1AB 599") fails :bad_exchange
  expect described("14025 CW 2027-01-09 1405 W1AW 599 CT DL1ÄB 599 BY") fails :bad_exchange
  expect described("14025 CW 2027-01-09 1405 W1QSO: 7000 W1AW DL1AB 599 BY") fails :bad_exchange
  expect described("9000 CW 2027-01-09 1405 W1AW CT DL1AB BY") fails :bad_frequency
  expect described("14025 CW 2027-02-30 1405 W1AW CT DL1AB BY") fails :bad_time
  expect described("14025 CW 2027-01-09 2400 W1AW CT DL1AB BY") fails :bad_time
  expect described("14025 CW 2027-01-09 905 W1AW CT DL1AB BY") fails :bad_time
  expect described("14025 CW 2027-01-09 1405 W1AW 599 CT DL1AB") fails :bad_call
  expect described("14025 CW 2027-01-09 1405 W1AW CT DL1AB B?") fails :bad_region
}
