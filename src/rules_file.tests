import time

fn at(clock: Str) -> Moment {
  time.parse("2027-01-09T{clock}:00Z") else panic("it's a time")
}

test "every line of a rules file is optional" {
  expect parse(each("", "\n \r\n", "# bands 20m\n  #x", "multiply once"))
    == Rules { is_given: true }
  expect parse("to 2027-01-09 1200") == Rules { to: at("12:00"), is_given: true }
}

test "order, case, line endings and a byte-order mark don't matter, and regions add up" {
  expected = Rules {
    from: at("12:00"),
    to: at("23:59"),
    bands: Set.of([Band.m40, Band.m20]),
    regions: Set.of(["CT", "MA", "5"]),
    is_per_band: true,
    is_given: true,
  }

  lines: List<Text> = [
    "Multiply Per-Band",
    "REGIONS ma 05",
    "to 2027-01-09 2359",
    " bands\t20M 40m 20m ",
    "regions Ct MA",
    "from 2027-01-09 1200",
  ]

  ordered = if each(true, false) { lines.reversed() } else { lines }
  expect parse(each("", "\u{feff}") + ordered.join(each("\n", "\r\n"))) == expected
}

test "every band can be listed" {
  band = each(Band.all)
  expect parse("bands {band.label}").bands == Set.of([band])
}

test "a suffix may be in either case or listed twice, and keeps a leading zero" {
  expect parse("Suffixes p QRP P 07\r\n").suffixes == Set.of(["P", "QRP", "07"])
}

test "a comment needn't be UTF-8, but a region has to be ASCII" {
  expect parse(concat(["# caf", [u8(0xe9)], "\n"])) == Rules { is_given: true }
  expect parse(concat(["regions M", [u8(0xc4)]])) fails BadRule { line: 1, problem: :bad_region }
}

test "a bad line is refused, with its number" {
  (line, problem) = each(
    ("band 20m", Problem.unknown_rule),
    ("bands", Problem.empty_list),
    ("regions ", Problem.empty_list),
    ("bands 20m 21m", Problem.bad_band),
    ("bands 20m # and no more", Problem.bad_band),
    ("regions CT, MA", Problem.bad_region),
    ("regions NY/20m", Problem.bad_region),
    ("suffixes", Problem.empty_list),
    ("suffixes /P", Problem.bad_suffix),
    ("suffixes P, M", Problem.bad_suffix),
    ("suffixes P Ä", Problem.bad_suffix),
    ("from", Problem.bad_time),
    ("from 2027-02-30 1200", Problem.bad_time),
    ("to 2027-01-09 2400", Problem.bad_time),
    ("to 2027-01-09 1200 UTC", Problem.bad_time),
    ("multiply", Problem.bad_multiply),
    ("multiply once once", Problem.bad_multiply),
  )

  refusal = parse("# Sprint\n\nregions NY\n{line}\noops\n") catch e {
    expect e == BadRule { line: 4, problem }
    return
  }

  panic("it was read as {refusal}")
}

test "only regions may be repeated" {
  line =
    each("from 2027-01-09 1200", "to 2027-01-09 1200", "bands 20m", "multiply once", "suffixes P")
  expect parse("{line}\n\n{line.upper_ascii()}") fails BadRule { line: 3, problem: :repeated }
}

test "a contest may last one minute, but a to before its from is refused wherever it stands" {
  expect parse("from 2027-01-09 1200\nto 2027-01-09 1200").to == at("12:00")
  expect parse("to 2027-01-09 1159\nfrom 2027-01-09 1200") fails BadRule { line: 1, .. }
  expect parse("from 2027-01-09 1200\nto 2027-01-09 1159\n#") fails BadRule { line: 2, .. }
}

test "per-band needs bands" {
  expect parse("\nmultiply per-band\nregions NY") fails BadRule { line: 2, problem: :needs_bands }
}
