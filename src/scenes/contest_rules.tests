// A contest's hours, bands, regions and multipliers.
import json
import server/scenarios { read_file, run_command, wait, write_file }
import ../samples { file }
import ./machine { board, expect_count, start_watching, with_logs }

const sprint = "# Winter Sprint\nfrom 2027-01-09 1200\nto 2027-01-09 2359\nbands 40m 20m\n"
  + "regions CT MA NY\n"

test "an empty rules file only adds the Excluded column" with scenarios {
  board = """
    Score: 1 (1 contact x 1 region)
    Bands: 20m 1
    Regions: MA

    Log      Credited  Duplicates  Struck  Excluded
    ann.log         1           0       0         0
    """
  expect_count("", file(["1200 20 K1A MA"]), none, board)
}

test "a log with only a struck contact scores nothing, and lists no band or region" with scenarios {
  board = """
    Score: 0 (0 contacts x 0 regions)

    Log      Credited  Duplicates  Struck  Excluded
    ann.log         0           0       1         0
    """
  expect_count("", file(["X 1200 20 K1AB MA"]) + "END-OF-LOG:", none, board)
}

test "with no rules, the JSON still has missing regions and excluded contacts" with scenarios {
  with_logs(() => {
    _ = start_watching()
    published = json.parse(read_file("out/score.json") else "")
    expect published.at("missing_regions").json() == "[]"
    expect published.at("logs").item(0).at("excluded").int() == 0
    expect not published.root().json().contains("rules")
  })
}

test "credit passes over excluded contacts, and missing regions are listed, just with rules"
    with scenarios {
  ann = """
    QSO: 14025 CW 2026-01-09 1200 W1AW 599 CT K1AB 599 MA
    QSO: 14025 CW 2027-01-09 1201 W1AW 599 CT K2CD 599 NU
    QSO:  7025 CW 2027-01-09 1205 W1AW 599 CT K1AB 599 MA

    """
  bob = """
    QSO: 14030 CW 2027-01-09 1210 W1AW 599 CT K1AB 599 MA
    QSO: 14030 CW 2027-01-09 1211 W1AW 599 CT K2CD 599 NY
    QSO:  7030 CW 2027-01-09 1212 W1AW 599 CT K1AB 599 MA

    """
  with_rules = """
    Score: 6 (3 contacts x 2 regions)
    Bands: 40m 1, 20m 2
    Regions: MA NY
    Missing: CT

    Log      Credited  Duplicates  Struck  Excluded
    ann.log         1           0       0         2
    bob.log         2           1       0         0

    Warnings:
      ann.log: K1AB on 20m (MA, 2026-01-09 1200) is excluded: it's outside the contest's hours
      ann.log: K2CD on 20m (NU, 2027-01-09 1201) is excluded: its region isn't in the contest
    """
  without = """
    Score: 6 (3 contacts x 2 regions)
    Bands: 40m 1, 20m 2
    Regions: MA NU

    Log      Credited  Duplicates  Struck
    ann.log         3           0       0
    bob.log         0           3       0
    """
  if each(true, false) {
    expect_count(sprint, ann, bob, with_rules)
  } else {
    expect_count(none, ann, bob, without)
  }
}

test "both end minutes count, and the first reason to exclude a contact is given" with scenarios {
  rules = "REGIONS ma\r\n\r\nto 2027-01-09 2359\r\nBands 20M\r\n# the rest\r\nregions Ny MA\r\n"
    + "multiply once\r\nfrom 2027-01-09 1200\r\n"
  ann = """
    QSO: 14025 CW 2027-01-09 1159 W1AW 599 CT K1AA 599 MA
    QSO: 14025 CW 2027-01-09 1200 W1AW 599 CT K1AB 599 MA
    QSO: 21025 CW 2027-01-09 1320 W1AW 599 CT K1AC 599 ZZ
    X-QSO: 21025 CW 2027-01-09 1321 W1AW 599 CT K1AD 599 ZZ
    QSO: 14025 CW 2027-01-09 2359 W1AW 599 CT K2AE 599 NY
    QSO: 21025 CW 2027-01-10 0000 W1AW 599 CT K2AF 599 ZZ

    """
  board = """
    Score: 4 (2 contacts x 2 regions)
    Bands: 20m 2
    Regions: MA NY

    Log      Credited  Duplicates  Struck  Excluded
    ann.log         2           0       1         3

    Warnings:
      ann.log: K1AA on 20m (MA, 2027-01-09 1159) is excluded: it's outside the contest's hours
      ann.log: K1AC on 15m (ZZ, 2027-01-09 1320) is excluded: its band isn't in the contest
      ann.log: K2AF on 15m (ZZ, 2027-01-10 0000) is excluded: it's outside the contest's hours
    """
  expect_count(rules, ann, none, board)
}

test "under per-band, regions that count and those that are missing have their bands"
    with scenarios {
  ann = """
    QSO: 14025 CW 2027-01-09 1200 W1AW 599 CT K1AB 599 MA
    QSO:  7025 CW 2027-01-09 1201 W1AW 599 CT K1AB 599 MA
    QSO: 14025 CW 2027-01-09 1202 W1AW 599 CT K2CD 599 NY
    QSO: 14025 CW 2027-01-09 1203 W1AW 599 CT K1EF 599 MA
    X-QSO:  7025 CW 2027-01-09 1204 W1AW 599 CT K2CD 599 NY

    """
  bob = "QSO: 14030 CW 2027-01-09 1202 W1AW 599 CT K2CD 599 CT\n"
  board = """
    Score: 12 (4 contacts x 3 regions)
    Bands: 40m 1, 20m 3
    Regions: MA/20m MA/40m NY/20m
    Missing: CT/20m CT/40m NY/40m

    Log      Credited  Duplicates  Struck  Excluded
    ann.log         4           0       1         0
    bob.log         0           1       0         0
    """
  expect_count(sprint + "multiply per-band\n", ann, bob, board)
}

test "listed zones are read as in logs, and sorted as text" with scenarios {
  ann = """
    QSO: 14025 CW 2027-01-09 1200 W1AW 599 CT K1AB 599 5
    QSO:  7025 CW 2027-01-09 1201 W1AW 599 CT G4AB 599 014
    QSO:  7025 CW 2027-01-09 1202 W1AW 599 CT JA1AB 599 52

    """
  board = """
    Score: 4 (2 contacts x 2 regions)
    Bands: 40m 1, 20m 1
    Regions: 14 5
    Missing: 25 3

    Log      Credited  Duplicates  Struck  Excluded
    ann.log         2           0       0         1

    Warnings:
      ann.log: JA1AB on 40m (52, 2027-01-09 1202) is excluded: its region isn't in the contest
    """
  expect_count("regions 05 14 25 03\n", ann, none, board)
}

test "ten excluded contacts are listed with no word of more" with scenarios {
  with_logs(() => {
    write_file("rules.txt", "regions MA NY PA")
    write_file("logs/cy.log", file(["1200 20 K9A NU"]).repeat(10) + "QSO: 14")
    printed = run_command("count --rules rules.txt logs").stdout
    expect printed.count("is excluded") == 10
    expect printed.ends_with("is excluded: its region isn't in the contest\n")
  })
}

test "only the first ten excluded contacts are listed, after the bad lines" with scenarios {
  calls = "ABCDEFGHIJK".char_list().map(letter => "K1A{letter}")
  var ann = ""
  var board = """
    Score: 0 (0 contacts x 0 regions)
    Missing: MA

    Log      Credited  Duplicates  Struck  Excluded
    ann.log         0           0       0        11

    Warnings:
      ann.log: line 12 isn't counted: it needs a call and an exchange of the same length for each side

    """
  for minute, call in calls {
    ann.add(file(["{1200 + minute} 40 {call} MA"]))
    contact = "{call} on 40m (MA, 2027-01-09 {1200 + minute})"
    if minute < 10 {
      board.add("  ann.log: {contact} is excluded: its band isn't in the contest\n")
    }
  }

  board.add("  ann.log: more contacts are excluded too")
  expect_count("bands 20m\nregions MA\n", ann + "QSO: oops\n", none, board)
}

test "an excluded contact is warned of, and isn't a duplicate, by the rules as they first were"
    with scenarios {
  with_logs(() => {
    write_file("rules.txt", "regions MA NY PA")
    process = start_watching("--rules rules.txt")
    expect board() == run_command("count logs --rules rules.txt").stdout
    write_file("rules.txt", "")
    already_printed = process.stdout().size
    write_file("logs/bob.log", file([
      "1201 20 K1A MA", "1203 40 K1A MA", "1204 20 K2A NU", "1205 20 K4A NU",
    ]))
    wait(10s)
    expect process.stdout()[already_printed..].replace("2027-01-09 ", "") == """
      bob.log: appended, score 12 -> 12 (+0)
        added K2A on 20m (NU, 1204)
        added K4A on 20m (NU, 1205)
      warning: bob.log: K2A on 20m (NU, 1204) is excluded: its region isn't in the contest
      warning: bob.log: K4A on 20m (NU, 1205) is excluded: its region isn't in the contest

      """
  })
}
