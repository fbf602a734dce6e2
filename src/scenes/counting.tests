// The board that count prints, and how the lines of a log are read for it.
import server/scenarios { CommandResult, run_command, write_file }
import ../samples { file }
import ./machine { expect_count, on_machine, with_logs }

test "count prints the board" with scenarios {
  with_logs(() => {
    write_file("logs/cy.cbr", file(["X 1200 20 K9A IL", "oops"]) + "QSO: 14")
    write_file("logs/ann.log~", file(["1200 20 K8A OH"]))
    board = """
      Score: 12 (4 contacts x 3 regions)
      Bands: 40m 2, 20m 2
      Regions: MA NY PA

      Log      Credited  Duplicates  Struck
      ann.log         3           0       0
      bob.log         1           1       0
      cy.cbr          0           0       1

      Warnings:
        cy.cbr: line 2 isn't counted: it doesn't begin with QSO:, X-QSO: or a Cabrillo header
        cy.cbr: the last line isn't counted until it has a line break

      """
    expect run_command("count logs") == CommandResult { stdout: board }
  })
}

test "a region that only a duplicate has doesn't count" with scenarios {
  board = """
    Score: 1 (1 contact x 1 region)
    Bands: 20m 1
    Regions: MA

    Log      Credited  Duplicates  Struck
    ann.log         0           1       0
    bob.log         1           0       0
    """
  expect_count(none, file(["1205 20 K1AB NY"]), file(["1200 20 K1AB MA"]), board)
}

test "a file's name can't add a line to the board" with scenarios {
  with_logs(() => {
    write_file("logs/x\nScore: 9.log", "oops\n")
    expect run_command("count logs").stdout.lines().count(line => line.starts_with("Score")) == 1
  })
}

test "only the first ten bad lines of a log are listed" with scenarios {
  with_logs(() => {
    write_file("logs/notes.log", "hello\n".repeat(500))
    printed = run_command("count logs").stdout
    expect printed.count("isn't counted") == 10
    expect printed.ends_with("notes.log: more lines can't be read either\n")
  })
}

test "a mistyped contact that follows an end mark is warned of, on the mark's line" with scenarios {
  ann = """
    QSO: 14025 CW 2027-01-09 1200 W1AW 599 CT K1AB 599 MA
    END-OF-LOG:QSO: 14025 CW 2027-01-09 1201 W1AW 599 CT KCD 599 NY
    QSO: 14025 CW 2027-01-09 1202 W1AW 599 CT K3EF 599 PA

    """
  board = """
    Score: 4 (2 contacts x 2 regions)
    Bands: 20m 2
    Regions: MA PA

    Log      Credited  Duplicates  Struck
    ann.log         2           0       0

    Warnings:
      ann.log: line 2 isn't counted: a call has letters and digits, and may have slashes
    """
  expect_count(none, ann, none, board)
}

test "a contact that follows an end mark counts, and a struck one has to be readable too"
    with scenarios {
  ann = """
    QSO: 14025 CW 2027-01-09 1200 W1AW 599 CT K1AB 599 MA
    END-OF-LOG:X-QSO: 14025 CW 2027-01-09 1261 W1AW 599 CT K2CD 599 NY

    """
  bob = """
    QSO: 14025 CW 2027-01-09 1202 W1AW 599 CT K3EF 599 PA
    END-OF-LOG:QSO:  7025 CW 2027-01-09 1203 W1AW 599 CT K4GH 599 GA

    """
  board = """
    Score: 9 (3 contacts x 3 regions)
    Bands: 40m 1, 20m 2
    Regions: GA MA PA

    Log      Credited  Duplicates  Struck
    ann.log         1           0       0
    bob.log         2           0       0

    Warnings:
      ann.log: line 2 isn't counted: the date and time should look like 2027-01-09 1405
    """
  expect_count(none, ann, bob, board)
}

test "a contact that follows an end mark may be in lower case, and the later lines keep their numbers"
    with scenarios {
  ann = "QSO: 14025 CW 2027-01-09 1200 W1AW 599 CT K1AB 599 MA\r\n"
    + "end-of-log:qso: 14025 CW\r\n"
    + "QSO: 14025 CW 2027-01-09 1202 W1AW 599 CT K3EF 599 PA\r\n"
    + "QSO: oops\r\n"
  board = """
    Score: 4 (2 contacts x 2 regions)
    Bands: 20m 2
    Regions: MA PA

    Log      Credited  Duplicates  Struck
    ann.log         2           0       0

    Warnings:
      ann.log: line 2 isn't counted: it needs a call and an exchange of the same length for each side
      ann.log: line 4 isn't counted: it needs a call and an exchange of the same length for each side
    """
  expect_count(none, ann, none, board)
}

test "a mistyped contact that's joined to a header is warned of" with scenarios {
  ann = """
    QSO: 14025 CW 2027-01-09 1200 W1AW 599 CT K1AB 599 MA
    SOAPBOX: funQSO: 14025 CW 2027-01-09 1201 W1AW 599 CT KCD 599 NY
    X-NOTE: new rigqso:  1402 cw 2027-01-09 1202 w1aw 599 ct k3ef 599 pa
    QSO:  7025 CW 2027-01-09 1203 W1AW 599 CT K4GH 599 GA

    """
  board = """
    Score: 4 (2 contacts x 2 regions)
    Bands: 40m 1, 20m 1
    Regions: GA MA

    Log      Credited  Duplicates  Struck
    ann.log         2           0       0

    Warnings:
      ann.log: line 2 isn't counted: a contact has been joined to a header. Put a line break before it
      ann.log: line 3 isn't counted: a contact has been joined to a header. Put a line break before it
    """
  expect_count(none, ann, none, board)
}

test "a header's talk of a contact isn't warned of, and nor is a comment" with scenarios {
  ann = """
    SOAPBOX: Best QSO: K1AB on 20m with only five watts at dawn
    QSO: 14025 CW 2027-01-09 1200 W1AW 599 CT K1AB 599 MA
    # QSO: 14025 CW 2027-01-09 1201 W1AW 599 CT KCD 599 NY
    QSO: 14025 CW 2027-01-09 1202 W1AW 599 CT K3EF 599 PA
    END-OF-LOG: 73

    """
  board = """
    Score: 4 (2 contacts x 2 regions)
    Bands: 20m 2
    Regions: MA PA

    Log      Credited  Duplicates  Struck
    ann.log         2           0       0
    """
  expect_count(none, ann, none, board)
}

test "a header needs eight words after its QSO: to have a contact joined to it" with scenarios {
  ann = """
    SOAPBOX: QSO: 14025 CW 2027-01-09 1201 W1AW CT KCD
    SOAPBOX: QSO: 14025 CW 2027-01-09 1201 W1AW CT KCD NY
    QSO: 14025 CW 2027-01-09 1200 W1AW 599 CT K1AB 599 MA

    """
  board = """
    Score: 1 (1 contact x 1 region)
    Bands: 20m 1
    Regions: MA

    Log      Credited  Duplicates  Struck
    ann.log         1           0       0

    Warnings:
      ann.log: line 2 isn't counted: a contact has been joined to a header. Put a line break before it
    """
  expect_count(none, ann, none, board)
}

test "only the files that are named as logs are read, and capitals sort first" with scenarios {
  on_machine(() => {
    write_file("logs/ann.log", file(["1200 20 K1AB NY"]))
    write_file("logs/ZED.CBR", file(["1200 20 K1AB MA"]))
    write_file("logs/bob.log", "")
    write_file("logs/.ann.log", file(["1100 20 K2CD PA"]))
    write_file("logs/ann.log~", file(["1100 20 K3EF PA"]))
    write_file("logs/notes.txt", file(["1100 20 K4GH PA"]))
    write_file("logs/old/bob.log", file(["1100 20 K5IJ PA"]))
    board = """
      Score: 1 (1 contact x 1 region)
      Bands: 20m 1
      Regions: MA

      Log      Credited  Duplicates  Struck
      ZED.CBR         1           0       0
      ann.log         0           1       0
      bob.log         0           0       0

      """
    expect run_command("count logs") == CommandResult { stdout: board }
  })
}

test "a band takes in both of its edges, and its designator" with scenarios {
  ann = """
    QSO: 1799 CW 2027-01-09 1200 W1AW 599 CT K1AB 599 MA
    QSO: 1800 CW 2027-01-09 1201 W1AW 599 CT K1AB 599 MA
    QSO: 2000 CW 2027-01-09 1202 W1AW 599 CT K1AB 599 MA
    QSO: 14350 CW 2027-01-09 1203 W1AW 599 CT K1AB 599 MA
    QSO: 14351 CW 2027-01-09 1204 W1AW 599 CT K1AB 599 MA
    QSO: 50 CW 2027-01-09 1205 W1AW 599 CT K1AB 599 MA
    QSO: 50125 CW 2027-01-09 1206 W1AW 599 CT K1AB 599 MA
    QSO: 144 CW 2027-01-09 1207 W1AW 599 CT K1AB 599 MA
    QSO: 1.2g CW 2027-01-09 1208 W1AW 599 CT K1AB 599 MA

    """
  board = """
    Score: 5 (5 contacts x 1 region)
    Bands: 160m 1, 20m 1, 6m 1, 2m 1, 23cm 1
    Regions: MA

    Log      Credited  Duplicates  Struck
    ann.log         5           2       0

    Warnings:
      ann.log: line 1 isn't counted: the frequency isn't in a known band
      ann.log: line 5 isn't counted: the frequency isn't in a known band
    """
  expect_count(none, ann, none, board)
}

test "exchanges of any length are counted, but a last line with no line break isn't"
    with scenarios {
  ann = "\u{feff}QSO: 14025 CW 2027-01-09 1200 W1AW CT K1AB MA\n"
    + "QSO:\t14025\tPH 2027-01-09 1201 W1AW 59 CT K1AB 59 ME\n"
    + "QSO: 14025 CW 2027-01-09 1202 W1AW 599 2 CT K2CD 599 77 NY\n"
    + "QSO: 14025 CW 2027-01-09 1203 W1AW 599 CT K3EF 599 PA 1\n"
    + "QSO: 14025 CW 2027-01-09 1204 W1AW 599 CT K4GH 599 GA"
  board = """
    Score: 9 (3 contacts x 3 regions)
    Bands: 20m 3
    Regions: MA NY PA

    Log      Credited  Duplicates  Struck
    ann.log         3           1       0

    Warnings:
      ann.log: the last line isn't counted until it has a line break
    """
  expect_count(none, ann, none, board)
}

test "the eleventh bad line isn't listed, and a contact after it still counts" with scenarios {
  ann = file(["1200 20 K2CD N?"]) + "QTC: 14025 CW\n".repeat(10) + file(["1200 20 K1AB MA"])
  var board = """
    Score: 1 (1 contact x 1 region)
    Bands: 20m 1
    Regions: MA

    Log      Credited  Duplicates  Struck
    ann.log         1           0       0

    Warnings:
      ann.log: line 1 isn't counted: a region has only letters and digits

    """
  unknown_tag = "it doesn't begin with QSO:, X-QSO: or a Cabrillo header"
  for number in 2..=10 {
    board.add("  ann.log: line {number} isn't counted: {unknown_tag}\n")
  }

  board.add("  ann.log: more lines can't be read either")
  expect_count(none, ann, none, board)
}
