// The board that count prints, and how the lines of a log are read for it.
import server/scenarios { CommandResult, run_command, write_file }
import ../samples { file }
import ./machine { expect_count, with_logs }

test "count prints the board" with scenarios {
  with_logs(() => {
    write_file("logs/cy.cbr", file(["X 1200 20 K9A IL", "oops"]) + "QSO: 14")
    write_file("logs/ann.log~", file(["1200 20 K8A OH"]))
    board = """
      Score: 12 (4 contacts x 3 regions)
      Bands: 40m 2, 20m 2
      Regions: MA NY PA

      Log      Credited  Duplicates  Struck
      ann.log         3           0       0
      bob.log         1           1       0
      cy.cbr          0           0       1

      Warnings:
        cy.cbr: line 2 isn't counted: it doesn't begin with QSO:, X-QSO: or a Cabrillo header
        cy.cbr: the last line isn't counted until it has a line break

      """
    expect run_command("count logs") == CommandResult { stdout: board }
  })
}

test "a region that only a duplicate has doesn't count" with scenarios {
  board = """
    Score: 1 (1 contact x 1 region)
    Bands: 20m 1
    Regions: MA

    Log      Credited  Duplicates  Struck
    ann.log         0           1       0
    bob.log         1           0       0
    """
  expect_count(none, file(["1205 20 K1AB NY"]), file(["1200 20 K1AB MA"]), board)
}

test "a file's name can't add a line to the board" with scenarios {
  with_logs(() => {
    write_file("logs/x\nScore: 9.log", "oops\n")
    expect run_command("count logs").stdout.lines().count(line => line.starts_with("Score")) == 1
  })
}

test "only the first ten bad lines of a log are listed" with scenarios {
  with_logs(() => {
    write_file("logs/notes.log", "hello\n".repeat(500))
    printed = run_command("count logs").stdout
    expect printed.count("isn't counted") == 10
    expect printed.ends_with("notes.log: more lines can't be read either\n")
  })
}

test "a mistyped contact that follows an end mark is warned of, on the mark's line" with scenarios {
  ann = """
    QSO: 14025 CW 2027-01-09 1200 W1AW 599 CT K1AB 599 MA
    END-OF-LOG:QSO: 14025 CW 2027-01-09 1201 W1AW 599 CT KCD 599 NY
    QSO: 14025 CW 2027-01-09 1202 W1AW 599 CT K3EF 599 PA

    """
  board = """
    Score: 4 (2 contacts x 2 regions)
    Bands: 20m 2
    Regions: MA PA

    Log      Credited  Duplicates  Struck
    ann.log         2           0       0

    Warnings:
      ann.log: line 2 isn't counted: a call has letters and digits, and may have slashes
    """
  expect_count(none, ann, none, board)
}

test "a contact that follows an end mark counts, and a struck one has to be readable too"
    with scenarios {
  ann = """
    QSO: 14025 CW 2027-01-09 1200 W1AW 599 CT K1AB 599 MA
    END-OF-LOG:X-QSO: 14025 CW 2027-01-09 1261 W1AW 599 CT K2CD 599 NY

    """
  bob = """
    QSO: 14025 CW 2027-01-09 1202 W1AW 599 CT K3EF 599 PA
    END-OF-LOG:QSO:  7025 CW 2027-01-09 1203 W1AW 599 CT K4GH 599 GA

    """
  board = """
    Score: 9 (3 contacts x 3 regions)
    Bands: 40m 1, 20m 2
    Regions: GA MA PA

    Log      Credited  Duplicates  Struck
    ann.log         1           0       0
    bob.log         2           0       0

    Warnings:
      ann.log: line 2 isn't counted: the date and time should look like 2027-01-09 1405
    """
  expect_count(none, ann, bob, board)
}

test "a contact that follows an end mark may be in lower case, and the later lines keep their numbers"
    with scenarios {
  ann = "QSO: 14025 CW 2027-01-09 1200 W1AW 599 CT K1AB 599 MA\r\n"
    + "end-of-log:qso: 14025 CW\r\n"
    + "QSO: 14025 CW 2027-01-09 1202 W1AW 599 CT K3EF 599 PA\r\n"
    + "QSO: oops\r\n"
  board = """
    Score: 4 (2 contacts x 2 regions)
    Bands: 20m 2
    Regions: MA PA

    Log      Credited  Duplicates  Struck
    ann.log         2           0       0

    Warnings:
      ann.log: line 2 isn't counted: it needs a call and an exchange of the same length for each side
      ann.log: line 4 isn't counted: it needs a call and an exchange of the same length for each side
    """
  expect_count(none, ann, none, board)
}

test "a mistyped contact that's joined to a header is warned of" with scenarios {
  ann = """
    QSO: 14025 CW 2027-01-09 1200 W1AW 599 CT K1AB 599 MA
    SOAPBOX: funQSO: 14025 CW 2027-01-09 1201 W1AW 599 CT KCD 599 NY
    X-NOTE: new rigqso:  1402 cw 2027-01-09 1202 w1aw 599 ct k3ef 599 pa
    QSO:  7025 CW 2027-01-09 1203 W1AW 599 CT K4GH 599 GA

    """
  board = """
    Score: 4 (2 contacts x 2 regions)
    Bands: 40m 1, 20m 1
    Regions: GA MA

    Log      Credited  Duplicates  Struck
    ann.log         2           0       0

    Warnings:
      ann.log: line 2 isn't counted: a contact has been joined to a header. Put a line break before it
      ann.log: line 3 isn't counted: a contact has been joined to a header. Put a line break before it
    """
  expect_count(none, ann, none, board)
}

test "a header's talk of a contact isn't warned of, and nor is a comment" with scenarios {
  ann = """
    SOAPBOX: Best QSO: K1AB on 20m with only five watts at dawn
    QSO: 14025 CW 2027-01-09 1200 W1AW 599 CT K1AB 599 MA
    # QSO: 14025 CW 2027-01-09 1201 W1AW 599 CT KCD 599 NY
    QSO: 14025 CW 2027-01-09 1202 W1AW 599 CT K3EF 599 PA
    END-OF-LOG: 73

    """
  board = """
    Score: 4 (2 contacts x 2 regions)
    Bands: 20m 2
    Regions: MA PA

    Log      Credited  Duplicates  Struck
    ann.log         2           0       0
    """
  expect_count(none, ann, none, board)
}

test "a header needs eight words after its QSO: to have a contact joined to it" with scenarios {
  ann = """
    SOAPBOX: QSO: 14025 CW 2027-01-09 1201 W1AW CT KCD
    SOAPBOX: QSO: 14025 CW 2027-01-09 1201 W1AW CT KCD NY
    QSO: 14025 CW 2027-01-09 1200 W1AW 599 CT K1AB 599 MA

    """
  board = """
    Score: 1 (1 contact x 1 region)
    Bands: 20m 1
    Regions: MA

    Log      Credited  Duplicates  Struck
    ann.log         1           0       0

    Warnings:
      ann.log: line 2 isn't counted: a contact has been joined to a header. Put a line break before it
    """
  expect_count(none, ann, none, board)
}
