// Which calls are one station under a contest's suffixes.
import server/scenarios
import ./machine { expect_count }

test "a station has one credit on a band however it signs, if its suffix is listed" with scenarios {
  ann = """
    START-OF-LOG: 3.0
    QSO: 14025 CW 2027-01-09 1200 W1AW 599 CT K1AB 599 MA
    QSO:  7025 CW 2027-01-09 1205 W1AW 599 CT K2CD 599 NY

    """
  bob = """
    START-OF-LOG: 3.0
    QSO: 14030 CW 2027-01-09 1201 W1AW 599 CT K1AB/P 599 MA
    QSO:  7030 CW 2027-01-09 1206 W1AW 599 CT K1AB/P 599 MA

    """
  listed = """
    Score: 6 (3 contacts x 2 regions)
    Bands: 40m 2, 20m 1
    Regions: MA NY

    Log      Credited  Duplicates  Struck  Excluded
    ann.log         2           0       0         0
    bob.log         1           1       0         0
    """
  unlisted = """
    Score: 8 (4 contacts x 2 regions)
    Bands: 40m 2, 20m 2
    Regions: MA NY

    Log      Credited  Duplicates  Struck  Excluded
    ann.log         2           0       0         0
    bob.log         2           0       0         0
    """
  (rules, board) = each(("suffixes P M QRP\n", listed), ("suffixes M QRP\n", unlisted))
  expect_count(rules, ann, bob, board)
}

test "the earliest contact brings its region, however it signed, and a tie goes by the log's name"
    with scenarios {
  ann = """
    START-OF-LOG: 3.0
    QSO: 14025 CW 2027-01-09 1202 W1AW 599 CT K1AB 599 MA
    QSO: 14025 CW 2027-01-09 1210 W1AW 599 CT K2CD/QRP 599 NY

    """
  bob = """
    START-OF-LOG: 3.0
    QSO: 14030 CW 2027-01-09 1201 W1AW 599 CT K1AB/M 599 CT
    QSO: 14030 CW 2027-01-09 1210 W1AW 599 CT K2CD 599 PA

    """
  board = """
    Score: 4 (2 contacts x 2 regions)
    Bands: 20m 2
    Regions: CT NY
    Missing: MA PA

    Log      Credited  Duplicates  Struck  Excluded
    ann.log         1           1       0         0
    bob.log         1           1       0         0
    """
  expect_count("regions CT MA NY PA\nsuffixes P M QRP\n", ann, bob, board)
}

test "only listed endings come off, from the right" with scenarios {
  ann = """
    START-OF-LOG: 3.0
    QSO: 14025 CW 2027-01-09 1200 W1AW 599 CT K1AB/M/QRP 599 MA
    QSO: 14025 CW 2027-01-09 1201 W1AW 599 CT k1ab/p 599 MA
    QSO: 14025 CW 2027-01-09 1202 W1AW 599 CT K1AB 599 MA
    QSO: 14025 CW 2027-01-09 1203 W1AW 599 CT K1AB/MM 599 MA
    QSO: 14025 CW 2027-01-09 1204 W1AW 599 CT K1AB/P/7 599 MA
    QSO: 14025 CW 2027-01-09 1205 W1AW 599 CT M/K1AB 599 MA
    QSO: 14025 CW 2027-01-09 1206 W1AW 599 CT M/K1AB/P 599 MA

    """
  board = """
    Score: 4 (4 contacts x 1 region)
    Bands: 20m 4
    Regions: MA

    Log      Credited  Duplicates  Struck  Excluded
    ann.log         4           3       0         0
    """
  expect_count("Suffixes p m QRP P\r\n", ann, none, board)
}

test "a short call keeps a letter and a digit" with scenarios {
  ann = """
    START-OF-LOG: 3.0
    QSO: 14025 CW 2027-01-09 1200 W1AW 599 CT K/7 599 WA
    QSO: 14025 CW 2027-01-09 1201 W1AW 599 CT K/8 599 WA
    QSO: 14025 CW 2027-01-09 1202 W1AW 599 CT K/7/P 599 WA
    QSO: 14025 CW 2027-01-09 1203 W1AW 599 CT K1AB/7 599 WA
    QSO: 14025 CW 2027-01-09 1204 W1AW 599 CT K1AB/P/8 599 WA

    """
  board = """
    Score: 3 (3 contacts x 1 region)
    Bands: 20m 3
    Regions: WA

    Log      Credited  Duplicates  Struck  Excluded
    ann.log         3           2       0         0
    """
  expect_count("suffixes 7 8 P\n", ann, none, board)
}

test "a station's credit passes over struck and excluded contacts, which keep their logged calls"
    with scenarios {
  ann = """
    START-OF-LOG: 3.0
    QSO: 14025 CW 2027-01-09 1159 W1AW 599 CT K1AB/P 599 MA
    X-QSO: 14025 CW 2027-01-09 1200 W1AW 599 CT K1AB 599 MA
    QSO: 14025 CW 2027-01-09 1203 W1AW 599 CT K1AB/QRP 599 MA

    """
  bob = """
    START-OF-LOG: 3.0
    QSO: 14030 CW 2027-01-09 1202 W1AW 599 CT K1AB/M 599 MA
    QSO:  7030 CW 2027-01-09 1204 W1AW 599 CT K1AB 599 MA

    """
  board = """
    Score: 4 (2 contacts x 2 regions)
    Bands: 40m 1, 20m 1
    Regions: MA/20m MA/40m

    Log      Credited  Duplicates  Struck  Excluded
    ann.log         0           1       1         1
    bob.log         2           0       0         0

    Warnings:
      ann.log: K1AB/P on 20m (MA, 2027-01-09 1159) is excluded: it's outside the contest's hours
    """
  expect_count(
    "from 2027-01-09 1200\nbands 40m 20m\nmultiply per-band\nsuffixes P M QRP\n",
    ann,
    bob,
    board,
  )
}
