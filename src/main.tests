// These tests run the real main on a simulated machine.
import server/scenarios { CommandResult, run_command, write_file }
import ./samples { file }

// The machine starts with a folder of two logs, which share K1A on 20m.
fn with_logs(scene: fn()) {
  scenarios.run(main, autostart: false, () => {
    write_file("logs/ann.log", file(["1200 20 K1A MA", "1202 20 K2A NY", "1204 40 K3A PA"]))
    write_file("logs/bob.log", file(["1201 20 K1A MA", "1203 40 K1A MA"]))
    scene()
  })
}

test "count prints the board" with scenarios {
  with_logs(() => {
    write_file("logs/cy.cbr", file(["X 1200 20 K9A IL", "oops"]) + "QSO: 14")
    write_file("logs/ann.log~", file(["1200 20 K8A OH"]))
    board = """
      Score: 12 (4 contacts x 3 regions)
      Bands: 40m 2, 20m 2
      Regions: MA NY PA

      Log      Credited  Duplicates  Struck
      ann.log         3           0       0
      bob.log         1           1       0
      cy.cbr          0           0       1

      Warnings:
        cy.cbr: line 2 isn't counted: it doesn't begin with QSO:, X-QSO: or a Cabrillo header
        cy.cbr: the last line isn't counted until it has a line break

      """
    expect run_command("count logs") == CommandResult { stdout: board }
  })
}

test "a file's name can't add a line to the board" with scenarios {
  with_logs(() => {
    write_file("logs/x\nScore: 9.log", "oops\n")
    expect run_command("count logs").stdout.lines().count(line => line.starts_with("Score")) == 1
  })
}

test "count fails if it can't read everything, and so does a wrong command line" with scenarios {
  with_logs(() => {
    expect run_command("count nowhere")
      == CommandResult { exit_code: 1, stderr: "clubscore: \"nowhere\": no such file or folder\n" }
    write_file("logs/folder.log/file", "")
    expect run_command("count logs").exit_code == 1
    expect run_command("count").exit_code == 2
  })
}
