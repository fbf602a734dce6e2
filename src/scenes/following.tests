// How the watcher notices changes, and what it publishes and prints for them.
import io
import json
import server/scenarios { main_host, read_file, remove_file, run_command, wait, write_file }
import ../samples { file }
import ./machine { board, kill, score, start_watching, with_logs }

test "a strike is published, with the credit that it passes on and what's needed again"
    with scenarios {
  with_logs(() => {
    process = start_watching()
    expect board() == run_command("count logs").stdout

    write_file("logs/ann.log", file(["X 1200 20 K1A MA", "1204 40 K3A PA"]))
    wait(10s)
    expect score() == 6
    expect board().ends_with("Needed again:\n  K2A on 20m (NY), was in ann.log\n  region NY\n")
    expect read_file("out/worked.txt") == """
      Call  Band  Region  Time             Log
      K1A   40m   MA      2027-01-09 1203  bob.log
      K1A   20m   MA      2027-01-09 1201  bob.log
      K3A   40m   PA      2027-01-09 1204  ann.log

      """
    published = json.parse(read_file("out/score.json") else "")
    expect published.at("score").int() == 6
    expect published.at("needed_again").item(0).at("call").text() == "K2A"
    expect process.stdout().replace("2027-01-09 ", "") == """
      ann.log: new log with 3 contacts, score 0 -> 9 (+9)
        new region MA
        new region NY
        new region PA
      bob.log: new log with 2 contacts, score 9 -> 12 (+3)
      ann.log: edited, score 12 -> 6 (-6)
        struck out K1A on 20m (MA, 1200)
        removed K2A on 20m (NY, 1202)
        credit for K1A on 20m passes from ann.log (1200) to bob.log (1201)
        NEEDED AGAIN: K2A on 20m
        NEEDED AGAIN: region NY

      """
  })
}

test "a correction is printed even if the score stays, and a new header isn't" with scenarios {
  with_logs(() => {
    process = start_watching()
    already_printed = process.stdout().size
    for header in ["", "NAME: Bob\nEND-OF-LOG:\n"] {
      write_file("logs/bob.log", file(["1201 20 K1A MA", "1206 40 K1A MA"]) + header)
      wait(2s)
    }

    expect process.stdout()[already_printed..].replace("2027-01-09 ", "").lines() == [
      "bob.log: edited, score 12 -> 12 (+0)",
      "  corrected K1A on 40m (MA, 1203) to K1A on 40m (MA, 1206)",
    ]
  })
}

test "the board is still published when nobody reads what's printed" with scenarios {
  with_logs(() => {
    process = start_watching()
    process.close_output()
    for name in ["cy", "di"] {
      write_file("logs/{name}.log", file(["1205 20 K4{name} MA"]))
      wait(1s)
    }

    expect score() == 18 and process.stderr().count("can't print") == 1
  })
}

test "an append is published at once, and an edit when it has settled, with no poll"
    with scenarios {
  with_logs(() => {
    _ = start_watching("--poll 1h")
    write_file("logs/cy.log", file(["1205 20 K4A GA"]))
    wait(100ms)
    expect score() == 20
    write_file("logs/cy.log", file(["1205 20 K4A MA"]))
    wait(900ms)
    expect score() == 20
    wait(200ms)
    expect score() == 15
  })
}

test "without inotify, polling finds the changes" with scenarios {
  with_logs(() => {
    main_host().edit_disk(disk => disk.max_watches = 0)
    process = start_watching()
    write_file("logs/cy.log", file(["1205 20 K4A GA"]))
    wait(1m)
    expect score() == 20 and process.stderr().count("only polling") == 1
  })
}

test "a folder of logs that's moved away is noticed with no poll" with scenarios {
  with_logs(() => {
    _ = start_watching("--poll 1h")
    main_host().run_function(() => io.rename("logs", "elsewhere"))
    wait(2s)
    expect score() == 12 and board().contains("ann.log: its folder can't be read")
  })
}

test "a file that's never been read is forgotten when it goes" with scenarios {
  with_logs(() => {
    write_file("logs/cy.log/file", "")
    _ = start_watching()
    wait(10s)
    expect board().contains("cy.log: it can't be read")
    main_host().run_function(() => io.remove_tree("logs/cy.log"))
    wait(10s)
    expect board() == run_command("count logs").stdout
  })
}

test "a file with no contacts is forgotten when it goes, even between runs" with scenarios {
  with_logs(() => {
    write_file("logs/debug.log", each("", "starting up\n", "QSO: 14", "END-OF-LOG:\n"))
    first = start_watching()
    expect board().contains("debug.log")

    is_restarted = each(false, true)
    if is_restarted { kill(first) }

    remove_file("logs/debug.log")
    if is_restarted { _ = start_watching() }
    wait(10s)
    expect board() == run_command("count logs").stdout
  })
}
