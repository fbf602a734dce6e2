// The output folder: its lock, links in it, a full disk, and the states that are saved there.
import codec
import file_details
import io
import system
import server/scenarios {
  CommandResult, main_host, power_loss, read_file, remove_file, run_command, set_disk_fault,
  start_command, wait, write_file,
}
import ../samples { file }
import ./machine { board, kill, needs_in_json, needs_in_text, score, start_watching, with_logs }

test "a second watcher is refused, and so is a damaged state, which is left alone" with scenarios {
  with_logs(() => {
    first = start_watching()
    in_use = "clubscore: another clubscore is publishing in that folder\n"
    expect run_command("watch logs out") == CommandResult { exit_code: 1, stderr: in_use }

    first.signal(:term)
    _ = first.wait_for_exit(1s)
    write_file("out/accepted.state", "junk")
    refused = run_command("watch logs out")
    expect refused.exit_code == 1 and refused.stderr.contains("accepted.state is damaged")
    expect refused.stdout == "" and read_file("out/accepted.state") == "junk"
  })
}

test "the board catches up once a full disk has room" with scenarios {
  with_logs(() => {
    process = start_watching()
    write_file("logs/cy.log", file(["1205 20 K4A GA"]))
    set_disk_fault(:full)
    wait(1m)
    expect score() == 12 and not process.stdout().contains("cy.log")
    set_disk_fault(:ok)
    wait(10s)
    expect score() == 20 and process.stdout().count("cy.log: new log") == 1
    expect process.stderr().lines().size == 2 and process.stderr().ends_with("working again\n")
  })
}

test "the accepted logs are saved again if the output folder is removed" with scenarios {
  with_logs(() => {
    _ = start_watching()
    main_host().run_function(() => io.remove_tree("out"))
    wait(10s)
    power_loss()
    write_file("logs/ann.log", "")
    _ = start_watching()
    expect score() == 12
  })
}

test "the logs are left alone, even if the board is published among them" with scenarios {
  with_logs(() => {
    ann = file(["X 1200 20 K1A MA", "oops", "1202 20 K2A NY"]) + "QSO: 14"
    write_file("logs/ann.log", ann)
    bob = read_file("logs/bob.log")
    _ = start_command("watch logs logs")
    wait(1m)
    expect read_file("logs/score.txt") == run_command("count logs").stdout
    expect read_file("logs/ann.log") == ann and read_file("logs/bob.log") == bob
  })
}

fn link(at: Path, to: Path) {
  main_host().run_function(() => file_details.make_symlink(to, at))
}

test "a link with a published name is never written through, and is named until it's removed"
    with scenarios {
  with_logs(() => {
    (out, to_logs) = each(("logs", ""), (".", "logs/"), ("out", "../logs/"))
    name = each("score.txt", "score.json", "worked.txt", "accepted.state")
    target = each("ann.log", "new.log")
    at = system.any_path("{out}/{name}")

    // The state is read at the start, so a link to a log by then is refused as a damaged state.
    is_there_first = name != "accepted.state" and each(false, true)
    main_host().run_function(() => io.make_folders("out"))
    if is_there_first { link(at, system.any_path("{to_logs}{target}")) }
    was = read_file("logs/{target}")
    process = start_command("watch logs {out}")
    wait(1s)
    if not is_there_first {
      main_host().run_function(() => io.remove(at))
      link(at, system.any_path("{to_logs}{target}"))
    }

    write_file("logs/cy.log", file(["1205 20 K4A GA"]))
    wait(20s)
    expect read_file("logs/{target}") == was and not process.stdout().contains("cy.log")
    expect process.stderr().lines() is [line]
      and line.contains("can't publish")
      and line.contains(name)

    main_host().run_function(() => io.remove(at))
    wait(10s)
    published = main_host().run_function(() => io.read_text(system.any_path("{out}/score.txt")))
    expect published == run_command("count logs").stdout
    expect process.stdout().count("cy.log: new log") == 1
    expect process.stderr().ends_with("working again\n")
  })
}

test "the output folder itself may be a link" with scenarios {
  with_logs(() => {
    main_host().run_function(() => io.make_folders("real"))
    link("out", "real")
    process = start_watching()
    expect read_file("real/score.txt") == run_command("count logs").stdout
    expect process.stderr() == ""
  })
}

test "whatever fails under the wrong rules, the right ones bring back the same board"
    with scenarios {
  with_logs(() => {
    write_file("right.txt", "bands 40m 20m\nmultiply per-band")
    write_file("wrong.txt", "bands 40m\nregions MA")
    _ = start_watching("--rules right.txt")
    write_file("logs/ann.log", file(["1200 20 K1A MA", "1204 40 K3A PA"]))
    wait(10s)
    right = board()
    expect needs_in_text() == ["K2A on 20m", "region NY/20m"]

    power_loss()
    wrong = start_command("watch logs out --rules wrong.txt")
    simulate(() => wait(500ms))
    kill(wrong)
    power_loss()
    remove_file("out/score.txt")
    _ = start_watching("--rules right.txt")
    expect board() == right
  })
}

// Saved before unreadable lines had their text and place: K1A, a bad line and K3A, with K2A needed.
const first_layout =
  "83f63be84d84776282d32d5837c0d67b434b324183006e45dd20fa47616e6e2e6c6f6701840a0ce437d8c667fd"
    + "0082d32d5837c0d67b434b32411e00de01d7a16406424e5961424e596247616e6e2e6c6f6785ee402c76397947"
    + "ccd3ea00a2040a0ce437d8c667fd0082d32d5837c0d67b434b31411e00d0dacfa16406424d410082d32d5837c0"
    + "d67b434b33411e00ec28dea16406425041a102373a766bc0ff1d020000"

test "a state that an earlier version saved is still read" with scenarios {
  with_logs(() => {
    remove_file("logs/bob.log")
    write_file("logs/ann.log", "")
    write_file("out/accepted.state", codec.from_hex(first_layout) else panic("it's hex"))
    _ = start_watching()
    expect score() == 4 and board().contains("K2A on 20m (NY), was in ann.log\n  region NY\n")
    expect board().contains("ann.log: line 2 isn't counted")
  })
}

test "an earlier version's state is counted afresh under new rules, and its edit stays held"
    with scenarios {
  with_logs(() => {
    remove_file("logs/bob.log")
    write_file("logs/ann.log", "")
    write_file("out/accepted.state", codec.from_hex(first_layout) else panic("it's hex"))
    write_file(
      "rules.txt",
      "from 2027-01-09 1200\nto 2027-01-09 2359\nbands 40m 20m\nregions CT MA NY\n",
    )
    _ = start_watching("--rules rules.txt")
    wait(10s)
    expect score() == 1 and needs_in_text() == ["K2A on 20m", "K3A on 20m", "region NY"]
    expect board().contains("ann.log: its latest version is held")

    power_loss()
    _ = start_watching()
    expect score() == 4 and needs_in_text() == ["K2A on 20m", "region NY"]
  })
}

// Saved before there were suffixes, under `regions MA NY`: K1A/P counts, and K2A/P is struck out.
const layout_before_suffixes =
  "842f27f63be84d8477867701610ab815e146d355036f62424d41424e59e0e000e0016282d32d5837c0d67b454b"
    + "32412f5083006e45dd20fa47616e6e2e6c6f6701840a0ce437d8c667fd0082d32d5837c0d67b454b32412f501e"
    + "00576ed3a16406424d41606247616e6e2e6c6f6785ee402c76397947ccd3ea00a2040a0ce437d8c667fd0082d3"
    + "2d5837c0d67b454b31412f501e00d0dacfa16406424d410182d32d5837c0d67b454b32412f501e00576ed3a164"
    + "06424d41600000"

test "an earlier version's credits and needs are published by their short calls" with scenarios {
  with_logs(() => {
    remove_file("logs/bob.log")
    write_file("logs/ann.log", file(["1200 20 K1A/P MA", "X 1201 20 K2A/P MA"]))
    write_file("out/accepted.state", codec.from_hex(layout_before_suffixes) else panic("it's hex"))
    write_file("rules.txt", "suffixes P")
    _ = start_watching("--rules rules.txt")
    expect score() == 1 and board().ends_with("Needed again:\n  K2A on 20m (MA), was in ann.log\n")
    expect needs_in_json() == ["K2A on 20m"]
    expect read_file("out/worked.txt") == """
      Call  Band  Region  Time             Log
      K1A   20m   MA      2027-01-09 1200  ann.log

      """
  })
}
