// Edits that are held: rewrites that die, logs that are open, and what releases them.
import io
import tasks
import server/scenarios {
  main_host, power_loss, read_file, remove_file, run_command, wait, write_file,
}
import ../samples { file }
import ./machine { board, give_to_another_user, kill, on_machine, score, start_watching, with_logs }

test "a log that's emptied, cut short or removed keeps its contacts, with one warning"
    with scenarios {
  with_logs(() => {
    process = start_watching()
    whole = read_file("logs/ann.log") else ""
    if each(none, 0, 70, whole.size / 3) is some(size) {
      write_file("logs/ann.log", whole.bytes[..size])
    } else {
      remove_file("logs/ann.log")
    }

    wait(5m)
    expect score() == 12 and board().contains("Warnings:\n  ann.log: ")
    expect process.stdout().count("warning: ann.log") == 1

    write_file("logs/ann.log", whole)
    wait(10s)
    expect board() == run_command("count logs").stdout
  })
}

const four_contacts: List<Str> = [
  "1200 20 K1AB MA", "1201 20 K2CD NY", "1202 20 K3EF PA", "1203 20 K4GH GA",
]

test "a rewrite that dies inside X-QSO: is still held after the next contact, until it's confirmed"
    with scenarios {
  on_machine(() => {
    write_file("logs/ann.log", file(four_contacts))
    _ = start_watching()
    left = file(four_contacts[..1]) + each("X", "X-", "X-Q")
    logged = left + file([each("1203 20 K5IJ TX", "1230 40 K4GH GA")])
    for contents in [left, logged] {
      write_file("logs/ann.log", contents)
      wait(10s)
      expect score() == 16 and board().contains("ann.log: its latest version is held")
    }

    // After an X or an X-Q, the line can't be read, and has to be mended first.
    write_file("logs/ann.log", logged + "END-OF-LOG:\n")
    wait(10s)
    expect score() == if left.ends_with("X-") { 1 } else { 16 }
  })
}

test "a typo in a contact that follows an end mark is held, with a warning" with scenarios {
  on_machine(() => {
    ann = file(four_contacts[..1]) + "END-OF-LOG:" + file(four_contacts[1..3])
    write_file("logs/ann.log", ann)
    _ = start_watching()
    write_file("logs/ann.log", ann.replace("K2CD", "KCD"))
    wait(10s)
    expect score() == 9 and board().contains("a new line can't be read")
  })
}

test "a restart in the middle of a rewrite keeps the contacts, and what's needed" with scenarios {
  with_logs(() => {
    _ = start_watching()
    write_file("logs/ann.log", file(["1200 20 K1A MA", "1204 40 K3A PA"]))
    wait(10s)
    power_loss()

    write_file("logs/ann.log", "")
    remove_file("logs/bob.log")
    process = start_watching()
    wait(1m)
    expect score() == 6 and board().contains("K2A on 20m (NY), was in ann.log")
    expect process.stdout().lines().map(line => line.first_bytes(16))
      == ["warning: ann.log", "warning: bob.log"]
  })
}

test "whatever fails, a published contact survives a restart in mid-rewrite" with scenarios {
  with_logs(() => {
    first = start_watching("--poll 1s")
    write_file("logs/bob.log", file(["1201 20 K1A MA", "1203 40 K1A MA", "1205 20 K4A GA"]))
    simulate(() => wait(1500ms))
    kill(first)
    published = score()

    write_file("logs/bob.log", "")
    _ = start_watching()
    wait(10s)
    expect board().contains("bob.log: its latest version is held")
    expect score() == 20 or score() == 12 and published == 12
  })
}

test "another user's log is held while it's open, though the system won't say so" with scenarios {
  with_logs(() => {
    give_to_another_user("logs/ann.log")
    _ = start_watching()
    main_host().run_function(() => {
      expect io.is_open_for_writing("logs/ann.log") is none
      log = io.open_to_write("logs/ann.log")
      log.write_at(0, file(["1200 20 K1A MA", "1201 20 K9A MA"]))
      _ = tasks.sleep(1m)
      expect io.read_text("out/score.txt").starts_with("Score: 12 ")
      log.close()
    })

    wait(2s)
    expect score() == 8
  })
}

type FileUse = open | correct | close
type FileUses = List<FileUse> where it.size <= 8

test "a log is only said to be open if that's known, and otherwise the warning says what to do" (
  steps: FileUses,
  is_another_users: Bool,
) with scenarios {
  with_logs(() => {
    if is_another_users { give_to_another_user("logs/ann.log") }
    _ = start_watching()
    var writers = List<io.File>(), is_held = false, region = "MA"
    for n, use in [FileUse.open, FileUse.open] + steps {
      match use {
        :open => writers.push(main_host().run_function(() => io.open_to_write("logs/ann.log")))
        :correct => if writers.last() is some(log) {
          (is_held, region) = (true, "R{n}")
          main_host().run_function(() => log.write_at(0, file(["1200 20 K1A {region}"])))
        }
        :close => if not writers.is_empty() {
          main_host().run_function(() => if writers.pop() is some(log) { log.close() })
          if is_another_users or writers.is_empty() { is_held = false }
        }
      }

      wait(3s)
      worked = read_file("out/worked.txt") else ""
      expect worked.contains("K1A   20m   {region}") == not is_held
      expect board().contains("a program still has it open") == (is_held and not is_another_users)
      expect board().contains("may still have it open for writing. If none does")
        == (is_held and is_another_users)
    }
  })
}

// This pins a limit that README.md gives.
test "another user's open log passes for closed after a restart, or if another writer closes it"
    with scenarios {
  with_logs(() => {
    give_to_another_user("logs/ann.log")
    first = start_watching()
    log = main_host().run_function(() => io.open_to_write("logs/ann.log"))
    main_host().run_function(() => log.write_at(0, file(["1200 20 K1A MA", "1201 20 K9A MA"])))
    wait(1m)
    expect score() == 12

    if each(true, false) {
      kill(first)
      _ = start_watching()
    } else {
      main_host().run_function(() => io.open_to_write("logs/ann.log").close())
    }

    wait(1m)
    expect score() == 8
    expect main_host().run_function(() => log.size()) > 0  // It's been open all along.
  })
}
