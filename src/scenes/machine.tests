// The tests in this folder run the real main on a simulated machine. These are their helpers.
import file_details
import json
import server/scenarios {
  CommandResult, HostProcess, main_host, read_file, run_command, start_command, wait, write_file,
}
import ../board { Board }
import ../main
import ../samples { file, needs_on }

// The machine starts with no files.
pub fn on_machine(scene: fn()) { scenarios.run(main.main, autostart: false, scene) }

// The machine starts with a folder of two logs, which share K1A on 20m and score 12.
pub fn with_logs(scene: fn()) {
  on_machine(() => {
    write_file("logs/ann.log", file(["1200 20 K1A MA", "1202 20 K2A NY", "1204 40 K3A PA"]))
    write_file("logs/bob.log", file(["1201 20 K1A MA", "1203 40 K1A MA"]))
    scene()
  })
}

// Runs count with these rules, on a machine that has just these logs.
pub fn expect_count(rules: Str?, ann: Str, bob: Str?, expected: Str) {
  on_machine(() => {
    write_file("logs/ann.log", ann)
    if bob is some(text) { write_file("logs/bob.log", text) }
    if rules is some(text) { write_file("rules.txt", text) }
    command = if rules is none { "count logs" } else { "count logs --rules rules.txt" }
    expect run_command(command) == CommandResult { stdout: "{expected}\n" }
  })
}

pub fn start_watching(options: Str = "") -> HostProcess {
  process = start_command("watch logs out {options}".trim())
  wait(100ms)
  process
}

pub fn kill(watcher: HostProcess) {
  watcher.signal(:kill)
  _ = watcher.wait_for_exit(1m)
}

// Linux then won't tell the watcher whether that log is open.
pub fn give_to_another_user(log: Path) {
  main_host().run_function(() => file_details.chown(log, 1001, none))
  main_host().edit_disk(disk => disk.user = 1002)
}

pub fn board() -> Text { read_file("out/score.txt") else "" }
pub fn score() -> Int? { try board().words().get(1)?.to_int() }
pub fn published() -> Board { json.decode<Board>(read_file("out/score.json") else "") }

// These two give needs such as "K1A on 20m" and "region NY", sorted.
pub fn needs_in_text() -> List<Text> {
  section = board().cut_text("\nNeeded again:\n").1 else ""
  section.cut_text("\n\n").0.lines().map(line => copy line.trim().cut_text(" (").0).sorted()
}

pub fn needs_in_json() -> List<Text> { needs_on(published()).sorted() }
