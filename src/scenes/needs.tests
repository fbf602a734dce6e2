// What's needed again across edits and restarts, mostly against the plain model.
import server/scenarios { HostProcess, power_loss, read_file, remove_file, wait, write_file }
import ../samples { Few, Model, Sample, SampleRules, file, file_of_samples, needs_printed }
import ./machine {
  kill, needs_in_json, needs_in_text, on_machine, published, score, start_watching,
}

test "a duplicate's region is only needed again if it was published before the earlier contact came"
    with scenarios {
  on_machine(() => {
    later = each("logs/ann.log", "logs/zed.log")
    (has_run_before, was_published) = each((false, false), (true, false), (true, true))
    if has_run_before {
      write_file(later, if was_published { file(["1205 20 K1AB NY"]) } else { "" })
      write_file("logs/bob.log", "")
      _ = start_watching()
      power_loss()
    }

    write_file(later, file(["1205 20 K1AB NY"]))
    write_file("logs/bob.log", file(["1200 20 K1AB MA"]))
    process = start_watching()
    expect score() == 1 and needs_in_text() == if was_published { ["region NY"] } else { [] }
    expect process.stdout().count("NEEDED AGAIN") == if was_published { 1 } else { 0 }
  })
}

type Samples = List<Sample> where it.size <= 4

type Step =
  | append(operator: Few, Sample)
  | rewrite(operator: Few, Samples)
  | die_rewriting(operator: Few, written: u8)
  | remove(operator: Few)
  | lose_power
  | restart(rules: SampleRules?, appended_meanwhile: Appends)

type Appends = List<(Few, Sample)> where it.size <= 4
type Steps = List<Step> where it.size <= 8

fn start_under(rules: SampleRules?) -> HostProcess {
  write_file("rules.txt", (rules else return start_watching()).file())
  start_watching("--rules rules.txt")
}

// Adds these contacts to the model's logs, and to the files.
fn append(edit model: Model, appends: [(Few, Sample)]) {
  for (operator, sample) in appends {
    model.logs[operator].push(sample)
    write_file("logs/{operator}.log", file_of_samples(model.logs[operator]))
  }
}

fn expect_board_of(model: Model) {
  shown = published()
  expect score() == model.score() and shown.score == model.score()
  expect needs_in_text() == model.needs() and needs_in_json() == model.needs()
  expect shown.missing_regions == model.missing_regions()
  for operator, samples in model.logs {
    name = "{operator}.log"
    listed = shown.logs.first_where(row => row.log == name)
    if listed is some(row) {
      expect row.excluded == samples.count(sample => model.rules.excludes(sample))
      expect row.credited + row.duplicates + row.struck + row.excluded == samples.size
    }

    // A log that's gone is listed, and warned of, just if it has left contacts behind.
    is_gone = read_file("logs/{name}") is none
    is_listed = listed is not none
    expect is_listed == (not is_gone or not samples.is_empty())
    if is_gone {
      expect shown.warnings.any(warning => warning.log == name) == is_listed
    }
  }
}

test "what's published and printed matches a plain model" (first_rules: SampleRules?, steps: Steps)
    with scenarios {
  on_machine(() => {
    write_file("logs/notes.txt", "")
    var given = first_rules, process = start_under(given), model = Model()
    for step in steps {
      var already_printed = process.stdout().size
      match step {
        :append(operator, sample) => append(edit model, [(operator, sample)])
        :rewrite(operator, samples) => {
          model.logs[operator] = samples
          write_file("logs/{operator}.log", file_of_samples(samples) + "END-OF-LOG:\n")
        }
        :die_rewriting(operator, written) => {
          whole = file_of_samples(model.logs[operator])
          write_file("logs/{operator}.log", whole.first_bytes(written))
        }
        :remove(operator) => if read_file("logs/{operator}.log") is not none {
          remove_file("logs/{operator}.log")
        }
        :lose_power => {
          power_loss()
          (process, already_printed) = (start_under(given), 0)
        }
        :restart(other_rules, appended_meanwhile) => {
          kill(process)
          append(edit model, appended_meanwhile)
          given = other_rules
          (process, already_printed) = (start_under(given), 0)
        }
      }

      wait(2s)
      model.rules = given else SampleRules {}
      lost = model.accept().keys().sorted()
      expect_board_of(model)

      printed = needs_printed(process.stdout()[already_printed..])
      match step {
        // What a change of rules loses is only on the board.
        :restart(_, []) => expect printed.is_empty()
        :restart(_, _) => expect printed.all(need => lost.has(need))
        else => expect printed == lost
      }
    }
  })
}

test "what's appended while the watcher is stopped only makes needs of what counted before" (
  contest: SampleRules,
  earlier: Appends,
  meanwhile: Appends,
) with scenarios {
  on_machine(() => {
    write_file("logs/notes.txt", "")
    var model = Model()
    model.rules = contest
    for appends in [earlier, meanwhile] {
      append(edit model, appends)
      process = start_under(contest)
      lost = model.accept()
      expect needs_in_text() == lost.keys().sorted()
      expect Set.of(needs_printed(process.stdout())) == lost
      power_loss()
    }
  })
}
