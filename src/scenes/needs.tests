// What's needed again across edits and restarts, mostly against the plain model.
import server/scenarios { HostProcess, power_loss, read_file, remove_file, wait, write_file }
import ../samples { Few, Sample, SampleRules, file, file_of_samples, model_count, model_score }
import ./machine {
  kill, needs_in_json, needs_in_text, needs_printed, on_machine, published, score, start_watching,
}

test "a duplicate's region is only needed again if it was published before the earlier contact came"
    with scenarios {
  on_machine(() => {
    later = each("logs/ann.log", "logs/zed.log")
    (has_run_before, was_published) = each((false, false), (true, false), (true, true))
    if has_run_before {
      write_file(later, if was_published { file(["1205 20 K1AB NY"]) } else { "" })
      write_file("logs/bob.log", "")
      _ = start_watching()
      power_loss()
    }

    write_file(later, file(["1205 20 K1AB NY"]))
    write_file("logs/bob.log", file(["1200 20 K1AB MA"]))
    process = start_watching()
    expect score() == 1 and needs_in_text() == if was_published { ["region NY"] } else { [] }
    expect process.stdout().count("NEEDED AGAIN") == if was_published { 1 } else { 0 }
  })
}

type Samples = List<Sample> where it.size <= 4

type Step =
  | append(operator: Few, Sample)
  | rewrite(operator: Few, Samples)
  | die_rewriting(operator: Few, written: u8)
  | remove(operator: Few)
  | lose_power
  | restart(rules: SampleRules?, appended_meanwhile: Appends)

type Appends = List<(Few, Sample)> where it.size <= 4
type Steps = List<Step> where it.size <= 8

// What counts, in the words that are used when it's needed again.
fn counting(logs: [List<Sample>], rules: SampleRules) -> Set<Text> {
  (worked, regions) = model_count(logs, rules)
  Set.of(worked + regions.map(region => "region {region}"))
}

fn start_under(rules: SampleRules?) -> HostProcess {
  write_file("rules.txt", (rules else return start_watching()).file())
  start_watching("--rules rules.txt")
}

test "what's published and printed matches a plain model" (first_rules: SampleRules?, steps: Steps)
    with scenarios {
  on_machine(() => {
    write_file("logs/notes.txt", "")
    var given = first_rules, process = start_under(given)
    var logs: List<List<Sample>> = [[], [], []], ever_counted = Set<Text>()
    for step in steps {
      counted = counting(logs, given else SampleRules {})
      ever_counted.add_all(counted)
      var already_printed = process.stdout().size
      match step {
        :append(operator, sample) => {
          logs[operator].push(sample)
          write_file("logs/{operator}.log", file_of_samples(logs[operator]))
        }
        :rewrite(operator, samples) => {
          logs[operator] = samples
          write_file("logs/{operator}.log", file_of_samples(samples) + "END-OF-LOG:\n")
        }
        :die_rewriting(operator, written) =>
          write_file("logs/{operator}.log", file_of_samples(logs[operator]).first_bytes(written))
        :remove(operator) => if read_file("logs/{operator}.log") is not none {
          remove_file("logs/{operator}.log")
        }
        :lose_power => {
          power_loss()
          (process, already_printed) = (start_under(given), 0)
        }
        :restart(other_rules, appended_meanwhile) => {
          kill(process)
          for (operator, sample) in appended_meanwhile {
            logs[operator].push(sample)
            write_file("logs/{operator}.log", file_of_samples(logs[operator]))
          }

          given = other_rules
          (process, already_printed) = (start_under(given), 0)
        }
      }

      wait(2s)
      rules = given else SampleRules {}
      shown = published()
      expect score() == model_score(logs, rules) and shown.score == model_score(logs, rules)

      lacking = rules.within_reach().difference(counting(logs, rules))
      known = Set.of(ever_counted.map(need => rules.shorten(need)))
      needed = lacking.intersection(known).keys().sorted()
      expect needs_in_text() == needed and needs_in_json() == needed

      missing = lacking.filter_map(need => copy try need.strip_prefix("region ")).sorted()
      expect shown.missing_regions == if rules.regions.is_empty() { [] } else { missing }
      for operator, samples in logs {
        row = shown.logs.first_where(each_row => each_row.log == "{operator}.log") else continue
        expect row.excluded == samples.count(sample => rules.excludes(sample))
        expect row.credited + row.duplicates + row.struck + row.excluded == samples.size
      }

      // A log that's gone is listed, and warned of, just if it has left contacts behind.
      for operator, samples in logs {
        name = "{operator}.log"
        is_gone = read_file("logs/{name}") is none
        is_listed = shown.logs.any(row => row.log == name)
        expect is_listed == (not is_gone or not samples.is_empty())
        if is_gone {
          expect shown.warnings.any(warning => warning.log == name) == is_listed
        }
      }

      lost = counted.difference(counting(logs, rules)).keys().sorted()
      printed = needs_printed(process.stdout()[already_printed..])
      match step {
        // What a change of rules loses is only on the board.
        :restart(_, []) => expect printed.is_empty()
        :restart(_, _) => expect printed.all(need => lost.has(need))
        else => expect printed == lost
      }
    }
  })
}

test "what's appended while the watcher is stopped only makes needs of what counted before" (
  contest: SampleRules,
  earlier: Appends,
  meanwhile: Appends,
) with scenarios {
  on_machine(() => {
    write_file("logs/notes.txt", "")
    var logs: List<List<Sample>> = [[], [], []]
    for appends in [earlier, meanwhile] {
      counted = counting(logs, contest)
      for (operator, sample) in appends {
        logs[operator].push(sample)
        write_file("logs/{operator}.log", file_of_samples(logs[operator]))
      }

      process = start_under(contest)
      lost = counted.difference(counting(logs, contest))
      expect needs_in_text() == lost.keys().sorted()
      expect Set.of(needs_printed(process.stdout())) == lost
      power_loss()
    }
  })
}
