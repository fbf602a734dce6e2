// The command lines and rules that main refuses. Its other tests are in scenes/, by subject.
import io
import server/scenarios { CommandResult, main_host, run_command, write_file }
import ./scenes/machine { with_logs }

test "count fails if it can't read everything, and so does a wrong command line" with scenarios {
  with_logs(() => {
    expect run_command("count nowhere")
      == CommandResult { exit_code: 1, stderr: "clubscore: \"nowhere\": no such file or folder\n" }
    write_file("logs/folder.log/file", "")
    expect run_command("count logs").exit_code == 1
    expect run_command("count").exit_code == 2
  })
}

test "watch doesn't start without its logs, or with no time to settle" with scenarios {
  with_logs(() => {
    expect run_command("watch nowhere out").exit_code == 1
    refused = run_command("watch logs out --settle 0s")
    expect refused.exit_code == 2 and refused.stdout == "" and refused.stderr.contains("settle")
  })
}

test "count prints no board if its rules are bad or can't be read" with scenarios {
  with_logs(() => {
    write_file("rules.txt", "# Winter Sprint\n\nbands 40m 21m\n")
    stderr = "clubscore: line 3 of the rules: a band should be a known one, such as 20m or 70cm\n"
    expect run_command("count logs --rules rules.txt") == CommandResult { exit_code: 1, stderr }
    unread = run_command("count logs --rules {each("nowhere", "logs")}")
    expect unread.exit_code == 1 and unread.stdout == ""
  })
}

test "watch doesn't start, and publishes nothing, if its rules are bad or missing" with scenarios {
  with_logs(() => {
    write_file("rules.txt", "from 2027-01-09 1200\nto 2027-01-09 1159\nbands 20m\n")
    stderr = "clubscore: line 2 of the rules: the contest ends before it begins\n"
    expect run_command("watch logs out --rules rules.txt") == CommandResult { exit_code: 1, stderr }
    expect run_command("watch logs out --rules nowhere").exit_code == 1
    expect not main_host().run_function(() => io.exists("out"))
  })
}

test "per-band with no list of bands is refused at its own line" with scenarios {
  with_logs(() => {
    write_file("rules.txt", "regions MA\nmultiply per-band\nsuffixes P\n")
    stderr = "clubscore: line 2 of the rules: per-band needs a list of bands\n"
    expect run_command("count logs --rules rules.txt") == CommandResult { exit_code: 1, stderr }
  })
}

test "a bad suffix or a second list of them is refused, with its line" with scenarios {
  with_logs(() => {
    (command, rules, mistake) = each(
      (
        "count logs",
        "bands 20m\nsuffixes /P\n",
        "line 2 of the rules: a suffix has only letters and digits",
      ),
      (
        "watch logs out",
        "suffixes P\n# and low power\nsuffixes QRP\n",
        "line 3 of the rules: only regions may be given more than once",
      ),
    )

    write_file("rules.txt", rules)
    expect run_command("{command} --rules rules.txt")
      == CommandResult { exit_code: 1, stderr: "clubscore: {mistake}\n" }
  })
}
