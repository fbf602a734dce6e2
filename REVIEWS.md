# Reviews

## 2027-01-09, at 0d793cf

All of this was run on the built program.

- **Against a model written from README.md:** 10,800 random appends, corrections, strikes, deletions
  and restarts under other rules and suffixes, with 2,900 rewrites that stopped partway. The score,
  worked.txt and the needs always matched, and no unfinished rewrite was accepted.
- **With nothing wrong found:** 100 kills while six operators rewrote their logs, a second watcher,
  accepted.state cut at every byte, years 0000 to 9999, odd file names, pipes and links as logs,
  linked and nested folders, rules from a pipe, and a stray 32 MiB debug.log.
- **Not tried:** a network disk, another user's log, a full disk and a power cut.

Below, "K1AB 1200 MA" stands for the line `QSO: 14025 CW 2027-01-09 1200 W1AW 599 CT K1AB 599 MA`.

### Bugs

Both are rare: the first needs a link with one of the board's names, and the second a rewrite that
dies at one particular byte.

**1. A link in OUT makes the watcher overwrite an operator's log, if the logs are inside OUT.**

    mkdir logs
    echo 'QSO: 14025 CW 2027-01-09 1200 W1AW 599 CT K1AB 599 MA' > logs/ann.log
    ln -s ann.log logs/score.txt
    timeout 2 clubscore watch logs logs; cat logs/ann.log

- Right: ann.log is unchanged. NOTES.md's rule 6 is that the watcher never changes an operator's log,
  and README.md allows OUT to be LOGS.
- Seen: ann.log now holds the board, `Score: 1 (1 contact x 1 region)` and so on, and its Cabrillo
  lines are gone. The board then warns of ann.log as if its operator had damaged it. The same happens
  with `watch logs .` and a link at ./score.txt, and if worked.txt is made a link while the watcher
  runs. When the logs are outside OUT, the write is refused.

**2. A rewrite that dies just after `X-` loses the rest of the log at the next contact.**

1. ann.log has K1AB 1200 MA, K2CD 1201 NY, K3EF 1202 PA and K4GH 1203 GA. The score is 16.
2. A rewrite to strike out K2CD writes the first line and the two bytes `X-`, and dies. That's held.
3. The program appends an ordinary `QSO:` line for K5IJ 1203 TX. K4GH on 40m at 1230 does it too.

- Right: the log stays held, and the score stays 16, as it does if the rewrite dies after `X` or
  `X-Q`. SPEC.md says that a file caught in mid-rewrite never withdraws contacts. Nothing that was
  appended is one of the things that README.md's "What can't be caught" says can end the hold before
  the log has four contacts again.
- Seen: `ann.log: edited, score 16 -> 1 (-15)`, and no warning is left. K2CD, K3EF and K4GH are
  needed again, and the new contact is taken as struck out.

### For the owner to decide

README.md or NOTES.md names these gaps. Each was tried, and could hurt a user.

- **A mistaken `suffixes` line leaves false needs** (the open question in NOTES.md). With K9Z/P
  credited, one start under `suffixes P` and then one without leaves K9Z needed, though no log has it.
  It can also change a real need: K1AB (MA, was in ann.log) came back as K1AB (NY, was in bob.log),
  which was bob's K1AB/P.
- **Some dead rewrites do withdraw contacts.** Three contacts cut to the first, and then two new ones,
  lost the other two. So did a rewrite that was reversing the log and died after one line.
- **A draft that's briefly saved as ann.new.log stays in the score.** After it's renamed to ann.log, a
  strike in ann.log just passes the credit to ann.new.log. The board warns that the file is missing,
  but doesn't say how to retire it.
- **New contacts wait behind a held edit, perhaps for the whole contest.** After a last contact that
  was misdated 2027-10-09 was deleted, three new ones stayed uncounted. The board does warn.
- **A contact that's appended to a `#` line with no line break is lost,** and no warning is left.
- **accepted.state has no checksum.** Changing K1AB to K1AC in it made K1AC needed again. And if it's
  deleted while the watcher runs, a restart before the next change loses every need, with no warning.

These aren't written down anywhere, but take unusual input or an unusual setup.

- **Stray words in an exchange can be scored with no warning.** `W1AW 3A CT K2CD 2A NY good op` counts
  as station 2A in region OP. `W1AW 599 CT K1AB 599 0`, with a transmitter's number and no region,
  brings region 0. A `regions` line would exclude both.
- **A rules file whose lines end in CR alone, and that begins with a comment, limits nothing.**
- **A write lease on one log stops the whole score.** While a program held one and didn't give it up,
  another log's new contact took 45 s to be published, with no warning.
- **Many logs are slow.** With 200,000 contacts in 400 logs, the first board took 12 s, and one new
  contact in every log took 32 s. `count` takes 0.1 s.
- **One very long call pads every line of worked.txt.** A call of 100,000 letters beside 20,000
  contacts made it 2 GB, and took as much memory.
