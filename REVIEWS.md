# Reviews

The five bugs below have been dealt with. Four are fixed, and the edit to another user's log is now a
limit in README.md, with a warning that says how to release it. The owner has settled the question on
suffixes as the program answers it. The other gaps still stand.

## 2027-01-09, at 0d793cf

All of this was run on the built program.

- **Against a model written from README.md:** 10,800 random appends, corrections, strikes, deletions
  and restarts under other rules and suffixes, with 2,900 rewrites that stopped partway. The score,
  worked.txt and the needs always matched, and no unfinished rewrite was accepted.
- **With nothing wrong found:** 100 kills while six operators rewrote their logs, a second watcher,
  accepted.state cut at every byte, years 0000 to 9999, odd file names, pipes and links as logs,
  linked and nested folders, rules from a pipe, and a stray 32 MiB debug.log.
- **Not tried:** a network disk, another user's log, a full disk and a power cut.

Below, "K1AB 1200 MA" stands for the line `QSO: 14025 CW 2027-01-09 1200 W1AW 599 CT K1AB 599 MA`.

### Bugs

Both are rare: the first needs a link with one of the board's names, and the second a rewrite that
dies at one particular byte.

**1. A link in OUT makes the watcher overwrite an operator's log, if the logs are inside OUT.**

    mkdir logs
    echo 'QSO: 14025 CW 2027-01-09 1200 W1AW 599 CT K1AB 599 MA' > logs/ann.log
    ln -s ann.log logs/score.txt
    timeout 2 clubscore watch logs logs; cat logs/ann.log

- Right: ann.log is unchanged. NOTES.md's rule 6 is that the watcher never changes an operator's log,
  and README.md allows OUT to be LOGS.
- Seen: ann.log now holds the board, `Score: 1 (1 contact x 1 region)` and so on, and its Cabrillo
  lines are gone. The board then warns of ann.log as if its operator had damaged it. The same happens
  with `watch logs .` and a link at ./score.txt, and if worked.txt is made a link while the watcher
  runs. When the logs are outside OUT, the write is refused.

**2. A rewrite that dies just after `X-` loses the rest of the log at the next contact.**

1. ann.log has K1AB 1200 MA, K2CD 1201 NY, K3EF 1202 PA and K4GH 1203 GA. The score is 16.
2. A rewrite to strike out K2CD writes the first line and the two bytes `X-`, and dies. That's held.
3. The program appends an ordinary `QSO:` line for K5IJ 1203 TX. K4GH on 40m at 1230 does it too.

- Right: the log stays held, and the score stays 16, as it does if the rewrite dies after `X` or
  `X-Q`. SPEC.md says that a file caught in mid-rewrite never withdraws contacts. Nothing that was
  appended is one of the things that README.md's "What can't be caught" says can end the hold before
  the log has four contacts again.
- Seen: `ann.log: edited, score 16 -> 1 (-15)`, and no warning is left. K2CD, K3EF and K4GH are
  needed again, and the new contact is taken as struck out.

### For the owner to decide

README.md or NOTES.md names these gaps. Each was tried, and could hurt a user.

- **A mistaken `suffixes` line leaves false needs** (the open question in NOTES.md). With K9Z/P
  credited, one start under `suffixes P` and then one without leaves K9Z needed, though no log has it.
  It can also change a real need: K1AB (MA, was in ann.log) came back as K1AB (NY, was in bob.log),
  which was bob's K1AB/P.
- **Some dead rewrites do withdraw contacts.** Three contacts cut to the first, and then two new ones,
  lost the other two. So did a rewrite that was reversing the log and died after one line.
- **A draft that's briefly saved as ann.new.log stays in the score.** After it's renamed to ann.log, a
  strike in ann.log just passes the credit to ann.new.log. The board warns that the file is missing,
  but doesn't say how to retire it.
- **New contacts wait behind a held edit, perhaps for the whole contest.** After a last contact that
  was misdated 2027-10-09 was deleted, three new ones stayed uncounted. The board does warn.
- **A contact that's appended to a `#` line with no line break is lost,** and no warning is left.
- **accepted.state has no checksum.** Changing K1AB to K1AC in it made K1AC needed again. And if it's
  deleted while the watcher runs, a restart before the next change loses every need, with no warning.

These aren't written down anywhere, but take unusual input or an unusual setup.

- **Stray words in an exchange can be scored with no warning.** `W1AW 3A CT K2CD 2A NY good op` counts
  as station 2A in region OP. `W1AW 599 CT K1AB 599 0`, with a transmitter's number and no region,
  brings region 0. A `regions` line would exclude both.
- **A rules file whose lines end in CR alone, and that begins with a comment, limits nothing.**
- **A write lease on one log stops the whole score.** While a program held one and didn't give it up,
  another log's new contact took 45 s to be published, with no warning.
- **Many logs are slow.** With 200,000 contacts in 400 logs, the first board took 12 s, and one new
  contact in every log took 32 s. `count` takes 0.1 s.
- **One very long call pads every line of worked.txt.** A call of 100,000 letters beside 20,000
  contacts made it 2 GB, and took as much memory.

## 2027-01-09, at f9305f7

A second review of the same code, in places that the first didn't look. All of it was run on the
built program, and contacts are written in short as above.

- **With nothing wrong found:** an OUT from each of three earlier versions, with needs and a held
  edit; saves that fail for a while (by a limit on file size) and then work; full, closed and unread
  output, and output sent to a log; signals; odd command lines; both folders replaced while in use;
  400,000 contacts in one minute or with one call, reversed, struck out, restored and retired (2.2 s
  a change at most, and 780 MB); and 6,000 edits with no growth in memory or open files.
- **9,000 rewrites that died, at every byte, and then got a new contact.** The logs had headers,
  comments, end marks and CRLF. Only the first review's bug 2 got through. It needs no strike, since
  dying after the `X-` of a header such as `X-NOTE:` does it too.
- **Another user's log** was tried by giving the file another owner, and running the watcher under
  `setpriv --bounding-set=-lease`. A stalled writer was caught, but see bug 2 below.
- **Not tried:** a network disk, a disk that's really full, and a power cut.

### Bugs

**1. A typo in a contact that was appended to `END-OF-LOG:` loses it, with no warning.**

1. ann.log has K1AB 1200 MA and then `END-OF-LOG:`, with no line break, as many editors leave it.
2. Its program appends K2CD 1201 NY and K3EF 1202 PA. Both count, as NOTES.md says, for a score of 9.
3. The operator slips in correcting a call: `sed -i s/K2CD/KCD/ logs/ann.log`.

- Right: the score stays 9, with a warning. README.md says that an edit which loses a contact and
  gains an unreadable line is held, and that's what happens if the mark has a line break.
- Seen: `ann.log: edited, score 9 -> 4 (-5)` and `removed K2CD`. K2CD and NY are needed again, and the
  board has no warning.
- If the contact has the typo when it's first appended, there's no sign of it at all, though NOTES.md
  says that unreadable lines are listed. `count` shows that for this log, and also with `SOAPBOX: fun`
  in place of the mark:

      QSO: 14025 CW 2027-01-09 1200 W1AW 599 CT K1AB 599 MA
      END-OF-LOG:QSO: 14025 CW 2027-01-09 1201 W1AW 599 CT KCD 599 NY

**2. A finished edit to another user's log is held as "still open", though nothing has it open.**

1. ann.log belongs to another user than the watcher's, and has K1AB 1200 MA, K2CD 1201 NY and
   K3EF 1202 PA. The score is 9.
2. Its program rewrites it with K2CD struck out, closes it, and at once sets its time, as by
   `touch -c -m logs/ann.log`. Or it writes the other two lines over the start, closes the file, and
   cuts it to length by name, as Python's `os.truncate` does.

- Right: the score is 4 after a second, as it is when the watcher owns the log. The file meets the
  first of README.md's conditions for accepting an edit.
- Seen: after 20 s and four polls, the score was still 9, and the board said that "a program still has
  it open for writing". Restarting the watcher let the edit through.

**3. A first start says that a region is needed again, though it was never on the board.**

With a new OUT, ann.log has K1AB 1205 NY and bob.log has K1AB 1200 MA. Nothing is edited. This is the
easiest of the three to meet, since it only takes two copies of a station that differ in region, but
the score is right.

- Right: nothing is needed again. Ann's contact was a duplicate before the watcher started, so NY
  counts in no count of these logs, and NOTES.md's rule 5 is that we're told of nothing else. `count`
  lists no need, and nor does `watch` if ann.log is named zed.log.
- Seen: the very first board has `Needed again: region NY`, and the watcher prints that and a credit
  passing from ann.log to bob.log. The logs and rules of the ticket's third case do the same for MA,
  and that need was still there after a restart.

### For the owner to decide

README.md or NOTES.md names the rules behind these. Each was tried.

- **After ten bad lines in a log, the next ones aren't shown.** With eleven `QTC:` lines in a log, a new
  contact with a mistyped frequency printed nothing and left the board as it was. After eleven contacts
  from before the start, one in region NU was printed as "added", and nothing named it as excluded.
- **In a log that's kept open, a deletion isn't confirmed by a new contact with the same call.** With
  K2CD on 20m deleted and K2CD on 40m logged half an hour later, both waited for one more contact.
- **A log that ends with a DOS end-of-file byte (Ctrl-Z) has its edits held,** even after
  `END-OF-LOG:`. The board says that its last line is unfinished, but that byte is hard to see.

These aren't written down anywhere, but take unusual input or an unusual setup.

- **Pointing OUT at another contest's folder while the watcher runs overwrites that contest.** OUT was
  a link, and was moved to last time's folder. By the next poll its board and accepted.state had been
  replaced, with no message, and its needs were gone for good. Renaming that folder to OUT does it too.
- **A log whose lines end in CR alone scores nothing.** The board says that its last line needs a line
  break. Once that's added, a log with the usual header and end mark has no contacts and no warning.
- **The check for writers can make a log's own program fail to open it,** if that uses `O_NONBLOCK`
  while an edit is held. It's very rare: 1,597 of 3.6 million opens, with `--poll 1ms`.
