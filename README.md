# clubscore

In a radio contest, each of a club's operators logs contacts in a file, and rewrites that file to fix
a typo. clubscore follows those files and keeps the club's shared score. When a contact is struck
out, its credit passes to the next eligible one, or the operators are told that the station is needed
again. If a file may be only half rewritten, its last good version stands. The program runs on Linux.

## Try it

Run this from the top of the project. It starts the watcher on two logs, and then strikes out both of
Ann's contacts.

    stet build -o tmp/clubscore
    cd "$(mktemp -d tmp/demo.XXXX)" && mkdir logs
    echo 'QSO: 14025 CW 2027-01-09 1200 W1AW 599 CT K1AB 599 MA' >> logs/ann.log
    echo 'QSO:  7025 CW 2027-01-09 1203 W1AW 599 CT K2CD 599 NY' >> logs/ann.log
    echo 'QSO: 14030 CW 2027-01-09 1201 W1AW 599 CT K1AB 599 MA' >> logs/bob.log
    ../clubscore watch logs board &
    sleep 1; sed -i 's/^QSO/X-QSO/' logs/ann.log
    sleep 2; kill $!

The watcher prints each change as it accepts it:

    ann.log: new log with 2 contacts, score 0 -> 4 (+4)
      new region MA
      new region NY
    bob.log: new log with 1 contact, score 4 -> 4 (+0)
    ann.log: edited, score 4 -> 1 (-3)
      struck out K1AB on 20m (MA, 2027-01-09 1200)
      struck out K2CD on 40m (NY, 2027-01-09 1203)
      credit for K1AB on 20m passes from ann.log (2027-01-09 1200) to bob.log (2027-01-09 1201)
      NEEDED AGAIN: K2CD on 40m
      NEEDED AGAIN: region NY

It also publishes a board, which `cat board/score.txt` now shows:

    Score: 1 (1 contact x 1 region)
    Bands: 20m 1
    Regions: MA

    Log      Credited  Duplicates  Struck
    ann.log         0           0       2
    bob.log         1           0       0

    Needed again:
      K2CD on 40m (NY), was in ann.log
      region NY

## Running it

`clubscore watch LOGS OUT` follows the logs in the folder LOGS until it's killed, which is safe at any
time. Use a new OUT for each contest. The watcher keeps four files there:

- score.txt is the board. It has the score, what's missing or needed again, and any warnings.
- score.json is the same board, for other programs to read.
- worked.txt says who has the credit for each station and band, to check before you call.
- accepted.state holds the accepted logs and the needs, so that a restart loses nothing.

The watcher notices changes at once, by inotify. `--poll 5s` sets how often it reads every log anyway,
as a network disk needs, and `--settle 1s` sets how long an edited log has to stay the same. Those are
the defaults.

`clubscore count LOGS` prints the board for the files exactly as they are now, finished or not.

Both commands take a contest's own rules, as `--rules FILE`. They exit with 2 for a wrong command
line, and with 1 if they can't start.

## Logs and the score

Each file in LOGS that ends in .log or .cbr is one operator's log, in the Cabrillo format. It may have
headers, such as `CALLSIGN: W1AW`, and it has a line for each contact:

    QSO: 14025 CW 2027-01-09 1200 W1AW 599 CT K1AB 599 MA

| Words | What they mean |
|-|-|
| `14025` | The frequency in kHz gives the band, which is 20m here. From 50 MHz up, a designator such as `144` will do. |
| `CW` | The mode doesn't affect the score. |
| `2027-01-09 1200` | These are the date and the time of the contact. |
| `W1AW 599 CT` | This is the club's own call, and the exchange that it sent: here a signal report and a region. |
| `K1AB 599 MA` | This is the station that was worked, and the exchange that it sent back. **The last word is its region.** |

The two exchanges must have the same number of words. A one-digit transmitter number may follow them.

**The score is the number of credited contacts times the number of regions among them.** For each
station and band, the earliest contact in any log gets the credit, and the others are duplicates. A
tie goes to the log whose name sorts first, and then to the earlier line.

To correct a contact, edit its line. To strike it out, change `QSO:` to `X-QSO:`, or delete the line.
A station or a region that has counted, and no longer does, is listed as needed again. Changes that
are accepted together, as at a start, make nothing needed again unless it counted before them and
doesn't after.

## When a log is held

A new contact counts as soon as its line is complete. Any other edit is held until the file looks
finished, which usually takes a second. Meanwhile the log's last accepted version stands, and
contacts that are added to it wait too. If the hold lasts, the board has a warning that says why:

| The warning says | What to do |
|-|-|
| it's still changing | Wait until the program has finished writing. |
| its last line is unfinished | Finish or delete that line, and end the file with a line break. |
| a program still has it open | Close the log in that program. Logging the next contact usually does it too. |
| a program may still have it open | If you know that none does, run a plain `touch` on the file, or restart the watcher. |
| a new line can't be read | Mend or delete that line. `clubscore count LOGS` gives its number. |
| it may have been cut short | If contacts are missing by accident, **restore them before you log any more.** If the log is as you meant it, add the line `END-OF-LOG:` at its end. |
| contacts used to follow its END-OF-LOG: line | If the log is as you meant it, add one more `END-OF-LOG:` line. |
| it can't be read | Put the file back, or make it readable. Its accepted contacts still count. |

A log is known by its file's name, so one that's removed or renamed keeps its contacts under the old
name. To retire it, put just the line `END-OF-LOG:` in a file of that name. Once the board shows it
with no contacts, not even struck ones, delete the file, and it leaves the board.

## A contest's own rules

A rules file limits what counts. It's given as `--rules FILE`, and is read once, at the start:

    # Winter Sprint
    from 2027-01-09 1200
    to 2027-01-09 2359
    bands 40m 20m
    regions CT MA NY
    multiply per-band
    suffixes P M QRP

Every line is optional, and what's left out isn't limited. Order and case don't matter. Several
`regions` lines add up, and the others appear once. `multiply` is `once`, the default, or `per-band`,
which needs `bands`. A mistake is reported with its line's number, and nothing is published.

- **A contact is excluded** if it's outside the hours (both end minutes are inside), or its band or
  region isn't listed. It earns nothing, isn't a duplicate, and leaves the credit to the next one.
  The board counts each log's excluded contacts, and says why for the first ten.
- **Under `per-band`,** a region multiplies once on each band, and is written `NY/20m`.
- **With `suffixes`,** a call that ends with a slash and a listed suffix is the same station as the
  call without that ending. Endings come off from the right while what's left has a letter and a
  digit, so K1AB/P and K1AB/M/QRP are K1AB, but K1AB/MM, K1AB/P/7 and M/K1AB aren't. A suffix has
  only letters and digits. worked.txt, needs and credits have the short call, and an exclusion, a
  strike or a correction has the call as it was logged.
- **With `regions`,** the board lists those that don't count yet, as `Missing: CT NY`. The JSON always
  has `missing_regions`, and `excluded` for each log.
- **To change the rules,** restart with the same OUT. The accepted logs are counted afresh, held edits
  stay held, and whatever no longer counts is needed again. A need is hidden while the rules put it
  out of reach: a station on an unlisted band, a region that's unlisted or on an unlisted band, `NY`
  under `per-band`, or `NY/20m` under `once`. It shows again when they allow it. A need for K1AB/P is
  shown as one for K1AB while `P` is listed, unless K1AB counts on that band.

An OUT from an earlier version still opens, but that version may not open it afterwards.

## When an edit is accepted

An edit is accepted once the file has settled and ends with a whole line, in any of three ways:

1. **It's as complete as before.** No program has it open for writing, and it gets as far as its old
   last contact, or that contact's correction, or still has every contact and isn't just the start of
   what it was. If the log ended with `END-OF-LOG:`, it has to do so again.
2. **It adds an end mark.** No program has it open for writing, and it ends with `END-OF-LOG:`. This
   is how to confirm that you meant to delete a log's last contacts, since that looks just like a
   rewrite that died.
3. **Logging has resumed.** It has as many contacts as before, and a new one at its end. That one is
   later than the old last one, or else the file gets as far as that one and still has every station
   that it had from the new contact's minute on. This lets a program keep its log open.

Contacts share minutes and calls, so a line that looks like the old last one may be an earlier line
that was corrected or mended, or a new contact. Where the file could have stopped short in that way,
it takes an end mark, or as many contacts as before. An edit that loses or changes a contact and
gains an unreadable line is held until that line is mended or deleted, or logging resumes with a
later contact.

## Limits

### What can't be caught

An unfinished file that has exactly the bytes of a finished edit is accepted, and the contacts that
it lacks are withdrawn. They come back only if they're written again. There are two ways to get one:

- **Any rewrite dies, and the program then appends to what's left.** The loss is accepted once the
  log has as many contacts as before. So if a rewrite of three contacts dies after the first, and two
  new ones are logged, the two that it lost are withdrawn. It can be accepted sooner if what's
  appended is `END-OF-LOG:`, or one of the old contacts again, struck out or not. So when the board
  says that a log may have been cut short, restore it before you log on. A contact that's appended
  just after an `X-` is read as struck out.
- **A rewrite that inserts or reorders lines, or overwrites in place, dies or stalls.** Changing both
  a contact's call and its minute counts as inserting one. A stalled writer is caught by its open
  file, unless what it has written looks as if logging has resumed, as it can if the old or the new
  version is out of time order. Nor is it caught if its open file can't be seen: on a network disk, or
  in another user's log if inotify missed the write, as it does one from before the watcher started,
  or if a second writer has closed the file since.

### Edits that stay held

- **A finished edit to another user's log can stay held.** Linux won't say whether such a log is
  open, so the watcher goes by whether its last write was followed by a close. Setting a closed file's
  time (`touch -c -m`) or cutting it to length by name looks just like a stalled writer's write. The
  board then says that the log may still be open. To avoid this, run the watcher as the log's owner.
- In a log that's kept open, a new contact with the same call as a deleted one doesn't confirm that
  deletion, so both wait for one more contact.
- A DOS end-of-file byte (Ctrl-Z) is an unfinished last line, even after `END-OF-LOG:`. It's hard to
  see, and the log's edits are held until it's removed.

### Lines that are misread

- **A contact can be joined to a header,** if a program appends to a line that has no line break.
  Text after `END-OF-LOG:` that begins with `QSO:` or `X-QSO:` is read as if it had a line of its own,
  but keeps the mark's line number. Any other joined contact isn't counted. It's warned of if its
  `QSO:`, in either case, is followed by eight or more words, the first beginning with a digit. So is
  a header that only quotes a contact.
- **A joined contact gets no warning** if its `QSO:` is mistyped or it's on a `#` line. Nor does it,
  unless it directly follows `END-OF-LOG:`, if it has fewer words or its frequency doesn't begin with
  a digit. An edit that makes such a typo passes for a deletion.
- Stray words in an exchange can be scored with no warning. `W1AW 3A CT K2CD 2A NY good op` counts as
  station 2A in region OP, and `W1AW 599 CT K1AB 599 0` brings region 0. A `regions` line excludes both.
- A file whose lines end in CR alone is read as one line. Such a log scores nothing, and such a rules
  file limits nothing if it begins with a comment.
- Only a log's first ten unreadable lines are listed, so a later mistake may not change the board.

### The output folder

- Don't point OUT at another contest's folder while the watcher runs, by moving a link or renaming
  the folder. That contest's board and accepted.state are overwritten, with no message.
- accepted.state has no checksum, so damage to it can go unnoticed. If it's deleted, a restart before
  the next change loses every need.
- OUT may be a symbolic link, but its four files may not. If one is, publishing fails, and the file is
  named on standard error. The watcher carries on once the link is removed.
- worked.txt pads every line to the longest call, so one enormous call can make it gigabytes long.

### Speed, and other programs

- With 200,000 contacts, a change to one log is published in about half a second. But everything is
  counted again for each log that changes, so many logs at once are slow. Those contacts took 0.5 s to
  start in 10 logs, and 11 s in 400.
- A program that holds a write lease on one log stops the whole score, with no warning, until Linux
  breaks the lease. That usually takes 45 s.
- While an edit is held, the watcher's check for writers can very rarely make the log's own program
  fail to open it, if that program uses `O_NONBLOCK`.

## What's proved, and what's only tested

What's proved holds for every input, and the compiler checks that. In short, the score is a fresh count
of the accepted logs, each station has one credit on a band, no need is lost, and the kinds of
unfinished file that are listed below withdraw nothing. Reading the files, timing and the wording of
the output are only tested.

The proofs start from logs and rules that have already been read into lines, and trust what Linux
says of a file and the time.

**The score and the needs**
- The score is always that of a fresh count of the accepted logs, under the rules that the watcher
  was started with.
- Each station has one credit on a band, however it signs, if it has a contact there that's neither
  struck out nor excluded. The first of those gets it: by time, then log name, then line. No other
  contact has credit, and the same logs and rules always give the same outcome.
- Just the listed endings come off a call, as described above. With no `suffixes`, each contact
  counts under its logged call.
- Whatever has counted, under any rules, either still counts or is kept as needed again, never both.
  Nothing else is needed. Of changes that are accepted together, only their outcome counts, and
  nothing is published or saved between them. A need is kept in the form that it counted in, such as
  K1AB/P from before `P` was listed.
- Changing to other rules and straight back gives the same logs, credits and regions, and loses no
  need. But what counted only under those other rules is then needed too, and an old need may show
  another contact's region and log.
- Every published board has that score. It lists just the needs that the rules don't hide, and just
  the listed regions that are missing. A needed station is listed once for a band, by its short call,
  and never while it has credit there.
- The report of a change calls a station or a region needed again just if that change lost it, it
  counted before the changes that were accepted with it, and it doesn't after them.
- The watcher never takes its board for up to date while the score, the regions or the needs on it
  are wrong. That any other change is published and saved, such as credit passing to another log, is
  only tested.

**Rewrites**

In these, the old version is the last one that was accepted.
- A new log is always accepted, and so is a version that only adds contacts to the end of the old
  one. Contacts that are appended after a held edit wait with it.
- A change to one log leaves the other logs alone, and the contest's rules never affect whether it's
  held.
- A file changes or withdraws no contact if it can't be read, ends inside a line, or hasn't yet
  stayed the same for the settling time.
- Nor does a file with fewer contacts that may be open for writing. It only passes for closed if
  Linux said so before it was read, or if Linux couldn't say and no unclosed write is on record. It's
  only held as certainly open if Linux said that it was.
- Nor does a file with fewer contacts and no `END-OF-LOG:` at its end, if any of these is so: the old
  version ended with that mark, the file is just the start of the old version, or none of its contacts
  has the call or the minute of the old last one.
- A rewrite that goes through the log in order, and stops short, withdraws no contact that it has yet
  to write. It may keep, mend or delete each line, or correct it and keep its call or its minute. The
  exception is if it stops at an `END-OF-LOG:` beyond any that used to have contacts after them.
- That still holds if new contacts are then appended, for as long as the log has fewer contacts than
  it had. They may be read as struck out, as one is after `X-`. A contact that's joined to any other
  part of a line is only tested.
- A writer that stalls with its file open is held until it has written a line, perhaps a struck one,
  for the station and band of each contact that it's going to keep unchanged. That's whatever it has
  inserted, but only if both versions are in time order and the file isn't overwritten in place.
- An edit that loses or changes a contact and gains an unreadable line is held, unless it has as many
  contacts as before and ends with a new one that's later than the old last one.

**Saving**
- What's saved reads back, and restores to the same logs, rules, needs, credits and regions.
- Loading gives what accepted.state holds, and starts afresh only if that file is missing.
- accepted.state is saved, durably, before the board's files are, and a failure stops the rest.

**Only tested**
- Tests alone cover reading Cabrillo, the rules file and an earlier version's state, and placing
  unreadable lines among the contacts.
- They cover when each file is looked at, inotify's record of unclosed writes, the other reasons to
  hold an edit, and that finished edits get through.
- They cover which changes are accepted together, and that their reports are then printed.
- They cover writing the board and the reports as text and JSON, the table of logs, warnings,
  worked.txt, the rest of what's printed, which reason is given for an exclusion, and which lost
  contact is shown for a station that had several calls.
- They check, on a simulated disk, that what's saved is kept.

The tests cut rewrites of busy logs at every byte, try one-line edits to them, compare the whole
watcher with a plain model across changes of rules, cut the power, fill the disk, and run the built
program against real writers that stall and die. It hasn't been tried on a real network disk.

The runtime checks that the program writes only in OUT, and the compiler that only the code which
opens that folder and publishes in it writes at all. So logs that are outside OUT are never written
to. If OUT is LOGS or contains it, the files are proved to be saved only by a call that follows no
link. That their names are never a log's is only tested.

## Finding your way in the code

A log's bytes go through these modules in src/, in this order.

| Module | Its job |
|-|-|
| watcher | It looks at the files when events or the clock say to, and publishes the result. |
| follower | It knows whether each file has settled, when to look again, and what to warn of. |
| logbook, contact | They read a log's lines. |
| rewrites, progress, changes | They decide whether an edit is finished. Start with `judge`. |
| club, batch | They keep the accepted logs and the needs. |
| score, rules | They give out the credits. |
| board, report, out_folder | They write what's published, printed and saved. |

A spec function named `f_spec` checks the function `f`, and the two must never be merged. Each
module's tests are beside it, src/scenes/ runs the whole program on a simulated machine, and the
scripts in test/ run the built program. NOTES.md has the rules that a change must keep. A change has
to pass `stet prove --thorough`, and then `stet test --thorough --scripts`.
