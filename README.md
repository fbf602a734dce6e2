# clubscore

Follows a radio club's contest logs as the operators write and correct them, and keeps the shared
score. When a contact is struck out, its credit passes to the next eligible one, or the operators
are told that the station is needed again. It runs on Linux.

## Try it

    stet build -o tmp/clubscore
    cd tmp && mkdir logs
    echo 'QSO: 14025 CW 2027-01-09 1200 W1AW 599 CT K1AB 599 MA' >> logs/ann.log
    echo 'QSO:  7025 CW 2027-01-09 1203 W1AW 599 CT K2CD 599 NY' >> logs/ann.log
    echo 'QSO: 14030 CW 2027-01-09 1201 W1AW 599 CT K1AB 599 MA' >> logs/bob.log
    ./clubscore watch logs board &
    sleep 1; sed -i 's/^QSO/X-QSO/' logs/ann.log
    sleep 2; cat board/score.txt; kill $!

After the two new logs, it prints the correction, and then you see the board:

    ann.log: edited, score 4 -> 1 (-3)
      struck out K1AB on 20m (MA, 2027-01-09 1200)
      struck out K2CD on 40m (NY, 2027-01-09 1203)
      credit for K1AB on 20m passes from ann.log (2027-01-09 1200) to bob.log (2027-01-09 1201)
      NEEDED AGAIN: K2CD on 40m
      NEEDED AGAIN: region NY

- `clubscore watch LOGS OUT` runs until it's killed, which is safe at any time. In OUT it keeps
  score.txt and score.json (the score, what's needed again, and warnings), worked.txt (who has each
  credit) and accepted.state (the accepted logs, for a restart). Use a new OUT for each contest.
  `--settle 1s` is how long an edited log has to stay the same. Changes are noticed at once by
  inotify, and `--poll 5s` is how often every log is read anyway, as a network disk needs.
- `clubscore count LOGS` prints the board for the files exactly as they are now, finished or not.

Either exits with 2 for a wrong command line, and with 1 if it can't start.

## Logs and scoring

Each file in LOGS that ends in .log or .cbr is one operator's log, in Cabrillo. The region is the
last word of the received exchange. To strike out a contact, change `QSO:` to `X-QSO:`, or delete it.

The score is the number of credited contacts times the number of regions among them. For each
station and band, the earliest contact gets the credit. A tie goes to the log whose name sorts
first, and then to the earlier line.

## When an edit is accepted

An append counts as soon as its line is complete. Any other change is held, and the log's last
accepted version stands, until the file has settled, ends with a whole line, and one of these is so:

- No program has it open for writing, and it gets as far as its old last contact, or that contact's
  correction. If the log ended with `END-OF-LOG:`, it has to do so again.
- No program has it open for writing, and it ends with `END-OF-LOG:`. **This is how to confirm that
  you meant to delete a log's last contacts,** since that looks just like a rewrite that died.
- It has as many contacts as before, and a new one at its end. This lets a program keep its log open.

A log that's held, missing or unreadable gets a warning on the board, which says why.

One case can't be caught: a writer that dies, or stalls where its open file can't be seen (as on a
network disk), and leaves exactly the bytes of a finished edit. That takes a rewrite that overwrites
in place, or that inserts or reorders lines. If the writer goes on, the contacts come back.

## What's proved

- The score is always that of a fresh count of the accepted logs, including after a restart.
- Each station and band with a contact that isn't struck out is credited to exactly one such contact:
  the first by time, log name and line. The same logs can't give any other outcome.
- Whatever has counted either still counts or is needed again, never both, and nothing else is needed.
- No accepted contact is changed or withdrawn by a file that can't be read, hasn't settled or ends
  inside a line. Nor is one by a file with fewer contacts that's open for writing, or that has no
  `END-OF-LOG:` and is just the start of the old version, or has lost that mark, or has no contact
  with the call or the minute of the old last one.
- An append is always accepted, and a change to one log leaves the others alone.

The proofs start from logs that have been read, and from what's known of their writers. These are
only tested: reading Cabrillo, telling whether a file has settled or is open, the other reasons to
hold an edit and that finished ones get through, saving and loading, and what's printed and
published. The tests cut rewrites at every byte, cut the power, fill the disk, and run the built
program against real writers that stall and die. With 200,000 contacts, it publishes a change in
about half a second.

The logs are never written to: the runtime lets the program write only in OUT, where it saves just
those four files.
