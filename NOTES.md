# Notes

## Rules that must always hold
1. The score always equals a fresh count of the accepted logs, under the rules in force.
2. Each station and band has exactly one credit, however the station signs, if it has a contact that's neither struck out nor excluded. The earliest of those gets it, with ties settled the same way every time. So a contact that's struck out or excluded never has credit or blocks another's, and any credit that it had passes to the next.
3. A file caught in mid-rewrite never withdraws contacts, even if the watcher restarts meanwhile. The owner has accepted the limits in README.md, "What can't be caught". The contest's rules never affect whether an edit is held.
4. We're told of every station and region that is needed again and within the rules, and of nothing else. Whatever has counted, under any rules, and doesn't now is needed again. What never counted is never needed again, and nothing counts between changes that are accepted together.
5. The watcher never changes an operator's log. It never writes through a link in the output folder.
6. Restarting under the wrong rules, and then the right ones, loses no contact and no need.

## Other rules

### Reading logs
- Files whose names begin with a dot, and subfolders, are ignored. A link, a pipe, a folder or a file of more than 32 MiB (some 400,000 contacts) with a log's name can't be read: `watch` warns of it, and `count` fails.
- A line that can't be read isn't counted, and the rest of its log still is.
- A line that begins with `#` is a comment, whatever follows. Blanks may come between `END-OF-LOG:` and a contact on its line. The mark still counts if other text follows it, even with a contact joined to that.
- Case doesn't matter in calls or regions, and zone 05 is zone 5. A suffix is compared as text, so 07 isn't 7.

### Holding edits
- Any one line but the last can be deleted with no confirmation, even the one just before a struck last contact.
- An edit that deletes contacts and also reorders the rest, or corrects the last one (struck out or not), needs `END-OF-LOG:`, or new contacts until the log is as long as it was. So may one that deletes several lines of the log's last minute, or that strikes out the last contact and deletes a line just before it.
- If a log's last contact has too late a time and is deleted, new contacts don't confirm that until they're later still. It takes `END-OF-LOG:` in a closed file. Correcting it or striking it out has no such wait.
- An `END-OF-LOG:` that has had contacts after it confirms nothing. It takes one more.
- Unreadable lines are told apart by their text, so one that has only moved isn't new.
- Changes are accepted together if one look at the logs accepts them, and a start's new rules go with its first look. Edits that one look finds are looked at together when they've settled, and any appends that were found with them have counted by then.

### Needs
- A need is for just what was counted, in the form that the rules then gave it, and stays until that counts again. So a miscopied call that's corrected is needed again, since others may have skipped that station. Mistaken rules leave their mark too. If K1AB/P has counted as K1AB, and `P` is then taken out of `suffixes`, K1AB is needed until plain K1AB is worked. And if NY is worked and lost again under the wrong `multiply`, the right rules list it as missing, but not as needed again.
- Needs that `suffixes` makes into one station are listed once for a band, with the region and the log of the one that was lost last. They're separate again if the suffix is taken out.
- The contest's hours never hide a need. Under `once`, nor does the band that a listed region was lost on.

### What's printed
- A changed line is reported as a correction if it keeps its call or its minute, and otherwise as a removal and an addition. One that keeps its call, band and minute is matched first. Here, and in deciding whether to hold an edit, the call is as it was logged, with any suffix. A `duplicate:` line names a station, so it has the short call.
- Changes that are accepted together are each printed as a step, in order of name, so a step's score, new region or passed credit may be undone by the next.
- What a restart under other rules loses is on the board, but isn't printed.

### The output folder
- Nothing is published or printed until it's saved. If saving fails, what was accepted still counts, but the old board stays, and the watcher tries again at each poll. A kill can lose printed lines, but not their effect on the board.
- One watcher at a time may use an output folder. It refuses to start if accepted.state can't be decoded, or its needs contradict its logs.
- The output files are saved in the order accepted.state, worked.txt, score.json, score.txt, and a symbolic link stops that file and those after it. A hard link is just replaced. An accepted.state that's a link at the start is still read through it, so one that leads to a log, or out of the folder, keeps the watcher from starting.
- A file that's removed from the output folder comes back at the next change.

### The rules file
- It may begin with a byte-order mark, and its last line needs no line break. A `#` only begins a comment at the start of a line. A band or a region may be listed twice.
- Only one mistake is reported: the first line that's bad or repeated, or else a `to` before `from`, or else a `per-band` without `bands`.
- An empty file limits nothing, but still adds the `Excluded` column.
- A contact that's both struck out and outside the rules is counted as struck, and gets no warning.
