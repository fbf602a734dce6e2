# Notes

## Open questions
- **What does a log look like?** SPEC.md doesn't say. We read Cabrillo, which contest programs already write, and take the last word of the received exchange as the region.
- **Does a region count once, or once on each band?** Once for the whole contest. Every credited contact is worth one point, and the mode doesn't matter.
- **What if a log's last contacts simply vanish?** That looks exactly like a rewrite that died halfway, so we keep them and tell the operator how to confirm the deletion.
- **What if a rewrite dies, and its program logs on?** That can leave the very bytes of a deletion followed by new contacts, which is how a program that keeps its log open confirms an edit. We accept it, so rule 4 has that limit (README.md, "What can't be caught"). Asking for `END-OF-LOG:` after every such deletion would close most of it, but would hold those programs' logs until someone stepped in.
- **Should a file that we can't ask about count as open?** Linux won't say whether another user's log is open unless the watcher runs as root, and never says on a network disk. We then take it for closed unless inotify saw an unclosed write, and a restart forgets those, so rule 4 has that limit too. Taking it for open would hold each edit to such a log until its operator's next contact.
- **Should a log that's renamed take its contacts along?** Today the old name keeps them, with a warning, so striking them out under the new name does nothing until the old one is retired. A program whose temporary file ends in .log leaves such a copy behind too. We could drop a missing log whose contacts are all in another, but a log that's missing for a moment in its own rewrite, beside a backup, would then lose its protection.

## Rules that must always hold
1. The score always equals a fresh count of the accepted logs.
2. Exactly one contact gets credit for each station and band that the club has worked: the earliest, with ties settled the same way every time.
3. When a contact is struck out, its credit passes to the next eligible contact.
4. A file caught in mid-rewrite never withdraws contacts, even if the watcher restarts meanwhile.
5. We're told of every station and region that is needed again, and never of one that still counts.
6. The watcher never changes an operator's log.

## Other rules
- A log is known by its file's name. One that's removed or renamed keeps its contacts. To retire a log, replace its contents with the line `END-OF-LOG:`. Once the board shows it with no contacts, it can be deleted.
- Files whose names begin with a dot, and subfolders, are ignored. A link, a pipe, a folder or a file of more than 32 MiB (some 400,000 contacts) with a log's name can't be read: `watch` warns of it, and `count` fails.
- While an edit is held, contacts that are appended to that log wait with it.
- A line that can't be read isn't counted. The first ten in each log are listed on the board.
- An edit that loses or changes a contact and gains an unreadable line is held until that line is mended or deleted, or logging resumes. Unreadable lines are told apart by their text.
- An edit that deletes contacts and also reorders the rest, or corrects the last one, needs `END-OF-LOG:`, or new contacts until the log is as long as it was. So may one that deletes several lines of the log's last minute, or that strikes out the last contact and deletes a line just before it.
- If a log's last contact has too late a time and is deleted, new contacts don't confirm that until they're later still. It takes `END-OF-LOG:` in a closed file. Correcting it or striking it out has no such wait.
- A line that begins with `#` is a comment, whatever follows. A contact that's joined to a header isn't counted, and gets a warning, but one that directly follows `END-OF-LOG:` counts.
- An `END-OF-LOG:` that has had contacts after it confirms nothing. It takes one more.
- Case doesn't matter in calls or regions, zone 05 is zone 5, and K1AB/P is another station than K1AB.
- A changed line is reported as a correction if it keeps its call or its minute, and otherwise as a removal and an addition. One that keeps its call, band and minute is matched first.
- A miscopied call that's corrected is needed again, since others may have skipped that station. It stays listed until it's worked on that band.
- Nothing is published or printed until it's saved. If saving fails, the old board stays, and the watcher tries again at each poll. A kill can lose printed lines, but not their effect on the board.
- One watcher at a time may use an output folder. It refuses to start if accepted.state can't be decoded, or its needs contradict its logs. That file has no checksum.
- A file that's removed from the output folder comes back at the next change.
