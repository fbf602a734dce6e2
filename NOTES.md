# Notes

## Open questions
- **What does a log look like?** SPEC.md doesn't say. We read Cabrillo, which contest programs already write, and take the last word of the received exchange as the region.
- **Does a region count once, or once on each band?** Once for the whole contest. Every credited contact is worth one point, and the mode doesn't matter.
- **What if a log's last contacts simply vanish?** That looks exactly like a rewrite that died halfway, so we keep them and tell the operator how to confirm the deletion.

## Rules that must always hold
1. The score always equals a fresh count of the accepted logs.
2. Exactly one contact gets credit for each station and band that the club has worked: the earliest, with ties settled the same way every time.
3. When a contact is struck out, its credit passes to the next eligible contact.
4. A file caught in mid-rewrite never withdraws contacts, even if the watcher restarts meanwhile.
5. We're told of every station and region that is needed again, and never of one that still counts.
6. The watcher never changes an operator's log.
