# Notes

## Open questions
None.

## Rules that must always hold
1. A complete snapshot counts each liter exactly once, in a tank or in transit. Its total is exactly
   the opening stock, plus the oil that it counts as pressed, less what it counts as bottled and
   wasted, whatever is lost, late or crashes.
2. Oil is on the right side of the count, however late or early a marker comes: a transfer is in
   transit just if it left before its sender recorded, and arrived after its receiver recorded.
3. A snapshot counts an entry just if the entry's own site had made it, and not undone it, when that
   site recorded, whenever the snapshot was started. A later `undo` doesn't revise it.
4. A snapshot that's missing a site's part is shown as incomplete, and never has a total. Each
   missing site, and no other, has exactly one line that says why, which is true at that moment.
5. A statement's rows lead exactly from one complete snapshot's total, or the opening stock, to the
   other's. Statements that follow on from each other count no entry twice, and skip none.
6. A statement marks as ` (net undone)` just the rows where more oil was undone than entered.
7. No lost, delayed or repeated message, and no crash, loses oil or delivers it twice. No crash
   loses or repeats an entry.
8. An `undo` takes back exactly one entry, to the liter, and no entry is taken back twice, whatever
   crashes.
9. No tank ever holds less than 0 liters.
10. Counting never stops work: a site that's running sends any oil that its tank holds, and no
    snapshot holds up an entry.
11. Once the sites are running and messages get through, every transfer arrives and every snapshot
    finishes. A snapshot is never abandoned.
12. Every planned fault that's accepted, other than a crash that's already awaited, either happens
    once or is listed once at the end, and never both.
13. The same script and seed always give the same run, whichever line ends the script uses.
14. Showing a snapshot or asking for a statement changes nothing in the run.

## Other rules that a user would notice

### Scripts
- Tank names are compared exactly, even if they look alike, as the owner decided.
- Tanks have no capacity, a site may have none, and a transfer of 0 liters is allowed.
- The opening stock plus all `press` lines, even those that would be refused or are undone, has to
  fit in 63 bits. The first line past that is the mistake.
- Line numbers in mistakes and refusals count CR LF as one line end, as they do LF and a lone CR.
- The number in a snapshot's name may have leading zeros, like a script's other numbers, so
  `farm-01` is read and printed as `farm-1`. It may be of any size, and one that no run could reach
  is refused like any snapshot that hasn't been started.
- The run ends where the script does, with no extra time to finish.

### Transfers and entries
- `send` and `snapshot` are saved at once, and their packets leave as the next `wait` begins.
- An entry or an `undo` never sets off a crash, planned or by chance.
- A `send` or an entry at a site that's down is refused for that reason, even if its tank also holds
  too little. A transfer to a site that's down waits for it.
- An entry of 0 liters is traced, and refused at a site that's down, but it counts for nothing. So
  it's never the reason that a statement is refused.

### Snapshots and statements
- The lines that say why a snapshot is incomplete come directly under its heading, in the order
  mill, farm, bottler. To them, a marker or part that came early and is only held hasn't come yet.
- A snapshot's figures can be read even while its starter is down.
- Only rows affect the width of the rows. That includes a ` (net undone)`, but not the `books:` line
  or the lines that say why a snapshot is incomplete.
- A statement's rows are those pressed, then bottled, then wasted, with tanks in a snapshot's order.
- `reconcile` checks that the first snapshot has been started and is complete, then the second, and
  then that they're in order. If they aren't, it names the first site at fault of mill, farm and
  bottler. Entries that cancel out still count as different. So a statement never runs backward over
  an `undo` of a counted entry, but an entry that was both made and undone between the two
  recordings is never a reason to refuse.
- Counting through an outage has to take little memory while the parts can't finish: under 200 MB
  for 1,000 snapshots among 50,000 transfers, and under 500 MB for 2,000 among 200,000.

### The network
- A transfer may queue behind markers, as the owner decided.
- At most 64 messages on a link await acknowledgment. The rest wait at the sender.
- A lost message holds up later ones on its link, transfers included, until it's resent. A site
  resends all that's unacknowledged on a link after twice the longest of the `delays` and 8 ticks
  more, or at once after a restart. The link has one timer, which starts with the oldest of those
  messages, and starts again at each resend or new acknowledgment.
- A `cut` spares packets that are already on their way. A planned `lose`, `repeat` or `delay` waits
  for a packet that isn't cut off, and that may be a resent one.

### Crashes
- A `crash … before` is refused at a site that's down, and a `restart` at one that's running.
- `crash` of a site that's down by chance cancels its restart.
- A `crash … before` waits until it happens, even through another crash and a restart, and the site
  doesn't crash by chance meanwhile. A site can await both kinds. Asking again for one that it
  already awaits changes nothing.
