# Notes

## Open questions
None.

## The owner's decisions
- There are exactly three sites, and each is a neighbor of the other two.
- A snapshot's figures are read at the site that started it. The other two send their parts there
  over the same unreliable network, and a part that's still on its way is missing.
- Oil enters by `press`, and leaves by `bottle` and `waste`. Each of those lines is an entry.
- `undo` takes back a tank's latest entry that hasn't been undone, and never a transfer.
- A statement nets an undo into its entry's row, and gives it no row of its own.
- `undo` passes over a refused entry without a word.
- `delay` holds back one packet, and not its resent copies.
- Plans for the same kind of packet, sender and receiver befall successive packets, one each, in
  place of their luck. So a planned `delay` or `repeat` gets through `loss 100%`.
- The time between resends is fixed, so cuts that come at just that interval can lose every try.
- A transfer may queue behind markers.
- Tank names are compared exactly, even if they look alike.

## Rules that must always hold
1. A finished snapshot counts each liter exactly once, in a tank or in transit.
2. Oil is on the right side of the count, however late or early a marker comes: a transfer is in
   transit just if it left before its sender recorded, and arrived after its receiver recorded.
3. A snapshot that's missing a site's part is shown as incomplete, and never has a total.
   Showing it changes nothing in the run.
4. No lost, delayed or repeated message, and no crash, loses oil or delivers it twice.
5. Counting never stops work: a site that's running sends any oil that its tank holds.
6. Once the sites are running and messages get through, every transfer arrives and every snapshot
   finishes.
7. The same script and seed always give the same run.
8. A script plays the same whichever line ends it uses.
9. Each site that's missing from a snapshot has exactly one line that says why, and what it says is
   true at that moment. A complete snapshot has none.
10. A snapshot counts an entry just if the entry's own site had made it, and not undone it, when
    that site recorded, whenever the snapshot was started. A later `undo` doesn't revise it.
11. A complete snapshot's total is exactly the opening stock, plus the oil that it counts as
    pressed, less what it counts as bottled and wasted, whatever is lost, late or crashes.
12. A statement's rows lead exactly from one complete snapshot's total, or the opening stock, to the
    other's. Statements that follow on from each other count no entry twice, and skip none. Asking
    for one changes nothing in the run.
13. No snapshot holds up an entry, and no crash loses or repeats one.
14. An `undo` takes back exactly one entry, to the liter, and no entry is taken back twice, whatever
    crashes.
15. No tank ever holds less than 0 liters.
16. A statement marks as ` (net undone)` just the rows where more oil was undone than entered.
17. Every planned fault that's accepted, other than a crash that's already awaited, either happens
    once or is listed once at the end, and never both.

## Other rules that a user would notice
- A command that can't be carried out prints a line saying that it's refused, and the run goes on:
  a `send`, entry, `snapshot` or `crash … before` at a site that's down, or else a `send`, `bottle`
  or `waste` from a tank that holds too little, or a `restart` of a site that's running. A transfer
  to a site that's down waits for it.
- A script with a mistake in any line plays nothing. The opening stock plus all `press` lines, even
  those that would be refused or are undone, has to fit in 63 bits. The first line past that is the
  mistake.
- Line numbers in mistakes and refusals count CR LF as one line end, as they do LF and a lone CR.
- Tanks have no capacity, a site may have none, and a transfer of 0 liters is allowed.
- An entry is saved at once and sends no packet, so it never sets off a crash, planned or by chance.
  One of 0 liters is traced, and refused at a site that's down, but it counts for nothing. So it's
  never the reason that a statement is refused.
- An `undo` is saved at once too, and sets off no crash. It passes over refused entries and those of
  0 liters, but not those that a snapshot has counted. It's refused if its site is down, or else if
  the tank has no entry to undo, or else if it would take more pressed oil than the tank holds. The
  same entry is then still next.
- The `books:` line doesn't affect the width of the rows, but ` (net undone)` does. A statement's
  rows are those pressed, then bottled, then wasted, with tanks in a snapshot's order.
- `reconcile` checks that the first snapshot has been started and is complete, then the second, and
  then that they're in order. They aren't if a site recorded the first after the second, and the two
  count different entries of that site's, even ones that cancel out. It names the first such site of
  mill, farm and bottler. So a statement never runs backward over an `undo` of a counted entry, but
  an entry that was both made and undone between the two recordings is never a reason to refuse.
- The number in a snapshot's name may have leading zeros, like a script's other numbers, so
  `farm-01` is read and printed as `farm-1`. It may be of any size, and one that no run could reach
  is refused like any snapshot that hasn't been started.
- An incomplete snapshot names the missing sites, and lists the parts that have come with no sum.
  A site's part isn't finished until it has both markers, so even the starter's can be missing.
- The lines that say why come directly under the heading, in the order mill, farm, bottler, and
  don't affect the width of the rows. A site has not recorded, or awaits each neighbor whose marker
  it hasn't saved, or has finished though its part has not reached the starter. A marker or part
  that came early and is only held hasn't come yet.
- Those lines say how all three sites stand now, with ` (down)` after each name of a site that's
  down for any reason. Figures come only from the parts that the starter has.
- A snapshot is never abandoned. Its figures are read from its starter's ledger, even while that
  site is down.
- A lost message holds up later ones on its link, transfers included, until it's resent. A site
  resends all that's unacknowledged on a link after twice the longest of the `delays` and 8 ticks
  more, or at once after a restart. The link has one timer, which starts with the oldest of those
  messages, and starts again at each resend or new acknowledgment. So a message that `delay` holds
  back for long is overtaken by its own resent copy.
- At most 64 messages on a link await acknowledgment. The rest wait at the sender.
- `send` and `snapshot` are saved at once, and their packets leave as the next `wait` begins. The
  run ends where the script does, with no extra time to finish.
- A `cut` spares packets that are already on their way. A planned `lose`, `repeat` or `delay` waits
  for a packet that isn't cut off, and that may be a resent one.
- `crash` of a site that's down by chance cancels its restart.
- A `crash … before` waits until it happens, even through another crash and a restart, and the site
  doesn't crash by chance meanwhile. A site can await both kinds. Asking again for one that it
  already awaits changes nothing.
- Counting through an outage has to take little memory while the parts can't finish: under 200 MB
  for 1,000 snapshots among 50,000 transfers, and under 500 MB for 2,000 among 200,000.
