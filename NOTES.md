# Notes

## Open questions about the spec
- **Is oil pressed, bottled or sold during a run?** The spec speaks only of transfers, so here oil
  neither enters nor leaves, and every finished snapshot equals the opening stock.
- **Who neighbors whom?** There are exactly three sites, and each is a neighbor of the other two.
- **Where does the bookkeeper read a snapshot?** At the site that started it. The other two send
  their parts there over the same unreliable network, and a part that's still on its way is missing.
- REVIEWS.md puts five more choices to the owner, such as how late `delay` can make a marker.

## Rules that must always hold
1. A finished snapshot counts each liter exactly once, in a tank or in transit.
2. Oil is on the right side of the count, however late or early a marker comes: a transfer is in
   transit just if it left before its sender recorded, and arrived after its receiver recorded.
3. A snapshot that's missing a site's part is shown as incomplete, and never has a total.
4. No lost, delayed or repeated message, and no crash, loses oil or delivers it twice.
5. Counting never stops work: a site that's running sends any oil that its tank holds.
6. Once the sites are running and messages get through, every transfer arrives and every snapshot
   finishes.
7. The same script and seed always give the same run.
8. A script plays the same whichever line ends it uses.

## Other rules that a user would notice
- A command that can't be carried out prints a line saying that it's refused, and the run goes on:
  a transfer from a tank that holds too little, a `send`, `snapshot` or `crash … before` at a site
  that's down, or a `restart` of one that's running. A transfer to a site that's down waits for it.
- A script with a mistake in any line plays nothing. The opening stock has to fit in 63 bits.
- Line numbers in mistakes and refusals count CR LF as one line end, as they do LF and a lone CR.
- Tanks have no capacity, a site may have none, and a transfer of 0 liters is allowed.
- An incomplete snapshot names the missing sites, and lists the parts that have come with no sum.
  A site's part isn't finished until it has both markers, so even the starter's can be missing.
- A snapshot is never abandoned. It's read from its starter's ledger, even while that site is down.
- A lost message holds up later ones on its link, transfers included, until it's resent. A site
  resends all that's unacknowledged on a link after twice the longest of the `delays` and 8 ticks
  more, or at once after a restart. The link has one timer, which starts with the oldest of those
  messages, and starts again at each resend or new acknowledgment. So a message that `delay` holds
  back for long is overtaken by its own resent copy.
- At most 64 messages on a link await acknowledgment. The rest wait at the sender.
- `send` and `snapshot` are saved at once, and their packets leave as the next `wait` begins. The
  run ends where the script does, with no extra time to finish.
- A `cut` spares packets that are already on their way. A planned `lose`, `repeat` or `delay` waits
  for a packet that isn't cut off, and that may be a resent one.
- `crash` of a site that's down by chance cancels its restart.
- A `crash … before` waits until it happens, even through another crash and a restart, and the site
  doesn't crash by chance meanwhile. A site can await both kinds. Asking again for one that it
  already awaits changes nothing.
- A site keeps every message that it has sent or received, so memory grows with the run.
