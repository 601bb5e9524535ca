# Notes

## Open questions about the spec
- **Is oil pressed, bottled or sold during a run?** The spec speaks only of transfers, so here oil
  neither enters nor leaves, and every finished snapshot equals the opening stock.
- **Who neighbors whom?** There are exactly three sites, and each is a neighbor of the other two.
- **Where does the bookkeeper read a snapshot?** At the site that started it. The other two send
  their parts there over the same unreliable network, and a part that's still on its way is missing.

## Rules that must always hold
1. A finished snapshot counts each liter exactly once, in a tank or in transit.
2. Oil is on the right side of the count, however late or early a marker comes: a transfer is in
   transit just if it left before its sender recorded, and arrived after its receiver recorded.
3. A snapshot that's missing a site's part is shown as incomplete, and never has a total.
4. No lost, delayed or repeated message, and no crash, loses oil or delivers it twice.
5. Counting never stops work: a site that's running sends any oil that its tank holds.
6. Once the sites are running and messages get through, every transfer arrives and every snapshot
   finishes.
7. The same script and seed always give the same run.
