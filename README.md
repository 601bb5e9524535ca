# oilsnap

An olive oil producer's mill, tank farm and bottler count their stock while they go on sending each
other oil. `oilsnap` simulates the three sites on a network that loses, delays and repeats messages
and crashes them. It plays a script, and prints each snapshot and statement.

    stet build
    tmp/main examples/late-marker.oil

prints

    == At the end, tick 11: 1 of 1 snapshot complete
    snapshot farm-1: complete
      mill.press                             780 L
      farm.north                           5,000 L
      bottler.line                            40 L
      in transit mill.press -> farm.north    120 L
      total                                5,940 L

Try these too:

    tmp/main examples/late-marker.oil --trace   # every packet, save and crash
    tmp/main examples/crash.oil                 # a snapshot that's incomplete until a restart
    tmp/main examples/storm.oil --seed 12       # the same script, with other luck
    tmp/main examples/season.oil                # oil that's pressed, bottled and wasted

With no file, it reads standard input. The same script and seed replay the same run. It exits with
0 when the script was played, even if a snapshot is incomplete, and with 2 for a wrong script or
option.

## When a snapshot is incomplete
It has no total, and says whom to chase. With the bottler down from the start, it's

    snapshot farm-1: INCOMPLETE, no part from mill, farm, bottler
      mill awaits a marker from bottler (down)
      farm awaits a marker from bottler (down)
      bottler (down) has not recorded

A site that has both markers "has finished, but its part has not reached" the starter. These lines
say how all three sites stand now. Any figures below them are from the parts that the starter has.

## The books
`press`, `bottle` and `waste` make entries. A snapshot counts an entry just if the entry's own site
had made it, and not undone it, when that site recorded. If it counts any that aren't of 0 liters, a
complete snapshot explains its total by them:

      books: 5,940 L opening + 1,200 L pressed - 300 L bottled - 15 L wasted

`reconcile farm-1 farm-2` prints a statement of what the second counts and the first doesn't:

    == From farm-1 to farm-2
      total of farm-1       5,940 L
      pressed mill.vat      1,200 L
      bottled bottler.line   -300 L
      wasted farm.north       -15 L
      total of farm-2       6,825 L

It has a row for each kind and tank whose sum isn't 0. The two may have different starters, or be
the same snapshot, and their sites may be down. It's refused unless both are complete. It's also
refused if a site recorded the first after the second, and they count different entries of that
site's. For overlapping snapshots, that can be so both ways round.

## Taking back an entry
`undo farm.north` takes back that tank's latest entry that hasn't been undone yet, and later
snapshots leave it out. After these lines, the books say 0 L pressed and 15 L wasted:

    waste farm.north 1500
    undo farm.north
    waste farm.north 15

Another `undo` takes back the entry before. Refused entries and those of 0 liters are passed over,
and transfers are never undone. It's refused if the site is down, the tank has no entry to undo, or
it would take more pressed oil than the tank now holds.

A site that recorded before the `undo` keeps the entry in that snapshot. A statement from there nets
the undo into the entry's own row. If the second snapshot then counts fewer liters of that kind and
tank than the first, the row has the opposite sign, and is marked. If farm-1 had counted the 1,500 L
above, the next statement would give the difference back:

      wasted farm.north (net undone)  1,485 L

## Scripts
A script has a command on each line, and `#` starts a comment. A line ends at LF, CR LF or a lone
CR, in any mix. A SITE is `mill`, `farm` or `bottler`. Oil is in whole liters. Time is in ticks,
from 1 to 1,000,000 in any one command, and passes only in `wait`. The network is perfect until the
script says otherwise.

| Line | What it does |
|-|-|
| `seed 7` | Chooses the run's luck. It's 0 if it's left out |
| `tank mill.press 900` | Declares a tank and its opening stock. `seed` and `tank` lines come first |
| `send mill.press farm.north 120` | Sends oil to a tank at another site |
| `press mill.vat 1200` | Adds oil to a tank at the mill |
| `bottle bottler.line 300` | Takes oil from a tank at the bottler |
| `waste farm.north 15` | Writes off lees or a spill, at any site |
| `undo farm.north` | Takes back that tank's latest entry that hasn't been undone |
| `snapshot farm` | Starts a snapshot there. The farm's are called farm-1, farm-2 and so on |
| `wait 10` | Lets time pass |
| `show` | Prints the snapshots so far, as the end of the script does |
| `reconcile farm-1 farm-2` | Prints the statement between two snapshots. The first may be `opening` |
| `loss 30%`, `repeats 20%` | From now on, that share of packets is lost, and that share of the rest comes twice |
| `delays 1..12` | From now on, a packet takes that long, in place of 1 tick |
| `crashes 5% for 5..20` | From now on, a site that's about to save a message or send to a neighbor has that chance of crashing, and restarts after that long |
| `lose KIND mill farm` | Loses the next `transfer`, `marker`, `part` or `ack` from the mill to the farm |
| `repeat KIND mill farm` | Delivers it twice |
| `delay KIND mill farm 6` | Makes it take 6 ticks. After a long delay, a resent copy gets there first |
| `cut mill farm`, `mend mill farm` | Loses all that they send each other, or stops doing so |
| `crash mill`, `restart mill` | Crashes a site, which stays down until it's restarted |
| `crash mill before saving` | The same, when it next has a message to save. Or `before sending` |

`delay` holds back one packet, and not its resent copies. `cut` makes a marker as late as you like:
cut its link before it's sent, and `mend` the link when it should get through.

Plans for the same kind of packet, sender and receiver befall successive packets, one each, in place
of their luck. So a planned `delay` or `repeat` gets through `loss 100%`.

The time between resends is fixed, so cuts that come at just that interval can lose every try.

Directly before `== At the end`, each `lose`, `repeat`, `delay` or `crash … before` that's still
waiting is listed, in the script's order:

    line 2 planned a fault that never happened

A packet's fault has happened once it befalls a packet, even one that's still on its way. A refused
line isn't listed, nor is a `crash … before` that its site already awaited. `show` lists none of
these, and the exit status is still 0.

## How it works
- **Snapshots** (src/ledger.stet) follow Chandy and Lamport. A site records its tanks when it starts
  a snapshot or first gets its marker, and sends each neighbor a marker. Oil that comes from a
  neighbor between then and that neighbor's marker was in transit. When it has both markers, it
  sends its part to the site that started the snapshot. Snapshots can overlap freely.
- **Books** (src/books.stet) are a site's running sums of its entries, by kind and tank. It records
  them with its tanks, and they reach the starter in its part. A statement (src/statement.stet) is
  the difference of two snapshots' sums. An undo is added to the site's journal, and takes its entry
  out of the sums. Each entry points to its tank's previous one, so an undo takes no search.
- **Links** (src/node.stet) number transfers, markers and parts in one sequence. A message that
  comes early is held until its turn, a repeat is ignored, and what isn't acknowledged is resent.
- **Crashes** take a site's memory, which has its held messages and its timers, and leave its
  ledger. A site sends and acknowledges only what's in its ledger. The ledger stands for a disk on
  which each step is saved whole or not at all. Nothing is written to a real one.

src/cluster.stet joins the three nodes, and src/simulation.stet and src/network.stet add time and luck.

## Memory
A site keeps every message, so memory grows with the run. An unfinished part takes none for its oil
in transit, since it only notes where that is in the site's log. So 2,000 snapshots that can't
finish, each with 200,000 transfers in transit, take about 55 MB.

A finished part has its own list. **Each transfer takes about 64 bytes for each snapshot that lists
it,** or 128 if the part has to travel to the starter. So 1,000 snapshots that each list 50,000
transfers take over 3 GB. Printing also takes about 160 bytes a row, one snapshot at a time.

## What's proved
These hold for every order in which packets are delivered, lost or repeated and sites crash. They
assume that a crash never leaves a save half done. A message is a transfer, a marker or a site's
part of a snapshot. Its sender queues it, and it has arrived only once its receiver has saved it.

**Snapshots**
- A snapshot's total is exactly the opening stock, plus the oil that it counts as pressed, less what
  it counts as bottled and wasted.
- For each kind and tank, it counts just the entries that the site had made, and not undone, when it
  recorded.
- Each tank's figure is what that tank held when its site recorded. A recording is never dropped or
  revised.
- A snapshot lists as in transit just the transfers that left their tank before the sender recorded,
  and hadn't arrived when the receiver did. No site records oil that left after its sender recorded.
- A part holds no list of oil in transit until it's finished. What a run takes in bytes is only
  tested or measured.
- A snapshot has a total only if it has the finished part of all three sites. It does have one
  whenever every queued message has arrived.
- The sites that it lists as missing are just those whose parts it lacks, once each and in order.
- The reason that's worked out for a missing site is true. The site "has not recorded" just if it
  hasn't, and "has finished" just if it has saved both markers. Otherwise it awaits just the
  neighbors whose markers it hasn't saved. If a missing site has finished, it isn't the starter, and
  its part is queued but hasn't arrived.

**Transfers**
- A transfer is queued once, as it was given, for the site that it names. No snapshot, packet or
  crash adds a transfer or takes one back.
- Each tank holds its opening stock, plus the oil that was pressed into it or has arrived for it,
  less the oil that was sent, bottled or wasted from it. Undone entries don't count.
- No tank ever holds less than 0 liters.
- The oil in the tanks and on its way always adds up to the opening stock, plus what's been pressed,
  less what's been bottled and wasted. Undone entries don't count here either.
- A site takes a neighbor's messages in order, and none twice. None counts as acknowledged until
  it's saved.

**Entries and statements**
- An entry is saved at once, as it was given, and at its own site alone. It queues no message, and
  one of 0 liters isn't kept. No snapshot, packet or crash adds an entry or loses one.
- An undo takes back just its tank's latest entry that hasn't been undone, to the liter, and no
  entry is taken back twice. It's saved at once, at its own site alone, and queues no message. No
  snapshot, packet or crash adds an undo or loses one.
- A statement's two totals are those of the complete snapshots that it names, or the opening stock,
  and its rows lead exactly from one to the other.
- For each kind and tank, a statement's rows come to just the entries that the site made between its
  two recordings, less any that it undid in that time, even ones made earlier. So statements that
  follow on from each other count no entry or undo twice, and skip none.
- A row counts as net undone just if the second snapshot counts fewer liters of its kind and tank
  than the first. Putting that in its label is only tested.
- A statement between complete snapshots is refused just if a site recorded the first after the
  second, and they count different entries of that site's.

**The simulation**
- A `send` or an entry is refused just if its own site is down, or it takes more than its tank
  holds. It's never refused because of a snapshot, or because another site is down.
- An `undo` is refused just if its site is down, its tank has no entry to undo, or it would take
  more pressed oil than the tank holds.
- A `snapshot` is refused just if its site is down. Otherwise that site records its tanks.
- A refused command changes nothing.
- A site that's down has no memory, whether it crashed by the script or by chance. Losing its memory
  leaves its ledger as it was.

**Planned faults.** These are about single steps. That over a whole run each plan either happens
once or is listed once is only tested.
- A `lose`, `repeat` or `delay` joins the end of the queue for its kind of packet, sender and
  receiver, and no change to the network takes it away.
- A packet that isn't cut off suffers the oldest plan in its queue, whatever its luck. That plan is
  then used up, and all others still wait.
- A `crash … before` that's accepted is awaited, under the line that first asked for it. When a site
  is checked for a crash that it awaits, it crashes, and just that plan is used up.
- The lines that are worked out for the end of a run are just those of the waiting plans, in order.

**Where the proofs stop.** They begin once the sites have their opening stock and a command has been
read. They end at one snapshot's or statement's figures and reasons, before those are put into words
and tanks get their names. They don't say that a message ever arrives, or that the program can't
stop on a failed check. It checks as it runs that a snapshot's name isn't reused, that no neighbor
sends its marker twice, that a packet is in flight when it's delivered, lost or repeated, and that
tank numbers, acknowledgments and sums are in range.

The compiler also checks that playing a script uses no real clock and no luck but the seed's, and
that showing a snapshot or a statement only reads the simulation.

## What's only tested
- Once the sites are running and packets get through, every message is resent until it's saved. So
  every transfer arrives and every snapshot finishes. An auditor who sees every site at once checks
  this, and each snapshot too (src/auditor.tests).
- The clock and the faults: when packets arrive and are resent, when sites crash and restart, that
  no planned crash is skipped, and that a site does nothing while it's down. A watcher checks random
  scripts' events (src/watcher.tests), and examples check the rates and times.
- Each planned fault happens once or is listed once, under its own line's number. A planner ticks
  off the plans of random scripts against their traces (src/planner.tests).
- All that's printed, including that every snapshot is shown, that each figure stands beside the
  right tank's name, and that each missing site gets its one line, with ` (down)` where it belongs.
  So are the `books:` line, that a statement has one row for each sum that isn't 0, the order of its
  rows, which reason and site its refusal names, and which reason a refused `undo` gives. The
  reports of random scripts are compared with what a bookkeeper works out by name
  (src/bookkeeper.tests).
- Reading scripts and options, whatever the line ends, giving each site the script's opening stock,
  playing each line once and in order, and that a seed replays its run. That includes where oil may
  be pressed and bottled, and the limit on pressing that keeps every sum in range.
- Resending stays quick, however long the backlog and however large a part is. Outages of a million
  ticks, with 200,000 transfers waiting or in transit, have to end within a minute (test/large.sh).
- 1,000 snapshots that can't finish, among 50,000 transfers, are played under a limit of 200 MB
  (src/simulation.tests).
- Large runs: a million transfers with nearly 10,000 snapshots take about 2 s and 300 MB. A million
  entries with 10,000 snapshots and statements take about 1 s and 170 MB, and undoing them all takes
  no longer.
