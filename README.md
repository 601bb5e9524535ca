# oilsnap

An olive oil producer's bookkeeper needs to count the stock while the mill, the tank farm and the
bottler go on sending each other oil. Such a count is called a snapshot. `oilsnap` simulates the
three sites on a network that can lose, delay and repeat their messages, and it can crash them too.
You describe a run in a script, and it prints the snapshots.

## A first count
This is the whole of examples/first-count.oil:

    # The farm starts a count while 120 liters are on their way to it.
    tank mill.vat 900
    tank farm.north 5000
    tank bottler.line 40

    send mill.vat farm.north 120
    snapshot farm
    wait 3

Build the program, and play the script:

    stet build
    tmp/main examples/first-count.oil

The program prints:

    == At the end, tick 3: 1 of 1 snapshot complete
    snapshot farm-1: complete
      mill.vat                             780 L
      farm.north                         5,000 L
      bottler.line                          40 L
      in transit mill.vat -> farm.north    120 L
      total                              5,940 L

The 120 liters had left the mill and hadn't reached the farm, so they're counted once, in transit.
There are more scripts to try:

    tmp/main examples/first-count.oil --trace   # the same run, with all that happens in it
    tmp/main examples/late-marker.oil           # messages that overtake each other
    tmp/main examples/crash.oil                 # a snapshot that's incomplete until a restart
    tmp/main examples/storm.oil --seed 12       # faults by chance, with 12 as the script's seed
    tmp/main examples/season.oil                # oil that's pressed, bottled and wasted

With no file, the program reads standard input. The same script and seed replay the same run. It
exits with 0 when the script was played, even if a snapshot is incomplete. If an option or any line
of the script is wrong, it plays nothing and exits with 2.

## How a snapshot is taken
There are exactly three sites, and each is a neighbor of the other two. Any of them can start a
snapshot, and is then that snapshot's **starter**. Snapshots can overlap freely.

1. The starter records what its tanks hold, and sends each neighbor a **marker**. That's a message
   which separates the transfers of oil sent before the recording from those sent after it.
2. When another site first gets a marker, it records its own tanks and sends its own markers.
3. Oil that comes from a neighbor after a site has recorded, but ahead of that neighbor's marker,
   is counted as **in transit**.
4. A site's recording and the oil in transit to it are its **part** of the snapshot. The part is
   finished once the site has both neighbors' markers. The other two sites then send their parts to
   the starter, over the same unreliable network.

A snapshot's figures are read at its starter. It's **complete** once the starter has all three
finished parts, and a part that's still on its way is missing.

Transfers, markers and parts are all **messages**. The receiver saves each message and answers with
an acknowledgment, or **ack**, and the sender resends the message until that comes. Each copy of a
message or an ack that crosses the network is a **packet**.

## Writing a script
A script has a command on each line, and `#` starts a comment. A line ends at LF, CR LF or a lone
CR, in any mix. A site is `mill`, `farm` or `bottler`, and a tank's name begins with its site. Oil
is in whole liters. Time is in ticks, from 1 to 1,000,000 in any one command, and passes only in
`wait`.

| Line | What it does |
|-|-|
| `seed 7` | Chooses the run's luck. It's 0 if it's left out |
| `tank mill.vat 900` | Declares a tank and its opening stock. `seed` and `tank` lines come first |
| `send mill.vat farm.north 120` | Sends oil to a tank at another site |
| `press mill.vat 1200` | Adds oil to a tank at the mill |
| `bottle bottler.line 300` | Takes oil from a tank at the bottler |
| `waste farm.north 15` | Writes off lees or a spill, at any site |
| `undo farm.north` | Takes back that tank's latest entry that hasn't been undone |
| `snapshot farm` | Starts a snapshot there. The farm's are called farm-1, farm-2 and so on |
| `wait 10` | Lets time pass |
| `show` | Prints the snapshots so far, as the end of the script does |
| `reconcile farm-1 farm-2` | Prints the statement between two snapshots. The first may be `opening` |

A command that can't be carried out, such as a `send` of more than its tank holds, is **refused**.
The program prints the line's number and the reason, and the run goes on.

### Faults
The network is perfect, and no site crashes, until the script says otherwise.

| Line | What it does |
|-|-|
| `loss 30%`, `repeats 20%` | From now on, that share of packets is lost, and that share of the rest comes twice |
| `delays 1..12` | From now on, a packet takes that long, in place of 1 tick |
| `crashes 5% for 5..20` | From now on, a site that's about to save a message or send to a neighbor has that chance of crashing, and restarts after that long |
| `lose KIND mill farm` | Loses the next `transfer`, `marker`, `part` or `ack` from the mill to the farm |
| `repeat KIND mill farm` | Delivers it twice |
| `delay KIND mill farm 6` | Makes it take 6 ticks. After a long delay, a resent copy gets there first |
| `cut mill farm`, `mend mill farm` | Loses all that they send each other, or stops doing so |
| `crash mill`, `restart mill` | Crashes a site, which stays down until it's restarted |
| `crash mill before saving` | The same, when it next has a message to save. Or `before sending` |

`delay` holds back one packet, and not its resent copies. `cut` makes a marker as late as you like:
cut its link before it's sent, and `mend` the link when it should get through.

The time between resends is fixed, so cuts that come at just that interval can lose every try.

A `lose`, `repeat`, `delay` or `crash … before` is a **plan**, which waits until its fault can
happen. Plans for the same kind of packet, sender and receiver befall successive packets, one each,
in place of their luck. So a planned `delay` or `repeat` gets through `loss 100%`.

Directly before `== At the end`, each plan that's still waiting is listed, in the script's order:

    line 2 planned a fault that never happened

A packet's fault has happened once it befalls a packet, even one that's still on its way. A refused
line isn't listed, nor is a `crash … before` that its site already awaited. `show` lists none of
these, and the exit status is still 0.

## When a snapshot is incomplete
An incomplete snapshot has no total. It names the sites whose parts are missing, and has a line for
each that says why. Add `crash bottler` before the `send` in the first script, and the snapshot is:

    snapshot farm-1: INCOMPLETE, no part from mill, farm, bottler
      mill awaits a marker from bottler (down)
      farm awaits a marker from bottler (down)
      bottler (down) has not recorded

A missing site that has both markers "has finished, but its part has not reached" the starter. These
lines say how all three sites stand now, with ` (down)` after each name of a site that's down for
any reason. Any figures below them are from the parts that the starter has.

## Entries and statements
Oil enters the firm by `press`, and leaves it by `bottle` and `waste`. Each of those lines is an
**entry**. A snapshot counts an entry just if the entry's own site had made it, and not undone it,
when that site recorded. If it counts any that aren't of 0 liters, a complete snapshot explains its
total by them, as the second one in examples/season.oil does:

      books: 5,940 L opening + 1,200 L pressed - 300 L bottled - 15 L wasted

`reconcile farm-1 farm-2` prints a **statement** of what the second counts and the first doesn't:

    == From farm-1 to farm-2
      total of farm-1       5,940 L
      pressed mill.vat      1,200 L
      bottled bottler.line   -300 L
      wasted farm.north       -15 L
      total of farm-2       6,825 L

A statement has a row for each kind of entry and tank whose sum isn't 0. The two snapshots may have
different starters, or be the same one, and their sites may be down. The statement is refused unless
both are complete. It's also refused if a site recorded the first after the second, and they count
different entries of that site's. For overlapping snapshots, that can be so both ways round.

## Taking back an entry
`undo farm.north` takes back that tank's latest entry that hasn't been undone yet, and later
snapshots leave it out. After these lines, the books say 0 L pressed and 15 L wasted:

    waste farm.north 1500
    undo farm.north
    waste farm.north 15

Another `undo` takes back the entry before, even if a snapshot has counted it. Refused entries and
those of 0 liters are passed over without a word, and transfers are never undone. An `undo` is
refused if the site is down, or else if the tank has no entry to undo, or else if it would take more
pressed oil than the tank now holds. The same entry is then still next.

A site that recorded before the `undo` keeps the entry in that snapshot. A statement from there nets
the undo into the entry's row, and gives it no row of its own. If the second snapshot then counts
fewer liters of that kind and tank than the first, the row has the opposite sign, and is marked. If
farm-1 had counted the 1,500 L above, the next statement would give the difference back:

      wasted farm.north (net undone)  1,485 L

## Time and memory
These figures were measured by hand. A million transfers with nearly 10,000 snapshots take about 2 s
and 300 MB. A million entries with 10,000 snapshots and statements take about 1 s and 170 MB, and
undoing them all takes no longer.

A site keeps every message, so memory grows with the run. An unfinished part takes none for its oil
in transit, since it only notes where that is in the site's log. So 2,000 snapshots that can't
finish, each with 200,000 transfers in transit, take about 55 MB.

A finished part has its own list. **Each transfer takes about 64 bytes for each snapshot that lists
it,** or 128 if the part has to travel to the starter. So 1,000 snapshots that each list 50,000
transfers take over 3 GB. Printing also takes about 160 bytes a row, one snapshot at a time.

## How the code is laid out
- Each site's rules are in src/ledger.stet, and follow Chandy and Lamport's algorithm. A site's
  **ledger** is all that it has saved. It stands for a disk on which each step is saved whole or not
  at all. Nothing is written to a real one.
- src/books.stet keeps a site's journal of entries and undos, and their running sums by kind and
  tank. The site records those sums with its tanks, and they reach the starter in its part.
  src/statement.stet takes the difference of two snapshots' sums.
- src/link.stet and src/node.stet number the messages from one site to another in one sequence. A
  message that comes early is held until its turn, and a repeat is ignored. A crash takes a site's
  memory, which has its held messages and its timers, and leaves its ledger. So a site sends and
  acknowledges only what's in its ledger.
- src/cluster.stet joins the three sites, and src/simulation.stet and src/network.stet add time and
  luck.
- src/script.stet reads a script, and src/main.stet plays it. src/report.stet puts the results into
  words, and src/timeline.stet does so for the trace.
- Claims stand beside the code that they're about, and src/proofs/ has the longer arguments.
- A module's tests are beside it. Those that run the whole command are in src/main.tests and, by
  subject, in src/end_to_end/. The scripts in test/ run the built program.

Run `stet prove --thorough` to prove the claims, and `stet test --thorough --scripts` for the tests.

## What's proved
These hold for every order in which packets are delivered, lost or repeated and sites crash. They
assume that a crash never leaves a save half done. A message is queued by its sender, and has
arrived only once its receiver has saved it.

**Snapshots**
- A snapshot's total is exactly the opening stock, plus the oil that it counts as pressed, less what
  it counts as bottled and wasted.
- For each kind and tank, it counts just the entries that the site had made, and not undone, when it
  recorded.
- Each tank's figure is what that tank held when its site recorded. A recording is never dropped or
  revised.
- A snapshot lists as in transit just the transfers that left their tank before the sender recorded,
  and hadn't arrived when the receiver did. No site records oil that left after its sender recorded.
- A part holds no list of oil in transit until it's finished.
- A snapshot has a total only if it has the finished part of all three sites. It does have one
  whenever every queued message has arrived.
- The sites that it lists as missing are just those whose parts it lacks, once each and in order.
- The reason that's worked out for a missing site is true. The site "has not recorded" just if it
  hasn't, and "has finished" just if it has saved both markers. Otherwise it awaits just the
  neighbors whose markers it hasn't saved. If a missing site has finished, it isn't the starter, and
  its part is queued but hasn't arrived.

**Transfers**
- A transfer is queued once, as it was given, for the site that it names. No snapshot, packet or
  crash adds a transfer or takes one back.
- Each tank holds its opening stock, plus the oil that was pressed into it or has arrived for it,
  less the oil that was sent, bottled or wasted from it. Undone entries don't count.
- No tank ever holds less than 0 liters.
- The oil in the tanks and on its way always adds up to the opening stock, plus what's been pressed,
  less what's been bottled and wasted. Undone entries don't count here either.
- A site takes a neighbor's messages in order, and none twice. None counts as acknowledged until
  it's saved.

**Entries and statements**
- An entry is saved at once, as it was given, and at its own site alone. It queues no message, and
  one of 0 liters isn't kept. No snapshot, packet or crash adds an entry or loses one.
- An undo takes back just its tank's latest entry that hasn't been undone, to the liter, and no
  entry is taken back twice. It's saved at once, at its own site alone, and queues no message. No
  snapshot, packet or crash adds an undo or loses one.
- A statement's two totals are those of the complete snapshots that it names, or the opening stock,
  and its rows lead exactly from one to the other.
- For each kind and tank, a statement's rows come to just the entries that the site made between its
  two recordings, less any that it undid in that time, even ones made earlier. So statements that
  follow on from each other count no entry or undo twice, and skip none.
- A row counts as net undone just if the second snapshot counts fewer liters of its kind and tank
  than the first.
- A statement between complete snapshots is refused just if a site recorded the first after the
  second, and they count different entries of that site's.

**The simulation**
- A `send` or an entry is refused just if its own site is down, or it takes more than its tank
  holds. It's never refused because of a snapshot, or because another site is down.
- An `undo` is refused just if its site is down, its tank has no entry to undo, or it would take
  more pressed oil than the tank holds.
- A `snapshot` is refused just if its site is down. Otherwise that site records its tanks.
- A refused command changes nothing.
- A site that's down has no memory, whether it crashed by the script or by chance. Losing its memory
  leaves its ledger as it was.

**The single steps of a planned fault**
- A `lose`, `repeat` or `delay` joins the end of the queue for its kind of packet, sender and
  receiver, and no change to the network takes it away.
- A packet that isn't cut off suffers the oldest plan in its queue, whatever its luck. That plan is
  then used up, and all others still wait.
- A `crash … before` that's accepted is awaited, under the line that first asked for it. When a site
  is checked for a crash that it awaits, it crashes, and just that plan is used up.
- The lines that are worked out for the end of a run are just those of the waiting plans, in order.

**Where the proofs stop.** They begin once the sites have their opening stock and a command has been
read. They end at one snapshot's or statement's figures and reasons, before those are put into words
and tanks get their names. They don't say that a message ever arrives, or that the program can't
stop on a failed check. It checks as it runs that a snapshot's name isn't reused, that no neighbor
sends its marker twice, that a packet is in flight when it's delivered, lost or repeated, and that
tank numbers, acknowledgments and sums are in range.

The compiler also checks that playing a script uses no real clock and no luck but the seed's, and
that showing a snapshot or a statement only reads the simulation.

## What's only tested
- Once the sites are running and packets get through, every message is resent until it's saved. So
  every transfer arrives and every snapshot finishes. An auditor who sees every site at once checks
  this, and each snapshot too (src/auditor.tests).
- Packets arrive and are resent on time, sites crash and restart when they should, no planned crash
  is skipped, and a site does nothing while it's down. A watcher checks random scripts' events
  (src/watcher.tests), and examples check the rates and times.
- A packet is matched to the plans for its own kind, sender and receiver, and a `cut` or `mend`
  affects just the link that it names (src/network.tests).
- Over a whole run, each planned fault happens once or is listed once, under its own line's number.
  A planner ticks off the plans of random scripts against their traces (src/planner.tests).
- All that's printed is only tested. Every snapshot is shown, each figure stands beside the right
  tank's name, and each missing site gets its one line, with ` (down)` where it belongs. The
  `books:` line has the right sums. A statement has one row for each sum that isn't 0, in order,
  with ` (net undone)` where it belongs. A refusal gives the right reason and site. The reports of
  random scripts are compared with what a bookkeeper works out by name (src/bookkeeper.tests).
- Scripts and options are read rightly, whatever the line ends. That includes where oil may be
  pressed and bottled, and the limit on pressing that keeps every sum in range. Each site is given
  the script's opening stock, each line is played once and in order, and a seed replays its run.
- Resending stays quick, however long the backlog and however large a part is. Outages of a million
  ticks, with 200,000 transfers waiting or in transit, have to end within a minute. So do runs of a
  million transfers, entries or undos (test/large.sh).
- Counting through an outage takes little memory. 1,000 snapshots that can't finish, among 50,000
  transfers, are played under a limit of 200 MB (src/simulation.tests).
