# Reviews

## 2027-01-06, independent review
Tried, through the built program:
- 1,500 random scripts with up to 100% loss, repeats and crashes, and tanks of up to 10^17 liters,
  against a separate tally of each tank. Every snapshot added up, and once the sites stayed up,
  every one finished.
- Odd text (a byte-order mark, CR LF, tabs, `#` and control characters in names), a script twice
  over, a link, a pipe, a folder, a full disk, and the program's output as its input.
- Long outages with backlogs, many tanks and many snapshots, and two planned faults that meet.
- The last author's two loose ends. 32 million lost packets leave no memory behind, and the prover
  refuses a slip that misnumbers snapshots.

No wrong total or tank figure turned up.

### Bugs, all since fixed
1. **A planned crash can silently never happen.** README.md says that a site crashes when it next
   has something to send, so the farm should crash at tick 0 here. It sent its oil and stayed up, and
   no line was refused. So a script can seem to survive a crash that it never had.

       tank mill.a 9
       tank farm.b 9
       crash farm before sending
       crash farm before saving
       send farm.b mill.a 4
       wait 3

   The plan is also lost if the fourth line is replaced by `crash farm` and `restart farm`.
2. **Waiting for a site that's down takes minutes, if it's owed a part with much oil in transit.**
   Give 200,000 lines of `send mill.press farm.north 1`, and then `cut mill farm`,
   `snapshot bottler`, `wait 3`, `crash bottler`, `mend mill farm`, `wait 1000000`. It should take
   about a second, as such a backlog does with the bottler up. It was stopped after 4 minutes. With
   50,000 transfers it took 50 s.
3. **NOTES.md gives the wrong time for a resend.** With `delays 5`, send a transfer, wait a tick, and
   send another that's lost. By NOTES.md it's resent at tick 19, and it was at 27. That's a fair time,
   counted from when the first one was acknowledged, so it's the note that's wrong.

### Claims
No claim stopped the simulation from shipping oil that nobody ordered, or from leaving a snapshot off
its list. Both are now proved. README.md now also says that handing the sites their opening stock,
and showing every snapshot, are only tested.

### For the owner to decide
All have since been decided, and NOTES.md has the answers.
- **Should `delay` be able to make a marker very late?** It holds back one packet, and the sender
  resends. After `delay marker mill farm 50`, the farm has the marker at tick 11, and only `--trace`
  shows why. To be later takes a `cut`, or a `delay` for each copy. It could hold the copies too.
- **Should an incomplete snapshot say which site holds it up?** With just the bottler down, it says
  "no part from mill, farm, bottler" and lists nothing, since the others lack the bottler's marker.
  It could say whose marker or part is awaited.
- **May a transfer wait behind counting?** It's never refused for that, but it shares its link's
  queue. Sent after 1,000 snapshots, one arrived at tick 31 in place of 1. Markers could have their
  own queue.
- **Should two tanks whose names look alike be refused?** `mill.depósito` can be declared twice, with
  its accent encoded in two ways. Both are counted rightly, but their rows look the same.
- **Should lines that end in a lone CR be read?** Such a file is one line, so if it starts with a
  comment, it plays nothing and exits with 0.

## 2027-01-06, second independent review, after entries, statements and `undo`
Tried, through the built program:
- 4,000 random scripts with every command and fault, mixed line ends, and amounts near 63 bits,
  against a separate tally that took only the timing from `--trace`. It checked every snapshot,
  reason, `books:` line, statement and refusal, including 26,000 undos and 36,000 statements. Once
  the faults stopped, every transfer arrived and every snapshot finished.
- 2^63 - 1 liters pressed, sent, bottled, wasted and undone, with a statement across each step.
- Odd names, numbers and line ends, a byte-order mark, a script twice over or cut short, a link, a
  folder, a full disk, and the program's output as its input.
- 20,000 tanks, a million refused undos, 400,000 planned faults, 100 million idle ticks (10 s), and
  10,000 statements of a snapshot with 200,000 transfers in transit (8 s).

### Bugs
None found.

### Claims
README.md said that a statement takes off just the undos of entries made between its snapshots. It
also takes off those of earlier entries, as its claim says. And a snapshot is sure of a total once
every queued message is saved, and not just every one that's left its site. README.md now says
both. It also says that the proofs assume that no crash tears a save, and don't cover playing each
line once and in order.

### For the owner to decide
All have since been decided, and NOTES.md and README.md have the answers.
- **Should a statement mark oil that an `undo` gave back?** This is the open question in NOTES.md.
  The rows add up, but only a missing minus sign shows that `wasted farm.north  1,485 L` is oil
  regained, so it's easily read as a loss. It also hides the 15 L that was wasted in that period.
- **Should `undo` pass over a refused entry without a word?** The ticket asks for that. But after
  `waste farm.north 15`, a mistyped `waste farm.north 9000` that's refused, and `undo farm.north`,
  it's the good entry that's gone. Only `--trace` says which one was taken back.
- **Is it all right that many snapshots during one long outage take gigabytes?** NOTES.md says only
  that memory grows with the run. Give `crash bottler` and `cut mill farm`, then 1,000 rounds of 50
  transfers from the mill to the farm, `snapshot farm` and `wait 1`, and then `mend mill farm` and
  `wait 10000`. That takes 1.5 GB to print 4,000 lines, and 2,000 rounds of 100 take 12 GB. Both end
  within 3 s. Were the bottler restarted, those snapshots would list 25 and 200 million rows.

## 2027-01-06, third independent review, of the clock, the faults and the command line
The second review took its timing from `--trace`, so this one checked that timing. Tried, through
the built program:
- 5,000 random scripts whose faults are planned, or set to 0% or 100%, against a model of the whole
  run. All 3.3 million lines matched, with every packet, resend, crash and restart at its tick, and
  backlogs on both sides of 64. The model was written after reading the code, so it could share a
  misreading.
- The rates of `loss`, `repeats` and `crashes`, from 1% to 99% (50% for crashes), and the spread of
  delays and downtimes. Each was within a percentage point of what was asked for.
- 1,000 scripts with luck. Leaving out `show`, `reconcile`, refused lines or `--trace`, splitting
  each `wait`, and moving the seed into the script changed nothing in the run.
- 1,500 scripts with no `undo` against the build from before it, and 1,500 with no entries against
  the build from before those. They print and trace the same, byte for byte.
- 20,000 scripts with one word damaged. None panicked, no wrong word was accepted, and each mistake
  gave one line and played nothing.
- Extreme seeds, wrong options, odd file names, a slow pipe, a named pipe, closed standard streams,
  UTF-16, wide characters in names, a 10 MB name and a 300 MB comment.
- Crashes by chance under delays of up to a million ticks, 200,000 restarts over a backlog, 200,000
  cuts and mends, 200,000 tanks, and 200,000 snapshots among entries. The slowest run, a million
  ticks of `crashes 100% for 1`, took 7 s.

### Bugs
None found. What README.md calls proved wasn't checked again, as the issue asked.

### For the owner to decide
All have since been decided, and NOTES.md and README.md have the answers.
- **Should a run say that a planned fault never happened?** `lose part farm mill`, `snapshot farm`
  and `wait 5` lose nothing, since parts go to the starter, and the run prints a complete snapshot
  with no warning. A `crash mill before saving` that never comes also turns off the mill's crashes
  by chance for the rest of the run, as NOTES.md says. So a script can seem to survive faults that
  it never had. The end of the run could list the plans that are still waiting.
- **Should README.md say how planned faults combine?** It says that each befalls the next such
  packet. But after `delay transfer mill farm 6` and `repeat transfer mill farm`, the next transfer
  is only delayed, and the one after it is repeated. And a planned `delay` gets its packet through
  `loss 100%`. The tests show that both are meant, but neither README.md nor NOTES.md says so.
- **Should the time between resends vary?** It's fixed, so a link that fails at the same interval
  can starve. Send a transfer from the mill to the farm, and then give 1,000 rounds of
  `cut mill farm`, `wait 1`, `mend mill farm` and `wait 9`. The link is up for 9 ticks in 10, but
  all 1,000 tries are lost, and the oil arrives only once the cuts stop. With `wait 8` or `wait 10`,
  it arrives at tick 11.
