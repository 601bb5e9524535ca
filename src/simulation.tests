import tasks
import ./helpers { entry, oil }
import ./network { Traffic }

fn small_firm(seed: Int = 0) -> Simulation { Simulation.new(Cluster.new([900], [500], [0]), seed) }

fn Simulation.play(edit self, commands: List<Command>) -> List<Event> {
  var events = List<Event>()
  for command in commands { @run(command, (_, event) => events.push(event)) }
  events
}

fn Simulation.levels(self) -> List<Int> {
  Site.all.map(site => Int(@cluster.ledger(site).levels[0]))
}

fn Simulation.totals(self) -> List<Int?> { @snapshots().map(snapshot => snapshot.total()) }

test "on a perfect network, a snapshot takes three ticks" {
  var firm = small_firm()
  _ = firm.play([:send(oil(:mill, :farm, 120)), :snapshot(:farm), :wait(2)])
  expect firm.totals() == [none] and firm.levels() == [780, 620, 0]
  _ = firm.play([:wait(1)])
  expect firm.totals() == [1400]
}

test "a crash at either point, at any site, holds a snapshot up only until the restart" {
  site = each(Site.all)
  point = each(CrashPoint.all)
  var firm = small_firm()
  events = firm.play([
    :crash_before(site, point, 1),
    :send(oil(:mill, :farm, 120)),
    :send(oil(:farm, :bottler, 40)),
    :snapshot(:farm),
    :wait(100),
  ])
  expect events.has(:crashed(site, point)) and firm.totals() == [none]

  _ = firm.play([:restart(site), :wait(100)])
  expect firm.totals() == [1400] and firm.levels() == [780, 580, 40]
}

test "an entry is saved at once, sends no packet and sets off no crash" {
  var firm = small_firm()
  pressing = entry(:press, :mill, 1200)
  _ = firm.play([:crash_before(:mill, :saving, 1), :crash_before(:mill, :sending, 1)])
  expect firm.play([:book(pressing), :wait(100)]) == [:booked(pressing)]

  _ = firm.play([:crash(:mill), :restart(:mill)])
  expect firm.levels() == [2100, 500, 0]
}

test "so is an undo, which no crash loses or repeats" {
  var firm = small_firm()
  pressing = entry(:press, :mill, 1200)
  spill = entry(:waste, :mill, 5)
  undo = Command.undo(spill.tank)
  _ = firm.play([:book(pressing), :book(spill), :crash(:mill)])
  expect firm.play([undo]) fails Refusal.down(:mill)

  _ = firm.play([
    :restart(:mill),
    :crash_before(:mill, :saving, 1),
    :crash_before(:mill, :sending, 1),
  ])
  expect firm.play([undo, :wait(100)]) == [:undone(spill)]

  _ = firm.play([:crash(:mill), :restart(:mill)])
  expect firm.levels() == [2100, 500, 0]
  expect firm.play([undo]) == [:undone(pressing)]
  expect firm.play([undo]) fails Refusal.nothing_to_undo(Tank { site: :mill, index: 0 })
}

test "a stuck snapshot holds up no undo, and follows those made before their sites recorded" {
  var firm = small_firm()
  pressing = entry(:press, :mill, 30)
  spill = entry(:waste, :farm, 4)
  _ = firm.play([:crash(:bottler), :book(pressing), :book(spill), :snapshot(:farm)])
  _ = firm.play([:undo(pressing.tank), :undo(spill.tank), :wait(9)])
  expect firm.totals() == [none] and firm.levels() == [900, 500, 0]

  _ = firm.play([:restart(:bottler), :snapshot(:farm), :wait(100)])
  expect firm.totals() == [1396, 1400]
}

test "a stuck snapshot holds up no entry, and counts those made before their sites recorded" {
  var firm = small_firm()
  _ = firm.play([:crash(:bottler), :snapshot(:farm), :book(entry(:press, :mill, 30)), :wait(9)])
  _ = firm.play([:book(entry(:press, :mill, 200)), :book(entry(:waste, :farm, 4))])
  expect firm.totals() == [none] and firm.levels() == [1130, 496, 0]
  expect firm.play([:book(entry(:bottle, :bottler, 1))]) fails Refusal.down(:bottler)

  _ = firm.play([:restart(:bottler), :snapshot(:farm), :wait(100)])
  expect firm.totals() == [1430, 1626]
}

test "work goes on while a snapshot is stuck, except at a site that's down" {
  var firm = small_firm()
  _ = firm.play([:crash(:bottler), :snapshot(:mill), :send(oil(:mill, :farm, 1)), :wait(1)])
  expect firm.totals() == [none] and firm.levels() == [899, 501, 0]

  expect firm.play([:snapshot(:bottler)]) fails Refusal.down(:bottler)
  expect firm.play([:send(oil(:bottler, :farm, 0))]) fails Refusal.down(:bottler)
  expect firm.play([:restart(:mill)]) fails Refusal.running(:mill)
}

test "a site that crashed by chance restarts by itself, unless the script then crashes it" {
  var firm = small_firm()
  certain = Crashes { chance: 100, downtime: Span { shortest: 5, longest: 5 } }
  expect firm.play([:crashes(certain), :snapshot(:mill), :wait(4)]).last()
    == :crashed(:mill, :sending)
  expect firm.play([:wait(1)]) == [:restarted(:mill)]
  expect not firm.play([:wait(1), :crash(:mill), :wait(50)]).has(:restarted(:mill))
}

test "sites crash about as often, and for as long, as they're set to" {
  var firm = small_firm(), downtimes = Set<Int>(), crashed_at = 0, crashes = 0, saves = 0
  _ = firm.play([:crashes(Crashes { chance: 20, downtime: Span { shortest: 2, longest: 4 } })])
  for _ in 0..900 { _ = firm.play([:send(oil(:mill, :farm, 1))]) }
  firm.run(:wait(10_000), (tick, event) => match event {
    :saved(:farm, _, _) => saves += 1
    :crashed(:farm, point) => {
      crashed_at = tick
      if point == :saving { crashes += 1 }
    }
    :restarted(:farm) => downtimes.add(tick - crashed_at)
    else => {}
  })

  // One try in five ends in a crash, so 900 saves take about 225 crashes.
  expect saves == 900 and 175 < crashes < 275
  expect downtimes == Set.of([2, 3, 4])
}

test "a site that awaits a planned crash doesn't crash by chance, or come back by itself" {
  var firm = small_firm()
  _ = firm.play([:crash_before(:mill, :saving, 1), :send(oil(:mill, :farm, 1))])
  certain = Crashes { chance: 100, downtime: Span { shortest: 1, longest: 1 } }
  expect not firm.play([:crashes(certain), :wait(50)]).any(event => event is :crashed(:mill, _))

  _ = firm.play([:crashes(Crashes { ..certain, chance: 0 }), :send(oil(:farm, :mill, 1))])
  events = firm.play([:wait(50)])
  expect events.has(:crashed(:mill, :saving)) and not events.has(:restarted(:mill))
}

test "a site that awaits both planned crashes has each in its turn" {
  points: List<CrashPoint> = each([:saving, :sending], [:sending, :saving])
  var firm = small_firm()
  _ = firm.play(points.map(point => :crash_before(:farm, point, 1)))
  _ = firm.play([:send(oil(:farm, :mill, 4)), :send(oil(:mill, :farm, 1))])
  expect firm.play([:wait(50)]).has(:crashed(:farm, :sending))
  expect firm.play([:restart(:farm), :wait(50)]).has(:crashed(:farm, :saving))
  expect not firm.play([:restart(:farm), :wait(50)]).any(event => event is :crashed(_, _))
  expect firm.levels() == [903, 497, 0]
}

test "a planned crash outlasts another crash and its restart" {
  var firm = small_firm()
  _ = firm.play([:crash_before(:farm, :sending, 1), :crash(:farm), :restart(:farm)])
  expect firm.play([:send(oil(:farm, :mill, 4)), :wait(3)]).has(:crashed(:farm, :sending))
}

test "a snapshot can be read while the site that started it is down" {
  var firm = small_firm()
  _ = firm.play([:snapshot(:farm), :wait(3), :crash(:farm)])
  expect firm.totals() == [1400]
}

const mill_to_farm = Traffic { kind: :transfer, from: :mill, to: :farm }

test "a lost message is resent after twice the longest delay and 8 ticks more" {
  var firm = small_firm(), ticks = List<Int>()
  _ = firm.play([
    :network(:delays(Span { shortest: 2, longest: 5 })),
    :network(:plan(mill_to_farm, :lose, 1)),
    :network(:plan(mill_to_farm, :lose, 1)),
    :wait(7),
    :send(oil(:mill, :farm, 1)),
  ])
  firm.run(:wait(100), (tick, event) => if event is :sent(packet, _) and packet.from == :mill {
    ticks.push(tick)
  })

  expect ticks == [7, 25, 43]
}

test "that time starts again when an earlier message is acknowledged" {
  var firm = small_firm(), ticks = List<Int>()
  _ = firm.play([
    :network(:delays(Span { shortest: 5, longest: 5 })),
    :send(oil(:mill, :farm, 1)),
    :wait(1),
    :network(:plan(mill_to_farm, :lose, 1)),
    :send(oil(:mill, :farm, 2)),
  ])
  firm.run(:wait(100), (tick, event) => if event is :sent(packet, _) and packet.from == :mill {
    ticks.push(tick)
  })

  // The acknowledgment comes at tick 10, which is the first of the 18.
  expect ticks == [1, 27]
}

test "a message that's held back for longer is overtaken by its resent copy" {
  var firm = small_firm()
  _ = firm.play([
    :network(:plan(mill_to_farm, :delay(30), 1)),
    :send(oil(:mill, :farm, 1)),
    :wait(11),
  ])
  expect firm.levels() == [899, 501, 0]
  expect firm.play([:wait(19)]).last() is some(:arrived(_, :repeated))
  expect firm.levels() == [899, 501, 0]
}

test "a cut makes a marker as late as you like, and the oil behind it isn't in transit" {
  var firm = small_firm()
  _ = firm.play([:network(:cut(:mill, :farm)), :snapshot(:mill), :send(oil(:mill, :farm, 120))])
  id = firm.snapshots()[0].id
  _ = firm.play([:wait(each(50, 5000))])
  expect firm.cluster.progress(:farm, id) == :awaiting([:mill])

  _ = firm.play([:network(:mend(:mill, :farm)), :wait(20)])
  expect firm.totals() == [1400] and firm.levels() == [780, 620, 0]
  expect firm.snapshots()[0].farm is some(part) and part.liters() == 500
}

test "a cut spares a packet that has left, but not one that's waiting for the next tick" {
  var firm = small_firm()
  _ = firm.play([
    :network(:plan(mill_to_farm, :delay(5), 1)),
    :send(oil(:mill, :farm, 1)),
    :wait(1),
    :send(oil(:mill, :farm, 20)),
    :network(:cut(:mill, :farm)),
    :wait(50),
  ])
  expect firm.levels() == [879, 501, 0]
}

test "a transfer of no oil is carried and listed like any other" {
  var firm = small_firm()
  _ = firm.play([:send(oil(:bottler, :mill, 0)), :snapshot(:mill), :wait(3)])
  expect firm.snapshots()[0].mill is some(part) and part.in_transit[1] == [oil(:bottler, :mill, 0)]
}

// Each site sends 10 liters round the ring 40 times and starts snapshots, amid every kind of fault.
fn stormy_run(edit firm: Simulation) -> List<Event> {
  var events = firm.play([
    :network(:loss(30)),
    :network(:repeats(30)),
    :network(:delays(Span { shortest: 1, longest: 12 })),
    :crashes(Crashes { chance: 5, downtime: Span { shortest: 1, longest: 15 } }),
  ])
  for round in 0..40 {
    for (from, to) in [(Site.mill, Site.farm), (:farm, :bottler), (:bottler, :mill)] {
      events += firm.play([:send(oil(from, to, 10))]) catch _ { [] }
      if round % 10 == 5 {
        events += firm.play([:snapshot(from)]) catch _ { [] }
      }
    }

    events += firm.play([:wait(3)])
  }

  events + firm.play([:wait(3000)])
}

test "in a storm, every transfer arrives and every snapshot finishes with the opening stock" {
  var firm = small_firm(each(0..40))
  events = stormy_run(edit firm)

  var expected: List<Int> = [900, 500, 0]
  for event in events {
    :dispatched(transfer) = event else continue
    expected[Int(transfer.source.site)] -= transfer.liters
    expected[Int(transfer.target.site)] += transfer.liters
  }

  expect firm.levels() == expected
  expect firm.totals().size > 3 and firm.totals().all(total => total == 1400)
  expect events.any(event => event is :crashed(_, _))
  expect events.any(event => event is :arrived(_, :early))
}

test "a seed replays its run, and another seed gives another" {
  var first = small_firm(1), again = small_firm(1), other = small_firm(2)
  events = stormy_run(edit first)
  expect stormy_run(edit again) == events and stormy_run(edit other) != events
}

test "a plan waits until it befalls a packet, though that may still be on its way" {
  var firm = small_firm()
  _ = firm.play([
    :network(:plan(mill_to_farm, :delay(50), 1)),
    :crash_before(:mill, :sending, 2),
    :network(:plan(mill_to_farm, :lose, 3)),
    :crash_before(:mill, :sending, 4),
    :send(oil(:mill, :farm, 1)),
  ])
  expect firm.waiting_lines() == [1, 2, 3]

  // The packet that the crash stopped never met its plan.
  _ = firm.play([:wait(1)])
  expect firm.waiting_lines() == [1, 3]

  _ = firm.play([:restart(:mill), :wait(1)])
  expect firm.waiting_lines() == [3] and firm.levels() == [899, 500, 0]
}

// One site is down, and the other two are cut off while one sends oil and the other counts. Once
// their link is mended, each snapshot has the oil in transit on it, but none can finish.
fn count_through_outage(from: Site, to: Site, down: Site, rounds: Int) -> List<Int?> {
  var firm = Simulation.new(Cluster.new([900_000], [900_000], [900_000]), 0)
  _ = firm.play([:crash(down), :network(:cut(from, to))])
  for _ in 0..rounds {
    _ = firm.play(List.filled(50, Command.send(oil(from, to, 1))) + [:snapshot(to), :wait(1)])
  }

  firm.run(:network(:mend(from, to)), (_, _) => {})
  firm.run(:wait(10_000), (_, _) => {})
  expect firm.cluster.ledger(to).levels == [900_000 + 50 * rounds]
  firm.totals()
}

test "counting through a long outage takes little memory" {
  totals = tasks.isolated(
    limits: tasks.Limits { memory: 200 << 20 },
    () => count_through_outage(:mill, :farm, down: :bottler, rounds: 1000),
  )
  expect totals == List.filled(1000, none)
}

test "cuts that come at just the time between resends lose every try" {
  (ticks_mended, arrived) = each((8, 1), (9, 0), (10, 1))
  var firm = small_firm()
  _ = firm.play([:send(oil(:mill, :farm, 1))])
  for _ in 0..100 {
    _ = firm.play([:network(:cut(:mill, :farm)), :wait(1)])
    _ = firm.play([:network(:mend(:mill, :farm)), :wait(ticks_mended)])
  }

  expect firm.levels() == [899, 500 + arrived, 0]
}
