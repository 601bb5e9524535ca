import ./helpers { entry }
import ./simulation { Command, Simulation }

fn firm_after(commands: List<Command>) -> Simulation {
  var firm = Simulation.new(Cluster.new([900, 0], [500], [100]), 0)
  for command in commands {
    firm.run(command, (_, _) => {})
  }

  firm
}

fn named(starter: Site, number: Size) -> SnapshotName {
  SnapshotName { text: "{starter.name}-{number}", id: SnapshotId { starter, number } }
}

fn between(firm: Simulation, first: SnapshotName?, second: SnapshotName) -> Statement {
  reconcile(firm.cluster, Period { first, second })
}

fn row(kind: EntryKind, site: Site, liters: Int, index: Size = 0) -> Row {
  Row { kind, tank: Tank { site, index }, liters }
}

test "a row of less than 0 liters moves the stock the other way" {
  expect row(:press, :mill, -30).change() == -30
  expect row(each(EntryKind.bottle, EntryKind.waste), :bottler, -30).change() == 30
}

test "a statement sums what's new by kind, and then by site and tank" {
  firm = firm_after([
    :book(entry(:press, :mill, 1000)),
    :snapshot(:farm),
    :wait(5),
    :book(entry(:waste, :bottler, 1)),
    :book(entry(:bottle, :bottler, 20)),
    :book(entry(:press, :mill, 300, index: 1)),
    :book(entry(:waste, :mill, 2, index: 1)),
    :book(entry(:bottle, :bottler, 30)),
    :book(entry(:waste, :farm, 0)),
    :snapshot(:mill),
    :wait(5),
  ])
  rows: List<Row> = [
    row(:press, :mill, 300, index: 1),
    row(:bottle, :bottler, 50),
    row(:waste, :mill, 2, index: 1),
    row(:waste, :bottler, 1),
  ]
  expect between(firm, named(:farm, 1), named(:mill, 1))
    == Statement { first_total: 2500, rows, second_total: 2747 }
  expect between(firm, none, named(:mill, 1))
    == Statement { first_total: 1500, rows: [row(:press, :mill, 1000)] + rows, second_total: 2747 }
}

test "entries that cancel out still put two snapshots in order" {
  firm = firm_after([
    :snapshot(:farm),
    :wait(5),
    :book(entry(:waste, :bottler, 7)),
    :book(entry(:press, :mill, 10)),
    :book(entry(:waste, :mill, 10)),
    :snapshot(:farm),
    :wait(5),
  ])
  expect between(firm, named(:farm, 2), named(:farm, 1)) fails Objection.out_of_order(:mill)
}

test "the first snapshot has to be started and complete, and then the second" {
  firm = firm_after([:snapshot(:farm), :wait(5), :snapshot(:farm), :snapshot(:mill)])
  complete = named(:farm, 1)
  stuck = named(:farm, 2)
  unknown = named(:farm, 3)
  expect between(firm, unknown, stuck) fails Objection.not_started(SnapshotName {
    text: "farm-3",
    ..,
  })

  expect between(firm, stuck, unknown) fails Objection.incomplete(SnapshotName {
    text: "farm-2",
    ..,
  })

  expect between(firm, complete, unknown) fails Objection.not_started(SnapshotName {
    text: "farm-3",
    ..,
  })

  expect between(firm, complete, stuck) fails Objection.incomplete(SnapshotName {
    text: "farm-2",
    ..,
  })
}

// The farm wastes 15 liters, and takes two snapshots with these commands between them.
fn counted_around(commands: List<Command>) -> Simulation {
  count: List<Command> = [:snapshot(:farm), :wait(5)]
  firm_after([Command.book(spill)] + count + commands + count)
}

const spill = entry(:waste, :farm, 15)

test "a statement runs forward over the undo of a counted entry, but not backward" {
  firm = counted_around([:undo(spill.tank)])
  expect between(firm, named(:farm, 1), named(:farm, 2))
    == Statement { first_total: 1485, rows: [row(:waste, :farm, -15)], second_total: 1500 }
  expect between(firm, named(:farm, 2), named(:farm, 1)) fails Objection.out_of_order(:farm)
}

test "an entry that's undone and made again is another entry" {
  firm = counted_around([:undo(spill.tank), :book(spill)])
  expect between(firm, named(:farm, 1), named(:farm, 2)).rows.is_empty()
  expect between(firm, named(:farm, 2), named(:farm, 1)) fails Objection.out_of_order(:farm)
}

test "an entry that neither snapshot counts doesn't put them in order" {
  firm = counted_around([:book(entry(:waste, :farm, 400)), :undo(spill.tank)])
  (first, second) = each((1, 2), (2, 1))
  expect between(firm, named(:farm, first), named(:farm, second))
    == Statement { first_total: 1485, rows: [], second_total: 1485 }
}
