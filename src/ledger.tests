import ./books { EntryKind }
import ./helpers { entry, oil }
import ./stock { Tank }

test "a transfer leaves one tank and enters another" {
  var mill = Ledger.new(:mill, [100, 50]), farm = Ledger.new(:farm, [7, 0])
  transfer = Transfer {
    source: Tank { site: :mill, index: 1 },
    target: Tank { site: :farm, index: 1 },
    liters: 30,
  }

  mill.send(transfer)
  expect mill.levels == [100, 20]
  expect mill.links[0].sent == [:transfer(transfer)] and mill.links[1].sent.is_empty()

  farm.receive(0, :transfer(transfer))
  expect farm.levels == [7, 30]
}

test "a tank can be emptied but not overdrawn" {
  var mill = Ledger.new(:mill, [100, 50])
  expect mill.send(oil(:mill, :farm, 101)) fails NotEnoughOil { available: 100 }
  mill.send(oil(:mill, :farm, 100))
  expect mill.levels == [0, 50]
}

// Hands over the oldest message that one site has sent and the other hasn't received.
fn pass_next(sender: Ledger, edit receiver: Ledger) {
  slot = receiver.site.slot_of(sender.site)
  number = receiver.links[slot].received.size
  receiver.receive(slot, sender.links[sender.site.slot_of(receiver.site)].sent[number])
}

test "oil is in transit if it left before one recording and came after the other" {
  var mill = Ledger.new(:mill, [100]), farm = Ledger.new(:farm, [20])
  var bottler = Ledger.new(:bottler, [3])

  mill.send(oil(:mill, :farm, 30))
  id = farm.start_snapshot()
  pass_next(farm, edit mill)  // the marker, on which the mill records
  mill.send(oil(:mill, :farm, 5))
  for _ in 0..3 { pass_next(mill, edit farm) }  // 30 liters, the marker and 5 liters

  pass_next(farm, edit bottler)
  pass_next(mill, edit bottler)
  pass_next(bottler, edit mill)
  expect farm.snapshot(id).missing() == [:mill, :farm, :bottler]

  pass_next(bottler, edit farm)  // the last marker
  pass_next(bottler, edit farm)  // the bottler's part
  expect farm.snapshot(id).missing() == [:mill]
  expect farm.snapshot(id).total() is none

  pass_next(mill, edit farm)
  snapshot = farm.snapshot(id)
  expect snapshot.mill?.levels == [70] and snapshot.farm?.levels == [20]
  expect snapshot.farm is some(part) and part.in_transit[0] == [oil(:mill, :farm, 30)]
  expect snapshot.total() == 123
  expect farm.levels == [55]
}

test "overlapping snapshots each keep their own recording" {
  var mill = Ledger.new(:mill, [100])
  first = mill.start_snapshot()
  mill.send(oil(:mill, :bottler, 40))
  second = mill.start_snapshot()
  expect mill.recordings[first].levels == [100] and mill.recordings[second].levels == [60]
  expect mill.links[1].sent
    == [:marker(first), :transfer(oil(:mill, :bottler, 40)), :marker(second)]
}

test "an entry changes its own tank and its own sum, and sends nothing" {
  var mill = Ledger.new(:mill, [100, 50])
  mill.book(entry(:press, :mill, 30, index: 1))
  mill.book(entry(:waste, :mill, 4))
  mill.book(entry(:press, :mill, 2, index: 1))
  expect mill.levels == [96, 82]
  expect mill.books.value
    == Books { posting_count: 3, sums: [[0, 32], [0, 0], [4, 0]], latest: [1, 2] }
  expect mill.links.all(link => link.sent.is_empty())
}

test "an entry can empty a tank but not overdraw it" {
  kind = each(EntryKind.bottle, EntryKind.waste)
  var bottler = Ledger.new(:bottler, [40, 50])
  expect bottler.book(entry(kind, :bottler, 41)) fails NotEnoughOil { available: 40 }
  bottler.book(entry(kind, :bottler, 40))
  expect bottler.levels == [0, 50] and bottler.books.liters(kind) == 40
}

test "an entry of 0 liters counts for nothing" {
  var mill = Ledger.new(:mill, [0])
  mill.book(entry(each(EntryKind.all), :mill, 0))
  expect mill == Ledger.new(:mill, [0])
}

test "a recording has the entries made before it, whenever its snapshot was started" {
  var mill = Ledger.new(:mill, [100]), farm = Ledger.new(:farm, [20])
  id = farm.start_snapshot()
  farm.book(entry(:waste, :farm, 1))
  mill.book(entry(:press, :mill, 30))
  pass_next(farm, edit mill)  // the marker, on which the mill records
  mill.book(entry(:press, :mill, 5))

  expect farm.recordings[id].levels == [20] and farm.recordings[id].books.liters(:waste) == 0
  expect mill.recordings[id].levels == [130] and mill.recordings[id].books.liters(:press) == 30
}

const first_tank = Tank { site: :mill, index: 0 }

test "undos take back a tank's own entries, latest first, and pass over those that didn't count" {
  var mill = Ledger.new(:mill, [100, 50])
  mill.book(entry(:press, :mill, 30))
  mill.book(entry(:waste, :mill, 4))
  mill.book(entry(:waste, :mill, 7, index: 1))
  mill.book(entry(:press, :mill, 0))
  expect mill.book(entry(:waste, :mill, 999)) fails NotEnoughOil { .. }

  expect mill.undo(first_tank) == entry(:waste, :mill, 4) and mill.levels == [130, 43]
  mill.book(entry(:waste, :mill, 1))
  expect mill.undo(first_tank) == entry(:waste, :mill, 1)
  expect mill.undo(first_tank) == entry(:press, :mill, 30)
  expect mill.undo(first_tank) fails NothingToUndo {}
  expect mill.levels == [100, 43] and mill.books.sums == [[0, 0], [0, 0], [0, 7]]
  expect mill.links.all(link => link.sent.is_empty())
}

test "undoing a pressing can empty a tank but not overdraw it" {
  var mill = Ledger.new(:mill, [0])
  mill.book(entry(:press, :mill, 30))
  mill.send(oil(:mill, :farm, 1))
  before = copy mill
  expect mill.undo(first_tank) fails NotEnoughOil { available: 29 }
  expect mill == before

  mill.receive(0, :transfer(oil(:farm, :mill, 1)))
  expect mill.undo(first_tank) == entry(:press, :mill, 30) and mill.levels == [0]
}

test "an undo leaves an earlier recording as it was" {
  var mill = Ledger.new(:mill, [100])
  mill.book(entry(:waste, :mill, 30))
  first = mill.start_snapshot()
  _ = mill.undo(first_tank)
  second = mill.start_snapshot()
  expect mill.recordings[first].levels == [70] and mill.recordings[first].books.liters(:waste) == 30
  expect mill.recordings[second].levels == [100]
  expect mill.recordings[second].books.liters(:waste) == 0
}
