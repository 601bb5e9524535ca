import ./helpers { oil }

// The mill and the farm each keep the other in slot 0.
const other: Slot = 0
const patience = 3

fn mill_that_sent(amounts: [Size]) -> Node {
  var mill = Node.start(Ledger.new(:mill, [1000]))
  for liters in amounts { mill.send(oil(:mill, :farm, liters)) }
  mill
}

fn empty_farm() -> Node { Node.start(Ledger.new(:farm, [0])) }

fn Node.save_all(edit self) {
  while @next_to_save(other) is not none { @save_next(other) }
}

test "a marker that overtakes a transfer waits for it" {
  var mill = mill_that_sent([30]), farm = empty_farm()
  id = mill.start_snapshot()
  [transfer, marker] = mill.transmit(other, patience) else panic("expected two messages")

  expect farm.accept(other, marker) == :early
  farm.save_all()
  expect not farm.ledger.recordings.has(id)

  expect farm.accept(other, transfer) == :in_order
  farm.save_all()
  expect farm.ledger.recordings[id].levels == [30]
}

test "a transfer that overtakes a marker stays out of the count" {
  var mill = mill_that_sent([]), farm = empty_farm()
  id = mill.start_snapshot()
  mill.send(oil(:mill, :farm, 30))
  [marker, transfer] = mill.transmit(other, patience) else panic("expected two messages")

  for payload in [transfer, marker] {
    _ = farm.accept(other, payload)
    farm.save_all()
  }

  expect farm.ledger.recordings[id].liters() == 0 and farm.ledger.levels == [30]
}

test "a repeated transfer is acknowledged again but credited once, even after a crash" {
  var mill = mill_that_sent([30]), farm = empty_farm()
  transfer = mill.transmit(other, patience)[0]
  expect farm.accept(other, transfer) == :in_order
  expect farm.accept(other, transfer) == :repeated
  farm.save_all()
  expect farm.transmit(other, patience) == [:ack(1)]

  farm.lose_memory()
  expect farm.accept(other, transfer) == :repeated
  farm.save_all()
  expect farm.transmit(other, patience) == [:ack(1)] and farm.ledger.levels == [30]
}

test "a message that's only in memory isn't acknowledged" {
  var mill = mill_that_sent([30]), farm = empty_farm()
  _ = farm.accept(other, mill.transmit(other, patience)[0])
  expect farm.transmit(other, patience) == [:ack(0)]

  farm.lose_memory()
  expect farm.next_to_save(other) is none and farm.ledger.levels == [0]
}

test "a save is acknowledged, even if an acknowledgment has gone since the message came" {
  var mill = mill_that_sent([30]), farm = empty_farm()
  _ = farm.accept(other, mill.transmit(other, patience)[0])
  _ = farm.transmit(other, patience)
  farm.save_all()
  expect farm.transmit(other, patience) == [:ack(1)]
}

test "messages are resent after a wait or a crash, until they're acknowledged" {
  var mill = mill_that_sent([1, 2])
  first = mill.transmit(other, patience)
  for _ in 1..patience { expect mill.transmit(other, patience).is_empty() }
  expect first.size == 2 and mill.transmit(other, patience) == first

  expect mill.accept(other, :ack(1)) == :in_order
  mill.lose_memory()
  expect mill.transmit(other, patience) == [first[1]]

  expect mill.accept(other, :ack(2)) == :in_order
  expect mill.accept(other, :ack(1)) == :repeated
  for _ in 0..10 { expect mill.transmit(other, patience).is_empty() }
}

test "only an acknowledgment that's news puts off the resending" {
  count = each(0, 1)
  var mill = mill_that_sent([1, 2])
  first = mill.transmit(other, patience)
  for _ in 1..patience { _ = mill.transmit(other, patience) }
  _ = mill.accept(other, :ack(count))
  expect mill.transmit(other, patience) == if count == 0 { first } else { [] }
}

test "a backlog goes out a window at a time" {
  var mill = mill_that_sent(List.filled(74, 1))
  expect mill.transmit(other, patience).size == 64
  _ = mill.accept(other, :ack(4))
  expect mill.transmit(other, patience).size == 4
}
