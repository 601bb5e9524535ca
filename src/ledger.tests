import ./helpers { oil }
import ./stock { Tank }

test "a transfer leaves one tank and enters another" {
  var mill = Ledger.new(:mill, [100, 50]), farm = Ledger.new(:farm, [7, 0])
  transfer = Transfer {
    source: Tank { site: :mill, index: 1 },
    target: Tank { site: :farm, index: 1 },
    liters: 30,
  }

  mill.send(transfer)
  expect mill.levels == [100, 20]
  expect mill.links[0].sent == [:transfer(transfer)] and mill.links[1].sent.is_empty()

  farm.receive(:mill, :transfer(transfer))
  expect farm.levels == [7, 30]
}

test "a tank can be emptied but not overdrawn" {
  var mill = Ledger.new(:mill, [100, 50])
  expect mill.send(oil(:mill, :farm, 101)) fails NotEnoughOil { available: 100 }
  mill.send(oil(:mill, :farm, 100))
  expect mill.levels == [0, 50]
}
