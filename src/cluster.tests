import ./helpers { oil }

const patience = 2

fn Cluster.level(self, site: Site) -> Int { @ledger(site).levels[0] }

test "a transfer arrives once, though it's lost, repeated and forgotten in a crash" {
  var cluster = Cluster.new([100], [0], [0])
  cluster.send(oil(:mill, :farm, 30))
  cluster.lose(cluster.transmit(:mill, 0, patience)[0])

  cluster.crash(:mill)
  resent = cluster.transmit(:mill, 0, patience)[0]
  copies = [cluster.repeat(resent), cluster.repeat(resent)]
  expect cluster.deliver(resent) == :in_order
  cluster.crash(:farm)
  cluster.save_next(:farm, 0)
  expect cluster.level(:mill) == 70 and cluster.level(:farm) == 0

  for again in copies {
    _ = cluster.deliver(again)
    cluster.save_next(:farm, 0)
  }

  expect cluster.level(:mill) == 70 and cluster.level(:farm) == 30
}

// Sends all that's due from one site to another, and leaves it in the receiver's memory.
fn Cluster.carry(edit self, from: Site, to: Site) {
  for id in @transmit(from, from.slot_of(to), patience) { _ = @deliver(id) }
}

fn Cluster.save_from(edit self, site: Site, peer: Site) { @save_next(site, site.slot_of(peer)) }

test "a site records, awaits each marker until it's saved, and finishes" {
  var cluster = Cluster.new([100], [0], [0])
  id = cluster.start_snapshot(:farm)
  expect cluster.progress(:farm, id) == :awaiting([:mill, :bottler])

  cluster.carry(:farm, :mill)
  expect cluster.progress(:mill, id) == :not_recorded
  cluster.save_from(:mill, :farm)
  expect cluster.progress(:mill, id) == :awaiting([:bottler])

  cluster.carry(:mill, :bottler)
  cluster.save_from(:bottler, :mill)
  expect cluster.progress(:bottler, id) == :awaiting([:farm])

  cluster.carry(:bottler, :mill)
  expect cluster.progress(:mill, id) == :awaiting([:bottler])
  cluster.save_from(:mill, :bottler)
  cluster.crash(:mill)
  expect cluster.progress(:mill, id) == :finished and cluster.snapshot(id).mill is none
}

test "one snapshot's marker doesn't count for another" {
  var cluster = Cluster.new([100], [0], [0])
  first = cluster.start_snapshot(:farm)
  second = cluster.start_snapshot(:farm)
  cluster.carry(:farm, :mill)
  cluster.save_from(:mill, :farm)
  cluster.carry(:mill, :farm)
  cluster.save_from(:farm, :mill)
  expect cluster.progress(:farm, first) == :awaiting([:bottler])
  expect cluster.progress(:farm, second) == :awaiting([:mill, :bottler])
  expect cluster.progress(:mill, second) == :not_recorded
}
