import ./helpers { oil }

const patience = 2

fn Cluster.level(self, site: Site) -> Int { @node(site).ledger.levels[0] }

test "a transfer arrives once, though it's lost, repeated and forgotten in a crash" {
  var cluster = Cluster.new([100], [0], [0])
  cluster.send(oil(:mill, :farm, 30))
  cluster.lose(cluster.transmit(:mill, 0, patience)[0])

  cluster.crash(:mill)
  resent = cluster.transmit(:mill, 0, patience)[0]
  copies = [cluster.repeat(resent), cluster.repeat(resent)]
  expect cluster.deliver(resent) == :in_order
  cluster.crash(:farm)
  cluster.save_next(:farm, 0)
  expect cluster.level(:mill) == 70 and cluster.level(:farm) == 0

  for again in copies {
    _ = cluster.deliver(again)
    cluster.save_next(:farm, 0)
  }

  expect cluster.level(:mill) == 70 and cluster.level(:farm) == 30
}
