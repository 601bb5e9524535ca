// Why no oil is lost or made, at any moment of a run.
part of cluster

spec fn Cluster.in_tanks(self) -> Int {
  @ledger(:mill).levels.sum() + @ledger(:farm).levels.sum() + @ledger(:bottler).levels.sum()
}

// The oil in the messages that one site has saved as sent, and the other hasn't saved as received.
spec fn Cluster.on_its_way(self, from: Site, to: Site) -> Int {
  sent = link_of(@nodes, from, to).sent
  oil_in(sent[min(link_of(@nodes, to, from).received.size, sent.size)..])
}

// The oil that's been pressed, less what's been bottled and wasted.
spec fn Cluster.gain(self) -> Int {
  @ledger(:mill).books.gain() + @ledger(:farm).books.gain() + @ledger(:bottler).books.gain()
}

// Whatever has been lost, repeated or forgotten, all the oil that the books account for is in the
// tanks or on its way.
pub proof fn no_oil_is_lost_or_made(cluster: Cluster) {
  claim cluster.opening_stock() + cluster.gain()
    == cluster.in_tanks()
      + cluster.on_its_way(:mill, :farm)
      + cluster.on_its_way(:farm, :mill)
      + cluster.on_its_way(:mill, :bottler)
      + cluster.on_its_way(:bottler, :mill)
      + cluster.on_its_way(:farm, :bottler)
      + cluster.on_its_way(:bottler, :farm)
}
