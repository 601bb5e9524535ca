// Why a finished snapshot counts each liter once.
part of cluster

// A part that the starter has saved came from its neighbor's log, which has only finished ones.
proof fn saved_part_is_genuine(cluster: Cluster, id: SnapshotId, site: Site, part: Part) {
  require site != id.starter and link_of(cluster.nodes, id.starter, site).parts.get(id) == part
  claim cluster.has_finished(site, id, part)

  prove is_in_step(cluster.nodes, site, id.starter)
  prove link_of(cluster.nodes, id.starter, site).received.has(:part(id, part))
}

// The marker that closed the receiver's boundary is the only one that the sender ever sent it, so
// both ends divide the link at the same message.
proof fn link_is_counted_once(
  cluster: Cluster,
  id: SnapshotId,
  from: Site,
  sender: Part,
  to: Site,
  receiver: Part,
) {
  require from != to
  require cluster.has_finished(from, id, sender) and cluster.has_finished(to, id, receiver)

  spec sent = link_of(cluster.nodes, from, to).sent
  spec received = link_of(cluster.nodes, to, from).received
  spec outgoing = sender.boundaries[slot_for(from, to)]
  spec incoming = receiver.boundaries[slot_for(to, from)]
  claim cluster.boundaries_agree(from, sender, to, receiver)
  claim oil_in(sent.first_items(outgoing.sent))
    == oil_in(received.first_items(incoming.received))
      + receiver.in_transit[slot_for(to, from)].sum(transfer => transfer.liters)

  prove is_in_step(cluster.nodes, from, to)
  prove link_of(cluster.nodes, to, from).bears_out(id, incoming)
  if incoming.closing is some(closing) {
    prove sent[closing.marker] == :marker(id)

    // A site records a snapshot once, so its log has that snapshot's marker in just one place.
    prove closing.marker == outgoing.sent
    prove sent[..outgoing.sent]
      == received[..incoming.received] + sent[incoming.received..closing.marker]
  }
}

// Each site's tanks are its opening stock and entries, plus what came in less what went out. Those
// last two amounts cancel on each of the six links, apart from what's in transit.
proof fn parts_add_up(cluster: Cluster, id: SnapshotId, mill: Part, farm: Part, bottler: Part) {
  require cluster.has_finished(:mill, id, mill)
  require cluster.has_finished(:farm, id, farm)
  require cluster.has_finished(:bottler, id, bottler)
  claim mill.liters() + farm.liters() + bottler.liters()
    == cluster.opening_stock() + mill.books.gain() + farm.books.gain() + bottler.books.gain()

  link_is_counted_once(cluster, id, :mill, mill, :farm, farm)
  link_is_counted_once(cluster, id, :farm, farm, :mill, mill)
  link_is_counted_once(cluster, id, :mill, mill, :bottler, bottler)
  link_is_counted_once(cluster, id, :bottler, bottler, :mill, mill)
  link_is_counted_once(cluster, id, :farm, farm, :bottler, bottler)
  link_is_counted_once(cluster, id, :bottler, bottler, :farm, farm)
}
