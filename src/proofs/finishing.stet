// Why a snapshot is complete once every message has been saved, and where a finished part is until
// then.
part of cluster

// A site that has recorded has sent its marker, on which its neighbor records and closes its
// boundary on that link.
proof fn marker_is_acted_on(cluster: Cluster, id: SnapshotId, from: Site, to: Site) {
  require from != to and cluster.has_caught_up() and cluster.has_recorded(from, id)
  claim cluster.ledger(to).recordings.get(id) is some(part)
    and part.boundaries[slot_for(to, from)].closing is not none

  prove is_in_step(cluster.nodes, from, to)
}

// So every site records, and then every site has both markers.
proof fn part_is_finished(cluster: Cluster, id: SnapshotId, site: Site) {
  require cluster.has_caught_up() and cluster.has_recorded(id.starter, id)
  claim cluster.ledger(site).recordings.get(id) is some(part) and part.is_finished()

  if neighbor(site, 0) != id.starter {
    marker_is_acted_on(cluster, id, id.starter, neighbor(site, 0))
  }

  if neighbor(site, 1) != id.starter {
    marker_is_acted_on(cluster, id, id.starter, neighbor(site, 1))
  }

  marker_is_acted_on(cluster, id, neighbor(site, 0), site)
  marker_is_acted_on(cluster, id, neighbor(site, 1), site)
}

// A finished part has been sent to the starter, which has saved it.
proof fn part_has_come(cluster: Cluster, id: SnapshotId, site: Site) {
  require cluster.has_caught_up() and cluster.has_recorded(id.starter, id) and site != id.starter
  claim link_of(cluster.nodes, id.starter, site).parts.has(id)

  part_is_finished(cluster, id, site)
  spec part = cluster.ledger(site).recordings[id]
  prove is_in_step(cluster.nodes, site, id.starter)
  prove link_of(cluster.nodes, site, id.starter).sent.has(:part(id, part))
}

proof fn every_part_has_come(cluster: Cluster, id: SnapshotId) {
  require cluster.has_caught_up() and cluster.has_recorded(id.starter, id)
  claim cluster.ledger(id.starter).recordings[id].is_finished()
  claim every slot: Slot { cluster.ledger(id.starter).links[slot].parts.has(id) }

  part_is_finished(cluster, id, id.starter)
  part_has_come(cluster, id, neighbor(id.starter, 0))
  part_has_come(cluster, id, neighbor(id.starter, 1))
}

// The bookkeeper isn't sent after a part that the starter has saved, or one that was never sent.
pub proof fn a_missing_finished_part_is_on_its_way(cluster: Cluster, site: Site, id: SnapshotId) {
  require cluster.snapshot(id).part(site) is none and cluster.progress(site, id) is :finished

  spec own = cluster.ledger(site).recordings[id]
  claim site != id.starter
  claim link_of(cluster.nodes, site, id.starter).sent.has(:part(id, own))
  claim not link_of(cluster.nodes, id.starter, site).received.has(:part(id, own))
}
