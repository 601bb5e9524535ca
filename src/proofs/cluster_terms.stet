// The terms that the cluster's claims use. Some repeat the code in order to check it, as `slot_for`
// does `Site.slot_of`, so they mustn't be merged with it.
part of cluster

spec fn slot_for(site: Site, peer: Site) -> Slot {
  if neighbor(site, 0) == peer { 0 } else { 1 }
}

spec fn link_of(nodes: [Node; 3], site: Site, peer: Site) -> Link {
  nodes[Int(site)].ledger.links[slot_for(site, peer)]
}

spec fn session_of(nodes: [Node; 3], site: Site, peer: Site) -> Session {
  nodes[Int(site)].sessions[slot_for(site, peer)]
}

// The receiver has taken the sender's messages once each and in order, holds none but the sender's,
// and has saved all those that the sender has stopped resending.
spec fn is_in_step(nodes: [Node; 3], from: Site, to: Site) -> Bool {
  sender = link_of(nodes, from, to)
  receiver = link_of(nodes, to, from)
  receiver.received.is_prefix_of(sender.sent)
    and sender.acknowledged <= receiver.received.size
    and every number, message in session_of(nodes, to, from).held {
      sender.sent.get(number) == message
    }
}

// A packet says only what its sender has saved.
spec fn is_genuine(nodes: [Node; 3], packet: Packet) -> Bool {
  is_saved_in(link_of(nodes, packet.from, packet.to), packet.payload)
}

pub spec fn Cluster.opening_stock(self) -> Int {
  @ledger(:mill).opening.sum() + @ledger(:farm).opening.sum() + @ledger(:bottler).opening.sum()
}

// A tank that doesn't exist holds nothing.
pub spec fn Cluster.level_of(self, tank: Tank) -> Int {
  @ledger(tank.site).levels.get(tank.index) else 0
}

pub spec fn Cluster.journal(self, site: Site) -> [Posting] { @ledger(site).journal }

pub spec fn Cluster.has_shipped_as(self, before: Cluster) -> Bool {
  every site: Site { @ledger(site).has_shipped_as(before.ledger(site)) }
}

pub spec fn Cluster.has_booked_as(self, before: Cluster) -> Bool {
  every site: Site { @journal(site) == before.journal(site) }
}

// Whether the transfer has been put on the link between the sites that it names, and on no other.
pub spec fn Cluster.has_dispatched(self, before: Cluster, transfer: Transfer) -> Bool {
  every from: Site {
    every to: Site {
      is_its_link = from == transfer.source.site and to == transfer.target.site
      added: [Message] = if is_its_link { [:transfer(transfer)] } else { [] }
      from == to or link_of(@nodes, from, to).sent == link_of(before.nodes, from, to).sent + added
    }
  }
}

// Whether the entry has been added to its own site's journal, unless it's of 0 liters, and no
// other.
pub spec fn Cluster.has_entered(self, before: Cluster, entry: Entry) -> Bool {
  every site: Site {
    posting = before.ledger(site).posting_for(entry, false)
    added: [Posting] = if site == entry.tank.site and entry.liters > 0 { [posting] } else { [] }
    @journal(site) == before.journal(site) + added
  }
}

// Whether an undo of the tank's latest standing entry has been added to its own site's journal, and
// nothing to any other.
pub spec fn Cluster.has_undone(self, before: Cluster, tank: Tank) -> Bool {
  ledger = before.ledger(tank.site)
  ledger.next_to_undo(tank) is some(entry) and every site: Site {
    added: [Posting] = if site == tank.site { [ledger.posting_for(entry, true)] } else { [] }
    @journal(site) == before.journal(site) + added
  }
}

spec fn Cluster.has_marker(self, site: Site, from: Site, id: SnapshotId) -> Bool {
  link_of(@nodes, site, from).received.has(:marker(id))
}

spec fn Cluster.has_finished(self, site: Site, id: SnapshotId, part: Part) -> Bool {
  @ledger(site).recordings.get(id) == part and part.is_finished()
}

pub spec fn Cluster.has_caught_up(self) -> Bool {
  every from: Site {
    every to: Site {
      if from != to {
        link_of(@nodes, to, from).received.size == link_of(@nodes, from, to).sent.size
      }
    }
  }
}

// The receiver's tanks hold nothing that was sent after the sender recorded. Of what was sent
// before, all that they don't hold is listed as in transit, once, and nothing else is.
spec fn Cluster.boundaries_agree(self, from: Site, sender: Part, to: Site, receiver: Part) -> Bool {
  log = link_of(@nodes, from, to).sent
  sent = sender.boundaries[slot_for(from, to)].sent
  boundary = receiver.boundaries[slot_for(to, from)]
  boundary.received <= sent <= log.size
    and receiver.in_transit[slot_for(to, from)] == transfers_in(log[boundary.received..sent])
}
