// The three nodes, and the packets that are on their way between them.
//
// This module has no clock and no luck. Its caller may deliver, lose or repeat any packet and crash
// any node, in any order, so the claims here hold for every run that a network could produce.
part proofs/cluster_terms, proofs/conservation, proofs/counting, proofs/finishing

import ./books { Entry, Posting }
import ./ledger { Ledger }
import ./link { Link, Message, oil_in, transfers_in }
import ./node { Arrival, Node, Payload, Session, is_saved_in }
import ./snapshot { Part, Progress, Snapshot, SnapshotId }
import ./stock { Liters, Site, Slot, Tank, Transfer, neighbor }

pub data Packet { from: Site, to: Site, payload: Payload } where from != to
pub type PacketId = distinct Size

pub type Cluster {
  nodes: [Node; 3],
  in_flight: Map<PacketId, Packet> = Map(),
  packets_made: Size = 0,
}
  claim every site: Site { @nodes[Int(site)].ledger.site == site }
  claim every from: Site {
    every to: Site {
      if from != to { is_in_step(@nodes, from, to) }
    }
  }
  claim every _, packet in @in_flight { is_genuine(@nodes, packet) }
  claim every method { @opening_stock() == (old self).opening_stock() }

  // Nothing makes a site forget or revise what it has recorded.
  claim every method {
    every site: Site { @ledger(site).keeps_recordings_of((old self).ledger(site)) }
  }

  // Only `send` ships oil. No snapshot, packet or crash adds a transfer, or takes one back.
  claim every method except [send] { @has_shipped_as(old self) }

  // Only `book` makes an entry, and only `undo` takes one back. No snapshot, packet or crash loses
  // or repeats either.
  claim every method except [book, undo] { @has_booked_as(old self) }

pub fn Cluster.new(mill: [Liters], farm: [Liters], bottler: [Liters]) -> Cluster {
  claim result.opening_stock() == mill.sum() + farm.sum() + bottler.sum()
  claim result.ledger(:mill).levels == mill
    and result.ledger(:farm).levels == farm
    and result.ledger(:bottler).levels == bottler

  Cluster {
    nodes: [
      Node.start(Ledger.new(:mill, mill)),
      Node.start(Ledger.new(:farm, farm)),
      Node.start(Ledger.new(:bottler, bottler)),
    ],
  }
}

pub fn Cluster.send(edit self, transfer: Transfer) {
  // Only a lack of oil stops a transfer, whatever snapshots are under way.
  claim fails == (transfer.liters > (old self).level_of(transfer.source))
  claim if fails { identical(self, old self) }
  claim if succeeds { @has_dispatched(old self, transfer) }

  @nodes[Int(transfer.source.site)].send(transfer)
}

pub fn Cluster.book(edit self, entry: Entry) {
  // Only a lack of oil stops an entry, whatever snapshots are under way.
  claim fails == (entry.kind is not :press and entry.liters > (old self).level_of(entry.tank))
  claim if fails { identical(self, old self) }
  claim if succeeds { @has_entered(old self, entry) }

  @nodes[Int(entry.tank.site)].book(entry)
}

pub fn Cluster.undo(edit self, tank: Tank) -> Entry {
  // Whatever snapshots are under way, it's up to the tank's own ledger.
  claim succeeds == (old self).ledger(tank.site).can_undo(tank)
  claim if fails { identical(self, old self) }
  claim if succeeds { @has_undone(old self, tank) }

  @nodes[Int(tank.site)].undo(tank)
}

pub fn Cluster.start_snapshot(edit self, site: Site) -> SnapshotId {
  claim result.starter == site and @has_recorded(site, result)

  id = @nodes[Int(site)].start_snapshot()

  // These spare the prover a long search.
  prove @ledger(site).follows((old self).ledger(site))
  prove every slot: Slot { is_in_step(@nodes, site, neighbor(site, slot)) }
  prove every slot: Slot { is_in_step(@nodes, neighbor(site, slot), site) }
  id
}

// Puts in flight what a site has to send a neighbor in this tick. An outage can mean any number of
// resends, so the work mustn't grow with what a message holds, or with the backlog.
pub fn Cluster.transmit(edit self, from: Site, slot: Slot, patience: Size) -> List<PacketId> {
  to = neighbor(from, slot)
  payloads = @nodes[Int(from)].transmit(slot, patience)
  var ids = List<PacketId>()
  for payload in payloads { ids.push(@launch(Packet { from, to, payload })) }
  ids
}

fn Cluster.launch(edit self, take packet: Packet) -> PacketId {
  proved require is_genuine(@nodes, packet)

  id = PacketId(@packets_made)
  @packets_made += 1
  @in_flight[id] = packet
  id
}

// Makes a second copy of a packet.
pub fn Cluster.repeat(edit self, id: PacketId) -> PacketId { @launch(@in_flight[id]) }

pub fn Cluster.lose(edit self, id: PacketId) {
  _ = @in_flight.swap_remove(id) else panic("the packet is in flight")
}

pub fn Cluster.deliver(edit self, id: PacketId) -> Arrival {
  packet = @in_flight.swap_remove(id) else panic("the packet is in flight")
  @nodes[Int(packet.to)].accept(packet.to.slot_of(packet.from), packet.payload)
}

pub fn Cluster.save_next(edit self, site: Site, slot: Slot) {
  claim every other: Site {
    other == site or identical(@node(other), (old self).node(other))
  }

  spec peer = neighbor(site, slot)
  prove is_in_step(@nodes, peer, site)
  @nodes[Int(site)].save_next(slot)
  prove is_in_step(@nodes, peer, site)
  prove is_in_step(@nodes, neighbor(site, 1 - slot), site)
  prove every to: Site {
    if to != site { is_in_step(@nodes, site, to) }
  }
}

pub fn Cluster.crash(edit self, site: Site) {
  // A crash takes all of a site's memory, and none of its ledger.
  claim @node(site).remembers_nothing()
  claim identical(@ledger(site), (old self).ledger(site))

  @nodes[Int(site)].lose_memory()
}

// A site is read through `node` and `ledger`. A step indexes `nodes` only to change one.
pub fn Cluster.node(self, site: Site) -> read Node { @nodes[Int(site)] }

pub fn Cluster.ledger(self, site: Site) -> read Ledger {
  // Both the code and its claims call this, so this claim says that it finds the right ledger.
  claim result.site == site

  @node(site).ledger
}

pub fn Cluster.packet(self, id: PacketId) -> read Packet { @in_flight[id] }

pub fn Cluster.has_recorded(self, site: Site, id: SnapshotId) -> Bool {
  @ledger(site).recordings.has(id)
}

// What the site that started a snapshot has of it so far.
pub fn Cluster.snapshot(self, id: SnapshotId) -> Snapshot {
  // Any part that it has is the one that its site recorded and finished.
  claim every site: Site {
    if result.part(site) is some(part) { @has_finished(site, id, part) }
  }

  // Each transfer is on the same side of the count for its sender as for its receiver.
  claim every from: Site {
    every to: Site {
      if from != to and result.part(from) is some(sender) and result.part(to) is some(receiver) {
        @boundaries_agree(from, sender, to, receiver)
      }
    }
  }

  // A total is the opening stock and the entries that it counts, to the liter.
  claim if result.total() is some(liters) { liters == @opening_stock() + result.gain() }

  // Once every message has been saved by its receiver, a snapshot that was started has a total.
  claim if @has_recorded(id.starter, id) and @has_caught_up() { result.total() is not none }

  snapshot = @ledger(id.starter).snapshot(id)
  prove every site: Site {
    if snapshot.part(site) is some(part) { @has_finished(site, id, part) }
  } by {
    if snapshot.part(site) is some(part) and site != id.starter {
      saved_part_is_genuine(self, id, site, part)
    }
  }

  prove every from: Site {
    every to: Site {
      if from != to
          and snapshot.part(from) is some(sender)
          and snapshot.part(to) is some(receiver) {
        @boundaries_agree(from, sender, to, receiver)
      }
    }
  } by {
    if from != to and snapshot.part(from) is some(sender) and snapshot.part(to) is some(receiver) {
      link_is_counted_once(self, id, from, sender, to, receiver)
    }
  }

  prove if snapshot.total() is some(liters) { liters == @opening_stock() + snapshot.gain() } by {
    if snapshot.mill is some(mill)
        and snapshot.farm is some(farm)
        and snapshot.bottler is some(bottler) {
      parts_add_up(self, id, mill, farm, bottler)
    }
  }

  prove if @has_recorded(id.starter, id) and @has_caught_up() {
    snapshot.mill is not none and snapshot.farm is not none and snapshot.bottler is not none
  } by {
    every_part_has_come(self, id)
  }

  snapshot
}

// How a site stands with a snapshot now, which the starter may not know.
pub fn Cluster.progress(self, site: Site, id: SnapshotId) -> Progress {
  claim (result is :not_recorded) == not @has_recorded(site, id)

  // Only what's saved counts, so a marker that's held in memory is still awaited.
  claim (result is :finished) == every slot: Slot { @has_marker(site, neighbor(site, slot), id) }
  claim if result is :awaiting(peers) {
    not peers.is_empty() and every peer: Site {
      peers.has(peer) == (peer != site and not @has_marker(site, peer, id))
    }
  }

  claim if result is :awaiting(peers) {
    every index in 1..peers.size { Int(peers[index - 1]) < Int(peers[index]) }
  }

  @ledger(site).progress(id)
}
