// Why a recording stays true as the logs grow.
part of ledger

// A boundary speaks only of the start of each log, which later messages leave alone.
proof fn boundary_stays_true(
  before: Link,
  link: Link,
  id: SnapshotId,
  earlier: Boundary,
  boundary: Boundary,
) {
  require before.sent.is_prefix_of(link.sent) and before.received.is_prefix_of(link.received)
  require before.bears_out(id, earlier)
  require boundary.sent == earlier.sent and boundary.received == earlier.received
  claim if boundary == earlier {
    link.bears_out(id, boundary)
      and link.transfers_across(boundary) == before.transfers_across(earlier)
  }

  claim link.gain_at(boundary) == before.gain_at(earlier)
  claim every tank: Tank {
    link.tank_gain_at(tank, boundary) == before.tank_gain_at(tank, earlier)
  }
}

proof fn part_stays_true(before: Ledger, links: [Link; 2], id: SnapshotId, part: Part) {
  require before.recordings.has(id)

  spec earlier = before.recordings[id]

  require part.levels == earlier.levels and part.books == earlier.books
  require part == earlier or lists_its_transit(links, part)
  require every slot: Slot {
    boundary = part.boundaries[slot]
    before.links[slot].sent.is_prefix_of(links[slot].sent)
      and before.links[slot].received.is_prefix_of(links[slot].received)
      and boundary.sent == earlier.boundaries[slot].sent
      and boundary.received == earlier.boundaries[slot].received
      and (boundary == earlier.boundaries[slot] or links[slot].bears_out(id, boundary))
  }

  claim is_true_part(before.opening, links, id, part)
  claim has_true_levels(before.site, before.opening, links, part)

  boundary_stays_true(before.links[0], links[0], id, earlier.boundaries[0], part.boundaries[0])
  boundary_stays_true(before.links[1], links[1], id, earlier.boundaries[1], part.boundaries[1])
}
