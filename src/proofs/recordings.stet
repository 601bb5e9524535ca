// Why a recording stays true as the logs grow.
part of ledger

// A cut speaks only of the start of each log, which later messages leave alone.
proof fn cut_stays_true(before: Link, link: Link, id: SnapshotId, earlier: Cut, cut: Cut) {
  require before.sent.is_prefix_of(link.sent) and before.received.is_prefix_of(link.received)
  require before.bears_out(id, earlier)
  require cut.sent == earlier.sent and cut.received == earlier.received
  claim if cut == earlier {
    link.bears_out(id, cut) and link.transfers_across(cut) == before.transfers_across(earlier)
  }

  claim link.gain_at(cut) == before.gain_at(earlier)
  claim every tank: Tank {
    link.tank_gain_at(tank, cut) == before.tank_gain_at(tank, earlier)
  }
}

proof fn part_stays_true(before: Ledger, links: [Link; 2], id: SnapshotId, part: Part) {
  require before.recordings.has(id)

  spec earlier = before.recordings[id]

  require part.levels == earlier.levels and part.books == earlier.books
  require part == earlier or lists_its_transit(links, part)
  require every slot: Slot {
    cut = part.cuts[slot]
    before.links[slot].sent.is_prefix_of(links[slot].sent)
      and before.links[slot].received.is_prefix_of(links[slot].received)
      and cut.sent == earlier.cuts[slot].sent
      and cut.received == earlier.cuts[slot].received
      and (cut == earlier.cuts[slot] or links[slot].bears_out(id, cut))
  }

  claim is_true_part(before.opening, links, id, part)
  claim has_true_levels(before.site, before.opening, links, part)

  cut_stays_true(before.links[0], links[0], id, earlier.cuts[0], part.cuts[0])
  cut_stays_true(before.links[1], links[1], id, earlier.cuts[1], part.cuts[1])
}
