// The rules that a site follows. A Ledger is all that a site saves, and each public method that
// changes one is a single save, which a crash can't tear.
//
// Snapshots follow Chandy and Lamport's algorithm. A site records its tanks when it starts a
// snapshot or first gets its marker, and then sends a marker to each neighbor. Any transfer that it
// gets from a neighbor between then and that neighbor's marker was in transit.
part proofs/recordings

import ./books { Books, Entry, Posting, is_well_kept, standing, the_previous_entry_is_next }
import ./link { Link, Message, transfers_in }
import ./snapshot { Boundary, Part, Progress, Snapshot, SnapshotId }
import ./stock { Liters, Site, Slot, Tank, Transfer, neighbor }

pub type Ledger {
  pub readonly site: Site,
  pub readonly opening: List<Liters>,  // what each tank held before any transfer or entry
  pub readonly levels: List<Liters>,
  pub readonly journal: List<Posting> = [],  // it leaves out entries of 0 liters
  pub readonly books: Frozen<Books>,
  pub readonly links: [Link; 2],
  pub readonly recordings: Map<SnapshotId, Part> = Map(),  // this site's own parts
  pub readonly started: Size = 0,                          // how many snapshots it has started
}
  // An unfinished part is never shown, so it takes no memory for its oil in transit.
  claim every _, part in @recordings {
    part.is_finished() or every slot: Slot { part.in_transit[slot].is_empty() }
  }

  // The tanks hold the opening stock, plus what came in, less what went out.
  claim @levels.sum() == @opening.sum() + @books.gain() + @links[0].gain() + @links[1].gain()

  // So did they at each recording, and its boundaries agree with the logs.
  claim every id, part in @recordings { is_true_part(@opening, @links, id, part) }

  // The same goes for each tank, counting just the entries and transfers that name it.
  claim @levels.size == @opening.size and every index in 0..@levels.size {
    tank = Tank { site: @site, index }
    @levels[index]
      == @opening[index]
        + @books.tank_gain(index)
        + @links[0].tank_gain(tank)
        + @links[1].tank_gain(tank)
  }
  claim every _, part in @recordings { has_true_levels(@site, @opening, @links, part) }

  // The books sum up the whole journal, and a recording's sum up the journal as it then was.
  claim every posting in @journal {
    entry = posting.entry
    entry.tank.site == @site and entry.tank.index < @opening.size and entry.liters > 0
  }
  claim @books.posting_count == @journal.size and @books.sums_up(@site, @opening.size, @journal)
  claim every _, part in @recordings { part.books.sums_up(@site, @opening.size, @journal) }

  // Each undo took back what was then its tank's latest standing entry, to the liter.
  claim is_well_kept(@journal)

  claim every slot: Slot {
    every number, message in @links[slot].sent { is_backed(@recordings, slot, number, message) }
  }

  // A neighbor's marker is always acted on, and a finished part is always sent to its starter.
  claim every slot: Slot {
    every message in @links[slot].received {
      if message is :marker(id) {
        @recordings.get(id) is some(own) and own.boundaries[slot].closing is not none
      }
    }
  }
  claim every id, part in @recordings {
    every slot: Slot {
      if part.is_finished() and neighbor(@site, slot) == id.starter {
        @links[slot].sent.has(:part(id, part))
      }
    }
  }

  // A link carries no oil but this site's, for that neighbor.
  claim every slot: Slot {
    every message in @links[slot].sent { is_on_route(message, @site, neighbor(@site, slot)) }
  }

  // No oil leaves unless it's ordered, and no order is taken back.
  claim every method except [send] { @has_shipped_as(old self) }

  // No entry is made or undone unless that's ordered, and none is lost.
  claim every method except [book, undo] { @journal == old @journal }

  // A recording is of the tanks and books as they stood just then, and it's never dropped or
  // revised.
  claim every method { @keeps_recordings_of(old self) }
  claim every method {
    every id, part in @recordings {
      (old @recordings).has(id) or part.levels == old @levels and part.books == old @books
    }
  }

pub spec fn is_on_route(message: Message, from: Site, to: Site) -> Bool {
  if message is :transfer(transfer) {
    transfer.source.site == from and transfer.target.site == to
  } else {
    true
  }
}

pub spec fn Ledger.has_shipped_as(self, before: Ledger) -> Bool {
  every slot: Slot {
    transfers_in(@links[slot].sent) == transfers_in(before.links[slot].sent)
  }
}

// Whether all that has happened to the earlier recordings is that some of their boundaries have
// closed, and those that this finished have listed their oil in transit.
pub spec fn Ledger.keeps_recordings_of(self, before: Ledger) -> Bool {
  every id, earlier in before.recordings {
    @recordings.get(id) is some(part)
      and part.levels == earlier.levels
      and part.books == earlier.books
      and (not earlier.is_finished() or part.in_transit == earlier.in_transit)
      and every slot: Slot {
        boundary = earlier.boundaries[slot]
        part.boundaries[slot].sent == boundary.sent
          and part.boundaries[slot].received == boundary.received
          and (boundary.closing is none or part.boundaries[slot].closing == boundary.closing)
      }
  }
}

pub spec fn is_true_part(opening: [Liters], links: [Link; 2], id: SnapshotId, part: Part) -> Bool {
  links[0].bears_out(id, part.boundaries[0])
    and links[1].bears_out(id, part.boundaries[1])
    and lists_its_transit(links, part)
    and part.levels.sum()
      == opening.sum()
        + part.books.gain()
        + links[0].gain_at(part.boundaries[0])
        + links[1].gain_at(part.boundaries[1])
}

pub spec fn lists_its_transit(links: [Link; 2], part: Part) -> Bool {
  not part.is_finished()
    or part.in_transit[0] == links[0].transfers_across(part.boundaries[0])
      and part.in_transit[1] == links[1].transfers_across(part.boundaries[1])
}

pub spec fn has_true_levels(site: Site, opening: [Liters], links: [Link; 2], part: Part) -> Bool {
  part.levels.size == opening.size and every index in 0..opening.size {
    tank = Tank { site, index }
    part.levels[index]
      == opening[index]
        + part.books.tank_gain(index)
        + links[0].tank_gain_at(tank, part.boundaries[0])
        + links[1].tank_gain_at(tank, part.boundaries[1])
  }
}

// A site sends a marker only as it records, and sends no part but its own finished one.
pub spec fn is_backed(
  recordings: Map<SnapshotId, Part>,
  slot: Slot,
  number: Int,
  message: Message,
) -> Bool {
  match message {
    :transfer(_) => true
    :marker(id) => recordings.get(id) is some(own) and own.boundaries[slot].sent == number
    :part(id, part) => recordings.get(id) == part and part.is_finished()
  }
}

// Whether this is the same site's ledger, and it still resends all that it did before.
pub spec fn Ledger.follows(self, before: Ledger) -> Bool {
  @site == before.site and @opening == before.opening and every slot: Slot {
    before.links[slot].sent.is_prefix_of(@links[slot].sent)
      and @links[slot].acknowledged == before.links[slot].acknowledged
  }
}

pub spec fn Ledger.next_to_undo(self, tank: Tank) -> Entry? {
  @journal[try standing(tank, @journal).last()].entry
}

pub spec fn Ledger.can_undo(self, tank: Tank) -> Bool {
  @next_to_undo(tank) is some(entry)
    and (entry.kind is not :press or entry.liters <= (@levels.get(tank.index) else 0))
}

// The posting that would make an entry now, or undo it.
pub spec fn Ledger.posting_for(self, entry: Entry, is_undo: Bool) -> Posting {
  Posting { entry, is_undo, previous: @books.latest.get(entry.tank.index) else none }
}

spec fn adjusted(levels: [Int], index: Int, change: Int) -> [Int] {
  if 0 <= index < levels.size { levels.with_item_at(index, levels[index] + change) } else { [] }
}

pub data NotEnoughOil { available: Liters }
pub data NothingToUndo {}

pub fn Ledger.new(site: Site, opening: [Liters]) -> Ledger {
  books = Frozen.of(Books.new(opening.size))
  Ledger { site, opening, levels: opening, books, links: [Link.new(), Link.new()] }
}

// Takes the oil out of its tank and logs the message that carries it.
pub fn Ledger.send(edit self, transfer: Transfer) {
  require transfer.source.site == @site and transfer.source.index < @levels.size

  // Only a lack of oil stops a transfer.
  claim fails == (transfer.liters > (old @levels)[transfer.source.index])
  claim if fails { identical(self, old self) }
  claim if succeeds {
    @levels == adjusted(old @levels, transfer.source.index, -transfer.liters)
  }

  // The transfer is logged once and as it was given, on the link to the site that it names.
  claim if succeeds {
    every slot: Slot {
      is_its_link = neighbor(@site, slot) == transfer.target.site
      @links[slot].sent
        == (old @links)[slot].sent + if is_its_link { [:transfer(transfer)] } else { [] }
    }
  }

  available = @levels[transfer.source.index]
  if transfer.liters > available { fail NotEnoughOil { available } }

  @levels[transfer.source.index] = available - transfer.liters
  @links[@site.slot_of(transfer.target.site)].log_sent(:transfer(transfer))
}

// Puts the oil in its tank or takes it out, and writes that in the books.
pub fn Ledger.book(edit self, entry: Entry) {
  require entry.tank.site == @site and entry.tank.index < @levels.size

  // Only a lack of oil stops an entry.
  claim fails == (entry.kind is not :press and entry.liters > (old @levels)[entry.tank.index])
  claim if fails { identical(self, old self) }

  // It's logged once and as it was given, and no neighbor is told.
  claim if succeeds {
    @levels == adjusted(old @levels, entry.tank.index, entry.change())
      and @journal
        == old @journal + if entry.liters > 0 { [(old self).posting_for(entry, false)] } else { [] }
  }

  claim identical(@links, old @links)

  available = @levels[entry.tank.index]
  level = available + entry.change()
  if level < 0 { fail NotEnoughOil { available } }
  if entry.liters == 0 { return }

  @levels[entry.tank.index] = level
  @journal.push(Posting { entry, is_undo: false, previous: @books.latest[entry.tank.index] })
  @books.edit_value(books => books.add(entry))
}

// Takes back a tank's latest standing entry, and returns it.
pub fn Ledger.undo(edit self, tank: Tank) -> Entry {
  require tank.site == @site and tank.index < @levels.size

  // Only a lack of entries, or of the oil that was pressed, stops an undo.
  claim succeeds == (old self).can_undo(tank)
  claim if fails { identical(self, old self) }

  // That one entry is taken back, to the liter, and no neighbor is told.
  claim if succeeds {
    (old self).next_to_undo(tank) == result
      and @levels == adjusted(old @levels, tank.index, -result.change())
      and @journal == old @journal + [(old self).posting_for(result, true)]
  }

  claim identical(@links, old @links)

  proof the_previous_entry_is_next(tank, @journal)
  position = @books.latest[tank.index] else fail NothingToUndo {}
  made = @journal[position]
  available = @levels[tank.index]
  level = available - made.entry.change()
  if level < 0 { fail NotEnoughOil { available } }

  @levels[tank.index] = level
  @journal.push(Posting { entry: made.entry, is_undo: true, previous: position })
  @books.edit_value(books => books.take_back(made))
  made.entry
}

pub fn Ledger.start_snapshot(edit self) -> SnapshotId {
  claim result == SnapshotId { starter: @site, number: old @started + 1 }
  claim @recordings.has(result) and not (old @recordings).has(result)

  @started += 1
  id = SnapshotId { starter: @site, number: @started }
  @record(id)
  id
}

pub fn Ledger.acknowledge(edit self, slot: Slot, count: Size) { @links[slot].acknowledge(count) }

// Acts on the next message from a neighbor. The caller passes each one once, and in order.
pub fn Ledger.receive(edit self, slot: Slot, message: Message) {
  proved require is_on_route(message, neighbor(@site, slot), @site)
  claim match message {
    :transfer(transfer) => @levels == adjusted(old @levels, transfer.target.index, transfer.liters)
    :marker(_) | :part(_, _) => @levels == old @levels
  }

  match message {
    :transfer(transfer) => {
      @levels[transfer.target.index] += transfer.liters
      @links[slot].log_received(message)
    }
    :marker(id) => {
      if not @recordings.has(id) { @record(id) }
      @close_boundary(id, slot)
    }
    :part(_, _) => @links[slot].log_received(message)
  }
}

// Records the tanks and the books, and sends each neighbor a marker.
fn Ledger.record(edit self, id: SnapshotId) {
  require not @recordings.has(id)

  // The tanks and both links are recorded at the same moment.
  claim @recordings.get(id) is some(part) and part.levels == old @levels and every slot: Slot {
    link = (old @links)[slot]
    part.boundaries[slot].sent == link.sent.size
      and part.boundaries[slot].received == link.received.size
  }

  boundaries = [@links[0].mark(id), @links[1].mark(id)]
  @recordings[id] = Part { levels: @levels, books: @books, boundaries }
}

// Takes in a neighbor's marker, which settles what was in transit from that neighbor. If that
// finishes this site's part, lists its oil in transit and sends it to the snapshot's starter.
fn Ledger.close_boundary(edit self, id: SnapshotId, slot: Slot) {
  edit part = @recordings[id]
  if part.boundaries[slot].closing is not none {
    panic("a neighbor sends one marker for each snapshot")
  }

  part.boundaries[slot].closing = @links[slot].close(id)
  if part.is_finished() {
    part.in_transit = [
      @links[0].in_transit(id, part.boundaries[0]),
      @links[1].in_transit(id, part.boundaries[1]),
    ]
    if id.starter != @site {
      @links[@site.slot_of(id.starter)].log_sent(:part(id, Frozen.of(part)))
    }
  }

  prove every side: Slot {
    every tank: Tank {
      @links[side].tank_gain(tank) == (old @links)[side].tank_gain(tank)
    }
  }

  prove @links[slot].bears_out(id, part.boundaries[slot])
  prove every other, own in @recordings {
    is_true_part(@opening, @links, other, own) and has_true_levels(@site, @opening, @links, own)
  } by {
    part_stays_true(old self, @links, other, own)
  }
}

pub fn Ledger.progress(self, id: SnapshotId) -> Progress {
  own = @recordings.get(id) else return :not_recorded
  if own.is_finished() { return :finished }

  :awaiting(
    Site.all.filter(peer => peer != @site and own.boundaries[@site.slot_of(peer)].closing is none)
  )
}

// What this site has of a snapshot so far. Only the site that started it gets the others' parts.
pub fn Ledger.snapshot(self, id: SnapshotId) -> Snapshot {
  Snapshot {
    id,
    mill: @finished_part(id, :mill),
    farm: @finished_part(id, :farm),
    bottler: @finished_part(id, :bottler),
  }
}

fn Ledger.finished_part(self, id: SnapshotId, site: Site) -> Part? {
  if site != @site { return @links[@site.slot_of(site)].parts.get(id) }

  own = try @recordings.get(id)
  if own.is_finished() { own } else { none }
}
