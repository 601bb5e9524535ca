// The oil that enters and leaves the firm, and the journal and sums that each site keeps of it.
//
// Nothing in a journal is rubbed out, so its start still says what an earlier snapshot counts. An
// undo is added to it like an entry, and an entry "stands" until it's undone.
part proofs/undoing

import ./stock { Liters, Site, Tank }

pub table EntryKind | sign: Int | present: Str | past: Str {
  press             | 1         | "presses"    | "pressed"
  bottle            | -1        | "bottles"    | "bottled"
  waste             | -1        | "wastes"     | "wasted"
}

pub data Entry { kind: EntryKind, tank: Tank, liters: Liters }

pub spec fn signed(kind: EntryKind, liters: Int) -> Int {
  if kind is :press { liters } else { -liters }
}

// What an entry adds to the stock.
pub fn Entry.change(self) -> Int {
  claim result == signed(@kind, @liters)

  @kind.sign * @liters
}

// An item of a journal: an entry being made, or being taken back.
pub data Posting {
  entry: Entry,
  is_undo: Bool,
  previous: Size?,  // the position of what was then the tank's latest standing entry
}

// The sums of a site's first so many postings. A snapshot carries these in place of the journal, so
// it costs no more late in the season than early.
pub data Books {
  posting_count: Size,
  sums: [List<Liters>; 3],  // by kind, and then by tank
  latest: List<Size?>,      // by tank, the position of its latest standing entry
}

pub fn Books.new(tank_count: Size) -> Books {
  zeros: List<Liters> = List.filled(tank_count, 0)
  Books { posting_count: 0, sums: [zeros, zeros, zeros], latest: List.filled(tank_count, none) }
}

pub fn Books.add(edit self, entry: Entry) {
  @sums[Int(entry.kind)][entry.tank.index] += entry.liters
  @latest[entry.tank.index] = @posting_count
  @posting_count += 1
}

// Takes out a tank's latest standing entry, given the posting that made it.
pub fn Books.take_back(edit self, made: Posting) {
  @sums[Int(made.entry.kind)][made.entry.tank.index] -= made.entry.liters
  @latest[made.entry.tank.index] = made.previous
  @posting_count += 1
}

// Whether these books are later than the others, and count different entries. A tank's entries are
// undone latest first, so while its latest one is the same, so are all the rest.
pub fn Books.is_ahead_of(self, other: Books) -> Bool {
  @posting_count > other.posting_count and @latest != other.latest
}

pub fn Books.liters(self, kind: EntryKind) -> Int { @sums[Int(kind)].sum() }

// How much more oil has been pressed than bottled and wasted.
pub spec fn Books.gain(self) -> Int { @sums[0].sum() - @sums[1].sum() - @sums[2].sum() }

// One tank's share of `gain`.
pub spec fn Books.tank_gain(self, index: Int) -> Int {
  (@sums[0].get(index) else 0) - (@sums[1].get(index) else 0) - (@sums[2].get(index) else 0)
}

// The oil that was entered, less the oil that was taken back.
pub spec fn oil_booked(kind: EntryKind, tank: Tank, postings: [Posting]) -> Int {
  postings.sum(posting => if posting.entry.kind == kind and posting.entry.tank == tank {
    if posting.is_undo { -posting.entry.liters } else { posting.entry.liters }
  } else {
    0
  })
}

// The positions of a tank's standing entries, oldest first.
pub spec fn standing(tank: Tank, journal: [Posting]) -> [Int] {
  claim every position in result {
    0 <= position < journal.size
      and journal[position].entry.tank == tank
      and not journal[position].is_undo
  }

  claim every later in 0..result.size {
    every before in 0..later { result[before] < result[later] }
  }

  last = journal.last() else return []
  earlier = standing(tank, journal[..journal.size - 1])
  if last.entry.tank != tank { return earlier }
  if last.is_undo { earlier[..max(earlier.size - 1, 0)] } else { earlier + [journal.size - 1] }
}

// The oil in the entries of one kind that are at these positions.
pub spec fn oil_at(kind: EntryKind, positions: [Int], journal: [Posting]) -> Int {
  positions.sum(position => if journal.get(position) is some(made) and made.entry.kind == kind {
    made.entry.liters
  } else {
    0
  })
}

pub spec fn Posting.undoes(self, position: Int) -> Bool { @is_undo and @previous == position }

// Whether a posting names its tank's latest standing entry, and if it's an undo, is of just that.
pub spec fn Posting.can_follow(self, journal: [Posting]) -> Bool {
  latest = standing(@entry.tank, journal).last()
  @previous == latest
    and (not @is_undo or latest is some(position) and journal[position].entry == @entry)
}

pub spec fn is_well_kept(journal: [Posting]) -> Bool {
  claim result == every position, posting in journal { posting.can_follow(journal[..position]) }

  last = journal.last() else return true
  earlier = journal[..journal.size - 1]
  is_well_kept(earlier) and last.can_follow(earlier)
}

// Whether they know which entry of each tank was the latest, as of the first `posting_count`.
spec fn Books.knows_latest(self, site: Site, tank_count: Int, journal: [Posting]) -> Bool {
  @posting_count <= journal.size
    and @latest.size == tank_count
    and every index, position in @latest {
      position == standing(Tank { site, index }, journal[..@posting_count]).last()
    }
}

// Whether, as well, each sum is that of just its own kind and tank in those postings.
pub spec fn Books.sums_up(self, site: Site, tank_count: Int, journal: [Posting]) -> Bool {
  @knows_latest(site, tank_count, journal) and every kind: EntryKind {
    @sums[Int(kind)].size == tank_count and every index, liters in @sums[Int(kind)] {
      liters == oil_booked(kind, Tank { site, index }, journal[..@posting_count])
    }
  }
}
