// The oil that enters and leaves the firm, and the sums that each site keeps of it.
import ./stock { Liters, Site, Tank }

pub table EntryKind | sign: Int | present: Str | past: Str {
  press             | 1         | "presses"    | "pressed"
  bottle            | -1        | "bottles"    | "bottled"
  waste             | -1        | "wastes"     | "wasted"
}

pub data Entry { kind: EntryKind, tank: Tank, liters: Liters }

pub spec fn signed(kind: EntryKind, liters: Int) -> Int {
  if kind is :press { liters } else { -liters }
}

// What an entry adds to the stock.
pub fn Entry.change(self) -> Int {
  claim result == signed(@kind, @liters)

  @kind.sign * @liters
}

// The sums of a site's first so many entries. A snapshot carries these in place of the entries, so
// it costs no more late in the season than early.
pub data Books {
  entry_count: Size,
  sums: [List<Liters>; 3],  // by kind, and then by tank
}

pub fn Books.new(tank_count: Size) -> Books {
  zeros: List<Liters> = List.filled(tank_count, 0)
  Books { entry_count: 0, sums: [zeros, zeros, zeros] }
}

pub fn Books.add(edit self, entry: Entry) {
  @sums[Int(entry.kind)][entry.tank.index] += entry.liters
  @entry_count += 1
}

pub fn Books.liters(self, kind: EntryKind) -> Int { @sums[Int(kind)].sum() }

// How much more oil has been pressed than bottled and wasted.
pub spec fn Books.gain(self) -> Int { @sums[0].sum() - @sums[1].sum() - @sums[2].sum() }

// One tank's share of `gain`.
pub spec fn Books.tank_gain(self, index: Int) -> Int {
  (@sums[0].get(index) else 0) - (@sums[1].get(index) else 0) - (@sums[2].get(index) else 0)
}

pub spec fn oil_booked(kind: EntryKind, tank: Tank, entries: [Entry]) -> Int {
  entries.sum(entry => if entry.kind == kind and entry.tank == tank { entry.liters } else { 0 })
}

// Whether each sum is that of just its own kind and tank, in the first `entry_count` of a journal.
pub spec fn Books.sums_up(self, site: Site, tank_count: Int, journal: [Entry]) -> Bool {
  @entry_count <= journal.size and every kind: EntryKind {
    @sums[Int(kind)].size == tank_count and every index, liters in @sums[Int(kind)] {
      liters == oil_booked(kind, Tank { site, index }, journal[..@entry_count])
    }
  }
}
