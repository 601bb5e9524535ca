// A snapshot, and the part of it that each site records.
import ./books { Books, EntryKind }
import ./stock { Liters, Site, Slot, Transfer }

// Each site numbers the snapshots that it starts from 1, so any number of them can overlap.
pub data SnapshotId { starter: Site, number: Size }

// Where a site's recording falls among the messages of one of its links.
pub data Boundary {
  sent: Size,                // how many it had sent, which is also the number of its own marker
  received: Size,            // how many it had received
  transfers: Size,           // how many of those were transfers
  closing: Closing? = none,  // none until the neighbor's marker has come
}

// The number of the neighbor's marker, and how many transfers had come before it.
pub data Closing { marker: Size, transfers: Size }

pub data Part {
  levels: List<Liters>,
  books: Frozen<Books>,  // parts share these until the site makes another entry
  boundaries: [Boundary; 2],
  in_transit: [List<Transfer>; 2] = [[], []],  // from each neighbor, listed as the part finishes
}

pub fn Part.is_finished(self) -> Bool {
  claim result == every slot: Slot { @boundaries[slot].closing is not none }

  @boundaries[0].closing is not none and @boundaries[1].closing is not none
}

pub fn Part.liters(self) -> Int {
  @levels.sum()
    + @in_transit[0].sum(transfer => transfer.liters)
    + @in_transit[1].sum(transfer => transfer.liters)
}

// How far a site has got with its own part.
pub type Progress =
  | not_recorded
  | awaiting(List<Site>)  // the neighbors whose markers it hasn't saved
  | finished

// The finished parts that have reached the site that started the snapshot.
pub data Snapshot { id: SnapshotId, mill: Part?, farm: Part?, bottler: Part? }

pub fn Snapshot.part(self, site: Site) -> read Part? {
  claim result == [@mill, @farm, @bottler][Int(site)]

  match site {
    :mill => @mill
    :farm => @farm
    :bottler => @bottler
  }
}

pub fn Snapshot.missing(self) -> List<Site> {
  claim every site: Site { result.has(site) == (@part(site) is none) }

  // Each is listed once, in the order mill, farm, bottler.
  claim every index in 1..result.size { Int(result[index - 1]) < Int(result[index]) }

  Site.all.filter(site => @part(site) is none)
}

pub fn Snapshot.total(self) -> Int? {
  // There's a total just when no site's part is missing.
  claim (result is none) == (@mill is none or @farm is none or @bottler is none)

  (try @part(:mill)).liters() + (try @part(:farm)).liters() + (try @part(:bottler)).liters()
}

// The oil that its parts count as pressed, as bottled or as wasted.
pub fn Snapshot.booked(self, kind: EntryKind) -> Int {
  (@mill?.books.liters(kind) else 0)
    + (@farm?.books.liters(kind) else 0)
    + (@bottler?.books.liters(kind) else 0)
}

// The oil that its parts count as pressed, less what they count as bottled and wasted.
pub spec fn Snapshot.gain(self) -> Int {
  (@mill?.books.gain() else 0) + (@farm?.books.gain() else 0) + (@bottler?.books.gain() else 0)
}

pub proof fn the_books_explain_the_gain(snapshot: Snapshot) {
  claim snapshot.gain()
    == snapshot.booked(:press) - snapshot.booked(:bottle) - snapshot.booked(:waste)
}
