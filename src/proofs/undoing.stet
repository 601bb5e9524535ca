// Why an undo finds the right entry, and the books count just the entries that stand.
part of books

// Entries are undone latest first, so none is undone while a later one of its tank stands.
proof fn earlier_entries_still_stand(tank: Tank, journal: [Posting], depth: Int) {
  require 0 <= depth < standing(tank, journal).size

  spec positions = standing(tank, journal)
  claim standing(tank, journal[..positions[depth]]) == positions[..depth]

  spec earlier = journal[..journal.size - 1]
  if depth < standing(tank, earlier).size { earlier_entries_still_stand(tank, earlier, depth) }
}

// So once a tank's latest entry is undone, the latest is the one that was when that was made.
pub proof fn the_previous_entry_is_next(tank: Tank, journal: [Posting]) {
  require is_well_kept(journal)

  spec positions = standing(tank, journal)
  claim if positions.last() is some(latest) {
    journal[latest].previous == positions[..positions.size - 1].last()
  }

  if positions.size > 0 {
    earlier_entries_still_stand(tank, journal, positions.size - 1)
  }
}

// The other claims read `standing`, so this one says that it's right.
pub proof fn an_entry_stands_until_it_is_undone(tank: Tank, journal: [Posting], position: Int) {
  require is_well_kept(journal) and 0 <= position < journal.size
  claim standing(tank, journal).has(position)
    == (journal[position].entry.tank == tank
      and not journal[position].is_undo
      and every posting in journal { not posting.undoes(position) })

  if position < journal.size - 1 {
    an_entry_stands_until_it_is_undone(tank, journal[..journal.size - 1], position)
  }
}

pub proof fn no_entry_is_undone_twice(journal: [Posting], first: Int, second: Int, position: Int) {
  require is_well_kept(journal) and 0 <= first < second < journal.size
  claim not (journal[first].undoes(position) and journal[second].undoes(position))

  if journal[second].undoes(position) {
    an_entry_stands_until_it_is_undone(journal[second].entry.tank, journal[..second], position)
  }
}

// An undone entry is left out of the sums, and isn't set against an opposite one.
pub proof fn only_standing_entries_count(kind: EntryKind, tank: Tank, journal: [Posting]) {
  require is_well_kept(journal)
  claim oil_booked(kind, tank, journal) == oil_at(kind, standing(tank, journal), journal)

  if journal.size > 0 {
    spec earlier = journal[..journal.size - 1]
    only_standing_entries_count(kind, tank, earlier)
    prove oil_at(kind, standing(tank, earlier), earlier)
      == oil_at(kind, standing(tank, earlier), journal)
  }
}

// Two moments have the same standing entries just if they have the same latest one.
pub proof fn the_latest_entry_settles_the_rest(
  tank: Tank,
  journal: [Posting],
  start: Int,
  end: Int,
) {
  require 0 <= start <= journal.size and 0 <= end <= journal.size

  spec before = standing(tank, journal[..start])
  spec after = standing(tank, journal[..end])
  claim (before == after) == (before.last() == after.last())

  if before.size > 0 and after.size > 0 {
    earlier_entries_still_stand(tank, journal[..start], before.size - 1)
    earlier_entries_still_stand(tank, journal[..end], after.size - 1)
  }
}
