// A statement of what one complete snapshot counts and another doesn't.
//
// A snapshot counts the first so many postings of each site's journal, and has their sums. So a
// statement is the difference of two snapshots' sums, and needs no look at the entries themselves.
// An undo of an entry that the first counts is netted into that entry's row.
part proofs/statements

import ./books {
  Books, EntryKind, Posting, is_well_kept, oil_booked, only_standing_entries_count, signed,
  standing, the_latest_entry_settles_the_rest,
}
import ./cluster { Cluster }
import ./snapshot { SnapshotId }
import ./stock { Liters, Site, Tank }

// A snapshot as a script names it. It has no id if its number is too large for any run to reach.
pub data SnapshotName { text: Text, id: SnapshotId? }

// The two ends of a statement. With no first snapshot, it starts from the opening stock.
pub data Period { first: SnapshotName?, second: SnapshotName }

// How much more oil of one kind and tank the second end counts than the first.
pub data Row { kind: EntryKind, tank: Tank, liters: Int }

pub data Statement { first_total: Int, rows: List<Row>, second_total: Int }

pub spec fn change_by(row: Row) -> Int { signed(row.kind, row.liters) }

// What a row adds to the stock.
pub fn Row.change(self) -> Int {
  claim result == change_by(self)

  @kind.sign * @liters
}

// Whether more of its oil was undone than entered, so that it moves the stock the other way.
pub fn Row.is_net_undone(self) -> Bool { @liters < 0 }

pub spec fn oil_listed(kind: EntryKind, tank: Tank, rows: [Row]) -> Int {
  rows.sum(row => if row.kind == kind and row.tank == tank { row.liters } else { 0 })
}

// Why there's no statement.
pub type Objection =
  | not_started(SnapshotName)
  | incomplete(SnapshotName)
  | out_of_order(Site)  // it recorded the first after the second, and they count different entries

// One end of a statement, with each site's books.
data Balance { total: Int, books: [Frozen<Books>; 3] }

fn Balance.sums(self, kind: EntryKind, site: Site) -> [Liters] { @books[Int(site)].sums[Int(kind)] }

// How many postings a site had made when it recorded a snapshot. The opening stock counts none.
pub spec fn postings_before(cluster: Cluster, site: Site, name: SnapshotName?) -> Int {
  if name is some(named)
      and named.id is some(id)
      and cluster.ledger(site).recordings.get(id) is some(part) {
    part.books.posting_count
  } else {
    0
  }
}

// The oil of a row's kind and tank that its site had entered, and not undone, by then.
pub spec fn oil_counted(cluster: Cluster, name: SnapshotName?, row: Row) -> Int {
  count = postings_before(cluster, row.tank.site, name)
  oil_booked(row.kind, row.tank, cluster.journal(row.tank.site).first_items(count))
}

// Whether a statement may run from one place in a journal to another: forward, or else back to
// where just the same entries stood.
pub spec fn is_in_order(journal: [Posting], start: Int, end: Int) -> Bool {
  start <= end or every tank: Tank {
    standing(tank, journal.first_items(start)) == standing(tank, journal.first_items(end))
  }
}

// Fails with an Objection.
pub fn reconcile(cluster: Cluster, period: Period) -> Statement {
  // The totals are the snapshots' own, and the rows lead from one to the other.
  claim if succeeds {
    if period.first is some(name) {
      name.id is some(id) and cluster.snapshot(id).total() == result.first_total
    } else {
      result.first_total == cluster.opening_stock()
    }
  }

  claim if succeeds {
    period.second.id is some(id) and cluster.snapshot(id).total() == result.second_total
  }

  claim if succeeds {
    result.first_total + result.rows.sum(row => change_by(row)) == result.second_total
  }

  // The rows have just the entries and undos that each site made between its two recordings. So a
  // statement that follows on from this one begins at the very posting where this one ends. If a
  // site recorded the second one first, nothing that it did in between has lasted.
  claim if succeeds {
    every tank: Tank {
      journal = cluster.journal(tank.site)
      start = postings_before(cluster, tank.site, period.first)
      end = postings_before(cluster, tank.site, period.second)
      0 <= start <= journal.size and 0 <= end <= journal.size and every kind: EntryKind {
        oil_listed(kind, tank, result.rows)
          == if start <= end { oil_booked(kind, tank, journal[start..end]) } else { 0 }
      }
    }
  }

  // A row is marked just if the second counts fewer liters of its kind and tank than the first.
  claim if succeeds {
    every row in result.rows {
      row.is_net_undone()
        == (oil_counted(cluster, period.second, row) < oil_counted(cluster, period.first, row))
    }
  }

  // Given complete snapshots, all that stops it is a site that recorded the second one first, where
  // they count different entries.
  claim if (period.first is none
        or period.first?.id is some(id) and cluster.snapshot(id).total() is not none)
      and period.second.id is some(second_id)
      and cluster.snapshot(second_id).total() is not none {
    succeeds == every site: Site {
      start = postings_before(cluster, site, period.first)
      end = postings_before(cluster, site, period.second)
      is_in_order(cluster.journal(site), start, end)
    }
  }

  first = if period.first is some(name) {
    balance_at(cluster, name)
  } else {
    opening_balance(cluster)
  }

  second = balance_at(cluster, period.second)
  prove every site: Site {
    before = first.books[Int(site)]
    after = second.books[Int(site)]
    before.is_ahead_of(after)
      != is_in_order(cluster.journal(site), before.posting_count, after.posting_count)
  } by {
    the_latest_entries_settle_the_order(cluster, first, second, site)
  }

  for site in Site.all {
    if first.books[Int(site)].is_ahead_of(second.books[Int(site)]) {
      fail Objection.out_of_order(site)
    }
  }

  rows = rows_of_kind(:press, first, second)
    + rows_of_kind(:bottle, first, second)
    + rows_of_kind(:waste, first, second)
  prove every tank: Tank {
    every kind: EntryKind {
      start = first.books[Int(tank.site)].posting_count
      end = second.books[Int(tank.site)].posting_count
      oil_listed(kind, tank, rows)
        == if start <= end {
          oil_booked(kind, tank, cluster.journal(tank.site)[start..end])
        } else {
          0
        }
    }
  } by {
    growth_is_the_entries_between(cluster, first, second, kind, tank)
  }

  prove every row in rows {
    first.sum_for(row.kind, row.tank) == oil_counted(cluster, period.first, row)
      and second.sum_for(row.kind, row.tank) == oil_counted(cluster, period.second, row)
  } by {
    a_sum_is_the_oil_counted(cluster, first, period.first, row)

    // The same reason holds at the other end.
    a_sum_is_the_oil_counted(cluster, second, period.second, row)
  }

  Statement { first_total: first.total, rows, second_total: second.total }
}

fn opening_balance(cluster: Cluster) -> Balance {
  claim result.total == cluster.opening_stock() and result.is_true_of(cluster)
  claim every site: Site { result.books[Int(site)].posting_count == 0 }

  mill = cluster.ledger(:mill).opening
  farm = cluster.ledger(:farm).opening
  bottler = cluster.ledger(:bottler).opening
  Balance {
    total: mill.sum() + farm.sum() + bottler.sum(),
    books: [
      Frozen.of(Books.new(mill.size)),
      Frozen.of(Books.new(farm.size)),
      Frozen.of(Books.new(bottler.size)),
    ],
  }
}

// Its figures come only from the parts that the starter has.
fn balance_at(cluster: Cluster, name: SnapshotName) -> Balance {
  claim succeeds == (name.id is some(id) and cluster.snapshot(id).total() is not none)
  claim if succeeds {
    name.id is some(id)
      and cluster.snapshot(id).total() == result.total
      and result.is_true_of(cluster)
      and every site: Site {
        result.books[Int(site)].posting_count == postings_before(cluster, site, name)
      }
  }

  id = name.id else fail Objection.not_started(name)
  if not cluster.has_recorded(id.starter, id) { fail Objection.not_started(name) }

  snapshot = cluster.snapshot(id)
  (some(total), some(mill), some(farm), some(bottler)) = (
    snapshot.total(),
    snapshot.mill,
    snapshot.farm,
    snapshot.bottler,
  ) else fail Objection.incomplete(name)
  Balance { total, books: [mill.books, farm.books, bottler.books] }
}

// A row for each tank whose sum of this kind has changed, in a snapshot's order.
fn rows_of_kind(kind: EntryKind, first: Balance, second: Balance) -> List<Row> {
  proved require every site: Site { first.sums(kind, site).size == second.sums(kind, site).size }
  claim result.sum(row => change_by(row)) == signed(kind, second.liters(kind) - first.liters(kind))
  claim every other: EntryKind {
    every tank: Tank {
      oil_listed(other, tank, result)
        == if other == kind { second.sum_for(kind, tank) - first.sum_for(kind, tank) } else { 0 }
    }
  }

  claim every row in result {
    row.liters == second.sum_for(row.kind, row.tank) - first.sum_for(row.kind, row.tank)
  }

  rows_at(kind, :mill, first.sums(kind, :mill), second.sums(kind, :mill))
    + rows_at(kind, :farm, first.sums(kind, :farm), second.sums(kind, :farm))
    + rows_at(kind, :bottler, first.sums(kind, :bottler), second.sums(kind, :bottler))
}

fn rows_at(kind: EntryKind, site: Site, before: [Liters], after: [Liters]) -> List<Row> {
  proved require before.size == after.size
  claim are_rows_for(kind, site, before, after, result)

  var rows = List<Row>()
  for index, sum in after {
    invariant are_rows_for(kind, site, before[..index], after[..index], rows)

    liters = sum - before[index]
    if liters != 0 { rows.push(Row { kind, tank: Tank { site, index }, liters }) }
  }

  rows
}
