// A statement of what one complete snapshot counts and another doesn't.
//
// A snapshot counts the first so many entries of each site's journal, and has their sums. So a
// statement is the difference of two snapshots' sums, and needs no look at the entries themselves.
import ./books { Books, Entry, EntryKind }
import ./cluster { Cluster }
import ./snapshot { SnapshotId }
import ./stock { Liters, Site, Tank }

// A snapshot as a script names it. It has no id if its number is too large for any run to reach.
pub data SnapshotName { text: Text, id: SnapshotId? }

// The two ends of a statement. With no first snapshot, it starts from the opening stock.
pub data Period { first: SnapshotName?, second: SnapshotName }

// Each row is all the entries of one kind and tank, as one.
pub data Statement { first_total: Int, rows: List<Entry>, second_total: Int }

// Why there's no statement.
pub type Objection =
  | not_started(SnapshotName)
  | incomplete(SnapshotName)
  | out_of_order(Site)  // it made an entry that the first snapshot counts and the second doesn't

// One end of a statement, with each site's books.
data Balance { total: Int, books: [Frozen<Books>; 3] }

// Fails with an Objection.
pub fn reconcile(cluster: Cluster, period: Period) -> Statement {
  first = if period.first is some(name) {
    balance_at(cluster, name)
  } else {
    opening_balance(cluster)
  }

  second = balance_at(cluster, period.second)
  for site in Site.all {
    if first.books[Int(site)].entry_count > second.books[Int(site)].entry_count {
      fail Objection.out_of_order(site)
    }
  }

  var rows = List<Entry>()
  for kind in EntryKind.all {
    for site in Site.all {
      before = first.books[Int(site)].sums[Int(kind)]
      after = second.books[Int(site)].sums[Int(kind)]
      rows += rows_between(kind, site, before, after)
    }
  }

  Statement { first_total: first.total, rows, second_total: second.total }
}

fn opening_balance(cluster: Cluster) -> Balance {
  mill = cluster.node(:mill).ledger.opening
  farm = cluster.node(:farm).ledger.opening
  bottler = cluster.node(:bottler).ledger.opening
  Balance {
    total: mill.sum() + farm.sum() + bottler.sum(),
    books: [
      Frozen.of(Books.new(mill.size)),
      Frozen.of(Books.new(farm.size)),
      Frozen.of(Books.new(bottler.size)),
    ],
  }
}

// Its figures come only from the parts that the starter has.
fn balance_at(cluster: Cluster, name: SnapshotName) -> Balance {
  id = name.id else fail Objection.not_started(name)
  if not cluster.node(id.starter).ledger.recordings.has(id) { fail Objection.not_started(name) }

  snapshot = cluster.snapshot(id)
  (some(total), some(mill), some(farm), some(bottler)) = (
    snapshot.total(),
    snapshot.mill,
    snapshot.farm,
    snapshot.bottler,
  ) else fail Objection.incomplete(name)
  Balance { total, books: [mill.books, farm.books, bottler.books] }
}

// A row for each of a site's tanks whose sum of this kind has grown.
fn rows_between(kind: EntryKind, site: Site, before: [Liters], after: [Liters]) -> List<Entry> {
  var rows = List<Entry>()
  for index, sum in after {
    liters = sum - before[index]
    if liters != 0 {
      rows.push(Entry { kind, tank: Tank { site, index }, liters })
    }
  }

  rows
}
