// Why the difference of two snapshots' sums is just the entries between them.
part of statement

spec fn Balance.liters(self, kind: EntryKind) -> Int {
  @sums(kind, :mill).sum() + @sums(kind, :farm).sum() + @sums(kind, :bottler).sum()
}

spec fn Balance.sum_for(self, kind: EntryKind, tank: Tank) -> Int {
  @sums(kind, tank.site).get(tank.index) else 0
}

// Whether its books explain its total, and sum up the start of each site's journal.
spec fn Balance.is_true_of(self, cluster: Cluster) -> Bool {
  @total == cluster.opening_stock() + @liters(:press) - @liters(:bottle) - @liters(:waste)
    and every site: Site {
      @books[Int(site)].sums_up(site, cluster.node(site).ledger.opening.size, cluster.journal(site))
    }
}

// Whether the rows have just the growth in one site's sums of one kind.
spec fn are_rows_for(
  kind: EntryKind,
  site: Site,
  before: [Liters],
  after: [Liters],
  rows: [Row],
) -> Bool {
  rows.sum(row => change_by(row)) == signed(kind, after.sum() - before.sum())
    and every other: EntryKind {
      every tank: Tank {
        growth = (after.get(tank.index) else 0) - (before.get(tank.index) else 0)
        oil_listed(other, tank, rows)
          == if other == kind and tank.site == site { growth } else { 0 }
      }
    }
}

proof fn growth_is_the_entries_between(
  cluster: Cluster,
  first: Balance,
  second: Balance,
  kind: EntryKind,
  tank: Tank,
) {
  spec journal = cluster.journal(tank.site)
  spec start = first.books[Int(tank.site)].posting_count
  spec end = second.books[Int(tank.site)].posting_count

  require first.is_true_of(cluster) and second.is_true_of(cluster) and start <= end

  claim second.sum_for(kind, tank) - first.sum_for(kind, tank)
    == oil_booked(kind, tank, journal[start..end])

  prove first.sum_for(kind, tank) == oil_booked(kind, tank, journal[..start])
  prove second.sum_for(kind, tank) == oil_booked(kind, tank, journal[..end])
}
