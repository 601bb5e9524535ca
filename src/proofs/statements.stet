// Why the difference of two snapshots' sums is just the entries between them.
part of statement

spec fn Balance.liters(self, kind: EntryKind) -> Int {
  @sums(kind, :mill).sum() + @sums(kind, :farm).sum() + @sums(kind, :bottler).sum()
}

spec fn Balance.sum_for(self, kind: EntryKind, tank: Tank) -> Int {
  @sums(kind, tank.site).get(tank.index) else 0
}

// Whether its books explain its total, and sum up the start of each site's journal.
spec fn Balance.is_true_of(self, cluster: Cluster) -> Bool {
  @total == cluster.opening_stock() + @liters(:press) - @liters(:bottle) - @liters(:waste)
    and every site: Site {
      @books[Int(site)].sums_up(site, cluster.ledger(site).opening.size, cluster.journal(site))
    }
}

// Whether the rows have just the growth in one site's sums of one kind.
spec fn are_rows_for(
  kind: EntryKind,
  site: Site,
  before: [Liters],
  after: [Liters],
  rows: [Row],
) -> Bool {
  rows.sum(row => change_by(row)) == signed(kind, after.sum() - before.sum())
    and rows.all(
      row => row.kind == kind
        and row.tank.site == site
        and row.tank.index < min(before.size, after.size)
        and row.liters == after[row.tank.index] - before[row.tank.index]
    )
    and every other: EntryKind {
      every tank: Tank {
        growth = (after.get(tank.index) else 0) - (before.get(tank.index) else 0)
        oil_listed(other, tank, rows)
          == if other == kind and tank.site == site { growth } else { 0 }
      }
    }
}

proof fn growth_is_the_entries_between(
  cluster: Cluster,
  first: Balance,
  second: Balance,
  kind: EntryKind,
  tank: Tank,
) {
  spec journal = cluster.journal(tank.site)
  spec start = first.books[Int(tank.site)].posting_count
  spec end = second.books[Int(tank.site)].posting_count

  require first.is_true_of(cluster) and second.is_true_of(cluster)
  require is_in_order(journal, start, end)

  claim second.sum_for(kind, tank) - first.sum_for(kind, tank)
    == if start <= end { oil_booked(kind, tank, journal[start..end]) } else { 0 }

  prove first.sum_for(kind, tank) == oil_booked(kind, tank, journal[..start])
  prove second.sum_for(kind, tank) == oil_booked(kind, tank, journal[..end])
  if start > end {
    the_same_entries_have_the_same_sums(kind, tank, journal, start, end)
  }
}

proof fn a_sum_is_the_oil_counted(cluster: Cluster, end: Balance, name: SnapshotName?, row: Row) {
  require end.is_true_of(cluster)
  require end.books[Int(row.tank.site)].posting_count
    == postings_before(cluster, row.tank.site, name)
  claim end.sum_for(row.kind, row.tank) == oil_counted(cluster, name, row)
}

proof fn the_same_entries_have_the_same_sums(
  kind: EntryKind,
  tank: Tank,
  journal: [Posting],
  start: Int,
  end: Int,
) {
  require is_well_kept(journal) and 0 <= end <= start <= journal.size
  require standing(tank, journal[..start]) == standing(tank, journal[..end])
  claim oil_booked(kind, tank, journal[..start]) == oil_booked(kind, tank, journal[..end])

  only_standing_entries_count(kind, tank, journal[..start])
  only_standing_entries_count(kind, tank, journal[..end])
}

proof fn the_latest_entries_settle_the_order(
  cluster: Cluster,
  first: Balance,
  second: Balance,
  site: Site,
) {
  require first.is_true_of(cluster) and second.is_true_of(cluster)

  spec journal = cluster.journal(site)
  spec before = first.books[Int(site)]
  spec after = second.books[Int(site)]
  claim before.is_ahead_of(after) != is_in_order(journal, before.posting_count, after.posting_count)

  prove every tank: Tank {
    earlier = standing(tank, journal[..before.posting_count])
    later = standing(tank, journal[..after.posting_count])
    (earlier == later) == (earlier.last() == later.last())
  } by {
    the_latest_entry_settles_the_rest(tank, journal, before.posting_count, after.posting_count)
  }

  prove every tank: Tank {
    earlier = standing(tank, journal[..before.posting_count])
    later = standing(tank, journal[..after.posting_count])
    if tank.site == site and tank.index < before.latest.size {
      (earlier == later) == (before.latest[tank.index] == after.latest[tank.index])
    } else {
      earlier == later
    }
  }

  if before.posting_count > after.posting_count
      and is_in_order(journal, before.posting_count, after.posting_count) {
    prove every index in 0..before.latest.size { before.latest[index] == after.latest[index] } by {
      prove standing(Tank { site, index }, journal[..before.posting_count])
        == standing(Tank { site, index }, journal[..after.posting_count])
    }

    prove before.latest == after.latest
  }
}
