// What the bookkeeper reads.
import unicode
import ./script { Script }
import ./simulation { Refusal, Simulation }
import ./snapshot { Snapshot, SnapshotId }
import ./statement { Objection, Period, Statement }
import ./stock { Site, Tank, Transfer }

pub fn snapshot_name(id: SnapshotId) -> Text { "{id.starter.name}-{id.number}" }

pub fn liters_text(liters: Int) -> Text { "{liters.with_commas()} L" }

pub fn route_text(script: Script, transfer: Transfer) -> Text {
  "{script.name_of(transfer.source)} -> {script.name_of(transfer.target)}"
}

// A heading, a line for each missing site, and a row for each tank and transfer in the parts that
// have come. A complete snapshot ends with its total and its books.
pub fn snapshot_text(script: Script, firm: Simulation, snapshot: Snapshot) -> Text {
  var rows = List<List<Text>>(), in_transit = List<Transfer>()
  for site in Site.all {
    part = snapshot.part(site) else continue
    for index, level in part.levels {
      rows.push(["  {script.name_of(Tank { site, index })}", liters_text(level)])
    }

    for transfers in part.in_transit { in_transit.extend(transfers) }
  }

  for transfer in in_transit {
    rows.push(["  in transit {route_text(script, transfer)}", liters_text(transfer.liters)])
  }

  var status = "complete", books = ""
  if snapshot.total() is some(total) {
    rows.push(["  total", liters_text(total)])
    books = books_text(script, snapshot)
  } else {
    status = "INCOMPLETE, no part from {snapshot.missing().map(site => site.name).join(", ")}"
  }

  var text = "snapshot {snapshot_name(snapshot.id)}: {status}\n"
  for site in snapshot.missing() { text.add("  {holdup_text(firm, snapshot.id, site)}\n") }
  text + unicode.format_table(rows, [:left, :right]) + books
}

// The line that explains a total, or nothing if the snapshot counts no entries.
fn books_text(script: Script, snapshot: Snapshot) -> Text {
  pressed = snapshot.booked(:press)
  bottled = snapshot.booked(:bottle)
  wasted = snapshot.booked(:waste)
  if pressed == 0 and bottled == 0 and wasted == 0 { return "" }

  "  books: {liters_text(script.opening_stock)} opening + {liters_text(pressed)} pressed"
    + " - {liters_text(bottled)} bottled - {liters_text(wasted)} wasted\n"
}

// Why the starter has no part from this site.
fn holdup_text(firm: Simulation, id: SnapshotId, site: Site) -> Text {
  name = site_text(firm, site)
  match firm.cluster.progress(site, id) {
    :not_recorded => "{name} has not recorded"
    :awaiting(peers) =>
      "{name} awaits a marker from {peers.map(peer => site_text(firm, peer)).join(" and from ")}"
    :finished => "{name} has finished, but its part has not reached {site_text(firm, id.starter)}"
  }
}

fn site_text(firm: Simulation, site: Site) -> Text {
  if firm.is_up(site) { site.name } else { "{site.name} (down)" }
}

pub fn statement_text(script: Script, period: Period, statement: Statement) -> Text {
  first_label: Text = if period.first is some(name) {
    "total of {name.text}"
  } else {
    "opening stock"
  }

  var rows: List<List<Text>> = [["  {first_label}", liters_text(statement.first_total)]]
  for row in statement.rows {
    mark = if row.is_net_undone() { " (net undone)" } else { "" }
    rows.push(["  {row.kind.past} {script.name_of(row.tank)}{mark}", liters_text(row.change())])
  }

  rows.push(["  total of {period.second.text}", liters_text(statement.second_total)])
  "== From {first_name(period)} to {period.second.text}\n"
    + unicode.format_table(rows, [:left, :right])
}

fn first_name(period: Period) -> Str {
  if period.first is some(name) { name.text } else { "opening" }
}

pub fn objection_text(period: Period, objection: Objection) -> Text {
  match objection {
    :not_started(name) => "there's no snapshot called {name.text}"
    :incomplete(name) => "{name.text} is incomplete"
    :out_of_order(site) =>
      "the {site.name} recorded {first_name(period)} after {period.second.text}"
  }
}

pub fn refusal_text(script: Script, refusal: Refusal) -> Text {
  match refusal {
    :down(site) => "the {site.name} is down"
    :running(site) => "the {site.name} is already running"
    :not_enough_oil(tank, available) => "{script.name_of(tank)} holds only {liters_text(available)}"
    :nothing_to_undo(tank) => "{script.name_of(tank)} has no entry to undo"
  }
}
