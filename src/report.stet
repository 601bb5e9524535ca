// What the bookkeeper reads. No text here ends in a line end, since printing it adds one.
import unicode
import ./script { Script }
import ./simulation { Refusal, Simulation }
import ./snapshot { Snapshot, SnapshotId }
import ./statement { Objection, Period, Statement }
import ./stock { Site, Tank, Transfer }

pub fn snapshot_name(id: SnapshotId) -> Text { "{id.starter.name}-{id.number}" }

pub fn liters_text(liters: Int) -> Text { "{liters.with_commas()} L" }

pub fn route_text(script: Script, transfer: Transfer) -> Text {
  "{script.name_of(transfer.source)} -> {script.name_of(transfer.target)}"
}

pub fn snapshot_text(script: Script, firm: Simulation, snapshot: Snapshot) -> Text {
  match snapshot.total() {
    some(total) => complete_text(script, snapshot, total)
    none => incomplete_text(script, firm, snapshot)
  }
}

// Lists the oil, its total, and the books that explain that total.
fn complete_text(script: Script, snapshot: Snapshot, total: Int) -> Text {
  heading = "snapshot {snapshot_name(snapshot.id)}: complete"
  rows = oil_rows(script, snapshot) + [["  total", liters_text(total)]]
  text = "{heading}\n{table_text(rows)}"
  if books_text(script, snapshot) is some(books) { text + "\n{books}" } else { text }
}

// Says why each part is missing, and lists the oil in any that have come, with no total.
fn incomplete_text(script: Script, firm: Simulation, snapshot: Snapshot) -> Text {
  missing = snapshot.missing()
  names = missing.map(site => site.name).join(", ")
  var text = "snapshot {snapshot_name(snapshot.id)}: INCOMPLETE, no part from {names}"
  for site in missing { text.add("\n  {holdup_text(firm, snapshot.id, site)}") }

  rows = oil_rows(script, snapshot)
  if rows.is_empty() { text } else { "{text}\n{table_text(rows)}" }
}

// A label and its liters.
type TableRow = List<Text>

fn table_text(rows: [TableRow]) -> Text {
  var text = unicode.format_table(rows, [:left, :right])
  _ = text.pop()  // the last row's line end
  text
}

// The oil in the parts that the starter has.
fn oil_rows(script: Script, snapshot: Snapshot) -> List<TableRow> {
  tank_rows(script, snapshot) + transit_rows(script, snapshot)
}

fn tank_rows(script: Script, snapshot: Snapshot) -> List<TableRow> {
  var rows = List<TableRow>()
  for site in Site.all {
    part = snapshot.part(site) else continue
    for index, level in part.levels {
      rows.push(["  {script.name_of(Tank { site, index })}", liters_text(level)])
    }
  }

  rows
}

fn transit_rows(script: Script, snapshot: Snapshot) -> List<TableRow> {
  var rows = List<TableRow>()
  for site in Site.all {
    part = snapshot.part(site) else continue
    for transfers in part.in_transit {
      for transfer in transfers {
        rows.push(["  in transit {route_text(script, transfer)}", liters_text(transfer.liters)])
      }
    }
  }

  rows
}

// The line that explains a total, or none if the snapshot counts no entries.
fn books_text(script: Script, snapshot: Snapshot) -> Text? {
  pressed = snapshot.booked(:press)
  bottled = snapshot.booked(:bottle)
  wasted = snapshot.booked(:waste)
  if pressed == 0 and bottled == 0 and wasted == 0 { return none }

  "  books: {liters_text(script.opening_stock)} opening + {liters_text(pressed)} pressed"
    + " - {liters_text(bottled)} bottled - {liters_text(wasted)} wasted"
}

// Why the starter has no part from this site.
fn holdup_text(firm: Simulation, id: SnapshotId, site: Site) -> Text {
  name = site_text(firm, site)
  match firm.cluster.progress(site, id) {
    :not_recorded => "{name} has not recorded"
    :awaiting(peers) =>
      "{name} awaits a marker from {peers.map(peer => site_text(firm, peer)).join(" and from ")}"
    :finished => "{name} has finished, but its part has not reached {site_text(firm, id.starter)}"
  }
}

fn site_text(firm: Simulation, site: Site) -> Text {
  if firm.is_up(site) { site.name } else { "{site.name} (down)" }
}

pub fn statement_text(script: Script, period: Period, statement: Statement) -> Text {
  first_label: Text = if period.first is some(name) {
    "total of {name.text}"
  } else {
    "opening stock"
  }

  var rows: List<TableRow> = [["  {first_label}", liters_text(statement.first_total)]]
  for row in statement.rows {
    mark = if row.is_net_undone() { " (net undone)" } else { "" }
    rows.push(["  {row.kind.past} {script.name_of(row.tank)}{mark}", liters_text(row.change())])
  }

  rows.push(["  total of {period.second.text}", liters_text(statement.second_total)])
  "== From {first_name(period)} to {period.second.text}\n" + table_text(rows)
}

fn first_name(period: Period) -> Str {
  if period.first is some(name) { name.text } else { "opening" }
}

pub fn objection_text(period: Period, objection: Objection) -> Text {
  match objection {
    :not_started(name) => "there's no snapshot called {name.text}"
    :incomplete(name) => "{name.text} is incomplete"
    :out_of_order(site) =>
      "the {site.name} recorded {first_name(period)} after {period.second.text}"
  }
}

pub fn refusal_text(script: Script, refusal: Refusal) -> Text {
  match refusal {
    :down(site) => "the {site.name} is down"
    :running(site) => "the {site.name} is already running"
    :not_enough_oil(tank, available) => "{script.name_of(tank)} holds only {liters_text(available)}"
    :nothing_to_undo(tank) => "{script.name_of(tank)} has no entry to undo"
  }
}
