// A bookkeeper who works out what the report should say, from the script and from the order in
// which the trace says that things happened. It knows tanks only by their names.
import ./helpers { tanks }
import ./planner

const sites: List<Text> = ["mill", "farm", "bottler"]
const kinds: List<Text> = ["pressed", "bottled", "wasted"]
const opening_stock = tanks.sum(tank => tank.1)

// Times are positions in the trace.
data Shipment { source: Text, target: Text, left: Int, arrived: Int? }

data Booking { site: Text, kind: Text, tank: Text, change: Int, time: Int, undone: Int? = none }

data Count {
  recorded: Map<Text, Int> = Map(),    // when each site did
  markers: Set<(Text, Text)> = Set(),  // those that are saved, by receiver and sender
  parts: Set<Text> = Set(),            // the sites whose parts its starter has
}

type Bookkeeper {
  script: List<Text>,
  shipments: Map<Int, Shipment> = Map(),  // by liters, which is also the line in the script
  bookings: List<Booking> = [],
  counts: Map<Text, Count> = Map(),
  down: Set<Text> = Set(),
}

// The lines that a `random_script` should print without --trace, with single spaces.
pub fn expected_lines(script: Str, trace: Str) -> List<Text> {
  var bookkeeper = Bookkeeper { script: script.lines().map(line => "{line}") }, lines = List<Text>()
  var requests = List
    .filled_by(bookkeeper.script.size, at => at)
    .filter(at => bookkeeper.script[at].starts_with("reconcile"))
  for time, line in trace.lines() {
    // The trace says only when the next `reconcile` was reached, and not what it should print.
    if requests.first() is some(at)
        and (line.starts_with("== From") or line.starts_with("line {at + 1} ")) {
      lines += bookkeeper.statement(requests.remove(0) + 1)
      continue
    }

    if line.starts_with("[") { bookkeeper.enter(time, line.words().list()[1..]) }
    if line.contains(" is refused: ") { lines.push(line) }
    if line.starts_with("== At the end") {
      for number in planner.unmet_lines(script, trace) {
        lines.push("line {number} planned a fault that never happened")
      }
    }

    if line.starts_with("== ") { lines += bookkeeper.report(line.cut(':').0) }
  }

  expect requests.is_empty()
  lines
}

fn Bookkeeper.enter(edit self, time: Int, words: [Str]) {
  match words {
    [site, "draws" | "saves", amount, "L", from, "->", to, ..] => {
      liters = amount.to_int() else panic("a script has under 1,000 lines")
      ["send", source, target, _] = @script[liters - 1].words().list() else panic("it's a send")
      expect from == "({source}" and to == "{target})"
      if words[1] == "draws" {
        expect source.starts_with(site) and not @shipments.has(liters)
        @shipments[liters] = Shipment { source, target, left: time, arrived: none }
      } else {
        expect target.starts_with(site) and @shipments[liters].arrived is none
        @shipments[liters].arrived = time
      }
    }
    [site, "presses", amount, "L", tank] => @book(time, site, "pressed", tank, amount)
    [site, "bottles", amount, "L", tank] => @book(time, site, "bottled", tank, "-{amount}")
    [site, "wastes", amount, "L", tank] => @book(time, site, "wasted", tank, "-{amount}")
    [site, "undoes", kind, "of", amount, "L", tank] => @undo(time, site, kind, tank, amount)
    [site, "records", "its", "tanks", "for", name] => {
      edit count = @counts.get_or_insert(name, Count {})
      expect not count.recorded.has(site)
      count.recorded[site] = time
    }
    [site, "saves", "marker", name, "from", sender] => {
      edit count = @counts[name]
      count.markers.add((site, sender))
      if name.starts_with(site) and count.awaited_by(site).is_empty() { count.parts.add(site) }
    }
    [site, "saves", "part", "of", name, "from", sender] => {
      expect name.starts_with(site)
      @counts[name].parts.add(sender)
    }
    [site, "crashes", ..] => @down.add(site)
    [site, "restarts", ..] => expect @down.swap_remove(site)
    else => {}
  }
}

fn Bookkeeper.book(edit self, time: Int, site: Str, kind: Str, tank: Str, amount: Str) {
  change = amount.to_int() else panic("an entry is of under 1,000 liters")
  if change != 0 {
    @bookings.push(Booking { site, kind, tank: tank[1..tank.size - 1], change, time })
  }
}

fn Bookkeeper.undo(edit self, time: Int, site: Str, kind: Str, tank: Str, amount: Str) {
  position =
    @bookings.find_last_where(booking => "({booking.tank})" == tank and booking.undone is none)
  edit latest = @bookings[position else panic("the tank has no entry to undo")]
  expect latest.site == site and latest.kind.starts_with(kind)
  expect latest.change.abs() == amount.to_int()
  latest.undone = time
}

fn Booking.stood_at(self, time: Int) -> Bool {
  @time < time and not (@undone is some(undone) and undone < time)
}

// Whether a complete snapshot, or the opening stock, counts an entry.
fn Bookkeeper.is_counted(self, booking: Booking, name: Str) -> Bool {
  name != "opening" and booking.stood_at(@counts[name].recorded[booking.site])
}

fn Bookkeeper.counted_only_by(self, name: Str, other: Str) -> List<Booking> {
  @bookings.filter(booking => @is_counted(booking, name) and not @is_counted(booking, other))
}

fn Bookkeeper.liters_counted(self, name: Str, kind: Str, tank: Str) -> Int {
  @bookings
    .filter(booking => booking.kind == kind and booking.tank == tank and @is_counted(booking, name))
    .sum(booking => booking.change.abs())
}

fn Bookkeeper.total(self, name: Str) -> Int {
  opening_stock
    + @bookings.filter(booking => @is_counted(booking, name)).sum(booking => booking.change)
}

fn Bookkeeper.explanation(self, name: Str) -> List<Text> {
  counted = @bookings.filter(booking => @is_counted(booking, name))
  if counted.is_empty() { return [] }

  terms = kinds.map(kind => {
    liters = counted.filter(booking => booking.kind == kind).sum(booking => booking.change.abs())
    "{liters.with_commas()} L {kind}"
  })

  ["books: {opening_stock.with_commas()} L opening + {terms.join(" - ")}"]
}

fn Bookkeeper.statement(self, line_number: Int) -> List<Text> {
  [_, first, second] = @script[line_number - 1].words().list() else panic("it names two")
  if @objection(first, second) is some(reason) {
    return ["line {line_number} is refused: {reason}"]
  }

  new = @counted_only_by(second, first)
    + @counted_only_by(first, second).map(undone => Booking { ..undone, change: -undone.change })
  label: Text = if first == "opening" { "opening stock" } else { "total of {first}" }
  var rows: List<(Text, Int)> = [(label, @total(first))]
  for kind in kinds {
    for (tank, _) in sites.flat_map(site => tanks.filter(own => own.0.starts_with(site))) {
      change = new
        .filter(booking => booking.kind == kind and booking.tank == tank)
        .sum(booking => booking.change)
      has_fallen = @liters_counted(second, kind, tank) < @liters_counted(first, kind, tank)
      mark = if has_fallen { " (net undone)" } else { "" }
      if change != 0 { rows.push(("{kind} {tank}{mark}", change)) }
    }
  }

  expect rows.sum(row => row.1) == @total(second)
  rows.push(("total of {second}", @total(second)))
  ["== From {first} to {second}"] + rows.map(row_text)
}

fn Bookkeeper.objection(self, first: Str, second: Str) -> Text? {
  for name in [first, second] {
    if name == "opening" { continue }
    count = @counts.get(name) else return "there's no snapshot called {name}"
    if count.parts.size < 3 { return "{name} is incomplete" }
  }

  if first == "opening" { return none }
  disputed = @counted_only_by(first, second) + @counted_only_by(second, first)
  site = try sites.first_where(
    site => @counts[first].recorded[site] > @counts[second].recorded[site]
      and disputed.any(booking => booking.site == site)
  )
  "the {site} recorded {first} after {second}"
}

fn row_text(row: (Text, Int)) -> Text { "{row.0} {row.1.with_commas()} L" }

fn Count.awaited_by(self, site: Str) -> List<Text> {
  sites.filter(sender => sender != site and not @markers.has((site, sender)))
}

fn Bookkeeper.report(self, heading: Str) -> List<Text> {
  complete = @counts.count((_, count) => count.parts.size == 3)
  started = @counts.size.with_noun("snapshot", "snapshots")
  var lines: List<Text> = ["{heading}: {complete} of {started} complete"]
  for name, count in @counts {
    missing = sites.filter(site => not count.parts.has(site))
    status = if missing.is_empty() {
      "complete"
    } else {
      "INCOMPLETE, no part from {missing.join(", ")}"
    }

    var rows = @rows(count)
    if missing.is_empty() {
      expect rows.sum(row => row.1) == @total(name)
      rows.push(("total", @total(name)))
    }

    lines.push("snapshot {name}: {status}")
    lines += missing.map(site => @reason(count, site, starter: name.cut('-').0))
    lines += rows.map(row_text)
    if missing.is_empty() { lines += @explanation(name) }
  }

  lines
}

fn Bookkeeper.reason(self, count: Count, site: Str, starter: Str) -> Text {
  reason = match count.awaited_by(site) {
    _ if not count.recorded.has(site) => "{site} has not recorded"
    [only] => "{site} awaits a marker from {only}"
    [first, second] => "{site} awaits a marker from {first} and from {second}"
    else => "{site} has finished, but its part has not reached {starter}"
  }

  reason.words().map(word => if @down.has(word) { "{word} (down)" } else { "{word}" }).join(" ")
}

fn Bookkeeper.rows(self, count: Count) -> List<(Text, Int)> {
  var in_tanks = List<(Text, Int)>(), in_transit = List<(Text, Int)>()
  for site in sites.filter(site => count.parts.has(site)) {
    time = count.recorded[site]
    for (tank, opening) in tanks {
      if tank.starts_with(site) { in_tanks.push((tank, opening + @change(tank, time))) }
    }

    for sender in sites {
      for liters, oil in @shipments {
        if not oil.source.starts_with(sender) or not oil.target.starts_with(site) { continue }
        if oil.left < count.recorded[sender] and not oil.had_arrived(time) {
          in_transit.push(("in transit {oil.source} -> {oil.target}", liters))
        }
      }
    }
  }

  in_tanks + in_transit
}

fn Shipment.had_arrived(self, time: Int) -> Bool { @arrived is some(arrival) and arrival < time }

// How much a tank had risen by this time.
fn Bookkeeper.change(self, tank: Str, time: Int) -> Int {
  var change = 0
  for liters, oil in @shipments {
    if oil.source == tank and oil.left < time { change -= liters }
    if oil.target == tank and oil.had_arrived(time) { change += liters }
  }

  for booking in @bookings {
    if booking.tank == tank and booking.stood_at(time) { change += booking.change }
  }

  change
}
