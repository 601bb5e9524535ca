// A bookkeeper who works out what the report should say, from the script and from the order in
// which the trace says that things happened. It knows tanks only by their names.
import ./helpers { tanks }

const sites: List<Text> = ["mill", "farm", "bottler"]

// Times are positions in the trace.
data Shipment { source: Text, target: Text, left: Int, arrived: Int? }

data Count {
  recorded: Map<Text, Int> = Map(),    // when each site did
  markers: Set<(Text, Text)> = Set(),  // those that are saved, by receiver and sender
  parts: Set<Text> = Set(),            // the sites whose parts its starter has
}

type Books {
  script: List<Text>,
  shipments: Map<Int, Shipment> = Map(),  // by liters, which is also the line in the script
  counts: Map<Text, Count> = Map(),
  down: Set<Text> = Set(),
}

// The lines that a `random_script` should print without --trace, with single spaces.
pub fn expected_lines(script: Str, trace: Str) -> List<Text> {
  var books = Books { script: script.lines().map(line => "{line}") }, lines = List<Text>()
  for time, line in trace.lines() {
    if line.starts_with("[") { books.enter(time, line.words().list()[1..]) }
    if line.starts_with("line ") { lines.push(line) }
    if line.starts_with("== ") { lines += books.report(line.cut(':').0) }
  }

  lines
}

fn Books.enter(edit self, time: Int, words: [Str]) {
  match words {
    [site, "draws" | "saves", amount, "L", from, "->", to, ..] => {
      liters = amount.to_int() else panic("a script has under 1,000 lines")
      ["send", source, target, _] = @script[liters - 1].words().list() else panic("it's a send")
      expect from == "({source}" and to == "{target})"
      if words[1] == "draws" {
        expect source.starts_with(site) and not @shipments.has(liters)
        @shipments[liters] = Shipment { source, target, left: time, arrived: none }
      } else {
        expect target.starts_with(site) and @shipments[liters].arrived is none
        @shipments[liters].arrived = time
      }
    }
    [site, "records", "its", "tanks", "for", name] => {
      edit count = @counts.get_or_insert(name, Count {})
      expect not count.recorded.has(site)
      count.recorded[site] = time
    }
    [site, "saves", "marker", name, "from", sender] => {
      edit count = @counts[name]
      count.markers.add((site, sender))
      if name.starts_with(site) and count.awaited_by(site).is_empty() { count.parts.add(site) }
    }
    [site, "saves", "part", "of", name, "from", sender] => {
      expect name.starts_with(site)
      @counts[name].parts.add(sender)
    }
    [site, "crashes", ..] => @down.add(site)
    [site, "restarts", ..] => expect @down.swap_remove(site)
    else => {}
  }
}

fn Count.awaited_by(self, site: Str) -> List<Text> {
  sites.filter(sender => sender != site and not @markers.has((site, sender)))
}

fn Books.report(self, heading: Str) -> List<Text> {
  complete = @counts.count((_, count) => count.parts.size == 3)
  started = @counts.size.with_noun("snapshot", "snapshots")
  var lines: List<Text> = ["{heading}: {complete} of {started} complete"]
  for name, count in @counts {
    missing = sites.filter(site => not count.parts.has(site))
    status = if missing.is_empty() {
      "complete"
    } else {
      "INCOMPLETE, no part from {missing.join(", ")}"
    }

    var rows = @rows(count)
    if missing.is_empty() {
      expect rows.sum(row => row.1) == tanks.sum(tank => tank.1)
      rows.push(("total", tanks.sum(tank => tank.1)))
    }

    lines.push("snapshot {name}: {status}")
    lines += missing.map(site => @reason(count, site, starter: name.cut('-').0))
    lines += rows.map(((label, liters)) => "{label} {liters.with_commas()} L")
  }

  lines
}

fn Books.reason(self, count: Count, site: Str, starter: Str) -> Text {
  reason = match count.awaited_by(site) {
    _ if not count.recorded.has(site) => "{site} has not recorded"
    [only] => "{site} awaits a marker from {only}"
    [first, second] => "{site} awaits a marker from {first} and from {second}"
    else => "{site} has finished, but its part has not reached {starter}"
  }

  reason.words().map(word => if @down.has(word) { "{word} (down)" } else { "{word}" }).join(" ")
}

fn Books.rows(self, count: Count) -> List<(Text, Int)> {
  var in_tanks = List<(Text, Int)>(), in_transit = List<(Text, Int)>()
  for site in sites.filter(site => count.parts.has(site)) {
    time = count.recorded[site]
    for (tank, opening) in tanks {
      if tank.starts_with(site) { in_tanks.push((tank, opening + @change(tank, time))) }
    }

    for sender in sites {
      for liters, oil in @shipments {
        if not oil.source.starts_with(sender) or not oil.target.starts_with(site) { continue }
        if oil.left < count.recorded[sender] and not oil.had_arrived(time) {
          in_transit.push(("in transit {oil.source} -> {oil.target}", liters))
        }
      }
    }
  }

  in_tanks + in_transit
}

fn Shipment.had_arrived(self, time: Int) -> Bool { @arrived is some(arrival) and arrival < time }

// How much a tank had risen by this time.
fn Books.change(self, tank: Str, time: Int) -> Int {
  var change = 0
  for liters, oil in @shipments {
    if oil.source == tank and oil.left < time { change -= liters }
    if oil.target == tank and oil.had_arrived(time) { change += liters }
  }

  change
}
