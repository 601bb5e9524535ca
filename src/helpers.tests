// Shorthand that several modules' tests share.
import random
import ./books { Entry, EntryKind }
import ./stock { Liters, Site, Tank, Transfer, neighbor }

// A transfer between the first tanks of two sites.
pub fn oil(from: Site, to: Site, liters: Liters) -> Transfer {
  Transfer { source: Tank { site: from, index: 0 }, target: Tank { site: to, index: 0 }, liters }
}

// An entry for one of a site's tanks.
pub fn entry(kind: EntryKind, site: Site, liters: Liters, index: Size = 0) -> Entry {
  Entry { kind, tank: Tank { site, index }, liters }
}

// Each site has several tanks, which aren't declared together or in the order of their names.
pub const tanks: List<(Text, Int)> = [
  ("farm.south", 3000),
  ("mill.spare", 70),
  ("bottler.vat", 2000),
  ("farm.north", 5000),
  ("mill.press", 900),
  ("farm.east", 0),
  ("bottler.line", 40),
]

// A script with every kind of command in it. It ends with the network mended and the sites running,
// and time for all the work to finish. Each transfer has as many liters as its line's number.
pub fn random_script(seed: Int) -> Text {
  var rng = random.new(seed), lines: List<Text> = ["seed {seed}"]
  for (name, liters) in tanks { lines.push("tank {name} {liters}") }
  var books_rng = random.new(~seed), undo_rng = random.new(seed ^ 1)
  for _ in 0..300 {
    lines.push(random_line(lines.size + 1, edit rng))
    if books_rng.below(4) == 0 {
      lines.push(random_bookkeeping(lines.size + 1, edit books_rng))
    }

    if undo_rng.below(12) == 0 { lines += random_undo(edit undo_rng) }
  }

  lines += ["loss 0%", "repeats 0%", "delays 1", "crashes 0% for 1"]
  lines += ["mend mill farm", "mend mill bottler", "mend farm bottler"]

  // Each of the three sites may still be awaiting both kinds of `crash … before`.
  for _ in 0..7 {
    lines += ["restart mill", "restart farm", "restart bottler", "wait 150"]
  }

  lines.join("\n")
}

fn random_line(number: Int, edit rng: random.Rng) -> Text {
  site = Site.all[rng.below(3)]
  peer = neighbor(site, rng.below(2))
  route = "{site.name} {peer.name}"
  kind = ["transfer", "marker", "part", "ack"][rng.below(4)]
  shortest = rng.between(1, 4)
  span = "{shortest}..{shortest + rng.below(8)}"
  match rng.below(100) {
    0..=34 => "send {random_tank(site, edit rng)} {random_tank(peer, edit rng)} {number}"
    35..=39 => "snapshot {site.name}"
    40..=64 => "wait {rng.between(1, 6)}"
    65..=66 => "loss {rng.below(40)}%"
    67..=68 => "repeats {rng.below(60)}%"
    69..=70 => "delays {span}"
    71..=73 => "crashes {rng.below(25)}% for {span}"
    74..=75 => "lose {kind} {route}"
    76..=77 => "repeat {kind} {route}"
    78..=79 => "delay {kind} {route} {rng.between(1, 30)}"
    80 => "cut {route}"
    81..=84 => "mend {route}"
    85 => "crash {site.name}"
    86 => "crash {site.name} before saving"
    87 => "crash {site.name} before sending"
    88..=89 => "show"
    else => "restart {site.name}"
  }
}

fn random_bookkeeping(number: Int, edit rng: random.Rng) -> Text {
  liters = [0, 5, 5, number][rng.below(4)]  // so that some entries are empty, and some cancel out
  match rng.below(25) {
    0..=3 => "press {random_tank(:mill, edit rng)} {liters}"
    4..=7 => "bottle {random_tank(:bottler, edit rng)} {liters}"
    8..=14 => "waste {random_tank(Site.all[rng.below(3)], edit rng)} {liters}"
    15..=16 => "reconcile opening {random_snapshot(number, edit rng)}"
    else => "reconcile {random_snapshot(number, edit rng)} {random_snapshot(number, edit rng)}"
  }
}

// Some slips are taken back at once.
fn random_undo(edit rng: random.Rng) -> List<Text> {
  tank = random_tank(Site.all[rng.below(3)], edit rng)
  if rng.below(3) == 0 { ["waste {tank} 9", "undo {tank}"] } else { ["undo {tank}"] }
}

// A snapshot that has probably been started by this line.
fn random_snapshot(line_number: Int, edit rng: random.Rng) -> Text {
  "{Site.all[rng.below(3)].name}-{rng.between(1, 1 + line_number / 150)}"
}

fn random_tank(site: Site, edit rng: random.Rng) -> Text {
  own = tanks.filter(((name, _)) => name.starts_with(site.name))
  own[rng.below(own.size)].0
}

pub table LineEnd | text: Str {
  lf              | "\n"
  cr_lf           | "\r\n"
  cr              | "\r"
}

// Adds a line to a script. An LF straight after a CR would be part of that line end, so a blank
// line is given a space there.
pub fn add_line(edit text: Text, line: Str, end: LineEnd) {
  if text.ends_with("\r") and line.is_empty() and end is :lf { text.add(" ") }
  text.add("{line}{end.text}")
}
