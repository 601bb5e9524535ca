// Reads the script that describes a run. README.md lists its lines.
import ./books { Entry, EntryKind }
import ./network { Change, Kind, Mishap, Percent, Span, Ticks, Traffic }
import ./simulation { Command, CrashPoint, Crashes }
import ./snapshot { SnapshotId }
import ./statement { Period, SnapshotName }
import ./stock { Liters, Site, Tank, Transfer }

// A period is boxed so that it doesn't make every step of a long script larger.
pub type Action = command(Command) | show | reconcile(Box<Period>)
pub data Step { line_number: Size, action: Action }

pub type Script {
  pub readonly seed: Int? = none,
  pub readonly opening_stock: Liters = 0,
  pub readonly steps: List<Step> = [],
  tanks: Map<Text, Tank> = Map(),
  names: [List<Text>; 3] = [[], [], []],
  openings: [List<Liters>; 3] = [[], [], []],
  pressed: Liters = 0,  // by all the `press` lines so far
}

pub data BadLine { number: Size, reason: Text }
type Mistake { reason: Text }

pub fn parse(text: Str) -> Script {
  var script = Script {}
  for index, line in split_lines(text) {
    (content, _comment) = line.cut('#')
    script.read_line(index + 1, content.words().list()) catch mistake {
      fail BadLine { number: index + 1, reason: mistake.reason }
    }
  }

  script
}

// A line ends at LF, CR LF or a lone CR. `lines` knows only the first two.
fn split_lines(text: Str) -> List<Str> { text.lines().flat_map(line => line.split('\r').list()) }

pub fn Script.opening(self, site: Site) -> [Liters] { @openings[Int(site)] }

pub fn Script.name_of(self, tank: Tank) -> Str { @names[Int(tank.site)][tank.index] }

// `seed` and `tank` lines set the run up. Any other line that isn't blank adds a step.
fn Script.read_line(edit self, line_number: Size, words: [Str]) {
  action: Action = match words {
    [] => return
    ["seed" | "tank", ..] if not @steps.is_empty() => fail Mistake {
      reason: "seed and tank lines have to come before all others",
    }
    ["seed", seed] => return @set_seed(seed)
    ["tank", name, liters] => return @add_tank(name, parse_liters(liters))

    // The sites' work
    ["send", source, target, liters] => :command(:send(@parse_transfer(source, target, liters)))
    ["press", tank, liters] => :command(:book(@read_pressing(tank, liters)))
    ["bottle", tank, liters] =>
      :command(:book(@parse_entry(:bottle, tank, liters, only_at: :bottler)))
    ["waste", tank, liters] => :command(:book(@parse_entry(:waste, tank, liters, only_at: none)))
    ["undo", tank] => :command(:undo(@find_tank(tank)))
    ["snapshot", site] => :command(:snapshot(parse_site(site)))
    ["wait", ticks] => :command(:wait(parse_ticks(ticks)))

    // Reports
    ["show"] => :show
    ["reconcile", first, second] => :reconcile(Box.of(parse_period(first, second)))

    // The network
    ["loss", chance] => :command(:network(:loss(parse_percent(chance))))
    ["repeats", chance] => :command(:network(:repeats(parse_percent(chance))))
    ["delays", span] => :command(:network(:delays(parse_span(span))))
    ["cut", a, b] => :command(:network(:cut(parse_site(a), parse_other_site(b, than: a))))
    ["mend", a, b] => :command(:network(:mend(parse_site(a), parse_other_site(b, than: a))))
    ["lose", kind, from, to] => :command(:network(parse_plan(line_number, kind, from, to, :lose)))
    ["repeat", kind, from, to] =>
      :command(:network(parse_plan(line_number, kind, from, to, :repeat)))
    ["delay", kind, from, to, ticks] =>
      :command(:network(parse_plan(line_number, kind, from, to, :delay(parse_ticks(ticks)))))

    // Crashes
    ["crashes", chance, "for", downtime] =>
      :command(:crashes(Crashes { chance: parse_percent(chance), downtime: parse_span(downtime) }))
    ["crash", site] => :command(:crash(parse_site(site)))
    ["crash", site, "before", point] =>
      :command(:crash_before(parse_site(site), parse_crash_point(point), line_number))
    ["restart", site] => :command(:restart(parse_site(site)))

    // Anything else is a mistake.
    [keyword, ..] => reject_line(keyword)
  }

  @steps.push(Step { line_number, action })
}

// Says which form the line should have had, or else that there's no such command.
fn reject_line(keyword: Str) -> never {
  form = form_of(keyword) else expected("a command such as send, snapshot or wait", keyword)
  fail Mistake { reason: "expected {form}" }
}

table form_of(keyword: Str) -> Str? {
  "seed"      => "seed NUMBER"
  "tank"      => "tank SITE.NAME LITERS"
  "send"      => "send TANK TANK LITERS"
  "press"     => "press TANK LITERS"
  "bottle"    => "bottle TANK LITERS"
  "waste"     => "waste TANK LITERS"
  "undo"      => "undo TANK"
  "snapshot"  => "snapshot SITE"
  "wait"      => "wait TICKS"
  "show"      => "nothing after show"
  "reconcile" => "reconcile SNAPSHOT SNAPSHOT"
  "loss"      => "loss N%"
  "repeats"   => "repeats N%"
  "delays"    => "delays TICKS..TICKS"
  "crashes"   => "crashes N% for TICKS..TICKS"
  "lose"      => "lose KIND SITE SITE"
  "repeat"    => "repeat KIND SITE SITE"
  "delay"     => "delay KIND SITE SITE TICKS"
  "cut"       => "cut SITE SITE"
  "mend"      => "mend SITE SITE"
  "crash"     => "crash SITE, which may end with before saving or before sending"
  "restart"   => "restart SITE"
  else        => none
}

fn Script.set_seed(edit self, word: Str) {
  if @seed is not none { fail Mistake { reason: "the seed is already set" } }
  @seed = word.to_int() else expected("a whole number", word)
}

fn Script.add_tank(edit self, name: Str, liters: Liters) {
  (site_name, some(own_name)) = name.cut('.') else expected("a name such as mill.press", name)
  site = parse_site(site_name)
  if own_name.is_empty() or own_name.char_list().any(c => c.is_unsafe_to_print()) {
    expected("a name such as mill.press", name)
  }

  if @tanks.has(name) {
    fail Mistake { reason: "there's already a tank called {name}" }
  }

  @opening_stock = @opening_stock.checked_add(liters)
    else fail Mistake { reason: "the tanks hold more than {Int.max_value()} liters in all" }

  @tanks[name] = Tank { site, index: @names[Int(site)].size }
  @names[Int(site)].push(name)
  @openings[Int(site)].push(liters)
}

fn Script.parse_transfer(self, source_name: Str, target_name: Str, liters: Str) -> Transfer {
  source = @find_tank(source_name)
  target = @find_tank(target_name)
  if source.site == target.site { expected("a tank at another site", target_name) }
  Transfer { source, target, liters: parse_liters(liters) }
}

// Reads a `press` line, and counts it toward the limit. Oil comes from nowhere else, so if the
// opening stock and all that's pressed fit in an Int, so does every tank, sum and total.
fn Script.read_pressing(edit self, name: Str, liters: Str) -> Entry {
  entry = @parse_entry(:press, name, liters, only_at: :mill)
  if entry.liters > Int.max_value() - @opening_stock - @pressed {
    fail Mistake {
      reason: "the opening stock and the oil pressed come to more than {Int.max_value()} liters",
    }
  }

  @pressed += entry.liters
  entry
}

fn Script.parse_entry(self, kind: EntryKind, name: Str, liters: Str, only_at: Site?) -> Entry {
  tank = @find_tank(name)
  if only_at is some(site) and tank.site != site { expected("a tank at the {site.name}", name) }
  Entry { kind, tank, liters: parse_liters(liters) }
}

fn Script.find_tank(self, name: Str) -> Tank {
  @tanks.get(name) else fail Mistake { reason: "there's no tank called {name}" }
}

fn parse_plan(line_number: Size, kind: Str, from: Str, to: Str, mishap: Mishap) -> Change {
  traffic = Traffic {
    kind: Kind.from_name(kind) else expected("transfer, marker, part or ack", kind),
    from: parse_site(from),
    to: parse_other_site(to, than: from),
  }

  :plan(traffic, mishap, line_number)
}

fn parse_period(first: Str, second: Str) -> Period {
  Period {
    first: if first == "opening" { none } else { parse_snapshot_name(first) },
    second: parse_snapshot_name(second),
  }
}

fn parse_snapshot_name(word: Str) -> SnapshotName {
  (site_name, number) = word.cut('-')
  digits = (number else "").trim_start_chars("0")
  if Site.from_name(site_name) is some(starter)
      and not digits.is_empty()
      and digits.bytes.all(byte => byte.is_digit()) {
    id: SnapshotId? = if digits.parse_digits(10) is some(whole) and Size.of(whole) is some(size) {
      SnapshotId { starter, number: size }
    } else {
      none
    }

    return SnapshotName { text: "{site_name}-{digits}", id }
  }

  expected("a snapshot such as farm-1", word)
}

fn parse_site(word: Str) -> Site {
  Site.from_name(word) else expected("mill, farm or bottler", word)
}

fn parse_other_site(word: Str, than: Str) -> Site {
  if word == than { expected("another site", word) }
  parse_site(word)
}

fn parse_crash_point(word: Str) -> CrashPoint {
  CrashPoint.from_name(word) else expected("saving or sending", word)
}

fn parse_liters(word: Str) -> Liters {
  word.parse_digits(10) else expected("whole liters, from 0 to {Int.max_value()}", word)
}

fn parse_ticks(word: Str) -> Ticks {
  if word.parse_digits(10) is some(number) and Ticks.of(number) is some(ticks) { return ticks }
  expected("from 1 to 1000000 ticks", word)
}

// Reads "2..9", or "5" for "5..5".
fn parse_span(word: Str) -> Span {
  (low, high) = word.cut_text("..")
  shortest = parse_ticks(low)
  longest = parse_ticks(high else low)
  if shortest > longest { expected("the shorter time first", word) }
  Span { shortest, longest }
}

fn parse_percent(word: Str) -> Percent {
  number = word.strip_suffix("%")?.parse_digits(10)
  if number is some(whole) and Percent.of(whole) is some(percent) { return percent }
  expected("from 0% to 100%", word)
}

fn expected(wanted: Str, found: Str) -> never {
  fail Mistake { reason: "expected {wanted}, but found \"{found}\"" }
}
