import ./helpers { LineEnd, add_line, entry, oil }

const tanks = "tank mill.press 900\ntank farm.north 0\ntank mill.spare 5\n"

fn command(line: Str) -> Command {
  [Step { line_number: 4, action: :command(only) }] = parse("{tanks}{line}").steps else {
    panic("expected one command")
  }

  only
}

fn mistake(text: Str) -> Text {
  _ = parse(text) catch e { return "{e.number}: {e.reason}" }
  "no mistake"
}

test "tanks, a seed, comments and blank lines" {
  script = parse("# stock\r\n\r\n  seed -7 # luck\r\n{tanks}tank farm.depósito 1\nshow")
  expect script.seed == -7 and script.steps == [Step { line_number: 8, action: :show }]
  expect script.opening(:mill) == [900, 5] and script.opening(:bottler).is_empty()
  expect script.name_of(Tank { site: :farm, index: 1 }) == "farm.depósito"
}

type Line = blank | comment(Text) | wait(Ticks) | wait_with_comment(Ticks, Text)

// A comment may hold anything but a line end.
fn Line.text(self) -> Text {
  written = match self {
    :blank => ""
    :comment(remark) => "#{remark}"
    :wait(ticks) => "wait {ticks}"
    :wait_with_comment(ticks, remark) => "wait {ticks} #{remark}"
  }

  written.replace("\r", "").replace("\n", "")
}

test "every line is read, under its own number, however the lines end" (
  lines: List<(Line, LineEnd)>,
  has_byte_order_mark: Bool,
) {
  var text: Text = if has_byte_order_mark { "\u{feff}" } else { "" }
  var steps = List<Step>()
  for index, (line, end) in lines {
    add_line(edit text, line.text(), end)
    if line is :wait(ticks) | :wait_with_comment(ticks, _) {
      steps.push(Step { line_number: index + 1, action: :command(:wait(ticks)) })
    }
  }

  expect parse(text).steps == steps
  expect mistake("{text}wait") == "{lines.size + 1}: expected wait TICKS"
}

test "each command" {
  span = Span { shortest: 2, longest: 9 }
  markers = Traffic { kind: :marker, from: :farm, to: :mill }
  expect command("send mill.press farm.north 30") == :send(oil(:mill, :farm, 30))
  expect command("press mill.spare 30") == :book(entry(:press, :mill, 30, index: 1))
  expect command("waste farm.north 0") == :book(entry(:waste, :farm, 0))
  expect command("undo mill.spare") == :undo(Tank { site: :mill, index: 1 })
  expect command("snapshot bottler") == :snapshot(:bottler)
  expect command("wait 1000000") == :wait(1_000_000)
  expect command("loss 100%") == :network(:loss(100))
  expect command("repeats 0%") == :network(:repeats(0))
  expect command("delays 2..9") == :network(:delays(span))
  expect command("delays 3") == :network(:delays(Span { shortest: 3, longest: 3 }))
  expect command("cut mill farm") == :network(:cut(:mill, :farm))
  expect command("mend mill farm") == :network(:mend(:mill, :farm))
  expect command("lose marker farm mill") == :network(:plan(markers, :lose, 4))
  expect command("repeat marker farm mill") == :network(:plan(markers, :repeat, 4))
  expect command("delay marker farm mill 6") == :network(:plan(markers, :delay(6), 4))
  expect command("crashes 5% for 2..9") == :crashes(Crashes { chance: 5, downtime: span })
  expect command("crash mill") == :crash(:mill)
  expect command("crash mill before saving") == :crash_before(:mill, :saving, 4)
  expect command("crash farm before sending") == :crash_before(:farm, :sending, 4)
  expect command("restart mill") == :restart(:mill)
}

test "a tank's name leads to its own number and stock, at either end of a transfer" {
  spare = Tank { site: :mill, index: 1 }
  north = Tank { site: :farm, index: 0 }
  expect command("send mill.spare farm.north 0")
    == :send(Transfer { source: spare, target: north, liters: 0 })
  expect command("send farm.north mill.spare 7")
    == :send(Transfer { source: north, target: spare, liters: 7 })

  script = parse(tanks)
  expect script.name_of(spare) == "mill.spare" and script.opening(:mill)[spare.index] == 5
}

test "a command with a word too many is told its form" {
  for form in [
    "seed NUMBER",
    "tank SITE.NAME LITERS",
    "send TANK TANK LITERS",
    "press TANK LITERS",
    "bottle TANK LITERS",
    "waste TANK LITERS",
    "undo TANK",
    "snapshot SITE",
    "wait TICKS",
    "reconcile SNAPSHOT SNAPSHOT",
    "loss N%",
    "repeats N%",
    "delays TICKS..TICKS",
    "crashes N% for TICKS..TICKS",
    "lose KIND SITE SITE",
    "repeat KIND SITE SITE",
    "delay KIND SITE SITE TICKS",
    "cut SITE SITE",
    "mend SITE SITE",
    "restart SITE",
  ] {
    expect mistake("{form} now") == "1: expected {form}"
  }

  expect mistake("show now") == "1: expected nothing after show"
  expect mistake("crash mill now")
    == "1: expected crash SITE, which may end with before saving or before sending"
}

test "a mistake is reported with its line" {
  for (line, reason) in [
    ("sned", `expected a command such as send, snapshot or wait, but found "sned"`),
    ("send mill.press 3", "expected send TANK TANK LITERS"),
    ("send mill.press farm.south 3", "there's no tank called farm.south"),
    ("send mill.press mill.spare 3", `expected a tank at another site, but found "mill.spare"`),
    ("press farm.north 3", `expected a tank at the mill, but found "farm.north"`),
    ("bottle mill.press 0", `expected a tank at the bottler, but found "mill.press"`),
    ("waste farm.south 3", "there's no tank called farm.south"),
    ("waste farm.north -1", `expected whole liters, from 0 to 9223372036854775807, but found "-1"`),
    ("undo", "expected undo TANK"),
    ("undo farm.south", "there's no tank called farm.south"),
    ("tank mill.a -1", `expected whole liters, from 0 to 9223372036854775807, but found "-1"`),
    (
      "tank mill.a 9223372036854775000",
      "the tanks hold more than 9223372036854775807 liters in all",
    ),
    ("tank mill.press 1", "there's already a tank called mill.press"),
    ("tank mill. 1", `expected a name such as mill.press, but found "mill."`),
    ("tank press 1", `expected a name such as mill.press, but found "press"`),
    ("tank mill.\u{1b} 1", "expected a name such as mill.press, but found \"mill.\u{1b}\""),
    ("seed lucky", `expected a whole number, but found "lucky"`),
    ("tank shop.a 1", `expected mill, farm or bottler, but found "shop"`),
    ("wait 0", `expected from 1 to 1000000 ticks, but found "0"`),
    ("wait 1000001", `expected from 1 to 1000000 ticks, but found "1000001"`),
    ("loss 101%", `expected from 0% to 100%, but found "101%"`),
    ("loss 5", `expected from 0% to 100%, but found "5"`),
    ("delays 9..2", `expected the shorter time first, but found "9..2"`),
    ("cut mill mill", `expected another site, but found "mill"`),
    ("mend farm farm", `expected another site, but found "farm"`),
    ("lose ack mill mill", `expected another site, but found "mill"`),
    ("lose oil mill farm", `expected transfer, marker, part or ack, but found "oil"`),
    ("crash mill before lunch", `expected saving or sending, but found "lunch"`),
  ] {
    expect mistake("{tanks}{line}") == "4: {reason}"
  }

  expect mistake("wait 1\ntank mill.a 1") == "2: seed and tank lines have to come before all others"
  expect mistake("show\nseed 1") == "2: seed and tank lines have to come before all others"
  expect mistake("seed 1\nseed 2") == "2: the seed is already set"
}

test "the opening stock and all the pressings have to fit, even those that would be refused" {
  too_much = "the opening stock and the oil pressed come to more than 9223372036854775807 liters"
  full = "tank mill.vat 9223372036854775800\npress mill.vat 7\nwaste mill.vat 100\ncrash mill"
  expect mistake("{full}\npress mill.vat 0") == "no mistake"
  expect mistake("{full}\npress mill.vat 1\npress mill.vat 1") == "5: {too_much}"
  expect mistake("{full}\npress mill.vat {Int.max_value()}") == "5: {too_much}"
}

test "a snapshot's name is a site, a hyphen and a number from 1" {
  name = each(
    "farm",
    "farm-",
    "-1",
    "shop-1",
    "Farm-1",
    "farm-0",
    "farm-00",
    "farm--1",
    "farm-+1",
    "farm-1x",
    "farm-1-2",
    "opening-1",
  )
  reason = "1: expected a snapshot such as farm-1, but found \"{name}\""
  expect mistake("reconcile {name} mill-1") == reason
  expect mistake("reconcile mill-1 {name}") == reason
}

test "only the first name may be opening" {
  expect mistake("reconcile opening bottler-10") == "no mistake"
  expect mistake("reconcile {each("farm-1", "opening")} opening")
    == `1: expected a snapshot such as farm-1, but found "opening"`
}
