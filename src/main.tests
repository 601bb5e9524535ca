// These tests run the real main on a simulated machine.
import random
import server/scenarios { CommandResult, run_command }
import ./helpers { LineEnd, add_line, random_script }

pub const late_marker: [u8] = embed "../examples/late-marker.oil"
const storm: [u8] = embed "../examples/storm.oil"
pub const three_tanks = "tank mill.vat 900\ntank farm.north 5000\ntank bottler.line 40"

pub fn with_tool(scene: fn()) {
  scenarios.run(main, autostart: false, files: [("in", "tank mill.a 1\n")], scene)
}

// Expects a run that exits with 0, and prints just these lines.
pub fn expect_output(input: [u8], expected: Str, options: Str = "") {
  expect run_command(options, input: input) == CommandResult { stdout: "{expected}\n" }
}

// How a run ends if its script or an option is wrong, so that nothing is played.
fn wrong_input(message: Str) -> CommandResult {
  CommandResult { exit_code: 2, stderr: "oilsnap: {message}\n" }
}

test "a refused command is reported, and the run goes on" with scenarios {
  input = """
    tank mill.a 1000
    tank farm.b 0
    send mill.a farm.b 1001
    restart farm
    crash farm
    snapshot farm
    snapshot mill
    wait 50
    """
  with_tool(() => expect_output(input, """
    line 3 is refused: mill.a holds only 1,000 L
    line 4 is refused: the farm is already running
    line 6 is refused: the farm is down
    == At the end, tick 50: 0 of 1 snapshot complete
    snapshot mill-1: INCOMPLETE, no part from mill, farm, bottler
      mill awaits a marker from farm (down)
      farm (down) has not recorded
      bottler awaits a marker from farm (down)
    """))
}

test "a run replays from its seed, which --seed replaces" with scenarios {
  with_tool(() => {
    first = run_command("", input: storm)
    expect first.stdout.count("8,940 L") == 3
    expect run_command("", input: storm) == first and run_command("--seed 7", input: storm) == first
    expect run_command("--seed 8", input: storm) != first
  })
}

test "the seed is 0 if it's left out" with scenarios {
  unseeded = storm.replace("seed 7", "")
  with_tool(() => {
    trace = run_command("--trace", input: unseeded)
    expect trace == run_command("--trace --seed 0", input: storm)
    expect trace != run_command("--trace --seed 1", input: storm)
  })
}

test "a script that can't be read plays nothing" with scenarios {
  with_tool(() => {
    expect run_command("in").stdout == "== At the end, tick 0: 0 of 0 snapshots complete\n"
    expect run_command("x") == wrong_input("\"x\": no such file or folder")
    expect run_command("in --seed x") == wrong_input("--seed has to be an integer (see --help)")
    expect run_command("", input: [0xff]) == wrong_input("the script isn't UTF-8 text")
    expect run_command("", input: "show\nwait") == wrong_input("line 2: expected wait TICKS")
  })
}

test "a comment ends at a lone carriage return" with scenarios {
  input = "tank mill.press 900\ntank farm.north 0\n# the morning load\r"
    + "send mill.press farm.north 100\nsnapshot mill\nwait 10\n"
  with_tool(() => expect_output(input, """
    == At the end, tick 10: 1 of 1 snapshot complete
    snapshot mill-1: complete
      mill.press  800 L
      farm.north  100 L
      total       900 L
    """))
}

test "refusals and mistakes count LF, CR LF and CR as one line end each" with scenarios {
  with_tool(() => {
    scenarios.write_file(
      "count.oil",
      "# a count\rtank mill.press 900\r\ntank farm.north 0\r\r"
        + "send mill.press farm.north 901\rsnapshot farm\rwait 10\r",
    )
    expected = """
      line 5 is refused: mill.press holds only 900 L
      == At the end, tick 10: 1 of 1 snapshot complete
      snapshot farm-1: complete
        mill.press  900 L
        farm.north    0 L
        total       900 L
      """
    expect_output("", expected, options: "count.oil")
    expect run_command("", input: "tank mill.press 900\r\n# next\rsnapshot shop\n")
      == wrong_input(`line 3: expected mill, farm or bottler, but found "shop"`)
  })
}

test "a script plays the same whichever line ends it uses" (seed: Int) with scenarios {
  plain = random_script(seed)
  var rng = random.new(seed), mixed = ""
  for line in plain.lines() {
    comment = ["", " # a remark"][rng.below(2)]
    add_line(edit mixed, "{line}{comment}", LineEnd.all[rng.below(3)])
  }

  with_tool(() => expect run_command("", input: mixed) == run_command("", input: plain))
}

test "a damaged script is played or found wrong, and never crashes the tool" (
  position: u16,
  new_byte: u8?,
) with scenarios {
  var input = copy storm
  index = Int(position) % input.size
  if new_byte is some(byte) { input[index] = byte } else { input.truncate(index) }
  is_valid = input.utf8() is some(text) and (script.parse(text) catch _ { none }) is not none
  with_tool(() => {
    expect run_command("", input: input).exit_code == if is_valid { 0 } else { 2 }
  })
}

test "a trace shows each packet, save and crash" with scenarios {
  input = """
    tank mill.a 9
    tank farm.b 0
    lose transfer mill farm
    repeat transfer mill farm
    send mill.a farm.b 4
    wait 1
    crash mill
    restart mill
    crash farm before saving
    wait 11
    restart farm
    wait 12
    """
  expected = """
    [0] mill draws 4 L (mill.a -> farm.b)
    [0] mill sends #1 4 L (mill.a -> farm.b) to farm: lost
    [1] mill crashes
    [1] mill restarts with what it saved
    [1] mill sends #1 4 L (mill.a -> farm.b) to farm: repeated, takes 1 and 1
    [2] farm gets #1 4 L (mill.a -> farm.b) from mill
    [2] farm gets #1 4 L (mill.a -> farm.b) from mill: nothing new
    [2] farm crashes before saving
    [11] mill sends #1 4 L (mill.a -> farm.b) to farm: takes 1
    [12] farm is down, and misses #1 4 L (mill.a -> farm.b) from mill
    [12] farm restarts with what it saved
    [21] mill sends #1 4 L (mill.a -> farm.b) to farm: takes 1
    [22] farm gets #1 4 L (mill.a -> farm.b) from mill
    [22] farm saves 4 L (mill.a -> farm.b) from mill
    [22] farm sends ack 1 to mill: takes 1
    [23] mill gets ack 1 from farm
    == At the end, tick 24: 0 of 0 snapshots complete
    """
  with_tool(() => expect_output(input, expected, options: "--trace"))
}

test "a trace shows what overtook what, and tracing doesn't change the run" with scenarios {
  with_tool(() => {
    lines = run_command("--trace", input: late_marker).stdout
    expect lines.contains("[1] mill records its tanks for farm-1\n")
    expect lines.contains("[2] farm gets #2 marker farm-1 from mill: early, held\n")
    expect lines.contains("[2] farm gets #2 15 L (bottler.line -> farm.north) from bottler: early")
    expect run_command("--trace", input: storm).stdout
      .ends_with(run_command("", input: storm).stdout)
  })
}

test "a trace says truly when each copy of a repeated packet will come" with scenarios {
  input = "seed {each(0..5)}\ndelays 1..50\nrepeat marker mill farm\nsnapshot mill\nwait 50"
  with_tool(() => {
    trace = run_command("--trace", input: input).stdout
    line = trace.lines().first_where(line => line.contains("repeated")) else panic("it's planned")
    [.., "takes", first, "and", second] = line.words().list() else panic("it has two delays")
    arrivals = trace.lines().filter(event => event.contains("farm gets #1 marker mill-1 from mill"))
    expect arrivals.map(event => "{event.cut(' ').0}").sorted()
      == ["[{first}]", "[{second}]"].sorted()
  })
}

test "entries are traced, and refused at a site that's down or a tank that's short" with scenarios {
  input = """
    {three_tanks}
    press mill.vat 1200
    crash mill
    press mill.vat 5
    waste mill.vat 9999
    wait 4
    restart mill
    waste mill.vat 2101
    waste mill.vat 2100
    bottle bottler.line 41
    bottle bottler.line 40
    bottle bottler.line 0
    """
  expected = """
    [0] mill presses 1,200 L (mill.vat)
    [0] mill crashes
    line 6 is refused: the mill is down
    line 7 is refused: the mill is down
    [4] mill restarts with what it saved
    line 10 is refused: mill.vat holds only 2,100 L
    [4] mill wastes 2,100 L (mill.vat)
    line 12 is refused: bottler.line holds only 40 L
    [4] bottler bottles 40 L (bottler.line)
    [4] bottler bottles 0 L (bottler.line)
    == At the end, tick 4: 0 of 0 snapshots complete
    """
  with_tool(() => expect_output(input, expected, options: "--trace"))
}

test "a script that bottles at the farm plays nothing" with scenarios {
  input = "{three_tanks}\npress mill.vat 10\nshow\nbottle farm.north 10\n"
  with_tool(() => {
    expect run_command("", input: input)
      == wrong_input(`line 6: expected a tank at the bottler, but found "farm.north"`)
  })
}

test "undos are traced, and set off no crash" with scenarios {
  input = """
    {three_tanks}
    crash farm before sending
    wait 4
    press mill.vat 1200
    bottle bottler.line 30
    waste farm.north 1500
    undo farm.north
    undo mill.vat
    wait 2
    undo bottler.line
    wait 2
    """
  expected = """
    [4] mill presses 1,200 L (mill.vat)
    [4] bottler bottles 30 L (bottler.line)
    [4] farm wastes 1,500 L (farm.north)
    [4] farm undoes waste of 1,500 L (farm.north)
    [4] mill undoes press of 1,200 L (mill.vat)
    [6] bottler undoes bottle of 30 L (bottler.line)
    line 4 planned a fault that never happened
    == At the end, tick 8: 0 of 0 snapshots complete
    """
  with_tool(() => expect_output(input, expected, options: "--trace"))
}

test "a script that undoes at an unknown tank plays nothing" with scenarios {
  input = "{three_tanks}\nwaste farm.north 15\nshow\nundo farm.south\n"
  with_tool(() => {
    expect run_command("", input: input) == wrong_input("line 6: there's no tank called farm.south")
  })
}

test "a pressing that's undone still counts toward the limit" with scenarios {
  input = "tank mill.vat 7\npress mill.vat 9223372036854775800\nundo mill.vat\npress mill.vat 1\n"
  reason = "the opening stock and the oil pressed come to more than 9223372036854775807 liters"
  with_tool(() => {
    expect run_command("", input: input) == wrong_input("line 4: {reason}")
  })
}

test "a planned fault that never happened is listed" with scenarios {
  input = """
    tank mill.a 9
    lose part farm mill
    snapshot farm
    wait 5
    """
  with_tool(() => expect_output(input, """
    line 2 planned a fault that never happened
    == At the end, tick 5: 1 of 1 snapshot complete
    snapshot farm-1: complete
      mill.a  9 L
      total   9 L
    """))
}

test "plans that still wait are listed in order, at the end alone, unless they were refused"
    with scenarios {
  input = """
    tank mill.a 9
    tank farm.b 0
    repeat ack bottler mill
    crash bottler before saving
    lose transfer mill farm
    delay transfer mill farm 50
    lose transfer mill farm
    crash bottler before saving
    crash bottler before sending
    send mill.a farm.b 4
    wait 12
    show
    crash bottler
    crash bottler before sending
    """
  with_tool(() => expect_output(input, """
    == At tick 12: 0 of 0 snapshots complete
    line 14 is refused: the bottler is down
    line 3 planned a fault that never happened
    line 4 planned a fault that never happened
    line 7 planned a fault that never happened
    line 9 planned a fault that never happened
    == At the end, tick 12: 0 of 0 snapshots complete
    """))
}

test "a cut keeps a plan waiting, and a crash that has happened can be planned again"
    with scenarios {
  input = """
    tank mill.a 9
    tank farm.b 9
    crash farm before sending
    crash farm before sending
    cut mill farm
    lose transfer mill farm
    send mill.a farm.b 1
    send farm.b mill.a 4
    wait 3
    restart farm
    crash farm before sending
    """
  with_tool(() => expect_output(input, """
    line 6 planned a fault that never happened
    line 11 planned a fault that never happened
    == At the end, tick 3: 0 of 0 snapshots complete
    """))
}

test "plans befall successive packets, and get them through any loss" with scenarios {
  input = """
    tank mill.a 9
    tank farm.b 0
    loss 100%
    delay transfer mill farm 2
    repeat transfer mill farm
    send mill.a farm.b 1
    send mill.a farm.b 2
    wait 3
    """
  expected = """
    [0] mill draws 1 L (mill.a -> farm.b)
    [0] mill draws 2 L (mill.a -> farm.b)
    [0] mill sends #1 1 L (mill.a -> farm.b) to farm: takes 2
    [0] mill sends #2 2 L (mill.a -> farm.b) to farm: repeated, takes 1 and 1
    [1] farm gets #2 2 L (mill.a -> farm.b) from mill: early, held
    [1] farm gets #2 2 L (mill.a -> farm.b) from mill: nothing new
    [1] farm sends ack 0 to mill: lost
    [2] farm gets #1 1 L (mill.a -> farm.b) from mill
    [2] farm saves 1 L (mill.a -> farm.b) from mill
    [2] farm saves 2 L (mill.a -> farm.b) from mill
    [2] farm sends ack 2 to mill: lost
    == At the end, tick 3: 0 of 0 snapshots complete
    """
  with_tool(() => expect_output(input, expected, options: "--trace"))
}
