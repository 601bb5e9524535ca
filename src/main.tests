// These tests run the real main on a simulated machine.
import random
import server/scenarios { CommandResult, run_command }
import ./helpers { LineEnd, add_line, random_script }

pub const late_marker: [u8] = embed "../examples/late-marker.oil"
pub const storm: [u8] = embed "../examples/storm.oil"
pub const three_tanks = "tank mill.vat 900\ntank farm.north 5000\ntank bottler.line 40"

pub fn with_tool(scene: fn()) {
  scenarios.run(main, autostart: false, files: [("in", "tank mill.a 1\n")], scene)
}

// Expects a run that exits with 0, and prints just these lines.
pub fn expect_output(input: [u8], expected: Str, options: Str = "") {
  expect run_command(options, input: input) == CommandResult { stdout: "{expected}\n" }
}

// How a run ends if its script or an option is wrong, so that nothing is played.
fn wrong_input(message: Str) -> CommandResult {
  CommandResult { exit_code: 2, stderr: "oilsnap: {message}\n" }
}

test "a refused command is reported, and the run goes on" with scenarios {
  input = """
    tank mill.a 1000
    tank farm.b 0
    send mill.a farm.b 1001
    restart farm
    crash farm
    snapshot farm
    snapshot mill
    wait 50
    """
  with_tool(() => expect_output(input, """
    line 3 is refused: mill.a holds only 1,000 L
    line 4 is refused: the farm is already running
    line 6 is refused: the farm is down
    == At the end, tick 50: 0 of 1 snapshot complete
    snapshot mill-1: INCOMPLETE, no part from mill, farm, bottler
      mill awaits a marker from farm (down)
      farm (down) has not recorded
      bottler awaits a marker from farm (down)
    """))
}

test "a run replays from its seed, which --seed replaces" with scenarios {
  with_tool(() => {
    first = run_command("", input: storm)
    expect first.stdout.count("8,940 L") == 3
    expect run_command("", input: storm) == first and run_command("--seed 7", input: storm) == first
    expect run_command("--seed 8", input: storm) != first
  })
}

test "the seed is 0 if it's left out" with scenarios {
  unseeded = storm.replace("seed 7", "")
  with_tool(() => {
    trace = run_command("--trace", input: unseeded)
    expect trace == run_command("--trace --seed 0", input: storm)
    expect trace != run_command("--trace --seed 1", input: storm)
  })
}

test "a script that can't be read plays nothing" with scenarios {
  with_tool(() => {
    expect run_command("in").stdout == "== At the end, tick 0: 0 of 0 snapshots complete\n"
    expect run_command("x") == wrong_input("\"x\": no such file or folder")
    expect run_command("in --seed x") == wrong_input("--seed has to be an integer (see --help)")
    expect run_command("", input: [0xff]) == wrong_input("the script isn't UTF-8 text")
    expect run_command("", input: "show\nwait") == wrong_input("line 2: expected wait TICKS")
  })
}

test "a comment ends at a lone carriage return" with scenarios {
  input = "tank mill.press 900\ntank farm.north 0\n# the morning load\r"
    + "send mill.press farm.north 100\nsnapshot mill\nwait 10\n"
  with_tool(() => expect_output(input, """
    == At the end, tick 10: 1 of 1 snapshot complete
    snapshot mill-1: complete
      mill.press  800 L
      farm.north  100 L
      total       900 L
    """))
}

test "refusals and mistakes count LF, CR LF and CR as one line end each" with scenarios {
  with_tool(() => {
    scenarios.write_file(
      "count.oil",
      "# a count\rtank mill.press 900\r\ntank farm.north 0\r\r"
        + "send mill.press farm.north 901\rsnapshot farm\rwait 10\r",
    )
    expected = """
      line 5 is refused: mill.press holds only 900 L
      == At the end, tick 10: 1 of 1 snapshot complete
      snapshot farm-1: complete
        mill.press  900 L
        farm.north    0 L
        total       900 L
      """
    expect_output("", expected, options: "count.oil")
    expect run_command("", input: "tank mill.press 900\r\n# next\rsnapshot shop\n")
      == wrong_input(`line 3: expected mill, farm or bottler, but found "shop"`)
  })
}

test "a script plays the same whichever line ends it uses" (seed: Int) with scenarios {
  plain = random_script(seed)
  var rng = random.new(seed), mixed = ""
  for line in plain.lines() {
    comment = ["", " # a remark"][rng.below(2)]
    add_line(edit mixed, "{line}{comment}", LineEnd.all[rng.below(3)])
  }

  with_tool(() => expect run_command("", input: mixed) == run_command("", input: plain))
}

test "a damaged script is played or found wrong, and never crashes the tool" (
  position: u16,
  new_byte: u8?,
) with scenarios {
  var input = copy storm
  index = Int(position) % input.size
  if new_byte is some(byte) { input[index] = byte } else { input.truncate(index) }
  is_valid = input.utf8() is some(text) and (script.parse(text) catch _ { none }) is not none
  with_tool(() => {
    expect run_command("", input: input).exit_code == if is_valid { 0 } else { 2 }
  })
}

test "a script that bottles at the farm plays nothing" with scenarios {
  input = "{three_tanks}\npress mill.vat 10\nshow\nbottle farm.north 10\n"
  with_tool(() => {
    expect run_command("", input: input)
      == wrong_input(`line 6: expected a tank at the bottler, but found "farm.north"`)
  })
}

test "a script that undoes at an unknown tank plays nothing" with scenarios {
  input = "{three_tanks}\nwaste farm.north 15\nshow\nundo farm.south\n"
  with_tool(() => {
    expect run_command("", input: input) == wrong_input("line 6: there's no tank called farm.south")
  })
}

test "a pressing that's undone still counts toward the limit" with scenarios {
  input = "tank mill.vat 7\npress mill.vat 9223372036854775800\nundo mill.vat\npress mill.vat 1\n"
  reason = "the opening stock and the oil pressed come to more than 9223372036854775807 liters"
  with_tool(() => {
    expect run_command("", input: input) == wrong_input("line 4: {reason}")
  })
}
