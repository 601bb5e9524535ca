// Runs the real main on a simulated machine. Seeds and refusals are tested here. Each other subject
// has a file in end_to_end/, which shares these helpers.
import server/scenarios { CommandResult, run_command }

pub const late_marker: [u8] = embed "../examples/late-marker.oil"
pub const storm: [u8] = embed "../examples/storm.oil"
pub const three_tanks = "tank mill.vat 900\ntank farm.north 5000\ntank bottler.line 40"

pub fn with_tool(scene: fn()) {
  scenarios.run(main, autostart: false, files: [("in", "tank mill.a 1\n")], scene)
}

// Expects a run that exits with 0, and prints just these lines.
pub fn expect_output(input: [u8], expected: Str, options: Str = "") {
  expect run_command(options, input: input) == CommandResult { stdout: "{expected}\n" }
}

// How a run ends if its script or an option is wrong, so that nothing is played.
pub fn wrong_input(message: Str) -> CommandResult {
  CommandResult { exit_code: 2, stderr: "oilsnap: {message}\n" }
}

test "a refused command is reported, and the run goes on" with scenarios {
  input = """
    tank mill.a 1000
    tank farm.b 0
    send mill.a farm.b 1001
    restart farm
    crash farm
    snapshot farm
    snapshot mill
    wait 50
    """
  with_tool(() => expect_output(input, """
    line 3 is refused: mill.a holds only 1,000 L
    line 4 is refused: the farm is already running
    line 6 is refused: the farm is down
    == At the end, tick 50: 0 of 1 snapshot complete
    snapshot mill-1: INCOMPLETE, no part from mill, farm, bottler
      mill awaits a marker from farm (down)
      farm (down) has not recorded
      bottler awaits a marker from farm (down)
    """))
}

test "a run replays from its seed, which --seed replaces" with scenarios {
  with_tool(() => {
    first = run_command("", input: storm)
    expect first.stdout.count("8,940 L") == 3
    expect run_command("", input: storm) == first and run_command("--seed 7", input: storm) == first
    expect run_command("--seed 8", input: storm) != first
  })
}

test "the seed is 0 if it's left out" with scenarios {
  unseeded = storm.replace("seed 7", "")
  with_tool(() => {
    trace = run_command("--trace", input: unseeded)
    expect trace == run_command("--trace --seed 0", input: storm)
    expect trace != run_command("--trace --seed 1", input: storm)
  })
}
