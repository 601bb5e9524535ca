// Runs the real main on a simulated machine. Seeds and refusals are tested here. Each other subject
// has a file in end_to_end/, which shares these helpers.
import server/scenarios { CommandResult, run_command }

pub const late_marker: [u8] = embed "../examples/late-marker.oil"
pub const storm: [u8] = embed "../examples/storm.oil"
pub const three_tanks = "tank mill.vat 900\ntank farm.north 5000\ntank bottler.line 40"

pub fn with_tool(scene: fn()) {
  scenarios.run(main, autostart: false, files: [("in", "tank mill.a 1\n")], scene)
}

// Expects a run that exits with 0, and prints just these lines.
pub fn expect_output(input: [u8], expected: Str, options: Str = "") {
  expect run_command(options, input: input) == CommandResult { stdout: "{expected}\n" }
}

// How a run ends if its script or an option is wrong, so that nothing is played.
pub fn wrong_input(message: Str) -> CommandResult {
  CommandResult { exit_code: 2, stderr: "oilsnap: {message}\n" }
}

test "a refused command is reported, and the run goes on" with scenarios {
  input = """
    tank mill.a 1000
    tank farm.b 0
    send mill.a farm.b 1001
    restart farm
    crash farm
    snapshot farm
    snapshot mill
    wait 50
    """
  with_tool(() => expect_output(input, """
    line 3 is refused: mill.a holds only 1,000 L
    line 4 is refused: the farm is already running
    line 6 is refused: the farm is down
    == At the end, tick 50: 0 of 1 snapshot complete
    snapshot mill-1: INCOMPLETE, no part from mill, farm, bottler
      mill awaits a marker from farm (down)
      farm (down) has not recorded
      bottler awaits a marker from farm (down)
    """))
}

test "a site that's down refuses work, and a transfer to it waits" with scenarios {
  input = """
    {three_tanks}
    restart farm
    crash farm
    send farm.north mill.vat 9000
    snapshot farm
    send mill.vat farm.north 100
    wait 5
    restart farm
    wait 10
    snapshot mill
    wait 3
    """
  with_tool(() => expect_output(input, """
    line 4 is refused: the farm is already running
    line 6 is refused: the farm is down
    line 7 is refused: the farm is down
    == At the end, tick 18: 1 of 1 snapshot complete
    snapshot mill-1: complete
      mill.vat        800 L
      farm.north    5,100 L
      bottler.line     40 L
      total         5,940 L
    """))
}

test "a run replays from its seed, which --seed replaces" with scenarios {
  with_tool(() => {
    first = run_command("", input: storm)
    expect first.stdout.count("8,940 L") == 3
    expect run_command("", input: storm) == first and run_command("--seed 7", input: storm) == first
    expect run_command("--seed 8", input: storm) != first
  })
}

// This run was recorded from the program, so it shows any change in the order of drawing luck.
test "a seed gives the run that it always gave" with scenarios {
  input = """
    seed 1
    tank mill.a 9
    tank farm.b 0
    loss 30%
    repeats 30%
    delays 1..4
    crashes 20% for 2..5
    send mill.a farm.b 4
    send mill.a farm.b 2
    wait 60
    """
  expected = """
    [0] mill draws 4 L (mill.a -> farm.b)
    [0] mill draws 2 L (mill.a -> farm.b)
    [0] mill sends #1 4 L (mill.a -> farm.b) to farm: lost
    [0] mill sends #2 2 L (mill.a -> farm.b) to farm: takes 3
    [3] farm gets #2 2 L (mill.a -> farm.b) from mill: early, held
    [3] farm sends ack 0 to mill: takes 4
    [7] mill gets ack 0 from farm: nothing new
    [16] mill crashes before sending
    [20] mill restarts with what it saved
    [20] mill sends #1 4 L (mill.a -> farm.b) to farm: repeated, takes 3 and 3
    [20] mill sends #2 2 L (mill.a -> farm.b) to farm: lost
    [23] farm gets #1 4 L (mill.a -> farm.b) from mill
    [23] farm gets #1 4 L (mill.a -> farm.b) from mill: nothing new
    [23] farm saves 4 L (mill.a -> farm.b) from mill
    [23] farm saves 2 L (mill.a -> farm.b) from mill
    [23] farm sends ack 2 to mill: lost
    [36] mill sends #1 4 L (mill.a -> farm.b) to farm: takes 1
    [36] mill sends #2 2 L (mill.a -> farm.b) to farm: lost
    [37] farm gets #1 4 L (mill.a -> farm.b) from mill: nothing new
    [37] farm sends ack 2 to mill: takes 1
    [38] mill gets ack 2 from farm
    == At the end, tick 60: 0 of 0 snapshots complete
    """
  with_tool(() => expect_output(input, expected, options: "--trace --seed 29"))
}

test "the seed is 0 if it's left out" with scenarios {
  unseeded = storm.replace("seed 7", "")
  with_tool(() => {
    trace = run_command("--trace", input: unseeded)
    expect trace == run_command("--trace --seed 0", input: storm)
    expect trace != run_command("--trace --seed 1", input: storm)
  })
}
