// What --trace prints.
import server/scenarios { run_command }
import /src/main { expect_output, late_marker, storm, three_tanks, with_tool }

test "a trace shows each packet, save and crash" with scenarios {
  input = """
    tank mill.a 9
    tank farm.b 0
    lose transfer mill farm
    repeat transfer mill farm
    send mill.a farm.b 4
    wait 1
    crash mill
    restart mill
    crash farm before saving
    wait 11
    restart farm
    wait 12
    """
  expected = """
    [0] mill draws 4 L (mill.a -> farm.b)
    [0] mill sends #1 4 L (mill.a -> farm.b) to farm: lost
    [1] mill crashes
    [1] mill restarts with what it saved
    [1] mill sends #1 4 L (mill.a -> farm.b) to farm: repeated, takes 1 and 1
    [2] farm gets #1 4 L (mill.a -> farm.b) from mill
    [2] farm gets #1 4 L (mill.a -> farm.b) from mill: nothing new
    [2] farm crashes before saving
    [11] mill sends #1 4 L (mill.a -> farm.b) to farm: takes 1
    [12] farm is down, and misses #1 4 L (mill.a -> farm.b) from mill
    [12] farm restarts with what it saved
    [21] mill sends #1 4 L (mill.a -> farm.b) to farm: takes 1
    [22] farm gets #1 4 L (mill.a -> farm.b) from mill
    [22] farm saves 4 L (mill.a -> farm.b) from mill
    [22] farm sends ack 1 to mill: takes 1
    [23] mill gets ack 1 from farm
    == At the end, tick 24: 0 of 0 snapshots complete
    """
  with_tool(() => expect_output(input, expected, options: "--trace"))
}

test "a trace shows what overtook what, and tracing doesn't change the run" with scenarios {
  with_tool(() => {
    lines = run_command("--trace", input: late_marker).stdout
    expect lines.contains("[1] mill records its tanks for farm-1\n")
    expect lines.contains("[2] farm gets #2 marker farm-1 from mill: early, held\n")
    expect lines.contains("[2] farm gets #2 15 L (bottler.line -> farm.north) from bottler: early")
    expect run_command("--trace", input: storm).stdout
      .ends_with(run_command("", input: storm).stdout)
  })
}

test "a trace says truly when each copy of a repeated packet will come" with scenarios {
  input = "seed {each(0..5)}\ndelays 1..50\nrepeat marker mill farm\nsnapshot mill\nwait 50"
  with_tool(() => {
    trace = run_command("--trace", input: input).stdout
    line = trace.lines().first_where(line => line.contains("repeated")) else panic("it's planned")
    [.., "takes", first, "and", second] = line.words().list() else panic("it has two delays")
    arrivals = trace.lines().filter(event => event.contains("farm gets #1 marker mill-1 from mill"))
    expect arrivals.map(event => "{event.cut(' ').0}").sorted()
      == ["[{first}]", "[{second}]"].sorted()
  })
}

test "crashing a site that's down by chance only cancels its restart" with scenarios {
  input = """
    tank mill.a 9
    tank farm.b 0
    crashes 100% for 3
    send mill.a farm.b 4
    wait 4
    crash mill
    crashes 0% for 1
    wait 10
    restart mill
    wait 2
    """
  expected = """
    [0] mill draws 4 L (mill.a -> farm.b)
    [0] mill crashes before sending
    [3] mill restarts with what it saved
    [3] mill crashes before sending
    [14] mill restarts with what it saved
    [14] mill sends #1 4 L (mill.a -> farm.b) to farm: takes 1
    [15] farm gets #1 4 L (mill.a -> farm.b) from mill
    [15] farm saves 4 L (mill.a -> farm.b) from mill
    [15] farm sends ack 1 to mill: takes 1
    [16] mill gets ack 1 from farm
    == At the end, tick 16: 0 of 0 snapshots complete
    """
  with_tool(() => expect_output(input, expected, options: "--trace"))
}

test "entries are traced, and refused at a site that's down or a tank that's short" with scenarios {
  input = """
    {three_tanks}
    press mill.vat 1200
    crash mill
    press mill.vat 5
    waste mill.vat 9999
    wait 4
    restart mill
    waste mill.vat 2101
    waste mill.vat 2100
    bottle bottler.line 41
    bottle bottler.line 40
    bottle bottler.line 0
    """
  expected = """
    [0] mill presses 1,200 L (mill.vat)
    [0] mill crashes
    line 6 is refused: the mill is down
    line 7 is refused: the mill is down
    [4] mill restarts with what it saved
    line 10 is refused: mill.vat holds only 2,100 L
    [4] mill wastes 2,100 L (mill.vat)
    line 12 is refused: bottler.line holds only 40 L
    [4] bottler bottles 40 L (bottler.line)
    [4] bottler bottles 0 L (bottler.line)
    == At the end, tick 4: 0 of 0 snapshots complete
    """
  with_tool(() => expect_output(input, expected, options: "--trace"))
}

test "undos are traced, and set off no crash" with scenarios {
  input = """
    {three_tanks}
    crash farm before sending
    wait 4
    press mill.vat 1200
    bottle bottler.line 30
    waste farm.north 1500
    undo farm.north
    undo mill.vat
    wait 2
    undo bottler.line
    wait 2
    """
  expected = """
    [4] mill presses 1,200 L (mill.vat)
    [4] bottler bottles 30 L (bottler.line)
    [4] farm wastes 1,500 L (farm.north)
    [4] farm undoes waste of 1,500 L (farm.north)
    [4] mill undoes press of 1,200 L (mill.vat)
    [6] bottler undoes bottle of 30 L (bottler.line)
    line 4 planned a fault that never happened
    == At the end, tick 8: 0 of 0 snapshots complete
    """
  with_tool(() => expect_output(input, expected, options: "--trace"))
}
