// Which packet a planned fault befalls, and the list of those that never happened.
import server/scenarios
import /src/main { expect_output, with_tool }

test "plans befall successive packets, and get them through any loss" with scenarios {
  input = """
    tank mill.a 9
    tank farm.b 0
    loss 100%
    delay transfer mill farm 2
    repeat transfer mill farm
    send mill.a farm.b 1
    send mill.a farm.b 2
    wait 3
    """
  expected = """
    [0] mill draws 1 L (mill.a -> farm.b)
    [0] mill draws 2 L (mill.a -> farm.b)
    [0] mill sends #1 1 L (mill.a -> farm.b) to farm: takes 2
    [0] mill sends #2 2 L (mill.a -> farm.b) to farm: repeated, takes 1 and 1
    [1] farm gets #2 2 L (mill.a -> farm.b) from mill: early, held
    [1] farm gets #2 2 L (mill.a -> farm.b) from mill: nothing new
    [1] farm sends ack 0 to mill: lost
    [2] farm gets #1 1 L (mill.a -> farm.b) from mill
    [2] farm saves 1 L (mill.a -> farm.b) from mill
    [2] farm saves 2 L (mill.a -> farm.b) from mill
    [2] farm sends ack 2 to mill: lost
    == At the end, tick 3: 0 of 0 snapshots complete
    """
  with_tool(() => expect_output(input, expected, options: "--trace"))
}

test "a plan takes the place of its packet's luck, but not its resent copy's" with scenarios {
  input = """
    tank mill.a 9
    tank farm.b 0
    delays 3
    repeats 100%
    lose transfer mill farm
    send mill.a farm.b 4
    wait 20
    """
  expected = """
    [0] mill draws 4 L (mill.a -> farm.b)
    [0] mill sends #1 4 L (mill.a -> farm.b) to farm: lost
    [14] mill sends #1 4 L (mill.a -> farm.b) to farm: repeated, takes 3 and 3
    [17] farm gets #1 4 L (mill.a -> farm.b) from mill
    [17] farm gets #1 4 L (mill.a -> farm.b) from mill: nothing new
    [17] farm saves 4 L (mill.a -> farm.b) from mill
    [17] farm sends ack 1 to mill: repeated, takes 3 and 3
    [20] mill gets ack 1 from farm
    [20] mill gets ack 1 from farm: nothing new
    == At the end, tick 20: 0 of 0 snapshots complete
    """
  with_tool(() => expect_output(input, expected, options: "--trace"))
}

test "a planned fault that never happened is listed" with scenarios {
  input = """
    tank mill.a 9
    lose part farm mill
    snapshot farm
    wait 5
    """
  with_tool(() => expect_output(input, """
    line 2 planned a fault that never happened
    == At the end, tick 5: 1 of 1 snapshot complete
    snapshot farm-1: complete
      mill.a  9 L
      total   9 L
    """))
}

test "plans that still wait are listed in order, at the end alone, unless they were refused"
    with scenarios {
  input = """
    tank mill.a 9
    tank farm.b 0
    repeat ack bottler mill
    crash bottler before saving
    lose transfer mill farm
    delay transfer mill farm 50
    lose transfer mill farm
    crash bottler before saving
    crash bottler before sending
    send mill.a farm.b 4
    wait 12
    show
    crash bottler
    crash bottler before sending
    """
  with_tool(() => expect_output(input, """
    == At tick 12: 0 of 0 snapshots complete
    line 14 is refused: the bottler is down
    line 3 planned a fault that never happened
    line 4 planned a fault that never happened
    line 7 planned a fault that never happened
    line 9 planned a fault that never happened
    == At the end, tick 12: 0 of 0 snapshots complete
    """))
}

test "a cut keeps a plan waiting, and a crash that has happened can be planned again"
    with scenarios {
  input = """
    tank mill.a 9
    tank farm.b 9
    crash farm before sending
    crash farm before sending
    cut mill farm
    lose transfer mill farm
    send mill.a farm.b 1
    send farm.b mill.a 4
    wait 3
    restart farm
    crash farm before sending
    """
  with_tool(() => expect_output(input, """
    line 6 planned a fault that never happened
    line 11 planned a fault that never happened
    == At the end, tick 3: 0 of 0 snapshots complete
    """))
}
