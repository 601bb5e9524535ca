// An incomplete snapshot has no total, and says why each part is missing.
import server/scenarios { run_command }
import /src/main { expect_output, three_tanks, with_tool }

const crash: [u8] = embed "../../examples/crash.oil"

test "a snapshot has no total until the last part has come" with scenarios {
  with_tool(() => expect_output(crash, """
    == At tick 33: 0 of 1 snapshot complete
    snapshot mill-1: INCOMPLETE, no part from bottler
      bottler (down) has finished, but its part has not reached mill
      mill.press    900 L
      farm.north  4,700 L
    == At the end, tick 63: 1 of 1 snapshot complete
    snapshot mill-1: complete
      mill.press                               900 L
      farm.north                             4,700 L
      bottler.line                              40 L
      in transit farm.north -> bottler.line    300 L
      total                                  5,940 L
    """))
}

test "an incomplete snapshot says which site is down" with scenarios {
  input = """
    {three_tanks}
    crash bottler
    snapshot farm
    wait 100
    show
    restart bottler
    wait 30
    """
  with_tool(() => expect_output(input, """
    == At tick 100: 0 of 1 snapshot complete
    snapshot farm-1: INCOMPLETE, no part from mill, farm, bottler
      mill awaits a marker from bottler (down)
      farm awaits a marker from bottler (down)
      bottler (down) has not recorded
    == At the end, tick 130: 1 of 1 snapshot complete
    snapshot farm-1: complete
      mill.vat        900 L
      farm.north    5,000 L
      bottler.line     40 L
      total         5,940 L
    """))
}

test "it says which sites can't reach each other" with scenarios {
  input = """
    {three_tanks}
    cut mill bottler
    snapshot farm
    wait 100
    """
  with_tool(() => expect_output(input, """
    == At the end, tick 100: 0 of 1 snapshot complete
    snapshot farm-1: INCOMPLETE, no part from mill, bottler
      mill awaits a marker from bottler
      bottler awaits a marker from mill
      farm.north  5,000 L
    """))
}

test "it says how each site stands now, even if the starter can't know" with scenarios {
  input = """
    {three_tanks}
    snapshot farm
    show
    wait 1
    crash farm
    wait 5
    """
  with_tool(() => expect_output(input, """
    == At tick 0: 0 of 1 snapshot complete
    snapshot farm-1: INCOMPLETE, no part from mill, farm, bottler
      mill has not recorded
      farm awaits a marker from mill and from bottler
      bottler has not recorded
    == At the end, tick 6: 0 of 1 snapshot complete
    snapshot farm-1: INCOMPLETE, no part from mill, farm, bottler
      mill has finished, but its part has not reached farm (down)
      farm (down) awaits a marker from mill and from bottler
      bottler has finished, but its part has not reached farm (down)
    """))
}

test "a marker that came early and is only held is still awaited" with scenarios {
  input = """
    {three_tanks}
    lose transfer mill farm
    send mill.vat farm.north 120
    snapshot farm
    wait 5
    show
    wait 20
    """
  with_tool(() => expect_output(input, """
    == At tick 5: 0 of 1 snapshot complete
    snapshot farm-1: INCOMPLETE, no part from mill, farm
      mill has finished, but its part has not reached farm
      farm awaits a marker from mill
      bottler.line  40 L
    == At the end, tick 25: 1 of 1 snapshot complete
    snapshot farm-1: complete
      mill.vat                             780 L
      farm.north                         5,000 L
      bottler.line                          40 L
      in transit mill.vat -> farm.north    120 L
      total                              5,940 L
    """))
}

test "a part that came early and is only held hasn't reached the starter" with scenarios {
  input = """
    {three_tanks}
    lose transfer mill farm
    snapshot farm
    wait 1
    send mill.vat farm.north 120
    wait 4
    """
  with_tool(() => {
    expect run_command("--trace", input: input).stdout
      .contains("farm gets #3 part of farm-1 from mill: early, held")
    expect_output(input, """
      == At the end, tick 5: 0 of 1 snapshot complete
      snapshot farm-1: INCOMPLETE, no part from mill
        mill has finished, but its part has not reached farm
        farm.north    5,000 L
        bottler.line     40 L
      """)
  })
}

test "each snapshot has its own lines, which don't widen the rows" with scenarios {
  input = """
    {three_tanks}
    send mill.vat farm.north 120
    snapshot farm
    wait 2
    crash farm
    crash mill
    snapshot bottler
    wait 5
    """
  with_tool(() => expect_output(input, """
    == At the end, tick 7: 0 of 2 snapshots complete
    snapshot farm-1: INCOMPLETE, no part from mill, bottler
      mill (down) has finished, but its part has not reached farm (down)
      bottler has finished, but its part has not reached farm (down)
      farm.north                         5,000 L
      in transit mill.vat -> farm.north    120 L
    snapshot bottler-1: INCOMPLETE, no part from mill, farm, bottler
      mill (down) has not recorded
      farm (down) has not recorded
      bottler awaits a marker from mill (down) and from farm (down)
    """))
}

test "a site that crashed by chance is marked as down until it restarts" with scenarios {
  input = "crashes 100% for 2\nsnapshot bottler\nwait 1\nshow\nwait 1"
  with_tool(() => expect_output(input, """
    == At tick 1: 0 of 1 snapshot complete
    snapshot bottler-1: INCOMPLETE, no part from mill, farm, bottler
      mill has not recorded
      farm has not recorded
      bottler (down) awaits a marker from mill and from farm
    == At the end, tick 2: 0 of 1 snapshot complete
    snapshot bottler-1: INCOMPLETE, no part from mill, farm, bottler
      mill has not recorded
      farm has not recorded
      bottler awaits a marker from mill and from farm
    """))
}
