// The figures of a snapshot: the oil in each tank and in transit, and their total.
import server/scenarios
import /src/main { expect_output, late_marker, three_tanks, with_tool }

const first_count: [u8] = embed "../../examples/first-count.oil"

test "README.md's first script counts the oil that's on its way" with scenarios {
  with_tool(() => expect_output(first_count, """
    == At the end, tick 3: 1 of 1 snapshot complete
    snapshot farm-1: complete
      mill.vat                             780 L
      farm.north                         5,000 L
      bottler.line                          40 L
      in transit mill.vat -> farm.north    120 L
      total                              5,940 L
    """))
}

test "oil is on the right side of an early marker and of a late one" with scenarios {
  with_tool(() => expect_output(late_marker, """
    == At the end, tick 11: 1 of 1 snapshot complete
    snapshot farm-1: complete
      mill.press                             780 L
      farm.north                           5,000 L
      bottler.line                            40 L
      in transit mill.press -> farm.north    120 L
      total                                5,940 L
    """))
}

test "each figure stands beside its own tank, and each transfer beside its route" with scenarios {
  input = """
    tank farm.south 3000
    tank mill.spare 70
    tank bottler.vat 2000
    tank farm.north 5000
    tank mill.press 900
    tank bottler.line 40
    send mill.press farm.north 120
    send mill.spare farm.south 7
    send bottler.line farm.north 15
    send farm.north bottler.line 300
    send farm.south mill.press 1000
    send mill.press farm.south 781
    lose part mill farm
    snapshot bottler
    snapshot farm
    wait 5
    """
  with_tool(() => expect_output(input, """
    line 12 is refused: mill.press holds only 780 L
    == At the end, tick 5: 1 of 2 snapshots complete
    snapshot bottler-1: complete
      mill.spare                                 63 L
      mill.press                              1,780 L
      farm.south                              2,007 L
      farm.north                              4,835 L
      bottler.vat                             2,000 L
      bottler.line                               25 L
      in transit farm.north -> bottler.line     300 L
      total                                  11,010 L
    snapshot farm-1: INCOMPLETE, no part from mill
      mill has finished, but its part has not reached farm
      farm.south                             2,000 L
      farm.north                             4,700 L
      bottler.vat                            2,000 L
      bottler.line                             325 L
      in transit mill.press -> farm.north      120 L
      in transit mill.spare -> farm.south        7 L
      in transit bottler.line -> farm.north     15 L
    """))
}

test "oil in transit is listed by its sender, even a transfer of 0 liters" with scenarios {
  input = """
    {three_tanks}
    send bottler.line farm.north 15
    send mill.vat farm.north 120
    send mill.vat farm.north 0
    snapshot farm
    wait 3
    """
  with_tool(() => expect_output(input, """
    == At the end, tick 3: 1 of 1 snapshot complete
    snapshot farm-1: complete
      mill.vat                                 780 L
      farm.north                             5,000 L
      bottler.line                              25 L
      in transit mill.vat -> farm.north        120 L
      in transit mill.vat -> farm.north          0 L
      in transit bottler.line -> farm.north     15 L
      total                                  5,940 L
    """))
}

test "snapshots that an outage held up list all their oil in transit, and no more" with scenarios {
  input = """
    tank mill.press 900
    tank farm.north 0
    crash bottler
    cut mill farm
    send mill.press farm.north 1
    send mill.press farm.north 2
    snapshot farm
    wait 1
    send mill.press farm.north 3
    snapshot farm
    wait 1
    mend mill farm
    wait 30
    show
    send mill.press farm.north 4
    restart bottler
    wait 30
    """
  with_tool(() => expect_output(input, """
    == At tick 32: 0 of 2 snapshots complete
    snapshot farm-1: INCOMPLETE, no part from mill, farm, bottler
      mill awaits a marker from bottler (down)
      farm awaits a marker from bottler (down)
      bottler (down) has not recorded
    snapshot farm-2: INCOMPLETE, no part from mill, farm, bottler
      mill awaits a marker from bottler (down)
      farm awaits a marker from bottler (down)
      bottler (down) has not recorded
    == At the end, tick 62: 2 of 2 snapshots complete
    snapshot farm-1: complete
      mill.press                           894 L
      farm.north                             0 L
      in transit mill.press -> farm.north    1 L
      in transit mill.press -> farm.north    2 L
      in transit mill.press -> farm.north    3 L
      total                                900 L
    snapshot farm-2: complete
      mill.press                           894 L
      farm.north                             0 L
      in transit mill.press -> farm.north    1 L
      in transit mill.press -> farm.north    2 L
      in transit mill.press -> farm.north    3 L
      total                                900 L
    """))
}

test "the largest stock is counted exactly, and a site needs no tanks" with scenarios {
  all = Int.max_value()
  input = "tank mill.a {all}\ntank farm.b 0\nsend mill.a farm.b {all}\nsnapshot farm\nwait 3"
  with_tool(() => expect_output(input, """
    == At the end, tick 3: 1 of 1 snapshot complete
    snapshot farm-1: complete
      mill.a                                               0 L
      farm.b                                               0 L
      in transit mill.a -> farm.b  9,223,372,036,854,775,807 L
      total                        9,223,372,036,854,775,807 L
    """))
}
