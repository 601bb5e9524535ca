// Which entries a snapshot counts, its books line, and taking entries back with `undo`.
import server/scenarios { run_command }
import /src/main { expect_output, three_tanks, with_tool }

test "only a complete snapshot that counts some oil as booked has a books line" with scenarios {
  input = """
    {three_tanks}
    waste farm.north 0
    snapshot farm
    waste farm.north 25
    wait 5
    press mill.vat 25
    snapshot farm
    wait 5
    lose part mill farm
    snapshot farm
    wait 5
    """
  with_tool(() => expect_output(input, """
    == At the end, tick 15: 2 of 3 snapshots complete
    snapshot farm-1: complete
      mill.vat        900 L
      farm.north    5,000 L
      bottler.line     40 L
      total         5,940 L
    snapshot farm-2: complete
      mill.vat        925 L
      farm.north    4,975 L
      bottler.line     40 L
      total         5,940 L
      books: 5,940 L opening + 25 L pressed - 0 L bottled - 25 L wasted
    snapshot farm-3: INCOMPLETE, no part from mill
      mill has finished, but its part has not reached farm
      farm.north    4,975 L
      bottler.line     40 L
    """))
}

test "an entry is counted by when its own site recorded, however late that is" with scenarios {
  input = """
    {three_tanks}
    cut mill farm
    cut mill bottler
    send farm.north bottler.line 500
    snapshot bottler
    waste farm.north 7
    wait 2
    waste farm.north 9
    bottle bottler.line 530
    press mill.vat 250
    mend mill farm
    mend mill bottler
    wait 30
    press mill.vat 60
    snapshot bottler
    wait 5
    reconcile bottler-1 bottler-2
    """
  with_tool(() => expect_output(input, """
    == From bottler-1 to bottler-2
      total of bottler-1    6,183 L
      pressed mill.vat         60 L
      bottled bottler.line   -530 L
      wasted farm.north        -9 L
      total of bottler-2    5,704 L
    == At the end, tick 37: 2 of 2 snapshots complete
    snapshot bottler-1: complete
      mill.vat                               1,150 L
      farm.north                             4,493 L
      bottler.line                              40 L
      in transit farm.north -> bottler.line    500 L
      total                                  6,183 L
      books: 5,940 L opening + 250 L pressed - 0 L bottled - 7 L wasted
    snapshot bottler-2: complete
      mill.vat      1,210 L
      farm.north    4,484 L
      bottler.line     10 L
      total         5,704 L
      books: 5,940 L opening + 310 L pressed - 530 L bottled - 16 L wasted
    """))
}

test "the largest season is booked exactly" with scenarios {
  all = "9,223,372,036,854,775,807"
  input = """
    tank mill.a 7
    press mill.a 9223372036854775800
    waste mill.a 9223372036854775807
    snapshot farm
    wait 3
    reconcile opening farm-1
    """
  with_tool(() => expect_output(input, """
    == From opening to farm-1
      opening stock                             7 L
      pressed mill.a    9,223,372,036,854,775,800 L
      wasted mill.a    -9,223,372,036,854,775,807 L
      total of farm-1                           0 L
    == At the end, tick 3: 1 of 1 snapshot complete
    snapshot farm-1: complete
      mill.a  0 L
      total   0 L
      books: 7 L opening + 9,223,372,036,854,775,800 L pressed - 0 L bottled - {all} L wasted
    """))
}

test "a mistyped entry that's undone and made again leaves no trace in the books" with scenarios {
  input = """
    {three_tanks}
    waste farm.north 1500
    undo farm.north
    waste farm.north 15
    snapshot farm
    wait 5
    reconcile opening farm-1
    """
  with_tool(() => expect_output(input, """
    == From opening to farm-1
      opening stock      5,940 L
      wasted farm.north    -15 L
      total of farm-1    5,925 L
    == At the end, tick 5: 1 of 1 snapshot complete
    snapshot farm-1: complete
      mill.vat        900 L
      farm.north    4,985 L
      bottler.line     40 L
      total         5,925 L
      books: 5,940 L opening + 0 L pressed - 0 L bottled - 15 L wasted
    """))
}

test "undos go back through a tank's entries, past those refused or of 0 liters" with scenarios {
  input = """
    {three_tanks}
    press mill.vat 1200
    waste mill.vat 30
    waste farm.north 15
    press mill.vat 0
    waste mill.vat 9000
    send mill.vat farm.north 100
    wait 2
    undo mill.vat
    undo mill.vat
    undo mill.vat
    undo farm.north
    undo farm.north
    snapshot mill
    wait 5
    reconcile opening mill-1
    """
  with_tool(() => expect_output(input, """
    line 8 is refused: mill.vat holds only 2,070 L
    line 13 is refused: mill.vat has no entry to undo
    line 15 is refused: farm.north has no entry to undo
    == From opening to mill-1
      opening stock    5,940 L
      total of mill-1  5,940 L
    == At the end, tick 7: 1 of 1 snapshot complete
    snapshot mill-1: complete
      mill.vat        800 L
      farm.north    5,100 L
      bottler.line     40 L
      total         5,940 L
    """))
}

test "a pressing can't be undone until its tank holds that much again" with scenarios {
  input = """
    {three_tanks}
    press mill.vat 1200
    send mill.vat farm.north 2000
    wait 2
    undo mill.vat
    send farm.north mill.vat 1099
    wait 2
    undo mill.vat
    send farm.north mill.vat 1
    wait 2
    undo mill.vat
    snapshot bottler
    wait 5
    """
  with_tool(() => expect_output(input, """
    line 7 is refused: mill.vat holds only 100 L
    line 10 is refused: mill.vat holds only 1,199 L
    == At the end, tick 11: 1 of 1 snapshot complete
    snapshot bottler-1: complete
      mill.vat          0 L
      farm.north    5,900 L
      bottler.line     40 L
      total         5,940 L
    """))
}

test "no crash loses an undo or repeats it" with scenarios {
  input = """
    {three_tanks}
    crash farm
    undo farm.north
    restart farm
    bottle bottler.line 10
    bottle bottler.line 25
    crash bottler
    undo bottler.line
    restart bottler
    undo bottler.line
    crash bottler
    restart bottler
    undo bottler.line
    undo bottler.line
    bottle bottler.line 40
    snapshot farm
    wait 5
    """
  with_tool(() => expect_output(input, """
    line 5 is refused: the farm is down
    line 10 is refused: the bottler is down
    line 16 is refused: bottler.line has no entry to undo
    == At the end, tick 5: 1 of 1 snapshot complete
    snapshot farm-1: complete
      mill.vat        900 L
      farm.north    5,000 L
      bottler.line      0 L
      total         5,900 L
      books: 5,940 L opening + 0 L pressed - 40 L bottled - 0 L wasted
    """))
}

test "the largest season is undone exactly" with scenarios {
  input = """
    tank mill.a 7
    press mill.a 9223372036854775800
    waste mill.a 9223372036854775807
    snapshot mill
    undo mill.a
    undo mill.a
    snapshot mill
    wait 3
    reconcile mill-1 mill-2
    """
  expected = """
    == From mill-1 to mill-2
      total of mill-1                                       0 L
      pressed mill.a (net undone)  -9,223,372,036,854,775,800 L
      wasted mill.a (net undone)    9,223,372,036,854,775,807 L
      total of mill-2                                       7 L
    """
  with_tool(() => {
    expect run_command("", input: input).stdout.starts_with(expected)
  })
}
