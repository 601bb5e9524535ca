// What `reconcile` prints, and when it's refused.
import server/scenarios
import /src/main { expect_output, three_tanks, with_tool }

test "a statement leads from one snapshot's total to the next one's" with scenarios {
  input = """
    {three_tanks}
    snapshot farm
    wait 5
    press mill.vat 1200
    send mill.vat farm.north 2000
    send farm.north bottler.line 500
    wait 2
    bottle bottler.line 300
    waste farm.north 15
    snapshot farm
    wait 5
    reconcile farm-1 farm-2
    """
  with_tool(() => expect_output(input, """
    == From farm-1 to farm-2
      total of farm-1       5,940 L
      pressed mill.vat      1,200 L
      bottled bottler.line   -300 L
      wasted farm.north       -15 L
      total of farm-2       6,825 L
    == At the end, tick 12: 2 of 2 snapshots complete
    snapshot farm-1: complete
      mill.vat        900 L
      farm.north    5,000 L
      bottler.line     40 L
      total         5,940 L
    snapshot farm-2: complete
      mill.vat        100 L
      farm.north    6,485 L
      bottler.line    240 L
      total         6,825 L
      books: 5,940 L opening + 1,200 L pressed - 300 L bottled - 15 L wasted
    """))
}

test "a statement has a row for each kind and tank whose sum isn't 0, in order" with scenarios {
  input = """
    tank bottler.line 3000
    tank mill.west 0
    tank mill.east 0
    waste bottler.line 2
    bottle bottler.line 1000
    press mill.east 700
    press mill.west 1500
    waste mill.east 30
    bottle bottler.line 250
    press mill.east 50
    snapshot farm
    wait 5
    waste mill.west 0
    snapshot farm
    wait 5
    reconcile opening farm-2
    reconcile farm-2 farm-1
    reconcile farm-1 farm-1
    """
  with_tool(() => expect_output(input, """
    == From opening to farm-2
      opening stock          3,000 L
      pressed mill.west      1,500 L
      pressed mill.east        750 L
      bottled bottler.line  -1,250 L
      wasted mill.east         -30 L
      wasted bottler.line       -2 L
      total of farm-2        3,968 L
    == From farm-2 to farm-1
      total of farm-2  3,968 L
      total of farm-1  3,968 L
    == From farm-1 to farm-1
      total of farm-1  3,968 L
      total of farm-1  3,968 L
    == At the end, tick 10: 2 of 2 snapshots complete
    snapshot farm-1: complete
      mill.west     1,500 L
      mill.east       720 L
      bottler.line  1,748 L
      total         3,968 L
      books: 3,000 L opening + 2,250 L pressed - 1,250 L bottled - 32 L wasted
    snapshot farm-2: complete
      mill.west     1,500 L
      mill.east       720 L
      bottler.line  1,748 L
      total         3,968 L
      books: 3,000 L opening + 2,250 L pressed - 1,250 L bottled - 32 L wasted
    """))
}

test "a statement needs two complete snapshots, and no site that's running" with scenarios {
  input = """
    {three_tanks}
    press mill.vat 100
    bottle bottler.line 25
    lose part bottler mill
    snapshot mill
    wait 3
    crash bottler
    reconcile opening mill-1
    reconcile mill-1 farm-3
    reconcile farm-3 mill-1
    show
    restart bottler
    wait 5
    crash mill
    reconcile opening mill-1
    reconcile mill-1 mill-2
    """
  with_tool(() => expect_output(input, """
    line 10 is refused: mill-1 is incomplete
    line 11 is refused: mill-1 is incomplete
    line 12 is refused: there's no snapshot called farm-3
    == At tick 3: 0 of 1 snapshot complete
    snapshot mill-1: INCOMPLETE, no part from bottler
      bottler (down) has finished, but its part has not reached mill
      mill.vat    1,000 L
      farm.north  5,000 L
    == From opening to mill-1
      opening stock         5,940 L
      pressed mill.vat        100 L
      bottled bottler.line    -25 L
      total of mill-1       6,015 L
    line 18 is refused: there's no snapshot called mill-2
    == At the end, tick 8: 1 of 1 snapshot complete
    snapshot mill-1: complete
      mill.vat      1,000 L
      farm.north    5,000 L
      bottler.line     15 L
      total         6,015 L
      books: 5,940 L opening + 100 L pressed - 25 L bottled - 0 L wasted
    """))
}

test "overlapping snapshots can each count an entry that the other doesn't" with scenarios {
  input = """
    {three_tanks}
    snapshot mill
    snapshot farm
    waste mill.vat 10
    waste farm.north 10
    wait 5
    snapshot bottler
    wait 5
    reconcile farm-1 mill-1
    reconcile mill-1 farm-1
    reconcile mill-1 bottler-1
    reconcile bottler-1 farm-1
    """
  with_tool(() => expect_output(input, """
    line 11 is refused: the mill recorded farm-1 after mill-1
    line 12 is refused: the farm recorded mill-1 after farm-1
    == From mill-1 to bottler-1
      total of mill-1     5,930 L
      wasted mill.vat       -10 L
      total of bottler-1  5,920 L
    line 14 is refused: the farm recorded bottler-1 after farm-1
    == At the end, tick 10: 3 of 3 snapshots complete
    snapshot mill-1: complete
      mill.vat        900 L
      farm.north    4,990 L
      bottler.line     40 L
      total         5,930 L
      books: 5,940 L opening + 0 L pressed - 0 L bottled - 10 L wasted
    snapshot farm-1: complete
      mill.vat        890 L
      farm.north    5,000 L
      bottler.line     40 L
      total         5,930 L
      books: 5,940 L opening + 0 L pressed - 0 L bottled - 10 L wasted
    snapshot bottler-1: complete
      mill.vat        890 L
      farm.north    4,990 L
      bottler.line     40 L
      total         5,920 L
      books: 5,940 L opening + 0 L pressed - 0 L bottled - 20 L wasted
    """))
}

test "a snapshot's number may have leading zeros, and be of any size" with scenarios {
  input = """
    snapshot farm
    reconcile farm-01 farm-99999999999999999999
    wait 3
    reconcile farm-1 farm-99999999999999999999
    reconcile farm-9223372036854775807 farm-1
    reconcile opening farm-001
    """
  with_tool(() => expect_output(input, """
    line 2 is refused: farm-1 is incomplete
    line 4 is refused: there's no snapshot called farm-99999999999999999999
    line 5 is refused: there's no snapshot called farm-9223372036854775807
    == From opening to farm-1
      opening stock    0 L
      total of farm-1  0 L
    == At the end, tick 3: 1 of 1 snapshot complete
    snapshot farm-1: complete
      total  0 L
    """))
}

test "a statement leaves out an entry that was undone before it was counted" with scenarios {
  input = """
    tank mill.vat 900
    tank mill.spare 0
    tank bottler.line 400
    press mill.spare 500
    snapshot mill
    wait 5
    press mill.vat 12000
    bottle bottler.line 300
    waste mill.spare 5
    undo mill.vat
    press mill.vat 1200
    snapshot bottler
    wait 5
    reconcile mill-1 bottler-1
    """
  with_tool(() => expect_output(input, """
    == From mill-1 to bottler-1
      total of mill-1       1,800 L
      pressed mill.vat      1,200 L
      bottled bottler.line   -300 L
      wasted mill.spare        -5 L
      total of bottler-1    2,695 L
    == At the end, tick 10: 2 of 2 snapshots complete
    snapshot mill-1: complete
      mill.vat        900 L
      mill.spare      500 L
      bottler.line    400 L
      total         1,800 L
      books: 1,300 L opening + 500 L pressed - 0 L bottled - 0 L wasted
    snapshot bottler-1: complete
      mill.vat      2,100 L
      mill.spare      495 L
      bottler.line    100 L
      total         2,695 L
      books: 1,300 L opening + 1,700 L pressed - 300 L bottled - 5 L wasted
    """))
}

test "a statement runs backward over an undo only if neither end counts its entry" with scenarios {
  input = """
    tank farm.b 50
    waste farm.b 5
    snapshot farm
    waste farm.b 20
    undo farm.b
    snapshot farm
    undo farm.b
    snapshot farm
    wait 3
    reconcile farm-02 farm-001
    reconcile farm-3 farm-2
    reconcile farm-1 farm-99999999999999999999
    """
  with_tool(() => expect_output(input, """
    == From farm-2 to farm-1
      total of farm-2  45 L
      total of farm-1  45 L
    line 11 is refused: the farm recorded farm-3 after farm-2
    line 12 is refused: there's no snapshot called farm-99999999999999999999
    == At the end, tick 3: 3 of 3 snapshots complete
    snapshot farm-1: complete
      farm.b  45 L
      total   45 L
      books: 50 L opening + 0 L pressed - 0 L bottled - 5 L wasted
    snapshot farm-2: complete
      farm.b  45 L
      total   45 L
      books: 50 L opening + 0 L pressed - 0 L bottled - 5 L wasted
    snapshot farm-3: complete
      farm.b  50 L
      total   50 L
    """))
}

test "an undo leaves an earlier count alone, and the next statement nets it" with scenarios {
  input = """
    {three_tanks}
    press mill.vat 1200
    waste farm.north 1500
    snapshot farm
    wait 5
    undo mill.vat
    undo farm.north
    waste farm.north 15
    snapshot farm
    wait 5
    reconcile farm-1 farm-2
    reconcile farm-2 farm-1
    """
  with_tool(() => expect_output(input, """
    == From farm-1 to farm-2
      total of farm-1                  5,640 L
      pressed mill.vat (net undone)   -1,200 L
      wasted farm.north (net undone)   1,485 L
      total of farm-2                  5,925 L
    line 14 is refused: the mill recorded farm-2 after farm-1
    == At the end, tick 10: 2 of 2 snapshots complete
    snapshot farm-1: complete
      mill.vat      2,100 L
      farm.north    3,500 L
      bottler.line     40 L
      total         5,640 L
      books: 5,940 L opening + 1,200 L pressed - 0 L bottled - 1,500 L wasted
    snapshot farm-2: complete
      mill.vat        900 L
      farm.north    4,985 L
      bottler.line     40 L
      total         5,925 L
      books: 5,940 L opening + 0 L pressed - 0 L bottled - 15 L wasted
    """))
}

test "a row for oil that was regained says so" with scenarios {
  input = """
    tank farm.north 5000
    waste farm.north 1500
    snapshot farm
    wait 5
    undo farm.north
    waste farm.north 15
    snapshot farm
    wait 5
    reconcile farm-1 farm-2
    """
  with_tool(() => expect_output(input, """
    == From farm-1 to farm-2
      total of farm-1                 3,500 L
      wasted farm.north (net undone)  1,485 L
      total of farm-2                 4,985 L
    == At the end, tick 10: 2 of 2 snapshots complete
    snapshot farm-1: complete
      farm.north  3,500 L
      total       3,500 L
      books: 5,000 L opening + 0 L pressed - 0 L bottled - 1,500 L wasted
    snapshot farm-2: complete
      farm.north  4,985 L
      total       4,985 L
      books: 5,000 L opening + 0 L pressed - 0 L bottled - 15 L wasted
    """))
}

test "a row of any kind is marked just if more was undone than entered" with scenarios {
  input = """
    tank mill.vat 900
    tank farm.north 5000
    tank farm.south 700
    tank bottler.line 400
    press mill.vat 2000
    bottle bottler.line 300
    waste farm.north 10
    waste farm.south 25
    snapshot mill
    wait 5
    undo mill.vat
    press mill.vat 200
    undo bottler.line
    undo farm.north
    waste farm.north 100
    undo farm.south
    waste farm.south 25
    snapshot bottler
    wait 5
    reconcile mill-1 bottler-1
    reconcile opening bottler-1
    """
  with_tool(() => expect_output(input, """
    == From mill-1 to bottler-1
      total of mill-1                     8,665 L
      pressed mill.vat (net undone)      -1,800 L
      bottled bottler.line (net undone)     300 L
      wasted farm.north                     -90 L
      total of bottler-1                  7,075 L
    == From opening to bottler-1
      opening stock       7,000 L
      pressed mill.vat      200 L
      wasted farm.north    -100 L
      wasted farm.south     -25 L
      total of bottler-1  7,075 L
    == At the end, tick 10: 2 of 2 snapshots complete
    snapshot mill-1: complete
      mill.vat      2,900 L
      farm.north    4,990 L
      farm.south      675 L
      bottler.line    100 L
      total         8,665 L
      books: 7,000 L opening + 2,000 L pressed - 300 L bottled - 35 L wasted
    snapshot bottler-1: complete
      mill.vat      1,100 L
      farm.north    4,900 L
      farm.south      675 L
      bottler.line    400 L
      total         7,075 L
      books: 7,000 L opening + 200 L pressed - 0 L bottled - 125 L wasted
    """))
}
