// A script's lines may end in LF, CR LF or a lone CR.
import random
import server/scenarios { run_command }
import /src/helpers { LineEnd, add_line, random_script }
import /src/main { expect_output, with_tool, wrong_input }

test "a comment ends at a lone carriage return" with scenarios {
  input = "tank mill.press 900\ntank farm.north 0\n# the morning load\r"
    + "send mill.press farm.north 100\nsnapshot mill\nwait 10\n"
  with_tool(() => expect_output(input, """
    == At the end, tick 10: 1 of 1 snapshot complete
    snapshot mill-1: complete
      mill.press  800 L
      farm.north  100 L
      total       900 L
    """))
}

test "refusals and mistakes count LF, CR LF and CR as one line end each" with scenarios {
  with_tool(() => {
    scenarios.write_file(
      "count.oil",
      "# a count\rtank mill.press 900\r\ntank farm.north 0\r\r"
        + "send mill.press farm.north 901\rsnapshot farm\rwait 10\r",
    )
    expected = """
      line 5 is refused: mill.press holds only 900 L
      == At the end, tick 10: 1 of 1 snapshot complete
      snapshot farm-1: complete
        mill.press  900 L
        farm.north    0 L
        total       900 L
      """
    expect_output("", expected, options: "count.oil")
    expect run_command("", input: "tank mill.press 900\r\n# next\rsnapshot shop\n")
      == wrong_input(`line 3: expected mill, farm or bottler, but found "shop"`)
  })
}

test "a script plays the same whichever line ends it uses" (seed: Int) with scenarios {
  plain = random_script(seed)
  var rng = random.new(seed), mixed = ""
  for line in plain.lines() {
    comment = ["", " # a remark"][rng.below(2)]
    add_line(edit mixed, "{line}{comment}", LineEnd.all[rng.below(3)])
  }

  with_tool(() => expect run_command("", input: mixed) == run_command("", input: plain))
}
