// A wrong script or option plays nothing, and exits with 2.
import server/scenarios { run_command }
import /src/main { storm, three_tanks, with_tool, wrong_input }
import /src/script

test "a script that can't be read plays nothing" with scenarios {
  with_tool(() => {
    expect run_command("in").stdout == "== At the end, tick 0: 0 of 0 snapshots complete\n"
    expect run_command("x") == wrong_input("\"x\": no such file or folder")
    expect run_command("in --seed x") == wrong_input("--seed has to be an integer (see --help)")
    expect run_command("", input: [0xff]) == wrong_input("the script isn't UTF-8 text")
    expect run_command("", input: "show\nwait") == wrong_input("line 2: expected wait TICKS")
  })
}

test "a script with an unknown command plays nothing" with scenarios {
  input = "{three_tanks}\nshow\npour mill.vat 5\n"
  with_tool(() => {
    expect run_command("", input: input)
      == wrong_input(`line 5: expected a command such as send, snapshot or wait, but found "pour"`)
  })
}

test "a script with a tank line of the wrong form plays nothing" with scenarios {
  input = "tank mill.vat 900\ntank farm.north\nshow\n"
  with_tool(() => {
    expect run_command("", input: input) == wrong_input("line 2: expected tank SITE.NAME LITERS")
  })
}

test "a script that bottles at the farm plays nothing" with scenarios {
  input = "{three_tanks}\npress mill.vat 10\nshow\nbottle farm.north 10\n"
  with_tool(() => {
    expect run_command("", input: input)
      == wrong_input(`line 6: expected a tank at the bottler, but found "farm.north"`)
  })
}

test "a script that undoes at an unknown tank plays nothing" with scenarios {
  input = "{three_tanks}\nwaste farm.north 15\nshow\nundo farm.south\n"
  with_tool(() => {
    expect run_command("", input: input) == wrong_input("line 6: there's no tank called farm.south")
  })
}

test "a pressing that's undone still counts toward the limit" with scenarios {
  input = "tank mill.vat 7\npress mill.vat 9223372036854775800\nundo mill.vat\npress mill.vat 1\n"
  reason = "the opening stock and the oil pressed come to more than 9223372036854775807 liters"
  with_tool(() => {
    expect run_command("", input: input) == wrong_input("line 4: {reason}")
  })
}

test "a damaged script is played or found wrong, and never crashes the tool" (
  position: u16,
  new_byte: u8?,
) with scenarios {
  var input = copy storm
  index = Int(position) % input.size
  if new_byte is some(byte) { input[index] = byte } else { input.truncate(index) }
  is_valid = input.utf8() is some(text) and (script.parse(text) catch _ { none }) is not none
  with_tool(() => {
    expect run_command("", input: input).exit_code == if is_valid { 0 } else { 2 }
  })
}
