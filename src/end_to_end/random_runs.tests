// Random scripts, whose reports are compared with what the bookkeeper and the planner work out.
import random
import server/scenarios { run_command }
import /src/bookkeeper
import /src/helpers { random_script }
import /src/main { with_tool }
import /src/planner

fn expect_bookkeepers_report(input: Str) {
  expected = bookkeeper.expected_lines(input, run_command("--trace", input: input).stdout)
  printed = run_command("", input: input)
  expect printed.exit_code == 0
  expect printed.stdout.lines().map(line => line.words().list().join(" ")) == expected
}

// A whole script ends with time for its faults to happen, which leaves few of them waiting.
fn script_cut_short(seed: Int) -> Text {
  lines = random_script(seed).lines().map(line => "{line}")
  var rng = random.new(seed ^ 2)
  lines[..rng.between(1, lines.size)].join("\n")
}

fn is_event(line: Str) -> Bool { line.starts_with("[") }

test "every report of a random script is what a bookkeeper works out" (seed: Int) with scenarios {
  with_tool(() => expect_bookkeepers_report(random_script(seed)))
}

test "so is that of a script that stops with faults still planned" (seed: Int) with scenarios {
  with_tool(() => expect_bookkeepers_report(script_cut_short(seed)))
}

test "those scripts leave every kind of fault waiting" with scenarios {
  with_tool(() => {
    var kinds = Set<Text>()
    for seed in 0..20 {
      input = script_cut_short(seed)
      for number in planner.unmet_lines(input, run_command("--trace", input: input).stdout) {
        words = input.lines()[number - 1].words().list()
        kinds.add(if words[0] == "crash" { words[3] } else { words[0] })
      }
    }

    expect kinds.keys().sorted() == ["delay", "lose", "repeat", "saving", "sending"]
  })
}

test "those reports give every kind of reason, with sites up and down" with scenarios {
  with_tool(() => {
    var printed = ""
    for seed in 0..20 {
      printed.add(run_command("", input: random_script(seed)).stdout)
    }

    anonymous = printed.replace("mill", "X").replace("farm", "X").replace("bottler", "X")
    for reason in [
      "X has not recorded",
      "X (down) has not recorded",
      "X awaits a marker from X",
      "X awaits a marker from X (down)",
      "X (down) awaits a marker from X and from X",
      "X awaits a marker from X and from X (down)",
      "X (down) has finished, but its part has not reached X",
      "X has finished, but its part has not reached X (down)",
    ] {
      expect anonymous.lines().has("  {reason}")
    }
  })
}

test "they also have every kind of row in a statement, and of refusal" with scenarios {
  with_tool(() => {
    // It takes many runs to find two snapshots with none of the mill's entries between them.
    var printed = ""
    for seed in 0..100 {
      printed.add(run_command("", input: random_script(seed)).stdout)
    }

    for words in [
      "\n  books: ",
      "\n  opening stock ",
      "\n  pressed mill.",
      "\n  bottled bottler.",
      "\n  wasted farm.",
      "is refused: there's no snapshot called ",
      " is incomplete\n",
      "is refused: the mill recorded ",
      "is refused: the farm recorded ",
      "is refused: the bottler recorded ",
      " has no entry to undo\n",
    ] {
      expect printed.contains(words)
    }

    // These are rows for entries that were counted and then undone.
    expect printed.lines().any(line => line.starts_with("  pressed ") and line.contains("-"))
    expect printed.lines().any(line => line.starts_with("  wasted ") and not line.contains("-"))
    for kind in ["pressed", "bottled", "wasted"] {
      expect printed.lines().any(line => line.starts_with("  {kind} ") and line.contains("undone"))
    }
  })
}

test "showing or reconciling snapshots changes nothing in the run" (seed: Int) with scenarios {
  shown = random_script(seed)
  with_tool(() => {
    with_shows = run_command("--trace", input: shown).stdout
    without =
      run_command("--trace", input: shown.replace("show", "").replace("reconcile", "#")).stdout
    expect with_shows.lines().filter(is_event) == without.lines().filter(is_event)
    expect with_shows.cut_text("== At the end").1 == without.cut_text("== At the end").1
  })
}
