// oilsnap [SCRIPT] [--seed N] [--trace]
//
// Plays a script of transfers, entries, snapshots and faults, and prints snapshots and statements.
import cli
import io
import system
import ./cluster { Cluster }
import ./report
import ./script { BadLine, Script }
import ./simulation { Event, Simulation }
import ./statement { Period }
import ./timeline

// Simulates a mill, a tank farm and a bottler that count their oil without stopping work.
data Options {
  script: cli.File?,  // the run to play; standard input if it's left out
  seed: Int?,         // use this seed in place of the script's
  trace: Bool,        // print every packet, save and crash
}

Options is cli.Cli { script as "SCRIPT" }

type NotText {}

fn read_script(file: cli.File?) -> Script {
  bytes = io.reader_or_stdin(file?.path()).read_all()
  script.parse(bytes.utf8() else fail NotText {})
}

// It may only print, so no clock or outside luck can keep a run from being replayed.
fn play(script: Script, seed: Int, is_tracing: Bool) uses Console {
  cluster = Cluster.new(script.opening(:mill), script.opening(:farm), script.opening(:bottler))
  var firm = Simulation.new(cluster, seed)
  for step in script.steps {
    match step.action {
      :show => print_snapshots(script, firm, "At tick {firm.now}")
      :reconcile(period) => print_statement(script, firm, period) catch objection {
        print_refusal(step.line_number, report.objection_text(period, objection))
      }
      :command(command) => firm.run(command, (tick, event) => {
        if is_tracing { print_event(script, tick, event) }
      }) catch refusal {
        print_refusal(step.line_number, report.refusal_text(script, refusal))
      }
    }
  }

  for line_number in firm.waiting_lines() {
    Console.print("line {line_number} planned a fault that never happened")
  }

  print_snapshots(script, firm, "At the end, tick {firm.now}")
}

fn print_refusal(line_number: Size, reason: Str) {
  Console.print("line {line_number} is refused: {reason}")
}

fn print_statement(script: Script, firm: Simulation, period: Period) {
  figures = statement.reconcile(firm.cluster, period)
  Console.print(report.statement_text(script, period, figures))
}

fn print_event(script: Script, tick: Int, event: Event) {
  Console.print("[{tick}] {timeline.event_text(script, event)}")
}

fn print_snapshots(script: Script, firm: Simulation, when: Str) {
  snapshots = firm.snapshots()
  complete = snapshots.count(snapshot => snapshot.total() is not none)
  started = snapshots.size.with_noun("snapshot", "snapshots")
  Console.print("== {when}: {complete.with_commas()} of {started} complete")
  for snapshot in snapshots { Console.print(report.snapshot_text(script, firm, snapshot)) }
}

fn main() -> u8 {
  options = cli.read<Options>("oilsnap") catch e { return cli.report(e) }
  script = read_script(options.script) catch e {
    message = match e {
      BadLine(line) => "line {line.number}: {line.reason}"
      NotText(_) => "the script isn't UTF-8 text"
      io.Error(reason) => "{reason}"
    }

    return io.report(2, "oilsnap: {system.unquoted_line(message)}")
  }

  play(script, options.seed else script.seed else 0, options.trace)
  0
}
