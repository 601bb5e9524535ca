// A planner who ticks off a script's planned faults as its trace shows them happening.

// A `lose`, `repeat`, `delay` or `crash … before`, in the script's words.
data Plan { line_number: Int, words: List<Text> }

type Planner { waiting: List<Plan> = [], cut: Set<(Text, Text)> = Set() }

// The lines of a `random_script`, or of the start of one, whose faults never happened.
pub fn unmet_lines(script: Str, trace: Str) -> List<Int> {
  var planner = Planner {}, events = Deque.of(trace.lines().filter(line => line.starts_with("[")))
  refused = Set.of(
    trace.lines().filter(line => line.contains(" is refused: ")).map(line => "{line.cut(':').0}")
  )
  var now = 0
  for index, line in script.lines() {
    words = line.words().map(word => "{word}")
    if words is ["wait", ticks] {
      now += ticks.to_int() else panic("it's a number")
      while events.first() is some(event) and has_happened_by(now, event) {
        planner.see(event.words().list()[1..])
        events.pop_front()
      }
    } else if not refused.has("line {index + 1} is refused") {
      planner.read(index + 1, words)
    }
  }

  planner.waiting.map(plan => plan.line_number)
}

// Whether an event came before the `wait` that ended at this tick did. Sites send as a tick begins.
fn has_happened_by(tick: Int, event: Str) -> Bool {
  time = event[1..].cut(']').0.to_int() else panic("an event has its tick")
  if event.contains(" sends ") or event.ends_with(" sending") { time < tick } else { time <= tick }
}

fn Planner.read(edit self, line_number: Int, words: [Text]) {
  match words {
    ["crash", ..] if @waiting.any(plan => plan.words == words) => {}
    ["lose" | "repeat" | "delay", ..] | ["crash", _, "before", _] =>
      @waiting.push(Plan { line_number, words })
    ["cut", a, b] => @cut.add((min(a, b), max(a, b)))
    ["mend", a, b] => _ = @cut.swap_remove((min(a, b), max(a, b)))
    else => {}
  }
}

fn Planner.see(edit self, event: [Str]) {
  match event {
    [site, "crashes", "before", point] =>
      @waiting.retain(plan => plan.words.join(" ") != "crash {site} before {point}")
    [from, "sends", "ack", ..] => @see_packet("ack", from, event.join(" "))
    [from, "sends", _, "marker" | "part", ..] => @see_packet(event[3], from, event.join(" "))
    [from, "sends", ..] => @see_packet("transfer", from, event.join(" "))
    else => {}
  }
}

// A packet that isn't cut off meets the earliest plan for it, and has to suffer just that.
fn Planner.see_packet(edit self, kind: Str, from: Str, event: Str) {
  (packet, some(outcome)) = event.cut_text(": ") else panic("a packet has its fate")
  to = packet.cut_text(" to ").1 else panic("it has a receiver")
  if @cut.has(("{min(from, to)}", "{max(from, to)}")) { return }

  traffic = "{kind} {from} {to}"
  position = @waiting.find_where(plan => plan.words[1..4].join(" ") == traffic) else return
  match @waiting.remove(position).words {
    ["lose", ..] => expect outcome == "lost"
    ["delay", _, _, _, ticks] => expect outcome == "takes {ticks}"
    else => expect outcome.starts_with("repeated")
  }
}
