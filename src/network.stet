// Decides the fate of each packet: whether it's lost or repeated, and how long it takes.
import random
import ./cluster { Packet }
import ./node { Payload }
import ./stock { Site }

pub type Percent = Int where 0 <= it <= 100
pub type Ticks = Int where 1 <= it <= 1_000_000
pub data Span { shortest: Ticks, longest: Ticks } where shortest <= longest

pub fn happens(chance: Percent, edit rng: random.Rng) -> Bool { rng.below(100) < chance }

pub fn Span.draw(self, edit rng: random.Rng) -> Ticks { rng.between(@shortest, @longest) }

pub type Kind = transfer | marker | part | ack
pub type Mishap = lose | repeat | delay(Ticks)

// The packets of one kind that go one way on one link.
pub data Traffic { kind: Kind, from: Site, to: Site }

pub type Change =
  | loss(Percent)
  | repeats(Percent)
  | delays(Span)
  | cut(Site, Site)  // loses all that either sends the other
  | mend(Site, Site)
  | plan(Traffic, Mishap, line_number: Size)  // befalls the next such packet, in place of its luck

pub data Plan { mishap: Mishap, line_number: Size }

pub type Network {
  loss: Percent = 0,
  repeats: Percent = 0,
  delays: Span = Span { shortest: 1, longest: 1 },
  cut: Set<(Site, Site)> = Set(),
  planned: Map<Traffic, Deque<Plan>> = Map(),  // each stays until it befalls a packet
}

// The plans that await such packets, oldest first.
pub spec fn Network.plans_for(self, traffic: Traffic) -> [Plan] {
  if @planned.get(traffic) is some(plans) { plans.into_list() } else { [] }
}

// Starts as a perfect network, on which every packet takes one tick.
pub fn Network.new() -> Network { Network {} }

pub fn Network.apply(edit self, change: Change) {
  // A plan joins the end of its own queue, and no change takes one away.
  claim every traffic: Traffic {
    added: [Plan] = if change is :plan(named, mishap, line_number) and named == traffic {
      [Plan { mishap, line_number }]
    } else {
      []
    }

    @plans_for(traffic) == (old self).plans_for(traffic) + added
  }

  match change {
    :loss(chance) => @loss = chance
    :repeats(chance) => @repeats = chance
    :delays(span) => @delays = span
    :cut(a, b) => @cut.extend([(a, b), (b, a)])
    :mend(a, b) => @cut.retain(ends => ends != (a, b) and ends != (b, a))
    :plan(traffic, mishap, line_number) =>
      @planned.get_or_insert(traffic, Deque()).push_back(Plan { mishap, line_number })
  }
}

// The lines whose plans haven't befallen a packet.
pub fn Network.waiting_lines(self) -> List<Size> {
  claim every line: Size {
    result.has(line)
      == any traffic: Traffic { @plans_for(traffic).any(plan => plan.line_number == line) }
  }

  @planned.values().flat_map(plans => plans.map(plan => plan.line_number))
}

// How long a node should wait for an acknowledgment: the slowest round trip, and a margin.
pub fn Network.patience(self) -> Size { 2 * @delays.longest + 8 }

pub type Fate = lost | once(Ticks) | twice(Ticks, Ticks)

pub fn Network.fate(edit self, packet: Packet, edit rng: random.Rng) -> Fate {
  spec own = traffic_of(packet)
  spec is_cut_off = (old @cut).has((packet.from, packet.to))
  spec next = if is_cut_off { none } else { (old self).plans_for(own).first() }

  // A packet that isn't cut off suffers the oldest plan for it, whatever its luck.
  claim if next is some(plan) {
    match plan.mishap {
      :lose => result is :lost
      :repeat => result is :twice(_, _)
      :delay(ticks) => result == :once(ticks)
    }
  }

  // That plan is then used up, and all others still wait.
  claim every traffic: Traffic {
    before = (old self).plans_for(traffic)
    @plans_for(traffic) == if traffic == own and next is not none { before[1..] } else { before }
  }

  if @cut.has((packet.from, packet.to)) { return :lost }

  match @next_planned(packet) else @draw_mishap(edit rng) {
    none => :once(@delays.draw(edit rng))
    some(:lose) => :lost
    some(:repeat) => :twice(@delays.draw(edit rng), @delays.draw(edit rng))
    some(:delay(ticks)) => :once(ticks)
  }
}

fn Network.next_planned(edit self, packet: Packet) -> Mishap? {
  edit plans = @planned.get(traffic_of(packet)) else return none
  plans.pop_front()?.mishap
}

fn Network.draw_mishap(self, edit rng: random.Rng) -> Mishap? {
  if happens(@loss, edit rng) {
    :lose
  } else if happens(@repeats, edit rng) {
    :repeat
  } else {
    none
  }
}

fn traffic_of(packet: Packet) -> Traffic {
  Traffic { kind: kind_of(packet.payload), from: packet.from, to: packet.to }
}

fn kind_of(payload: Payload) -> Kind {
  match payload {
    :message(_, :transfer(_)) => :transfer
    :message(_, :marker(_)) => :marker
    :message(_, :part(_, _)) => :part
    :ack(_) => :ack
  }
}
