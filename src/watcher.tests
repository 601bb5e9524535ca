// Checks the simulation against a watcher who sees only its commands and events. From those it
// works out which sites are down, what each remembers, what's on the wire and what the tanks hold.
import ./books { Entry }
import ./cluster { Cluster, Packet }
import ./helpers { random_script }
import ./ledger { Ledger }
import ./link { Message }
import ./node { Arrival }
import ./script { parse }
import ./simulation { Command, CrashPoint, Crashes, Event, Refusal, Simulation }
import ./snapshot { SnapshotId }
import ./stock { Liters, Site, Tank, Transfer }

data Watched {
  levels: List<Liters>,
  entries: List<Entry> = [],  // without those that are undone
  is_down: Bool = false,
  restarts_between: (Int, Int)? = none,  // ticks, if it's down by chance
  ledger_while_down: Ledger? = none,
  planned: Set<CrashPoint> = Set(),           // the crashes that it's owed
  memory: Map<(Site, Int), Message> = Map(),  // by sender and number
  saved: Map<Site, Int> = Map(),              // how many messages, by sender
}

type Watcher {
  firm: Simulation,
  sites: Map<Site, Watched>,
  crashes: Crashes? = none,
  on_the_wire: List<(Int, Packet)> = [],  // with the tick when each is due
  on_its_way: List<Transfer> = [],
  gains: Map<SnapshotId, Int> = Map(),  // by the entries that each should count
  rare: Set<Text> = Set(),              // the cases that this run has reached
}

fn Watcher.run(edit self, command: Command) {
  expected = @refusal_for(command)
  var events = List<(Int, Event)>(), refusal: Refusal? = none
  @firm.run(command, (tick, event) => events.push((tick, event))) catch e { refusal = e }
  expect refusal == expected
  if command is :undo(_) and refusal is some(:not_enough_oil(_, _)) {
    @rare.add("an undo of a pressing whose oil has gone")
  }

  if refusal is none { @follow_command(command, events.map(((_, event)) => event)) }
  for (tick, event) in events { @follow_event(tick, event) }

  expect @on_the_wire.all(((due, _)) => due > @firm.now)
  for site in Site.all { @check(site) }
}

fn Watcher.refusal_for(self, command: Command) -> Refusal? {
  match command {
    :send(transfer) => {
      site = @sites[transfer.source.site]
      available = site.levels[transfer.source.index]
      if site.is_down { return :down(transfer.source.site) }
      if available < transfer.liters { :not_enough_oil(transfer.source, available) } else { none }
    }
    :book(entry) => {
      site = @sites[entry.tank.site]
      available = site.levels[entry.tank.index]
      if site.is_down { return :down(entry.tank.site) }
      if entry.kind is :press or entry.liters <= available { return none }
      :not_enough_oil(entry.tank, available)
    }
    :undo(tank) => {
      site = @sites[tank.site]
      available = site.levels[tank.index]
      if site.is_down { return :down(tank.site) }
      entry = site.entries[site.next_to_undo(tank) else return :nothing_to_undo(tank)]
      if entry.kind is not :press or entry.liters <= available { return none }
      :not_enough_oil(tank, available)
    }
    :snapshot(site) | :crash_before(site, _, _) if @sites[site].is_down => :down(site)
    :restart(site) if not @sites[site].is_down => :running(site)
    else => none
  }
}

fn Watched.next_to_undo(self, tank: Tank) -> Int? {
  @entries.find_last_where(entry => entry.tank == tank and entry.liters > 0)
}

fn change_of(entry: Entry) -> Int {
  if entry.kind is :press { entry.liters } else { -entry.liters }
}

fn Watcher.follow_command(edit self, command: Command, events: [Event]) {
  match command {
    :send(transfer) => {
      expect events == [:dispatched(transfer)]
      if @sites[transfer.target.site].restarts_between is not none
          and not @firm.snapshots().is_empty() {
        @rare.add("a send to a site that's down by chance, while counting")
      }
    }
    :book(entry) => expect events == [:booked(entry)]
    :undo(tank) => expect events is [:undone(entry)] and entry.tank == tank
    :crashes(crashes) => @crashes = crashes
    :crash_before(site, point, _) => @sites[site].planned.add(point)
    :crash(site) => {
      expect events == if @sites[site].is_down { [] } else { [:crashed(site, none)] }
      @sites[site].restarts_between = none
    }
    :restart(site) => {
      expect events == [:restarted(site)]
      @sites[site].restarts_between = (@firm.now, @firm.now)
    }
    :snapshot(_) | :wait(_) | :network(_) => {}
  }
}

fn Watcher.follow_event(edit self, tick: Int, event: Event) {
  match event {
    :dispatched(transfer) => {
      @sites[transfer.source.site].levels[transfer.source.index] -= transfer.liters
      @on_its_way.push(transfer)
    }
    :booked(entry) => {
      @sites[entry.tank.site].levels[entry.tank.index] += change_of(entry)
      @sites[entry.tank.site].entries.push(entry)
    }
    :undone(entry) => {
      edit watched = @sites[entry.tank.site]
      position = watched.next_to_undo(entry.tank) else panic("it has no entry to undo")
      expect watched.entries.remove(position) == entry
      watched.levels[entry.tank.index] -= change_of(entry)
    }
    :recorded(site, id) => {
      expect not @sites[site].is_down
      @gains.get_or_insert(id, 0) += @sites[site].entries.sum(change_of)
    }
    :sent(packet, fate) => {
      expect not @sites[packet.from].is_down and not @sites[packet.from].planned.has(:sending)
      match fate {
        :lost => {}
        :once(delay) => @on_the_wire.push((tick + delay, packet))
        :twice(first, second) => @on_the_wire += [(tick + first, packet), (tick + second, packet)]
      }
    }
    :arrived(packet, arrival) => {
      expect not @sites[packet.to].is_down
      @land(tick, packet)
      if packet.payload is :message(number, message) {
        expect arrival == @sites[packet.to].remember(packet.from, number, message)
      }
    }
    :missed(packet) => {
      expect @sites[packet.to].is_down
      @land(tick, packet)
    }
    :saved(site, from, message) => @follow_save(site, from, message)
    :crashed(site, point) => @follow_crash(tick, site, point)
    :restarted(site) => {
      edit watched = @sites[site]
      expect watched.restarts_between is some((earliest, latest)) and earliest <= tick <= latest
      watched = Watched {
        levels: watched.levels,
        entries: watched.entries,
        planned: watched.planned,
        saved: watched.saved,
      }
    }
  }
}

fn Watcher.land(edit self, tick: Int, packet: Packet) {
  _ = @on_the_wire.remove(@on_the_wire.find((tick, packet)) else panic("no such packet is due"))
}

fn Watched.remember(edit self, from: Site, number: Int, message: Message) -> Arrival {
  next = @saved.get(from) else 0
  if number < next or @memory.has((from, number)) { return :repeated }
  @memory[(from, number)] = message
  if every earlier in next..number { @memory.has((from, earlier)) } { :in_order } else { :early }
}

// A site saves the next message in order, which has to have come since it last crashed.
fn Watcher.follow_save(edit self, site: Site, from: Site, message: Message) {
  edit watched = @sites[site]
  expect not watched.is_down and not watched.planned.has(:saving)
  expect watched.memory.swap_remove((from, watched.saved.get(from) else 0)) == message
  watched.saved.increment(from)

  :transfer(transfer) = message else return
  expect transfer.source.site == from and transfer.target.site == site
  watched.levels[transfer.target.index] += transfer.liters
  _ = @on_its_way.remove(@on_its_way.find(transfer) else panic("no such oil is on its way"))
}

fn Watcher.follow_crash(edit self, tick: Int, site: Site, point: CrashPoint?) {
  edit watched = @sites[site]
  expect not watched.is_down
  if point is some(moment) {
    if watched.planned.is_empty() {
      crashes = @crashes else panic("no crashes were asked for")
      expect crashes.chance > 0
      watched.restarts_between = (tick + crashes.downtime.shortest, tick + crashes.downtime.longest)
      if watched.memory.size > 1 {
        @rare.add("a crash by chance before {moment.name}, with messages held")
      }
    } else {
      expect watched.planned.swap_remove(moment)
      @rare.add("a planned crash before {moment.name}")
    }
  }

  if not watched.planned.is_empty() {
    cause = if point is none { "by `crash`" } else { "as planned" }
    @rare.add("a crash {cause}, with another still planned")
  }

  watched.is_down = true
  watched.memory.clear()
}

fn Watcher.check(edit self, site: Site) {
  ledger = @firm.cluster.ledger(site)
  edit watched = @sites[site]
  expect ledger.levels == watched.levels
  if watched.restarts_between is some((_, latest)) { expect @firm.now < latest }
  if watched.is_down {
    expect watched.ledger_while_down is none or watched.ledger_while_down == ledger
    watched.ledger_while_down = ledger
  }
}

// Plays a random script, and expects all its work to finish. Returns the rare cases that it met.
fn watch(seed: Int) -> Set<Text> {
  script = parse(random_script(seed))
  cluster = Cluster.new(script.opening(:mill), script.opening(:farm), script.opening(:bottler))
  var watcher = Watcher {
    firm: Simulation.new(cluster, seed),
    sites: Map.of(Site.all, site => (site, Watched { levels: script.opening(site) })),
  }

  for step in script.steps {
    if step.action is :command(command) { watcher.run(command) }
  }

  expect watcher.on_its_way.is_empty() and watcher.on_the_wire.is_empty()
  expect watcher.firm.snapshots()
    .all(snapshot => snapshot.total() == 11_010 + watcher.gains[snapshot.id])
  watcher.rare
}

test "a run agrees with the watcher, and finishes" (seed: Int) { _ = watch(seed) }

test "those runs reach the rare cases" {
  var reached = Set<Text>()
  for seed in 0..20 { reached.add_all(watch(seed)) }
  expect reached.keys().sorted() == [
    "a crash as planned, with another still planned",
    "a crash by `crash`, with another still planned",
    "a crash by chance before saving, with messages held",
    "a crash by chance before sending, with messages held",
    "a planned crash before saving",
    "a planned crash before sending",
    "a send to a site that's down by chance, while counting",
    "an undo of a pressing whose oil has gone",
  ]
}
