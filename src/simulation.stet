// Drives a cluster tick by tick, over the network and through crashes. All its luck comes from one
// seed, so a run can be replayed.
import random
import ./books { Entry }
import ./cluster { Cluster, Packet, PacketId }
import ./ledger { NotEnoughOil, NothingToUndo }
import ./link { Message }
import ./network { Change, Network, Percent, Span, Ticks, happens }
import ./node { Arrival }
import ./snapshot { Snapshot, SnapshotId }
import ./stock { Liters, Site, Slot, Tank, Transfer, neighbor }

// The points in a node's work where a crash costs it something.
pub type CrashPoint =
  | saving   // a message has come, and what it changes isn't saved yet
  | sending  // something is saved, and the neighbor hasn't been told yet

pub data Crashes { chance: Percent, downtime: Span }

pub type Command =
  | send(Transfer)
  | book(Entry)
  | undo(Tank)
  | snapshot(Site)
  | wait(Ticks)
  | network(Change)
  | crashes(Crashes)
  | crash(Site)  // now, and until it's restarted
  | crash_before(Site, CrashPoint, line_number: Size)
  | restart(Site)

// Why a command did nothing.
pub type Refusal =
  | down(Site)
  | running(Site)
  | not_enough_oil(Tank, available: Liters)
  | nothing_to_undo(Tank)

pub type Event =
  | dispatched(Transfer)
  | booked(Entry)
  | undone(Entry)
  | recorded(Site, SnapshotId)
  | saved(Site, from: Site, Message)
  | sent(Packet, network.Fate)
  | arrived(Packet, Arrival)
  | missed(Packet)  // its receiver was down
  | crashed(Site, CrashPoint?)
  | restarted(Site)

type Status = running | down(Restart)

// How a site that's down comes back.
type Restart =
  | by_script     // only by a `restart` line
  | at_tick(Int)  // by itself, unless the script restarts it first

pub type Simulation {
  pub readonly cluster: Cluster,
  pub readonly now: Int = 0,
  started: List<SnapshotId> = [],
  statuses: [Status; 3] = [:running; 3],
  network: Network,
  crashes: Crashes? = none,
  planned_crashes: Map<(Site, CrashPoint), Size> = Map(),  // with its line, each until it happens
  rng: random.Rng,
  arrivals: Map<Int, List<PacketId>> = Map(),  // by tick
  events: List<(Int, Event)> = [],  // those that the caller hasn't been told of, with their ticks
}
  // However it crashed, a site has no memory while it's down, and so has nothing to save.
  claim every site: Site {
    if @statuses[Int(site)] is :down(_) { @cluster.node(site).remembers_nothing() }
  }

  // Nothing that happens as time passes ships oil, or takes a transfer back.
  claim every method except [run, send] { @cluster.has_shipped_as(old @cluster) }

  // Nor does it make, undo, lose or repeat an entry.
  claim every method except [run, book, undo] { @cluster.has_booked_as(old @cluster) }

pub fn Simulation.new(take cluster: Cluster, seed: Int) -> Simulation {
  Simulation { cluster, network: Network.new(), rng: random.new(seed) }
}

// Every snapshot so far, in the order in which they were started.
pub fn Simulation.snapshots(self) -> List<Snapshot> { @started.map(id => @cluster.snapshot(id)) }

// The lines whose planned faults haven't happened, in order.
pub fn Simulation.waiting_lines(self) -> List<Size> {
  claim result.is_sorted() and every line: Size {
    result.has(line) == (@network.waiting_lines().has(line) or @planned_crashes.values().has(line))
  }

  (@network.waiting_lines() + @planned_crashes.values()).sorted()
}

// Carries out a command, and passes `observe` each event with its tick. Fails with a Refusal.
pub fn Simulation.run(edit self, command: Command, observe: fn(Int, Event)) {
  // Counting never stops work. Neither a snapshot nor the target's state can hold up a transfer.
  claim if command is :send(transfer) {
    fails
      == ((old @statuses)[Int(transfer.source.site)] is :down(_)
        or transfer.liters > (old @cluster).level_of(transfer.source))
  }

  claim if command is :send(transfer) and succeeds {
    @cluster.has_dispatched(old @cluster, transfer)
  }

  // Nor can a snapshot hold up an entry, which is saved at once.
  claim if command is :book(entry) {
    fails
      == ((old @statuses)[Int(entry.tank.site)] is :down(_)
        or entry.kind is not :press and entry.liters > (old @cluster).level_of(entry.tank))
  }

  claim if command is :book(entry) and succeeds { @cluster.has_entered(old @cluster, entry) }

  // The same goes for an undo.
  claim if command is :undo(tank) {
    fails
      == ((old @statuses)[Int(tank.site)] is :down(_)
        or not (old @cluster).ledger(tank.site).can_undo(tank))
  }

  claim if command is :undo(tank) and succeeds { @cluster.has_undone(old @cluster, tank) }

  // Any site that's running can start a snapshot.
  claim if command is :snapshot(site) { fails == ((old @statuses)[Int(site)] is :down(_)) }

  // That site then records, and the snapshot is listed. Nothing else changes the list.
  claim if command is :snapshot(site) and succeeds {
    @started.last() is some(id)
      and @started == old @started + [id]
      and id.starter == site
      and @cluster.has_recorded(site, id)
  } else {
    @started == old @started
  }

  // A crash that's planned is awaited, and keeps the line that first asked for it.
  claim if command is :crash_before(site, point, line_number) and succeeds {
    @planned_crashes.get((site, point))
      == ((old @planned_crashes).get((site, point)) else line_number)
  }

  // No other command ships oil, or changes a journal.
  claim if command is not :send(_) { @cluster.has_shipped_as(old @cluster) }
  claim if command is not :book(_) | :undo(_) { @cluster.has_booked_as(old @cluster) }

  claim if fails { identical(self, old self) }

  match command {
    :send(transfer) => @send(transfer)
    :book(entry) => @book(entry)
    :undo(tank) => @undo(tank)
    :snapshot(site) => @start_snapshot(site)
    :wait(ticks) => for _ in 0..ticks {
      @tick()
      @report_events(observe)
    }
    :network(change) => @network.apply(change)
    :crashes(crashes) => @crashes = crashes
    :crash(site) => @crash(site, none, :by_script)
    :crash_before(site, point, line_number) => @plan_crash(site, point, line_number)
    :restart(site) => @restart_by_script(site)
  }

  @report_events(observe)
}

fn Simulation.note(edit self, take event: Event) { @events.push((@now, event)) }

fn Simulation.report_events(edit self, observe: fn(Int, Event)) {
  for (tick, event) in @events { observe(tick, event) }
  @events.clear()
}

pub fn Simulation.is_up(self, site: Site) -> Bool { @statuses[Int(site)] is not :down(_) }

fn Simulation.refuse_if_down(self, site: Site) {
  if not @is_up(site) { fail Refusal.down(site) }
}

fn Simulation.send(edit self, transfer: Transfer) {
  @refuse_if_down(transfer.source.site)
  @cluster.send(transfer) catch e { fail Refusal.not_enough_oil(transfer.source, e.available) }
  @note(:dispatched(transfer))
}

fn Simulation.book(edit self, entry: Entry) {
  @refuse_if_down(entry.tank.site)
  @cluster.book(entry) catch e { fail Refusal.not_enough_oil(entry.tank, e.available) }
  @note(:booked(entry))
}

fn Simulation.undo(edit self, tank: Tank) {
  @refuse_if_down(tank.site)
  entry = @cluster.undo(tank) catch e {
    match e {
      NothingToUndo(_) => fail Refusal.nothing_to_undo(tank)
      NotEnoughOil(lack) => fail Refusal.not_enough_oil(tank, lack.available)
    }
  }

  @note(:undone(entry))
}

fn Simulation.start_snapshot(edit self, site: Site) {
  @refuse_if_down(site)
  id = @cluster.start_snapshot(site)
  @started.push(id)
  @note(:recorded(site, id))
}

// Sites send, time passes, packets arrive, and sites save what they've got.
fn Simulation.tick(edit self) {
  for site in Site.all {
    for slot in 0..2 { @transmit(site, slot) }
  }

  @now += 1
  for site in Site.all {
    if @statuses[Int(site)] == :down(:at_tick(@now)) { @restart(site) }
  }

  for id in @arrivals.swap_remove(@now) else [] { @deliver(id) }
  for site in Site.all {
    for slot in 0..2 { @save_arrivals(site, slot) }
  }
}

fn Simulation.transmit(edit self, site: Site, slot: Slot) {
  if not @is_up(site) { return }
  ids = @cluster.transmit(site, slot, @network.patience())
  if ids.is_empty() { return }

  has_crashed = @maybe_crash(site, :sending)
  for id in ids {
    if has_crashed { @cluster.lose(id) } else { @launch(id) }
  }
}

fn Simulation.launch(edit self, id: PacketId) {
  fate = @network.fate(@cluster.packet(id), edit @rng)
  @note(:sent(@cluster.packet(id), fate))
  match fate {
    :lost => @cluster.lose(id)
    :once(delay) => @schedule(id, delay)
    :twice(delay, second_delay) => {
      @schedule(id, delay)
      second = @cluster.repeat(id)
      @schedule(second, second_delay)
    }
  }
}

fn Simulation.schedule(edit self, id: PacketId, delay: Ticks) {
  @arrivals.get_or_insert(@now + delay, []).push(id)
}

fn Simulation.deliver(edit self, id: PacketId) {
  packet = copy @cluster.packet(id)
  if @is_up(packet.to) {
    arrival = @cluster.deliver(id)
    @note(:arrived(packet, arrival))
  } else {
    @cluster.lose(id)
    @note(:missed(packet))
  }
}

// A site that's down has nothing to save, since it lost its memory as it crashed.
fn Simulation.save_arrivals(edit self, site: Site, slot: Slot) {
  loop {
    message = copy @cluster.node(site).next_to_save(slot) else return
    if @maybe_crash(site, :saving) { return }

    if message is :marker(id) and not @cluster.has_recorded(site, id) { @note(:recorded(site, id)) }

    prove @statuses[Int(site)] is not :down(_)
    @cluster.save_next(site, slot)
    @note(:saved(site, neighbor(site, slot), message))
  }
}

fn Simulation.plan_crash(edit self, site: Site, point: CrashPoint, line_number: Size) {
  @refuse_if_down(site)
  if not @planned_crashes.has((site, point)) { @planned_crashes[(site, point)] = line_number }
}

// Crashes the site if the script or its luck says so, and returns whether it did.
fn Simulation.maybe_crash(edit self, site: Site, point: CrashPoint) -> Bool {
  claim if result { @statuses[Int(site)] is :down(_) } else { @statuses == old @statuses }

  // A planned crash happens when its moment comes, and just that plan is then used up.
  claim if (old @planned_crashes).has((site, point)) { result }
  claim every moment: (Site, CrashPoint) {
    @planned_crashes.get(moment)
      == if moment == (site, point) { none } else { (old @planned_crashes).get(moment) }
  }

  if @use_up_planned_crash(site, point) {
    @crash(site, point, :by_script)
    true
  } else if @draw_downtime(site) is some(ticks) {
    @crash(site, point, :at_tick(@now + ticks))
    true
  } else {
    false
  }
}

// Returns whether there was one.
fn Simulation.use_up_planned_crash(edit self, site: Site, point: CrashPoint) -> Bool {
  @planned_crashes.swap_remove((site, point)) is not none
}

// How long luck takes the site down for, or none if it's spared. A site that awaits a planned crash
// is always spared, and draws no luck.
fn Simulation.draw_downtime(edit self, site: Site) -> Ticks? {
  if @awaits_planned_crash(site) { return none }

  crashes = try @crashes
  if happens(crashes.chance, edit @rng) { crashes.downtime.draw(edit @rng) } else { none }
}

fn Simulation.awaits_planned_crash(self, site: Site) -> Bool {
  @planned_crashes.any(((planned, _), _) => planned == site)
}

// Takes a site down. If it's down already, all that changes is how it comes back.
fn Simulation.crash(edit self, site: Site, point: CrashPoint?, restart: Restart) {
  if @is_up(site) {
    @cluster.crash(site)
    @note(:crashed(site, point))
  }

  @statuses[Int(site)] = :down(restart)
}

fn Simulation.restart_by_script(edit self, site: Site) {
  if @is_up(site) { fail Refusal.running(site) }
  @restart(site)
}

fn Simulation.restart(edit self, site: Site) {
  @statuses[Int(site)] = :running
  @note(:restarted(site))
}
