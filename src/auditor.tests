// Checks snapshots against an auditor who sees every site at once, and knows nothing of markers or
// message numbers. It notes when each site records, when each transfer leaves and arrives, and
// what's been booked.
import random
import ./books { Entry, EntryKind }
import ./cluster { Cluster, PacketId }
import ./snapshot { SnapshotId }
import ./stock { Liters, Site, Slot, Tank, Transfer, neighbor }

type TankIndex = Int where 0 <= it < 2

type Step =
  | send(from: Site, Slot, source: TankIndex, target: TankIndex)
  | book(EntryKind, Site, TankIndex, liters: u8)
  | undo(Site, TankIndex)
  | start(Site)
  | transmit(Site, Slot)
  | deliver(choice: u8)
  | lose(choice: u8)
  | repeat(choice: u8)
  | save(Site, Slot)
  | crash(Site)

data Shipment { transfer: Transfer, left: Int, arrived: Int? }
data Recording { time: Int, levels: List<Liters>, entries: List<Entry> }

type Audit {
  cluster: Cluster,
  in_flight: List<PacketId> = [],
  time: Int = 0,
  levels: Map<Site, List<Liters>>,
  shipments: List<Shipment> = [],  // the nth is of n liters, so a tank's rise says which arrived
  entries: List<Entry> = [],       // without those that are undone
  started: List<SnapshotId> = [],
  recordings: Map<(SnapshotId, Site), Recording> = Map(),
}

const opening: List<Liters> = [100_000, 20]
const opening_stock = 3 * 100_020

fn Audit.new() -> Audit {
  Audit {
    cluster: Cluster.new(opening, opening, opening),
    levels: Map.of(Site.all, site => (site, opening)),
  }
}

fn Audit.apply(edit self, step: Step) {
  @time += 1
  match step {
    :send(from, slot, source, target) =>
      @send(Tank { site: from, index: source }, Tank { site: neighbor(from, slot), index: target })
    :book(kind, site, index, liters) => @book(Entry { kind, tank: Tank { site, index }, liters })
    :undo(site, index) => @undo(Tank { site, index })
    :start(site) => @started.push(@cluster.start_snapshot(site))
    :transmit(site, slot) => @in_flight.append(@cluster.transmit(site, slot, 2))
    :deliver(choice) => if @pick(choice) is some(id) { _ = @cluster.deliver(id) }
    :lose(choice) => if @pick(choice) is some(id) { @cluster.lose(id) }
    :repeat(choice) => if @pick(choice) is some(id) { @in_flight += [id, @cluster.repeat(id)] }
    :save(site, slot) => @cluster.save_next(site, slot)
    :crash(site) => @cluster.crash(site)
  }

  for site in Site.all { @observe(site) }
}

fn Audit.pick(edit self, choice: u8) -> PacketId? {
  if @in_flight.is_empty() { none } else { @in_flight.swap_remove(Int(choice) % @in_flight.size) }
}

fn Audit.send(edit self, source: Tank, target: Tank) {
  transfer = Transfer { source, target, liters: @shipments.size + 1 }
  if transfer.liters > @levels[source.site][source.index] {
    expect @cluster.send(transfer) fails _
    return
  }

  @cluster.send(transfer)
  @levels[source.site][source.index] -= transfer.liters
  @shipments.push(Shipment { transfer, left: @time, arrived: none })
}

fn change_of(entry: Entry) -> Int {
  if entry.kind is :press { entry.liters } else { -entry.liters }
}

fn Audit.book(edit self, entry: Entry) {
  edit level = @levels[entry.tank.site][entry.tank.index]
  if level + change_of(entry) < 0 {
    expect @cluster.book(entry) fails _
    return
  }

  @cluster.book(entry)
  level += change_of(entry)
  @entries.push(entry)
}

fn Audit.undo(edit self, tank: Tank) {
  edit level = @levels[tank.site][tank.index]
  if @entries.find_last_where(entry => entry.tank == tank and entry.liters > 0) is some(position)
      and level >= change_of(@entries[position]) {
    entry = @entries.remove(position)
    expect @cluster.undo(tank) == entry
    level -= change_of(entry)
  } else {
    expect @cluster.undo(tank) fails _
  }
}

// The opening stock, and the entries that each site had made and not undone when it recorded.
fn Audit.expected_total(self, id: SnapshotId) -> Int {
  opening_stock + Site.all.sum(site => @recordings[(id, site)].entries.sum(change_of))
}

fn Audit.observe(edit self, site: Site) {
  ledger = @cluster.ledger(site)
  for index, level in ledger.levels {
    rise = level - @levels[site][index]
    if rise == 0 { continue }
    edit shipment = @shipments[rise - 1]
    expect shipment.arrived is none and shipment.transfer.target == Tank { site, index }
    shipment.arrived = @time
    @levels[site][index] = level
  }

  for id in @started {
    if ledger.recordings.has(id) and not @recordings.has((id, site)) {
      entries = @entries.filter(entry => entry.tank.site == site)
      @recordings[(id, site)] = Recording { time: @time, levels: @levels[site], entries }
    }
  }
}

// Expects the parts that a snapshot has so far to say what the auditor saw.
fn Audit.check(self, id: SnapshotId) {
  snapshot = @cluster.snapshot(id)
  for site in Site.all {
    part = snapshot.part(site) else {
      expect snapshot.total() is none
      continue
    }

    recording = @recordings[(id, site)]
    var in_transit = List<Transfer>()
    for shipment in @shipments {
      if shipment.transfer.target.site != site { continue }
      had_left = shipment.left < @recordings[(id, shipment.transfer.source.site)].time
      had_arrived = shipment.arrived is some(time) and time < recording.time
      expect had_left or not had_arrived
      if had_left and not had_arrived { in_transit.push(shipment.transfer) }
    }

    listed = part.in_transit[0] + part.in_transit[1]
    expect listed.sorted_by(transfer => transfer.liters) == in_transit
    expect part.levels == recording.levels
    for kind in EntryKind.all {
      expect part.books.liters(kind)
        == recording.entries.filter(entry => entry.kind == kind).sum(entry => entry.liters)
    }
  }

  expect snapshot.total() is none or snapshot.total() == @expected_total(id)
}

// Lets everything through for a while, and expects all the work to finish.
fn Audit.finish(edit self) {
  for id in @started { @check(id) }

  // A link carries a window of 64 messages every two rounds, and a snapshot puts up to two on it.
  backlog = @shipments.size + 2 * @started.size
  for _ in 0..16 + backlog / 32 {
    for site in Site.all {
      for slot in 0..2 {
        @apply(:transmit(site, slot))
        while not @in_flight.is_empty() { @apply(:deliver(0)) }
        while @cluster.node(site).next_to_save(slot) is not none { @apply(:save(site, slot)) }
      }
    }
  }

  expect @shipments.all(shipment => shipment.arrived is not none)
  for id in @started {
    @check(id)
    expect @cluster.snapshot(id).total() == @expected_total(id)
  }

  for site in Site.all {
    expect @cluster.ledger(site).links.all(link => link.acknowledged == link.sent.size)
  }
}

test "snapshots agree with the auditor, and finish" (steps: List<Step>) {
  var audit = Audit.new()
  for step in steps { audit.apply(step) }
  audit.finish()
}

test "so do more snapshots at once than fit in a link's window" {
  var audit = Audit.new()
  for _ in 0..225 { audit.apply(:start(:farm)) }
  audit.finish()
}

// Generated lists are too short to finish a snapshot amid the faults, so these runs are long.
fn random_step(edit rng: random.Rng) -> Step {
  site = Site.all[rng.below(3)]
  slot = rng.below(2)
  choice = u8(rng.below(256))
  match rng.below(100) {
    0..=7 => :send(site, slot, rng.below(2), rng.below(2))
    8 => :start(site)
    9..=20 => :transmit(site, slot)
    21..=55 => :deliver(choice)
    56..=63 => :lose(choice)
    64..=68 => :repeat(choice)
    69..=96 => :save(site, slot)
    else => :crash(site)
  }
}

fn random_entry(edit rng: random.Rng) -> Step {
  :book(EntryKind.all[rng.below(3)], Site.all[rng.below(3)], rng.below(2), u8(rng.below(40)))
}

test "so do those of long runs, in which snapshots overlap" {
  var finished_amid_faults = 0
  for seed in 0..30 {
    var audit = Audit.new(), rng = random.new(seed), entry_rng = random.new(~seed)
    for _ in 0..1500 {
      audit.apply(random_step(edit rng))
      if entry_rng.below(16) == 0 { audit.apply(random_entry(edit entry_rng)) }
      if entry_rng.below(32) == 0 {
        audit.apply(:undo(Site.all[entry_rng.below(3)], entry_rng.below(2)))
      }
    }

    finished_amid_faults += audit.started.count(
      id => audit.cluster.snapshot(id).total() is not none
    )
    audit.finish()
  }

  expect finished_amid_faults >= 30
}
