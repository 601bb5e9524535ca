import ./books { Books }
import ./helpers { oil }
import ./snapshot { Boundary, Part, SnapshotId }

fn ack(from: Site, to: Site) -> Packet { Packet { from, to, payload: :ack(0) } }

test "losses, repeats and delays come about as often as they're set to" {
  var network = Network.new(), rng = random.new(1)
  network.apply(:loss(30))
  network.apply(:repeats(50))
  network.apply(:delays(Span { shortest: 2, longest: 4 }))

  fates = List.filled_by(10_000, _ => network.fate(ack(:mill, :farm), edit rng))
  expect 2800 < fates.count(fate => fate is :lost) < 3200
  expect 3300 < fates.count(fate => fate is :twice(_, _)) < 3700
  delays = fates.filter_map(fate => if fate is :once(ticks) { ticks } else { none })
  expect delays.min() == 2 and delays.max() == 4
}

test "a cut loses packets both ways on one link, until it's mended" {
  var network = Network.new(), rng = random.new(1)
  network.apply(:cut(:mill, :farm))
  expect network.fate(ack(:mill, :farm), edit rng) == :lost
  expect network.fate(ack(:farm, :mill), edit rng) == :lost
  expect network.fate(ack(:mill, :bottler), edit rng) == :once(1)

  network.apply(:mend(:farm, :mill))
  expect network.fate(ack(:mill, :farm), edit rng) == :once(1)
  expect network.fate(ack(:farm, :mill), edit rng) == :once(1)
}

test "planned mishaps befall the packets that they name, one each and in order" {
  var network = Network.new(), rng = random.new(1)
  transfers = Traffic { kind: :transfer, from: :mill, to: :farm }
  for mishap in [Mishap.delay(7), :lose, :repeat] { network.apply(:plan(transfers, mishap, 1)) }
  expect network.fate(ack(:mill, :farm), edit rng) == :once(1)

  packet = Packet { from: :mill, to: :farm, payload: :message(0, :transfer(oil(:mill, :farm, 1))) }
  for expected in [Fate.once(7), :lost, :twice(1, 1), :once(1)] {
    expect network.fate(packet, edit rng) == expected
  }
}

test "a plan picks out just its kind of packet, going just its way" {
  id = SnapshotId { starter: :farm, number: 1 }
  boundary = Boundary { sent: 0, received: 0, transfers: 0 }
  payloads: List<(Kind, Payload)> = [
    (:transfer, :message(0, :transfer(oil(:mill, :farm, 1)))),
    (:marker, :message(0, :marker(id))),
    (
      :part,
      :message(0, :part(id, Frozen.of(Part {
        levels: [],
        books: Frozen.of(Books.new(0)),
        boundaries: [boundary, boundary],
      }))),
    ),
    (:ack, :ack(0)),
  ]

  planned = each(Kind.all)
  (kind, payload) = payloads[each(0..4)]
  var network = Network.new(), rng = random.new(1)
  network.apply(:plan(Traffic { kind: planned, from: :mill, to: :farm }, :lose, 1))
  for (from, to) in [(Site.farm, Site.mill), (:mill, :bottler), (:bottler, :farm)] {
    expect network.fate(Packet { from, to, payload }, edit rng) == :once(1)
  }

  fate = network.fate(Packet { from: :mill, to: :farm, payload }, edit rng)
  expect fate == if kind == planned { :lost } else { :once(1) }
}

test "a plan waits out a cut, and then takes the place of luck" {
  var network = Network.new(), rng = random.new(1)
  network.apply(:loss(100))
  network.apply(:delays(Span { shortest: 20, longest: 30 }))
  network.apply(:cut(:mill, :farm))
  network.apply(:plan(Traffic { kind: :ack, from: :mill, to: :farm }, :delay(7), 1))
  expect network.fate(ack(:mill, :farm), edit rng) == :lost

  network.apply(:mend(:mill, :farm))
  expect network.fate(ack(:mill, :farm), edit rng) == :once(7)
  for _ in 0..1000 { expect network.fate(ack(:mill, :farm), edit rng) == :lost }
}

test "mending one link leaves another cut" {
  var network = Network.new(), rng = random.new(1)
  for change in [Change.cut(:mill, :farm), :cut(:mill, :bottler), :mend(:mill, :farm)] {
    network.apply(change)
  }

  expect network.fate(ack(:mill, :bottler), edit rng) == :lost
  expect network.fate(ack(:bottler, :mill), edit rng) == :lost
}

test "each copy of a repeated packet takes its own time" {
  var network = Network.new(), rng = random.new(1)
  network.apply(:repeats(100))
  network.apply(:delays(Span { shortest: 2, longest: 3 }))
  fates = List.filled_by(1000, _ => network.fate(ack(:mill, :farm), edit rng))
  expect Set.of(fates) == Set.of([Fate.twice(2, 2), :twice(2, 3), :twice(3, 2), :twice(3, 3)])
}
