import ./helpers { oil }

fn ack(from: Site, to: Site) -> Packet { Packet { from, to, payload: :ack(0) } }

test "losses, repeats and delays come about as often as they're set to" {
  var network = Network.new(), rng = random.new(1)
  network.apply(:loss(30))
  network.apply(:repeats(50))
  network.apply(:delay(Span { shortest: 2, longest: 4 }))

  fates = List.filled_by(10_000, _ => network.fate(ack(:mill, :farm), edit rng))
  expect 2800 < fates.count(fate => fate is :lost) < 3200
  expect 3300 < fates.count(fate => fate is :twice(_, _)) < 3700
  delays = fates.filter_map(fate => if fate is :once(ticks) { ticks } else { none })
  expect delays.min() == 2 and delays.max() == 4
}

test "a cut loses packets both ways on one link, until it's mended" {
  var network = Network.new(), rng = random.new(1)
  network.apply(:cut(:mill, :farm))
  expect network.fate(ack(:mill, :farm), edit rng) == :lost
  expect network.fate(ack(:farm, :mill), edit rng) == :lost
  expect network.fate(ack(:mill, :bottler), edit rng) == :once(1)

  network.apply(:mend(:farm, :mill))
  expect network.fate(ack(:mill, :farm), edit rng) == :once(1)
  expect network.fate(ack(:farm, :mill), edit rng) == :once(1)
}

test "planned mishaps befall the packets that they name, one each and in order" {
  var network = Network.new(), rng = random.new(1)
  transfers = Traffic { kind: :transfer, from: :mill, to: :farm }
  for mishap in [Mishap.delay(7), :lose, :repeat] { network.apply(:plan(transfers, mishap)) }
  expect network.fate(ack(:mill, :farm), edit rng) == :once(1)

  packet = Packet { from: :mill, to: :farm, payload: :message(0, :transfer(oil(:mill, :farm, 1))) }
  for expected in [Fate.once(7), :lost, :twice(1, 1), :once(1)] {
    expect network.fate(packet, edit rng) == expected
  }
}
