// The rules that a site follows. A Ledger is all that a site saves, and each method that changes
// one is a single save, which a crash can't tear.
import ./link { Link, Message }
import ./stock { Liters, Site, Transfer }

pub type Ledger {
  pub readonly site: Site,
  pub readonly opening: List<Liters>,  // what each tank held before any transfer
  pub readonly levels: List<Liters>,
  pub readonly links: [Link; 2],
}
  // The tanks hold the opening stock, plus what came in, less what went out.
  claim @levels.sum() == @opening.sum() + @links[0].gain() + @links[1].gain()

pub data NotEnoughOil { available: Liters }

pub fn Ledger.new(site: Site, opening: [Liters]) -> Ledger {
  Ledger { site, opening, levels: opening, links: [Link {}, Link {}] }
}

// Takes the oil out of its tank and logs the message that carries it.
pub fn Ledger.send(edit self, transfer: Transfer) {
  require transfer.source.site == @site and transfer.source.index < @levels.size

  // Only a lack of oil stops a transfer.
  claim fails == (transfer.liters > (old @levels)[transfer.source.index])
  claim if fails { identical(self, old self) }

  available = @levels[transfer.source.index]
  if transfer.liters > available { fail NotEnoughOil { available } }

  @levels[transfer.source.index] = available - transfer.liters
  @links[@site.slot_of(transfer.target.site)].sent.push(:transfer(transfer))
}

// Acts on the next message from a neighbor. The caller passes each one once, and in order.
pub fn Ledger.receive(edit self, from: Site, message: Message) {
  require from != @site

  match message {
    :transfer(transfer) => @levels[transfer.target.index] += transfer.liters
  }

  @links[@site.slot_of(from)].received.push(message)
}
