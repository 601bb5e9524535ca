// What a site has saved of its exchange with one neighbor.
//
// A message's number is its position in the sender's log. The receiver takes messages strictly in
// that order, so its log is always the start of the sender's. Markers are numbered along with
// transfers, so their numbers say which side of a marker a transfer is on, whichever arrives first.
import ./snapshot { Boundary, Closing, Part, SnapshotId }
import ./stock { Tank, Transfer }

// A part can be large, so all the copies of its message share it.
pub type Message = transfer(Transfer) | marker(SnapshotId) | part(SnapshotId, Frozen<Part>)

pub type Link {
  pub readonly sent: List<Message> = [],
  pub readonly acknowledged: Size = 0,  // how many of those the neighbor has said that it saved
  pub readonly received: List<Message> = [],

  // The transfers and parts in `received`, so that finding them takes no search.
  pub readonly transfers: List<Transfer> = [],
  pub readonly parts: Map<SnapshotId, Part> = Map(),
}
  claim @transfers == transfers_in(@received)
  claim every id, part in @parts { @received.has(:part(id, part)) }
  claim every message in @received {
    if message is :part(id, _) { @parts.has(id) }
  }

pub fn Link.new() -> Link { Link {} }

pub fn Link.log_sent(edit self, take message: Message) { @sent.push(message) }

// Acknowledgments can overtake each other, so an older one changes nothing.
pub fn Link.acknowledge(edit self, count: Size) {
  require count <= @sent.size

  @acknowledged = max(@acknowledged, count)
}

pub fn Link.log_received(edit self, take message: Message) {
  match message {
    :transfer(transfer) => @transfers.push(transfer)
    :part(id, part) => @parts[id] = part
    :marker(_) => {}
  }

  @received.push(message)
}

pub spec fn oil_in(messages: [Message]) -> Int {
  messages.sum(message => if message is :transfer(transfer) { transfer.liters } else { 0 })
}

pub spec fn transfers_in(messages: [Message]) -> [Transfer] {
  claim result.sum(transfer => transfer.liters) == oil_in(messages)

  last = messages.last() else return []
  earlier = transfers_in(messages[..messages.size - 1])
  if last is :transfer(transfer) { earlier + [transfer] } else { earlier }
}

// How much more oil has come in over this link than has gone out.
pub spec fn Link.gain(self) -> Int { oil_in(@received) - oil_in(@sent) }

// The same, at the time of a recording.
pub spec fn Link.gain_at(self, boundary: Boundary) -> Int {
  oil_in(@received.first_items(boundary.received)) - oil_in(@sent.first_items(boundary.sent))
}

// The oil in these messages that names this tank as its target.
pub spec fn oil_to(tank: Tank, messages: [Message]) -> Int {
  messages.sum(message => if message is :transfer(transfer) and transfer.target == tank {
    transfer.liters
  } else {
    0
  })
}

// The oil that names it as its source.
pub spec fn oil_from(tank: Tank, messages: [Message]) -> Int {
  messages.sum(message => if message is :transfer(transfer) and transfer.source == tank {
    transfer.liters
  } else {
    0
  })
}

// One tank's share of `gain`.
pub spec fn Link.tank_gain(self, tank: Tank) -> Int {
  oil_to(tank, @received) - oil_from(tank, @sent)
}

pub spec fn Link.tank_gain_at(self, tank: Tank, boundary: Boundary) -> Int {
  oil_to(tank, @received.first_items(boundary.received))
    - oil_from(tank, @sent.first_items(boundary.sent))
}

// Whether a boundary says truly where this snapshot's markers are in the logs.
pub spec fn Link.bears_out(self, id: SnapshotId, boundary: Boundary) -> Bool {
  boundary.sent < @sent.size
    and @sent[boundary.sent] == :marker(id)
    and boundary.received <= @received.size
    and boundary.transfers == transfers_in(@received[..boundary.received]).size
    and if boundary.closing is some(closing) {
      boundary.received <= closing.marker < @received.size
        and @received[closing.marker] == :marker(id)
        and closing.transfers == transfers_in(@received[..closing.marker]).size
    } else {
      true
    }
}

// Logs this site's marker, and returns the boundary that it draws on the link.
pub fn Link.mark(edit self, id: SnapshotId) -> Boundary {
  boundary = Boundary { sent: @sent.size, received: @received.size, transfers: @transfers.size }
  @sent.push(:marker(id))
  boundary
}

// Logs the neighbor's marker, and returns the place where it closes the boundary.
pub fn Link.close(edit self, id: SnapshotId) -> Closing {
  closing = Closing { marker: @received.size, transfers: @transfers.size }
  @log_received(:marker(id))
  closing
}

// The transfers that came between a recording and the neighbor's marker.
pub spec fn Link.transfers_across(self, boundary: Boundary) -> [Transfer] {
  if boundary.closing is some(closing) and boundary.received <= closing.marker <= @received.size {
    transfers_in(@received[boundary.received..closing.marker])
  } else {
    []
  }
}

// Copies those out, with no search of the log.
pub fn Link.in_transit(self, id: SnapshotId, boundary: Boundary) -> List<Transfer> {
  proved require @bears_out(id, boundary)
  claim result == @transfers_across(boundary)

  closing = boundary.closing else panic("the neighbor's marker has come")
  proof transfers_join(@received[..boundary.received], @received[boundary.received..closing.marker])
  proof transfers_join(@received[..closing.marker], @received[closing.marker..])
  @transfers[boundary.transfers..closing.transfers]
}

proof fn transfers_join(earlier: [Message], later: [Message]) {
  claim transfers_in(earlier + later) == transfers_in(earlier) + transfers_in(later)
}
