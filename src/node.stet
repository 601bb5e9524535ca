// A running site: its saved ledger, and the memory with which it turns an unreliable network into
// links that hand over each message once and in order.
//
// A node sends only what's in its ledger, and acknowledges only what it has saved there. So a crash
// can take the memory at any moment, and it costs no more than some resending.
import ./books { Entry }
import ./ledger { Ledger, is_on_route }
import ./link { Link, Message }
import ./snapshot { SnapshotId }
import ./stock { Slot, Tank, Transfer, neighbor }

// How many messages may await acknowledgment on a link. It keeps a long outage from ending in a
// flood, and limits how many messages the receiver has to hold.
const window = 64

pub type Payload =
  | message(number: Size, Message)
  | ack(count: Size)  // says that the first `count` messages are saved

// Whether a payload says only what's saved in this link.
pub spec fn is_saved_in(link: Link, payload: Payload) -> Bool {
  match payload {
    :message(number, message) => link.sent.get(number) == message
    :ack(count) => count <= link.received.size
  }
}

// What a node remembers of one link, and forgets in a crash.
pub data Session {
  held: Map<Size, Message> = Map(),  // by number, the messages that have come but aren't saved
  owes_ack: Bool = false,
  next_to_send: Size = 0,
  ticks_waited: Size = 0,  // since the last sign of progress
}

pub type Node { pub readonly ledger: Ledger, pub readonly sessions: [Session; 2] }

pub type Arrival =
  | in_order
  | early     // it overtook a message, and is held until that one has come
  | repeated  // it came before, and is ignored

pub fn Node.start(take saved: Ledger) -> Node {
  Node { ledger: saved, sessions: [Session {}, Session {}] }
}

// Starts again with nothing but the ledger.
pub fn Node.lose_memory(edit self) { @sessions = [Session {}, Session {}] }

pub spec fn Node.remembers_nothing(self) -> Bool {
  every slot: Slot {
    session = @sessions[slot]
    session.held.is_empty()
      and not session.owes_ack
      and session.next_to_send == 0
      and session.ticks_waited == 0
  }
}

pub fn Node.send(edit self, transfer: Transfer) { @ledger.send(transfer) }

pub fn Node.book(edit self, entry: Entry) { @ledger.book(entry) }

pub fn Node.undo(edit self, tank: Tank) -> Entry { @ledger.undo(tank) }

pub fn Node.start_snapshot(edit self) -> SnapshotId { @ledger.start_snapshot() }

// Takes a packet from the network. A message goes only as far as memory, until `save_next`.
pub fn Node.accept(edit self, slot: Slot, payload: Payload) -> Arrival {
  spec before = old self

  // The logs are left alone, and all that the node learns is what the packet says.
  claim @ledger.site == before.ledger.site and @ledger.opening == before.ledger.opening
  claim @ledger.journal == before.ledger.journal
  claim identical(@ledger.recordings, before.ledger.recordings)
  claim every side: Slot {
    link = @ledger.links[side]
    earlier = before.ledger.links[side]
    link.sent == earlier.sent
      and link.received == earlier.received
      and (link.acknowledged == earlier.acknowledged
        or side == slot and payload == :ack(link.acknowledged))
  }

  claim every side: Slot {
    every number, held in @sessions[side].held {
      before.sessions[side].held.get(number) == held
        or side == slot and payload == :message(number, held)
    }
  }

  match payload {
    :message(number, message) => @sessions[slot].hold(@ledger.links[slot], number, message)
    :ack(count) => {
      if count <= @ledger.links[slot].acknowledged { return :repeated }
      @ledger.acknowledge(slot, count)
      @sessions[slot].ticks_waited = 0
      :in_order
    }
  }
}

fn Session.hold(edit self, link: Link, number: Size, take message: Message) -> Arrival {
  // A repeat is answered too, since it may mean that the last acknowledgment was lost.
  @owes_ack = true
  if number < link.received.size or @held.has(number) { return :repeated }

  @held[number] = message
  if every earlier in link.received.size..number { @held.has(earlier) } {
    :in_order
  } else {
    :early
  }
}

// The message from this neighbor whose turn it is, if it has come.
pub fn Node.next_to_save(self, slot: Slot) -> read Message? {
  @sessions[slot].held.get(@ledger.links[slot].received.size)
}

// Acts on that message and saves the outcome. Does nothing if it hasn't come.
pub fn Node.save_next(edit self, slot: Slot) {
  proved require if @next_to_save(slot) is some(next) {
    is_on_route(next, neighbor(@ledger.site, slot), @ledger.site)
  }

  spec before = old self

  // The link gains just that message, and nothing that was sent is taken back.
  claim @ledger.links[slot].received
    == before.ledger.links[slot].received
      + if before.next_to_save(slot) is some(next) { [next] } else { [] }
  claim @ledger.links[1 - slot].received == before.ledger.links[1 - slot].received
  claim @ledger.follows(before.ledger) and @ledger.has_shipped_as(before.ledger)
  claim @ledger.keeps_recordings_of(before.ledger) and @ledger.journal == before.ledger.journal
  claim every side: Slot {
    every number, held in @sessions[side].held { before.sessions[side].held.get(number) == held }
  }

  message = @sessions[slot].held.swap_remove(@ledger.links[slot].received.size) else return
  @ledger.receive(slot, message)

  // This spares the prover a long search.
  prove every side: Slot {
    before.ledger.links[side].sent.is_prefix_of(@ledger.links[side].sent)
  }

  @sessions[slot].owes_ack = true
}

// Returns what to send this neighbor now, and should be called once a tick. After `patience` ticks
// with no progress, that includes the messages that haven't been acknowledged.
pub fn Node.transmit(edit self, slot: Slot, patience: Size) -> List<Payload> {
  claim every payload in result { is_saved_in(@ledger.links[slot], payload) }

  link = @ledger.links[slot]
  edit session = @sessions[slot]
  session.ticks_waited += 1
  if session.next_to_send <= link.acknowledged or session.ticks_waited >= patience {
    session.next_to_send = link.acknowledged
    session.ticks_waited = 0
  }

  var payloads = List<Payload>()
  end = min(link.sent.size, link.acknowledged + window)
  for number in session.next_to_send..end { payloads.push(:message(number, link.sent[number])) }
  session.next_to_send = end

  if session.owes_ack { payloads.push(:ack(link.received.size)) }
  session.owes_ack = false
  payloads
}
