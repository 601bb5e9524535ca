// What a site has saved of its exchange with one neighbor.
//
// A message's number is its position in the sender's log. The receiver takes messages strictly in
// that order, so its log is always the start of the sender's.
import ./stock { Transfer }

pub type Message = transfer(Transfer)

pub data Link { sent: List<Message> = [], received: List<Message> = [] }

pub spec fn oil_in(messages: [Message]) -> Int {
  messages.sum(message => match message {
    :transfer(transfer) => transfer.liters
  })
}

// How much more oil has come in over this link than has gone out.
pub spec fn Link.gain(self) -> Int { oil_in(@received) - oil_in(@sent) }
