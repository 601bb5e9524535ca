// Words for the events of a run, which --trace prints.
import ./books { Entry }
import ./cluster { Packet }
import ./link { Message }
import ./report { liters_text, route_text, snapshot_name }
import ./script { Script }
import ./simulation { Event }
import ./stock { Transfer }

pub fn event_text(script: Script, event: Event) -> Text {
  match event {
    :dispatched(transfer) => "{transfer.source.site.name} draws {transfer_text(script, transfer)}"
    :booked(entry) => "{entry.tank.site.name} {entry.kind.present} {entry_text(script, entry)}"
    :undone(entry) =>
      "{entry.tank.site.name} undoes {entry.kind.name} of {entry_text(script, entry)}"
    :recorded(site, id) => "{site.name} records its tanks for {snapshot_name(id)}"
    :saved(site, from, message) =>
      "{site.name} saves {message_text(script, message)} from {from.name}"
    :sent(packet, fate) => {
      outcome = match fate {
        :lost => "lost"
        :once(delay) => "takes {delay}"
        :twice(delay, second_delay) => "repeated, takes {delay} and {second_delay}"
      }

      "{packet.from.name} sends {payload_text(script, packet)} to {packet.to.name}: {outcome}"
    }
    :arrived(packet, arrival) => {
      outcome = match arrival {
        :in_order => ""
        :early => ": early, held"
        :repeated => ": nothing new"
      }

      "{packet.to.name} gets {payload_text(script, packet)} from {packet.from.name}{outcome}"
    }
    :missed(packet) =>
      "{packet.to.name} is down, and misses {payload_text(script, packet)} from {packet.from.name}"
    :crashed(site, none) => "{site.name} crashes"
    :crashed(site, some(point)) => "{site.name} crashes before {point.name}"
    :restarted(site) => "{site.name} restarts with what it saved"
  }
}

// Messages are shown numbered from 1, so that "ack 2" covers #1 and #2.
fn payload_text(script: Script, packet: Packet) -> Text {
  match packet.payload {
    :message(number, message) => "#{number + 1} {message_text(script, message)}"
    :ack(count) => "ack {count}"
  }
}

fn message_text(script: Script, message: Message) -> Text {
  match message {
    :transfer(transfer) => transfer_text(script, transfer)
    :marker(id) => "marker {snapshot_name(id)}"
    :part(id, _) => "part of {snapshot_name(id)}"
  }
}

fn transfer_text(script: Script, transfer: Transfer) -> Text {
  "{liters_text(transfer.liters)} ({route_text(script, transfer)})"
}

fn entry_text(script: Script, entry: Entry) -> Text {
  "{liters_text(entry.liters)} ({script.name_of(entry.tank)})"
}
