// The simulated network. Data takes one second to arrive, and a message up to `max_delay`.
import random { Rng }
import ./booking { Chunk }
import ./node { Traffic }
import ./protocol { Packet }
import ./scenario { Conditions }
import ./units { Time }

data InFlight { packet: Packet, arrives_at: Time }

pub type Network {
  conditions: Conditions,
  rng: Rng,
  packets: List<InFlight> = [],
  chunks: List<Chunk> = [],
}

pub fn Network.new(conditions: Conditions, take rng: Rng) -> Network { Network { conditions, rng } }

// Returns when the packet will arrive.
pub fn Network.post(edit self, now: Time, packet: Packet) -> Time {
  arrives_at = now + @rng.between(1, @conditions.max_delay_seconds)
  @packets.push(InFlight { packet, arrives_at })
  arrives_at
}

pub fn Network.carry(edit self, chunk: Chunk) { @chunks.push(chunk) }

// Takes out all that has arrived by now, and returns each machine's share.
pub fn Network.deliver(edit self, now: Time, machine_count: Size) -> List<Traffic> {
  var inboxes = List.filled(machine_count, Traffic {})
  for each in @packets {
    if each.arrives_at <= now { inboxes[Int(each.packet.to)].packets.push(each.packet) }
  }

  @packets.retain(each => each.arrives_at > now)
  for chunk in @chunks {
    inboxes[Int(chunk.booking.route.receiver)].chunks.push(chunk)
  }

  @chunks.clear()
  inboxes
}
