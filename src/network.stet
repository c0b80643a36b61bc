// The simulated network. Data takes one second to arrive, unless it's lost in a stall. A message
// takes up to `max_delay_seconds`, unless it vanishes. The sender isn't told either way.
import random { Rng }
import ./booking { Chunk, Route }
import ./node { Traffic }
import ./protocol { Packet }
import ./scenario { Conditions, Outage, Scenario }
import ./units { MachineId, Time }

data InFlight { packet: Packet, arrives_at: Time }

// A stretch of time in which a route is stalled, or is clear.
data Spell { is_stall: Bool, until: Time }

pub type Network {
  conditions: Conditions,
  outages: List<List<Outage>>,  // for each machine
  rng: Rng,
  spells: Map<Route, Spell> = Map(),
  packets: List<InFlight> = [],
  chunks: List<Chunk> = [],
}

pub fn Network.new(setup: Scenario, take rng: Rng) -> Network {
  Network { conditions: setup.network, outages: setup.machines.map(each => each.outages), rng }
}

fn Network.is_cut_off(self, machine: MachineId, second: Time) -> Bool {
  @outages[Int(machine)].any(outage => outage.from <= second < outage.until)
}

// Returns when the packet will arrive, or none if it vanishes.
pub fn Network.post(edit self, now: Time, packet: Packet) -> Time? {
  arrives_at = now + @rng.between(1, @conditions.max_delay_seconds)
  if @rng.below(100) < @conditions.loss_percent { return none }
  if @is_cut_off(packet.from, now) or @is_cut_off(packet.to, arrives_at) { return none }
  @packets.push(InFlight { packet, arrives_at })
  arrives_at
}

// Returns whether the chunk gets through.
pub fn Network.carry(edit self, now: Time, chunk: Chunk) -> Bool {
  route = chunk.booking.route
  if @is_cut_off(route.sender, now) or @is_cut_off(route.receiver, now) { return false }
  if @is_stalled(now, route) { return false }
  @chunks.push(chunk)
  true
}

// A route's luck is drawn once a second, however many transfers share it.
fn Network.is_stalled(edit self, now: Time, route: Route) -> Bool {
  if @spells.get(route) is some(spell) and now < spell.until { return spell.is_stall }
  is_stall = @rng.below(100) < @conditions.stall_percent
  seconds = if is_stall { @rng.between(1, @conditions.max_stall_seconds) } else { 1 }
  @spells[route] = Spell { is_stall, until: now + seconds }
  is_stall
}

// Takes out all that has arrived by now, and returns each machine's share.
pub fn Network.deliver(edit self, now: Time, machine_count: Size) -> List<Traffic> {
  var inboxes = List.filled(machine_count, Traffic {})
  for each in @packets {
    if each.arrives_at <= now { inboxes[Int(each.packet.to)].packets.push(each.packet) }
  }

  @packets.retain(each => each.arrives_at > now)
  for chunk in @chunks {
    inboxes[Int(chunk.booking.route.receiver)].chunks.push(chunk)
  }

  @chunks.clear()
  inboxes
}
