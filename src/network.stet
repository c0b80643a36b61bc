// The simulated network. Data takes one second to arrive, unless it's lost in a stall. A message
// takes up to `max_delay_seconds`, unless it vanishes. The sender isn't told either way.
import random { Rng }
import ./booking { Chunk, Route }
import ./node { Traffic }
import ./protocol { Packet }
import ./scenario { Conditions, Outage, Scenario }
import ./units { MachineId, Time }

data InFlight { packet: Packet, arrives_at: Time }

// A stretch of time in which a route is stalled, or is clear.
data Spell { is_stall: Bool, until: Time }

pub type Network {
  conditions: Conditions,
  outages: List<List<Outage>>,  // for each machine
  rng: Rng,
  // Each route's reminders have luck of their own, so that those about a result that's safe change
  // nothing else.
  reminder_seed: u64,
  reminder_rngs: Map<Route, Rng> = Map(),
  spells: Map<Route, Spell> = Map(),
  packets: List<InFlight> = [],
  chunks: List<Chunk> = [],
}

pub fn Network.new(setup: Scenario, take rng: Rng) -> Network {
  // The reminders' seed is drawn from a copy, so that it uses up none of the other traffic's luck.
  var seed_source = copy rng
  outages = setup.machines.map(each => each.outages)
  Network { conditions: setup.network, outages, rng, reminder_seed: seed_source.next() }
}

fn Network.is_cut_off(self, machine: MachineId, second: Time) -> Bool {
  @outages[Int(machine)].any(outage => outage.from <= second < outage.until)
}

spec fn is_up(outages: [List<Outage>], machine: MachineId, second: Int) -> Bool {
  0 <= Int(machine) < outages.size
    and every outage in outages[Int(machine)] { second < outage.from or outage.until <= second }
}

// Returns when the packet will arrive, or none if it vanishes.
pub fn Network.post(edit self, now: Time, packet: Packet) -> Time? {
  // It's on its way just if that's reported, and for the second that's reported.
  claim @packets
    == if result is some(arrives_at) {
      old @packets + [InFlight { packet, arrives_at }]
    } else {
      old @packets
    }

  claim if result is some(arrives_at) {
    now < arrives_at <= now + @conditions.max_delay_seconds
      and is_up(@outages, packet.from, now)
      and is_up(@outages, packet.to, arrives_at)
  }

  route = Route { sender: packet.from, receiver: packet.to }
  stream = Int(packet.from) * @outages.size + Int(packet.to)
  edit rng = if packet.is_reminder {
    @reminder_rngs.get_or_insert(route, random.stream(@reminder_seed, stream))
  } else {
    @rng
  }

  arrives_at = now + rng.between(1, @conditions.max_delay_seconds)
  if rng.below(100) < @conditions.loss_percent { return none }
  if @is_cut_off(packet.from, now) or @is_cut_off(packet.to, arrives_at) { return none }
  @packets.push(InFlight { packet, arrives_at })
  arrives_at
}

// Returns whether the chunk gets through.
pub fn Network.carry(edit self, now: Time, chunk: Chunk) -> Bool {
  claim @chunks == if result { old @chunks + [chunk] } else { old @chunks }
  claim if result {
    is_up(@outages, chunk.booking.route.sender, now)
      and is_up(@outages, chunk.booking.route.receiver, now)
  }

  route = chunk.booking.route
  if @is_cut_off(route.sender, now) or @is_cut_off(route.receiver, now) { return false }
  if @is_stalled(now, route) { return false }
  @chunks.push(chunk)
  true
}

// A route's luck is drawn once a second, however many transfers share it.
fn Network.is_stalled(edit self, now: Time, route: Route) -> Bool {
  if @spells.get(route) is some(spell) and now < spell.until { return spell.is_stall }
  is_stall = @rng.below(100) < @conditions.stall_percent
  seconds = if is_stall { @rng.between(1, @conditions.max_stall_seconds) } else { 1 }
  @spells[route] = Spell { is_stall, until: now + seconds }
  is_stall
}

spec fn packets_due(packets: [InFlight], machine: Int, now: Int) -> [Packet] {
  packets
    .filter(each => Int(each.packet.to) == machine and each.arrives_at <= now)
    .map(each => each.packet)
}

// Takes out all that has arrived by now, and returns each machine's share.
pub fn Network.deliver(edit self, now: Time, machine_count: Size) -> List<Traffic> {
  // Each machine gets all that's due to it, in order, and nothing else. Nothing arrives twice.
  claim result.size == machine_count
  claim every at, inbox in result {
    inbox.packets == packets_due(old @packets, at, now)
      and inbox.chunks == (old @chunks).filter(chunk => Int(chunk.booking.route.receiver) == at)
  }

  claim @packets == (old @packets).filter(each => each.arrives_at > now) and @chunks == []

  var inboxes = List.filled(machine_count, Traffic {})
  for each in @packets {
    if each.arrives_at <= now { inboxes[Int(each.packet.to)].packets.push(each.packet) }
  }

  @packets.retain(each => each.arrives_at > now)
  for chunk in @chunks {
    inboxes[Int(chunk.booking.route.receiver)].chunks.push(chunk)
  }

  @chunks.clear()
  inboxes
}
