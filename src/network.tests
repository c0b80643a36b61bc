// The audit checks that each loss has a cause. These check how often luck causes one.
import ./booking { booking_of }
import ./pace { Pace }
import ./scenario { Machine }
import ./units { Parcel, ResultId }

const route = Route { sender: MachineId(0), receiver: MachineId(1) }
const hello = Packet { from: route.sender, to: route.receiver, message: :leaving }
const parcel = Parcel { id: ResultId(0), size: 1, cost: 1 }
const piece = Chunk { booking: booking_of(parcel, route, 0, Pace.steady(1), 0), from: 0, to: 1 }

fn wire_with(
  network: Conditions,
  from_outages: [Outage] = [],
  to_outages: [Outage] = [],
) -> Network {
  machines = [
    Machine { name: "from", mb_per_second: 1, outages: from_outages },
    Machine { name: "to", mb_per_second: 1, outages: to_outages },
  ]

  Network(Scenario { machines, network }, random.new(1))
}

// Sends a message and some data in each of the seconds 0 to 5. Returns the seconds whose message
// was lost, and those whose data was.
fn losses(from_outages: [Outage], to_outages: [Outage]) -> (List<Time>, List<Time>) {
  var wire = wire_with(Conditions {}, from_outages, to_outages)
  var messages = List<Time>(), chunks = List<Time>()
  for now in 0..6 {
    if wire.post(now, hello) is none { messages.push(now) }
    if not wire.carry(now, piece) { chunks.push(now) }
  }

  (messages, chunks)
}

test "an outage stops what leaves a machine, and what would reach it" {
  outages = [Outage { from: 5, until: 6 }, Outage { from: 2, until: 4 }]
  expect losses(outages, []) == ([2, 3, 5], [2, 3, 5])
  expect losses([], outages) == ([1, 2, 4], [2, 3, 5])
}

test "messages vanish as often as the scenario says, and the rest take each delay equally" {
  var wire = wire_with(Conditions { loss_percent: 25, max_delay_seconds: 3 })
  for _ in 0..4000 { _ = wire.post(0, hello) }
  expect wire.deliver(0, 2)[1].packets == []
  for now in 1..=3 { expect 900 < wire.deliver(now, 2)[1].packets.size < 1100 }
  expect wire.deliver(4, 2)[1].packets == []
}

test "reminders vanish as often as other messages, and don't change those messages' luck" {
  network = Conditions { loss_percent: 25, max_delay_seconds: 3 }
  var wire = wire_with(network), quiet = wire_with(network), arrived = 0
  for _ in 0..4000 {
    if wire.post(0, Packet { ..hello, is_reminder: true }) is not none { arrived += 1 }
    expect wire.post(0, hello) == quiet.post(0, hello)
  }

  expect 2900 < arrived < 3100
}

test "0 percent is never, and 100 percent is always" {
  percent = each(0, 100)
  var wire = wire_with(Conditions { loss_percent: percent, stall_percent: percent })
  for now in 0..2000 {
    expect (wire.post(now, hello) is none) == (percent == 100)
    expect wire.carry(now, piece) == (percent == 0)
  }
}

test "stalls are as common and as long as the scenario says, and stop a whole route" {
  var wire = wire_with(Conditions { stall_percent: 10, max_stall_seconds: 5 }), stalled = 0
  for now in 0..12_000 {
    got_through = wire.carry(now, piece)
    expect wire.carry(now, piece) == got_through
    if not got_through { stalled += 1 }
  }

  // For every nine clear seconds there's a stall, which lasts three on average.
  expect 2750 < stalled < 3250
}
