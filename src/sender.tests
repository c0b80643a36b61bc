import ./booking { booking_of, pace_of }
import ./protocol { Message, Packet }
import ./units { Parcel }

const me = MachineId(0)
const fast = MachineId(1)
const slow = MachineId(2)
const cluster = Cluster { capacities: [100, 100, 10], max_delay: 1 }
const model = Parcel { id: ResultId(0), size: 1000, cost: 3600 }

fn sender_of_model(seconds_left: Int = 0) -> Sender {
  Sender(me, cluster, 0, 120, [Cargo(model, seconds_left)], random.new(1))
}

fn booking_at(receiver: MachineId, rate: Int, start: Time, offset: Int = 0) -> Booking {
  booking_of(model, Route { sender: me, receiver }, offset, Pace.steady(rate), start)
}

fn bid_at(rate: Int, start: Time, is_foremost: Bool = false) -> Bid {
  Bid { parcel: model, pace: Pace.steady(rate), start, deadline: 120, is_foremost }
}

// Nothing is free before `until`, and then all that it asked for.
fn busy(bid: Bid, until: Time) -> Refusal {
  Refusal { bid, spare: pace_of([0, bid.pace.at(until)], until - 1), until }
}

data Sent { packets: List<Packet> = [], chunks: List<Chunk> = [] }

fn says(to: MachineId, message: Message) -> Sent {
  Sent { packets: [Packet { from: me, to, message }] }
}

fn Sender.sent(edit self, now: Time, leaving: [MachineId] = [], among: Cluster = cluster) -> Sent {
  var out = Outbox { from: me }
  chunks = @step(now, among, Set.of(leaving), edit out)
  Sent { packets: out.packets, chunks }
}

test "it bids, waits for its start, sends, and stops once the result is confirmed" {
  var sender = sender_of_model()
  expect sender.sent(0) == says(fast, :bid(bid_at(100, 2)))
  booking = booking_at(fast, 100, 2)
  sender.hear_grant(booking)
  expect sender.sent(1) == Sent {}
  expect sender.sent(2) == Sent { chunks: [Chunk { booking, from: 0, to: 100 }] }
  sender.hear_receipt(3, fast, model.id, 1000)
  expect sender.sent(3) == Sent {}
}

test "a grant that's too slow to beat the eviction is never started" {
  var sender = sender_of_model()
  _ = sender.sent(0)
  sender.hear_grant(booking_at(fast, 8, 2))
  expect sender.sent(2).chunks == []
}

test "after a refusal it asks someone else" {
  var sender = sender_of_model()
  _ = sender.sent(0)
  sender.hear_refusal(fast, busy(bid_at(100, 2), until: 50))
  expect sender.sent(2) == says(slow, :bid(bid_at(10, 4)))
}

// The fast survivor would take 10 seconds, and the slow one 100.
test "it never prefers a survivor that has said that it's busy until too late" (seed: u64) {
  var sender = Sender(me, cluster, 0, 120, [Cargo(model, 0)], random.new(seed))
  _ = sender.sent(0)
  sender.hear_refusal(fast, busy(bid_at(100, 2), until: 111))
  expect sender.sent(10) == says(slow, :bid(bid_at(10, 12)))
}

// The first second's 20 MB/s wouldn't be enough by themselves.
test "after a refusal, it bids for a smaller result with all that the survivor said it has" {
  small = Parcel { ..model, size: 4000 }
  var sender = Sender(me, cluster, 0, 120, [Cargo(large, 0), Cargo(small, 0)], random.new(1))
  bid = Bid { ..bid_at(100, 2, is_foremost: true), parcel: large }
  expect sender.sent(0) == says(fast, :bid(bid))
  spare = pace_of([20, 100], 59)
  sender.hear_refusal(fast, Refusal { bid, spare, until: 60 })
  expect sender.sent(2) == says(fast, :bid(Bid { ..bid_at(20, 4), parcel: small, pace: spare }))
}

test "it asks a busy survivor again from time to time, and for the second that it comes free" {
  var sender = sender_of_model(), starts = List<Time>()
  for now in 0..=16 {
    for packet in sender.sent(now, leaving: [slow]).packets {
      :bid(bid) = packet.message else panic("a sender only bids")
      starts.push(bid.start)
      sender.hear_refusal(fast, busy(bid, until: 18))
    }
  }

  expect starts == [2, 7, 12, 18]
}

test "it stops sending to a machine that's leaving, and asks someone else" {
  var sender = sender_of_model()
  _ = sender.sent(0)
  sender.hear_grant(booking_at(fast, 100, 2))
  expect sender.sent(2).chunks.size == 1
  expect sender.sent(3, leaving: [fast]) == says(slow, :bid(bid_at(10, 5)))
}

test "a task is finished before its output is offered" {
  var sender = sender_of_model(seconds_left: 2)
  expect sender.sent(0) == Sent {} and sender.unfinished_tasks() == [model.id]
  expect sender.sent(1) == Sent {} and sender.unfinished_tasks() == []
  expect sender.sent(2) == says(fast, :bid(bid_at(100, 4)))
}

test "a bid that gets no answer is made again, and in the end to someone else" {
  var sender = sender_of_model()
  var asked = List<MachineId>()
  for now in 0..12 { asked += sender.sent(now).packets.map(packet => packet.to) }
  expect asked[..3] == [fast, fast, fast] and asked.has(slow)
}

test "after a stall it bids for just the rest" {
  var sender = sender_of_model()
  _ = sender.sent(0)
  sender.hear_grant(booking_at(fast, 100, 2))
  _ = sender.sent(2)
  sender.hear_stalled(booking_at(fast, 100, 2), 950)
  expect sender.sent(13) == says(fast, :bid(bid_at(50, 15)))

  // Late news of the old booking doesn't disturb the new one.
  booking = booking_at(fast, 50, 15, offset: 950)
  sender.hear_grant(booking)
  sender.hear_stalled(booking_at(fast, 100, 2), 950)
  expect sender.sent(15) == Sent { chunks: [Chunk { booking, from: 950, to: 1000 }] }
}

test "it gives up a transfer when the receipts stop" {
  var sender = sender_of_model()
  _ = sender.sent(0)
  sender.hear_grant(booking_at(fast, 100, 2))
  _ = sender.sent(2)
  sender.hear_receipt(4, fast, model.id, 100)
  expect sender.sent(8).chunks.size == 1
  expect sender.sent(9) == says(fast, :bid(bid_at(100, 11)))
}

test "it doesn't take a pause for silence" {
  var sender = sender_of_model()
  _ = sender.sent(0)
  pace = pace_of([100] + List.filled(20, 0) + [100], 2)
  sender.hear_grant(booking_of(model, Route { sender: me, receiver: fast }, 0, pace, 2))
  expect sender.sent(2).chunks.size == 1
  for now in 3..23 { expect sender.sent(now) == Sent {} }
  for now in 23..27 { expect sender.sent(now).chunks.size == 1 }
  expect sender.sent(27) == says(fast, :bid(bid_at(100, 29)))
}

// The survivor has 50 MB/s for ten seconds, then nothing until 60 s, and then all 100.
test "it bids for a transfer with a long pause only if it couldn't wait until after that" {
  size = each(6000, 6001)
  var sender = Sender(me, cluster, 0, 120, [Cargo(Parcel { ..model, size }, 0)], random.new(1))
  spare = pace_of(List.filled(10, 50) + List.filled(48, 0) + [100], 2)
  sender.hear_refusal(fast, Refusal { bid: bid_at(100, 1), spare, until: 60 })
  expect sender.sent(0).packets.size == if size == 6000 { 0 } else { 1 }
}

test "when stalls are frequent, it bids again for a transfer that's paused while its link is idle" {
  other = Parcel { ..model, id: ResultId(1), cost: 1 }
  var sender = Sender(me, cluster, 0, 120, [Cargo(model, 0), Cargo(other, 0)], random.new(1))
  route = Route { sender: me, receiver: fast }
  paused = booking_of(model, route, 0, pace_of([50] + List.filled(50, 0) + [100], 2), 2)
  stalling = booking_of(other, route, 0, pace_of([50, 100], 2), 2)
  sender.hold[model.id] = Cargo { parcel: model, stage: :granted(paused) }
  sender.hold[other.id] = Cargo { parcel: other, stage: :granted(stalling) }
  expect sender.sent(2).chunks.size == 2
  sender.stalls = each(2, 3)
  sender.hear_stalled(stalling, 0)
  expect sender.sent(4).bids().has((fast, model.id)) == (sender.stalls == 4)
}

test "a machine that was silent is trusted again once it answers" {
  var sender = sender_of_model()
  for now in 0..=6 { _ = sender.sent(now) }
  expect sender.peers.is_unreliable(fast)
  sender.hear_refusal(fast, busy(bid_at(100, 8), until: 9))
  expect sender.peers.prospects(cluster, [fast], [], 10)[0].letdowns == 0
}

// Only the fast survivor could take the large result, and the two don't fit together.
const large = Parcel { id: ResultId(1), size: 11_000, cost: 99_999 }

fn sender_with_large(other: Parcel) -> Sender {
  Sender(me, cluster, 0, 120, [Cargo(other, 0), Cargo(large, 0)], random.new(1))
}

fn Sent.bids(self) -> List<(MachineId, ResultId)> {
  @packets.filter_map(packet => {
    :bid(bid) = packet.message else return none
    (packet.to, bid.parcel.id)
  })
}

test "after three unanswered bids, and no sooner, it keeps none of its link for that survivor" {
  var sender = sender_with_large(Parcel { ..model, size: 1100 })
  for now in [0, 2, 4] { expect sender.sent(now).bids() == [(fast, large.id)] }
  expect sender.sent(6).bids()[0] == (slow, model.id)
}

test "it goes on asking a silent survivor while its link is full, for what will come free" {
  equals = Cluster { capacities: [100, 100, 100], max_delay: 1 }
  waiting = Parcel { ..large, size: 2000, cost: 1 }
  var sender = Sender(me, equals, 0, 120, [Cargo(model, 0), Cargo(waiting, 0)], random.new(1))
  sender.timetable = none
  for _ in 0..3 { sender.peers.note_unanswered(fast, 0) }
  later = Bid { parcel: waiting, pace: pace_of([0, 100], 11), start: 2, deadline: 120 }
  expect sender.sent(0, among: equals).packets
    == says(slow, :bid(bid_at(100, 2, is_foremost: true))).packets + says(fast, :bid(later)).packets

  sender.hear_grant(booking_at(slow, 100, 2))
  expect sender.sent(1, among: equals) == Sent {}
  expect sender.sent(2, among: equals).bids() == [(fast, waiting.id)]
}

test "a result that's offered to a silent survivor goes elsewhere as soon as it can" {
  var sender = sender_of_model()
  sender.timetable = none
  for _ in 0..3 { sender.peers.note_unanswered(fast, 0) }
  sender.hear_refusal(slow, busy(bid_at(10, 0), until: 4))
  expect sender.sent(1).bids() == [(fast, model.id)]
  expect sender.sent(2).bids() == [(slow, model.id)]
}

test "a grant for an earlier bid isn't taken as the answer to a later one" {
  var sender = sender_of_model()
  _ = sender.sent(0)
  expect sender.sent(2) == says(fast, :bid(bid_at(100, 4)))
  sender.hear_grant(booking_at(fast, 100, 2))
  expect sender.sent(3) == Sent {}
}

test "a partial copy on a machine that's leaving doesn't hide one elsewhere" {
  var sender = sender_of_model()
  sender.hear_receipt(0, fast, model.id, 900)
  _ = sender.sent(0, leaving: [fast])
  sender.hear_stalled(booking_at(slow, 10, 2), 500)

  // There's time for only the last 500 MB.
  expect sender.sent(60, leaving: [fast]) == says(slow, :bid(bid_at(10, 62)))
}

test "at any sign of a rival or a fault, it stops counting on the fastest survivor" {
  load = List.filled_by(3, at => Cargo(Parcel { ..model, id: ResultId(at) }, 0))
  var sender = Sender(me, cluster, 0, 120, load, random.new(1))
  expect sender.sent(0) == says(fast, :bid(bid_at(100, 2)))
  booking = booking_at(fast, 100, 2)
  sign = each("none", "rival", "refusal", "stall", "outbid", "silence")
  if sign != "silence" { sender.hear_grant(booking) }
  if sign == "refusal" { sender.hear_refusal(fast, busy(bid_at(100, 2), until: 50)) }

  if sign == "stall" { sender.hear_stalled(booking, 0) }
  if sign == "outbid" { sender.hear_outbid(booking, 0) }
  _ = sender.sent(2, leaving: if sign == "rival" { [slow][..] } else { [] })
  expect (sender.timetable is none) == (sign != "none")
}

test "when a slow grant leaves no time for the timetable, a smaller result goes instead" {
  tight = Parcel { id: ResultId(1), size: 10_800, cost: 3000 }
  small = Parcel { id: ResultId(2), size: 1000, cost: 1 }
  load = [model, tight, small].map(parcel => Cargo(parcel, 0))
  var sender = Sender(me, cluster, 0, 120, load, random.new(1))
  expect sender.sent(0) == says(fast, :bid(bid_at(100, 2, is_foremost: true)))
  sender.hear_grant(booking_at(fast, 50, 2))
  expect sender.sent(1).packets.map(packet => packet.message)
    == [:bid(Bid { ..bid_at(50, 3), parcel: small, pace: pace_of([50, 100], 21) })]
}

// The model is waiting at 2 s, when each of these has half of the link until 102 s.
fn sender_behind(size: Int, costs: [Int]) -> Sender {
  var load: List<Cargo> = [Cargo(Parcel { ..model, size }, 0)]
  for at, cost in costs {
    parcel = Parcel { id: ResultId(at + 1), size: 5000, cost }
    booking = booking_of(parcel, Route { sender: me, receiver: fast }, 0, Pace.steady(50), 2)
    load.push(Cargo { parcel, stage: :granted(booking) })
  }

  var sender = Sender(me, cluster, 0, 120, load, random.new(1))
  sender.timetable = none
  sender
}

test "the foremost result asks for the place of just those transfers that leave it no time" {
  (size, rate) = each((1800, 0), (1801, 50), (6700, 50), (6701, 100))
  var sender = sender_behind(size, [60, 90])
  sent = sender.sent(2)
  expect sent.chunks.size == 2
  rates = sent.packets.filter_map(each => {
    if each.message is :bid(bid) { bid.pace.at(4) } else { none }
  })

  expect rates == if rate == 0 { List<Size>() } else { [Size(rate)] }
}

test "a result is foremost only if it's worth more than all the rest together" {
  cost = each(1799, 1800)
  var sender = sender_behind(5000, [1800, cost])
  expect sender.sent(2).bids().size == if cost < 1800 { 1 } else { 0 }
}

test "a transfer goes on until the foremost result's grant falls due, and then waits" {
  var sender = sender_behind(5000, [60, 90])
  _ = sender.sent(2)
  parcel = Parcel { ..model, size: 5000 }
  sender.hear_grant(booking_of(parcel, Route { sender: me, receiver: fast }, 0, Pace.steady(50), 4))
  expect sender.sent(3).chunks.map(chunk => Int(chunk.booking.parcel.cost)) == [60, 90]
  expect sender.sent(4).chunks.map(chunk => Int(chunk.booking.parcel.cost)) == [90, 3600]
  expect sender.cargo(ResultId(1)).stage is :waiting
}

test "a foremost task is run, though cheaper transfers will have to make way for its output" {
  var sender = sender_behind(5000, [60, 90])
  sender.hold[model.id] = Cargo(Parcel { ..model, size: 5000 }, 1)
  expect sender.sent(2).bids() == [] and sender.just_finished == model.id
  expect sender.sent(3).bids() == [(fast, model.id)]
}

const snapshot = Parcel { id: model.id.checkpoint(), size: 200, cost: 3000 }

// It has both forms of one task, at these stages.
fn sender_of_both(output: cargo.Stage, checkpoint: cargo.Stage) -> Sender {
  load = [Cargo { parcel: model, stage: output }, Cargo { parcel: snapshot, stage: checkpoint }]
  var sender = Sender(me, cluster, 0, 120, load, random.new(1))
  sender.timetable = none
  sender
}

fn Sent.parcels(self) -> List<Parcel> {
  @packets.filter_map(packet => if packet.message is :bid(bid) { bid.parcel } else { none })
}

test "a checkpointed task is still finished, and its output is worth only what it adds" {
  var sender = sender_of_both(:running(1), :confirmed(slow))
  expect sender.sent(0) == Sent {}
  expect sender.sent(1).parcels() == [Parcel { ..model, cost: 600, covered: 3000 }]
}

test "an output is worth all of its cost again when its checkpoint's holder gets notice" {
  var sender = sender_of_both(:running(1), :confirmed(slow))
  _ = sender.sent(0)
  expect sender.sent(1, leaving: [slow]).parcels() == [model]
}

test "a written checkpoint is held back while the output is safe, and sent if that's lost" {
  var sender = sender_of_both(:confirmed(fast), :waiting)
  expect sender.sent(0) == Sent {}

  // It's too late to send the output to the slow survivor.
  expect sender.sent(50, leaving: [fast]).parcels() == [snapshot]
}

test "a finished task isn't checkpointed, even if its output can't get out" {
  var sender = sender_of_both(:waiting, :running(1))
  for now in 50..55 {
    expect sender.sent(now, leaving: [fast]) == Sent {} and sender.just_finished is none
  }
}
