import ./protocol { Message, Packet }
import ./units { Parcel }

const me = MachineId(0)
const fast = MachineId(1)
const slow = MachineId(2)
const cluster = Cluster { capacities: [100, 100, 10], max_delay: 1 }
const model = Parcel { id: ResultId(0), size: 1000, cost: 3600 }

fn sender_of_model(seconds_left: Int = 0) -> Sender {
  Sender(me, cluster, 120, [Cargo(model, seconds_left)], random.new(1))
}

fn booking_at(receiver: MachineId, rate: Int, start: Time, offset: Int = 0) -> Booking {
  Booking(model, Route { sender: me, receiver }, offset, rate, start)
}

fn bid_at(rate: Int, start: Time) -> Bid { Bid { parcel: model, rate, start, deadline: 120 } }

data Sent { packets: List<Packet> = [], chunks: List<Chunk> = [] }

fn says(to: MachineId, message: Message) -> Sent {
  Sent { packets: [Packet { from: me, to, message }] }
}

fn Sender.sent(edit self, now: Time, leaving: [MachineId] = []) -> Sent {
  var out = Outbox { from: me }
  chunks = @step(now, cluster, Set.of(leaving), edit out)
  Sent { packets: out.packets, chunks }
}

test "it bids, waits for its start, sends, and stops once the result is confirmed" {
  var sender = sender_of_model()
  expect sender.sent(0) == says(fast, :bid(bid_at(100, 2)))
  booking = booking_at(fast, 100, 2)
  sender.hear_grant(booking)
  expect sender.sent(1) == Sent {}
  expect sender.sent(2) == Sent { chunks: [Chunk { booking, from: 0, to: 100 }] }
  sender.hear_receipt(fast, model.id, 1000)
  expect sender.sent(3) == Sent {}
}

test "a grant that's too slow to beat the eviction is never started" {
  var sender = sender_of_model()
  _ = sender.sent(0)
  sender.hear_grant(booking_at(fast, 8, 2))
  expect sender.sent(2).chunks == []
}

test "after a refusal it asks someone else" {
  var sender = sender_of_model()
  _ = sender.sent(0)
  sender.hear_refusal(fast, Refusal { bid: bid_at(100, 2), spare: 0, until: 50 })
  expect sender.sent(2) == says(slow, :bid(bid_at(10, 4)))
}

test "it stops sending to a machine that's leaving, and asks someone else" {
  var sender = sender_of_model()
  _ = sender.sent(0)
  sender.hear_grant(booking_at(fast, 100, 2))
  expect sender.sent(2).chunks.size == 1
  expect sender.sent(3, leaving: [fast]) == says(slow, :bid(bid_at(10, 5)))
}

test "a task is finished before its output is offered" {
  var sender = sender_of_model(seconds_left: 2)
  expect sender.sent(0) == Sent {} and sender.unfinished_tasks() == [model.id]
  expect sender.sent(1) == Sent {} and sender.unfinished_tasks() == []
  expect sender.sent(2) == says(fast, :bid(bid_at(100, 4)))
}
