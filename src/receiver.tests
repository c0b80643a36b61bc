import ./booking { booking_of, pace_of }
import ./protocol { Obstacle }
import ./units { Megabytes, ResultId, Seconds }

const me = MachineId(0)

// Each machine bids for the result that has its own number.
fn bidder(number: Int, size: Megabytes, cost: Seconds, rate: Rate, start: Time = 2) -> Bidder {
  parcel = Parcel { id: ResultId(number), size, cost }
  Bidder {
    machine: MachineId(number),
    bid: Bid { parcel, pace: Pace.steady(rate), start, deadline: 120 },
  }
}

fn Bidder.booking(self, rate: Rate, offset: Int = 0) -> Booking {
  booking_of(
    @bid.parcel,
    Route { sender: @machine, receiver: me },
    offset,
    Pace.steady(rate),
    @bid.start,
  )
}

fn Bidder.asking(self, rates: [Int]) -> Bidder {
  Bidder { ..self, bid: Bid { ..@bid, pace: pace_of(rates, @bid.start) } }
}

fn Bidder.booking_at(self, rates: [Int]) -> Booking {
  route = Route { sender: @machine, receiver: me }
  booking_of(@bid.parcel, route, 0, pace_of(rates, @bid.start), @bid.start)
}

// Runs one second, and returns what the receiver says in it.
fn Receiver.answers(edit self, now: Time, bidders: [Bidder], chunks: [Chunk]) -> List<Message> {
  var out = Outbox { from: me }
  @take_chunks(now, chunks, edit out)
  for each in bidders { @hear_bid(each.machine, each.bid) }
  @step(now, edit out)
  out.packets.map(packet => packet.message)
}

test "the most computing time for each megabyte wins, whoever asked first" {
  cheap = bidder(1, 1000, 60, 100)
  dear = bidder(2, 1000, 3600, 100)
  var receiver = Receiver(me, 100, 1)
  expect receiver.answers(0, [cheap], []) == []
  expect receiver.answers(1, [dear], []) == [
    :grant(dear.booking(100)),
    :refusal(Refusal { bid: cheap.bid, spare: pace_of([0, 100], 11), until: 12 }),
  ]
}

// The first leaves 10 MB/s for ten seconds, and then all 100 for 108.
test "what's left over is offered only to a bid that could finish with it" {
  first = bidder(1, 900, 3600, 90)
  too_large = bidder(2, 10_901, 600, 100)
  just_fits = bidder(3, 10_900, 60, 100)
  var receiver = Receiver(me, 100, 1)
  expect receiver.answers(1, [first, too_large, just_fits], []) == [
    :grant(first.booking(90)),
    :refusal(Refusal { bid: too_large.bid, spare: pace_of([10, 100], 11), until: 12 }),
    :grant(just_fits.booking_at(List.filled(10, 10) + [100])),
  ]
}

test "a grant rises in as many steps as there are rivals, up to what's asked" {
  rivals = [bidder(1, 30, 900, 30), bidder(2, 50, 900, 25), bidder(3, 70, 900, 20)]
  last = bidder(4, 1000, 60, 95)
  var receiver = Receiver(me, 100, 1)
  expect receiver.answers(1, rivals + [last], [])[3]
    == :grant(last.booking_at([25, 55, 80, 90, 95]))
}

test "a grant pauses while an earlier one has the whole link" {
  first = bidder(1, 260, 900, 100).asking([30, 30, 100])
  next = bidder(2, 300, 60, 100)
  booking = next.booking_at([70, 70, 0, 0, 100])
  var receiver = Receiver(me, 100, 1)
  expect receiver.answers(1, [first, next], [])
    == [:grant(first.booking_at([30, 30, 100])), :grant(booking)]

  // It isn't taken for stalled.
  for now in 3..=8 {
    _ = receiver.answers(now, [], receiver.link.chunks_at(now - 1))
  }

  expect receiver.shelf.held(ResultId(2)) == 300
}

test "a transfer that's paused until the bid has finished isn't outbid" {
  paused = bidder(1, 110, 1, 100).asking([10, 0, 0, 0, 0, 100])
  in_the_way = bidder(2, 390, 2, 100)
  dear = bidder(3, 200, 3600, 100, start: 3)
  var receiver = Receiver(me, 100, 1)
  _ = receiver.answers(1, [paused, in_the_way], [])
  expect receiver.answers(2, [dear], [])
    == [:outbid(in_the_way.booking_at([90, 100]), 0), :grant(dear.booking(100))]
}

test "a paused booking is freed when its sender bids for that result again" {
  first = bidder(1, 100, 60, 100).asking(List.filled(50, 0) + [100])
  again = bidder(1, 100, 60, 100, start: 4)
  var receiver = Receiver(me, 100, 1)
  [:grant(booking)] = receiver.answers(1, [first], []) else panic("the link is idle")
  expect receiver.answers(3, [again], []) == [:stalled(booking, 0), :grant(again.booking(100))]
}

test "a whole copy is confirmed, and a second bid for it gets the receipt again" {
  first = bidder(1, 50, 60, 50)
  chunk = Chunk { booking: first.booking(50), from: 0, to: 50 }
  var receiver = Receiver(me, 100, 1)
  _ = receiver.answers(1, [first], [])
  expect receiver.answers(3, [], [chunk]) == List.filled(3, Message.receipt(ResultId(1), 50))
  expect receiver.answers(4, [bidder(1, 50, 60, 50, start: 5)], []) == [:receipt(ResultId(1), 50)]
}

test "data that wasn't booked isn't stored" {
  var receiver = Receiver(me, 100, 1)
  _ = receiver.answers(
    3,
    [],
    [Chunk { booking: bidder(1, 50, 60, 50).booking(50), from: 0, to: 50 }],
  )
  expect receiver.shelf.held(ResultId(1)) == 0
}

test "data that comes faster than was booked isn't stored" {
  first = bidder(1, 300, 60, 100)
  booking = first.booking(100)
  var receiver = Receiver(me, 100, 1)
  _ = receiver.answers(1, [first], [])
  chunks = [(0, 300), (0, 100), (100, 200)].map(((from, to)) => Chunk { booking, from, to })
  _ = receiver.answers(3, [], chunks)
  expect receiver.shelf.held(ResultId(1)) == 100
}

test "a stalled booking is canceled, and the next one resumes where it stopped" {
  first = bidder(1, 300, 60, 100)
  booking = first.booking(100)
  var receiver = Receiver(me, 100, 1)
  _ = receiver.answers(1, [first], [])
  _ = receiver.answers(3, [], [Chunk { booking, from: 0, to: 100 }])
  expect receiver.answers(4, [], []) == [:stalled(booking, 100)]
  expect receiver.answers(5, [], [Chunk { booking, from: 200, to: 300 }])
    == [:stalled(booking, 100)]
  again = bidder(1, 300, 60, 100, start: 7)
  expect receiver.answers(6, [again], []) == [:grant(again.booking(100, offset: 100))]
}

test "two machines aren't both booked to send the same result" {
  first = bidder(1, 100, 60, 10)
  second = Bidder { ..first, machine: MachineId(2) }
  var receiver = Receiver(me, 100, 1)
  refusal = Refusal { bid: second.bid, spare: Pace.steady(0), until: 13, obstacle: :same_result }
  expect receiver.answers(1, [first, second], []) == [:grant(first.booking(10)), :refusal(refusal)]
}

// A booking of 1,000 MB that costs 600 has the whole link. Returns whether this bid displaces it.
fn outbids(size: Megabytes, cost: Seconds) -> Bool {
  holder = bidder(1, 1000, 600, 100)
  rival = bidder(2, size, cost, 100, start: 3)
  var receiver = Receiver(me, 100, 1)
  _ = receiver.answers(1, [holder], [])
  answers = receiver.answers(2, [rival], [])
  if answers is [:refusal(_)] { return false }
  expect answers == [:outbid(holder.booking(100), 0), :grant(rival.booking(100))]
  true
}

test outbids {
  1000, 601      => true
  1000, 600      => false  // a tie
  100, 599       => false  // denser, but worth less
  2000, 1000     => false  // worth more, but less dense
  20_000, 99_999 => false  // couldn't finish even with the whole link
}

test "a machine's foremost result displaces a denser one only if that's its own, and it can't wait" {
  (is_foremost, machine, size) = (each(true, false), MachineId(each(1, 2)), each(10_800, 10_801))
  dense = bidder(1, 1000, 600, 100)
  large = Bidder { machine, bid: Bid { ..bidder(2, size, 601, 100, start: 3).bid, is_foremost } }
  var receiver = Receiver(me, 100, 1)
  _ = receiver.answers(1, [dense], [])
  answers = receiver.answers(2, [large], [])
  if is_foremost and machine == dense.machine and size > 10_800 {
    expect answers == [:outbid(dense.booking(100), 0), :grant(large.booking(100))]
  } else {
    expect answers is [:refusal(_)]
  }
}

test "a refusal says whether only the bidder's own transfers are in the way" {
  first = bidder(1, 100, 3600, 100)
  next = Bidder { ..bidder(2, 100, 60, 100), machine: MachineId(each(1, 2)) }
  var receiver = Receiver(me, 100, 1)
  obstacle: Obstacle = if next.machine == first.machine { :own_transfers } else { :rivals }
  expect receiver.answers(1, [first, next], [])[1]
    == :refusal(Refusal { bid: next.bid, spare: pace_of([0, 100], 2), until: 3, obstacle })
}

test "a cancellation counts all the data that was stored in its second" {
  first = bidder(1, 300, 60, 100)
  stale = Bidder { ..first, machine: MachineId(2) }.booking(100)
  var receiver = Receiver(me, 100, 1)
  _ = receiver.answers(1, [first], [])
  chunks = [stale, first.booking(100)].map(booking => Chunk { booking, from: 0, to: 100 })
  expect receiver.answers(3, [], chunks).has(:stalled(stale, 100))
}
