// The rules of a machine that has had no notice: auction its bandwidth, and store what arrives.
//
// It serves bids in order of computing time per megabyte. It grants as much of the pace as it has
// unreserved, if that beats the eviction, or says when to ask again. So a grant rises as others are
// due to finish, and may dip or pause where an earlier one rises.
import ./booking { Booking, Chunk, Route }
import ./calendar { Calendar }
import ./pace { Pace, carried }
import ./protocol { Bid, Message, Outbox, Packet, Refusal }
import ./shelf { Shelf }
import ./units { MachineId, Parcel, PositiveSeconds, Rate, ResultId, Time }

// A lost confirmation can cause a whole result to be sent twice, so it's repeated.
const confirmation_copies = 3

data Bidder { machine: MachineId, bid: Bid }

pub type Receiver {
  me: MachineId,
  max_delay: PositiveSeconds,
  pub readonly link: Calendar,
  bidders: List<Bidder> = [],
  pub readonly shelf: Shelf = Shelf.new(),
}

pub fn Receiver.new(me: MachineId, capacity: Rate, max_delay: PositiveSeconds) -> Receiver {
  Receiver { me, max_delay, link: Calendar(capacity) }
}

// Whether these packets tell the booking's sender that it's canceled.
pub spec fn cancels(packets: [Packet], booking: Booking) -> Bool {
  any packet in packets {
    packet.to == booking.route.sender
      and packet.message is :stalled(canceled, _) | :outbid(canceled, _)
      and canceled == booking
  }
}

// What a receiver may say, among the packets that it sends in one second. It grants only what it
// has booked, and never says that it holds more than it does.
pub spec fn Receiver.stands_behind(self, packet: Packet, sent: [Packet]) -> Bool {
  match packet.message {
    :grant(booking) => booking.route.sender == packet.to
      and booking.route.receiver == @me
      and (@link.bookings.has(booking) or cancels(sent, booking))
    :receipt(id, held) => held <= @shelf.held(id)
    :stalled(booking, held) | :outbid(booking, held) => held <= @shelf.held(booking.parcel.id)
    :refusal(_) => true
    :leaving | :bid(_) => false
  }
}

pub fn Receiver.hear_bid(edit self, machine: MachineId, bid: Bid) {
  @bidders.push(Bidder { machine, bid })
}

// Call this once a second, with all the data that arrived in it.
pub fn Receiver.take_chunks(edit self, now: Time, chunks: [Chunk], edit out: Outbox) {
  claim @shelf.total() - (old @shelf).total() <= @link.capacity
  claim grew_only_by(chunks, old @shelf, @shelf)
  claim every packet in out.packets {
    (old out.packets).has(packet)
      or (packet.message is not :grant(_) and @stands_behind(packet, []))
  }

  due = @link.chunks_at(now - 1)
  var dropped = List<Booking>()
  for chunk in chunks {
    invariant @shelf.total() + still_to_come(due, @shelf)
      <= (old @shelf).total() + still_to_come(due, old @shelf)
    invariant grew_only_by(chunks, old @shelf, @shelf)  // Only the inbox's data is stored.

    // So far it has sent only true receipts. This is slow for the prover to find by itself.
    invariant every packet in out.packets {
      (old out.packets).has(packet)
        or (packet.message is :receipt(id, held) and held <= @shelf.held(id))
    }

    spec before = @shelf
    if due.has(chunk) and @shelf.add(chunk.booking.parcel, chunk.from, chunk.to) {
      // This is why a chunk that's repeated can't take the total past the link's speed.
      proof storing_uses_up(due, chunk, before, @shelf)
      @acknowledge(chunk, edit out)
    } else {
      dropped.push(chunk.booking)
    }
  }

  // These come last, since another machine's chunk may have added to the same copy.
  for booking in dropped { @report_stall(booking, edit out) }
}

// No copy shrank, and each megabyte that was added came in one of these chunks.
pub spec fn grew_only_by(chunks: [Chunk], before: Shelf, after: Shelf) -> Bool {
  (every id: ResultId { before.held(id) <= after.held(id) }) and every id: ResultId, megabyte: Int {
    if before.held(id) <= megabyte < after.held(id) {
      any chunk in chunks {
        chunk.booking.parcel.id == id and chunk.from <= megabyte < chunk.to
      }
    }
  }
}

// How much of the data that's due could still be stored.
spec fn still_to_come(due: [Chunk], shelf: Shelf) -> Int { due.sum(each => unstored(each, shelf)) }

spec fn unstored(chunk: Chunk, shelf: Shelf) -> Int {
  if shelf.held(chunk.booking.parcel.id) <= chunk.from { chunk.to - chunk.from } else { 0 }
}

// A chunk that's stored no longer counts as still to come, so repeating it gains nothing.
proof fn storing_uses_up(due: [Chunk], chunk: Chunk, before: Shelf, after: Shelf) {
  require due.has(chunk), every each in due { each.from < each.to }
  require every id: ResultId { before.held(id) <= after.held(id) }
  require before.held(chunk.booking.parcel.id) == chunk.from < after.held(chunk.booking.parcel.id)
  claim still_to_come(due, after) + chunk.to - chunk.from <= still_to_come(due, before)
}

fn Receiver.acknowledge(self, chunk: Chunk, edit out: Outbox) {
  booking = chunk.booking
  copies = if chunk.to == booking.parcel.size { confirmation_copies } else { 1 }
  for _ in 0..copies {
    out.send(booking.route.sender, :receipt(booking.parcel.id, chunk.to))
  }
}

fn Receiver.report_stall(self, booking: Booking, edit out: Outbox) {
  claim cancels(out.packets, booking)

  out.send(booking.route.sender, :stalled(booking, @shelf.held(booking.parcel.id)))
}

// Call this once a second, after passing on all that arrived in it.
pub fn Receiver.step(edit self, now: Time, edit out: Outbox) {
  claim (old out.packets).is_prefix_of(out.packets)
  claim every packet in out.packets {
    (old out.packets).has(packet) or @stands_behind(packet, out.packets)
  }

  // A booking stays in the calendar until it's over, or its sender is told that it's canceled.
  claim every booking in old @link.bookings {
    @link.bookings.has(booking) or booking.until <= now or cancels(out.packets, booking)
  }

  // Use it or lose it. This also frees a booking whose grant was lost, or that its sender gave up.
  // No data is due during a pause, so there it takes a new bid to show that.
  asked_again = Set.of(@bidders.map(each => (each.machine, each.bid.parcel.id)))
  behind = @link.release(booking => {
    (booking.chunk_at(now - 1) is some(due) and @shelf.held(booking.parcel.id) < due.to)
      or (now < booking.until and asked_again.has((booking.route.sender, booking.parcel.id)))
  })

  for booking in behind {
    invariant every packet in out.packets {
      (old out.packets).has(packet)
        or (packet.message is :stalled(..) and @stands_behind(packet, []))
    }

    @report_stall(booking, edit out)
  }

  @link.release(booking => booking.until <= now)
  @auction(now + @max_delay, edit out)
}

fn Receiver.auction(edit self, start: Time, edit out: Outbox) {
  claim identical(@shelf, old @shelf)
  claim (old out.packets).is_prefix_of(out.packets)
  claim every packet in out.packets {
    (old out.packets).has(packet) or @stands_behind(packet, out.packets)
  }

  claim every booking in old @link.bookings {
    @link.bookings.has(booking) or cancels(out.packets, booking)
  }

  due = @bidders.filter(bidder => bidder.bid.start == start)
  @bidders.retain(bidder => bidder.bid.start > start)

  var contenders = List<Bidder>()
  for bidder in due {
    parcel = bidder.bid.parcel
    held = @shelf.held(parcel.id)
    if held == parcel.size {
      out.send(bidder.machine, :receipt(parcel.id, held))
    } else {
      contenders.push(bidder)
    }
  }

  contenders.sort_by(bidder => (-@density(bidder.bid.parcel), Int(bidder.machine)))
  for bidder in contenders { out.send(bidder.machine, @answer(bidder, edit out)) }
}

spec fn Receiver.unreserved(self, second: Time) -> Int {
  @link.capacity - @link.bookings.sum(each => each.reserved_in(second))
}

// What it has unreserved from the bid's start to `until`, second by second and up to what's asked.
spec fn Receiver.could_take(self, bid: Bid, until: Time) -> Int {
  decreases until - bid.start
  claim result == carried(bid.pace, @link.spare, bid.start, until)

  if until <= bid.start { return 0 }
  @could_take(bid, until - 1) + min(bid.pace.at(until - 1), @unreserved(until - 1))
}

spec fn Receiver.has_room_for(self, bid: Bid) -> Bool {
  @could_take(bid, bid.deadline) >= bid.parcel.size - @shelf.held(bid.parcel.id)
    and @unreserved(bid.start) > 0
    and every booking in @link.bookings { booking.parcel.id != bid.parcel.id }
}

fn Receiver.answer(edit self, bidder: Bidder, edit out: Outbox) -> Message {
  claim (old out.packets).is_prefix_of(out.packets)
  claim every packet in out.packets {
    (old out.packets).has(packet) or @stands_behind(packet, out.packets)
  }

  claim every booking in old @link.bookings {
    @link.bookings.has(booking) or cancels(out.packets, booking)
  }

  claim match result {
    :grant(booking) => @link.bookings.has(booking)
      and booking.route == Route { sender: bidder.machine, receiver: @me }
    else => result is :refusal(_)
  }

  // A bid is granted if the unreserved bandwidth could finish it in time, unless its result is on
  // its way already, or nothing is free in its first second. Nothing is canceled for such a bid.
  claim if old @has_room_for(bidder.bid) {
    result is :grant(booking) and @link.bookings == old @link.bookings + [booking]
  }

  // A grant is for the bid's result, within what was asked in every second, and ends in time.
  claim if result is :grant(booking) {
    booking.parcel == bidder.bid.parcel
      and booking.until <= bidder.bid.deadline
      and every second: Time { booking.reserved_in(second) <= bidder.bid.pace.at(second) }
  }

  bid = bidder.bid

  // Two leaving machines can hold the same result. One copy is enough.
  if @link.bookings.first_where(each => each.parcel.id == bid.parcel.id) is some(other) {
    until = other.until + @max_delay  // A bid for this start is answered by the receipt.
    return :refusal(Refusal { bid, spare: Pace.steady(0), until, obstacle: :same_result })
  }

  if @offer(bidder, @link.spare) is none { @make_room(bidder, edit out) }
  if @offer(bidder, @link.spare) is some(booking) and @link.book(booking) { return :grant(booking) }

  :refusal(@refusal(bidder))
}

// Cancels less valuable bookings, if that lets the bid finish. They must be worth less for each
// megabyte, unless they leave their own sender's foremost result no time. And they must be worth
// less in total, so that the trade pays even if they never resume.
fn Receiver.make_room(edit self, bidder: Bidder, edit out: Outbox) {
  claim (old out.packets).is_prefix_of(out.packets)
  claim every packet in out.packets {
    (old out.packets).has(packet) or @stands_behind(packet, out.packets)
  }

  claim every booking in old @link.bookings {
    @link.bookings.has(booking) or cancels(out.packets, booking)
  }

  bid = bidder.bid
  left = bid.parcel.size - @shelf.held(bid.parcel.id)
  cannot_wait =
    bid.is_foremost and bid.pace.end_of(@link.spare, left, bid.start, bid.deadline) is none
  weaker = @link.bookings.filter(each => {
    is_given_up = cannot_wait and each.route.sender == bidder.machine
    each.until > bid.start and (is_given_up or @density(each.parcel) < @density(bid.parcel))
  })

  quickest = @offer(bidder, Pace.steady(@link.capacity)) else return
  var losers = List<Booking>(), spare = copy @link.spare, cost = 0
  for each in weaker.sorted_by(each => @density(each.parcel)) {
    if spare.covers(quickest.pace) { break }
    if cost + each.parcel.cost >= bid.parcel.cost { continue }
    if not each.uses_any(bid.pace.minus(spare), bid.start) { continue }
    losers.push(each)
    spare = spare.plus(each.pace)
    cost += each.parcel.cost
  }

  // One that's paused until the winner has finished isn't in its way.
  winner = @offer(bidder, spare) else return
  shortfall = winner.pace.minus(@link.spare)
  losers.retain(each => each.uses_any(shortfall, bid.start))
  outbid = @link.release(each => losers.has(each))
  for at, each in outbid {
    invariant every done in outbid[..at] { cancels(out.packets, done) }

    out.send(each.route.sender, :outbid(each, @shelf.held(each.parcel.id)))
  }
}

// A transfer gets harder to beat as it nears its end.
fn Receiver.density(self, parcel: Parcel) -> F64 {
  parcel.density(parcel.size - @shelf.held(parcel.id))
}

// The best booking that `spare` allows, unless it would be too slow. A bid that wants to start when
// nothing is free gets none, since it may do better elsewhere than in a queue here.
fn Receiver.offer(self, bidder: Bidder, spare: Pace) -> Booking? {
  bid = bidder.bid
  if spare.at(bid.start) == 0 and bid.pace.at(bid.start) > 0 { return none }
  route = Route { sender: bidder.machine, receiver: @me }
  held = @shelf.held(bid.parcel.id)
  Booking.within(bid.parcel, route, held, bid.pace, spare, bid.start, bid.deadline)
}

// Tells the bidder to come back when more will be free.
fn Receiver.refusal(self, bidder: Bidder) -> Refusal {
  bid = bidder.bid
  spare = @link.spare.from(bid.start)
  rise = spare.steps.first_where(step => step.rate > spare.initial)
  is_own_doing = @link.bookings.all(each => {
    each.until <= bid.start or each.route.sender == bidder.machine
  })

  Refusal {
    bid,
    spare,
    until: rise?.from else bid.deadline,
    obstacle: if is_own_doing { :own_transfers } else { :rivals },
  }
}
