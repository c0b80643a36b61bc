// The short messages that machines exchange. Any of them may vanish, or overtake another. One that
// arrives takes at most `max_delay` seconds, which every machine knows. So a bid is sent two delays
// before its start, and all the bids for one start are auctioned together, one delay before it.
import ./booking { Booking }
import ./pace { Pace }
import ./units { MachineId, Parcel, ResultId, Time }

pub type Message =
  | leaving  // the sender has had its notice, and takes no more data
  | bid(Bid)
  | grant(Booking)  // may be slower than the bid asked for in any second, but ends by its deadline
  | refusal(Refusal)
  | receipt(ResultId, held: Int)  // confirms the result, once `held` is its whole size
  | stalled(Booking, held: Int)   // the booking's data didn't come, so it has been canceled
  | outbid(Booking, held: Int)    // the booking has been canceled for something more valuable

// Asks for up to `pace`, from `start` on, to send a result by `deadline`. A result that
// `is_foremost` is worth more than all its bidder's other work, whose bookings it may displace.
pub data Bid { parcel: Parcel, pace: Pace, start: Time, deadline: Time, is_foremost: Bool = false }

// `spare` is what the survivor has unreserved, and it's worth asking again from `until` on.
pub data Refusal { bid: Bid, spare: Pace, until: Time, obstacle: Obstacle = :rivals }

pub type Obstacle =
  | rivals
  | own_transfers  // only the bidder's own are in the way
  | same_result    // it's on its way there already, which says nothing about the bandwidth

// A reminder repeats a notice, in case that was lost.
pub data Packet { from: MachineId, to: MachineId, message: Message, is_reminder: Bool = false }

// The messages that one machine sends in one second.
pub data Outbox { from: MachineId, packets: List<Packet> = [] }

pub fn Outbox.send(edit self, to: MachineId, message: Message) {
  @packets.push(Packet { from: @from, to, message })
}

pub fn Outbox.remind(edit self, to: MachineId) {
  @packets.push(Packet { from: @from, to, message: :leaving, is_reminder: true })
}
