// One machine. It's a receiver until its notice and a sender after it, and it learns about the
// others only from what arrives in its inbox.
import random { Rng }
import ./booking { Booking, Chunk }
import ./cargo { Cargo }
import ./ledger { Remains }
import ./peers { Cluster }
import ./protocol { Outbox, Packet }
import ./receiver { Receiver }
import ./scenario { Scenario, Work }
import ./sender { Sender }
import ./units { MachineId, ResultId, Time }

// What reaches a machine, or leaves it, in one second.
pub data Traffic { packets: List<Packet> = [], chunks: List<Chunk> = [] }

pub type Node {
  pub readonly me: MachineId,
  leaving: Set<MachineId> = Set(),  // the machines that it knows to be leaving
  receiver: Receiver,
  sender: Sender? = none,
  // the machines that have had one of its results from the start, and so may be counting on it
  partners: List<MachineId> = [],
}

// Its calendars have the link speed that the scenario gives it, and its eviction is the real one.
pub spec fn Node.is_true_to(self, setup: Scenario) -> Bool {
  machine = setup.machines.get(Int(@me)) else return false
  @receiver.link.capacity == machine.mb_per_second
    and if @sender is some(evacuating) {
      evacuating.link.capacity == machine.mb_per_second
        and machine.notice_at is some(notice_at)
        and evacuating.evicted_at == notice_at + setup.notice_seconds
    }
}

pub spec fn Node.has_grant(self, booking: Booking) -> Bool {
  @sender is some(evacuating) and evacuating.has_grant(booking)
}

pub fn Node.new(me: MachineId, cluster: Cluster) -> Node {
  claim result.me == me and result.sender is none
  claim cluster.capacities.get(Int(me)) == result.receiver.link.capacity
  claim every id: ResultId { result.receiver.shelf.held(id) == 0 }

  Node { me, receiver: Receiver(me, cluster.capacity(me), cluster.max_delay) }
}

// `works` are the machine's own results and tasks, and those that it has had a copy of from the
// start. Returns the packets that tell the others.
pub fn Node.give_notice(
  edit self,
  cluster: Cluster,
  now: Time,
  evicted_at: Time,
  works: [Work],
  take rng: Rng,
) -> List<Packet> {
  require @sender is none
  claim @sender?.evicted_at == evicted_at and identical(@leaving, old @leaving)
  claim @me == old @me and identical(@receiver, old @receiver)
  claim @sender?.link.capacity == cluster.capacities.get(Int(@me))

  claim every booking: Booking { not @has_grant(booking) }

  // It tells every other machine that it's leaving, and says nothing else.
  claim every packet in result { packet.from == @me and packet.message is :leaving }
  claim every at in 0..cluster.capacities.size {
    at == Int(@me) or any packet in result { Int(packet.to) == at }
  }

  // The results that it took in for others are now at risk too. It can't tell whether a checkpoint
  // that covered one is safe.
  load = works.map(work => cargo_of(work, @me))
    + works.filter_map(
      work => Cargo(try work.checkpoint_parcel(), try work.checkpoint?.write_seconds)
    )
    + @receiver.shelf.whole_copies().map(parcel => Cargo(parcel.covered_by(0), 0))
  @sender = Sender(@me, cluster, now, evicted_at, load, rng)
  @partners = Set.of(works.filter_map(work => other_holder(work, @me))).keys()
  var out = Outbox { from: @me }
  for at in 0..cluster.capacities.size {
    if MachineId(at) != @me { out.send(MachineId(at), :leaving) }
  }

  out.packets
}

// A result that's on two machines needn't be sent by either, until it hears that the other is
// leaving.
fn cargo_of(work: Work, me: MachineId) -> Cargo {
  holder = other_holder(work, me) else return Cargo(work.parcel, work.seconds_left)
  Cargo { parcel: work.parcel, stage: :confirmed(holder) }
}

fn other_holder(work: Work, me: MachineId) -> MachineId? {
  holder = try work.copy_on
  if holder == me { work.home } else { holder }
}

// Runs one second of the machine's life.
pub fn Node.step(edit self, now: Time, cluster: Cluster, inbox: Traffic) -> Traffic {
  // It remembers who is leaving, from the second in which it's told, and sends them no data
  // and no bids.
  claim every machine in old @leaving { @leaving.has(machine) }
  claim every packet in inbox.packets {
    if packet.message is :leaving | :bid(_) { @leaving.has(packet.from) }
  }

  claim every chunk in result.chunks { not @leaving.has(chunk.booking.route.receiver) }
  claim sender.has_no_bid_to(result.packets, @leaving)

  // It sends data only while it could finish before the eviction that its notice named.
  claim @sender?.evicted_at == (old @sender)?.evicted_at
  claim every chunk in result.chunks {
    @sender is some(evacuating) and sender.could_finish(chunk, now, evacuating.evicted_at)
  }

  // It sends only under a grant, and gets grants only from its inbox.
  claim every chunk in result.chunks { @has_grant(chunk.booking) }
  claim every booking: Booking {
    if @has_grant(booking) {
      (old self).has_grant(booking)
        or any packet in inbox.packets { packet.message == :grant(booking) }
    }
  }

  // Its link speed never changes, and it sends no more than that.
  claim @me == old @me and @receiver.link.capacity == old @receiver.link.capacity
  claim @sender?.link.capacity == (old @sender)?.link.capacity
  claim result.chunks.sum(chunk => chunk.to - chunk.from) <= (@sender?.link.capacity else 0)

  // Until its notice, it grants only what it has booked, and confirms only what it has stored. A
  // booking stays in its calendar until it's over, or its sender is told that it's canceled.
  claim if @sender is none {
    every packet in result.packets { @receiver.stands_behind(packet, result.packets) }
  }

  claim every booking in old @receiver.link.bookings {
    @receiver.link.bookings.has(booking)
      or booking.until <= now
      or receiver.cancels(result.packets, booking)
  }

  // It stores only the data in its inbox, and no more of that than its link carries in a second.
  claim receiver.grew_only_by(inbox.chunks, old @receiver.shelf, @receiver.shelf)
  claim @receiver.shelf.total() - (old @receiver.shelf).total() <= @receiver.link.capacity

  // After its notice, it stores, grants and confirms nothing.
  claim if @sender is not none {
    identical(@receiver, old @receiver)
      and every packet in result.packets { packet.message is :leaving | :bid(_) }
  }

  var out = Outbox { from: @me }
  for packet in inbox.packets {
    // Only a leaving machine bids.
    if packet.message is :leaving | :bid(_) { @leaving.add(packet.from) }
  }

  if edit @sender is some(evacuating) {
    for partner in @partners { out.remind(partner) }

    // These come from machines that haven't heard.
    for chunk in inbox.chunks { out.send(chunk.booking.route.sender, :leaving) }
    for packet in inbox.packets { hear_as_sender(edit evacuating, now, packet, edit out) }
    chunks = evacuating.step(now, cluster, @leaving, edit out)
    return Traffic { packets: out.packets, chunks }
  }

  @receiver.take_chunks(now, inbox.chunks, edit out)
  for packet in inbox.packets { hear_as_receiver(edit @receiver, packet) }
  @receiver.step(now, edit out)
  Traffic { packets: out.packets }
}

fn hear_as_sender(edit evacuating: Sender, now: Time, packet: Packet, edit out: Outbox) {
  claim every booking: Booking {
    if evacuating.has_grant(booking) {
      (old evacuating).has_grant(booking) or packet.message == :grant(booking)
    }
  }

  match packet.message {
    :leaving => {}
    :bid(_) => out.send(packet.from, :leaving)
    :grant(booking) => evacuating.hear_grant(booking)
    :refusal(refusal) => evacuating.hear_refusal(packet.from, refusal)
    :receipt(id, held) => evacuating.hear_receipt(now, packet.from, id, held)
    :stalled(booking, held) => evacuating.hear_stalled(booking, held)
    :outbid(booking, held) => evacuating.hear_outbid(booking, held)
  }
}

fn hear_as_receiver(edit staying: Receiver, packet: Packet) {
  match packet.message {
    :leaving => {}
    :bid(bid) => staying.hear_bid(packet.from, bid)
    :grant(_) | :refusal(_) | :receipt(..) | :stalled(..) | :outbid(..) =>
      panic("only a machine that has bid gets answers")
  }
}

pub fn Node.just_finished(self) -> ResultId? { try @sender?.just_finished }

pub fn Node.remains(self) -> Remains {
  claim identical(result.shelf, @receiver.shelf)

  unfinished_tasks = if @sender is some(evacuating) {
    Set.of(evacuating.unfinished_tasks())
  } else {
    Set()
  }

  Remains { shelf: @receiver.shelf, unfinished_tasks }
}
