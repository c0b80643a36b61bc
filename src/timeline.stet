// Words the simulation's events, for `run --timeline`.
import ./booking { Booking, Chunk }
import ./pace { Pace }
import ./protocol { Bid, Message, Packet }
import ./scenario { Scenario, Work }
import ./simulation { Event }
import ./units { MachineId, ResultId, Time }

pub type Timeline {
  setup: read Scenario,
  works: List<Work>,
  second: Time = 0,
  said: Set<Text> = Set(),
  told_at: Map<(MachineId, MachineId), Time> = Map(),  // when one's notice first reaches another
}

pub fn Timeline.new(setup: Scenario) -> Timeline { Timeline { setup, works: setup.works() } }

// Returns none for routine progress and for repeats within a second, which would bury the rest.
pub fn Timeline.line(edit self, now: Time, event: Event) -> Text? {
  if event is :posted(packet, arrives_at) and packet.message is :leaving {
    is_news = @note_notice(packet, arrives_at)
    if packet.is_reminder and not is_news { return none }
  }

  words = try @describe(event)
  if now != @second { @said.clear() }
  @second = now
  if @said.has(words) { return none }
  @said.add(words)
  "{"{now}s".pad_start(5)}  {words}\n"
}

// Returns false if an earlier notice gets there at least as soon.
fn Timeline.note_notice(edit self, packet: Packet, arrives_at: Time?) -> Bool {
  pair = (packet.from, packet.to)
  if @told_at.get(pair) is some(earlier) and earlier <= (arrives_at else earlier) { return false }
  if arrives_at is some(second) { @told_at[pair] = second }
  true
}

fn Timeline.describe(self, event: Event) -> Text? {
  match event {
    :notice(machine) => "{@setup.name_of(machine)} gets its notice"
    :eviction(machine) => "{@setup.name_of(machine)} is evicted"
    :turn(..) => none
    :finished(machine, id) if id.is_checkpoint() =>
      "{@setup.name_of(machine)} checkpoints {@title(id.work())}"
    :finished(machine, id) => "{@setup.name_of(machine)} finishes {@title(id)}"
    :posted(packet, arrives_at) =>
      @hop(packet.from, packet.to, try @say(packet.message), arrives_at is none)
    :carried(chunk, got_through) => {
      route = chunk.booking.route
      @hop(route.sender, route.receiver, try @send(chunk, got_through), not got_through)
    }
  }
}

fn Timeline.title(self, id: ResultId) -> Text {
  work = @works[Int(id.work())]
  "{@setup.name_of(work.home)}/{work.name}{if id.is_checkpoint() { " (checkpoint)" } else { "" }}"
}

fn Timeline.is_whole(self, id: ResultId, held: Int) -> Bool {
  work = @works[Int(id.work())]
  if id.is_checkpoint() { work.checkpoint?.size_mb == held } else { work.parcel.size == held }
}

fn Timeline.hop(self, from: MachineId, to: MachineId, words: Str, is_lost: Bool) -> Text {
  "{@setup.name_of(from)} > {@setup.name_of(to)}: {words}{if is_lost { " [lost]" } else { "" }}"
}

fn Timeline.say(self, message: Message) -> Text? {
  match message {
    :leaving => "says it's leaving"
    :bid(bid) => "bids for {wanted(bid)} for {@title(bid.parcel.id)}"
    :grant(booking) => "grants {reserved(booking)} for {@title(booking.parcel.id)}"
    :refusal(refusal) if refusal.obstacle is :same_result =>
      "refuses {@title(refusal.bid.parcel.id)}, on its way here already"
    :refusal(refusal) => "refuses {@title(refusal.bid.parcel.id)}, busy until {refusal.until}s"
    :receipt(id, held) => if @is_whole(id, held) { "confirms {@title(id)}" } else { none }
    :stalled(booking, held) => "cancels {@progress(booking, held)}, stalled"
    :outbid(booking, held) => "cancels {@progress(booking, held)}, outbid"
  }
}

// Lists the rate that it asks for at first, and each change to that.
fn wanted(bid: Bid) -> Text {
  stretches(bid.pace, bid.start, bid.deadline)
    .map(((rate, from, _)) => "{rate} MB/s from {from}s")
    .join(", ")
}

fn reserved(booking: Booking) -> Text {
  stretches(booking.pace, booking.start, booking.until)
    .map(((rate, from, until)) => "{rate} MB/s from {from}s to {until}s")
    .join(", ")
}

// Each rate that the pace has in `start..until`, with the seconds in which that begins and ends.
fn stretches(pace: Pace, start: Time, until: Time) -> List<(Size, Time, Time)> {
  starts = [start] + pace.steps.map(step => step.from).filter(second => start < second < until)
  List.filled_by(
    starts.size,
    at => (pace.at(starts[at]), starts[at], starts.get(at + 1) else until),
  )
}

fn Timeline.send(self, chunk: Chunk, got_through: Bool) -> Text? {
  verb = if chunk.from == 0 {
    "starts"
  } else if chunk.from == chunk.booking.offset {
    "resumes"
  } else if not got_through {
    "continues"
  } else {
    return none
  }

  "{verb} {@progress(chunk.booking, chunk.from)}"
}

fn Timeline.progress(self, booking: Booking, megabytes: Int) -> Text {
  "{@title(booking.parcel.id)} at {megabytes.with_commas()} of {booking.parcel.size.with_commas()} MB"
}
