// Checks the rules in NOTES.md on generated scenarios. The auditor sees only what crosses the
// network, and keeps its own books, so it shares no logic with the machines or the ledger.
import random
import ./booking { Booking, Chunk, Route }
import ./drafts { Draft, Drafts, Small, Weather, scenario_of }
import ./generate { Recipe }
import ./ledger { Entry, Fate }
import ./network_audit { NetworkAuditor }
import ./pace { Pace }
import ./protocol { Bid, Packet }
import ./report
import ./report_audit
import ./scenario { Conditions, FinishedResult, Machine, Outage, RunningTask, Scenario, Work }
import ./simulation { Event }
import ./units { MachineId, Parcel, ResultId, Time }

type Auditor {
  setup: Scenario,
  works: List<Work>,
  told_leaving: List<(MachineId, MachineId, Time)> = [],  // who was told, of whom, and when
  grants_heard: Map<Booking, Time> = Map(),
  cancellations_heard: List<(Booking, Time)> = [],
  promised: List<Booking> = [],  // granted, and not canceled since
  sent: Map<(MachineId, Time), Int> = Map(),
  tasks_offered: Set<ResultId> = Set(),
  tasks_finished: Set<ResultId> = Set(),
  stored: Map<(MachineId, ResultId), Set<Int>> = Map(),  // each megabyte, by its number
  confirmed: Set<(MachineId, ResultId)> = Set(),
}

// Lists what's at risk without the help of `Scenario.works`.
fn Auditor.new(setup: Scenario) -> Auditor {
  var works = List<Work>()
  for at, machine in setup.machines {
    if machine.notice_at is none { continue }
    items = machine.results.map(each => (each.name, each.size_mb, each.cost_seconds, 0))
      + machine.tasks.map(
        each => (each.name, each.size_mb, each.cost_seconds, Int(each.seconds_left))
      )
    for (name, size, cost, seconds_left) in items {
      parcel = Parcel { id: ResultId(works.size), size, cost }
      works.push(Work { parcel, name, home: MachineId(at), seconds_left })
    }
  }

  Auditor { setup, works }
}

fn Auditor.machine(self, id: MachineId) -> read Machine { @setup.machines[Int(id)] }

fn Auditor.eviction(self, id: MachineId) -> Time {
  Int(@machine(id).notice_at else 1000) + @setup.notice_seconds
}

fn Auditor.knows_leaving(self, who: MachineId, whom: MachineId, now: Time) -> Bool {
  @told_leaving.any(told => told.0 == who and told.1 == whom and told.2 <= now)
}

fn Auditor.held(self, holder: MachineId, id: ResultId) -> Int {
  @stored.get((holder, id))?.size else 0
}

fn Auditor.has_all(self, holder: MachineId, id: ResultId) -> Bool {
  @held(holder, id) == @works[Int(id)].parcel.size
}

fn rate_in(pace: Pace, second: Time) -> Int {
  pace.steps.last_where(step => step.from <= second)?.rate else pace.initial
}

fn reserved(booking: Booking, second: Time) -> Int { rate_in(booking.pace, second) }

fn Auditor.unreserved(self, machine: MachineId, second: Time) -> Int {
  promised = @promised.filter(each => {
    each.route.receiver == machine and each.start <= second < each.until
  })

  @machine(machine).mb_per_second - promised.sum(each => reserved(each, second))
}

// A survivor may refuse only a second copy, a bid in whose first second it has nothing free, or one
// that its unreserved bandwidth couldn't finish in time.
fn Auditor.check_refusal(self, now: Time, machine: MachineId, bid: Bid) {
  is_second_copy = @promised.any(each => {
    each.route.receiver == machine and each.parcel.id == bid.parcel.id and each.until > now
  })

  if is_second_copy or @unreserved(machine, bid.start) == 0 { return }
  var could_take = 0
  for second in bid.start..bid.deadline {
    could_take += min(rate_in(bid.pace, second), @unreserved(machine, second))
  }

  expect could_take < bid.parcel.size - @held(machine, bid.parcel.id)
}

fn Auditor.see(edit self, now: Time, event: Event) {
  match event {
    :posted(packet, arrives_at) => @see_packet(now, packet, arrives_at)
    :carried(chunk, _) => @see_chunk(now, chunk)
    :turn(machine, inbox) => @see_arrivals(now, machine, inbox.chunks)
    :finished(machine, id) => @see_finished(now, machine, id)
    :notice(_) | :eviction(_) => {}
  }
}

// Data is dropped from the second of the receiver's own notice, or if its booking was canceled.
fn Auditor.see_arrivals(edit self, now: Time, machine: MachineId, chunks: [Chunk]) {
  if @machine(machine).notice_at is some(notice_at) and notice_at <= now { return }
  kept = chunks.filter(chunk => @promised.has(chunk.booking))
  expect kept.sum(chunk => chunk.to - chunk.from) <= @machine(machine).mb_per_second
  for chunk in kept {
    edit megabytes = @stored.get_or_insert((machine, chunk.booking.parcel.id), Set())
    expect chunk.from == megabytes.size
    for number in chunk.from..chunk.to { megabytes.add(number) }
  }
}

// A machine has one processor, so its finished tasks have had their seconds one after another.
fn Auditor.see_finished(edit self, now: Time, machine: MachineId, id: ResultId) {
  expect @works[Int(id)].home == machine and not @tasks_finished.has(id)
  @tasks_finished.add(id)
  computed = @works.filter(work => work.home == machine and @tasks_finished.has(work.parcel.id))
  notice_at = @machine(machine).notice_at else panic("only a leaving machine's tasks are run")
  expect notice_at + computed.sum(work => Int(work.seconds_left)) <= now + 1
}

fn Auditor.see_packet(edit self, now: Time, packet: Packet, arrives_at: Time?) {
  expect now < @eviction(packet.from)
  if packet.message is :leaving | :bid(_) and arrives_at is some(second) {
    @told_leaving.push((packet.to, packet.from, second))
  }

  match packet.message {
    :leaving => {}
    :refusal(refusal) => @check_refusal(now, packet.from, refusal.bid)
    :bid(bid) => {
      expect not @knows_leaving(packet.from, packet.to, now)
      expect bid.deadline == @eviction(packet.from)
      expect bid.parcel == @works[Int(bid.parcel.id)].parcel
      @check_possession(now, packet.from, bid.parcel.id)
    }
    :grant(booking) => {
      expect booking.route == Route { sender: packet.to, receiver: packet.from }
      if arrives_at is some(second) { @grants_heard[booking] = second }
      @promised.push(booking)
      var megabytes = booking.offset
      for second in booking.start..booking.until {
        expect @unreserved(packet.from, second) >= 0
        megabytes += reserved(booking, second)
      }

      // It reserves just enough for the rest of the result.
      expect megabytes == booking.parcel.size
    }
    :stalled(booking, held) | :outbid(booking, held) => {
      expect held == @held(packet.from, booking.parcel.id)
      @promised.retain(other => other != booking)
      if arrives_at is some(second) { @cancellations_heard.push((booking, second)) }
    }
    :receipt(id, held) => {
      expect held == @held(packet.from, id)
      if @has_all(packet.from, id) { @confirmed.add((packet.from, id)) }
    }
  }
}

// A machine offers only what it has received whole, or has had the time to compute.
fn Auditor.check_possession(edit self, now: Time, machine: MachineId, id: ResultId) {
  if @works[Int(id)].home != machine {
    expect @confirmed.has((machine, id))
    return
  }

  expect @works[Int(id)].seconds_left == 0 or @tasks_finished.has(id)
  @tasks_offered.add(id)
  computed = @works.filter(work => work.home == machine and @tasks_offered.has(work.parcel.id))
  notice_at = @machine(machine).notice_at else panic("only a leaving machine bids")
  expect notice_at + computed.sum(work => Int(work.seconds_left)) <= now
}

fn Auditor.see_chunk(edit self, now: Time, chunk: Chunk) {
  booking = chunk.booking
  route = booking.route
  expect not @knows_leaving(route.sender, route.receiver, now)

  expect @grants_heard.get(booking) is some(heard_at) and heard_at <= booking.start <= now
  expect not @cancellations_heard.any(heard => heard.0 == booking and heard.1 <= now)
  var could_send = 0
  for second in now..min(booking.until, @eviction(route.sender)) {
    could_send += reserved(booking, second)
  }

  expect could_send >= @works[Int(booking.parcel.id)].parcel.size - chunk.from
  expect 0 < chunk.to - chunk.from <= reserved(booking, now)

  edit sent = @sent.get_or_insert((route.sender, now), 0)
  sent += chunk.to - chunk.from
  expect sent <= @setup.machines[Int(route.sender)].mb_per_second
}

// What the auditor's own books say became of this work.
fn Auditor.fate_of(self, work: Work) -> Fate {
  id = work.parcel.id
  everyone = List.filled_by(@setup.machines.size, at => MachineId(at))
  holders = everyone.filter(each => @has_all(each, id))
  if holders.first_where(each => @machine(each).notice_at is none) is some(survivor) {
    return :saved(survivor)
  }

  if holders.first() is some(holder) { return :recompute(:holder_evicted(holder)) }
  if work.seconds_left > 0 and not @tasks_finished.has(id) { return :unfinished(:never_arrived) }
  longest = everyone.map(each => @held(each, id)).max() else 0
  :recompute(if longest > 0 { :partial(longest) } else { :never_arrived })
}

fn Auditor.check_ledger(self, entries: [Entry]) {
  expect entries == @works.map(work => Entry { work, fate: @fate_of(work) })

  // Every whole copy was confirmed, and `see_packet` has checked that no other was.
  for (holder, id), _ in @stored { expect @confirmed.has((holder, id)) == @has_all(holder, id) }
}

fn audit(setup: Scenario, seed: u64) {
  var auditor = Auditor(setup), wire_auditor = NetworkAuditor(setup)
  entries = simulation.run(setup, seed, (now, event) => {
    wire_auditor.see(now, event)
    auditor.see(now, event)
  })

  wire_auditor.check_turns()
  auditor.check_ledger(entries)
  report_audit.check(report.write(setup, entries), setup, entries)
  expect simulation.run(setup, seed, (_, _) => {}) == entries
}

test "every rule holds, whatever the machines and the network" (
  leaver: Draft,
  survivor: Draft,
  others: Drafts,
  weather: Weather,
  seed: u64,
) {
  audit(scenario_of(leaver, survivor, others, weather), seed)
}

test "every rule holds when notices are short, with quiet times between them" (
  leaver: Draft,
  survivor: Draft,
  others: Drafts,
  weather: Weather,
  notice: Small,
  seed: u64,
) {
  setup = scenario_of(leaver, survivor, others, weather)
  audit(Scenario { ..setup, notice_seconds: notice - 1 }, seed)
}

// The link is full when the booking is displaced, and its sender may hear of that late or never.
test "every rule holds when data keeps coming for a booking that was outbid" (seed: u64) {
  cheap = FinishedResult { name: "cheap", size_mb: 300, cost_seconds: 60 }
  dear = RunningTask { name: "dear", size_mb: 200, cost_seconds: 3600, seconds_left: 8 }
  machines = [
    Machine { name: "a", mb_per_second: 10, notice_at: 0, results: [cheap] },
    Machine { name: "b", mb_per_second: 10, notice_at: 0, tasks: [dear] },
    Machine { name: "s", mb_per_second: 10 },
  ]

  network = Conditions { max_delay_seconds: 3, loss_percent: 10 }
  audit(Scenario { notice_seconds: 45, machines, network }, seed)
}

// The cancellation is sent a second after the grant, and may overtake it.
test "every rule holds when a booking is outbid before it starts" (seed: u64) {
  cheap = FinishedResult { name: "cheap", size_mb: 200, cost_seconds: 60 }
  dear = RunningTask { name: "dear", size_mb: 200, cost_seconds: 3600, seconds_left: 1 }
  machines = [
    Machine { name: "a", mb_per_second: 10, notice_at: 0, results: [cheap] },
    Machine { name: "b", mb_per_second: 10, notice_at: 0, tasks: [dear] },
    Machine { name: "s", mb_per_second: 10 },
  ]

  audit(
    Scenario { notice_seconds: 45, machines, network: Conditions { max_delay_seconds: 4 } },
    seed,
  )
}

// At 16 s, data from the first sender's canceled booking arrives just before the holder's.
test "every rule holds when two machines' data for one result arrives in the same second" {
  results = [FinishedResult { name: "x", size_mb: 4, cost_seconds: 0 }]
  machines = [
    Machine { name: "first", mb_per_second: 4, notice_at: 0, results },
    Machine { name: "s", mb_per_second: 1, outages: [Outage { from: 7, until: 10 }] },
    Machine {
      name: "holder",
      mb_per_second: 4,
      notice_at: 7,
      outages: [Outage { from: 3, until: 4 }],
    },
    Machine { name: "idle", mb_per_second: 1, notice_at: 0 },
  ]

  network = Conditions { loss_percent: 14, stall_percent: 2, max_stall_seconds: 4 }
  audit(Scenario { notice_seconds: 16, machines, network }, 10)
}

test "every rule holds at a real size, with notices that come one after another" {
  seed = u64(each(1..=3))
  recipe = Recipe { leaving: 5, staying: 2, spread: 150, loss: 15, stalls: 3, delay: 2, seed }
  audit(generate.from(recipe), seed)
}

// Their links differ and they ask for more than there is, so the survivors' bandwidth is in pieces.
test "every rule holds when machines of mixed speeds crowd the survivors" (seed: u64) {
  var rng = random.new(seed)
  var machines = List.filled_by(rng.between(1, 2), at => {
    Machine { name: "s{at}", mb_per_second: rng.between(8, 20) }
  })

  for number in 0..rng.between(2, 5) {
    results = List.filled_by(rng.between(1, 4), at => {
      size_mb = rng.between(1, 200)
      FinishedResult { name: "r{at}", size_mb, cost_seconds: rng.between(0, 999) }
    })

    mb_per_second = rng.between(2, 15)
    machines.push(Machine { name: "m{number}", mb_per_second, notice_at: rng.below(9), results })
  }

  network = Conditions { max_delay_seconds: rng.between(1, 3), loss_percent: 10 * rng.below(3) }
  audit(Scenario { notice_seconds: 40, machines, network }, seed)
}

// The fast survivors are down at first, so the machines turn to the slow ones, and then drop those
// transfers. A grant may be lost too.
test "every rule holds when survivors fall silent and come back" (seed: u64) {
  var rng = random.new(seed)
  var machines = List<Machine>()
  for at in 0..rng.between(1, 2) {
    from = rng.below(4)
    outages = [Outage { from, until: from + rng.between(2, 20) }]
    machines.push(Machine { name: "fast{at}", mb_per_second: 10, outages })
    machines.push(Machine { name: "slow{at}", mb_per_second: rng.between(2, 6) })
  }

  for number in 0..rng.between(1, 2) {
    var results = List.filled_by(rng.between(1, 4), at => {
      FinishedResult { name: "r{at}", size_mb: rng.between(1, 120), cost_seconds: rng.below(500) }
    })

    results.push(FinishedResult { name: "dear", size_mb: rng.between(150, 300), cost_seconds: 999 })
    machines.push(Machine { name: "m{number}", mb_per_second: 10, notice_at: 0, results })
  }

  network = Conditions { max_delay_seconds: rng.between(1, 2), loss_percent: 10 * rng.below(3) }
  audit(Scenario { notice_seconds: 40, machines, network }, seed)
}
