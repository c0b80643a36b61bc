// Checks the rules in NOTES.md on generated scenarios. The auditor sees only what crosses the
// network, and keeps its own books, so it shares no logic with the machines or the ledger.
import random
import ./booking { Booking, Chunk, Route }
import ./drafts { Draft, Drafts, Small, Weather, scenario_of, with_checkpoints, with_copies }
import ./generate { Recipe }
import ./ledger { Entry, Fate, Loss }
import ./network_audit { NetworkAuditor }
import ./pace { Pace }
import ./protocol { Bid, Packet }
import ./report
import ./report_audit
import ./scenario {
  Checkpoint, Conditions, FinishedResult, Machine, Outage, RunningTask, Scenario, Work,
}
import ./simulation { Event }
import ./units { MachineId, Parcel, ResultId, Time }

type Auditor {
  setup: Scenario,
  works: List<Work>,
  told_leaving: List<(MachineId, MachineId, Time)> = [],  // who was told, of whom, and when
  grants_heard: Map<Booking, Time> = Map(),
  cancellations_heard: List<(Booking, Time)> = [],
  promised: List<Booking> = [],  // granted, and not canceled since
  sent: Map<(MachineId, Time), Int> = Map(),
  offers: Set<(MachineId, ResultId)> = Set(),
  tasks_offered: Set<ResultId> = Set(),
  tasks_finished: Set<ResultId> = Set(),
  stored: Map<(MachineId, ResultId), Set<Int>> = Map(),  // each megabyte, by its number
  confirmed: Set<(MachineId, ResultId)> = Set(),
}

// Lists what's at risk without the help of `Scenario.works`.
fn Auditor.new(setup: Scenario) -> Auditor {
  var works = List<Work>()
  for at, machine in setup.machines {
    if machine.notice_at is none { continue }
    home = MachineId(at)
    for each in machine.results {
      parcel = Parcel { id: ResultId(works.size), size: each.size_mb, cost: each.cost_seconds }
      copy_on =
        setup.machines.find_where(other => other.name == each.copy_on).map(n => MachineId(n))
      works.push(Work { parcel, name: each.name, home, seconds_left: 0, copy_on })
    }

    for each in machine.tasks {
      parcel = Parcel { id: ResultId(works.size), size: each.size_mb, cost: each.cost_seconds }
      works.push(Work {
        parcel,
        name: each.name,
        home,
        seconds_left: each.seconds_left,
        checkpoint: each.checkpoint,
      })
    }
  }

  Auditor { setup, works }
}

// The id of a task's checkpoint, or of a checkpoint's task.
fn twin(id: ResultId) -> ResultId { ResultId(-1 - Int(id)) }

// What it takes to make a result, an output or a checkpoint, and what that gives.
data Product { parcel: Parcel, home: MachineId, seconds_left: Int }

fn Auditor.product(self, id: ResultId) -> Product {
  work = @works[max(Int(id), Int(twin(id)))]
  if Int(id) >= 0 {
    return Product { parcel: work.parcel, home: work.home, seconds_left: work.seconds_left }
  }

  checkpoint = work.checkpoint else panic("the task has no checkpoint")
  parcel = Parcel { id, size: checkpoint.size_mb, cost: work.parcel.cost - work.seconds_left }
  Product { parcel, home: work.home, seconds_left: checkpoint.write_seconds }
}

// The processor's time for those of these that are the machine's own.
fn Auditor.seconds_for(self, machine: MachineId, ids: Set<ResultId>) -> Int {
  ids.map(id => @product(id)).filter(each => each.home == machine).sum(each => each.seconds_left)
}

fn Auditor.machine(self, id: MachineId) -> read Machine { @setup.machines[Int(id)] }

fn Auditor.eviction(self, id: MachineId) -> Time {
  Int(@machine(id).notice_at else 1000) + @setup.notice_seconds
}

fn Auditor.knows_leaving(self, who: MachineId, whom: MachineId, now: Time) -> Bool {
  @told_leaving.any(told => told.0 == who and told.1 == whom and told.2 <= now)
}

fn Auditor.held(self, holder: MachineId, id: ResultId) -> Int {
  @stored.get((holder, id))?.size else 0
}

fn Auditor.has_all(self, holder: MachineId, id: ResultId) -> Bool {
  @held(holder, id) == @product(id).parcel.size
}

fn rate_in(pace: Pace, second: Time) -> Int {
  pace.steps.last_where(step => step.from <= second)?.rate else pace.initial
}

fn reserved(booking: Booking, second: Time) -> Int { rate_in(booking.pace, second) }

fn Auditor.unreserved(self, machine: MachineId, second: Time) -> Int {
  promised = @promised.filter(each => {
    each.route.receiver == machine and each.start <= second < each.until
  })

  @machine(machine).mb_per_second - promised.sum(each => reserved(each, second))
}

// A survivor may refuse only a second copy, a bid in whose first second it has nothing free, or one
// that its unreserved bandwidth couldn't finish in time.
fn Auditor.check_refusal(self, now: Time, machine: MachineId, bid: Bid) {
  is_second_copy = @promised.any(each => {
    each.route.receiver == machine and each.parcel.id == bid.parcel.id and each.until > now
  })

  if is_second_copy or @unreserved(machine, bid.start) == 0 { return }
  var could_take = 0
  for second in bid.start..bid.deadline {
    could_take += min(rate_in(bid.pace, second), @unreserved(machine, second))
  }

  expect could_take < bid.parcel.size - @held(machine, bid.parcel.id)
}

fn Auditor.see(edit self, now: Time, event: Event) {
  match event {
    :posted(packet, arrives_at) => @see_packet(now, packet, arrives_at)
    :carried(chunk, _) => @see_chunk(now, chunk)
    :turn(machine, inbox) => @see_arrivals(now, machine, inbox.chunks)
    :finished(machine, id) => @see_finished(now, machine, id)
    :notice(_) | :eviction(_) => {}
  }
}

// Data is dropped from the second of the receiver's own notice, or if its booking was canceled.
fn Auditor.see_arrivals(edit self, now: Time, machine: MachineId, chunks: [Chunk]) {
  if @machine(machine).notice_at is some(notice_at) and notice_at <= now { return }
  kept = chunks.filter(chunk => @promised.has(chunk.booking))
  expect kept.sum(chunk => chunk.to - chunk.from) <= @machine(machine).mb_per_second
  for chunk in kept {
    edit megabytes = @stored.get_or_insert((machine, chunk.booking.parcel.id), Set())
    expect chunk.from == megabytes.size
    for number in chunk.from..chunk.to { megabytes.add(number) }
  }
}

// A machine has one processor, so its finished tasks and checkpoints have had their seconds one
// after another. A checkpoint keeps something, and is never of a finished task.
fn Auditor.see_finished(edit self, now: Time, machine: MachineId, id: ResultId) {
  expect @product(id).home == machine and not @tasks_finished.has(id)
  @tasks_finished.add(id)
  if Int(id) < 0 {
    expect @product(id).parcel.cost > 0 and not @tasks_finished.has(twin(id))
  }

  notice_at = @machine(machine).notice_at else panic("only a leaving machine's tasks are run")
  expect notice_at + @seconds_for(machine, @tasks_finished) <= now + 1
}

fn Auditor.see_packet(edit self, now: Time, packet: Packet, arrives_at: Time?) {
  expect now < @eviction(packet.from)
  if packet.message is :leaving | :bid(_) and arrives_at is some(second) {
    @told_leaving.push((packet.to, packet.from, second))
  }

  match packet.message {
    :leaving => {}
    :refusal(refusal) => @check_refusal(now, packet.from, refusal.bid)
    :bid(bid) => {
      expect not @knows_leaving(packet.from, packet.to, now)
      expect bid.deadline == @eviction(packet.from)
      @check_worth(packet.from, bid.parcel)
      @check_possession(now, packet.from, bid.parcel.id)
    }
    :grant(booking) => {
      expect booking.route == Route { sender: packet.to, receiver: packet.from }
      if arrives_at is some(second) { @grants_heard[booking] = second }
      @promised.push(booking)
      var megabytes = booking.offset
      for second in booking.start..booking.until {
        expect @unreserved(packet.from, second) >= 0
        megabytes += reserved(booking, second)
      }

      // It reserves just enough for the rest of the result.
      expect megabytes == booking.parcel.size
    }
    :stalled(booking, held) | :outbid(booking, held) => {
      expect held == @held(packet.from, booking.parcel.id)
      @promised.retain(other => other != booking)
      if arrives_at is some(second) { @cancellations_heard.push((booking, second)) }
    }
    :receipt(id, held) => {
      expect held == @held(packet.from, id)
      if @has_all(packet.from, id) { @confirmed.add((packet.from, id)) }
    }
  }
}

// A bid is at the full worth, except for an output whose checkpoint the same machine has offered.
fn Auditor.check_worth(edit self, machine: MachineId, parcel: Parcel) {
  whole = @product(parcel.id).parcel
  @offers.add((machine, parcel.id))
  if parcel == whole { return }
  expect Int(parcel.id) >= 0 and @offers.has((machine, twin(parcel.id)))
  expect parcel == Parcel {
    ..whole,
    cost: @product(parcel.id).seconds_left,
    covered: @product(twin(parcel.id)).parcel.cost,
  }
}

// A machine offers only what it has received whole, or has had the time to compute. Of two that had
// a result from the start, one offers it only once it has been told that the other is leaving.
fn Auditor.check_possession(edit self, now: Time, machine: MachineId, id: ResultId) {
  if Int(id) >= 0 and @works[Int(id)].copy_on is some(holder) {
    home = @product(id).home
    expect @machine(holder).notice_at is not none
    if machine == home { expect @knows_leaving(home, holder, now) }
    if machine == holder {
      expect @knows_leaving(holder, home, now)
      return
    }
  }

  if @product(id).home != machine {
    expect @confirmed.has((machine, id))
    return
  }

  expect @product(id).seconds_left == 0 or @tasks_finished.has(id)
  @tasks_offered.add(id)
  notice_at = @machine(machine).notice_at else panic("only a leaving machine bids")
  expect notice_at + @seconds_for(machine, @tasks_offered) <= now
}

fn Auditor.see_chunk(edit self, now: Time, chunk: Chunk) {
  booking = chunk.booking
  route = booking.route
  expect not @knows_leaving(route.sender, route.receiver, now)

  expect @grants_heard.get(booking) is some(heard_at) and heard_at <= booking.start <= now
  expect not @cancellations_heard.any(heard => heard.0 == booking and heard.1 <= now)
  var could_send = 0
  for second in now..min(booking.until, @eviction(route.sender)) {
    could_send += reserved(booking, second)
  }

  expect could_send >= @product(booking.parcel.id).parcel.size - chunk.from
  expect 0 < chunk.to - chunk.from <= reserved(booking, now)

  edit sent = @sent.get_or_insert((route.sender, now), 0)
  sent += chunk.to - chunk.from
  expect sent <= @setup.machines[Int(route.sender)].mb_per_second
}

fn Auditor.everyone(self) -> List<MachineId> {
  List.filled_by(@setup.machines.size, at => MachineId(at))
}

fn Auditor.survivor_with(self, id: ResultId) -> MachineId? {
  @everyone().first_where(each => @machine(each).notice_at is none and @has_all(each, id))
}

fn Auditor.loss_of(self, id: ResultId) -> Loss {
  if @everyone().first_where(each => @has_all(each, id)) is some(holder) {
    return :holder_evicted(holder)
  }

  longest = @everyone().map(each => @held(each, id)).max() else 0
  if longest > 0 { :partial(longest) } else { :never_arrived }
}

// What the auditor's own books say became of this work.
fn Auditor.fate_of(self, work: Work) -> Fate {
  id = work.parcel.id
  if work.copy_on is some(holder) and @machine(holder).notice_at is none { return :saved(holder) }
  if @survivor_with(id) is some(survivor) { return :saved(survivor) }
  if work.copy_on is some(holder) { return :recompute(:holder_evicted(holder)) }
  is_written = @tasks_finished.has(twin(id))
  if is_written and @survivor_with(twin(id)) is some(survivor) { return :resume(survivor) }
  if work.seconds_left == 0 or @tasks_finished.has(id) { return :recompute(@loss_of(id)) }
  :unfinished(if is_written { @loss_of(twin(id)) } else { :never_arrived })
}

fn Auditor.check_ledger(self, entries: [Entry]) {
  expect entries == @works.map(work => Entry { work, fate: @fate_of(work) })

  // Every whole copy was confirmed, and `see_packet` has checked that no other was.
  for (holder, id), _ in @stored { expect @confirmed.has((holder, id)) == @has_all(holder, id) }
}

fn audit(setup: Scenario, seed: u64) {
  var auditor = Auditor(setup), wire_auditor = NetworkAuditor(setup)
  entries = simulation.run(setup, seed, (now, event) => {
    wire_auditor.see(now, event)
    auditor.see(now, event)
  })

  wire_auditor.check_turns()
  auditor.check_ledger(entries)
  report_audit.check(report.write(setup, entries), setup, entries)
  expect simulation.run(setup, seed, (_, _) => {}) == entries
}

test "every rule holds, whatever the machines and the network" (
  leaver: Draft,
  survivor: Draft,
  others: Drafts,
  weather: Weather,
  seed: u64,
) {
  audit(scenario_of(leaver, survivor, others, weather), seed)
}

test "every rule holds when notices are short, with quiet times between them" (
  leaver: Draft,
  survivor: Draft,
  others: Drafts,
  weather: Weather,
  notice: Small,
  seed: u64,
) {
  setup = scenario_of(leaver, survivor, others, weather)
  audit(Scenario { ..setup, notice_seconds: notice - 1 }, seed)
}

test "every rule holds when tasks have checkpoints" (
  leaver: Draft,
  survivor: Draft,
  others: Drafts,
  weather: Weather,
  seed: u64,
) {
  audit(with_checkpoints(scenario_of(leaver, survivor, others, weather), seed), seed)
}

test "every rule holds when results have copies, on machines that stay or leave" (
  leaver: Draft,
  survivor: Draft,
  others: Drafts,
  weather: Weather,
  seed: u64,
) {
  setup = with_copies(scenario_of(leaver, survivor, others, weather), seed)
  audit(each(setup, with_checkpoints(setup, seed)), seed)
}

test "every rule holds at a real size, with copies on machines that leave one after another" {
  seed = u64(each(1..=3))
  recipe = Recipe { leaving: 5, staying: 2, spread: 150, loss: 15, stalls: 3, delay: 2, seed }
  audit(with_copies(generate.from(recipe), seed), seed)
}

test "every rule holds when a checkpoint takes longer to write than the time that it keeps" {
  checkpoint = Checkpoint { size_mb: 10, write_seconds: 9 }
  tasks = [RunningTask { name: "x", size_mb: 1, cost_seconds: 501, seconds_left: 500, checkpoint }]
  machines = [
    Machine { name: "a", mb_per_second: 10, notice_at: 0, tasks },
    Machine { name: "s", mb_per_second: 10 },
  ]
  audit(Scenario { machines }, 1)
}

// The survivor is down at first, so both forms of a task go to machines that get notice later.
test "every rule holds when checkpoints and outputs are passed on" (seed: u64) {
  var rng = random.new(seed)
  outages = [Outage { from: 0, until: rng.between(10, 50) }]
  var machines: List<Machine> = [Machine { name: "s", mb_per_second: 20, outages }]
  for number in 0..rng.between(2, 4) {
    tasks = List.filled_by(rng.between(1, 4), at => {
      size_mb = rng.between(1, 200)
      RunningTask { name: "t{at}", size_mb, cost_seconds: 999, seconds_left: rng.between(5, 30) }
    })

    machines.push(Machine {
      name: "m{number}",
      mb_per_second: 20,
      notice_at: number * rng.between(10, 40),
      tasks,
    })
  }

  network = Conditions { loss_percent: 10 * rng.below(3), stall_percent: rng.below(5) }
  audit(with_checkpoints(Scenario { notice_seconds: 40, machines, network }, seed), seed)
}

// The link is full when the booking is displaced, and its sender may hear of that late or never.
test "every rule holds when data keeps coming for a booking that was outbid" (seed: u64) {
  cheap = FinishedResult { name: "cheap", size_mb: 300, cost_seconds: 60 }
  dear = RunningTask { name: "dear", size_mb: 200, cost_seconds: 3600, seconds_left: 8 }
  machines = [
    Machine { name: "a", mb_per_second: 10, notice_at: 0, results: [cheap] },
    Machine { name: "b", mb_per_second: 10, notice_at: 0, tasks: [dear] },
    Machine { name: "s", mb_per_second: 10 },
  ]

  network = Conditions { max_delay_seconds: 3, loss_percent: 10 }
  audit(Scenario { notice_seconds: 45, machines, network }, seed)
}

// The cancellation is sent a second after the grant, and may overtake it.
test "every rule holds when a booking is outbid before it starts" (seed: u64) {
  cheap = FinishedResult { name: "cheap", size_mb: 200, cost_seconds: 60 }
  dear = RunningTask { name: "dear", size_mb: 200, cost_seconds: 3600, seconds_left: 1 }
  machines = [
    Machine { name: "a", mb_per_second: 10, notice_at: 0, results: [cheap] },
    Machine { name: "b", mb_per_second: 10, notice_at: 0, tasks: [dear] },
    Machine { name: "s", mb_per_second: 10 },
  ]

  audit(
    Scenario { notice_seconds: 45, machines, network: Conditions { max_delay_seconds: 4 } },
    seed,
  )
}

// At 16 s, data from the first sender's canceled booking arrives just before the holder's.
test "every rule holds when two machines' data for one result arrives in the same second" {
  results = [FinishedResult { name: "x", size_mb: 4, cost_seconds: 0 }]
  machines = [
    Machine { name: "first", mb_per_second: 4, notice_at: 0, results },
    Machine { name: "s", mb_per_second: 1, outages: [Outage { from: 7, until: 10 }] },
    Machine {
      name: "holder",
      mb_per_second: 4,
      notice_at: 7,
      outages: [Outage { from: 3, until: 4 }],
    },
    Machine { name: "idle", mb_per_second: 1, notice_at: 0 },
  ]

  network = Conditions { loss_percent: 14, stall_percent: 2, max_stall_seconds: 4 }
  audit(Scenario { notice_seconds: 16, machines, network }, 10)
}

test "every rule holds at a real size, with notices that come one after another" {
  seed = u64(each(1..=3))
  recipe = Recipe { leaving: 5, staying: 2, spread: 150, loss: 15, stalls: 3, delay: 2, seed }
  audit(generate.from(recipe), seed)
}

// Their links differ and they ask for more than there is, so the survivors' bandwidth is in pieces.
test "every rule holds when machines of mixed speeds crowd the survivors" (seed: u64) {
  var rng = random.new(seed)
  var machines = List.filled_by(rng.between(1, 2), at => {
    Machine { name: "s{at}", mb_per_second: rng.between(8, 20) }
  })

  for number in 0..rng.between(2, 5) {
    results = List.filled_by(rng.between(1, 4), at => {
      size_mb = rng.between(1, 200)
      FinishedResult { name: "r{at}", size_mb, cost_seconds: rng.between(0, 999) }
    })

    mb_per_second = rng.between(2, 15)
    machines.push(Machine { name: "m{number}", mb_per_second, notice_at: rng.below(9), results })
  }

  network = Conditions { max_delay_seconds: rng.between(1, 3), loss_percent: 10 * rng.below(3) }
  audit(Scenario { notice_seconds: 40, machines, network }, seed)
}

// The fast survivors are down at first, so the machines turn to the slow ones, and then drop those
// transfers. A grant may be lost too.
test "every rule holds when survivors fall silent and come back" (seed: u64) {
  var rng = random.new(seed)
  var machines = List<Machine>()
  for at in 0..rng.between(1, 2) {
    from = rng.below(4)
    outages = [Outage { from, until: from + rng.between(2, 20) }]
    machines.push(Machine { name: "fast{at}", mb_per_second: 10, outages })
    machines.push(Machine { name: "slow{at}", mb_per_second: rng.between(2, 6) })
  }

  for number in 0..rng.between(1, 2) {
    var results = List.filled_by(rng.between(1, 4), at => {
      FinishedResult { name: "r{at}", size_mb: rng.between(1, 120), cost_seconds: rng.below(500) }
    })

    results.push(FinishedResult { name: "dear", size_mb: rng.between(150, 300), cost_seconds: 999 })
    machines.push(Machine { name: "m{number}", mb_per_second: 10, notice_at: 0, results })
  }

  network = Conditions { max_delay_seconds: rng.between(1, 2), loss_percent: 10 * rng.below(3) }
  audit(Scenario { notice_seconds: 40, machines, network }, seed)
}
