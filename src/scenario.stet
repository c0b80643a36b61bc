// The scenario file: the machines, what they hold, and when they get notice.
import json { Json }
import ./units { MachineId, Megabytes, Parcel, PositiveSeconds, Rate, ResultId, Seconds, Time }

pub type Name = Text where is_name(it), "must be printable, and not blank"

fn is_name(text: Str) -> Bool {
  not text.is_blank() and text.char_list().all(c => not c.is_unsafe_to_print())
}

pub data FinishedResult {
  name: Name,
  size_mb: Megabytes,
  cost_seconds: Seconds,
  copy_on: Text? = none,  // another machine, which has had a whole copy from the start
}

pub data Checkpoint { size_mb: Megabytes, write_seconds: PositiveSeconds }

// `seconds_left` is how much of `cost_seconds` remains to be done when the notice arrives.
pub data RunningTask {
  name: Name,
  size_mb: Megabytes,
  cost_seconds: Seconds,
  seconds_left: PositiveSeconds,
  checkpoint: Checkpoint? = none,
} where seconds_left <= cost_seconds, "seconds_left can't be above cost_seconds"

// Nothing gets in or out of the machine in the seconds `from..until`.
pub data Outage { from: Seconds, until: Seconds } where from < until, "from must be before until"

pub data Machine {
  name: Name,
  mb_per_second: Rate,
  notice_at: Seconds? = none,
  results: List<FinishedResult> = [],
  tasks: List<RunningTask> = [],
  outages: List<Outage> = [],
}
  where are_distinct(results.map(each => each.name) + tasks.map(each => each.name)),
    "two of its results or tasks have the same name"

pub type Percent = Int where 0 <= it <= 100

pub data Conditions {
  max_delay_seconds: PositiveSeconds = 1,  // of a message
  loss_percent: Percent = 0,  // of messages
  stall_percent: Percent = 0,  // the chance, in each second, that data between two machines stalls
  max_stall_seconds: PositiveSeconds = 10,
}

pub data Scenario {
  notice_seconds: Seconds = 120,
  machines: List<Machine>,
  network: Conditions = Conditions {},
} where are_distinct(machines.map(each => each.name)), "two machines have the same name"

pub Scenario is Json

fn are_distinct(names: [Name]) -> Bool { Set.of(names).size == names.size }

// A `copy_on` that doesn't name another machine.
pub data MisplacedCopy { machine: Int, result_at: Int, name: Text, is_own: Bool }

pub MisplacedCopy is Shown {
  fn text(self) -> LogLine {
    problem: LogLine = if @is_own { "is the result's own machine" } else { "is no machine's name" }
    "\"machines[{@machine}].results[{@result_at}].copy_on\": {@name} {problem}"
  }
}

// An unknown field is refused, since a misspelled `notice_at` would make a machine a survivor.
pub fn parse(source: [u8]) -> Scenario {
  setup = json.decode_strict<Scenario>(source)
  for index, machine in setup.machines {
    for at, each in machine.results {
      name = each.copy_on else continue
      is_own = name == machine.name
      if is_own or setup.machine_named(name) is none {
        fail MisplacedCopy { machine: index, result_at: at, name, is_own }
      }
    }
  }

  setup
}

// A result or a task that an eviction puts at risk. A result has no seconds left.
pub data Work {
  parcel: Parcel,
  name: Text,
  home: MachineId,
  seconds_left: Seconds,
  checkpoint: Checkpoint? = none,
  copy_on: MachineId? = none,
} where seconds_left <= parcel.cost

// The computing time that had been done by the notice.
pub fn Work.done(self) -> Seconds { @parcel.cost - @seconds_left }

// Its checkpoint as it travels, unless it has none, or that would keep nothing.
pub fn Work.checkpoint_parcel(self) -> Parcel? {
  claim (result is not none) == (@checkpoint is not none and @seconds_left < @parcel.cost)
  claim if result is some(parcel) {
    parcel.cost == @parcel.cost - @seconds_left
      and parcel.size == @checkpoint?.size_mb
      and Int(parcel.id) == -1 - Int(@parcel.id)
  }

  size = (try @checkpoint).size_mb
  if @done() == 0 { none } else { Parcel { id: @parcel.id.checkpoint(), size, cost: @done() } }
}

// What the file says of a result or a task.
pub spec data Item {
  home: Int,
  name: [u8],
  size: Int,
  cost: Int,
  seconds_left: Int,
  checkpoint: Checkpoint?,
  copy_on: Text?,
}

pub spec fn Work.item(self, machines: [Machine]) -> Item {
  Item {
    home: Int(@home),
    name: @name.bytes,
    size: @parcel.size,
    cost: @parcel.cost,
    seconds_left: @seconds_left,
    checkpoint: @checkpoint,
    copy_on: if @copy_on is some(holder) { machines.get(Int(holder))?.name } else { none },
  }
}

spec fn FinishedResult.item(self, home: Int) -> Item {
  Item {
    home,
    name: @name.bytes,
    size: @size_mb,
    cost: @cost_seconds,
    seconds_left: 0,
    checkpoint: none,
    copy_on: @copy_on,
  }
}

spec fn RunningTask.item(self, home: Int) -> Item {
  Item {
    home,
    name: @name.bytes,
    size: @size_mb,
    cost: @cost_seconds,
    seconds_left: @seconds_left,
    checkpoint: @checkpoint,
    copy_on: none,
  }
}

// The results and tasks of the machines that get notice, in the file's order.
pub spec fn at_risk(machines: [Machine]) -> [Item] {
  last = machines.last() else return []
  home = machines.size - 1
  if last.notice_at is none { return at_risk(machines[..home]) }
  at_risk(machines[..home])
    + last.results.map(each => each.item(home))
    + last.tasks.map(each => each.item(home))
}

// Lists all that's on the machines that get notice.
pub fn Scenario.works(self) -> List<Work> {
  claim result.map(work => work.item(@machines)) == at_risk(@machines)

  // No two have the same id, so a copy of one can't count for another.
  claim every at, work in result { Int(work.parcel.id) == at }

  var works = List<Work>()
  for index, machine in @machines {
    invariant works.map(work => work.item(@machines)) == at_risk(@machines[..index])

    if machine.notice_at is none { continue }
    home = MachineId(index)
    for at, each in machine.results {
      invariant works.map(work => work.item(@machines))
        == at_risk(@machines[..index]) + machine.results[..at].map(done => done.item(index))

      parcel = Parcel { id: ResultId(works.size), size: each.size_mb, cost: each.cost_seconds }
      copy_on = each.copy_on.map(name => @machine_named(name) else panic("`parse` checks copy_on"))
      works.push(Work { parcel, name: each.name, home, seconds_left: 0, copy_on })
    }

    for at, each in machine.tasks {
      invariant works.map(work => work.item(@machines))
        == at_risk(@machines[..index])
          + machine.results.map(done => done.item(index))
          + machine.tasks[..at].map(done => done.item(index))

      parcel = Parcel { id: ResultId(works.size), size: each.size_mb, cost: each.cost_seconds }
      works.push(Work {
        parcel,
        name: each.name,
        home,
        seconds_left: each.seconds_left,
        checkpoint: each.checkpoint,
      })
    }
  }

  works
}

pub fn Scenario.name_of(self, machine: MachineId) -> Str { @machines[Int(machine)].name }

fn Scenario.machine_named(self, name: Str) -> MachineId? {
  MachineId(try @machines.find_where(machine => machine.name == name))
}

// The first second in which the machine is gone.
pub fn Scenario.evicted_at(self, machine: MachineId) -> Time? {
  Int(try @machines[Int(machine)].notice_at) + @notice_seconds
}
