// The scenario file: the machines, what they hold, and when they get notice.
import json { Json }
import ./units { MachineId, Megabytes, Parcel, PositiveSeconds, Rate, ResultId, Seconds, Time }

pub type Name = Text where is_name(it), "must be printable, and not blank"

fn is_name(text: Str) -> Bool {
  not text.is_blank() and text.char_list().all(c => not c.is_unsafe_to_print())
}

pub data FinishedResult { name: Name, size_mb: Megabytes, cost_seconds: Seconds }

// `seconds_left` is how much of `cost_seconds` remains to be done when the notice arrives.
pub data RunningTask {
  name: Name,
  size_mb: Megabytes,
  cost_seconds: Seconds,
  seconds_left: PositiveSeconds,
} where seconds_left <= cost_seconds, "seconds_left can't be above cost_seconds"

// Nothing gets in or out of the machine in the seconds `from..until`.
pub data Outage { from: Seconds, until: Seconds } where from < until, "from must be before until"

pub data Machine {
  name: Name,
  mb_per_second: Rate,
  notice_at: Seconds? = none,
  results: List<FinishedResult> = [],
  tasks: List<RunningTask> = [],
  outages: List<Outage> = [],
}
  where are_distinct(results.map(each => each.name) + tasks.map(each => each.name)),
    "two of its results or tasks have the same name"

pub type Percent = Int where 0 <= it <= 100

pub data Conditions {
  max_delay_seconds: PositiveSeconds = 1,  // of a message
  loss_percent: Percent = 0,  // of messages
  stall_percent: Percent = 0,  // the chance, in each second, that data between two machines stalls
  max_stall_seconds: PositiveSeconds = 10,
}

pub data Scenario {
  notice_seconds: Seconds = 120,
  machines: List<Machine>,
  network: Conditions = Conditions {},
} where are_distinct(machines.map(each => each.name)), "two machines have the same name"

pub Scenario is Json

fn are_distinct(names: [Name]) -> Bool { Set.of(names).size == names.size }

// An unknown field is refused, since a misspelled `notice_at` would make a machine a survivor.
pub fn parse(source: [u8]) -> Scenario { json.decode_strict<Scenario>(source) }

// A result or a task that an eviction puts at risk. A result has no seconds left.
pub data Work { parcel: Parcel, name: Text, home: MachineId, seconds_left: Seconds }

// Lists all that's on the machines that get notice.
pub fn Scenario.works(self) -> List<Work> {
  var works = List<Work>()
  for index, machine in @machines {
    if machine.notice_at is none { continue }
    home = MachineId(index)
    for each in machine.results {
      parcel = Parcel { id: ResultId(works.size), size: each.size_mb, cost: each.cost_seconds }
      works.push(Work { parcel, name: each.name, home, seconds_left: 0 })
    }

    for each in machine.tasks {
      parcel = Parcel { id: ResultId(works.size), size: each.size_mb, cost: each.cost_seconds }
      works.push(Work { parcel, name: each.name, home, seconds_left: each.seconds_left })
    }
  }

  works
}

pub fn Scenario.name_of(self, machine: MachineId) -> Str { @machines[Int(machine)].name }

// The first second in which the machine is gone.
pub fn Scenario.evicted_at(self, machine: MachineId) -> Time? {
  Int(try @machines[Int(machine)].notice_at) + @notice_seconds
}
