// The quantities that every module shares.

// Numbers that come in are at most a billion, so that a product of two of them fits in an Int.
pub const largest = 1_000_000_000

pub type Seconds = Int where 0 <= it <= largest
pub type PositiveSeconds = Int where 1 <= it <= largest
pub type Megabytes = Int where 1 <= it <= largest
pub type Rate = Int where 1 <= it <= largest  // in megabytes a second

// A second on the simulated clock, which starts at 0. All machines agree on it.
pub type Time = Int

pub type MachineId = distinct Int  // a position in the scenario's list of machines

// A position in `Scenario.works`. A checkpoint travels as a result of its own, under a negative id.
pub type ResultId = distinct Int

pub fn ResultId.checkpoint(self) -> ResultId { ResultId(-1 - Int(self)) }
pub fn ResultId.is_checkpoint(self) -> Bool { Int(self) < 0 }

// The task that a checkpoint was written of. Any other id is its own work's.
pub fn ResultId.work(self) -> ResultId {
  if @is_checkpoint() { ResultId(-1 - Int(self)) } else { self }
}

// What machines tell each other about a result. `cost` is the computing time that saving it would
// preserve. For a task's output, that leaves out what's `covered` by a checkpoint on its way.
pub data Parcel { id: ResultId, size: Megabytes, cost: Seconds, covered: Seconds = 0 }

pub fn Parcel.covered_by(self, kept: Seconds) -> Parcel {
  Parcel { ..self, cost: @cost + @covered - kept, covered: kept }
}

// The computing time that each megabyte preserves, if this many remain to be sent. Bandwidth goes
// to the highest first.
pub fn Parcel.density(self, megabytes_left: Int) -> F64 { F64(@cost) / F64(megabytes_left) }
