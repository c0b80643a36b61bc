// The roll call after the last eviction, which decides what was saved.
import ./scenario { Machine, Scenario, Work }
import ./shelf { Shelf }
import ./units { MachineId, Parcel, ResultId }

pub type Fate =
  | saved(on: MachineId)
  | resume(on: MachineId)  // from its checkpoint
  | recompute(Loss)        // of a result, or a finished task's output
  | unfinished(Loss)       // of its checkpoint, which never arrived if there was none

pub type Loss = never_arrived | partial(megabytes: Int) | holder_evicted(MachineId)

pub data Entry { work: Work, fate: Fate }

// The computing time that won't have to be redone.
pub fn Entry.preserved(self) -> Int {
  claim 0 <= result <= @work.parcel.cost
  claim if @fate is :saved(_) { result == @work.parcel.cost }
  claim if @fate is :resume(_) { result + @work.seconds_left == @work.parcel.cost }
  claim if result > 0 { @fate is :saved(_) | :resume(_) }

  match @fate {
    :saved(_) => @work.parcel.cost
    :resume(_) => @work.done()
    :recompute(_) | :unfinished(_) => 0
  }
}

// What a machine had when it was evicted, or when the run ended.
pub data Remains { shelf: Shelf, unfinished_tasks: Set<ResultId> }

spec fn is_safe_on(machines: [Machine], remains: [Remains], at: Int, parcel: Parcel) -> Bool {
  0 <= at < machines.size
    and at < remains.size
    and machines[at].notice_at is none
    and remains[at].shelf.held(parcel.id) == parcel.size
}

spec fn is_safe_nowhere(machines: [Machine], remains: [Remains], parcel: Parcel) -> Bool {
  every at in 0..machines.size { not is_safe_on(machines, remains, at, parcel) }
}

spec fn is_true_loss(remains: [Remains], parcel: Parcel, loss: Loss) -> Bool {
  id = parcel.id
  match loss {
    :holder_evicted(holder) => remains.get(Int(holder))?.shelf.held(id) == parcel.size
    :never_arrived => every each in remains { each.shelf.held(id) == 0 }
    :partial(longest) => longest > 0
      and (any each in remains { each.shelf.held(id) == longest })
      and every each in remains {
        each.shelf.held(id) <= longest and each.shelf.held(id) != parcel.size
      }
  }
}

pub spec fn survives(machines: [Machine], machine: MachineId) -> Bool {
  machines.get(Int(machine)) is some(each) and each.notice_at is none
}

spec fn is_true_fate(machines: [Machine], remains: [Remains], work: Work, fate: Fate) -> Bool {
  if work.copy_on is some(holder) and survives(machines, holder) { return fate == :saved(holder) }
  is_unfinished = remains.get(Int(work.home))?.unfinished_tasks.has(work.parcel.id) == true
  is_lost = is_safe_nowhere(machines, remains, work.parcel)
  checkpoint = work.checkpoint_parcel()
  has_nothing = is_lost
    and if checkpoint is some(parcel) { is_safe_nowhere(machines, remains, parcel) }
  match fate {
    :saved(holder) => is_safe_on(machines, remains, Int(holder), work.parcel)
    :resume(holder) =>
      is_lost and checkpoint is some(parcel) and is_safe_on(machines, remains, Int(holder), parcel)
    :recompute(loss) => has_nothing and not is_unfinished and match work.copy_on {
      some(holder) => loss == :holder_evicted(holder)
      none => is_true_loss(remains, work.parcel, loss)
    }
    :unfinished(loss) => has_nothing and is_unfinished and match checkpoint {
      some(parcel) => is_true_loss(remains, parcel, loss)
      none => loss is :never_arrived
    }
  }
}

// `remains` has an item for each of the scenario's machines.
pub fn settle(setup: Scenario, works: [Work], remains: [Remains]) -> List<Entry> {
  require remains.size == setup.machines.size

  // Each work is listed once. It's saved if a survivor holds all of it, as a copy from the start or
  // one that was sent, and only then. Otherwise it's resumed just if one holds all of its
  // checkpoint, and otherwise the reason is true.
  claim result.size == works.size
  claim every at, entry in result {
    entry.work == works[at] and is_true_fate(setup.machines, remains, entry.work, entry.fate)
  }

  works.map(work => Entry { work, fate: fate_of(setup.machines, remains, work) })
}

fn fate_of(machines: [Machine], remains: [Remains], work: Work) -> Fate {
  require remains.size == machines.size
  claim is_true_fate(machines, remains, work, result)

  if work.copy_on is some(holder) and machines[Int(holder)].notice_at is none {
    return :saved(holder)
  }

  if safe_holder(machines, remains, work.parcel) is some(holder) { return :saved(holder) }
  checkpoint = work.checkpoint_parcel()
  if checkpoint is some(parcel) and safe_holder(machines, remains, parcel) is some(holder) {
    return :resume(holder)
  }

  if not remains[Int(work.home)].unfinished_tasks.has(work.parcel.id) {
    if work.copy_on is some(holder) { return :recompute(:holder_evicted(holder)) }
    return :recompute(loss_of(remains, work.parcel))
  }

  :unfinished(if checkpoint is some(parcel) { loss_of(remains, parcel) } else { :never_arrived })
}

// The first survivor that holds all of it.
fn safe_holder(machines: [Machine], remains: [Remains], parcel: Parcel) -> MachineId? {
  require remains.size == machines.size
  claim match result {
    some(holder) => is_safe_on(machines, remains, Int(holder), parcel)
    none => is_safe_nowhere(machines, remains, parcel)
  }

  for at, machine in machines {
    if machine.notice_at is none and remains[at].shelf.held(parcel.id) == parcel.size {
      return MachineId(at)
    }
  }

  none
}

// Explains why no survivor holds all of it.
fn loss_of(remains: [Remains], parcel: Parcel) -> Loss {
  claim is_true_loss(remains, parcel, result)

  var furthest = 0
  for at, each in remains {
    held = each.shelf.held(parcel.id)
    if held == parcel.size { return :holder_evicted(MachineId(at)) }
    furthest = max(furthest, held)
  }

  if furthest == 0 { :never_arrived } else { :partial(furthest) }
}
