// The roll call after the last eviction, which decides what was saved.
import ./scenario { Machine, Scenario, Work }
import ./shelf { Shelf }
import ./units { MachineId, ResultId }

pub type Fate = saved(on: MachineId) | recompute(Loss)

pub type Loss = unfinished | never_arrived | partial(megabytes: Int) | holder_evicted(MachineId)

pub data Entry { work: Work, fate: Fate }

// What a machine had when it was evicted, or when the run ended.
pub data Remains { shelf: Shelf, unfinished_tasks: Set<ResultId> }

spec fn is_safe_on(machines: [Machine], remains: [Remains], at: Int, work: Work) -> Bool {
  0 <= at < machines.size
    and at < remains.size
    and machines[at].notice_at is none
    and remains[at].shelf.held(work.parcel.id) == work.parcel.size
}

spec fn is_true_loss(remains: [Remains], work: Work, loss: Loss) -> Bool {
  id = work.parcel.id
  is_unfinished = remains.get(Int(work.home))?.unfinished_tasks.has(id) == true
  match loss {
    :unfinished => is_unfinished
    :holder_evicted(holder) =>
      not is_unfinished and remains.get(Int(holder))?.shelf.held(id) == work.parcel.size
    :never_arrived => not is_unfinished and every each in remains { each.shelf.held(id) == 0 }
    :partial(longest) => not is_unfinished
      and longest > 0
      and (any each in remains { each.shelf.held(id) == longest })
      and every each in remains {
        each.shelf.held(id) <= longest and each.shelf.held(id) != work.parcel.size
      }
  }
}

spec fn is_true_fate(machines: [Machine], remains: [Remains], work: Work, fate: Fate) -> Bool {
  match fate {
    :saved(holder) => is_safe_on(machines, remains, Int(holder), work)
    :recompute(loss) => is_true_loss(remains, work, loss)
      and every at in 0..machines.size { not is_safe_on(machines, remains, at, work) }
  }
}

// `remains` has an item for each of the scenario's machines.
pub fn settle(setup: Scenario, works: [Work], remains: [Remains]) -> List<Entry> {
  require remains.size == setup.machines.size

  // Each work is listed once. It's saved if a survivor holds all of it, and only then. Otherwise
  // the reason is true.
  claim result.size == works.size
  claim every at, entry in result {
    entry.work == works[at] and is_true_fate(setup.machines, remains, entry.work, entry.fate)
  }

  works.map(work => Entry { work, fate: fate_of(setup.machines, remains, work) })
}

fn fate_of(machines: [Machine], remains: [Remains], work: Work) -> Fate {
  require remains.size == machines.size
  claim is_true_fate(machines, remains, work, result)

  for at, machine in machines {
    if machine.notice_at is none and remains[at].shelf.held(work.parcel.id) == work.parcel.size {
      return :saved(MachineId(at))
    }
  }

  :recompute(loss_of(remains, work))
}

// Explains why no survivor holds all of this work.
fn loss_of(remains: [Remains], work: Work) -> Loss {
  claim is_true_loss(remains, work, result)

  if remains[Int(work.home)].unfinished_tasks.has(work.parcel.id) { return :unfinished }
  var furthest = 0
  for at, each in remains {
    held = each.shelf.held(work.parcel.id)
    if held == work.parcel.size { return :holder_evicted(MachineId(at)) }
    furthest = max(furthest, held)
  }

  if furthest == 0 { :never_arrived } else { :partial(furthest) }
}
