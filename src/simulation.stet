// Plays a scenario to its end, a second at a time.
import random
import ./booking { Chunk }
import ./ledger { Entry }
import ./network { Network }
import ./node { Node, Traffic }
import ./peers { Cluster }
import ./protocol { Packet }
import ./scenario { Scenario }
import ./units { MachineId, ResultId, Time }

// What an onlooker sees. The machines themselves see much less.
pub type Event =
  | notice(MachineId)
  | eviction(MachineId)
  | turn(MachineId, inbox: read Traffic)  // the machine is about to run for a second
  | finished(MachineId, task: ResultId)   // or written, if the id is a checkpoint's
  | posted(Packet, arrives_at: Time?)
  | carried(Chunk, got_through: Bool)

pub fn run<E>(setup: Scenario, seed: u64, watch: fn(Time, Event) fails E) -> List<Entry>
    uses nothing {
  // The roll call has each result and task of each machine that gets notice, once.
  claim if succeeds {
    result.map(entry => entry.work.item(setup.machines)) == scenario.at_risk(setup.machines)
  }

  // A result with a copy on a survivor has escaped to it, whatever the network did.
  claim if succeeds {
    every entry in result {
      if entry.work.copy_on is some(holder) and ledger.survives(setup.machines, holder) {
        entry.fate == :saved(holder)
      }
    }
  }

  // Nobody is told to look for their work on a machine that's gone.
  claim if succeeds {
    every entry in result {
      if entry.fate is :saved(holder) | :resume(holder) { ledger.survives(setup.machines, holder) }
    }
  }

  // A machine's claims are about its own link speed and eviction, which are the scenario's.
  claim before Node.step(machine, _, _, _) { machine.is_true_to(setup) }

  works = setup.works()
  cluster = Cluster {
    capacities: setup.machines.map(machine => machine.mb_per_second),
    max_delay: setup.network.max_delay_seconds,
  }

  var nodes = List.filled_by(setup.machines.size, at => Node(MachineId(at), cluster))
  var wire = Network(setup, random.new(seed))
  var next = next_second(setup, -1)
  while next is some(now) {
    invariant are_true_to(nodes, setup)

    for at, inbox in wire.deliver(now, nodes.size) {
      invariant are_true_to(nodes, setup)

      me = MachineId(at)
      var packets = List<Packet>()
      if setup.evicted_at(me) is some(evicted_at) {
        if setup.machines[at].notice_at == now {
          watch(now, :notice(me))
          held = works.filter(work => work.home == me or work.copy_on == me)
          packets =
            nodes[at].give_notice(cluster, now, evicted_at, held, random.stream(seed, at + 1))
        }

        if now == evicted_at { watch(now, :eviction(me)) }
        if now >= evicted_at { continue }
      }

      watch(now, :turn(me, inbox))
      sent = nodes[at].step(now, cluster, inbox)
      for packet in packets + sent.packets { watch(now, :posted(packet, wire.post(now, packet))) }
      for chunk in sent.chunks { watch(now, :carried(chunk, wire.carry(now, chunk))) }
      if nodes[at].just_finished() is some(task) { watch(now, :finished(me, task)) }
    }

    next = next_second(setup, now)
  }

  ledger.settle(setup, works, nodes.map(each => each.remains()))
}

spec fn are_true_to(nodes: [Node], setup: Scenario) -> Bool {
  every at, each in nodes { Int(each.me) == at and each.is_true_to(setup) }
}

// Skips the time in which nobody is under notice. The second of an eviction is still played, since
// the machine's last data arrives in it.
fn next_second(setup: Scenario, now: Time) -> Time? {
  setup.machines
    .filter_map(machine => {
      notice_at = try machine.notice_at
      if now < notice_at + setup.notice_seconds { max(now + 1, notice_at) } else { none }
    })
    .min()
}
