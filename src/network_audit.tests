// Checks the world around the machines against the scenario: the clock, the outages, and that each
// inbox holds just what was sent to it. The audit of the machines relies on all of that.
import ./booking { Chunk }
import ./node { Traffic }
import ./protocol { Packet }
import ./scenario { Scenario }
import ./simulation { Event }
import ./units { MachineId, Time }

pub type NetworkAuditor {
  setup: Scenario,
  turns: List<(Time, MachineId)> = [],
  packets: List<(Packet, Time)> = [],  // on their way, with the second in which each is due
  chunks: List<(Chunk, Time)> = [],
}

pub fn NetworkAuditor.new(setup: Scenario) -> NetworkAuditor { NetworkAuditor { setup } }

pub fn NetworkAuditor.see(edit self, now: Time, event: Event) {
  match event {
    :turn(machine, inbox) => @see_turn(now, machine, inbox)
    :posted(packet, arrives_at) => @see_packet(now, packet, arrives_at)
    :carried(chunk, got_through) => @see_chunk(now, chunk, got_through)
    :notice(machine) => { expect @setup.machines[Int(machine)].notice_at == now }
    :eviction(machine) => {
      expect @setup.machines[Int(machine)].notice_at == now - @setup.notice_seconds
    }
    :finished(machine, _) => { expect @turns.last() == (now, machine) }
  }
}

fn NetworkAuditor.is_down(self, machine: MachineId, second: Time) -> Bool {
  @setup.machines[Int(machine)].outages.any(each => each.from <= second and second < each.until)
}

fn NetworkAuditor.see_turn(edit self, now: Time, machine: MachineId, inbox: Traffic) {
  @turns.push((now, machine))

  // A message that came due while nobody was under notice waits for the next second that's played.
  expect inbox.packets == @packets.filter_map(((packet, due)) => {
    if packet.to == machine and due <= now { packet } else { none }
  })

  expect inbox.chunks == @chunks.filter_map(((chunk, due)) => {
    if chunk.booking.route.receiver == machine and due == now { chunk } else { none }
  })

  @packets.retain(((packet, due)) => packet.to != machine or due > now)
  @chunks.retain(((_, due)) => due >= now)
}

fn NetworkAuditor.see_packet(edit self, now: Time, packet: Packet, arrives_at: Time?) {
  expect @turns.last() == (now, packet.from)
  latest = now + @setup.network.max_delay_seconds
  if arrives_at is some(due) {
    expect now < due <= latest
    expect not @is_down(packet.from, now) and not @is_down(packet.to, due)
    @packets.push((packet, due))
    return
  }

  // Nothing vanishes without a cause.
  var has_cause = @setup.network.loss_percent > 0 or @is_down(packet.from, now)
  for second in now + 1..=latest { has_cause = has_cause or @is_down(packet.to, second) }
  expect has_cause
}

fn NetworkAuditor.see_chunk(edit self, now: Time, chunk: Chunk, got_through: Bool) {
  route = chunk.booking.route
  expect @turns.last() == (now, route.sender)
  is_cut_off = @is_down(route.sender, now) or @is_down(route.receiver, now)
  if got_through {
    expect not is_cut_off
    @chunks.push((chunk, now + 1))
  } else {
    expect is_cut_off or @setup.network.stall_percent > 0
  }
}

// From each notice to its eviction, every machine that's still there has one turn a second.
pub fn NetworkAuditor.check_turns(self) {
  var seconds = Set<Time>(), expected = List<(Time, MachineId)>()
  for machine in @setup.machines {
    notice_at = machine.notice_at else continue
    for second in Int(notice_at)..=notice_at + @setup.notice_seconds { seconds.add(second) }
  }

  for second in seconds.keys().sorted() {
    for at, machine in @setup.machines {
      is_gone = machine.notice_at is some(notice_at) and second - notice_at >= @setup.notice_seconds
      if not is_gone { expected.push((second, MachineId(at))) }
    }
  }

  expect @turns == expected
}
