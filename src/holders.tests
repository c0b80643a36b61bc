// A machine that takes in a result, and then gets notice too.
import random
import ./builders { dead, done, down, leaver, survivor }
import ./outcomes { escaped, fates, lost }
import ./scenario { Conditions, Machine, Scenario }
import ./simulation
import ./units { MachineId, Seconds }

// It's cut off at first, so that results go somewhere else.
fn late_survivor(until: Seconds, rate: Int = 100) -> Machine { down(survivor("s", rate), 0, until) }

test "a receiver that gets notice passes on what it took in" (seed: u64) {
  machines = [leaver("a", [done("x", 1000, 60)]), leaver("b", notice_at: 200), late_survivor(150)]
  expect escaped(Scenario { machines }, seed) == ["x@s"]
}

test "a sender sends again if the holder gets notice, and can't pass it on" (seed: u64) {
  doomed = dead(leaver("b", notice_at: 50), from: 53)
  machines = [leaver("a", [done("x", 1000, 60)]), doomed, late_survivor(60)]
  expect escaped(Scenario { machines }, seed) == ["x@s"]
}

// The holder asks first, and its copy of x takes half of the survivor's link.
test "a sender goes on to its next result while the holder passes one on" (seed: u64) {
  machines = [
    leaver("a", [done("x", 2500, 9000), done("y", 8000, 3600)]),
    leaver("b", notice_at: 31),
    late_survivor(31, rate: 200),
  ]

  expect escaped(Scenario { machines }, seed) == ["x@s", "y@s"]
}

test "a sender doesn't ask again for a result that the holder has nearly passed on" (seed: u64) {
  machines = [
    leaver("a", [done("x", 500, 9000), done("y", 8800, 3600)]),
    leaver("b", notice_at: 16),
    late_survivor(16, rate: 200),
  ]

  network = Conditions { max_delay_seconds: 2 }
  expect escaped(Scenario { machines, network }, seed) == ["x@s", "y@s"]
}

test "a confirmed copy is recomputed if its holder is evicted too" {
  machines = [leaver("a", [done("x", 1000, 60)]), leaver("b", notice_at: 200)]
  expect fates(Scenario { machines }, 1)[0] == :recompute(:holder_evicted(MachineId(1)))
}

test "a sender that missed its receiver's announcement is told when more data arrives" {
  deaf = down(leaver("a", [done("x", 5000, 60)]), 11, 12)
  var last_data_at = 0
  _ = simulation.run(Scenario { machines: [deaf, leaver("b", notice_at: 10)] }, 1, (now, event) => {
    if event is :carried(..) { last_data_at = now }
  })

  // The data of second 10 is answered in second 11, and that answer is heard in second 12.
  expect last_data_at == 11
}

// The survivor is cut off until the holder's notice, by when the holder has all of x. Then it has
// room for both machines, and y needs all but four round trips of the time that's left.
test "a result that two machines hold takes the bandwidth of only one" (seed: u64) {
  var rng = random.new(seed)
  rate = rng.between(1, 100)
  delay = rng.between(1, 3)
  seconds = rng.between(5, 25)
  notice_at = 4 * delay + seconds + rng.between(2, 6)
  results = [
    done("x", rate * seconds, 9000),
    done("y", rate * (120 - notice_at - 8 * delay), rng.between(0, 9000)),
  ]

  machines = [
    leaver("home", results, rate: rate),
    leaver("holder", rate: rate, notice_at: notice_at),
    down(survivor("s", rate * rng.between(2, 4)), 0, notice_at),
  ]

  expect lost(Scenario { machines, network: Conditions { max_delay_seconds: delay } }, seed) == []
}
