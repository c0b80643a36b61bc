// The promise for a simple scenario: one machine gets notice, it has no tasks, and nothing fails.
import ./scenario { Conditions, FinishedResult, Machine, Scenario }
import ./simulation
import ./units { Megabytes, Rate, Seconds }

// A result's size and cost.
type Item = (Megabytes, Seconds)

// The leaver's link carries 100 MB a second, so by default the room is 11,800 MB.
data Simple {
  items: List<Item>,
  rate: Rate = 100,
  survivors: List<Rate> = [100],
  notice_at: Seconds = 0,
  notice_seconds: Seconds = 120,
  delay: Int = 1,
}

fn Simple.scenario(self) -> Scenario {
  results = List.filled_by(@items.size, at => {
    FinishedResult { name: "r{at}", size_mb: @items[at].0, cost_seconds: @items[at].1 }
  })

  var machines = List.filled_by(@survivors.size, at => {
    Machine { name: "s{at}", mb_per_second: @survivors[at] }
  })

  leaver = Machine { name: "home", mb_per_second: @rate, notice_at: @notice_at, results }
  machines.insert(machines.size / 2, leaver)
  network = Conditions { max_delay_seconds: @delay }
  Scenario { notice_seconds: @notice_seconds, machines, network }
}

fn Simple.lost(self, seed: u64) -> List<Item> {
  simulation.run(@scenario(), seed, (_, _) => {}).filter_map(entry => {
    if entry.fate is :saved(_) { return none }
    (entry.work.parcel.size, entry.work.parcel.cost)
  })
}

test "a cheap result doesn't strand a checkpoint that fits beside it" (seed: u64) {
  expect Simple { items: [(9200, 28_800), (50, 600), (1800, 120)] }.lost(seed) == []
  expect Simple { items: [(90, 3600), (10_700, 36_000), (1000, 60)] }.lost(seed) == []
  items: List<Item> = [(20, 900), (4650, 36_000), (1030, 60)]
  expect Simple { items, survivors: [50], notice_at: 10, delay: 3 }.lost(seed) == []
}

test "shards a little larger than one second's data all escape" (seed: u64) {
  expect Simple { items: List.filled(100, (110, 60)) }.lost(seed) == []
}

test "two results can share a second, to the last megabyte" (seed: u64) {
  expect Simple { items: [(5901, 7200), (5899, 3600)] }.lost(seed) == []
  expect Simple { items: [(5901, 7200), (5900, 3600)] }.lost(seed) == [(5900, 3600)]
}

test "when there's too much, the checkpoint escapes and the cheap data is lost" (seed: u64) {
  items: List<Item> = [
    (30, 1800),
    (2300, 120),
    (900, 10_800),
    (9000, 72_000),
    (1100, 2700),
    (9100, 3600),
  ]

  expect Simple { items }.lost(seed) == [(2300, 120), (9100, 3600)]
}
