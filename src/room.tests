// The promise for a simple scenario: one machine gets notice, it has no tasks, and nothing fails.
import random { Rng }
import ./builders { done, leaver, survivors_at }
import ./drafts { Delay, Small, up_to }
import ./outcomes { entries }
import ./scenario { Conditions, Scenario }
import ./units { Megabytes, Rate, Seconds }

// A result's size and cost.
type Item = (Megabytes, Seconds)

// The leaver's link carries 100 MB a second, so by default the room is 11,800 MB.
data Simple {
  items: List<Item>,
  rate: Rate = 100,
  survivors: List<Rate> = [100],
  notice_at: Seconds = 0,
  notice_seconds: Seconds = 120,
  delay: Int = 1,
}

fn Simple.scenario(self) -> Scenario {
  results = List.filled_by(@items.size, at => done("r{at}", @items[at].0, @items[at].1))
  var machines = survivors_at(@survivors.map(each => Int(each)))
  machines.insert(machines.size / 2, leaver("home", results, rate: @rate, notice_at: @notice_at))
  network = Conditions { max_delay_seconds: @delay }
  Scenario { notice_seconds: @notice_seconds, machines, network }
}

fn Simple.lost(self, seed: u64) -> List<Item> {
  entries(@scenario(), seed).filter_map(entry => {
    if entry.fate is :saved(_) { return none }
    (entry.work.parcel.size, entry.work.parcel.cost)
  })
}

test "a cheap result doesn't strand a costly one that fits beside it" (seed: u64) {
  expect Simple { items: [(9200, 28_800), (50, 600), (1800, 120)] }.lost(seed) == []
  expect Simple { items: [(90, 3600), (10_700, 36_000), (1000, 60)] }.lost(seed) == []
  items: List<Item> = [(20, 900), (4650, 36_000), (1030, 60)]
  expect Simple { items, survivors: [50], notice_at: 10, delay: 3 }.lost(seed) == []
}

test "shards a little larger than one second's data all escape" (seed: u64) {
  expect Simple { items: List.filled(100, (110, 60)) }.lost(seed) == []
}

test "two results can share a second, to the last megabyte" (seed: u64) {
  expect Simple { items: [(5901, 7200), (5899, 3600)] }.lost(seed) == []
  expect Simple { items: [(5901, 7200), (5900, 3600)] }.lost(seed) == [(5900, 3600)]
}

test "when there's too much, the costliest result escapes and the cheap data is lost" (seed: u64) {
  items: List<Item> = [
    (30, 1800),
    (2300, 120),
    (900, 10_800),
    (9000, 72_000),
    (1100, 2700),
    (9100, 3600),
  ]

  expect Simple { items }.lost(seed) == [(2300, 120), (9100, 3600)]
}

test "a slower survivor doesn't get the bandwidth that a costly result needs" (seed: u64) {
  items: List<Item> = [(120, 3600), (10_700, 36_000), (900, 60)]
  expect Simple { items, survivors: [60, 100, 90] }.lost(seed) == []
}

test "what the fastest survivor leaves of the link carries more than the room" (seed: u64) {
  items: List<Item> = [(80, 3600), (4720, 600), (7000, 36_000)]
  expect Simple { items, survivors: [40, 60] }.lost(seed) == []
}

test "a result that's denser by one part in 10^18 comes first in its list" (seed: u64) {
  items: List<Item> = [(999_999_999, 500_000_000), (999_999_997, 499_999_999), (103, 40)]
  simple = Simple { items, rate: 10_000_001, survivors: [10_000_001], notice_seconds: 102 }
  expect simple.lost(seed) == [items[0]]
}

// The rest of this file is a model of the promise, as README.md gives it.
fn Simple.top_rate(self) -> Int { min(@rate, @survivors.max() else 0) }
fn Simple.room(self) -> Int { @top_rate() * max(@notice_seconds - 2 * @delay, 0) }

// The computing time that a list preserves. It takes the highest, and the first among equals.
fn Simple.list_preserves(self, is_higher: fn(Item, Item) -> Bool) -> Int {
  var rest = copy @items, room = @room(), preserved = 0
  while not rest.is_empty() {
    var highest = 0
    for at, item in rest {
      if is_higher(item, rest[highest]) { highest = at }
    }

    (size, cost) = rest.remove(highest)
    if size > room { continue }
    room -= size
    preserved += cost
  }

  preserved
}

fn Simple.check_promise(self, seed: u64) {
  lost = @lost(seed)
  if @items.sum(item => Int(item.0)) <= @room() { expect lost == [] }
  preserved = @items.sum(item => Int(item.1)) - lost.sum(item => Int(item.1))
  expect preserved >= @list_preserves((a, b) => a.1 > b.1)
  expect preserved >= @list_preserves((a, b) => a.1 * b.0 > b.1 * a.0)
}

// A machine with no results yet. Its survivors are slower than it, as fast, or faster.
fn draw_cluster(edit rng: Rng) -> Simple {
  unit = up_to(40, edit rng)
  delay = up_to(6, edit rng)
  Simple {
    items: [],
    rate: unit * rng.between(1, 8),
    survivors: List.filled_by(rng.between(1, 4), _ => Rate(unit * rng.between(1, 6))),
    notice_at: rng.below(3),
    notice_seconds: 2 * delay + up_to(40, edit rng),
    delay,
  }
}

test "results that add up to the room all escape, however it's divided" (seed: u64) {
  var rng = random.new(seed)
  for _ in 0..20 {
    var simple = draw_cluster(edit rng), room = simple.room()
    while room > 0 {
      size = if simple.items.size < 15 { up_to(room, edit rng) } else { room }
      simple.items.push((size, up_to(1000, edit rng) - 1))
      room -= size
    }

    simple.check_promise(seed)
  }
}

test "when there's too much, at least as much is preserved as by the better list" (seed: u64) {
  var rng = random.new(seed)
  for _ in 0..20 {
    var simple = draw_cluster(edit rng)
    most_cost = up_to(100, edit rng)
    for _ in 0..rng.between(2, 15) {
      simple.items.push((up_to(simple.room() + 1, edit rng), rng.between(0, most_cost)))
    }

    simple.check_promise(seed)
  }
}

// The large results are as close in cost per megabyte as whole numbers allow. One of them fits, and
// which one decides whether the small result does.
test "the promise holds at the largest sizes, where the lists have near ties" (seed: u64) {
  var rng = random.new(seed)
  step = rng.between(2, 9)
  var items = List.filled_by(4, _ => {
    cost = units.largest / step - rng.between(200, 205)
    (Megabytes(cost * step + rng.between(-1, 1)), Seconds(cost))
  })

  rate = items[rng.below(4)].0 + 20 * step
  items.push((20 * step, 10))
  Simple { items, rate, survivors: [rate], notice_seconds: 3 }.check_promise(seed)
}

test "the promise holds with any notice, and with no survivor or no results" (
  sizes: Sizes,
  rate: Small,
  survivors: Survivors,
  notice: Small,
  delay: Delay,
  seed: u64,
) {
  items = sizes.map(((width, height, cost)) => (Megabytes(width * height), Seconds(cost)))
  survivor_rates = survivors.map(each => Rate(each))
  Simple {
    items,
    rate,
    survivors: survivor_rates,
    notice_seconds: notice - 1,
    delay,
  }.check_promise(seed)
}

type Sizes = List<(Small, Small, u16)> where it.size <= 10
type Survivors = List<Small> where it.size <= 4
