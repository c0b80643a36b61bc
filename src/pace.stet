// Bandwidth that changes over time: the megabytes that may be sent in each second. It's kept as the
// seconds at which the rate changes, so its size doesn't depend on how long a notice is.
import ./units { Time }

pub data Step { from: Time, rate: Size }

pub type Pace { pub readonly initial: Size, pub readonly steps: List<Step> = [] }

pub fn Pace.steady(rate: Size) -> Pace { Pace { initial: rate } }

fn Pace.steps_taken(self, second: Time) -> Int {
  @steps.partition_point(step => step.from <= second)
}

pub fn Pace.at(self, second: Time) -> Size {
  taken = @steps_taken(second)
  if taken == 0 { @initial } else { @steps[taken - 1].rate }
}

// The first second after this one in which the rate is different.
pub fn Pace.next_change(self, second: Time) -> Time? { @steps.get(@steps_taken(second))?.from }

// Gives it this rate from `second` on.
pub fn Pace.change(edit self, second: Time, rate: Size) {
  @steps.truncate(@steps_taken(second - 1))
  if rate != @at(second) { @steps.push(Step { from: second, rate }) }
}

// The same from `start` on, with `earlier` as the rate before that.
pub fn Pace.since(self, start: Time, earlier: Size) -> Pace {
  var rest = Pace.steady(earlier)
  rest.change(start, @at(start))
  rest.steps.extend(@steps[@steps_taken(start)..])
  rest
}

// The same from `start` on, with no trace of what came before.
pub fn Pace.from(self, start: Time) -> Pace { @since(start, @at(start)) }

fn sooner(a: Time?, b: Time?) -> Time? {
  if (a, b) is (some(one), some(other)) { min(one, other) } else { a else b }
}

fn Pace.combine(self, other: Pace, rate_of: fn(Size, Size) -> Size) -> Pace {
  var combined = Pace.steady(rate_of(@initial, other.initial))
  var next = sooner(@steps.first()?.from, other.steps.first()?.from)
  while next is some(second) {
    combined.change(second, rate_of(@at(second), other.at(second)))
    next = sooner(@next_change(second), other.next_change(second))
  }

  combined
}

pub fn Pace.at_most(self, limit: Pace) -> Pace { @combine(limit, (a, b) => min(a, b)) }
pub fn Pace.plus(self, other: Pace) -> Pace { @combine(other, (a, b) => a + b) }

// What's left in each second, which is nothing if the other takes more than there is.
pub fn Pace.minus(self, other: Pace) -> Pace { @combine(other, (a, b) => max(a - b, 0)) }

pub fn Pace.covers(self, other: Pace) -> Bool {
  shortfall = other.minus(self)
  shortfall.initial == 0 and shortfall.steps.is_empty()
}

// All that it carries in the seconds `from..until`.
pub fn Pace.megabytes_in(self, from: Time, until: Time) -> Int {
  var second = from, megabytes = 0
  while second < until {
    end = min(@next_change(second) else until, until)
    megabytes += @at(second) * (end - second)
    second = end
  }

  megabytes
}

// When a transfer that keeps within both this pace and `limit` would end, unless that's after the
// deadline. A machine asks this of every survivor, so it allocates nothing.
pub fn Pace.end_of(self, limit: Pace, megabytes: Int, start: Time, deadline: Time) -> Time? {
  require megabytes > 0

  var second = start, left = megabytes
  while second < deadline {
    rate = min(@at(second), limit.at(second))
    end = min(sooner(@next_change(second), limit.next_change(second)) else deadline, deadline)
    if rate * (end - second) >= left { return second + left.ceil_div(rate) }
    left -= rate * (end - second)
    second = end
  }

  none
}
