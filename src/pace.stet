// Bandwidth that changes over time: the megabytes that may be sent in each second. It's kept as the
// seconds at which the rate changes, so its size doesn't depend on how long a notice is.
import ./units { Time }

pub data Step { from: Time, rate: Size }

pub type Pace { pub readonly initial: Size, pub readonly steps: List<Step> = [] }
  claim every j in 0..@steps.size {
    every i in 0..j { @steps[i].from < @steps[j].from }
  }

pub fn Pace.steady(rate: Size) -> Pace { Pace { initial: rate } }

fn Pace.steps_taken(self, second: Time) -> Int {
  claim 0 <= result <= @steps.size
  claim every at, step in @steps { (step.from <= second) == (at < result) }

  @steps.partition_point(step => step.from <= second)
}

pub fn Pace.at(self, second: Time) -> Size {
  taken = @steps_taken(second)
  if taken == 0 { @initial } else { @steps[taken - 1].rate }
}

// The first second after this one in which the rate is different.
pub fn Pace.next_change(self, second: Time) -> Time? {
  claim if result is some(next) { next > second }
  claim every later: Time {
    if second <= later and is_before(later, result) { @at(later) == @at(second) }
  }

  @steps.get(@steps_taken(second))?.from
}

spec fn is_before(second: Int, end: Time?) -> Bool {
  if end is some(time) { second < time }
}

// Gives it this rate from `second` on.
pub fn Pace.change(edit self, second: Time, rate: Size) {
  claim every each: Time {
    @at(each) == if each >= second { rate } else { (old self).at(each) }
  }

  @steps.truncate(@steps_taken(second - 1))
  if rate != @at(second) { @steps.push(Step { from: second, rate }) }
}

// The same from `start` on, with `earlier` as the rate before that.
pub fn Pace.since(self, start: Time, earlier: Size) -> Pace {
  claim every each: Time {
    result.at(each) == if each >= start { @at(each) } else { earlier }
  }

  var rest = Pace.steady(earlier)
  rest.change(start, @at(start))
  rest.steps.extend(@steps[@steps_taken(start)..])
  rest
}

// The same from `start` on, with no trace of what came before.
pub fn Pace.from(self, start: Time) -> Pace { @since(start, @at(start)) }

fn sooner(a: Time?, b: Time?) -> Time? {
  if (a, b) is (some(one), some(other)) { min(one, other) } else { a else b }
}

fn Pace.combine(self, other: Pace, rate_of: fn(Size, Size) -> Size) -> Pace {
  claim every second: Time { result.at(second) == rate_of(@at(second), other.at(second)) }

  var combined = Pace.steady(rate_of(@initial, other.initial))
  var next = sooner(@steps.first()?.from, other.steps.first()?.from)
  while next is some(second) {
    invariant every each: Time {
      if is_before(each, next) { combined.at(each) == rate_of(@at(each), other.at(each)) }
    }

    combined.change(second, rate_of(@at(second), other.at(second)))
    next = sooner(@next_change(second), other.next_change(second))
  }

  combined
}

pub fn Pace.at_most(self, limit: Pace) -> Pace {
  claim every second: Time { result.at(second) == min(@at(second), limit.at(second)) }

  @combine(limit, (a, b) => min(a, b))
}

pub fn Pace.plus(self, other: Pace) -> Pace {
  claim every second: Time { result.at(second) == @at(second) + other.at(second) }

  @combine(other, (a, b) => a + b)
}

// What's left in each second, which is nothing if the other takes more than there is.
pub fn Pace.minus(self, other: Pace) -> Pace {
  claim every second: Time { result.at(second) == max(@at(second) - other.at(second), 0) }

  @combine(other, (a, b) => max(a - b, 0))
}

pub fn Pace.covers(self, other: Pace) -> Bool {
  claim result == every second: Time { @at(second) >= other.at(second) }

  shortfall = other.minus(self)
  shortfall.at(Int.min_value()) == 0 and shortfall.steps.all(step => step.rate == 0)
}

// All that could be sent in the seconds `from..until`, within both paces.
pub spec fn carried(one: Pace, other: Pace, from: Time, until: Time) -> Int {
  decreases until - from
  claim result >= 0

  if from >= until { return 0 }
  carried(one, other, from, until - 1) + min(one.at(until - 1), other.at(until - 1))
}

pub spec fn Pace.total(self, from: Time, until: Time) -> Int { carried(self, self, from, until) }

// While neither pace changes, each second carries the same.
proof fn carried_steadily(
  one: Pace,
  other: Pace,
  from: Time,
  middle: Time,
  until: Time,
  rate: Int,
) {
  require from <= middle <= until
  require every second in middle..until { min(one.at(second), other.at(second)) == rate }
  decreases until - middle
  claim carried(one, other, from, until)
    == carried(one, other, from, middle) + rate * (until - middle)

  if middle < until { carried_steadily(one, other, from, middle, until - 1, rate) }
}

// All that it carries in the seconds `from..until`.
pub fn Pace.megabytes_in(self, from: Time, until: Time) -> Int {
  claim result == @total(from, until)

  var second = from, megabytes = 0
  while second < until {
    end = min(@next_change(second) else until, until)
    proof carried_steadily(self, self, from, second, end, @at(second))
    megabytes += @at(second) * (end - second)
    second = end
  }

  megabytes
}

// When a transfer that keeps within both this pace and `limit` would end, unless that's after the
// deadline. A machine asks this of every survivor, so it allocates nothing.
pub fn Pace.end_of(self, limit: Pace, megabytes: Int, start: Time, deadline: Time) -> Time? {
  require megabytes > 0
  claim (result is not none) == (carried(self, limit, start, deadline) >= megabytes)
  claim if result is some(end) {
    start < end <= deadline
      and carried(self, limit, start, end - 1) < megabytes <= carried(self, limit, start, end)
  }

  var second = start, left = megabytes
  while second < deadline {
    invariant left > 0 and left == megabytes - carried(self, limit, start, second)

    rate = min(@at(second), limit.at(second))
    end = min(sooner(@next_change(second), limit.next_change(second)) else deadline, deadline)
    if rate * (end - second) >= left {
      done = second + left.ceil_div(rate)
      proof carried_steadily(self, limit, start, second, done, rate)
      return done
    }

    proof carried_steadily(self, limit, start, second, end, rate)
    left -= rate * (end - second)
    second = end
  }

  none
}
