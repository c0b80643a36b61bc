// The bandwidth that a transfer may use: `first` megabytes in its first second, and `rate` in each
// one after. They differ when it starts in the second in which another ends. With a single rate,
// it would have to leave the rest of that second idle, or else crawl at that rate to its end.
pub data Pace { first: Int, rate: Int }

pub fn Pace.steady(rate: Int) -> Pace { Pace { first: rate, rate } }

pub fn Pace.megabytes_in(self, seconds: Int) -> Int {
  if seconds <= 0 { 0 } else { @first + @rate * (seconds - 1) }
}

// Whether a transfer could start at this pace, and send this much in time.
pub fn Pace.can_send(self, megabytes: Int, seconds: Int) -> Bool {
  @first > 0 and @rate >= 0 and @megabytes_in(seconds) >= megabytes
}

pub fn Pace.covers(self, other: Pace) -> Bool { @first >= other.first and @rate >= other.rate }

pub fn Pace.at_most(self, limit: Pace) -> Pace {
  Pace { first: min(@first, limit.first), rate: min(@rate, limit.rate) }
}

pub fn Pace.plus(self, other: Pace) -> Pace {
  Pace { first: @first + other.first, rate: @rate + other.rate }
}

pub fn Pace.minus(self, other: Pace) -> Pace {
  Pace { first: @first - other.first, rate: @rate - other.rate }
}
