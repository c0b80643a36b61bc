// A pace is checked against a plain list of the rate in each second.
import ./booking { pace_of }

type Flow = Int where 0 <= it <= 4
type Second = Int where 0 <= it <= 12
type Rates = List<Flow> where 1 <= it.size <= 10

fn rate_in(rates: [Int], second: Int) -> Int { rates[min(second, rates.size - 1)] }

test "paces are combined second by second" (first: Rates, second: Rates, start: Second) {
  (a, b) = (first.map(each => Int(each)), second.map(each => Int(each)))
  (one, other) = (pace_of(a), pace_of(b))
  for at in 0..12 {
    (x, y) = (rate_in(a, at), rate_in(b, at))
    expect one.at(at) == x
    expect one.at_most(other).at(at) == min(x, y)
    expect one.plus(other).at(at) == x + y
    expect one.minus(other).at(at) == max(x - y, 0)
    expect one.since(start, 9).at(at) == if at < start { 9 } else { x }
  }

  expect one.covers(other)
    == List.filled_by(12, at => rate_in(a, at) >= rate_in(b, at)).all(it => it)

  // No step is kept that changes nothing.
  expect one.plus(other).minus(other) == one
}

test "a transfer ends in the second that carries its last megabyte" (
  first: Rates,
  second: Rates,
  start: Second,
  deadline: Second,
) {
  (a, b) = (first.map(each => Int(each)), second.map(each => Int(each)))
  (one, other) = (pace_of(a), pace_of(b))
  var sent = 0
  for at in Int(start)..Int(deadline) {
    for _ in 0..min(rate_in(a, at), rate_in(b, at)) {
      sent += 1
      expect one.end_of(other, sent, start, deadline) == at + 1
    }
  }

  expect one.end_of(other, sent + 1, start, deadline) is none
  expect one.at_most(other).megabytes_in(start, deadline) == sent
}
