import ./units { Megabytes, ResultId, Seconds }

// 1,000 MB can get out.
const outlook = Outlook { seconds: 100, total_rate: 10, top_rate: 10, booked_megabytes: 0 }

// Each item has a size, a cost and the seconds left to run. Returns the chosen ones' positions.
fn chosen(items: [(Megabytes, Seconds, Int)], given: Outlook = outlook) -> List<Int> {
  var candidates = List<Candidate>()
  for at, (size, cost, seconds_left) in items {
    parcel = Parcel { id: ResultId(at), size, cost }
    candidates.push(Candidate { parcel, megabytes: size, seconds_left })
  }

  best_greedy(candidates, given).map(each => Int(each.parcel.id))
}

test "two dense results beat one that costs more than either" {
  expect chosen([(1000, 500, 0), (500, 300, 0), (500, 400, 0)]) == [2, 1]
}

test "a small, dense result doesn't crowd out a precious one" {
  expect chosen([(1, 10, 0), (1000, 5000, 0)]) == [1]
}

test "a task is finished only if that leaves time to send its output" {
  expect chosen([(100, 900, 90)]) == [0]
  expect chosen([(101, 900, 90)]) == []
}

test "short tasks beat a long one that costs more than either" {
  expect chosen([(1, 500, 95), (10, 300, 40), (10, 400, 40)]) == [2, 1]
}

test "the outputs of tasks wait for each other" {
  expect chosen([(400, 900, 50), (200, 100, 10)]) == [0]
}

test "it allows for slow receivers, earlier bids and having nobody to send to" {
  expect chosen([(501, 900, 0), (500, 1, 0)], Outlook { ..outlook, top_rate: 5 }) == [1]
  expect chosen([(501, 900, 0), (500, 1, 0)], Outlook { ..outlook, booked_megabytes: 500 }) == [1]
  expect chosen([(1, 900, 0)], Outlook { ..outlook, total_rate: 0, top_rate: 0 }) == []
}

type SmallSize = Int where 1 <= it <= 1200
type Results = List<(SmallSize, u16)> where it.size <= 8

test "a choice of results fits, and is worth at least half of the best one" (results: Results) {
  picks = chosen(results.map(((size, cost)) => (Megabytes(size), Seconds(cost), 0)))
  expect picks.sum(at => Int(results[at].0)) <= 1000
  for subset in 0..(1 << results.size) {
    var size = 0, cost = 0
    for at, each in results {
      if ((subset >> at) & 1) == 0 { continue }
      size += each.0
      cost += each.1
    }

    if size <= 1000 { expect 2 * picks.sum(at => Int(results[at].1)) >= cost }
  }
}
