// The copies that a machine has received, whole or in part.
import ./units { Parcel, ResultId }

data Copy { parcel: Parcel, held: Int }

pub type Shelf { copies: Map<ResultId, Copy> = Map() }
  claim every id, each in @copies { each.parcel.id == id and 0 < each.held <= each.parcel.size }

pub fn Shelf.new() -> Shelf {
  claim every id: ResultId { result.held(id) == 0 }

  Shelf {}
}

// How many megabytes of the result are here, counting from its beginning.
pub fn Shelf.held(self, id: ResultId) -> Int { @copies.get(id)?.held else 0 }

pub spec fn Shelf.total(self) -> Int { @copies.values().sum(each => each.held) }

pub fn Shelf.whole_copies(self) -> List<Parcel> {
  // A partial copy is never passed on as if it were whole.
  claim every parcel in result { @held(parcel.id) == parcel.size }

  @copies.filter_map((_, each) => if each.held == each.parcel.size { each.parcel } else { none })
}

// Stores the megabytes in `from..to`, and returns whether it could.
pub fn Shelf.add(edit self, parcel: Parcel, from: Int, to: Int) -> Bool {
  // A copy grows only at its end, so it has no gaps, and nothing in it is counted twice.
  claim result == (from == (old self).held(parcel.id) and from < to <= parcel.size)
  claim every id: ResultId {
    @held(id) == if result and id == parcel.id { to } else { (old self).held(id) }
  }

  claim @total() == (old self).total() + if result { to - from } else { 0 }

  if from != @held(parcel.id) or not from < to <= parcel.size { return false }
  @copies[parcel.id] = Copy { parcel, held: to }
  true
}

test "a piece that's repeated, early or past the end isn't stored" {
  parcel = Parcel { id: ResultId(0), size: 30, cost: 1 }
  var shelf = Shelf.new()
  expect shelf.add(parcel, 0, 10)
  expect not shelf.add(parcel, 0, 10)
  expect not shelf.add(parcel, 20, 30)
  expect not shelf.add(parcel, 10, 31)
  expect shelf.held(parcel.id) == 10 and shelf.whole_copies() == []
  expect shelf.add(parcel, 10, 30)
  expect shelf.held(parcel.id) == 30 and shelf.whole_copies() == [parcel]
}
