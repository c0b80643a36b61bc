// Plays a scenario to its end.
import ./ledger { Entry, Remains }
import ./scenario { Scenario }
import ./shelf { Shelf }

// No machine acts on its notice yet, so everything is lost.
pub fn run(setup: Scenario) -> List<Entry> {
  works = setup.works()
  unfinished_tasks = Set.of(works.filter(work => work.seconds_left > 0).map(work => work.parcel.id))
  remains = List.filled(setup.machines.size, Remains { shelf: Shelf.new(), unfinished_tasks })
  ledger.settle(setup, works, remains)
}
