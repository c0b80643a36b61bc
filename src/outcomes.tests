// Plays a scenario, and picks out what a test wants to know of its end.
import ./ledger { Entry, Fate }
import ./scenario { Scenario }
import ./simulation

pub fn entries(setup: Scenario, seed: u64) -> List<Entry> {
  simulation.run(setup, seed, (_, _) => {})
}

// In the file's order, with each machine's results before its tasks.
pub fn fates(setup: Scenario, seed: u64) -> List<Fate> {
  entries(setup, seed).map(entry => entry.fate)
}

// Lists what was saved, as "name@holder".
pub fn escaped(setup: Scenario, seed: u64) -> List<Text> {
  entries(setup, seed).filter_map(entry => {
    :saved(holder) = entry.fate else return none
    "{entry.work.name}@{setup.name_of(holder)}"
  })
}

// Lists all the rest, as "home/name".
pub fn lost(setup: Scenario, seed: u64) -> List<Text> {
  entries(setup, seed).filter_map(entry => {
    if entry.fate is :saved(_) { return none }
    "{setup.name_of(entry.work.home)}/{entry.work.name}"
  })
}

pub fn preserved(setup: Scenario, seed: u64) -> Int {
  entries(setup, seed).sum(entry => entry.preserved())
}
