// Improves on the greedy plans, by a search for the best choice and order of results and tasks.
import ./plan { Candidate, Load, Outlook }
import ./units { ResultId }

// Every choice is tried for this many results and tasks. Each one more can triple the time.
const search_size = 8

// Returns the candidates to try for, with the tasks in the order in which to run them. A task with
// a checkpoint can leave in either of two forms, and saving both is worth no more than saving its
// output. So a plan has at most one form of each.
//
// A search among the costliest candidates replaces the greedy plan only if it does better, since a
// greedy plan does the most valuable things first.
pub fn best_plan(candidates: [Candidate], outlook: Outlook) -> List<Candidate> {
  if outlook.top_rate <= 0 or outlook.seconds <= 0 { return [] }
  possible = candidates.filter(each => Load(outlook).plus(each, outlook) is not none)
  if possible.any(each => each.parcel.id.is_checkpoint()) {
    return best_with_checkpoints(possible, outlook)
  }

  greedy = plan.best_greedy(possible, outlook)

  // Among many, the search's plans are tighter for little gain, and do worse against rivals.
  if possible.size > search_size or greedy.size == possible.size { return greedy }
  best_of([greedy, search_costliest(possible, possible, outlook)])
}

// There are three greedy plans, which prefer outputs, checkpoints, and the quicker to pay.
fn best_with_checkpoints(candidates: [Candidate], outlook: Outlook) -> List<Candidate> {
  works = candidates.group_by(each => each.parcel.id.work()).values()
  quickest = one_of_each(works, each => plan.cost_per_second(each, outlook))
  best_of([
    plan.best_greedy(candidates.filter(each => not each.parcel.id.is_checkpoint()), outlook),
    plan.best_greedy(
      one_of_each(works, each => if each.parcel.id.is_checkpoint() { 1.0 } else { 0.0 }),
      outlook,
    ),
    plan.best_greedy(quickest, outlook),
    search_costliest(candidates, quickest, outlook),
  ])
}

fn best_of(plans: [List<Candidate>]) -> List<Candidate> {
  plans.max_by(each => plan.total_cost(each)) else panic("there are several")
}

fn one_of_each(works: [List<Candidate>], merit: fn(Candidate) -> F64) -> List<Candidate> {
  works.map(forms => forms.max_by(merit) else panic("a group isn't empty"))
}

// The best choice among the costliest works, followed by what still fits of the others.
fn search_costliest(
  candidates: [Candidate],
  others: [Candidate],
  outlook: Outlook,
) -> List<Candidate> {
  var costliest = List<ResultId>()
  for each in candidates.sorted_by(each => -each.parcel.cost) {
    if costliest.size == search_size { break }
    costliest.push_unique(each.parcel.id.work())
  }

  var order = candidates.filter(each => costliest.has(each.parcel.id.work()))
  order.sort_by(each => turn_of(each, outlook))
  var found = Search { order, outlook }
  found.explore(0, Load(outlook), 0)
  rest = others.filter(each => not has_form_of(found.best, each))
  plan.fill(found.best + rest.sorted_by(each => -each.density()), outlook)
}

// Johnson's rule, which gets any set through the processor and then the link soonest: first those
// that take longer to send than to make, the quickest to make first, and then the rest, the
// quickest to send last.
fn turn_of(candidate: Candidate, outlook: Outlook) -> (Int, Int) {
  if candidate.seconds_left * outlook.total_rate < candidate.megabytes {
    (0, candidate.seconds_left)
  } else {
    (1, -candidate.megabytes)
  }
}

fn has_form_of(chosen: [Candidate], candidate: Candidate) -> Bool {
  chosen.any(each => each.parcel.id.work() == candidate.parcel.id.work())
}

data Search {
  order: List<Candidate>,
  outlook: Outlook,
  chosen: List<Candidate> = [],
  best: List<Candidate> = [],
  best_cost: Int = -1,
}

// Tries each way to add to what's chosen, from this position in the order on.
fn Search.explore(edit self, from: Int, load: Load, cost: Int) {
  if cost > @best_cost {
    @best = @chosen
    @best_cost = cost
  }

  var at_most = cost + plan.total_cost(@order[from..])
  for at in from..@order.size {
    if at_most <= @best_cost { return }
    each = copy @order[at]
    at_most -= each.parcel.cost
    if has_form_of(@chosen, each) { continue }
    more = load.plus(each, @outlook) else continue
    @chosen.push(each)
    @explore(at + 1, more, cost + each.parcel.cost)
    _ = @chosen.pop()
  }
}
