// Drafts a plan that reaches a student's targets within their limit for each term.
import ./budget { Budget }
import ./courses { Catalog, Code, Schedule, Standing }
import ./filling
import ./graph { Graph, someday }
import ./greedy
import ./rules
import ./search
import ./terms { Term }

const search_steps = 2_000_000

// How much of the catalog `never_fit` may read in all, as it builds a graph for each target. Each
// of those steps looks up a code by its text, and so is slower than a search's. With fewer of them,
// reading doesn't take far longer than the searching that it's for.
const reading_steps = search_steps / 4

pub data Plan {
  schedule: Schedule,
  is_shortest: Bool,  // Whether it's known that no plan finishes sooner.
}

// Its last term, or none if there's nothing left to take.
pub fn Plan.finish(self) -> Term? { @schedule.values().max() }

pub type Draft =
  | planned(Plan)
  | ruled_out  // The student's limits allow no plan.
  | undecided  // The search gave up before it found a plan or ruled one out.

pub fn Draft.plan(self) -> Plan? {
  if self is :planned(plan) { plan } else { none }
}

// It's false if the search gave up, with or without a plan.
pub fn Draft.is_certain(self) -> Bool {
  match self {
    :planned(plan) => plan.is_shortest
    :ruled_out => true
    :undecided => false
  }
}

pub fn draft(catalog: Catalog, standing: Standing, targets: [Code]) -> Draft {
  claim if result is :planned(plan) {
    rules.is_possible(catalog, standing, plan.schedule)
      and rules.reaches(standing, plan.schedule, targets)
      and rules.is_within_limit(plan.schedule, standing.limits)
  }

  proposed = propose(catalog, standing, targets)
  if proposed is :planned(plan) {
    is_right = rules.check_possible(catalog, standing, plan.schedule)
      and rules.check_reaches(standing, plan.schedule, targets)
      and rules.check_limit(plan.schedule, standing.limits)
    if not is_right { panic("a drafted plan broke a rule") }
  }

  proposed
}

fn propose(catalog: Catalog, standing: Standing, targets: [Code]) -> Draft {
  paths = fitted(catalog, standing, targets)
  if paths.targets.is_empty() {
    return :planned(Plan { schedule: Schedule(), is_shortest: true })
  }

  Standing { next_term: start, limits, .. } = standing
  soonest = paths.soonest(paths.nothing_taken(), start)
  goal = paths.finish(soonest) else return :ruled_out

  // If a draft misses a course's last opening, the next puts such courses before all else.
  drafted = filling.without_waste(paths, greedy.route(paths, soonest, start, goal), start, limits)
    else filling.without_waste(paths, greedy.route(paths, soonest, start, someday), start, limits)
    else (search.find_any(paths, start, limits, search_steps) catch _ { return :undecided })
  var timing = drafted else return :ruled_out
  is_shortest =
    paths.finish(timing) == goal or search.shorten(paths, edit timing, start, limits, search_steps)
  :planned(Plan { schedule: paths.schedule(timing), is_shortest })
}

// The targets that no plan could reach, even if each were the only one. It leaves out any that the
// search gives up on.
pub fn never_fit(catalog: Catalog, standing: Standing, targets: [Code]) -> List<Code> {
  Standing { next_term: start, limits, .. } = standing
  paths = fitted(catalog, standing, targets)
  soonest = paths.schedule(paths.soonest(paths.nothing_taken(), start))
  unhurried = paths.schedule(paths.soonest(paths.nothing_taken(), limits.regular_from(start)))

  // If a target can wait until every year is alike, there's always another year for it.
  at_risk = targets.filter(code => not standing.credited.has(code) and not unhurried.has(code))
  var unfit = at_risk.filter(code => not soonest.has(code))

  // The rest share one search's steps, and reading their own parts of the catalog has a limit too.
  unsettled = at_risk.filter(code => soonest.has(code))
  var reading = Budget(reading_steps)
  for code in unsettled {
    own = fitted(catalog, standing, [code])
    if search.rules_out(own, start, limits, search_steps / unsettled.size) { unfit.push(code) }

    // Building the graph visited each unit and each option, as `soonest` does.
    reading.spend(own.cost_of_soonest()) catch _ { break }
  }

  unfit
}

// For this student, a group doesn't run in a term that it doesn't fit in.
pub fn fitted(catalog: Catalog, standing: Standing, targets: [Code]) -> Graph {
  var paths = Graph(catalog, standing, targets)
  for edit unit in paths.units { unit.require_room(standing.limits, unit.codes.size) }
  paths
}
