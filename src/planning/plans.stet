// Drafts a plan that reaches a student's targets within their course limit.
import ./courses { Catalog, Code, Schedule, Standing }
import ./graph { Graph, Timing }
import ./greedy
import ./rules
import ./search
import ./terms { Term, is_before }

const search_steps = 2_000_000

pub data Plan {
  schedule: Schedule,
  is_shortest: Bool,  // Whether it's known that no plan finishes sooner.
}

// Its last term, or none if there's nothing left to take.
pub fn Plan.finish(self) -> Term? { @schedule.values().max() }

// Returns none if every route to some target has a group that's larger than the limit.
pub fn draft(catalog: Catalog, standing: Standing, targets: [Code]) -> Plan? {
  claim if result is some(plan) {
    rules.is_possible(catalog, standing, plan.schedule)
      and rules.reaches(standing, plan.schedule, targets)
      and rules.is_within_limit(plan.schedule, standing.limits)
  }

  plan = try propose(catalog, standing, targets)
  is_right = rules.check_possible(catalog, standing, plan.schedule)
    and rules.check_reaches(standing, plan.schedule, targets)
    and rules.check_limit(plan.schedule, standing.limits)
  if not is_right { panic("a drafted plan broke a rule") }
  plan
}

fn propose(catalog: Catalog, standing: Standing, targets: [Code]) -> Plan? {
  var paths = Graph(catalog, standing, targets)
  if paths.targets.is_empty() { return Plan { schedule: Schedule(), is_shortest: true } }

  limit = standing.limits.usual

  // For this student, a group that doesn't fit in a term never runs.
  for edit unit in paths.units {
    if unit.codes.size > limit { unit.seasons.clear() }
  }

  start = standing.next_term
  soonest = paths.soonest(paths.nothing_taken(), start)
  goal = try paths.finish(soonest)
  var timing = greedy.fill_terms(paths, greedy.route(paths, soonest, start, goal), start, limit)
  is_shortest =
    paths.finish(timing) == goal or search.shorten(paths, edit timing, start, limit, search_steps)
  Plan { schedule: paths.schedule(trimmed(paths, timing)), is_shortest }
}

// Leaves out what the targets can do without. It goes from last to first, since dropping a unit
// may free those before it.
fn trimmed(paths: Graph, timing: Timing) -> Timing {
  var kept = copy timing
  for at in reverse graph.in_order(timing) {
    is_relied_on = paths.units[at].meets.any(position => {
      need = paths.needs[position]
      kept[need.unit] is not none
        and not need.options.any(other => other != at and is_before(kept[other], kept[need.unit]))
    })

    if not is_relied_on and not paths.targets.has(at) { kept[at] = none }
  }

  kept
}
