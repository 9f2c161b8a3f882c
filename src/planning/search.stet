// Two searches: for a plan that finishes sooner than a draft, and for any plan if there's no draft.
// Both are NP-hard, so each backtracks only for as long as its budget lasts.
import ./backtracking { Next }
import ./budget { Budget }
import ./filling
import ./graph { Graph, Need, Timing, someday }
import ./greedy
import ./limits { Limits }
import ./seats
import ./terms { Term, is_before }

// ## A shorter plan

// Improves on `timing` a term at a time. Returns true if it then finishes as soon as any plan can.
pub fn shorten(paths: Graph, edit timing: Timing, start: Term, limits: Limits, steps: Int) -> Bool {
  var work = Budget(steps)
  loop {
    goal = (paths.finish(timing) else panic("a draft has every target")) - 1
    found = backtracking.run(paths, start, limits, edit work, (taken, from, left) => {
      toward_goal(paths, taken, from, goal, limits, edit left)
    }) catch _ {
      return false
    }

    sooner = found else return true
    timing =
      filling.without_waste(paths, sooner, start, limits) else panic("the search found a plan")
  }
}

// The next step toward having every target by `goal`.
fn toward_goal(
  paths: Graph,
  taken: Timing,
  start: Term,
  goal: Term,
  limits: Limits,
  edit work: Budget,
) -> Next {
  work.spend(paths.cost_of_soonest())
  soonest = paths.soonest(taken, start)
  if not is_before(paths.finish(soonest), goal + 1) { return :go_back }
  if not seats.may_fit_by(paths, soonest, start, goal, limits, edit work) { return :go_back }

  useful = useful_units(paths, paths.targets, soonest, start, goal)
  fill_first_term(paths, useful, soonest, start, goal)
}

// ## Any plan

// If the search gives up, a second try gets the steps divided by this. It's meant to find a route
// that fits with little backtracking, and every refusal that stays uncertain has to wait for it, so
// it's kept brief.
const second_try_divisor = 8

// Returns none if there's no plan, and fails if it runs out of steps before it knows.
pub fn find_any(paths: Graph, start: Term, limits: Limits, steps: Int) -> Timing? {
  found = place_urgent(paths, start, limits, steps) catch _ {
    // The budget may have gone on a route that's too long, and a shared one is often shorter.
    place_urgent_shared_first(paths, start, limits, steps / second_try_divisor)
  }

  taken = try found

  // What the search placed goes first in each term, so filling in the rest can't make it later.
  regular = limits.regular_from(start)
  rest = paths.soonest(taken, regular)
  goal = paths.finish(rest) else panic("the search left only what can wait")
  var due = greedy.route(paths, rest, regular, goal)
  for at, term in taken { due[at] = term else due[at] }
  filling.without_waste(paths, due, start, limits)
    else panic("no opening that the search used is missed")
}

// Returns true if there's no plan, and false if there's one or it runs out of steps.
pub fn rules_out(paths: Graph, start: Term, limits: Limits, steps: Int) -> Bool {
  found = place_urgent(paths, start, limits, steps) catch _ { return false }
  found is none
}

// Returns terms for enough units that the rest can wait, or none if there's no plan.
fn place_urgent(paths: Graph, start: Term, limits: Limits, steps: Int) -> Timing? {
  var work = Budget(steps)
  backtracking.run(paths, start, limits, edit work, (taken, from, left) => {
    toward_any_plan(paths, taken, from, limits, edit left)
  })
}

// The same, but in each term it first tries the units that serve the most targets.
fn place_urgent_shared_first(paths: Graph, start: Term, limits: Limits, steps: Int) -> Timing? {
  var work = Budget(steps)
  served = targets_served(paths, start, edit work)
  backtracking.run(paths, start, limits, edit work, (taken, from, left) => {
    var next = toward_any_plan(paths, taken, from, limits, edit left)
    if edit next is :fill(_, open) { open.sort_by(at => -served[at]) }
    next
  })
}

// The next step toward any plan. It stops as soon as the rest can wait until every year is alike,
// since there's then always another year.
fn toward_any_plan(
  paths: Graph,
  taken: Timing,
  start: Term,
  limits: Limits,
  edit work: Budget,
) -> Next {
  regular = limits.regular_from(start)
  later = paths.soonest(taken, regular)
  if paths.finish(later) is not none { return :stop }

  work.spend(2 * paths.cost_of_soonest())  // For `later` and `soonest`.
  soonest = paths.soonest(taken, start)
  if paths.finish(soonest) is none { return :go_back }
  if not seats.may_ever_fit(paths, soonest, start, limits, edit work) { return :go_back }

  urgent = urgent_units(paths, soonest, later, start, regular)
  fill_first_term(paths, urgent, soonest, start, someday)
}

// The units with a last run that a target may depend on, and what leads to them. `later` has the
// units that could all be put off until the `regular` years.
fn urgent_units(
  paths: Graph,
  soonest: Timing,
  later: Timing,
  start: Term,
  regular: Term,
) -> List<Size> {
  at_risk = paths.targets.filter(at => later[at] is none)
  wanted = leading_to(paths, at_risk, soonest, someday, need => need.is_met(later, someday))
  useful_units(
    paths,
    wanted.filter(at => paths.units[at].last_run() is not none),
    soonest,
    start,
    regular,
  )
}

// How many targets each unit could lead to.
fn targets_served(paths: Graph, start: Term, edit work: Budget) -> List<Int> {
  work.spend(paths.targets.size * paths.cost_of_soonest())
  soonest = paths.soonest(paths.nothing_taken(), start)
  var served = List.filled(paths.units.size, 0)
  for target in paths.targets {
    for at in useful_units(paths, [target], soonest, start, someday) { served[at] += 1 }
  }

  served
}

// ## What both searches use

// Skips to the first term in which one of `units` can be taken, and offers it to those that can,
// in the order that they're due for finishing by `goal`.
fn fill_first_term(paths: Graph, units: [Size], soonest: Timing, start: Term, goal: Term) -> Next {
  term = units.filter_map(at => soonest[at]).min() else panic("a target is still to be taken")
  due = greedy.route(paths, soonest, start, goal)
  :fill(term, units.filter(at => soonest[at] == term).sorted_by(at => due[at] else goal + 1))
}

// The units that are still to be taken, and could be on some route to `ends` by `goal`.
fn useful_units(
  paths: Graph,
  ends: [Size],
  soonest: Timing,
  start: Term,
  goal: Term,
) -> List<Size> {
  to_take = ends.filter(at => not is_before(soonest[at], start))
  leading_to(paths, to_take, soonest, goal, need => need.is_met(soonest, start))
}

// `ends`, and each option that's sooner than `goal` for an unmet need on the way to them.
fn leading_to(
  paths: Graph,
  ends: [Size],
  soonest: Timing,
  goal: Term,
  is_met: fn(Need) -> Bool,
) -> List<Size> {
  var useful = Set.of(ends)
  var pending = useful.keys()
  while pending.pop() is some(at) {
    for position in paths.units[at].needs {
      need = paths.needs[position]
      if is_met(need) { continue }
      for option in need.options {
        if useful.has(option) or not is_before(soonest[option], goal) { continue }
        useful.add(option)
        pending.push(option)
      }
    }
  }

  useful.keys()
}
