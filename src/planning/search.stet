// Looks for a plan that finishes sooner than the first draft, or for any plan if there's no draft.
// Both are NP-hard, so this tries every way to fill the terms only for as long as its budget lasts.
import ./budget { Budget }
import ./graph { Graph, Need, Timing, someday }
import ./greedy
import ./limits { Limits }
import ./seats
import ./terms { Term, is_before }
import ./tidy

// Improves on `timing` a term at a time. Returns true if it then finishes as soon as any plan can.
pub fn shorten(paths: Graph, edit timing: Timing, start: Term, limits: Limits, steps: Int) -> Bool {
  var search = Search { limits, goal: start, work: Budget(steps) }
  loop {
    search.goal = (paths.finish(timing) else panic("a draft has every target")) - 1
    search.seen.clear()
    var taken = paths.nothing_taken()
    is_found = search.finish_from(paths, edit taken, start) catch _ { return false }
    if not is_found { return true }
    timing = tidy.plan(paths, taken, start, limits) else panic("the search found a plan")
  }
}

// Returns none if there's no plan, and fails if it runs out of steps before it knows.
pub fn find_any(paths: Graph, start: Term, limits: Limits, steps: Int) -> Timing? {
  var search = Search { limits, goal: someday, work: Budget(steps) }, taken = paths.nothing_taken()
  is_found = search.finish_from(paths, edit taken, start) catch _ {
    // The budget may have gone on a route that's too long. One that the targets share is often
    // shorter, so that gets a brief try.
    search = Search { limits, goal: someday, work: Budget(steps / 8) }
    search.served = targets_served(paths, start, edit search.work)
    taken = paths.nothing_taken()
    search.finish_from(paths, edit taken, start)
  }

  if not is_found { return none }

  // What the search placed goes first in each term, so filling in the rest can't make it later.
  regular = limits.regular_from(start)
  rest = paths.soonest(taken, regular)
  goal = paths.finish(rest) else panic("the search left only what can wait")
  var due = greedy.route(paths, rest, regular, goal)
  for at, term in taken { due[at] = term else due[at] }
  tidy.plan(paths, due, start, limits) else panic("no opening that the search used is missed")
}

// Returns true if there's no plan, and false if there's one or it runs out of steps.
pub fn rules_out(paths: Graph, start: Term, limits: Limits, steps: Int) -> Bool {
  var search = Search { limits, goal: someday, work: Budget(steps) }, taken = paths.nothing_taken()
  not (search.finish_from(paths, edit taken, start) catch _ { true })
}

type Search {
  limits: Limits,
  goal: Term,  // The last term that may be used.
  work: Budget,
  served: List<Int>? = none,            // If given, units that serve more targets are tried first.
  seen: Map<List<Bool>, Term> = Map(),  // Sets of units, each with the soonest start tried from it.
}

// Adds to `taken`, from `start` on, until it has every target. If that can't be done by the goal,
// it returns false and leaves `taken` as it was. If the goal is `someday`, it stops as soon as the
// rest can wait until every year is alike, since there's then always another year.
fn Search.finish_from(edit self, paths: Graph, edit taken: Timing, start: Term) -> Bool {
  if paths.finish(taken) is not none { return true }

  @work.spend(paths.units.size)
  done = taken.map(term => term is not none)
  if @seen.get(done) is some(tried) and tried <= start { return false }
  @seen[done] = start

  regular = @limits.regular_from(start)
  unhurried = if @goal == someday { some(paths.soonest(taken, regular)) } else { none }
  if unhurried is some(later) {
    if paths.finish(later) is not none { return true }
    @work.spend(steps_to_time(paths))
  }

  @work.spend(steps_to_time(paths))
  soonest = paths.soonest(taken, start)
  if not is_before(paths.finish(soonest), @goal + 1) { return false }
  if not seats.may_fit(paths, soonest, start, @goal, @limits, edit @work) { return false }

  // Terms in which nothing useful can be taken are skipped.
  useful = if unhurried is some(later) {
    urgent_units(paths, soonest, later, start, regular)
  } else {
    useful_units(paths, paths.targets, soonest, start, @goal)
  }

  term = useful.filter_map(at => soonest[at]).min() else panic("a target is still to be taken")
  due = greedy.route(paths, soonest, start, @goal)
  var open = useful.filter(at => soonest[at] == term).sorted_by(at => due[at] else @goal + 1)
  if @served is some(counts) { open.sort_by(at => -counts[at]) }

  // allow(may-not-terminate): each call spends from the budget, and goes a unit deeper at most.
  @fill(paths, edit taken, term, open, 0, @limits.in_term(term))
}

pub fn steps_to_time(paths: Graph) -> Int {
  paths.units.size + paths.needs.sum(need => need.options.size)
}

// Tries each way to give the term's `room` to the units in `open[from..]`, most urgent first.
fn Search.fill(
  edit self,
  paths: Graph,
  edit taken: Timing,
  term: Term,
  open: [Size],
  from: Size,
  room: Int,
) -> Bool {
  @work.spend(open.size)

  // Taking a course early never hurts, so a term is only closed once nothing more fits.
  if open.all(at => taken[at] is not none or paths.units[at].codes.size > room) {
    return @finish_from(paths, edit taken, term + 1)
  }

  for position in from..open.size {
    at = open[position]
    size = paths.units[at].codes.size
    if size > room { continue }
    taken[at] = term
    if @fill(paths, edit taken, term, open, position + 1, room - size) { return true }
    taken[at] = none
  }

  false
}

// How many targets each unit could lead to.
fn targets_served(paths: Graph, start: Term, edit work: Budget) -> List<Int> {
  work.spend(paths.targets.size * steps_to_time(paths))
  soonest = paths.soonest(paths.nothing_taken(), start)
  var served = List.filled(paths.units.size, 0)
  for target in paths.targets {
    for at in useful_units(paths, [target], soonest, start, someday) { served[at] += 1 }
  }

  served
}

// The units that are still to be taken, and could be on some route to `ends` by `goal`.
fn useful_units(
  paths: Graph,
  ends: [Size],
  soonest: Timing,
  start: Term,
  goal: Term,
) -> List<Size> {
  to_take = ends.filter(at => not is_before(soonest[at], start))
  leading_to(paths, to_take, soonest, goal, need => need.is_met(soonest, start))
}

// The units with a last run that a target may depend on, and what leads to them. `later` has the
// units that could all be put off until the `regular` years.
fn urgent_units(
  paths: Graph,
  soonest: Timing,
  later: Timing,
  start: Term,
  regular: Term,
) -> List<Size> {
  at_risk = paths.targets.filter(at => later[at] is none)
  wanted = leading_to(paths, at_risk, soonest, someday, need => need.is_met(later, someday))
  useful_units(
    paths,
    wanted.filter(at => paths.units[at].last_run() is not none),
    soonest,
    start,
    regular,
  )
}

// `ends`, and each option that's sooner than `goal` for an unmet need on the way to them.
fn leading_to(
  paths: Graph,
  ends: [Size],
  soonest: Timing,
  goal: Term,
  is_met: fn(Need) -> Bool,
) -> List<Size> {
  var useful = Set.of(ends)
  var pending = useful.keys()
  while pending.pop() is some(at) {
    for position in paths.units[at].needs {
      need = paths.needs[position]
      if is_met(need) { continue }
      for option in need.options {
        if useful.has(option) or not is_before(soonest[option], goal) { continue }
        useful.add(option)
        pending.push(option)
      }
    }
  }

  useful.keys()
}
