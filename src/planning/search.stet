// Looks for a plan that finishes sooner than the first draft. With a course limit that's NP-hard,
// so this tries every way to fill the terms only for as long as its budget lasts.
import ./budget { Budget }
import ./graph { Graph, Timing }
import ./greedy
import ./limits { Limits }
import ./seats
import ./terms { Term, is_before }

// Improves on `timing` a term at a time. Returns true if it then finishes as soon as any plan can.
pub fn shorten(paths: Graph, edit timing: Timing, start: Term, limits: Limits, steps: Int) -> Bool {
  var search = Search { limits, goal: start, work: Budget(steps) }
  loop {
    search.goal = (paths.finish(timing) else panic("a draft has every target")) - 1
    search.seen.clear()
    var taken = paths.nothing_taken()
    is_found = search.finish_from(paths, edit taken, start) catch _ { return false }
    if not is_found { return true }
    timing = taken
  }
}

type Search {
  limits: Limits,
  goal: Term,  // The last term that may be used.
  work: Budget,
  seen: Map<List<Bool>, Term> = Map(),  // Sets of units, each with the soonest start tried from it.
}

// Adds to `taken`, from `start` on, until it has every target. If that can't be done by the goal,
// it returns false and leaves `taken` as it was.
fn Search.finish_from(edit self, paths: Graph, edit taken: Timing, start: Term) -> Bool {
  if paths.finish(taken) is not none { return true }

  @work.spend(paths.units.size)
  done = taken.map(term => term is not none)
  if @seen.get(done) is some(tried) and tried <= start { return false }
  @seen[done] = start

  @work.spend(paths.units.size + paths.needs.sum(need => need.options.size))
  soonest = paths.soonest(taken, start)
  if not is_before(paths.finish(soonest), @goal + 1) { return false }
  if not seats.may_fit(paths, soonest, start, @goal, @limits, edit @work) { return false }

  // Terms in which nothing useful can be taken are skipped.
  useful = useful_units(paths, soonest, start, @goal)
  term = useful.filter_map(at => soonest[at]).min() else panic("a target is still to be taken")
  due = greedy.route(paths, soonest, start, @goal)
  open = useful.filter(at => soonest[at] == term).sorted_by(at => due[at] else @goal + 1)

  // allow(may-not-terminate): each call spends from the budget, and goes a unit deeper at most.
  @fill(paths, edit taken, term, open, 0, @limits.in_term(term))
}

// Tries each way to give the term's `room` to the units in `open[from..]`, most urgent first.
fn Search.fill(
  edit self,
  paths: Graph,
  edit taken: Timing,
  term: Term,
  open: [Size],
  from: Size,
  room: Int,
) -> Bool {
  @work.spend(open.size)

  // Taking a course early never hurts, so a term is only closed once nothing more fits.
  if open.all(at => taken[at] is not none or paths.units[at].codes.size > room) {
    return @finish_from(paths, edit taken, term + 1)
  }

  for position in from..open.size {
    at = open[position]
    size = paths.units[at].codes.size
    if size > room { continue }
    taken[at] = term
    if @fill(paths, edit taken, term, open, position + 1, room - size) { return true }
    taken[at] = none
  }

  false
}

// The units that are still to be taken, and could be on some route that ends by `goal`.
fn useful_units(paths: Graph, soonest: Timing, start: Term, goal: Term) -> List<Size> {
  var useful = Set.of(paths.targets.filter(at => not is_before(soonest[at], start)))
  var pending = useful.keys()
  while pending.pop() is some(at) {
    for position in paths.units[at].needs {
      need = paths.needs[position]
      if need.is_met(soonest, start) { continue }
      for option in need.options {
        if useful.has(option) or not is_before(soonest[option], goal) { continue }
        useful.add(option)
        pending.push(option)
      }
    }
  }

  useful.keys()
}
