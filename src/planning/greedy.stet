// A quick first draft of a plan. It picks a route through the alternatives, and then fills each
// term with the most urgent courses on that route.
import ./graph { Graph, Readiness, Timing }
import ./limits { Limits }
import ./terms { Term, is_before }

// The units of one route to the targets, each with the last term that still finishes by `goal`.
pub fn route(paths: Graph, soonest: Timing, start: Term, goal: Term) -> Timing {
  paths.deadlines(soonest, start, goal, (need, _, due) => {
    // Keeping to options that are sooner than their unit keeps the route out of cycles.
    options = need.options.filter(option => is_before(soonest[option], soonest[need.unit]))
    options.min_by(
      option => (
        due[option] is none,  // One that's on the route already costs nothing more.
        soonest[option] else panic("it's before another"),
        paths.units[option].codes.size + paths.units[option].needs.size,
      )
    )
  })
}

// `due` comes from `route`, and each of its units has to fit in the terms that it runs in. Returns
// none if one of them misses its last run. No unit passes over a seat that it could take. If `due`
// is itself a plan, no unit is later than it was there.
pub fn fill_terms(paths: Graph, due: Timing, start: Term, limits: Limits) -> Timing? {
  var timing = paths.nothing_taken(), readiness = Readiness(paths), term = start
  var ready = graph.in_order(due).filter(at => paths.units[at].needs.is_empty())
  var closing = graph.in_order(due).filter(at => paths.units[at].last_run() is not none)
  while paths.finish(timing) is none {
    closing.retain(at => timing[at] is none)
    if closing.any(at => is_before(paths.units[at].last_run(), term)) { return none }

    var room = limits.in_term(term), unlocked = List<Size>()
    ready.retain(at => {
      unit = paths.units[at]
      if unit.codes.size > room or not unit.runs_in(term) { return true }
      room -= unit.codes.size
      timing[at] = term
      readiness.record(paths, at, next => if due[next] is not none { unlocked.push(next) })
      false
    })

    for at in unlocked {
      ready.insert(ready.partition_point(other => not is_before(due[at], due[other])), at)
    }

    term += 1
  }

  timing
}
