// Fills the terms with a route's courses, and leaves no waste: no course that the plan doesn't
// need, and no seat that it passes over.
import ./graph { Graph, Timing }
import ./greedy
import ./limits { Limits }
import ./swaps
import ./terms { Term, is_before }

// Makes a plan from the units in `due`, or returns none if one of them misses its last run.
// Dropping or swapping courses frees seats, and filling those may leave other courses needless, so
// it goes on until none is.
pub fn without_waste(paths: Graph, due: Timing, start: Term, limits: Limits) -> Timing? {
  var timing = try greedy.fill_terms(paths, due, start, limits)
  loop {
    var fewer = trimmed(paths, timing)
    if fewer == timing {
      fewer = swaps.one_for_several(paths, timing, start, limits) else return timing
    }

    timing = greedy.fill_terms(paths, fewer, start, limits) else panic("no unit is made later")
  }
}

// Leaves out what the targets can do without. It goes from last to first, since dropping a unit
// may free those before it.
fn trimmed(paths: Graph, timing: Timing) -> Timing {
  var kept = copy timing
  for at in reverse graph.in_order(timing) {
    is_relied_on = paths.units[at].meets.any(position => {
      need = paths.needs[position]
      kept[need.unit] is not none
        and not need.options.any(other => other != at and is_before(kept[other], kept[need.unit]))
    })

    if not is_relied_on and not paths.targets.has(at) { kept[at] = none }
  }

  kept
}
