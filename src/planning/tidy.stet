// Takes the waste out of a draft: courses that it doesn't need, and seats that it passes over.
import ./graph { Graph, Timing }
import ./greedy
import ./limits { Limits }
import ./terms { Term, is_before }

// The same as `greedy.fill_terms`, but the plan has no waste. Dropping a course frees a seat, and
// filling that may leave another course needless, so the two take turns until neither can.
pub fn plan(paths: Graph, due: Timing, start: Term, limits: Limits) -> Timing? {
  var timing = try greedy.fill_terms(paths, due, start, limits)
  loop {
    fewer = trimmed(paths, timing)
    if fewer == timing { return timing }
    timing = greedy.fill_terms(paths, fewer, start, limits) else panic("no unit is made later")
  }
}

// Leaves out what the targets can do without. It goes from last to first, since dropping a unit
// may free those before it.
fn trimmed(paths: Graph, timing: Timing) -> Timing {
  var kept = copy timing
  for at in reverse graph.in_order(timing) {
    is_relied_on = paths.units[at].meets.any(position => {
      need = paths.needs[position]
      kept[need.unit] is not none
        and not need.options.any(other => other != at and is_before(kept[other], kept[need.unit]))
    })

    if not is_relied_on and not paths.targets.has(at) { kept[at] = none }
  }

  kept
}
