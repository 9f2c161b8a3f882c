// Finds one course that would do for two or more of a plan's, with the rest left in their terms.
//
// It needn't try every set to take out. If a set can go, then so can its last two alone, since
// nothing else in it relies on them. More only have to go to free a seat for the stand-in, and then
// it's one unit of that term, with whatever can't do without it.
import ./graph { Graph, Timing }
import ./limits { Limits }
import ./terms { Term, is_before }

// A longer plan is left as it is. README.md gives this limit.
const max_courses = 100

// Returns a plan that has fewer courses and ends no later, if one swap can make one. `timing` has
// to have no unit that could simply be dropped.
pub fn one_for_several(paths: Graph, timing: Timing, start: Term, limits: Limits) -> Timing? {
  planned = graph.in_order(timing)
  if course_count(paths, planned) > max_courses { return none }

  layout = Layout(paths, timing, planned, start, limits)
  for stand_in, last in layout.stand_ins {
    if layout.swap_for(stand_in, last) is some(swapped) { return swapped }
  }

  none
}

fn course_count(paths: Graph, units: [Size]) -> Int { units.sum(at => paths.units[at].codes.size) }

// A need of the unit that's planned for `term`, and the options that meet it in time.
data Reliance { need: Size, term: Term, met_by: List<Size> }

// A plan, arranged to show what would happen without some of it.
type Layout {
  paths: read Graph,
  timing: read Timing,
  start: Term,
  finish: Term,
  limits: read Limits,
  loads: Map<Term, Int> = Map(),
  spare: Map<Size, Term> = Map(),                // The planned units that aren't targets.
  relied_on: Map<Size, List<Reliance>> = Map(),  // For each planned unit, the needs that it meets.
  // Each course that might be put in, and the last term in which that could help. One that's
  // planned already may help by moving.
  stand_ins: Map<Size, Term> = Map(),
}

fn Layout.new(
  paths: Graph,
  timing: Timing,
  planned: [Size],
  start: Term,
  limits: Limits,
) -> Layout {
  finish = paths.finish(timing) else panic("a plan has every target")
  var layout = Layout { paths, timing, start, finish, limits }
  for at in planned {
    term = timing[at] else panic("it's planned")
    layout.loads.get_or_insert(term, 0) += paths.units[at].codes.size
    layout.relied_on[at] = []
    if not paths.targets.has(at) { layout.spare[at] = term }
    for need in paths.units[at].needs {
      options = paths.needs[need].options
      met_by = options.filter(option => is_before(timing[option], term))
      for option in met_by {
        layout.relied_on[option].push(Reliance { need, term, met_by })
      }

      for option in options { layout.stand_ins[option] = term - 1 }
    }
  }

  for at in planned { layout.stand_ins[at] = finish }
  layout.stand_ins.retain((at, _) => paths.units[at].codes.size == 1)
  layout
}

// Units that the plan could do without, if the stand-in were taken by the term `last`.
data Gap { out: List<Size>, last: Term }

// Tries each spare unit as the first to go, and a second with it if that's only one course.
fn Layout.swap_for(self, stand_in: Size, last: Term) -> Timing? {
  soonest = try @ready_from(stand_in, [])
  for first, term in @spare {
    if first == stand_in { continue }
    could_take_seat = soonest <= term <= last
    out: List<Size> = if @timing[stand_in] is none { [first] } else { [first, stand_in] }
    gap = @gap(out, stand_in, may_spread: could_take_seat) else continue
    if course_count(@paths, gap.out) > 1 {
      if @filled(gap, stand_in) is some(swapped) { return swapped }
      continue
    }

    for second, _ in @spare {
      if second == first { continue }
      wider = @gap([first, second], stand_in, may_spread: false) else continue
      if @filled(wider, stand_in) is some(swapped) { return swapped }
    }
  }

  none
}

// Takes out these units, and if it `may_spread`, whatever is then left with a need that the
// stand-in doesn't meet. Returns none if that isn't enough, or would take a target.
fn Layout.gap(self, take units: List<Size>, stand_in: Size, may_spread: Bool) -> Gap? {
  var out = units, last = @finish, next: Size = 0
  while next < out.size {
    for reliance in @relied_on[out[next]] {
      need = @paths.needs[reliance.need]
      if out.has(need.unit) or reliance.met_by.any(option => not out.has(option)) { continue }
      if need.options.has(stand_in) {
        last = min(last, reliance.term - 1)
      } else if may_spread and @spare.has(need.unit) {
        out.push(need.unit)
      } else {
        return none
      }
    }

    next += 1
  }

  Gap { out, last }
}

// The plan with the stand-in in the first term that it could take, in place of the gap's units.
fn Layout.filled(self, gap: Gap, stand_in: Size) -> Timing? {
  unit = @paths.units[stand_in]
  var term = try unit.next_run(try @ready_from(stand_in, gap.out))
  while term <= gap.last {
    freed = course_count(@paths, gap.out.filter(at => @timing[at] == term))
    if (@loads.get(term) else 0) - freed < @limits.in_term(term) {
      var swapped = copy @timing
      for at in gap.out { swapped[at] = none }
      swapped[stand_in] = term
      return swapped
    }

    term = try unit.next_run(term + 1)
  }

  none
}

// The first term by which the plan, without `out`, has met all of this unit's needs.
fn Layout.ready_from(self, unit: Size, out: [Size]) -> Term? {
  var ready = @start
  for need in @paths.units[unit].needs {
    kept = @paths.needs[need].options.filter(option => not out.has(option))
    ready = max(ready, try kept.filter_map(option => @timing[option]).min() + 1)
  }

  ready
}
