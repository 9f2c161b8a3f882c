// The part of a catalog that stands between one student and their targets, numbered for searching.
import ./courses { Catalog, Code, Schedule, Standing }
import ./limits { Limits }
import ./terms { Season, Term, is_before }

// What's taken in one go: a course, or those of a group that the student has no credit for. It
// only counts as running in a term that this student could take it in.
pub data Unit {
  codes: List<Code>,
  seasons: List<Season>,  // Those in which all of its courses run.
  // In order, the terms outside `seasons` that their own limit lets it into.
  openings: List<Term> = [],
  canceled: Set<Term>,
  needs: List<Size> = [],  // Its own choices, as positions in `Graph.needs`.
  meets: List<Size> = [],  // The choices that it's an option for.
}

// A choice that none of the student's credit meets. These are positions in `Graph.units`.
pub data Need { unit: Size, options: List<Size> }

pub data Graph { units: List<Unit> = [], needs: List<Need> = [], targets: List<Size> = [] }

// A term for each unit of a graph that has one.
pub type Timing = List<Term?>

// A goal so far off that any plan would meet it. The only deadlines that then matter are those of
// units with a last run, and of what leads to them.
pub const someday: Term = 1 << 40

pub fn Unit.runs_in(self, term: Term) -> Bool {
  if @seasons.has(terms.season_of(term)) { return not @canceled.has(term) }
  not @openings.is_empty() and @openings.has(term)
}

// Stops it from running in any term whose limit is under `room`.
pub fn Unit.require_room(edit self, limits: Limits, room: Int) {
  var openings = List<Term>()
  for when, limit in limits.overrides {
    :term(term) = when else continue
    if not @runs_in(term) { continue }
    if limit < room {
      @canceled.add(term)
    } else if limits.in_season(terms.season_of(term)) < room {
      openings.push(term)
    }
  }

  @seasons.retain(season => limits.in_season(season) >= room)
  @openings = openings.sorted()
}

// The first term from `from` on in which it runs.
pub fn Unit.next_run(self, from: Term) -> Term? {
  if @seasons.is_empty() { return @openings.first_where(term => term >= from) }
  var term = from
  while not @runs_in(term) { term += 1 }
  term
}

// It's none if the unit comes round every year, or never runs.
pub fn Unit.last_run(self) -> Term? {
  if @seasons.is_empty() { @openings.last() } else { none }
}

// ## Building

type Builder { graph: Graph = Graph {}, unit_of: Map<Code, Size> = Map() }

// Returns the unit that has this course, which is added if it's new.
fn Builder.unit_for(edit self, catalog: Catalog, standing: Standing, code: Str) -> Size {
  if @unit_of.get(code) is some(known) { return known }

  course = courses.find(catalog, code)
  var unit = Unit { codes: [code], seasons: course.seasons, canceled: course.canceled }
  unit.seasons.retain(season => course.recurs_in(season))
  for other in course.together {
    if standing.credited.has(other) { continue }
    partner = courses.find(catalog, other)
    unit.codes.push(other)
    unit.seasons.retain(season => partner.recurs_in(season))
    unit.canceled.add_all(partner.canceled)
  }

  unit.require_room(standing.limits, 1)

  at = @graph.units.size
  for member in unit.codes { @unit_of[member] = at }
  @graph.units.push(unit)
  at
}

fn Builder.add_needs(edit self, catalog: Catalog, standing: Standing, unit: Size) {
  for code in copy @graph.units[unit].codes {
    for choice in courses.find(catalog, code).prerequisites {
      if choice.any(option => standing.credited.has(option)) { continue }

      var options = List<Size>()
      for option in choice { options.push_unique(@unit_for(catalog, standing, option)) }
      for option in options { @graph.units[option].meets.push(@graph.needs.size) }
      @graph.units[unit].needs.push(@graph.needs.size)
      @graph.needs.push(Need { unit, options })
    }
  }
}

pub fn Graph.new(catalog: Catalog, standing: Standing, targets: [Code]) -> Graph {
  var builder = Builder {}
  for target in targets {
    if standing.credited.has(target) { continue }
    unit = builder.unit_for(catalog, standing, target)
    builder.graph.targets.push(unit)
  }

  // A unit's needs may add more units.
  var next: Size = 0
  while next < builder.graph.units.size {
    builder.add_needs(catalog, standing, next)
    next += 1
  }

  builder.graph
}

// ## Timing

pub fn Graph.nothing_taken(self) -> Timing { List<Term?>.filled(@units.size, none) }

// Counts down each unit's needs, as other units are taken.
pub type Readiness { is_met: List<Bool>, unmet: List<Size> }

pub fn Readiness.new(paths: Graph) -> Readiness {
  Readiness {
    is_met: List.filled(paths.needs.size, false),
    unmet: paths.units.map(unit => unit.needs.size),
  }
}

// Calls `on_ready` with each unit whose last need is met by taking this one.
pub fn Readiness.record(edit self, paths: Graph, taken: Size, on_ready: fn(Size)) {
  for need in paths.units[taken].meets {
    if @is_met[need] { continue }
    @is_met[need] = true
    waiting = paths.needs[need].unit
    @unmet[waiting] -= 1
    if @unmet[waiting] == 0 { on_ready(waiting) }
  }
}

// The soonest term for each unit, with no course limit, if those in `taken` were taken before
// `start`. A unit that can never be taken has none.
//
// This is Dijkstra's algorithm. Units come off the queue in order of their terms, so a need is met
// by the first of its options to come off, and a unit is ready when its last need is.
pub fn Graph.soonest(self, taken: Timing, start: Term) -> Timing {
  var timing = @nothing_taken(), queue = Heap<(Term, Size)>(), readiness = Readiness(self)
  for at, unit in @units {
    first = taken[at] else if unit.needs.is_empty() { unit.next_run(start) } else { none }
    if first is some(term) { queue.push((term, at), (a, b) => a < b) }
  }

  while queue.pop((a, b) => a < b) is some((term, at)) {
    timing[at] = term
    readiness.record(self, at, ready => {
      if taken[ready] is none and @units[ready].next_run(max(term + 1, start)) is some(first) {
        queue.push((first, ready), (a, b) => a < b)
      }
    })
  }

  timing
}

// What a call of `soonest` counts for in a search's budget: a step for each unit and each option.
pub fn Graph.cost_of_soonest(self) -> Int { @units.size + @needs.sum(need => need.options.size) }

// The term of the last target, or none if one of them has no term. There has to be a target.
pub fn Graph.finish(self, timing: Timing) -> Term? {
  if @targets.any(target => timing[target] is none) { return none }
  @targets.filter_map(target => timing[target]).max()
}

// Whether one of its options is taken before this term.
pub fn Need.is_met(self, timing: Timing, term: Term) -> Bool {
  @options.any(option => is_before(timing[option], term))
}

// Works back from the targets, which are all due by `goal`, and returns the last term for each unit
// that's called for from `start` on. `pick` is given an unmet need, its unit's last term and the
// terms so far. It returns the option that's called for, if any, which has to be sooner in
// `soonest` than the need's unit.
pub fn Graph.deadlines(
  self,
  soonest: Timing,
  start: Term,
  goal: Term,
  pick: fn(Need, Term, Timing) -> Size?,
) -> Timing {
  var due = @nothing_taken()
  for target in @targets {
    if not is_before(soonest[target], start) { due[target] = goal }
  }

  for at in reverse in_order(soonest) {
    var last = due[at] else continue
    last = min(last, @units[at].last_run() else last)
    while not @units[at].runs_in(last) and is_before(soonest[at], last) { last -= 1 }
    due[at] = last
    for need in @units[at].needs {
      if @needs[need].is_met(soonest, start) { continue }
      option = pick(@needs[need], last, due) else continue
      due[option] = min(due[option] else last, last - 1)
    }
  }

  due
}

// The units that have terms, from first to last.
pub fn in_order(timing: Timing) -> List<Size> {
  var timed = List<(Term, Size)>()
  for at, term in timing { timed.push((term else continue, at)) }
  timed.sorted().map(each => each.1)
}

pub fn Graph.schedule(self, timing: Timing) -> Schedule {
  var schedule = Schedule()
  for at, unit in @units {
    term = timing[at] else continue
    for code in unit.codes { schedule[code] = term }
  }

  schedule
}
