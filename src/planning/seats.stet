// A quick way to see that a deadline can't be met: the courses that no route avoids don't fit in
// the terms that are left, even if they needn't wait for each other.
import ./budget { Budget }
import ./graph { Graph, Need, Timing, someday }
import ./limits { Limits }
import ./terms { Term, is_before }

// The terms in which one course could be taken, counted from the first that's still open.
type Window = List<Size>

// `soonest` is for a student who has taken some units before `start`, and reaches each target by
// `goal`. Returns false only if no plan within `limits` finishes by then.
pub fn may_fit_by(
  paths: Graph,
  soonest: Timing,
  start: Term,
  goal: Term,
  limits: Limits,
  edit work: Budget,
) -> Bool {
  may_seat(paths, soonest, start, goal, goal, limits, edit work)
}

// Returns false only if there's no plan within `limits`, however late. Only the terms before every
// year is alike can then run out.
pub fn may_ever_fit(
  paths: Graph,
  soonest: Timing,
  start: Term,
  limits: Limits,
  edit work: Budget,
) -> Bool {
  end = limits.regular_from(start) - 1
  may_seat(paths, soonest, start, someday, end, limits, edit work)
}

// Whether the terms up to `end` have seats for what they'd need to hold, to finish by `goal`.
fn may_seat(
  paths: Graph,
  soonest: Timing,
  start: Term,
  goal: Term,
  end: Term,
  limits: Limits,
  edit work: Budget,
) -> Bool {
  work.spend(paths.units.size * (end - start + 1))
  windows = unavoidable(paths, soonest, start, goal, end)
  chairs = List.filled_by(end - start + 1, ahead => limits.in_term(start + ahead))
  var seating = Seating { seated: List.filled(chairs.size, List<Size>()), chairs }
  for course in 0..windows.size {
    var tried = List.filled(seating.seated.size, false)
    if not seating.seat(windows, course, edit tried, edit work) { return false }
  }

  true
}

// A window for each course that has to be taken by `end`. If a need still has several options, one
// course stands for whichever is chosen.
fn unavoidable(paths: Graph, soonest: Timing, start: Term, goal: Term, end: Term) -> List<Window> {
  due = paths.deadlines(soonest, start, goal, (need, last, _) => {
    [only] = in_time(need, soonest, last) else return none
    only
  })

  var windows = List<Window>(), is_counted = due.map(last => last is not none)
  for at, unit in paths.units {
    last = due[at] else continue
    if last <= end {
      windows.grow_by(unit.codes.size, window(paths, soonest, [at], start, last))
    }

    for need in unit.needs {
      options = in_time(paths.needs[need], soonest, last)
      if options.any(option => is_counted[option] or is_before(soonest[option], start)) { continue }
      if last - 1 > end and options.any(option => paths.units[option].last_run() is none) {
        continue
      }

      for option in options { is_counted[option] = true }
      windows.push(window(paths, soonest, options, start, min(last - 1, end)))
    }
  }

  windows
}

fn in_time(need: Need, soonest: Timing, term: Term) -> List<Size> {
  need.options.filter(option => is_before(soonest[option], term))
}

fn window(paths: Graph, soonest: Timing, units: [Size], start: Term, last: Term) -> Window {
  var open = Window()
  for term in start..=last {
    if units.any(at => not is_before(term, soonest[at]) and paths.units[at].runs_in(term)) {
      open.push(term - start)
    }
  }

  open
}

// A matching of courses to terms, which grows by augmenting paths.
type Seating { chairs: List<Int>, seated: List<List<Size>> }

// Finds the course a term, if need be by moving others.
fn Seating.seat(
  edit self,
  windows: [Window],
  course: Size,
  edit tried: List<Bool>,
  edit work: Budget,
) -> Bool {
  work.spend(1 + windows[course].size)
  if windows[course].first_where(term => @seated[term].size < @chairs[term]) is some(free) {
    @seated[free].push(course)
    return true
  }

  for term in windows[course] {
    if tried[term] { continue }
    tried[term] = true
    for chair in 0..@chairs[term] {
      // allow(may-not-terminate): each level marks another term as tried.
      if @seat(windows, @seated[term][chair], edit tried, edit work) {
        @seated[term][chair] = course
        return true
      }
    }
  }

  false
}
