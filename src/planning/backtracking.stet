// Tries every way to fill the terms, from first to last, for as long as a budget lasts. Its caller
// says when to stop, and which units are worth trying.
import ./budget { Budget, Exhausted }
import ./graph { Graph, Timing }
import ./limits { Limits }
import ./terms { Term }

// What to do, once some units have been taken.
pub type Next =
  | stop                    // They're what the caller is looking for.
  | go_back                 // They can't lead to that.
  | fill(Term, List<Size>)  // Give this term's seats to some of these units, the best first.

// Returns the units that had been taken when it reached every target, or was told to stop. It's
// none if every way was tried. `next` is given the units so far, and the first term that's still
// open.
pub fn run(
  paths: Graph,
  start: Term,
  limits: Limits,
  edit work: Budget,
  next: fn(Timing, Term, edit Budget) -> Next fails Exhausted,
) -> Timing? {
  var walk = Walk { paths, limits, taken: paths.nothing_taken() }
  if walk.go_on(start, edit work, next) { walk.taken } else { none }
}

type Walk {
  paths: read Graph,
  limits: read Limits,
  taken: Timing,
  seen: Map<List<Bool>, Term> = Map(),  // Sets of units, each with the soonest start tried from it.
}

// Adds to `taken`, from `start` on. If that leads nowhere, it returns false and leaves `taken` as
// it was.
fn Walk.go_on(
  edit self,
  start: Term,
  edit work: Budget,
  next: fn(Timing, Term, edit Budget) -> Next fails Exhausted,
) -> Bool {
  if @paths.finish(@taken) is not none { return true }

  work.spend(@paths.units.size)
  done = @taken.map(term => term is not none)
  if @seen.get(done) is some(tried) and tried <= start { return false }
  @seen[done] = start

  match next(@taken, start, edit work) {
    :stop => true
    :go_back => false
    // allow(may-not-terminate): each call spends from the budget, and goes a unit deeper at most.
    :fill(term, open) => @fill(term, open, 0, @limits.in_term(term), edit work, next)
  }
}

// Tries each way to give the term's `room` to the units in `open[from..]`, in their order.
fn Walk.fill(
  edit self,
  term: Term,
  open: [Size],
  from: Size,
  room: Int,
  edit work: Budget,
  next: fn(Timing, Term, edit Budget) -> Next fails Exhausted,
) -> Bool {
  work.spend(open.size)

  // Taking a course early never hurts, so a term is only closed once nothing more fits.
  if open.all(at => @taken[at] is not none or @paths.units[at].codes.size > room) {
    return @go_on(term + 1, edit work, next)
  }

  for position in from..open.size {
    at = open[position]
    size = @paths.units[at].codes.size
    if size > room { continue }
    @taken[at] = term
    if @fill(term, open, position + 1, room - size, edit work, next) { return true }
    @taken[at] = none
  }

  false
}
