// A slow, plain planner, written from the spec's words. It calls nothing of the real one's.
import ./courses { Catalog, Code, Standing }
import ./limits { Limits, When }
import ./terms { Season, Term }

fn limit_of(limits: Limits, term: Term) -> Int {
  var limit = limits.usual
  for when in [When.season(Season.all[term % 4]), :term(term)] {
    if limits.overrides.get(when) is some(closer) { limit = closer }
  }

  limit
}

// A set of courses is a number, with a bit for each position in the catalog.
fn bits(catalog: Catalog, codes: [Code]) -> Int {
  var set = 0
  for at, code in catalog.keys() {
    if codes.has(code) { set += 1 << at }
  }

  set
}

// Every set of courses that someone who has passed `done` may take in this term.
fn loads(catalog: Catalog, done: Int, term: Term, limit: Int) -> List<Int> {
  var sets: List<(Int, Int, Int)> = [(0, 0, 0)]  // Its courses, their count, and their partners.
  for at, course in catalog.values() {
    if course.is_retired { continue }
    runs = course.seasons.has(Season.all[term % 4]) and not course.canceled.has(term)
    is_ready = course.prerequisites.all(choice => (bits(catalog, choice) & done) != 0)
    if not runs or not is_ready or (done & (1 << at)) != 0 { continue }
    together = bits(catalog, course.together)
    for (set, count, partners) in copy sets {
      if count < limit { sets.push((set | (1 << at), count + 1, partners | together)) }
    }
  }

  sets.filter(((set, _, partners)) => (partners & ~(set | done)) == 0).map(each => each.0)
}

// The first term by whose end all of the targets can be passed, found by trying everything.
pub fn soonest_finish(catalog: Catalog, standing: Standing, targets: [Code]) -> Term? {
  try_everything(catalog, standing, targets, term => limit_of(standing.limits, term))
}

// The targets that the student could reach in one catalog or the other, if each were their only
// one.
pub fn attainable(one: Catalog, other: Catalog, standing: Standing, targets: [Code]) -> List<Code> {
  targets.filter(code => {
    soonest_finish(one, standing, [code]) is not none
      or soonest_finish(other, standing, [code]) is not none
  })
}

// Like `soonest_finish`, for someone who may take any number of courses in a term that isn't off.
pub fn earliest(catalog: Catalog, standing: Standing, targets: [Code]) -> Term? {
  try_everything(catalog, standing, targets, term => if limit_of(standing.limits, term) == 0 {
    0
  } else {
    99
  })
}

fn try_everything(
  catalog: Catalog,
  standing: Standing,
  targets: [Code],
  room: fn(Term) -> Int,
) -> Term? {
  wanted = bits(catalog, targets)
  var states = Set.of([bits(catalog, standing.credited.keys())])

  // Past all cancellations, and each term that has its own limit.
  var term = standing.next_term - 1, last_progress = standing.next_term + 8
  for when, _ in standing.limits.overrides {
    if when is :term(own) { last_progress = max(last_progress, own) }
  }

  while not states.any(done => (done & wanted) == wanted) {
    term += 1
    if term > last_progress + 4 { return none }
    for done in states.keys() {
      for load in loads(catalog, done, term, room(term)) {
        if states.has(done | load) { continue }
        states.add(done | load)
        last_progress = max(last_progress, term)
      }
    }
  }

  term
}
