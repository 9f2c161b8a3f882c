import ./cases { Case, Shape }
import ./courses { Catalog, Code, Course }
import ./model
import ./samples { fall_1, fall_2, having_passed }

fn fits(paths: Graph, start: Term, goal: Term, limits: Limits) -> Bool {
  var work = Budget(100_000)
  may_fit_by(paths, paths.soonest(paths.nothing_taken(), start), start, goal, limits, edit work)
}

test "courses that only run in the fall compete for it, and so does a choice among them" {
  var catalog = Catalog()
  for code in ["A", "B", "C"] { catalog[code] = Course { seasons: [:fall] } }
  catalog["D"] = Course { seasons: [:spring], prerequisites: [["B", "C"]] }
  targets: List<Code> = ["A", each("B", "D")]
  paths = Graph(catalog, having_passed([]), targets)
  expect fits(paths, fall_1, fall_2 - 1, Limits { usual: 2 })
  expect not fits(paths, fall_1, fall_2 - 1, Limits { usual: 1 })
  expect fits(paths, fall_1, fall_2, Limits { usual: 1 })
}

test "a deadline that can be met is never ruled out" {
  set_time_limit(120s)
  shape = each(Shape.plain, :limited)
  for seed in 0..3_000 {
    Case { catalog, standing, targets } = shape.draw(seed)
    best = model.soonest_finish(catalog, standing, targets) else continue
    expect fits(Graph(catalog, standing, targets), standing.next_term, best, standing.limits)
  }
}
