import ./limits { When }
import ./samples {
  fall_1, fall_2, having_passed, limited_to, sciences, sciences_without, spring_1, spring_2,
}

fn allows(passed: [Code], taken: List<(Code, Term)>) -> Bool {
  check_possible(sciences(), having_passed(passed), Map.of_pairs(taken))
}

test "a course is taken when it runs, from the next term on, and only once" {
  expect allows([], [("ALGEBRA", fall_1)])
  expect not allows([], [("ALGEBRA", fall_1 + 1)])
  expect not allows([], [("ALGEBRA", fall_1 - 4)])
  expect not allows(["ALGEBRA"], [("ALGEBRA", fall_1)])
  expect not allows([], [("MAGIC", fall_1)])
}

test "a canceled offering can't be taken" {
  catalog: Catalog =
    Map.of_pairs([("ART", Course { seasons: [:fall], canceled: Set.of([fall_1]) })])
  expect not check_possible(catalog, having_passed([]), Map.of_pairs([("ART", fall_1)]))
  expect check_possible(catalog, having_passed([]), Map.of_pairs([("ART", fall_2)]))
}

test "a retired course can't be taken, but a pass in it counts" {
  catalog = sciences_without(["ALGEBRA"])
  expect not check_possible(catalog, having_passed([]), Map.of_pairs([("ALGEBRA", fall_1)]))
  expect check_possible(catalog, having_passed(["ALGEBRA"]), Map.of_pairs([("CALCULUS", fall_1)]))
}

test "nothing is taken in a term off" {
  standing = limited_to([(:term(fall_1), 0)])
  expect not check_possible(sciences(), standing, Map.of_pairs([("ALGEBRA", fall_1)]))
  expect check_possible(sciences(), standing, Map.of_pairs([("ALGEBRA", fall_2)]))
}

test "each choice needs one of its courses, in an earlier term" {
  expect allows(["ALGEBRA", "CHEM"], [("STATS", spring_1), ("THESIS", fall_2)])
  expect allows(["CALCULUS", "CHEM"], [("THESIS", fall_1)])
  expect not allows(["ALGEBRA", "CHEM"], [("STATS", spring_1), ("THESIS", spring_1)])
  expect not allows(["CALCULUS", "STATS"], [("THESIS", fall_1)])
}

test "a group shares a term, apart from what's been passed" {
  expect allows([], [("CHEM", spring_1), ("LAB", spring_1)])
  expect allows(["LAB"], [("CHEM", fall_1)])
  expect not allows([], [("CHEM", spring_1)])
  expect not allows([], [("CHEM", spring_1), ("LAB", spring_2)])
}

test "the limit is for each term" {
  schedule: Schedule = Map.of_pairs([("CHEM", spring_1), ("ALGEBRA", fall_1), ("LAB", spring_1)])
  expect check_limit(schedule, Limits { usual: 2 })
    and not check_limit(schedule, Limits { usual: 1 })

  overrides = Map<When, Int>.of_pairs([(:term(spring_1), 2), (:season(:fall), 1)])
  expect check_limit(schedule, Limits { usual: 1, overrides })
  expect not check_limit(schedule, Limits {
    usual: 2,
    overrides: Map.of_pairs([(:season(:fall), 0)]),
  })
}
