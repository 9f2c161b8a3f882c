import random
import ./cases { Case, Shape }
import ./courses { Course }
import ./model
import ./samples {
  fall_1, fall_2, fall_groups, ten_falls, having_passed, limited_to, sciences, sciences_without,
  spring_1, spring_2, wheel,
}
import ./terms { Season, Term }
import ./waste

fn planned(catalog: Catalog, targets: [Code], limit: Int) -> Schedule? {
  draft(catalog, having_passed([], limit), targets).plan()?.schedule
}

fn taking(pairs: List<(Code, Term)>) -> Schedule { Map.of_pairs(pairs) }

test "a plan takes one alternative, and keeps a group together" {
  expect planned(sciences(), ["THESIS"], 3) == taking([
    ("ALGEBRA", fall_1),
    ("STATS", spring_1),
    ("CHEM", spring_1),
    ("LAB", spring_1),
    ("THESIS", fall_2),
  ])
  expect planned(sciences(), [], 3) == taking([])
}

test "a group that's over the limit is avoided, if there's another way" {
  var catalog = sciences()
  catalog["THESIS"] = Course { seasons: [:spring], prerequisites: [["CHEM", "CALCULUS"]] }
  expect planned(catalog, ["THESIS"], 1)
    == taking([("ALGEBRA", fall_1), ("CALCULUS", fall_2), ("THESIS", spring_2)])
  expect planned(sciences(), ["THESIS"], 1) is none
}

test "a group waits for a term with room for it" {
  standing = limited_to([(:season(:spring), 1), (:term(spring_2), 2)])
  expect draft(sciences(), standing, ["CHEM", "STATS"]).plan()?.schedule
    == taking([("ALGEBRA", fall_1), ("STATS", spring_1), ("CHEM", spring_2), ("LAB", spring_2)])
}

test "targets that are each within reach may not fit together" {
  (fitting, one_more) = (fall_groups(30, 1), fall_groups(31, 1))
  expect draft(fitting, ten_falls(3), fitting.keys()).plan()?.finish() == fall_1 + 36
  expect draft(one_more, ten_falls(3), one_more.keys()) is :ruled_out
}

test "a search that gives up doesn't rule a plan out, and seasons alone never make it give up" {
  // There are seats for them all, but no term has room for three pairs.
  catalog = fall_groups(21, 2)
  expect draft(catalog, ten_falls(5), catalog.keys()) is :undecided
  expect draft(catalog, limited_to([(:season(:fall), 5)]), catalog.keys()).plan()?.finish()
    == fall_1 + 40
  expect draft(catalog, limited_to([(:season(:fall), 1)]), catalog.keys()) is :ruled_out
}

test "a student with no limits for single terms always gets a plan or a certain refusal" {
  set_time_limit(120s)
  for seed in 0..100 {
    var case = Shape.degree.draw(seed), rng = random.new(seed)
    for season in [Season.spring, :fall] {
      case.standing.limits.overrides[:season(season)] = rng.below(4)
    }

    expect draft(case.catalog, case.standing, case.targets) is not :undecided
  }
}

test "a slower alternative is taken if it's less work" {
  var catalog = Catalog()
  for code in ["A", "B", "C"] { catalog[code] = Course { seasons: [:fall, :spring] } }
  catalog["WIDE"] = Course { seasons: [:fall, :spring], prerequisites: [["A"], ["B"], ["C"]] }
  catalog["LONG"] = Course { seasons: [:fall], prerequisites: [["A"]] }
  catalog["END"] = Course { seasons: [:fall, :spring], prerequisites: [["WIDE", "LONG"]] }
  expect planned(catalog, ["END"], 1)
    == taking([("A", fall_1), ("LONG", fall_2), ("END", spring_2)])
  expect planned(catalog, ["END"], 3)?.get("WIDE") == spring_1
}

test "a plan is as short as trying everything can make it, with no course retired or to spare" {
  set_time_limit(120s)
  shape = each(Shape.plain, :limited, :retired, :retired_and_limited)
  var count = 0
  for seed in 0..6_000 {
    Case { catalog, standing, targets } = shape.draw(seed)
    taught = targets.filter(code => not catalog[code].is_retired)
    best = model.soonest_finish(catalog, standing, taught)
    found = draft(catalog, standing, taught)
    expect (found is :ruled_out) == (best is none) and found is not :undecided
    plan = found.plan() else continue
    if not plan.schedule.is_empty() { count += 1 }
    expect plan.is_shortest and (plan.finish() else standing.next_term - 1) == best

    for code, _ in plan.schedule {
      expect not catalog[code].is_retired
      var fewer = copy plan.schedule
      fewer.retain((other, _) => other != code and not catalog[code].together.has(other))
      expect not rules.check_possible(catalog, standing, fewer)
        or not rules.check_reaches(standing, fewer, taught)
    }
  }

  expect count > 1_000
}

const shapes_for_waste: List<Shape> = [:limited, :scarce, :branching, :degree]

// Calls `judge` with each drawn case of this shape that has a plan, and with that plan.
fn each_plan(shape: Shape, judge: fn(Case, Schedule)) {
  var count = 0
  for seed in 0..if shape == :degree { 40 } else { 4_000 } {
    case = shape.draw(seed)
    plan = draft(case.catalog, case.standing, case.targets).plan() else continue
    judge(case, plan.schedule)
    count += 1
  }

  expect count >= if shape == :degree { 40 } else { 1_000 }
}

test "no course of a plan could move to an earlier term" {
  set_time_limit(120s)
  each_plan(each(shapes_for_waste), (case, schedule) => {
    expect waste.with_earlier_seat(case, schedule) is none
  })
}

test "no plan has several courses where one would do" {
  set_time_limit(120s)
  shape = each(shapes_for_waste)
  most = if shape == :degree { 2 } else { 12 }
  each_plan(shape, (case, schedule) => {
    expect waste.with_one_for_several(case, schedule, most) is none
  })
}

test "even a draft of 100 courses gives up several for one" {
  (catalog, targets) = wheel(50)
  expect planned(catalog, targets, each(1, 4, 20))?.size == 51
}

test "a plan goes round a retired course, even in a term that has its own limit" {
  standing = limited_to([(:season(:spring), 0), (:term(spring_1), 4)])
  expect draft(sciences_without(["STATS"]), standing, ["THESIS"]).plan()?.schedule == taking([
    ("ALGEBRA", fall_1),
    ("CHEM", spring_1),
    ("LAB", spring_1),
    ("CALCULUS", fall_2),
    ("THESIS", fall_2 + 4),
  ])
  expect draft(sciences_without(["STATS"]), standing, ["STATS"]) is :ruled_out
}

// This guards the search's strength. It settles 176 of these, and runs out of steps on the rest.
test "a whole degree's plan is usually known to be the shortest" {
  set_time_limit(120s)
  settled = List.filled_by(200, seed => seed).count(seed => {
    Case { catalog, standing, targets } = Shape.degree.draw(seed)
    draft(catalog, standing, targets).plan()?.is_shortest == true
  })

  expect settled >= 176
}

// Only a few springs are open. It plans 102 of these, rules out 96, and gives up on 2.
test "with limits by season and by term, a whole degree's plan is nearly always found or ruled out" {
  set_time_limit(120s)
  var planned_count = 0, undecided = 0
  for seed in 0..200 {
    var case = Shape.degree.draw(seed), rng = random.new(seed)
    edit overrides = case.standing.limits.overrides
    overrides[:season(:spring)] = 0
    for year in 0..2 + rng.below(4) {
      overrides[:term(case.standing.next_term + 2 + 4 * year)] = 1 + rng.below(5)
    }

    match draft(case.catalog, case.standing, case.targets) {
      :planned(_) => planned_count += 1
      :undecided => undecided += 1
      :ruled_out => {}
    }
  }

  expect planned_count >= 102 and undecided <= 2
}

// The search may give up, so this can't hold of every degree. It guards the search's strength.
test "a drawn degree is still planned in just the terms that its plan took, and with more room" {
  set_time_limit(120s)
  seed = each(0..40)
  var case = each(Shape.hub_degree, :degree).draw(seed)
  start = case.standing.next_term
  usual = case.standing.limits.usual
  last = draft(case.catalog, case.standing, case.targets).plan()?.finish()
    else panic("every year has room")
  for season in Season.all { case.standing.limits.overrides[:season(season)] = 0 }
  for term in start..last { case.standing.limits.overrides[:term(term)] = usual }

  for (term, limit) in [(last, usual), (last + 2, usual), (start, usual + 1), (last + 4, usual)] {
    case.standing.limits.overrides[:term(term)] = limit
    expect draft(case.catalog, case.standing, case.targets) is :planned(_)
  }
}

test "the targets that never fit are those whose own plans are ruled out, in a whole degree too" {
  set_time_limit(120s)
  var count = 0
  for seed in 0..100 {
    var case = Shape.degree.draw(seed), rng = random.new(seed)
    edit overrides = case.standing.limits.overrides
    for season in Season.all { overrides[:season(season)] = 0 }
    for ahead in 0..3 + rng.below(8) {
      overrides[:term(case.standing.next_term + 2 * ahead)] = 1 + rng.below(2)
    }

    Case { catalog, standing, targets } = case
    unfit = never_fit(catalog, standing, targets)
    expect unfit.sorted()
      == targets.filter(code => draft(catalog, standing, [code]) is :ruled_out).sorted()
    count += unfit.size
  }

  expect count > 100
}
