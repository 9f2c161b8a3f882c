import ./cases { Case, Shape }
import ./courses { Course }
import ./model
import ./samples { fall_1, fall_groups, ten_falls }

test "just those are delayed whom trying everything finds to be" {
  set_time_limit(120s)
  shape = each(Shape.plain, :retired, :limited, :retired_and_limited, :scarce)
  var delayed = 0, lost = 0, unhidden = 0
  for seed in 0..6_000 {
    Case { catalog, standing, targets } = shape.draw(seed)
    var after = copy catalog
    after["C{seed % 2}"].canceled.add(standing.next_term + seed % 3)
    slip_of = targets.map(
      code => (code, moved(catalog, after, each => model.earliest(each, standing, [code])))
    )
    later = slip_of.filter_map(((code, change)) => (code, try change))
    kept = model.attainable(catalog, after, standing, targets)
    finish = moved(catalog, after, each => model.soonest_finish(each, standing, kept))

    found = between(catalog, after, standing, targets)
    if finish is none and later.is_empty() {
      expect found is none
    } else {
      expect found == Delay { finish, targets: later, is_certain: true }
      delayed += 1
      if finish is some(Slip { to: none, .. }) { lost += 1 }
      if finish is not none and kept.size < targets.size { unhidden += 1 }
    }
  }

  expect delayed > 100 and unhidden > 50

  // A plan can only be lost for good by a student whose terms can run out.
  expect (lost > 0) == (shape is :limited | :retired_and_limited | :scarce)
}

fn moved(before: Catalog, after: Catalog, term_in: fn(Catalog) -> Term?) -> Slip? {
  from = try term_in(before)
  to = term_in(after)
  if from == to { none } else { Slip { from, to } }
}

test "a delay that rests on a search that gave up isn't certain" {
  // Twenty pairs fill the ten falls, until just one pair runs in the last of them.
  (catalog, standing) = (fall_groups(20, 2), ten_falls(5))
  var after = copy catalog
  for code, edit course in after {
    if not code.starts_with("G0-") { course.canceled.add(fall_1 + 36) }
  }

  expect between(catalog, after, standing, catalog.keys())
    == Delay { finish: Slip { from: fall_1 + 36, to: none }, targets: [], is_certain: false }

  // With no plan on either side, there's only an earliest term to lose.
  crowded = fall_groups(21, 2)
  var later = copy crowded
  expect between(crowded, later, standing, crowded.keys()) is none
  later["G0-0"].canceled.add(fall_1)
  expect between(crowded, later, standing, ["G0-0"])?.is_certain == true
  expect between(crowded, later, standing, crowded.keys())
    is some(Delay { finish: none, is_certain: false, .. })
}

test "an offering in a term off delays nobody, even if their plan isn't known to be the shortest" {
  set_time_limit(120s)
  for seed in 0..30 {
    var case = Shape.degree.draw(seed)
    off = case.standing.next_term + 2 * (seed % 5)
    case.standing.limits.overrides[:term(off)] = 0
    var after = copy case.catalog
    for _, edit course in after { course.canceled.add(off) }
    expect between(case.catalog, after, case.standing, case.targets) is none
  }
}

test "a whole degree's delay is what the student gets by asking for their other targets" {
  set_time_limit(120s)
  var delayed = 0
  for seed in 0..60 {
    var case = Shape.degree.draw(seed)
    case.catalog["OLD"] = Course { seasons: [:fall], is_retired: true }
    var after = copy case.catalog
    for code in case.targets {
      after[code].canceled.add(case.standing.next_term + 2 * (seed % 5))
    }

    own = moved(
      case.catalog,
      after,
      each => plans.draft(each, case.standing, case.targets).plan()?.finish(),
    )
    later = if own is some(slip) and terms.is_before(slip.from, slip.to) { own } else { none }
    expect between(case.catalog, after, case.standing, case.targets + ["OLD"])?.finish == later
    if later is not none { delayed += 1 }
  }

  expect delayed > 10
}
