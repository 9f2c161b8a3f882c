import ./model

test "just those are delayed whom trying everything finds to be" {
  set_time_limit(120s)
  var delayed = 0
  for seed in 0..2_000 {
    model.Case { catalog, standing, targets } = model.random_case(seed)
    if model.earliest(catalog, standing, catalog.keys()) is none { continue }

    var after = copy catalog
    after["C{seed % 2}"].canceled.add(standing.next_term + seed % 3)
    slip_of = targets.map(
      code => (code, moved(catalog, after, each => model.earliest(each, standing, [code])))
    )
    later = slip_of.filter_map(((code, change)) => (code, try change))
    finish = moved(catalog, after, each => model.soonest_finish(each, standing, targets))

    found = between(catalog, after, standing, targets)
    if finish is none and later.is_empty() {
      expect found is none
    } else {
      expect found == Delay { finish, targets: later, is_certain: true }
      delayed += 1
    }
  }

  expect delayed > 100
}

fn moved(before: Catalog, after: Catalog, term_in: fn(Catalog) -> Term?) -> Slip? {
  from = try term_in(before)
  to = term_in(after) else panic("it's only a delay")
  if from == to { none } else { Slip { from, to } }
}
