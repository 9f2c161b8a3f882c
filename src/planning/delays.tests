import ./model

test "just those are delayed whom trying everything finds to be" {
  set_time_limit(120s)
  var delayed = 0
  for seed in 0..2_000 {
    model.Case { catalog, standing, targets, limit } = model.random_case(seed)
    if model.soonest_finish(catalog, standing, catalog.keys(), 99) is none { continue }

    var after = copy catalog
    after["C{seed % 2}"].canceled.add(standing.next_term + seed % 3)
    slip_of = targets.map(code => (code, moved(catalog, after, standing, [code], 99)))
    later = slip_of.filter_map(((code, change)) => (code, try change))
    finish = moved(catalog, after, standing, targets, limit)

    found = between(catalog, after, standing, targets, limit)
    if finish is none and later.is_empty() {
      expect found is none
    } else {
      expect found == Delay { finish, targets: later, is_certain: true }
      delayed += 1
    }
  }

  expect delayed > 100
}

fn moved(
  before: Catalog,
  after: Catalog,
  standing: Standing,
  targets: [Code],
  limit: Int,
) -> Slip? {
  from = try model.soonest_finish(before, standing, targets, limit)
  to = model.soonest_finish(after, standing, targets, limit) else panic("it's only a delay")
  if from == to { none } else { Slip { from, to } }
}
