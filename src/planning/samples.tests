// A small catalog for the tests of planning.
import ./courses { Catalog, Code, Course, Standing }
import ./limits { Limits, When, max_load }
import ./terms { Term }

// The fall of 2027, and the terms after it.
pub const fall_1: Term = 2027 * 4 + 3
pub const spring_1: Term = fall_1 + 2
pub const fall_2: Term = fall_1 + 4
pub const spring_2: Term = fall_1 + 6

pub fn sciences() -> Catalog {
  Map.of_pairs([
    ("ALGEBRA", Course { seasons: [:fall, :spring] }),
    ("CALCULUS", Course { seasons: [:fall], prerequisites: [["ALGEBRA"]] }),
    ("STATS", Course { seasons: [:spring], prerequisites: [["ALGEBRA"]] }),
    ("CHEM", Course { seasons: [:fall, :spring], together: ["LAB"] }),
    ("LAB", Course { seasons: [:spring], together: ["CHEM"] }),
    (
      "THESIS",
      Course { seasons: [:fall, :spring], prerequisites: [["CALCULUS", "STATS"], ["CHEM"]] },
    ),
  ])
}

pub fn sciences_without(retired: [Code]) -> Catalog {
  var catalog = sciences()
  for code in retired { catalog[code].is_retired = true }
  catalog
}

pub fn having_passed(codes: [Code], limit: Int = max_load) -> Standing {
  Standing { credited: Set.of(codes), next_term: fall_1, limits: Limits { usual: limit } }
}

// A new student, who may take 4 courses in any other term.
pub fn limited_to(overrides: List<(When, Int)>) -> Standing {
  Standing { ..having_passed([]), limits: Limits { usual: 4, overrides: Map.of_pairs(overrides) } }
}

// Courses that run only in the fall, in groups of `size`.
pub fn fall_groups(count: Int, size: Int) -> Catalog {
  var catalog = Catalog()
  for group in 0..count {
    codes = List.filled_by(size, at => "G{group}-{at}")
    for code in codes {
      catalog[code] = Course { seasons: [:fall], together: codes.filter(other => other != code) }
    }
  }

  catalog
}

// Someone who takes every fall off but the next ten, which each have this limit.
pub fn ten_falls(limit: Int) -> Standing {
  limited_to(
    List.filled_by(10, year => (When.term(fall_1 + 4 * year), limit)) + [(:season(:fall), 0)]
  )
}

// Z, A1, A2 and so on need nothing. T1 needs A1 or Z, T2 needs A2 or Z, and so on. It returns the
// Ts too.
pub fn wheel(spokes: Int) -> (Catalog, List<Code>) {
  var catalog = Catalog()
  catalog["Z"] = Course { seasons: [:fall, :spring] }
  for at in 1..=spokes {
    catalog["A{at}"] = Course { seasons: [:fall, :spring] }
    catalog["T{at}"] = Course { seasons: [:fall, :spring], prerequisites: [["A{at}", "Z"]] }
  }

  (catalog, catalog.keys().filter(code => code.starts_with("T")))
}
