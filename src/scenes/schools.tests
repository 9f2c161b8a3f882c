// The catalogs that several scenes start from. Each `open_` function sets the current term, enters
// its courses, and returns their department.
import server/scenarios { TestClient }
import ../planning/courses { Code }
import ./requests { Person, add_person, put_course, put_group, registrar, set_term }

// In the spring of 2027: a thesis that needs one of two courses, and a lecture that has a lab.
pub fn open_school() -> TestClient {
  _ = set_term(registrar(), "2027-spring")
  science = add_person("science", :department).client
  _ = put_course(science, "ALGEBRA", [:fall, :spring])
  _ = put_course(science, "CALCULUS", [:fall], [["ALGEBRA"]])
  _ = put_course(science, "STATS", [:spring], [["ALGEBRA"]])
  _ = put_course(science, "CHEM", [:fall, :spring])
  _ = put_course(science, "LAB", [:spring])
  _ = put_group(science, "CHEM", ["CHEM", "LAB"])
  _ = put_course(science, "THESIS", [:fall, :spring], [["CALCULUS", "STATS"], ["CHEM"]])
  science
}

// In the spring of 2027: ML needs two courses that only run in the fall, and the rest need nothing.
pub fn open_college() -> TestClient {
  _ = set_term(registrar(), "2027-spring")
  college = add_person("college", :department).client
  for code in ["ALGO", "PROB", "HIST"] { _ = put_course(college, code, [:fall]) }
  for code in ["ART", "WRIT"] { _ = put_course(college, code, [:spring, :fall]) }
  _ = put_course(college, "ML", [:spring], [["ALGO"], ["PROB"]])
  college
}

// In the fall of 2027: a chain of three courses whose first two also run in the summer, two courses
// that only run then, and a lecture that has a lab.
pub fn open_institute() -> TestClient {
  _ = set_term(registrar(), "2027-fall")
  institute = add_person("institute", :department).client
  _ = put_course(institute, "CS1", [:spring, :summer, :fall])
  _ = put_course(institute, "CS2", [:spring, :summer, :fall], [["CS1"]])
  _ = put_course(institute, "ALGO", [:fall], [["CS2"]])
  for code in ["DIG", "REEF"] { _ = put_course(institute, code, [:summer]) }
  for code in ["PHYS", "LAB"] { _ = put_course(institute, code, [:spring, :fall]) }
  _ = put_group(institute, "PHYS", ["PHYS", "LAB"])
  institute
}

// In the fall of 2027: DATA needs PASCAL or PYTHON, of which PASCAL runs sooner. LATIN needs
// nothing.
pub fn open_polytechnic() -> TestClient {
  _ = set_term(registrar(), "2027-fall")
  polytechnic = add_person("polytechnic", :department).client
  _ = put_course(polytechnic, "PASCAL", [:spring, :fall])
  _ = put_course(polytechnic, "PYTHON", [:fall])
  _ = put_course(polytechnic, "DATA", [:spring, :fall], [["PASCAL", "PYTHON"]])
  _ = put_course(polytechnic, "LATIN", [:spring])
  polytechnic
}

// In the spring of 2027: A0 and B0 to A20 and B20, which are taken in pairs and only run in the
// fall.
pub fn open_pairs() -> TestClient {
  _ = set_term(registrar(), "2027-spring")
  college = add_person("college", :department).client
  for pair in 0..21 {
    for code in ["A{pair}", "B{pair}"] { _ = put_course(college, code, [:fall]) }
    _ = put_group(college, "G{pair}", ["A{pair}", "B{pair}"])
  }

  college
}

// Leaves the student just ten falls. They have seats for all 21 pairs, but each only has room for
// two. The search can't tell, and so gives up.
pub fn limit_to_ten_falls(student: Person) {
  _ = student.set_limit("fall", 0)
  for year in 2027..2037 { _ = student.set_limit("{year}-fall", 5) }
}

// In the fall of 2027: these courses, which need no others, and run in the spring and the fall.
pub fn open_academy(codes: [Code]) -> TestClient {
  _ = set_term(registrar(), "2027-fall")
  academy = add_person("academy", :department).client
  for code in codes { _ = put_course(academy, code, [:spring, :fall]) }
  academy
}

// Such as A1 to A20.
pub fn twenty(letter: Str) -> List<Code> { List.filled_by(20, at => "{letter}{at + 1}") }

// Adds T1 to T20, if `letter` is T. T1 needs A1 or `hub`, T2 needs A2 or `hub`, and so on.
pub fn add_spokes(academy: TestClient, letter: Str, hub: Str) {
  for at, code in twenty(letter) {
    expect put_course(academy, code, [:spring, :fall], [["A{at + 1}", hub]]).status() == 204
  }
}

// In the fall of 2027: Z, A1 to A20, and T1 to T20.
pub fn open_wheel() -> TestClient {
  academy = open_academy(twenty("A") + ["Z"])
  add_spokes(academy, "T", "Z")
  academy
}
