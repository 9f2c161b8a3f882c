// Entering, editing and deleting courses.
import json
import random { Rng }
import tasks
import server/scenarios { Reply, TestClient }
import ../main { with_server }
import ../planning/cases
import ../planning/courses { Catalog, Choice, Code, Course }
import ../planning/terms { Season }
import ./drawn_schools { is_all_reachable }
import ./replies { is_refused }
import ./requests {
  add_person, add_student, bring_back, cancel, put_course, put_group, registrar, retire, set_goals,
}
import ./schools { open_academy }

with main

test "a department enters, edits and deletes its own courses" {
  with_server(() => {
    (math, art) = (add_person("math", :department).client, add_person("art", :department).client)
    expect put_course(math, "A", [:fall]).status() == 204
    expect put_course(art, "B", [:fall]).status() == 204
    expect put_course(math, "C", [:fall], [["A"]]).status() == 204
    expect put_course(math, "C", [:fall, :spring, :fall], [["B", "A", "B"], ["B"]]).status() == 204
    expect art.get("/courses/C").body
      == `{"code":"C","title":"On C","department":"math",`
        + `"seasons":["spring","fall"],"is_retired":false,`
        + `"prerequisites":[["A","B"],["B"]],"taken_with":[],"canceled":[]}`

    for other in [art, registrar(), add_person("ann", :student).client] {
      expect put_course(other, "C", [:fall]).status() == 403
      expect other.delete("/courses/C").status() == 403
    }

    expect math.delete("/courses/A").status() == 409
    expect math.delete("/courses/C").status() == 204
    expect math.get("/courses/C").status() == 404
    expect math.get("/courses").int_at("items.size") == 2
  })
}

test "a deleted course's code is free for another department, and its cancellations go with it" {
  with_server(() => {
    (math, arts) = (open_academy(["X"]), add_person("arts", :department).client)
    _ = cancel(math, "X", "2028-spring")
    ann = add_student("ann", 4, ["X"])
    expect math.delete("/courses/X").status() == 409
    _ = set_goals(ann.client, ann.id, 4, [])
    expect math.delete("/courses/X").status() == 204

    expect put_course(arts, "X", [:spring, :fall]).status() == 204
    entered = arts.get("/courses/X")
    expect entered.text_at("department") == "arts" and entered.json_at("canceled") == "[]"
    expect put_course(math, "X", [:spring, :fall]).status() == 403
  })
}

test "a title is 1 to 200 letters, and prerequisites can't be left out" {
  with_server(() => {
    arts = add_person("arts", :department).client
    for (letters, status) in [(200, 204), (201, 400), (0, 400)] {
      body =
        `{"title":"` + "é".repeat(letters) + `","seasons":["spring","fall"],"prerequisites":[]}`
      expect arts.put("/courses/X", body).status() == status
    }

    expect arts.put("/courses/X", `{"title":"X","seasons":["fall"]}`).status() == 400
    saved = arts.get("/courses/X")
    expect saved.text_at("title") == "é".repeat(200)
    expect saved.json_at("seasons") == `["spring","fall"]`
  })
}

test "prerequisites have to be courses" {
  with_server(() => {
    math = add_person("math", :department).client
    expect is_refused(put_course(math, "A", [:fall], [["X"]]), "unknown_course", ["X"])
    expect put_course(math, "A", [:fall], [[]]).status() == 400
    expect put_course(math, "A", [:fall], [["lower"]]).status() == 400
    expect math.get("/courses").int_at("items.size") == 0
  })
}

test "an edit that puts a course out of reach is refused, and changes nothing" {
  with_server(() => {
    math = add_person("math", :department).client
    _ = put_course(math, "A", [:fall])
    _ = put_course(math, "B", [:fall], [["A"]])
    _ = put_course(math, "C", [:fall])
    before = math.get("/courses/A").body
    expect is_refused(put_course(math, "A", [:spring], [["B"]]), "unreachable", ["A", "B"])
    expect is_refused(put_course(math, "A", []), "unreachable", ["A", "B"])
    expect is_refused(put_course(math, "D", [:fall], [["D"]]), "unreachable", ["D"])
    expect math.get("/courses/A").body == before

    // C is a way into the cycle, until it joins it.
    expect put_course(math, "A", [:fall], [["B", "C"]]).status() == 204
    expect is_refused(put_course(math, "C", [:fall], [["B"]]), "unreachable", ["A", "B", "C"])
  })
}

test "two departments can't each make half of a cycle at once" {
  with_server(() => {
    departments = [add_person("math", :department).client, add_person("art", :department).client]
    codes: List<Text> = ["A", "B"]
    for i in 0..2 { _ = put_course(departments[i], codes[i], [:fall]) }
    statuses = simulate(only: [], () => tasks.map_index(2, i => {
      put_course(departments[i], codes[i], [:fall], [[codes[1 - i]]]).status()
    }))

    expect statuses.sorted() == [204, 409]
  })
}

test "whatever fails, an edit is saved whole or not at all" {
  set_time_limit(120s)
  with_server(() => {
    math = add_person("math", :department).client
    _ = put_course(math, "A", [:fall])
    _ = put_course(math, "B", [:fall])
    _ = put_course(math, "C", [:fall], [["A"]])
    reply = simulate(() => put_course(math, "C", [:spring], [["B"]]))
    saved = math.get("/courses/C")
    found = "{saved.json_at("seasons")} {saved.json_at("prerequisites")}"
    expect found == `["spring"] [["B"]]`
      or (reply.end is not :status(204) and found == `["fall"] [["A"]]`)
  })
}

// ## Drawn edits of courses, groups and retirements

// The curriculum as the edits that were accepted should have left it. No course has its `together`.
data Curriculum { courses: Catalog = Map(), groups: Map<Text, List<Code>> = Map() }

fn Curriculum.catalog(self) -> Catalog {
  var catalog = copy @courses
  for _, group in @groups {
    for code in group {
      catalog[code].together = group.filter(other => other != code)
    }
  }

  catalog
}

fn Curriculum.is_sound(self) -> Bool {
  grouped = @groups.values().flat_map(group => group)
  named = @courses.values().flat_map(course => course.prerequisites.flat_map(choice => choice))
  Set.of(grouped).size == grouped.size
    and (grouped + named).all(code => @courses.has(code))
    and is_all_reachable(@catalog())
}

// Sends an edit of any kind, and makes it in `edited` too. Returns its reply, and whether there was
// anything to edit.
fn edit_at_random(edit rng: Rng, department: TestClient, edit edited: Curriculum) -> (Reply, Bool) {
  codes: List<Code> = ["A", "B", "C", "D"]
  code = codes[rng.below(codes.size)]
  name = "G{rng.below(2)}"
  was_retired = edited.courses.get(code)?.is_retired == true
  match rng.below(11) {
    0 => {
      was_there = edited.courses.swap_remove(code) is not none
      (department.delete("/courses/{code}"), was_there)
    }
    1 => {
      was_there = edited.groups.swap_remove(name) is not none
      (department.delete("/groups/{name}"), was_there)
    }
    2 | 3 => {
      edited.groups[name] = cases.some_of(edit rng, codes, 2 + rng.below(2)).sorted()
      (put_group(department, name, edited.groups[name]), true)
    }
    4 | 5 => {
      if edit edited.courses.get(code) is some(course) { course.is_retired = true }
      (retire(department, code), edited.courses.has(code))
    }
    6 => {
      if edit edited.courses.get(code) is some(course) { course.is_retired = false }
      (bring_back(department, code), was_retired)
    }
    else => {
      var course = Course {
        seasons: Season.all.filter(_ => rng.below(5) < 3),
        is_retired: was_retired,
      }

      for _ in 0..rng.below(3) {
        course.prerequisites.push(cases.some_of(edit rng, codes, 1 + rng.below(2)).sorted())
      }

      edited.courses[code] = course
      (put_course(department, code, course.seasons, course.prerequisites), true)
    }
  }
}

data SavedCourse is json.Json {
  seasons: List<Season>,
  prerequisites: List<Choice>,
  taken_with: List<Code>,
  is_retired: Bool,
}

fn saved_catalog() -> Catalog {
  listed = registrar().get("/courses")
  var catalog = Catalog()
  for at in 0..listed.int_at("items.size") {
    code = listed.text_at("items.{at}.code")
    SavedCourse { seasons, prerequisites, taken_with, is_retired: retired } =
      json.decode<SavedCourse>(registrar().get("/courses/{code}").body)
    catalog[code] = Course { seasons, prerequisites, together: taken_with, is_retired: retired }
  }

  catalog
}

// This has the deletions too, which the server doesn't check.
test "an edit of any kind is accepted just if it leaves every course within reach or retired" {
  set_time_limit(120s)
  var rng = random.new(each(0..12))
  with_server(() => {
    science = add_person("science", :department).client
    var saved = Curriculum {}
    for code in ["A", "B", "C"] {
      _ = put_course(science, code, Season.all)
      saved.courses[code] = Course { seasons: Season.all }
    }

    for _ in 0..45 {
      var edited = copy saved
      (reply, was_there) = edit_at_random(edit rng, science, edit edited)
      if was_there and edited.is_sound() {
        expect reply.status() == 204
        saved = edited
      } else {
        expect if was_there { reply.status() is 400 | 409 } else { reply.status() == 404 }
      }

      expect saved_catalog() == saved.catalog()
    }
  })
}
