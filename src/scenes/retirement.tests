// Retiring a course, and bringing it back. plan.tests has what that does to a plan.
import sql
import tasks
import server/scenarios { anonymous }
import ../access { Role }
import ../main { with_old_database, with_server }
import ./replies { is_refused, plan_in }
import ./requests {
  add_person, add_student, bring_back, cancel, is_retired, put_course, put_group, registrar,
  restore, retire,
}
import ./schools { open_polytechnic, open_school }

with main

test "a retired course is still listed, and saving it doesn't bring it back" {
  with_server(() => {
    polytechnic = open_polytechnic()
    _ = retire(polytechnic, "PASCAL")
    expect polytechnic.get("/courses").json_at("items.2")
      == `{"code":"PASCAL","title":"On PASCAL","department":"polytechnic",`
        + `"seasons":["spring","fall"],"is_retired":true}`
    expect is_retired("PASCAL")
      and polytechnic.get("/courses/PASCAL").json_at("seasons") == `["spring","fall"]`

    retitled = `{"title":"Pascal","seasons":["spring","fall"],"prerequisites":[]}`
    expect polytechnic.put("/courses/PASCAL", retitled).status() == 204 and is_retired("PASCAL")
  })
}

test "a retired course keeps its details and its cancellations, and has no offering to cancel" {
  with_server(() => {
    science = open_school()
    for term in ["2028-spring", "2029-spring"] { _ = cancel(science, "STATS", term) }
    before = science.get("/courses/STATS").body
    _ = retire(science, "STATS")
    expect science.get("/courses/STATS").body
      == before.replace(`"is_retired":false`, `"is_retired":true`)
    for term in ["2027-spring", "2028-spring", "2030-spring"] {
      expect cancel(science, "STATS", term).text_at("code") == "not_offered"
    }

    expect restore(science, "STATS", "2029-spring").status() == 204
    _ = bring_back(science, "STATS")
    expect add_person("ann", :student).get("earliest/STATS").text_at("term") == "2029-spring"
  })
}

test "a course that was saved before any could be retired is still taught" {
  stored: Sql = "insert into course values ('A', 'math', 'On A', array['fall'])"
  with_old_database(10, stored, () => {
    expect not is_retired("A")
    expect retire(add_person("math", :department).client, "A").status() == 204 and is_retired("A")
  })
}

// ## Who may

test "only its own department retires a course or brings it back, even before there's a term" {
  with_server(() => {
    math = add_person("math", :department).client
    for code in ["A", "B"] { _ = put_course(math, code, [:fall]) }
    expect retire(math, "A").status() == 204

    others = Role.all.map(role => (add_person(role.name, role).client, 403)) + [(anonymous(), 401)]
    for (other, status) in others {
      for code in ["A", "B"] {
        expect retire(other, code).status() == status and bring_back(other, code).status() == status
      }
    }

    expect is_retired("A") and not is_retired("B")
    expect bring_back(math, "B").status() == 404 and bring_back(math, "NOPE").status() == 404
    expect bring_back(math, "A").status() == 204 and not is_retired("A")
  })
}

test "nobody else retires a course that's in use, or brings one back" {
  with_server(() => {
    (polytechnic, ann) = (open_polytechnic(), add_student("ann", 4, ["DATA"]))
    _ = retire(polytechnic, "PASCAL")
    art = add_person("art", :department).client
    for (other, status) in [(art, 403), (registrar(), 403), (ann.client, 403), (anonymous(), 401)] {
      expect retire(other, "DATA").status() == status
      expect bring_back(other, "PASCAL").status() == status
    }

    expect retire(polytechnic, "NOPE").status() == 404
  })
}

// ## Keeping the rest within reach

test "a course can't be retired while it's the only way to one that isn't" {
  with_server(() => {
    science = open_school()
    expect is_refused(retire(science, "ALGEBRA"), "unreachable", ["CALCULUS", "STATS", "THESIS"])
    expect retire(science, "STATS").status() == 204
    expect is_refused(retire(science, "CALCULUS"), "unreachable", ["THESIS"])
    expect not is_retired("ALGEBRA") and not is_retired("CALCULUS")

    // Other edits go on, but none can count on it.
    expect put_course(science, "ML", [:fall], [["STATS", "CHEM"]]).status() == 204
    expect is_refused(put_course(science, "ML", [:fall], [["STATS"]]), "unreachable", ["ML"])
    expect is_refused(put_group(science, "G", ["ML", "STATS"]), "unreachable", ["ML"])

    for code in ["THESIS", "CALCULUS", "ALGEBRA"] { expect retire(science, code).status() == 204 }
  })
}

test "a course can't be retired while another department's course or group depends on it" {
  with_server(() => {
    (math, art) = (add_person("math", :department).client, add_person("art", :department).client)
    for code in ["A", "B"] { _ = put_course(math, code, [:fall]) }
    _ = put_course(art, "C", [:fall], [["A"]])
    _ = put_course(art, "D", [:fall])
    _ = put_group(registrar(), "G", ["B", "D"])
    expect is_refused(retire(math, "A"), "unreachable", ["C"])
    expect is_refused(retire(math, "B"), "unreachable", ["D"])
  })
}

test "a lab can't be retired while its lecture has to be taken with it" {
  with_server(() => {
    science = open_school()
    expect is_refused(retire(science, "LAB"), "unreachable", ["CHEM", "THESIS"])
    _ = science.delete("/groups/CHEM")
    expect retire(science, "LAB").status() == 204
    expect plan_in(add_student("ann", 4, ["CHEM"]).get("plan")).outline() == "2027-fall CHEM"
  })
}

test "a course is only brought back if a new student could reach it" {
  with_server(() => {
    science = open_school()
    for code in ["THESIS", "CALCULUS", "STATS", "ALGEBRA"] { _ = retire(science, code) }
    expect is_refused(bring_back(science, "STATS"), "unreachable", ["STATS"])
    expect is_retired("STATS")
    for code in ["ALGEBRA", "STATS"] { expect bring_back(science, code).status() == 204 }

    expect put_course(science, "THESIS", []).status() == 204
    expect is_refused(bring_back(science, "THESIS"), "unreachable", ["THESIS"])
    expect science.delete("/courses/THESIS").status() == 204
  })
}

test "two departments can't each take away one of a course's two ways in at once" {
  is_by_editing = each(false, true)
  with_server(() => {
    (math, art) = (add_person("math", :department).client, add_person("art", :department).client)
    _ = put_course(math, "A", [:fall])
    _ = put_course(art, "B", [:fall])
    _ = put_course(art, "C", [:fall], [["A", "B"]])
    statuses = simulate(only: [], () => tasks.map_index(2, i => {
      reply = if i == 0 {
        retire(math, "A")
      } else if is_by_editing {
        put_course(art, "C", [:fall], [["A"]])
      } else {
        retire(art, "B")
      }

      reply.status()
    }))

    expect statuses.sorted() == [204, 409] and is_retired("A") == (statuses[0] == 204)
  })
}
