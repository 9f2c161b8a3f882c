// How much one caller can store.
import server/test_db
import ../access { Role }
import ../main { with_server }
import ./requests { add_person, put_course, put_group, registrar, set_goals, set_term }
import ./schools { open_school }

with main

test "a group, a course and a student's goals each take their limit and no more" {
  set_time_limit(120s)
  with_server(() => {
    _ = set_term(registrar(), "2027-spring")
    math = add_person("math", :department).client
    codes = List.filled_by(51, at => "C{at}")
    for code in codes { _ = put_course(math, code, [:fall]) }

    expect put_course(math, "END", [:fall], [codes]).status() == 400
    expect put_course(math, "END", [:fall], [codes.first_items(50)]).status() == 204
    expect put_group(math, "G", codes.first_items(21)).status() == 400
    expect put_group(math, "G", codes.first_items(20)).status() == 204

    ann = add_person("ann", :student)
    expect set_goals(ann.client, ann.id, 19, List.filled(101, codes[0])).status() == 400
    expect set_goals(ann.client, ann.id, 19, List.filled(100, codes[0])).status() == 204
    expect ann.get("plan").text_at("code") == "over_limit"

    // The largest group fits in the highest limit, so someone can take it.
    expect set_goals(ann.client, ann.id, 20, ["C0"]).status() == 204
    expect ann.get("plan").int_at("terms.0.courses.size") == 20
  })
}

// Each table's name and its number of rows, including the library's own tables.
fn table_sizes() -> List<List<Text?>> {
  test_db.rows("""
    select tablename, query_to_xml('select count(*) from ' || tablename, false, true, '')::text
    from pg_tables where schemaname = 'public' order by tablename
    """)
}

test "a student can't fill the database by setting their goals under new idempotency keys" {
  with_server(() => {
    ann = add_person("ann", :student)
    before = table_sizes()
    for key in 0..5 {
      client = ann.client.with_header("idempotency-key", "key-{key}")
      expect set_goals(client, ann.id, 3, []).status() == 204
    }

    expect table_sizes() == before
  })
}

// What they can store is then bounded by the limits on courses and targets.
test "a write that's undone leaves no row behind, unless it's the registrar's" {
  role = each(Role.all.filter(role => role != :registrar))
  with_server(() => {
    science = open_school()
    ann = add_person("ann", :student)
    client = if role == :student {
      ann.client
    } else if role == :department {
      science
    } else {
      add_person(role.name, role).client
    }

    before = table_sizes()
    writes: List<(Text, Text?)> = [
      ("/students/{ann.id}", `{"course_limit":3,"targets":["LAB"]}`),
      ("/students/{ann.id}", `{"course_limit":3,"targets":[]}`),
      ("/students/{ann.id}/limits/2027-fall", `{"course_limit":0}`),
      ("/students/{ann.id}/limits/2027-fall", none),
      ("/courses/X", `{"title":"X","seasons":["fall"],"prerequisites":[["LAB"]]}`),
      ("/groups/G", `{"courses":["X","CALCULUS"]}`),
      ("/courses/X/cancellations/2027-fall", ""),
      ("/courses/X/cancellations/2027-fall", none),
      ("/groups/G", none),
      ("/courses/X/retirement", ""),
      ("/courses/X/retirement", none),
      ("/courses/X", none),
    ]
    for at, (path, body) in writes {
      keyed = client.with_header("idempotency-key", "key-{at}")
      reply = if body is some(sent) { keyed.put(path, sent) } else { keyed.delete(path) }
      may_write = path.starts_with("/students") == (role != :department)
      expect reply.status() == if may_write { 204 } else { 403 }
    }

    expect table_sizes() == before
  })
}
