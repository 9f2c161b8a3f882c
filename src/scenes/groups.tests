// Groups of courses that must be taken together.
import tasks
import ../main { with_server }
import ./replies { is_refused }
import ./requests { add_person, put_course, put_group, registrar }

with main

test "a group has to stay reachable" {
  with_server(() => {
    chem = add_person("chem", :department).client
    _ = put_course(chem, "A", [:fall, :spring])
    _ = put_course(chem, "B", [:spring])
    _ = put_course(chem, "C", [:fall])
    _ = put_course(chem, "D", [:fall], [["A"]])
    expect is_refused(put_group(chem, "G", ["B", "C"]), "unreachable", ["B", "C"])
    expect is_refused(put_group(chem, "G", ["A", "D"]), "unreachable", ["A", "D"])
    expect is_refused(put_group(chem, "G", ["A", "X"]), "unknown_course", ["X"])
    expect put_group(chem, "G", ["A", "A"]).status() == 400
    expect chem.get("/groups/G").status() == 404

    expect put_group(chem, "G", ["B", "A"]).status() == 204
    expect chem.get("/groups/G").body == `{"courses":["A","B"]}`
    expect chem.get("/courses/A").json_at("taken_with") == `["B"]`
    expect chem.get("/courses/A").text_at("group") == "G"
    expect is_refused(put_group(chem, "H", ["A", "C"]), "grouped", ["A"])
    expect is_refused(put_course(chem, "A", [:fall]), "unreachable", ["A", "B", "D"])
    expect chem.delete("/courses/B").status() == 409

    expect chem.delete("/groups/G").status() == 204 and chem.delete("/groups/G").status() == 404
    expect put_course(chem, "A", [:fall]).status() == 204
  })
}

test "two courses can't be grouped just as one comes to need the other" {
  with_server(() => {
    chem = add_person("chem", :department).client
    for code in ["A", "B"] { _ = put_course(chem, code, [:fall]) }
    statuses = simulate(only: [], () => tasks.map_index(2, i => {
      reply = if i == 0 {
        put_group(registrar(), "G", ["A", "B"])
      } else {
        put_course(chem, "B", [:fall], [["A"]])
      }

      reply.status()
    }))

    expect statuses.sorted() == [204, 409]
  })
}

test "only a registrar edits a group that spans departments" {
  with_server(() => {
    (math, art) = (add_person("math", :department).client, add_person("art", :department).client)
    for code in ["A", "B"] { _ = put_course(math, code, [:fall]) }
    _ = put_course(art, "C", [:fall])
    expect put_group(math, "G", ["A", "C"]).status() == 403
    expect put_group(add_person("ada", :adviser).client, "G", ["A", "B"]).status() == 403
    expect put_group(registrar(), "G", ["A", "C"]).status() == 204
    expect put_group(math, "G", ["A", "B"]).status() == 403
    expect math.delete("/groups/G").status() == 403
    expect registrar().delete("/groups/G").status() == 204
  })
}
