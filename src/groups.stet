// Groups of courses that must be taken together, such as a lecture and its lab.
import error
import json { Json }
import sql { Row }
import server/db { Tx }
import server/http { SignedIn }
import server/verbs { Verbs }
import ./access { GroupEditor }
import ./catalogs { CourseCode }
import ./curriculum
import ./planning/limits { max_load }
import ./refusals

pub fn add_routes(edit router: http.Router<Text>) {
  router.query("GET /groups/:name", show_group)
  router.change("PUT /groups/:name", put_group, key: :ignored)
  router.change("DELETE /groups/:name", delete_group, key: :ignored)
}

// A group's name is spelled as a course's code is.
type Name = CourseCode

data Group is Json { courses: List<CourseCode> }
data Member is Row { course_code: Text, group_name: Text }

fn members(edit tx: Tx, name: Name) -> List<CourseCode> {
  tx.all<CourseCode>("""
    select course_code from {access.group_members()} where group_name = {name} order by course_code
    """)
}

fn show_group(_: SignedIn<Text>, edit tx: Tx, name: Name) -> Group {
  codes = members(edit tx, name)
  if codes.is_empty() { fail error.not_found() }
  Group { courses: codes }
}

fn put_group(editor: GroupEditor, edit tx: Tx, name: Name, new: Group) {
  claim if succeeds { curriculum.keep_reachable returned _ }

  codes = catalogs.known(edit tx, new.courses)

  // A larger group wouldn't fit in anyone's term.
  error.check(2 <= codes.size <= max_load, "a group has 2 to {max_load} different courses")

  must_edit(editor, edit tx, members(edit tx, name) + new.courses)
  elsewhere = tx.all<Text>("""
    select course_code from {access.group_members()}
    where course_code = any({codes}) and group_name <> {name} order by course_code
    """)
  if not elsewhere.is_empty() {
    fail refusals.about(error.conflict(code: "grouped"), "these are in another group", elsewhere)
  }

  curriculum.checked_edit(edit tx, same => {
    rows = access.group_members_to_edit(editor)
    same.execute("delete from {rows} where group_name = {name}")
    _ = same.insert_all(rows, codes.map(code => Member { course_code: code, group_name: name }))
  })
}

fn delete_group(editor: GroupEditor, edit tx: Tx, name: Name) {
  must_edit(editor, edit tx, members(edit tx, name))
  access.delete_group(editor, edit tx, name)
}

fn must_edit(editor: GroupEditor, edit tx: Tx, codes: [CourseCode]) {
  department = editor.department else return
  for code in Set.of(codes) { curriculum.must_own(department, edit tx, code) }
}
