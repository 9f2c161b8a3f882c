// Each student's course limit and targets, which they or an adviser set.
import error
import json { Json }
import sql { Row }
import server/db { Page, Tx }
import server/http
import server/owned
import server/verbs { Verbs }
import ./access { StudentFiles }
import ./catalogs { CourseCode }
import ./planning/courses { Code }
import ./planning/limits { Limits, max_load }

pub fn add_routes(edit router: http.Router<Text>) {
  router.query("GET /students", list_students)
  router.query("GET /students/:id", find)
  router.change("PUT /students/:id", set_goals, key: :ignored)
}

const max_targets = 100

pub type CourseLimit = Int where 1 <= it <= max_load

pub data Student is Json, Row {
  id: Int,
  name: Text,
  course_limit: CourseLimit,
  targets: List<Code>,
}

pub fn Student.all_limits(self) -> Limits { Limits { usual: @course_limit } }

// The students that the caller may see.
pub fn visible(files: StudentFiles) -> sql.Rows<Student> {
  """
    select student.id, student.name, student.course_limit, array(
      select target.course_code from {access.targets(files)}
      where target.student_id = student.id order by target.course_code collate "C") as targets
    from {access.students(files)}
    """
}

// Someone else's file gets 404, as if it didn't exist.
pub fn find(files: StudentFiles, edit tx: Tx, id: Int) -> Student {
  error.found(tx.find<Student>(visible(files), id))
}

fn list_students(files: StudentFiles, edit tx: Tx, paging: owned.Wanted<200>) -> Page<Student> {
  tx.page<Student>(visible(files), "id", paging.page())
}

pub type Targets = List<CourseCode> where it.size <= max_targets
data Goals is Json { course_limit: CourseLimit, targets: Targets }
data Target is Row { student_id: Int, course_code: Text }

fn set_goals(files: StudentFiles, edit tx: Tx, id: Int, goals: Goals) {
  _ = find(files, edit tx, id)
  codes = catalogs.known(edit tx, goals.targets)

  tx.must_change(
    "update {access.students(files)} set course_limit = {goals.course_limit} where id = {id}"
  )
  tx.execute("delete from {access.targets(files)} where student_id = {id}")
  _ = tx.insert_all(
    access.targets(files),
    codes.map(code => Target { student_id: id, course_code: code }),
  )
}
