// Each student's course limits and targets, which they or an adviser set.
import error
import json { Json }
import sql { Row }
import server/db { Page, Tx }
import server/http
import server/owned
import server/verbs { Verbs }
import ./access { StudentFiles }
import ./calendar
import ./catalogs { CourseCode }
import ./planning/courses { Code }
import ./planning/limits { Limits, When, max_load }
import ./queries { Only }

pub fn add_routes(edit router: http.Router<Text>) {
  router.query("GET /students", list_students)
  router.query("GET /students/:id", find)
  router.change("PUT /students/:id", set_goals, key: :ignored)
  router.change("PUT /students/:id/limits/:when", set_limit, key: :ignored)
  router.change("DELETE /students/:id/limits/:when", delete_limit, key: :ignored)
}

const max_targets = 100

pub type CourseLimit = Int where 1 <= it <= max_load

pub data Student is Json, Row {
  id: Int,
  name: Text,
  course_limit: CourseLimit,
  targets: List<Code>,
  limits: json.AsText<Map<When, Int>>,  // For seasons, and for terms that haven't begun.
}

pub fn Student.all_limits(self) -> Limits {
  Limits { usual: @course_limit, overrides: @limits.value }
}

// The students that the caller may see.
pub fn visible(files: StudentFiles) -> sql.Rows<Student> {
  """
    select student.id, student.name, student.course_limit, array(
      select target.course_code from {access.targets(files)}
      where target.student_id = student.id order by target.course_code collate "C") as targets, (
      select coalesce(json_object_agg(own.applies_to, own.course_limit order by own.term nulls first, own.applies_to), '\{}')
      from {access.limits(files)} own
      where own.student_id = student.id and (own.term is null
        or own.term > (select calendar.current_term from {access.calendar()}))) as limits
    from {access.students(files)}
    """
}

// Someone else's file gets 404, as if it didn't exist.
pub fn find(files: StudentFiles, edit tx: Tx, id: Int) -> Student {
  error.found(tx.find<Student>(visible(files), id))
}

type Paging = owned.Wanted<200>

fn list_students(
  files: StudentFiles,
  edit tx: Tx,
  _: Only<Paging>,
  paging: Paging,
) -> Page<Student> {
  tx.page<Student>(visible(files), "id", paging.page())
}

pub type Targets = List<CourseCode> where it.size <= max_targets
data Goals is Json { course_limit: CourseLimit, targets: Targets }
data Target is Row { student_id: Int, course_code: Text }

fn set_goals(files: StudentFiles, edit tx: Tx, id: Int, goals: Goals) {
  _ = find(files, edit tx, id)
  codes = catalogs.known(edit tx, goals.targets)

  tx.must_change(
    "update {access.students(files)} set course_limit = {goals.course_limit} where id = {id}"
  )
  tx.execute("delete from {access.targets(files)} where student_id = {id}")
  _ = tx.insert_all(
    access.targets(files),
    codes.map(code => Target { student_id: id, course_code: code }),
  )
}

// ## Limits for a season or a term

type Load = Int where 0 <= it <= max_load
data NewLimit is Json { course_limit: Load }

fn set_limit(files: StudentFiles, edit tx: Tx, id: Int, when: When, new: NewLimit) {
  _ = find(files, edit tx, id)
  term: Int? = if when is :term(own) { own } else { none }
  if term is some(own) { calendar.must_be_upcoming(edit tx, own) }

  tx.execute("""
    insert into {access.limits(files)} (student_id, applies_to, term, course_limit)
    values ({id}, {when}, {term}, {new.course_limit})
    on conflict (student_id, applies_to) do update set course_limit = excluded.course_limit
    """)
}

fn delete_limit(files: StudentFiles, edit tx: Tx, id: Int, when: When) {
  tx.must_change(
    "delete from {access.limits(files)} where student_id = {id} and applies_to = {when}"
  )
}
