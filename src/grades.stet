// The registrar records grades, one for each attempt at a course.
import error
import json { Json }
import sql { Row }
import server/db { Tx }
import server/http
import server/row
import server/verbs { Verbs }
import ./access { Registrar, StudentFiles }
import ./calendar
import ./catalogs { CourseCode }
import ./planning/courses { Code }
import ./planning/terms { TermName }
import ./planning/transcripts { Transcript }
import ./students

pub fn add_routes(edit router: http.Router<Text>) {
  router.query("GET /students/:id/grades", list_grades)
  router.change("PUT /students/:id/grades/:term/:code", record_grade)
  router.change("DELETE /students/:id/grades/:term/:code", delete_grade)
}

const max_grades = 500  // For one student.

type Outcome = passed | not_passed | in_progress

table outcome(letter: Str) -> Outcome? {
  "A+" or "A" or "A-" => :passed
  "B+" or "B" or "B-" => :passed
  "C+" or "C" or "C-" => :passed
  "D+" or "D" or "D-" => :passed
  "P"                 => :passed
  "F" or "W"          => :not_passed
  "IP"                => :in_progress
  else                => none
}

type Letter = Text where outcome(it) is not none, "must be A+ to D-, F, P, W or IP"

data Attempt is Row { student_id: Int, course_code: Text, term: Int, letter: Letter }

// Returns a transcript for each of these students.
pub fn transcripts_of(files: StudentFiles, edit tx: Tx, ids: [Int]) -> Map<Int, Transcript> {
  var found = Map.of(ids, id => (id, Transcript {}))
  attempts = tx.all<Attempt>("select * from {access.grades(files, ids)}")
  for attempt in attempts {
    edit own = found[attempt.student_id]
    match outcome(attempt.letter) else panic("a Letter has an outcome") {
      :passed => own.passed.add(attempt.course_code)
      :in_progress => own.in_progress.add(attempt.course_code)
      :not_passed => {}
    }
  }

  for _, edit own in found { own.in_progress = own.in_progress.difference(own.passed) }
  found
}

// ## Routes

data AttemptView is Json { course: Code, term: TermName, grade: Letter }
data Attempts is Json { grades: List<AttemptView> }

fn list_grades(files: StudentFiles, edit tx: Tx, id: Int) -> Attempts {
  _ = students.find(files, edit tx, id)
  attempts =
    tx.all<Attempt>("select * from {access.grades(files, [id])} order by term, course_code")
  Attempts {
    grades: attempts.map(each => {
      AttemptView { course: each.course_code, term: terms.name(each.term), grade: each.letter }
    }),
  }
}

data NewGrade is Json { grade: Letter }

// This doesn't ask whether the course ran or its prerequisites were met, since it's a record of
// what happened, which may be a transfer credit or a waiver.
fn record_grade(
  registrar: Registrar,
  edit tx: Tx,
  id: Int,
  term: TermName,
  code: CourseCode,
  new: NewGrade,
) {
  _ = students.find(registrar.files(), edit tx, id)
  catalogs.must_exist(edit tx, code)

  // Plans count on every recorded course being over before their first term.
  if term.term > calendar.current_term(edit tx) {
    fail error.conflict("that term hasn't begun", code: "future_term")
  }

  rows = access.grades_to_record(registrar)
  tx.execute("""
    insert into {rows} (student_id, course_code, term, letter)
    values ({id}, {code}, {term.term}, {new.grade})
    on conflict (student_id, course_code, term) do update set letter = excluded.letter
    """)
  if row.required(tx.one<Int>("select count(*) from {rows} where student_id = {id}")) > max_grades {
    fail error.conflict("a student can have {max_grades} grades", code: "transcript_full")
  }
}

fn delete_grade(registrar: Registrar, edit tx: Tx, id: Int, term: TermName, code: CourseCode) {
  tx.must_change("""
    delete from {access.grades_to_record(registrar)}
    where student_id = {id} and course_code = {code} and term = {term.term}
    """)
}
