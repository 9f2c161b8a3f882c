// What a student asks about their own path. Each answer is worked out afresh, so none goes stale.
import json { Json }
import server/db { Tx }
import server/http
import server/verbs { Verbs }
import ./access { StudentFiles }
import ./calendar
import ./catalogs { CourseCode }
import ./grades
import ./planning/courses { Code }
import ./planning/earliest
import ./planning/terms { TermName }
import ./students

pub fn add_routes(edit router: http.Router<Text>) {
  router.query("GET /students/:id/earliest/:code", show_earliest)
}

type Status = passed | in_progress | to_take

data Earliest { course: Code, status: Status, term: TermName? }
Earliest is Json { writes_null = true }

fn show_earliest(files: StudentFiles, edit tx: Tx, id: Int, code: CourseCode) -> Earliest {
  _ = students.find(files, edit tx, id)
  catalogs.must_exist(edit tx, code)
  transcript = grades.transcript(files, edit tx, id)
  if transcript.passed.has(code) {
    return Earliest { course: code, status: :passed, term: none }
  }

  if transcript.in_progress.has(code) {
    return Earliest { course: code, status: :in_progress, term: none }
  }

  standing = transcript.standing(calendar.current_term(edit tx))
  found = earliest.in_saved_catalog(catalogs.leading_to(edit tx, [code]), standing, [code])
  Earliest { course: code, status: :to_take, term: terms.name(found[code]) }
}
