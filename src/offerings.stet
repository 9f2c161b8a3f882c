// A department cancels one term's offering of a course, or restores it.
import error
import server/db { Tx }
import server/http
import server/verbs { Verbs }
import ./access { Department }
import ./calendar
import ./catalogs { CourseCode }
import ./curriculum
import ./planning/terms { TermName }

pub fn add_routes(edit router: http.Router<Text>) {
  router.change("PUT /courses/:code/cancellations/:term", cancel, key: :ignored)
  router.change("DELETE /courses/:code/cancellations/:term", restore, key: :ignored)
}

// Fails unless the course isn't retired and runs in the term's season, and the term is upcoming.
pub fn must_be_cancelable(edit tx: Tx, code: CourseCode, term: TermName) {
  course = error.found(catalogs.load(edit tx, [code]).get(code))
  if course.is_retired {
    fail error.conflict("the course is retired", code: "not_offered")
  }

  if not course.seasons.has(terms.season_of(term.term)) {
    fail error.conflict("the course doesn't run in that season", code: "not_offered")
  }

  calendar.must_be_upcoming(edit tx, term.term)
}

fn cancel(department: Department, edit tx: Tx, code: CourseCode, term: TermName) {
  curriculum.must_own(department, edit tx, code)
  must_be_cancelable(edit tx, code, term)
  tx.execute("""
    insert into {access.own_cancellations(department)} (course_code, term)
    values ({code}, {term.term}) on conflict (course_code, term) do nothing
    """)
}

fn restore(department: Department, edit tx: Tx, code: CourseCode, term: TermName) {
  curriculum.must_own(department, edit tx, code)
  tx.must_change("""
    delete from {access.own_cancellations(department)}
    where course_code = {code} and term = {term.term}
    """)
}
