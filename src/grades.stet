// The registrar records grades, one for each attempt at a course.
import error
import json { Json }
import sql { Row }
import server/db { Tx }
import server/http
import server/row
import server/verbs { Verbs }
import ./access { Registrar, StudentFiles }
import ./calendar
import ./catalogs { CourseCode }
import ./planning/courses { Code }
import ./planning/terms { Term, TermName }
import ./planning/transcripts { Transcript }
import ./students

pub fn add_routes(edit router: http.Router<Text>) {
  router.query("GET /students/:id/grades", list_grades)
  router.change("PUT /students/:id/grades/:term/:code", record_grade)
  router.change("DELETE /students/:id/grades/:term/:code", delete_grade)
}

const max_grades = 500  // For one student.

type Outcome = passed | not_passed | in_progress

table outcome(letter: Str) -> Outcome? {
  "A+" or "A" or "A-" => :passed
  "B+" or "B" or "B-" => :passed
  "C+" or "C" or "C-" => :passed
  "D+" or "D" or "D-" => :passed
  "P"                 => :passed
  "F" or "W"          => :not_passed
  "IP"                => :in_progress
  else                => none
}

type Letter = Text where outcome(it) is not none, "must be A+ to D-, F, P, W or IP"

data Attempt is Row { student_id: Int, course_code: Text, term: Int, letter: Letter }

// D- or better, or P. This doesn't call `outcome`, so that a slip there can't change both.
spec fn is_pass(letter: Str) -> Bool {
  letter is "A+" | "A" | "A-" | "B+" | "B" | "B-" | "C+" | "C" | "C-" | "D+" | "D" | "D-" | "P"
}

spec fn has_passed(attempts: [Attempt], id: Int, code: Code) -> Bool {
  any each in attempts {
    each.student_id == id and each.course_code == code and is_pass(each.letter)
  }
}

// The student hasn't taken the course again since.
spec fn is_latest(attempt: Attempt, attempts: [Attempt]) -> Bool {
  every other in attempts {
    other.student_id != attempt.student_id
      or other.course_code != attempt.course_code
      or other.term <= attempt.term
  }
}

spec fn is_pending(attempt: Attempt, attempts: [Attempt], id: Int, code: Code) -> Bool {
  attempt.student_id == id
    and attempt.course_code == code
    and attempt.letter == "IP"
    and is_latest(attempt, attempts)
}

spec fn awaits_grade(attempts: [Attempt], id: Int, code: Code) -> Bool {
  any each in attempts { is_pending(each, attempts, id, code) }
}

// Nobody else's grades count, and a pass stands whatever came after it. Without one, the latest
// attempt decides, and an F or a W earns nothing.
spec fn is_transcript(transcript: Transcript, attempts: [Attempt], id: Int) -> Bool {
  every code: Code {
    transcript.passed.has(code) == has_passed(attempts, id, code)
      and transcript.in_progress.has(code)
        == (awaits_grade(attempts, id, code) and not has_passed(attempts, id, code))
  }
}

// Whether it's the transcript of this student's grades, as they were just read.
pub spec fn was_read(transcript: Transcript, id: Int) -> Bool {
  any attempts_of(_, _, ids) returned attempts {
    ids.has(id) and is_transcript(transcript, attempts, id)
  }
}

// Returns a transcript for each of these students.
pub fn transcripts_of(files: StudentFiles, edit tx: Tx, ids: [Int]) -> Map<Int, Transcript> {
  claim if succeeds {
    every id in ids { result.get(id) is some(own) and was_read(own, id) }
  }

  tally(attempts_of(files, edit tx, ids), ids)
}

fn attempts_of(files: StudentFiles, edit tx: Tx, ids: [Int]) -> List<Attempt> {
  tx.all<Attempt>("select * from {access.grades(files, ids)}")
}

fn tally(attempts: [Attempt], ids: [Int]) -> Map<Int, Transcript> {
  claim every id in ids {
    result.get(id) is some(own) and is_transcript(own, attempts, id)
  }

  latest = latest_terms(attempts)
  var found = Map.of(ids, id => (id, Transcript {}))
  for at, attempt in attempts {
    invariant every id in ids {
      found.get(id) is some(so_far) and every code: Code {
        so_far.passed.has(code) == has_passed(attempts[..at], id, code)
          and so_far.in_progress.has(code)
            == (not so_far.passed.has(code)
              and any each in attempts[..at] { is_pending(each, attempts, id, code) })
      }
    }

    edit own = found[attempt.student_id]
    code = attempt.course_code
    match outcome(attempt.letter) else panic("a Letter has an outcome") {
      :passed => {
        own.passed.add(code)
        _ = own.in_progress.swap_remove(code)
      }
      :in_progress => {
        is_current = attempt.term == latest[(attempt.student_id, code)]
        if is_current and not own.passed.has(code) { own.in_progress.add(code) }
      }
      :not_passed => {}
    }
  }

  found
}

// The term of each student's last attempt at each course.
fn latest_terms(attempts: [Attempt]) -> Map<(Int, Code), Term> {
  claim every each in attempts {
    (result.get((each.student_id, each.course_code)) == each.term) == is_latest(each, attempts)
  }

  var latest = Map<(Int, Code), Term>()
  for at, attempt in attempts {
    invariant every each in attempts[..at] {
      latest.get((each.student_id, each.course_code)) is some(term) and each.term <= term
    }

    invariant every key, term in latest {
      any each in attempts[..at] {
        (each.student_id, each.course_code) == key and each.term == term
      }
    }

    edit term = latest.get_or_insert((attempt.student_id, attempt.course_code), attempt.term)
    term = max(term, attempt.term)
  }

  latest
}

// ## Routes

data AttemptView is Json { course: Code, term: TermName, grade: Letter }
data Attempts is Json { grades: List<AttemptView> }

fn list_grades(files: StudentFiles, edit tx: Tx, id: Int) -> Attempts {
  _ = students.find(files, edit tx, id)
  attempts =
    tx.all<Attempt>("select * from {access.grades(files, [id])} order by term, course_code")
  Attempts {
    grades: attempts.map(each => {
      AttemptView { course: each.course_code, term: terms.name(each.term), grade: each.letter }
    }),
  }
}

data NewGrade is Json { grade: Letter }

// This doesn't ask whether the course ran or its prerequisites were met, since it's a record of
// what happened, which may be a transfer credit or a waiver.
fn record_grade(
  registrar: Registrar,
  edit tx: Tx,
  id: Int,
  term: TermName,
  code: CourseCode,
  new: NewGrade,
) {
  _ = students.find(registrar.files(), edit tx, id)
  catalogs.must_exist(edit tx, code)

  // Plans count on every recorded course being over before their first term.
  if term.term > calendar.current_term(edit tx) {
    fail error.conflict("that term hasn't begun", code: "future_term")
  }

  rows = access.grades_to_record(registrar)
  tx.execute("""
    insert into {rows} (student_id, course_code, term, letter)
    values ({id}, {code}, {term.term}, {new.grade})
    on conflict (student_id, course_code, term) do update set letter = excluded.letter
    """)
  if row.required(tx.one<Int>("select count(*) from {rows} where student_id = {id}")) > max_grades {
    fail error.conflict("a student can have {max_grades} grades", code: "transcript_full")
  }
}

fn delete_grade(registrar: Registrar, edit tx: Tx, id: Int, term: TermName, code: CourseCode) {
  tx.must_change("""
    delete from {access.grades_to_record(registrar)}
    where student_id = {id} and course_code = {code} and term = {term.term}
    """)
}
