// What a student asks about their own path. Each answer is worked out afresh, so none goes stale.
// This file reads what an answer depends on, and each route has a part of its own.
import error
import json { Json }
import server/db { Tx }
import server/http { Request }
import server/verbs { Verbs }
import ./access { StudentFiles }
import ./calendar
import ./catalogs { CourseCode }
import ./grades
import ./planning/courses { Catalog, Code, Schedule, Standing }
import ./planning/earliest
import ./planning/failing
import ./planning/limits { limit_in }
import ./planning/plans { Plan }
import ./planning/rules
import ./planning/terms { Term, TermName, is_before }
import ./planning/transcripts { Transcript }
import ./queries { Only }
import ./refusals
import ./students { Targets }

part advice/earliest_term, advice/plan, advice/failure

// Each reads one snapshot, and then plans without holding a connection or holding up other
// requests.
pub fn add_routes(edit router: http.Router<Text>) {
  router.read("GET /students/:id/earliest/:code", show_earliest)
  router.read("GET /students/:id/plan", show_plan)
  router.read("GET /students/:id/if-failed/:code", show_failure)
}

// Any targets that are given stand in for the student's saved ones.
data Asked is http.Query { target: Targets = [] }

data Question { catalog: Catalog, transcript: Transcript, standing: Standing, targets: List<Code> }

// The limits and the grades are this student's own, and the targets are too unless some were asked
// for. Planning starts after the current term, on the catalog that was read for those targets.
spec fn is_about(question: Question, id: Int, asked: [CourseCode]) -> Bool {
  grades.was_read(question.transcript, id)
    and (any students.find(_, _, who) returned student {
      who == id
        and question.standing.limits.usual == student.course_limit
        and identical(question.standing.limits.overrides, student.limits.value)
        and if asked.is_empty() {
          question.targets == student.targets
        } else {
          catalogs.are_codes_of(question.targets, asked)
        }
    })
    and (any calendar.current_term returned term {
      transcripts.is_standing(question.standing, question.transcript, term)
    })
    and any catalogs.leading_to(_, targets) returned catalog {
      targets == question.targets and identical(catalog, question.catalog)
    }
}

fn load_question(files: StudentFiles, edit tx: Tx, id: Int, asked: Asked) -> Question {
  claim if succeeds { is_about(result, id, asked.target) }

  student = students.find(files, edit tx, id)
  targets = if asked.target.is_empty() {
    student.targets
  } else {
    catalogs.known(edit tx, asked.target)
  }

  transcript = grades.transcripts_of(files, edit tx, [id])[id]
  standing = transcript.standing(calendar.current_term(edit tx), student.all_limits())
  catalog = catalogs.leading_to(edit tx, targets)
  Question { catalog, transcript, standing, targets }
}

fn Question.earliest_terms(self) -> Schedule {
  earliest.within_reach(@catalog, @standing, @targets)
}
