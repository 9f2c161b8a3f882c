// GET /students/:id/if-failed/:code gives the student's plan before and after failing a course.
part of advice

data Move { course: Code, from: TermName, to: TermName }

data FailureView is Json {
  failed_in: TermName,
  is_delayed: Bool,
  postponed: List<Move>,
  before: PlanView,
  after: PlanView,  // It begins with the term after `failed_in`.
}

fn show_failure(
  files: StudentFiles,
  request: Request,
  id: Int,
  code: CourseCode,
  _: Only<Asked>,
  asked: Asked,
) -> FailureView {
  claim if succeeds {
    any load_question returned question {
      is_about(question, id, asked.target) and shows_failure(result, question, code)
    }
  }

  question = db.snapshot(tx => {
    catalogs.must_exist(edit tx, code)
    load_question(files, edit tx, id, asked)
  })

  prove any load_question returned loaded {
    identical(loaded, question) and is_about(loaded, id, asked.target)
  }

  reply = request.compute(() => if_failed(question, code))
  prove shows_failure(reply, question, code)
  reply
}

fn if_failed(question: Question, code: Code) -> FailureView {
  claim if succeeds { shows_failure(result, question, code) }

  refuse_retired(retired_on_either_side(question, code))
  before = question.draft() catch e { fail refusals.over_limit(e.is_certain) }
  standing = if question.transcript.in_progress.has(code) {
    failing.after_current(question.standing, code)
  } else {
    term = before.schedule.get(code) else fail error.conflict(
      "that course is neither in progress nor planned",
      code: "not_planned",
    )
    failing.after_planned(question.standing, before.schedule, code, term)
  }

  failed_in = standing.next_term - 1
  retry = Question { ..question, standing }
  after = retry.draft() catch e { fail refusals.over_limit_after_failure(e.is_certain) }
  view = FailureView {
    failed_in: terms.name(failed_in),
    is_delayed: is_before(before.finish() else failed_in, after.finish()),
    postponed: moves(before.schedule, after.schedule, code, failed_in),
    before: question.view(before),
    after: retry.view(after),
  }

  // The reply's terms are the two schedules, so what's true of those is true of it.
  proof listed_as_scheduled(view.before.terms, before.schedule)
  proof listed_as_scheduled(view.after.terms, after.schedule)
  prove follows_failure(retry, question, view.before.terms, code, failed_in)
  prove view.is_delayed == runs_past(view.after.terms, view.before.terms)
  view
}

// The retired targets of the plan before the failure, or if it has none, of the plan after it. No
// plan has a retired course, so the two only differ if the failed course is in progress. Neither
// has to be drafted, so this refusal can come before any for the student's limits.
fn retired_on_either_side(question: Question, failed: Code) -> List<Code> {
  before = question.retired_targets(question.standing)
  if not before.is_empty() or not question.transcript.in_progress.has(failed) { return before }
  question.retired_targets(failing.after_current(question.standing, failed))
}

fn moves(before: Schedule, after: Schedule, failed: Code, failed_in: Term) -> List<Move> {
  claim every move: Move {
    result.has(move)
      == (move.from.term < move.to.term
        and after.get(move.course) == move.to.term
        and if move.course == failed {
          move.from.term == failed_in
        } else {
          before.get(move.course) == move.from.term
        })
  }

  postponed = after.filter_map((course, to) => {
    from = if course == failed { failed_in } else { try before.get(course) }
    if from < to { Move { course, from: terms.name(from), to: terms.name(to) } } else { none }
  })

  postponed.sorted_by(move => (move.to.term, move.course[..]))
}

// ## What the reply has to be

// The plan `before` is the student's, and the plan `after` starts again from the failure.
spec fn shows_failure(view: FailureView, question: Question, code: Code) -> Bool {
  opaque

  shows_plan(view.before, question)
    and (any retry: Question {
      follows_failure(retry, question, view.before.terms, code, view.failed_in.term)
        and shows_plan(view.after, retry)
    })
    and view.is_delayed == runs_past(view.after.terms, view.before.terms)
    and every move: Move { view.postponed.has(move) == is_postponed(view, code, move) }
}

// The course is failed now if it's in progress, and otherwise in its planned term. Everything else
// up to then is passed, and the catalog, the targets and the limits are as they were.
spec fn follows_failure(
  retry: Question,
  question: Question,
  planned: [TermView],
  code: Code,
  failed_in: Term,
) -> Bool {
  identical(retry, Question { ..question, standing: retry.standing })
    and identical(retry.standing.limits, question.standing.limits)
    and retry.standing.next_term == failed_in + 1
    and (if question.transcript.in_progress.has(code) {
      failed_in == question.standing.next_term - 1
    } else {
      is_listed(planned, code, failed_in)
    })
    and every other: Code {
      retry.standing.credited.has(other)
        == (other != code
          and (question.standing.credited.has(other)
            or any each in planned { each.term.term <= failed_in and each.courses.has(other) }))
    }
}

spec fn runs_past(after: [TermView], before: [TermView]) -> Bool {
  any late in after {
    every each in before { each.term.term < late.term.term }
  }
}

// A course is postponed if it's now planned for later than it was, or is the retake.
spec fn is_postponed(view: FailureView, failed: Code, move: Move) -> Bool {
  move.from.term < move.to.term
    and is_listed(view.after.terms, move.course, move.to.term)
    and if move.course == failed {
      move.from == view.failed_in
    } else {
      is_listed(view.before.terms, move.course, move.from.term)
    }
}

proof fn listed_as_scheduled(listed: [TermView], schedule: Schedule) {
  require lists(listed, schedule)
  claim every code: Code {
    every term: Term {
      is_listed(listed, code, term) == (schedule.get(code) == term)
    }
  }
}
