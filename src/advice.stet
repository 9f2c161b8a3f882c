// What a student asks about their own path. Each answer is worked out afresh, so none goes stale.
import error
import json { Json }
import server/db { Tx }
import server/http { Request }
import server/verbs { Verbs }
import ./access { StudentFiles }
import ./calendar
import ./catalogs { CourseCode }
import ./grades
import ./planning/courses { Catalog, Code, Schedule, Standing }
import ./planning/earliest
import ./planning/failing
import ./planning/limits { limit_in }
import ./planning/plans { Plan }
import ./planning/terms { Term, TermName, is_before }
import ./planning/transcripts { Transcript }
import ./queries { Only }
import ./refusals
import ./students { Targets }
import ./planning/rules

// Each reads one snapshot, and then plans without holding a connection or holding up other
// requests.
pub fn add_routes(edit router: http.Router<Text>) {
  router.read("GET /students/:id/earliest/:code", show_earliest)
  router.read("GET /students/:id/plan", show_plan)
  router.read("GET /students/:id/if-failed/:code", show_failure)
}

// Any targets that are given stand in for the student's saved ones.
data Asked is http.Query { target: Targets = [] }

data Question { catalog: Catalog, transcript: Transcript, standing: Standing, targets: List<Code> }

// The limits and the grades are this student's own, and the targets are too unless some were asked
// for. Planning starts after the current term, on the catalog that was read for those targets.
spec fn is_about(question: Question, id: Int, asked: [CourseCode]) -> Bool {
  grades.was_read(question.transcript, id)
    and (any students.find(_, _, who) returned student {
      who == id
        and question.standing.limits.usual == student.course_limit
        and identical(question.standing.limits.overrides, student.limits.value)
        and if asked.is_empty() {
          question.targets == student.targets
        } else {
          catalogs.are_codes_of(question.targets, asked)
        }
    })
    and (any calendar.current_term returned term {
      transcripts.is_standing(question.standing, question.transcript, term)
    })
    and any catalogs.leading_to(_, targets) returned catalog {
      targets == question.targets and identical(catalog, question.catalog)
    }
}

fn load_question(files: StudentFiles, edit tx: Tx, id: Int, asked: Asked) -> Question {
  claim if succeeds { is_about(result, id, asked.target) }

  student = students.find(files, edit tx, id)
  targets = if asked.target.is_empty() {
    student.targets
  } else {
    catalogs.known(edit tx, asked.target)
  }

  transcript = grades.transcripts_of(files, edit tx, [id])[id]
  standing = transcript.standing(calendar.current_term(edit tx), student.all_limits())
  catalog = catalogs.leading_to(edit tx, targets)
  Question { catalog, transcript, standing, targets }
}

// ## The earliest term

type Status = passed | in_progress | to_take | out_of_reach

data Earliest { course: Code, status: Status, term: TermName? }
Earliest is Json { writes_null = true }

spec fn shows_earliest(reply: Earliest, question: Question, code: Code) -> Bool {
  reply.course == code and match reply.status {
    :passed => reply.term is none and question.transcript.passed.has(code)
    :in_progress => reply.term is none
      and question.standing.credited.has(code)
      and not question.transcript.passed.has(code)
    :to_take => reply.term is some(name)
      and earliest.is_earliest(question.catalog, question.standing, code, name.term)
    :out_of_reach => reply.term is none
      and not question.standing.credited.has(code)
      and earliest.is_out_of_reach(question.catalog, question.standing, code)
  }
}

fn show_earliest(files: StudentFiles, request: Request, id: Int, code: CourseCode) -> Earliest {
  claim if succeeds {
    any load_question returned question {
      is_about(question, id, [code]) and shows_earliest(result, question, code)
    }
  }

  question = db.snapshot(tx => {
    catalogs.must_exist(edit tx, code)
    load_question(files, edit tx, id, Asked { target: [code] })
  })

  prove question.targets.has(code)
  reply = request.compute(() => question.earliest(code))
  prove shows_earliest(reply, question, code)
  reply
}

fn Question.earliest(self, code: Code) -> Earliest {
  claim if @targets.has(code) { shows_earliest(result, self, code) }

  if @standing.credited.has(code) {
    status: Status = if @transcript.passed.has(code) { :passed } else { :in_progress }
    return Earliest { course: code, status, term: none }
  }

  term = @earliest_terms().get(code)
    else return Earliest { course: code, status: :out_of_reach, term: none }
  Earliest { course: code, status: :to_take, term: terms.name(term) }
}

fn Question.earliest_terms(self) -> Schedule {
  earliest.within_reach(@catalog, @standing, @targets)
}

// ## A plan

// Rules 1 to 4 of NOTES.md.
spec fn is_valid(schedule: Schedule, question: Question) -> Bool {
  rules.is_possible(question.catalog, question.standing, schedule)
    and rules.reaches(question.standing, schedule, question.targets)
    and rules.is_within_limit(schedule, question.standing.limits)
}

// It isn't certain if the search gave up.
data NoPlan { is_certain: Bool }

fn Question.draft(self) -> Plan {
  claim if succeeds { is_valid(result.schedule, self) }

  // Ties go by the targets' order. Saved ones are sorted, so this gives the plan that a report of
  // delays has, whatever order they were asked for in.
  drafted = plans.draft(@catalog, @standing, @targets.sorted())
  if drafted is :planned(plan) { return plan }
  fail NoPlan { is_certain: drafted.is_certain() }
}

// The targets that a student with this standing still has to take and never can, whatever their
// limits.
fn Question.retired_targets(self, standing: Standing) -> List<Code> {
  claim result.is_sorted() and every code: Code {
    result.has(code)
      == (@targets.has(code)
        and rules.is_retired(@catalog, code)
        and not standing.credited.has(code))
  }

  retired = @targets.filter(code => courses.find(@catalog, code).is_retired)
  retired.filter(code => not standing.credited.has(code)).sorted()
}

fn refuse_retired(targets: [Code]) {
  if targets.is_empty() { return }
  fail refusals.about(error.conflict(code: "retired"), "these targets are retired", targets)
}

data TargetView { course: Code, earliest: TermName }
data TermView { term: TermName, courses: List<Code> }

data PlanView {
  targets: List<TargetView>,
  terms: List<TermView>,
  finishes: TermName?,
  is_shortest: Bool,
  assumes_passing: List<Code>,
}

PlanView is Json { writes_null = true }

spec fn is_listed(listed: [TermView], code: Code, term: Term) -> Bool {
  any each in listed { each.term.term == term and each.courses.has(code) }
}

// It has the whole schedule and nothing else, in order, with each term and each course once.
spec fn lists(listed: [TermView], schedule: Schedule) -> Bool {
  (every code, term in schedule { is_listed(listed, code, term) })
    and (every each in listed {
      each.courses.size > 0
        and each.courses.size == schedule.values().count(term => term == each.term.term)
        and every code in each.courses { schedule.get(code) == each.term.term }
    })
    and every at in 1..listed.size { listed[at - 1].term.term < listed[at].term.term }
}

fn terms_of(schedule: Schedule) -> List<TermView> {
  claim lists(result, schedule)

  var by_term = Map<Int, List<Code>>()
  entries = schedule.entry_list()
  for at, entry in entries {
    invariant every done in entries[..at] {
      by_term.get(done.value) is some(codes) and codes.has(done.key)
    }

    invariant every term, codes in by_term {
      codes.size > 0 and every code in codes { schedule.get(code) == term }
    }

    invariant every term: Term {
      (by_term.get(term)?.size else 0) == schedule.values()[..at].count(each => each == term)
    }

    by_term.get_or_insert(entry.value, []).push(entry.key)
  }

  order = by_term.keys().sorted()
  proof permutation_distinct(by_term.keys(), order, term => term)
  prove every at in 1..order.size { order[at - 1] < order[at] }
  order.map(term => TermView { term: terms.name(term), courses: by_term[term].sorted() })
}

// The reply's terms are a schedule that keeps the rules, and the rest of it is true of them.
spec fn shows_plan(view: PlanView, question: Question) -> Bool {
  (any schedule: Schedule { lists(view.terms, schedule) and is_valid(schedule, question) })
    and (every each in view.terms {
      each.courses.size <= limit_in(question.standing.limits, each.term.term)
    })
    and shows_finish(view)
    and shows_targets(view.targets, question)
    and every code: Code {
      view.assumes_passing.has(code)
        == (question.standing.credited.has(code) and not question.transcript.passed.has(code))
    }
}

// The harm that mustn't happen: a student is sent to a course that will never run again.
pub proof fn no_plan_shows_a_retired_course(view: PlanView, question: Question) {
  require shows_plan(view, question)
  claim every each in view.terms {
    every code in each.courses { not rules.is_retired(question.catalog, code) }
  }
}

spec fn shows_finish(view: PlanView) -> Bool {
  if view.finishes is some(last) {
    (any each in view.terms { each.term.term == last.term })
      and every each in view.terms { each.term.term <= last.term }
  } else {
    view.terms.is_empty()
  }
}

spec fn shows_targets(shown: [TargetView], question: Question) -> Bool {
  (every each in shown {
    question.targets.has(each.course)
      and earliest.is_earliest(question.catalog, question.standing, each.course, each.earliest.term)
  })
    and every code in question.targets {
      question.standing.credited.has(code) or any each in shown { each.course == code }
    }
}

fn Question.target_views(self) -> List<TargetView> {
  proved require any way: Schedule { is_valid(way, self) }
  claim shows_targets(result, self)

  soonest = @earliest_terms()
  @targets.filter_map(code => TargetView {
    course: code,
    earliest: terms.name(try soonest.get(code)),
  })
}

fn Question.view(self, plan: Plan) -> PlanView {
  proved require is_valid(plan.schedule, self)
  claim lists(result.terms, plan.schedule) and shows_plan(result, self)
  claim result.is_shortest == plan.is_shortest

  PlanView {
    targets: @target_views(),
    terms: terms_of(plan.schedule),
    finishes: plan.finish().map(term => terms.name(term)),
    is_shortest: plan.is_shortest,
    assumes_passing: @standing.credited.difference(@transcript.passed).keys().sorted(),
  }
}

fn show_plan(
  files: StudentFiles,
  request: Request,
  id: Int,
  _: Only<Asked>,
  asked: Asked,
) -> PlanView {
  claim if succeeds {
    any load_question returned question {
      is_about(question, id, asked.target) and shows_plan(result, question)
    }
  }

  question = db.snapshot(tx => load_question(files, edit tx, id, asked))
  prove any load_question returned loaded {
    identical(loaded, question) and is_about(loaded, id, asked.target)
  }

  reply = request.compute(() => question.plan())
  prove shows_plan(reply, question)
  reply
}

fn Question.plan(self) -> PlanView {
  claim if succeeds { shows_plan(result, self) }

  refuse_retired(@retired_targets(@standing))
  plan = @draft() catch e { fail refusals.over_limit(e.is_certain) }
  @view(plan)
}

// ## Failing a course

data Move { course: Code, from: TermName, to: TermName }

data FailureView is Json {
  failed_in: TermName,
  is_delayed: Bool,
  postponed: List<Move>,
  before: PlanView,
  after: PlanView,  // It begins with the term after `failed_in`.
}

// The plan `before` is the student's, and the plan `after` starts again from the failure.
spec fn shows_failure(view: FailureView, question: Question, code: Code) -> Bool {
  opaque

  shows_plan(view.before, question)
    and (any retry: Question {
      follows_failure(retry, question, view.before.terms, code, view.failed_in.term)
        and shows_plan(view.after, retry)
    })
    and view.is_delayed == runs_past(view.after.terms, view.before.terms)
    and every move: Move { view.postponed.has(move) == is_postponed(view, code, move) }
}

// The course is failed now if it's in progress, and otherwise in its planned term. Everything else
// up to then is passed, and the catalog, the targets and the limits are as they were.
spec fn follows_failure(
  retry: Question,
  question: Question,
  planned: [TermView],
  code: Code,
  failed_in: Term,
) -> Bool {
  identical(retry, Question { ..question, standing: retry.standing })
    and identical(retry.standing.limits, question.standing.limits)
    and retry.standing.next_term == failed_in + 1
    and (if question.transcript.in_progress.has(code) {
      failed_in == question.standing.next_term - 1
    } else {
      is_listed(planned, code, failed_in)
    })
    and every other: Code {
      retry.standing.credited.has(other)
        == (other != code
          and (question.standing.credited.has(other)
            or any each in planned { each.term.term <= failed_in and each.courses.has(other) }))
    }
}

spec fn runs_past(after: [TermView], before: [TermView]) -> Bool {
  any late in after {
    every each in before { each.term.term < late.term.term }
  }
}

// A course is postponed if it's now planned for later than it was, or is the retake.
spec fn is_postponed(view: FailureView, failed: Code, move: Move) -> Bool {
  move.from.term < move.to.term
    and is_listed(view.after.terms, move.course, move.to.term)
    and if move.course == failed {
      move.from == view.failed_in
    } else {
      is_listed(view.before.terms, move.course, move.from.term)
    }
}

fn show_failure(
  files: StudentFiles,
  request: Request,
  id: Int,
  code: CourseCode,
  _: Only<Asked>,
  asked: Asked,
) -> FailureView {
  claim if succeeds {
    any load_question returned question {
      is_about(question, id, asked.target) and shows_failure(result, question, code)
    }
  }

  question = db.snapshot(tx => {
    catalogs.must_exist(edit tx, code)
    load_question(files, edit tx, id, asked)
  })

  prove any load_question returned loaded {
    identical(loaded, question) and is_about(loaded, id, asked.target)
  }

  reply = request.compute(() => if_failed(question, code))
  prove shows_failure(reply, question, code)
  reply
}

fn if_failed(question: Question, code: Code) -> FailureView {
  claim if succeeds { shows_failure(result, question, code) }

  refuse_retired(retired_on_either_side(question, code))
  before = question.draft() catch e { fail refusals.over_limit(e.is_certain) }
  standing = if question.transcript.in_progress.has(code) {
    failing.after_current(question.standing, code)
  } else {
    term = before.schedule.get(code) else fail error.conflict(
      "that course is neither in progress nor planned",
      code: "not_planned",
    )
    failing.after_planned(question.standing, before.schedule, code, term)
  }

  failed_in = standing.next_term - 1
  retry = Question { ..question, standing }
  after = retry.draft() catch e { fail refusals.over_limit_after_failure(e.is_certain) }
  view = FailureView {
    failed_in: terms.name(failed_in),
    is_delayed: is_before(before.finish() else failed_in, after.finish()),
    postponed: moves(before.schedule, after.schedule, code, failed_in),
    before: question.view(before),
    after: retry.view(after),
  }

  // The reply's terms are the two schedules, so what's true of those is true of it.
  proof listed_as_scheduled(view.before.terms, before.schedule)
  proof listed_as_scheduled(view.after.terms, after.schedule)
  prove follows_failure(retry, question, view.before.terms, code, failed_in)
  prove view.is_delayed == runs_past(view.after.terms, view.before.terms)
  view
}

// The retired targets of the plan before the failure, or if it has none, of the plan after it. No
// plan has a retired course, so the two only differ if the failed course is in progress. Neither
// has to be drafted, so this refusal can come before any for the student's limits.
fn retired_on_either_side(question: Question, failed: Code) -> List<Code> {
  before = question.retired_targets(question.standing)
  if not before.is_empty() or not question.transcript.in_progress.has(failed) { return before }
  question.retired_targets(failing.after_current(question.standing, failed))
}

proof fn listed_as_scheduled(listed: [TermView], schedule: Schedule) {
  require lists(listed, schedule)
  claim every code: Code {
    every term: Term {
      is_listed(listed, code, term) == (schedule.get(code) == term)
    }
  }
}

fn moves(before: Schedule, after: Schedule, failed: Code, failed_in: Term) -> List<Move> {
  claim every move: Move {
    result.has(move)
      == (move.from.term < move.to.term
        and after.get(move.course) == move.to.term
        and if move.course == failed {
          move.from.term == failed_in
        } else {
          before.get(move.course) == move.from.term
        })
  }

  postponed = after.filter_map((course, to) => {
    from = if course == failed { failed_in } else { try before.get(course) }
    if from < to { Move { course, from: terms.name(from), to: terms.name(to) } } else { none }
  })

  postponed.sorted_by(move => (move.to.term, move.course[..]))
}
