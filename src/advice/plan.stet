// GET /students/:id/plan gives a plan for the student's targets. failure.stet shows two of these.
part of advice

data TargetView { course: Code, earliest: TermName }
data TermView { term: TermName, courses: List<Code> }

data PlanView {
  targets: List<TargetView>,
  terms: List<TermView>,
  finishes: TermName?,
  is_shortest: Bool,
  assumes_passing: List<Code>,
}

PlanView is Json { writes_null = true }

fn show_plan(
  files: StudentFiles,
  request: Request,
  id: Int,
  _: Only<Asked>,
  asked: Asked,
) -> PlanView {
  claim if succeeds {
    any load_question returned question {
      is_about(question, id, asked.target) and shows_plan(result, question)
    }
  }

  question = db.snapshot(tx => load_question(files, edit tx, id, asked))
  prove any load_question returned loaded {
    identical(loaded, question) and is_about(loaded, id, asked.target)
  }

  reply = request.compute(() => question.plan())
  prove shows_plan(reply, question)
  reply
}

fn Question.plan(self) -> PlanView {
  claim if succeeds { shows_plan(result, self) }

  refuse_retired(@retired_targets(@standing))
  plan = @draft() catch e { fail refusals.over_limit(e.is_certain) }
  @view(plan)
}

// ## Drafting

// It isn't certain if the search gave up.
data NoPlan { is_certain: Bool }

fn Question.draft(self) -> Plan {
  claim if succeeds { is_valid(result.schedule, self) }

  // Ties go by the targets' order. Saved ones are sorted, so this gives the plan that a report of
  // delays has, whatever order they were asked for in.
  drafted = plans.draft(@catalog, @standing, @targets.sorted())
  if drafted is :planned(plan) { return plan }
  fail NoPlan { is_certain: drafted.is_certain() }
}

// The targets that a student with this standing still has to take and never can, whatever their
// limits.
fn Question.retired_targets(self, standing: Standing) -> List<Code> {
  claim result.is_sorted() and every code: Code {
    result.has(code)
      == (@targets.has(code)
        and rules.is_retired(@catalog, code)
        and not standing.credited.has(code))
  }

  retired = @targets.filter(code => courses.find(@catalog, code).is_retired)
  retired.filter(code => not standing.credited.has(code)).sorted()
}

fn refuse_retired(targets: [Code]) {
  if targets.is_empty() { return }
  fail refusals.about(error.conflict(code: "retired"), "these targets are retired", targets)
}

// ## Writing the reply

fn Question.view(self, plan: Plan) -> PlanView {
  proved require is_valid(plan.schedule, self)
  claim lists(result.terms, plan.schedule) and shows_plan(result, self)
  claim result.is_shortest == plan.is_shortest

  PlanView {
    targets: @target_views(),
    terms: terms_of(plan.schedule),
    finishes: plan.finish().map(term => terms.name(term)),
    is_shortest: plan.is_shortest,
    assumes_passing: @standing.credited.difference(@transcript.passed).keys().sorted(),
  }
}

fn Question.target_views(self) -> List<TargetView> {
  proved require any way: Schedule { is_valid(way, self) }
  claim shows_targets(result, self)

  soonest = @earliest_terms()
  @targets.filter_map(code => TargetView {
    course: code,
    earliest: terms.name(try soonest.get(code)),
  })
}

fn terms_of(schedule: Schedule) -> List<TermView> {
  claim lists(result, schedule)

  var by_term = Map<Int, List<Code>>()
  entries = schedule.entry_list()
  for at, entry in entries {
    invariant every done in entries[..at] {
      by_term.get(done.value) is some(codes) and codes.has(done.key)
    }

    invariant every term, codes in by_term {
      codes.size > 0 and every code in codes { schedule.get(code) == term }
    }

    invariant every term: Term {
      (by_term.get(term)?.size else 0) == schedule.values()[..at].count(each => each == term)
    }

    by_term.get_or_insert(entry.value, []).push(entry.key)
  }

  order = by_term.keys().sorted()
  proof permutation_distinct(by_term.keys(), order, term => term)
  prove every at in 1..order.size { order[at - 1] < order[at] }
  order.map(term => TermView { term: terms.name(term), courses: by_term[term].sorted() })
}

// ## What the reply has to be

// The student could follow it within their limits, and it reaches their targets.
spec fn is_valid(schedule: Schedule, question: Question) -> Bool {
  rules.is_possible(question.catalog, question.standing, schedule)
    and rules.reaches(question.standing, schedule, question.targets)
    and rules.is_within_limit(schedule, question.standing.limits)
}

spec fn is_listed(listed: [TermView], code: Code, term: Term) -> Bool {
  any each in listed { each.term.term == term and each.courses.has(code) }
}

// It has the whole schedule and nothing else, in order, with each term and each course once.
spec fn lists(listed: [TermView], schedule: Schedule) -> Bool {
  (every code, term in schedule { is_listed(listed, code, term) })
    and (every each in listed {
      each.courses.size > 0
        and each.courses.size == schedule.values().count(term => term == each.term.term)
        and every code in each.courses { schedule.get(code) == each.term.term }
    })
    and every at in 1..listed.size { listed[at - 1].term.term < listed[at].term.term }
}

// The reply's terms are a schedule that keeps the rules, and the rest of it is true of them.
spec fn shows_plan(view: PlanView, question: Question) -> Bool {
  (any schedule: Schedule { lists(view.terms, schedule) and is_valid(schedule, question) })
    and (every each in view.terms {
      each.courses.size <= limit_in(question.standing.limits, each.term.term)
    })
    and shows_finish(view)
    and shows_targets(view.targets, question)
    and every code: Code {
      view.assumes_passing.has(code)
        == (question.standing.credited.has(code) and not question.transcript.passed.has(code))
    }
}

// The harm that mustn't happen: a student is sent to a course that will never run again.
pub proof fn no_plan_shows_a_retired_course(view: PlanView, question: Question) {
  require shows_plan(view, question)
  claim every each in view.terms {
    every code in each.courses { not rules.is_retired(question.catalog, code) }
  }
}

spec fn shows_finish(view: PlanView) -> Bool {
  if view.finishes is some(last) {
    (any each in view.terms { each.term.term == last.term })
      and every each in view.terms { each.term.term <= last.term }
  } else {
    view.terms.is_empty()
  }
}

spec fn shows_targets(shown: [TargetView], question: Question) -> Bool {
  (every each in shown {
    question.targets.has(each.course)
      and earliest.is_earliest(question.catalog, question.standing, each.course, each.earliest.term)
  })
    and every code in question.targets {
      question.standing.credited.has(code) or any each in shown { each.course == code }
    }
}
