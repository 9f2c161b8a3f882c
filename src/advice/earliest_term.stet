// GET /students/:id/earliest/:code gives the first term in which the student could take a course.
part of advice

type Status = passed | in_progress | to_take | out_of_reach

data Earliest { course: Code, status: Status, term: TermName? }
Earliest is Json { writes_null = true }

fn show_earliest(files: StudentFiles, request: Request, id: Int, code: CourseCode) -> Earliest {
  claim if succeeds {
    any load_question returned question {
      is_about(question, id, [code]) and shows_earliest(result, question, code)
    }
  }

  question = db.snapshot(tx => {
    catalogs.must_exist(edit tx, code)
    load_question(files, edit tx, id, Asked { target: [code] })
  })

  prove question.targets.has(code)
  reply = request.compute(() => question.earliest(code))
  prove shows_earliest(reply, question, code)
  reply
}

fn Question.earliest(self, code: Code) -> Earliest {
  claim if @targets.has(code) { shows_earliest(result, self, code) }

  if @standing.credited.has(code) {
    status: Status = if @transcript.passed.has(code) { :passed } else { :in_progress }
    return Earliest { course: code, status, term: none }
  }

  term = @earliest_terms().get(code)
    else return Earliest { course: code, status: :out_of_reach, term: none }
  Earliest { course: code, status: :to_take, term: terms.name(term) }
}

// ## What the reply has to be

spec fn shows_earliest(reply: Earliest, question: Question, code: Code) -> Bool {
  reply.course == code and match reply.status {
    :passed => reply.term is none and question.transcript.passed.has(code)
    :in_progress => reply.term is none
      and question.standing.credited.has(code)
      and not question.transcript.passed.has(code)
    :to_take => reply.term is some(name)
      and earliest.is_earliest(question.catalog, question.standing, code, name.term)
    :out_of_reach => reply.term is none
      and not question.standing.credited.has(code)
      and earliest.is_out_of_reach(question.catalog, question.standing, code)
  }
}
