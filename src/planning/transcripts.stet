// What a student's grades mean for planning.
import ./courses { Code, Standing }
import ./limits { Limits }
import ./terms { Term }

pub data Transcript {
  passed: Set<Code> = Set(),       // In any attempt.
  in_progress: Set<Code> = Set(),  // Not yet passed, and its latest attempt awaits a grade.
}

// Plans begin with the next term, and suppose that the courses in progress will be passed.
pub spec fn is_standing(standing: Standing, transcript: Transcript, current_term: Term) -> Bool {
  standing.next_term == current_term + 1 and every code: Code {
    standing.credited.has(code) == (transcript.passed.has(code) or transcript.in_progress.has(code))
  }
}

pub fn Transcript.standing(self, current_term: Term, take limits: Limits) -> Standing {
  claim is_standing(result, self, current_term) and identical(result.limits, limits)

  Standing { credited: @passed.union(@in_progress), next_term: current_term + 1, limits }
}
