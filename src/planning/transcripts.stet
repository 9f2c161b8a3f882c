// What a student's grades mean for planning.
import ./courses { Code, Standing }
import ./terms { Term }

pub data Transcript {
  passed: Set<Code> = Set(),       // In any attempt.
  in_progress: Set<Code> = Set(),  // Awaiting a grade, and not passed in another attempt.
}

// Plans suppose that the courses in progress will be passed.
pub fn Transcript.standing(self, current_term: Term) -> Standing {
  Standing { passed: @passed.union(@in_progress), next_term: current_term + 1 }
}
