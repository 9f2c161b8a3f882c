// The registrar says which term is under way. Plans begin with the one after it.
import error
import json { Json }
import server/db { Tx }
import server/http { SignedIn }
import server/row
import server/verbs { Verbs }
import ./access { Registrar }
import ./planning/terms { Term, TermName }

pub fn add_routes(edit router: http.Router<Text>) {
  router.query("GET /calendar", show)
  router.change("PUT /calendar", set)
}

pub fn current_term(edit tx: Tx) -> Term {
  tx.one<Int>("select current_term from {access.calendar()}")
    else fail error.conflict("the registrar hasn't set the current term", code: "no_current_term")
}

// This bounds how many cancellations a course has ahead of it, and how many limits a student has.
const max_terms_ahead = 40

pub fn must_be_upcoming(edit tx: Tx, term: Term) {
  if not 1 <= term - current_term(edit tx) <= max_terms_ahead {
    fail error.conflict(
      "the term has to be one of the next {max_terms_ahead}",
      code: "not_upcoming",
    )
  }
}

data Calendar is Json { current_term: TermName }

fn show(_: SignedIn<Text>, edit tx: Tx) -> Calendar {
  Calendar { current_term: terms.name(current_term(edit tx)) }
}

fn set(registrar: Registrar, edit tx: Tx, new: Calendar) {
  // Going back is for mending a mistake. It mustn't leave a grade in a term that can be planned.
  last_graded = tx.one<Int?>("select max(term) from {access.grades_to_record(registrar)}")
  if row.required(last_graded) is some(term) and term > new.current_term.term {
    fail error.conflict("a later term has grades", code: "later_grades")
  }

  tx.execute("""
    insert into {access.calendar_to_set(registrar)} (current_term) values ({new.current_term.term})
    on conflict (is_the_row) do update set current_term = excluded.current_term
    """)
}
