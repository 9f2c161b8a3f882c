// What planning starts from: the courses, and how far a student has come.
import ./limits { Limits }
import ./terms { Season, Term }

// A course's code, such as "CS101".
pub type Code = Text

// A course's prerequisites are a list of choices, and any one of a choice's courses meets it.
pub type Choice = List<Code>

pub data Course {
  seasons: List<Season>,
  canceled: Set<Term> = Set(),
  prerequisites: List<Choice> = [],
  together: List<Code> = [],  // The other courses of its group, each of which lists this one.
  is_retired: Bool = false,
}

// It has every course that one of its courses names.
pub type Catalog = Map<Code, Course>

pub fn find(catalog: Catalog, code: Str) -> read Course {
  catalog.get(code) else panic("a catalog has every course that it's asked about")
}

// Whether it comes round in this season every year. A retired course only keeps its seasons as a
// record.
pub fn Course.recurs_in(self, season: Season) -> Bool { not @is_retired and @seasons.has(season) }

pub fn Course.runs_in(self, term: Term) -> Bool {
  @recurs_in(terms.season_of(term)) and not @canceled.has(term)
}

// Where a student will be when the first term that can still be planned begins.
pub data Standing {
  credited: Set<Code>,  // What they've passed, and what they're supposed to pass before then.
  next_term: Term,
  limits: Limits,
}

// The term in which each of some courses is taken.
pub type Schedule = Map<Code, Term>
