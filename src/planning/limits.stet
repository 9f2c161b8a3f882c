// How many courses a student may take in each term.
import ./terms { Season, Term, TermName }

// The highest course limit that a student can have.
pub const max_load = 20

// What a limit is for: a season of every year, or one term.
pub type When = season(Season) | term(Term)

pub When is Shown {
  fn text(self) -> Text {
    match self {
      :season(season) => season.name
      :term(term) => "{terms.name(term)}"
    }
  }
}

pub When is FromText {
  misfit = "must be a season or a term, as in summer or 2028-summer"

  fn read(text: Str) -> When? {
    if Season.from_name(text) is some(season) { return :season(season) }
    :term((try TermName.read(text)).term)
  }
}

pub data Limits { usual: Int, overrides: Map<When, Int> = Map() }

// A term's own limit, else its season's, else the usual one, whether it's higher or lower.
pub spec fn limit_in(limits: Limits, term: Term) -> Int {
  if limits.overrides.get(:term(term)) is some(own) {
    own
  } else if limits.overrides.get(:season(terms.season_of(term))) is some(yearly) {
    yearly
  } else {
    limits.usual
  }
}

pub fn Limits.in_term(self, term: Term) -> Int {
  claim result == limit_in(self, term)

  @overrides.get(:term(term)) else @in_season(terms.season_of(term))
}

// For the terms that have no limit of their own.
pub fn Limits.in_season(self, season: Season) -> Int { @overrides.get(:season(season)) else @usual }

// Returns `start`, or the term after the last that has its own limit if that's later. From then on,
// every year is alike.
pub fn Limits.regular_from(self, start: Term) -> Term {
  claim result >= start and every term: Term { term < result or not @overrides.has(:term(term)) }

  var first = start
  for when, _ in @overrides {
    invariant first >= start and every term: Term {
      term < first or not @overrides.has(:term(term)) or _rest.has(:term(term))
    }

    if when is :term(term) { first = max(first, term + 1) }
  }

  first
}
