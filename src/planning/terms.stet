// Terms, and the names that people know them by.
import json { Json }
import sql { Row }

// In the order of a calendar year. A school that has no winter term just offers nothing in it.
pub type Season = winter | spring | summer | fall
pub Season is Json
pub Season is Row

const per_year = 4

// Terms are numbered in order, so the one after `term` is `term + 1`.
pub type Term = Int

pub fn season_of(term: Term) -> Season {
  claim Int(result) == term.floor_mod(4)

  match term.floor_mod(per_year) {
    0 => :winter
    1 => :spring
    2 => :summer
    else => :fall
  }
}

// It's false if either is missing.
pub fn is_before(first: Term?, second: Term?) -> Bool {
  first is some(a) and second is some(b) and a < b
}

// A term as the API writes it, such as "2027-fall".
pub data TermName { term: Term }

pub TermName is Shown {
  fn text(self) -> Text { "{@term.floor_div(per_year)}-{season_of(@term).name}" }
}

pub TermName is FromText {
  misfit = "must be a year and a season, as in 2027-fall"

  fn read(text: Str) -> TermName? {
    (digits, season_name) = text.cut('-')
    year = try digits.parse_digits(10)
    if digits.size != 4 or not 1000 <= year <= 9999 { return none }
    TermName { term: Int(year) * per_year + Int(try Season.from_name(try season_name)) }
  }
}

pub fn name(term: Term) -> TermName { TermName { term } }
