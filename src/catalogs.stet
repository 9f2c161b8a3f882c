// Reads the curriculum's tables into a Catalog.
import error
import sql { Row }
import server/db { Tx }
import ./access
import ./planning/courses { Catalog, Choice, Code, Course }
import ./planning/terms { Season }
import ./refusals

// A code as it comes in. It has one spelling, so "cs101" can't become a second "CS101".
pub type CourseCode = Text
  where 1 <= it.size <= 20 and it.bytes.all(b => b is 'A'..='Z' | '0'..='9' | '-'),
    "must be 1 to 20 capital letters, digits or hyphens"

pub fn all_codes(edit tx: Tx) -> List<Code> {
  tx.all<Text>("select code from {access.courses()} order by code")
}

// The courses that have an offering canceled after the current term.
pub fn with_cancellations(edit tx: Tx) -> List<Code> {
  tx.all<Text>("""
    select distinct cancellation.course_code from {access.cancellations()}
    where cancellation.term > (select calendar.current_term from {access.calendar()})
    """)
}

pub spec fn are_codes_of(codes: [Code], sent: [CourseCode]) -> Bool {
  (every code in sent { codes.has(code) }) and every code in codes {
    any each in sent { each == code }
  }
}

// Returns a request's codes without their repeats, or fails with 400 if one isn't a course's.
pub fn known(edit tx: Tx, sent: [CourseCode]) -> List<Code> {
  claim if succeeds { are_codes_of(result, sent) }

  codes = Set<Code>.of(sent.map(code => code))
  found = tx.all<Text>("select code from {access.courses()} where code = any({codes.keys()})")
  missing = codes.difference(Set.of(found)).keys()
  if not missing.is_empty() {
    fail refusals.about(
      error.bad_request(code: "unknown_course"),
      "there are no such courses",
      missing,
    )
  }

  codes.keys()
}

// For a code in the path.
pub fn must_exist(edit tx: Tx, code: CourseCode) {
  _ = error.found(tx.one<Text>("select code from {access.courses()} where code = {code}"))
}

data CourseRow is Row { code: Text, seasons: List<Season>, canceled: Set<Int>, is_retired: Bool }
data ChoiceRow is Row { course_code: Text, options: Choice }

// The courses that have these codes. For planning, `codes` has to have all that they name.
pub fn load(edit tx: Tx, codes: [Code]) -> Catalog {
  rows = tx.all<CourseRow>("""
    select code, seasons, is_retired, array(
      select cancellation.term from {access.cancellations()}
      where cancellation.course_code = course.code
        and cancellation.term > (select calendar.current_term from {access.calendar()})) as canceled
    from {access.courses()} where code = any({codes})
    """)
  var catalog = Map.of(rows, row => {
    (row.code, Course { seasons: row.seasons, canceled: row.canceled, is_retired: row.is_retired })
  })

  choices = tx.all<ChoiceRow>("""
    select course_code, array_agg(option_code order by option_code collate "C") as options
    from {access.prerequisites()} where course_code = any({codes})
    group by course_code, choice order by course_code, choice
    """)
  for row in take choices {
    edit course = catalog.get(row.course_code) else panic("a prerequisite belongs to a course")
    course.prerequisites.push(row.options)
  }

  groups = tx.all<List<Code>>("""
    select array_agg(course_code order by course_code collate "C") from {access.group_members()}
    where group_name in (
      select asked.group_name from {access.group_members()} asked where asked.course_code = any({codes}))
    group by group_name
    """)
  for group in groups {
    for code in group {
      edit course = catalog.get(code) else continue
      course.together = group.filter(other => other != code)
    }
  }

  catalog
}

// The targets, and every course that could be needed on the way to them.
pub fn leading_to(edit tx: Tx, targets: [Code]) -> Catalog {
  codes = tx.all<Text>("""
    with recursive path (code) as (
      select code from {access.courses()} where code = any({targets})
      union
      select step.code from path, lateral (
        select prerequisite.option_code from {access.prerequisites()}
        where prerequisite.course_code = path.code
        union all
        select partner.course_code
        from {access.group_members()} member join {access.group_members()} partner using (group_name)
        where member.course_code = path.code) step (code))
    select code from path
    """)
  load(edit tx, codes)
}

// The courses, and every course that one of them could be needed for.
pub fn following_from(edit tx: Tx, codes: [Code]) -> List<Code> {
  tx.all<Text>("""
    with recursive path (code) as (
      select code from {access.courses()} where code = any({codes})
      union
      select step.code from path, lateral (
        select prerequisite.course_code from {access.prerequisites()}
        where prerequisite.option_code = path.code
        union all
        select partner.course_code
        from {access.group_members()} member join {access.group_members()} partner using (group_name)
        where member.course_code = path.code) step (code))
    select code from path
    """)
}
