// Advisers see which students a canceled offering would delay.
import error
import json { Json }
import tasks
import server/db { Tx }
import server/http { Staff }
import server/verbs { Verbs }
import ./access { StudentFiles }
import ./calendar
import ./catalogs { CourseCode }
import ./grades
import ./offerings
import ./planning/courses { Catalog, Code }
import ./planning/delays { Delay, Slip }
import ./planning/terms { Term, TermName }
import ./planning/transcripts { Transcript }
import ./students { Student }

pub fn add_routes(edit router: http.Router<Text>) {
  router.read("GET /courses/:code/cancellations/:term/delays", show_delays)
}

// A reply stops short, and says where to go on from, after this many students or this much time.
const max_checked = 1_000
const max_time = 2s

type Checked = Int where 1 <= it <= max_checked
data Paging is http.Query { after: Int = 0, limit: Checked = max_checked }

data Cohort {
  students: List<Student>,
  has_more: Bool,
  transcripts: Map<Int, Transcript>,
  catalog: Catalog,
  current_term: Term,
}

// The next students who have a target that the course could lead to.
fn load_cohort(files: StudentFiles, edit tx: Tx, code: CourseCode, paging: Paging) -> Cohort {
  dependents = catalogs.following_from(edit tx, code)
  var found = tx.all<Student>("""
    select * from {students.visible(files)} concerned
    where concerned.id > {paging.after} and concerned.id in (
      select target.student_id from {access.targets(files)} where target.course_code = any({dependents}))
    order by concerned.id limit {paging.limit + 1}
    """)
  has_more = found.size > paging.limit
  found.truncate(paging.limit)

  targets = Set.of(found.flat_map(student => student.targets)).keys()
  Cohort {
    transcripts: grades.transcripts_of(files, edit tx, found.map(student => student.id)),
    catalog: catalogs.leading_to(edit tx, targets + [code]),
    current_term: calendar.current_term(edit tx),
    students: found,
    has_more,
  }
}

data SlipView { from: TermName, to: TermName }
data TargetView { course: Code, earliest: SlipView }

data Delayed {
  id: Int,
  name: Text,
  finishes: SlipView?,
  targets: List<TargetView>,
  is_certain: Bool,
}

Delayed is Json { writes_null = true }

data Report { delayed: List<Delayed> = [], next: Int? = none }
Report is Json { writes_null = true }

fn slip_view(slip: Slip) -> SlipView {
  SlipView { from: terms.name(slip.from), to: terms.name(slip.to) }
}

fn view(student: Student, delay: Delay) -> Delayed {
  Delayed {
    id: student.id,
    name: student.name,
    finishes: delay.finish.map(slip_view),
    targets: delay.targets.map(((course, slip)) => TargetView {
      course,
      earliest: slip_view(slip),
    }),
    is_certain: delay.is_certain,
  }
}

// The answer is the same before and after the offering is canceled.
fn show_delays(staff: Staff<Text>, code: CourseCode, term: TermName, paging: Paging) -> Report {
  // The planning comes after the snapshot, so that it doesn't hold a connection.
  cohort = db.snapshot(tx => {
    offerings.must_be_upcoming(edit tx, code, term)
    load_cohort(access.all_files(staff), edit tx, code, paging)
  })

  var running = copy cohort.catalog, canceled = copy cohort.catalog
  running[code].canceled.retain(other => other != term.term)
  canceled[code].canceled.add(term.term)

  var report = Report {}
  deadline = Clock.monotonic() + max_time
  for at, student in cohort.students {
    standing = cohort.transcripts[student.id].standing(cohort.current_term)
    if not standing.passed.has(code) {
      delay = delays.between(running, canceled, standing, student.targets, student.course_limit)
      if delay is some(found) { report.delayed.push(view(student, found)) }
    }

    report.next = if cohort.has_more or at + 1 < cohort.students.size { student.id } else { none }
    if not tasks.yield_now() { fail error.unavailable("the request was canceled") }
    if Clock.monotonic() > deadline { break }
  }

  report
}
