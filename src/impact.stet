// Advisers see which students are delayed by one canceled offering, or by all of them together.
import json { Json }
import server/db { Tx }
import server/http { Request, Staff }
import server/verbs { Verbs }
import ./access { StudentFiles }
import ./calendar
import ./catalogs { CourseCode }
import ./grades
import ./offerings
import ./planning/courses { Catalog, Code, Course, Schedule, Standing }
import ./planning/delays { Delay, Slip }
import ./planning/earliest
import ./planning/rules
import ./planning/terms { Term, TermName }
import ./planning/transcripts { Transcript }
import ./queries { Only }
import ./students { Student }

pub fn add_routes(edit router: http.Router<Text>) {
  router.read("GET /courses/:code/cancellations/:term/delays", show_delays)
  router.read("GET /delays", show_all_delays)
}

// A reply stops short, and says where to go on from, after this many students or this much time.
const max_checked = 1_000
const max_time = 2s

type Checked = Int where 1 <= it <= max_checked
data Paging is http.Query { after: Int = 0, limit: Checked = max_checked }

data Cohort {
  students: List<Student>,
  has_more: Bool,
  transcripts: Map<Int, Transcript>,
  catalog: Catalog,
  current_term: Term,
}

// The next students who have a target that the courses could lead to, and one more if there is one.
fn concerned(files: StudentFiles, edit tx: Tx, codes: [Code], paging: Paging) -> List<Student> {
  dependents = catalogs.following_from(edit tx, codes)
  tx.all<Student>("""
    select * from {students.visible(files)} concerned
    where concerned.id > {paging.after} and concerned.id in (
      select target.student_id from {access.targets(files)} where target.course_code = any({dependents}))
    order by concerned.id limit {paging.limit + 1}
    """)
}

// It's a page of the students who were found, each with their own grades, and the catalog that was
// read for all of their targets.
spec fn is_cohort(cohort: Cohort, codes: [Code], paging: Paging) -> Bool {
  (any concerned(_, _, asked, page) returned found {
    asked == codes
      and page == paging
      and cohort.students == found[..min(found.size, paging.limit)]
      and cohort.has_more == (found.size > paging.limit)
  })
    and (every student in cohort.students {
      cohort.transcripts.get(student.id) is some(own) and grades.was_read(own, student.id)
    })
    and (any calendar.current_term returned term { term == cohort.current_term })
    and any catalogs.leading_to(_, targets) returned catalog {
      identical(catalog, cohort.catalog) and every student in cohort.students {
        every target in student.targets { targets.has(target) }
      }
    }
}

fn load_cohort(files: StudentFiles, edit tx: Tx, codes: [Code], paging: Paging) -> Cohort {
  claim if succeeds { is_cohort(result, codes, paging) }

  var found = concerned(files, edit tx, codes, paging)
  has_more = found.size > paging.limit
  found.truncate(paging.limit)

  targets = Set.of(found.flat_map(student => student.targets)).keys()
  Cohort {
    transcripts: grades.transcripts_of(files, edit tx, found.map(student => student.id)),
    catalog: catalogs.leading_to(edit tx, targets + codes),
    current_term: calendar.current_term(edit tx),
    students: found,
    has_more,
  }
}

// ## With and without what's canceled

data Comparison {
  running: Catalog,
  canceled: Catalog,
  only_course: Code?,  // If it's given, they differ in no other.
}

// `supposed` is the catalog with this term's offerings of these courses canceled or not, and all
// else as it is.
spec fn supposes(
  supposed: Catalog,
  catalog: Catalog,
  codes: [Code],
  term: Term,
  is_canceled: Bool,
) -> Bool {
  (every other: Code {
    codes.has(other) or identical(supposed.get(other), catalog.get(other))
  })
    and every code in codes {
      supposed.get(code) is some(changed)
        and catalog.get(code) is some(course)
        and identical(changed, Course { ..course, canceled: changed.canceled })
        and every each: Term {
          changed.canceled.has(each)
            == if each == term { is_canceled } else { course.canceled.has(each) }
        }
    }
}

// The course's whole group runs in one catalog, and the other cancels just this course. If a lab
// stayed canceled in both, its lecture would seem to delay nobody, and so would the lab.
spec fn compares_one(comparison: Comparison, catalog: Catalog, code: Code, term: Term) -> Bool {
  comparison.only_course == code
    and catalog.get(code) is some(course)
    and supposes(comparison.running, catalog, course.together + [code], term, false)
    and supposes(comparison.canceled, comparison.running, [code], term, true)
}

fn compare_one(catalog: Catalog, code: Code, term: Term) -> Comparison {
  claim compares_one(result, catalog, code, term)

  group = catalog[code].together + [code]
  var running = copy catalog
  for at, member in group {
    invariant supposes(running, catalog, group[..at], term, false)

    running[member].canceled.retain(other => other != term)
  }

  var canceled = copy running
  canceled[code].canceled.add(term)
  Comparison { running, canceled, only_course: code }
}

// This is why `entry_for` may skip a student who has passed the course or is taking it.
pub proof fn passed_course_changes_nothing(
  comparison: Comparison,
  catalog: Catalog,
  code: Code,
  term: Term,
  standing: Standing,
) {
  require compares_one(comparison, catalog, code, term), standing.credited.has(code)
  claim every way: Schedule {
    rules.is_possible(comparison.running, standing, way)
      == rules.is_possible(comparison.canceled, standing, way)
  }
}

// One catalog is as things stand, and the other has the same courses with nothing canceled.
spec fn compares_all(comparison: Comparison, catalog: Catalog) -> Bool {
  comparison.only_course is none and identical(comparison.canceled, catalog) and every code: Code {
    if catalog.get(code) is some(course) {
      comparison.running.get(code) is some(restored)
        and identical(restored, Course { ..course, canceled: restored.canceled })
        and restored.canceled.is_empty()
    } else {
      not comparison.running.has(code)
    }
  }
}

fn compare_all(catalog: Catalog) -> Comparison {
  claim compares_all(result, catalog)

  var running = copy catalog
  for _, edit course in running { course.canceled = Set() }
  Comparison { running, canceled: catalog, only_course: none }
}

// ## The report

data SlipView { from: TermName, to: TermName? }
SlipView is Json { writes_null = true }

data TargetView { course: Code, earliest: SlipView }

data Delayed {
  id: Int,
  name: Text,
  finishes: SlipView?,
  targets: List<TargetView>,
  is_certain: Bool,
}

Delayed is Json { writes_null = true }

data Report { delayed: List<Delayed> = [], next: Int? = none }
Report is Json { writes_null = true }

fn slip_view(slip: Slip) -> SlipView {
  SlipView { from: terms.name(slip.from), to: slip.to.map(term => terms.name(term)) }
}

spec fn shows_slip(shown: SlipView, slip: Slip) -> Bool {
  shown.from.term == slip.from and shown.to?.term == slip.to
}

spec fn shows_delay(shown: Delayed, student: Student, delay: Delay) -> Bool {
  shown.id == student.id
    and shown.name == student.name
    and shown.is_certain == delay.is_certain
    and (if delay.finish is some(slip) {
      shown.finishes is some(finishes) and shows_slip(finishes, slip)
    } else {
      shown.finishes is none
    })
    and shown.targets.size == delay.targets.size
    and every at, target in shown.targets {
      target.course == delay.targets[at].0 and shows_slip(target.earliest, delay.targets[at].1)
    }
}

fn view(student: Student, delay: Delay) -> Delayed {
  claim shows_delay(result, student, delay)

  Delayed {
    id: student.id,
    name: student.name,
    finishes: delay.finish.map(slip_view),
    targets: delay.targets.map(((course, slip)) => TargetView {
      course,
      earliest: slip_view(slip),
    }),
    is_certain: delay.is_certain,
  }
}

// Returns none if the student wouldn't be delayed.
fn Cohort.entry_for(self, comparison: Comparison, student: Student) -> Delayed? {
  spec own = @transcripts[student.id].standing(@current_term, student.all_limits())
  claim if not (comparison.only_course is some(code) and own.credited.has(code))
      and delays.between(comparison.running, comparison.canceled, own, student.targets)
        is some(delay) {
    result is some(shown) and shows_delay(shown, student, delay)
  } else {
    result is none
  }

  standing = @transcripts[student.id].standing(@current_term, student.all_limits())
  if comparison.only_course is some(code) and standing.credited.has(code) { return none }
  view(
    student,
    try delays.between(comparison.running, comparison.canceled, standing, student.targets),
  )
}

// `better` is the catalog with any of its cancellations undone.
spec fn restores_some(better: Catalog, catalog: Catalog) -> Bool {
  every code, restored in better {
    catalog.get(code) is some(course)
      and identical(restored, Course { ..course, canceled: restored.canceled })
  }
}

// The harm that mustn't happen: restoring some offerings, however many, would give a student a way
// to reach a target sooner, or at all, and yet the report on all cancellations leaves them out.
pub proof fn nobody_held_back_is_missed(
  cohort: Cohort,
  comparison: Comparison,
  student: Student,
  better: Catalog,
  way: Schedule,
  target: Code,
  term: Term?,
) {
  require compares_all(comparison, cohort.catalog), restores_some(better, cohort.catalog)
  require cohort.transcripts.has(student.id), student.targets.has(target)

  spec own = cohort.transcripts[student.id].standing(cohort.current_term, student.all_limits())

  require rules.is_possible(better, own, way), way.has(target)
  require if term is some(now) {
    earliest.is_earliest(cohort.catalog, own, target, now) and way[target] < now
  } else {
    earliest.is_out_of_reach(cohort.catalog, own, target)
  }

  claim if cohort.entry_for(comparison, student) returns entry { entry is not none }

  prove rules.is_possible(comparison.running, own, way)
  if earliest.within_reach(comparison.running, own, student.targets) returns soonest {
    prove soonest.get(target) is some(from)
      and delays.is_put_back(comparison.running, comparison.canceled, own, target, Slip {
        from,
        to: term,
      })
  }
}

// However soon it stops, it has an entry for each delayed student up to there and no other, and
// `next` names the last that it checked, unless nobody is left.
spec fn covers(report: Report, cohort: Cohort, comparison: Comparison, checked: Size) -> Bool {
  checked <= cohort.students.size
    and report.delayed
      == cohort.students[..checked].filter_map(student => cohort.entry_for(comparison, student))
    and if checked > 0 and (cohort.has_more or checked < cohort.students.size) {
      report.next == cohort.students[checked - 1].id
    } else {
      report.next is none
    }
}

spec fn is_report(report: Report, cohort: Cohort, comparison: Comparison) -> Bool {
  any checked: Size {
    (checked > 0 or cohort.students.is_empty()) and covers(report, cohort, comparison, checked)
  }
}

fn Cohort.report(self, request: Request, comparison: Comparison) -> Report {
  claim if succeeds { is_report(result, self, comparison) }

  var report = Report {}
  deadline = Clock.monotonic() + max_time
  for at, student in @students {
    invariant covers(report, self, comparison, at)

    found = request.compute(() => @entry_for(comparison, student))
    if found is some(entry) { report.delayed.push(entry) }
    report.next = if @has_more or at + 1 < @students.size { student.id } else { none }
    if Clock.monotonic() > deadline { break }
  }

  report
}

// The answer is the same before and after the offering is canceled, alone or with its group.
fn show_delays(
  staff: Staff<Text>,
  request: Request,
  code: CourseCode,
  term: TermName,
  _: Only<Paging>,
  paging: Paging,
) -> Report {
  claim if succeeds {
    any load_cohort returned cohort {
      is_cohort(cohort, [code], paging) and any comparison: Comparison {
        compares_one(comparison, cohort.catalog, code, term.term)
          and is_report(result, cohort, comparison)
      }
    }
  }

  // The planning comes after the snapshot, so that it doesn't hold a connection.
  cohort = db.snapshot(tx => {
    offerings.must_be_cancelable(edit tx, code, term)
    load_cohort(access.all_files(staff), edit tx, [code], paging)
  })

  cohort.report(request, compare_one(cohort.catalog, code, term.term))
}

// This also finds a student whom no one offering would help, since they've lost several.
fn show_all_delays(
  staff: Staff<Text>,
  request: Request,
  _: Only<Paging>,
  paging: Paging,
) -> Report {
  claim if succeeds {
    any load_cohort returned cohort {
      (any catalogs.with_cancellations returned codes { is_cohort(cohort, codes, paging) })
        and any comparison: Comparison {
          compares_all(comparison, cohort.catalog) and is_report(result, cohort, comparison)
        }
    }
  }

  cohort = db.snapshot(tx => {
    codes = catalogs.with_cancellations(edit tx)
    load_cohort(access.all_files(staff), edit tx, codes, paging)
  })

  cohort.report(request, compare_all(cohort.catalog))
}
