// A course planning service on Postgres. Any number of copies can share the database.
// NOTES.md lists the rules that must always hold, and README.md says what checks each of them.

import cores
import keys
import settings
import system
import server/config
import server/db { Db, Tx }
import server/http
import server/tables
import ./access { Role }
import ./accounts
import ./advice
import ./calendar
import ./curriculum
import ./database
import ./grades
import ./groups
import ./impact
import ./offerings
import ./planning/earliest
import ./planning/plans
import ./refusals
import ./students

// Whichever route edits a course, a prerequisite or a group, it does so inside `checked_edit`, and
// before that has begun its check.
claim before access.own_courses inside curriculum.checked_edit {
  curriculum.keep_reachable never called
}

claim before access.own_prerequisites inside curriculum.checked_edit {
  curriculum.keep_reachable never called
}

claim before access.group_members_to_edit inside curriculum.checked_edit {
  curriculum.keep_reachable never called
}

// Whichever route saves a course, retires it or brings it back, it only reaches those of the
// caller's own department.
claim before access.own_courses(department) inside http.run_route {
  access.caller_is_department(department)
}

// Whichever route reads a student's grades, its caller is that student or one of the staff.
claim before access.grades_of(ids) inside http.run_route {
  access.caller_is_staff() or every id in ids { access.caller_is_student(id) }
}

// Only a registrar's request can change a grade.
claim before access.grades_to_record inside http.run_route { access.caller_is_registrar() }

// Whichever route reads or changes limits, it only reaches the caller's own, unless they're staff.
claim before access.limits_of(only) inside http.run_route {
  access.caller_is_staff()
    or access.caller_is_registrar()
    or (only is some(id) and access.caller_is_student(id))
}

// The rules above name functions, so they'd miss a new way to a table. Before you list one here,
// give it such a rule if it can read or write grades or limits, or put a course out of reach.
claim never uses tables.Shared.rows except [
  access.accounts,
  access.calendar,
  access.calendar_to_set,
  access.cancellations,
  access.courses,
  access.delete_course,
  access.delete_group,
  access.department_of,
  access.grades_of,
  access.grades_to_record,
  access.group_members,
  access.group_members_to_edit,
  access.limits_of,
  access.new_students,
  access.own_cancellations,
  access.own_courses,
  access.own_prerequisites,
  access.prerequisites,
  access.students,
  access.targets,
]

claim never uses tables.Shared.whole except [access.sign_in]

// A student's plan can take seconds, so whichever route asks for one lets other requests go on.
claim before plans.draft inside http.Request.compute { true }
claim before earliest.within_reach inside http.Request.compute { true }

// An idempotency key is stored for a day, and nothing limits how many a caller sends. So a write
// that isn't for registrars alone says `key: :ignored`, and has to be safe to repeat.
fn add_routes(edit router: http.Router<Text>) {
  accounts.add_routes(edit router)
  calendar.add_routes(edit router)
  grades.add_routes(edit router)
  offerings.add_routes(edit router)
  students.add_routes(edit router)

  // These plan. That usually takes milliseconds. With every limit reached it takes seconds, and up
  // to 380 MB for a page of delays, so run slow/densest.sh if you raise one or keep more in memory.
  router.with(http.Options { cpu: 5s, memory: 512 << 20 }, group => {
    advice.add_routes(edit group)
    curriculum.add_routes(edit group)
    groups.add_routes(edit group)
    impact.add_routes(edit group)
  })

  router.health("/healthz", () => true)
}

// HOSTS lists the names that the server answers to, and DATABASE_URL names the database.
fn main() {
  system.private_file_modes()  // so that this machine's other users can't read what it saves
  host = settings.host("HOST") else "127.0.0.1"
  port = settings.port("PORT") else 8080
  admin_token = Keys.get("ADMIN_TOKEN") else fail config.invalid("ADMIN_TOKEN", "it isn't set")
  if not keys.has_min_size(admin_token, 16) {
    fail config.invalid("ADMIN_TOKEN", "it's under 16 bytes, so it could be guessed")
  }

  http_config = http.Config { max_body: 65_536, staff_role: Int(Role.adviser) }

  // Check the settings first, since a migration can't be undone.
  http_config.validate(host)

  // Transactions behave as if they ran one at a time, across all copies of the server. So what a
  // handler has checked is still true when it commits.
  var opened = db.open_from_settings(db.all_serializable())
  opened.migrate<database.Migrations>()

  // Up to four cores serve requests. They share what's created above, and the database's
  // connections. Each has its own copy of anything that's created inside this call
  // (`stet doc SERVICE.cores`).
  cores.each(config.core_count(port), _ => {
    with Db = opened {
      http.serve(
        host,
        port,
        http_config,
        request => access.sign_in(request, admin_token),
        refusals.respond,
        add_routes,
      )
    }
  })
}
