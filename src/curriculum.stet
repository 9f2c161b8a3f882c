// Departments enter their courses: when they run, what they need, and whether they're retired.
import error
import format
import json { Json }
import sql { Row }
import server/db { Page, Tx }
import server/http { SignedIn }
import server/owned
import server/row
import server/verbs { Verbs }
import ./access { Department }
import ./catalogs { CourseCode }
import ./planning/courses { Choice, Code, Standing }
import ./planning/earliest
import ./planning/limits { Limits, max_load }
import ./planning/rules
import ./planning/terms { Season, TermName }
import ./queries { Only }
import ./refusals

pub fn add_routes(edit router: http.Router<Text>) {
  router.read("GET /courses", list_courses)
  router.query("GET /courses/:code", show_course)
  router.change("PUT /courses/:code", put_course, key: :ignored)
  router.change("DELETE /courses/:code", delete_course, key: :ignored)
  router.change("PUT /courses/:code/retirement", retire, key: :ignored)
  router.change("DELETE /courses/:code/retirement", bring_back, key: :ignored)
}

const max_courses = 10_000
const max_prerequisites = 50  // For one course, counting each alternative.

// Makes an edit that could put a course out of reach, and refuses it if it has. A rule in main.stet
// has every such write go through here. Transactions are serializable, so two edits that are each
// fine can't add up to one that isn't.
pub fn checked_edit(edit tx: Tx, write: fn(edit Tx) fails error.Error) {
  // Even if the caller catches the failure, nothing is saved.
  claim if succeeds { keep_reachable returned _ } else { Tx.doom called }

  {
    write(edit tx)
    keep_reachable(edit tx)
  } catch e {
    fail tx.doom(e)
  }
}

fn keep_reachable(edit tx: Tx) {
  // Someone who has passed nothing could take every course that was read, unless it's retired.
  claim if succeeds {
    any catalogs.all_codes returned codes {
      any catalogs.load(_, asked) returned catalog {
        asked == codes and any earliest.must_reach_all returned found {
          rules.is_possible(catalog, new_student(), found)
            and every code in codes { found.has(code) or rules.is_retired(catalog, code) }
        }
      }
    }
  }

  codes = catalogs.all_codes(edit tx)
  catalog = catalogs.load(edit tx, codes)

  // Seasons come round every year, so it makes no difference when the new student starts.
  standing = Standing { credited: Set(), next_term: 0, limits: Limits { usual: max_load } }
  _ = earliest.must_reach_all(catalog, standing, codes) catch e {
    fail refusals.about(
      error.conflict(code: "unreachable"),
      "a new student could never take these courses",
      e.codes,
    )
  }
}

spec fn new_student() -> Standing {
  Standing { credited: Set(), next_term: 0, limits: Limits { usual: max_load } }
}

// ## Reading

data Listing is Json {
  code: Text,
  title: Text,
  department: Text,
  seasons: List<Season>,
  is_retired: Bool,
}

Listing is Row { keyed_by = ["code"] }

type Paging = owned.Wanted<500>

fn list_courses(_: SignedIn<Text>, _: Only<Paging>, paging: Paging) -> Page<Listing> {
  db.page<Listing>(access.courses(), "code", paging.page())
}

data CourseView is Json {
  listing: format.Flat<Listing>,
  prerequisites: List<Choice>,
  group: Text?,
  taken_with: List<Code>,
  canceled: List<TermName>,
}

fn show_course(_: SignedIn<Text>, edit tx: Tx, code: CourseCode) -> CourseView {
  listing = error.found(tx.find<Listing>(access.courses(), code))
  catalog = catalogs.load(edit tx, [code])
  course = courses.find(catalog, code)
  CourseView {
    listing: format.Flat(listing),
    prerequisites: course.prerequisites,
    group: tx.one<Text>(
      "select group_name from {access.group_members()} where course_code = {code}"
    ),
    taken_with: course.together,
    canceled: course.canceled.keys().sorted().map(term => terms.name(term)),
  }
}

// ## Editing

type Title = Text where 1 <= it.char_count() <= 200
type Alternatives = List<CourseCode> where not it.is_empty(), "can't be empty"

// `prerequisites` has no default, so that a client can't erase them by leaving them out.
data NewCourse is Json { title: Title, seasons: List<Season>, prerequisites: List<Alternatives> }
data Prerequisite is Row { course_code: Text, choice: Int, option_code: Text }

fn put_course(department: Department, edit tx: Tx, code: CourseCode, new: NewCourse) {
  claim if succeeds { keep_reachable returned _ }

  var named = List<Prerequisite>()
  for choice, options in new.prerequisites {
    for option_code in Set.of(options) {
      named.push(Prerequisite { course_code: code, choice, option_code })
    }
  }

  error.check(
    named.size <= max_prerequisites,
    "a course can name {max_prerequisites} prerequisites",
  )
  checked_edit(edit tx, same => {
    save_listing(department, edit same, code, new)
    _ = catalogs.known(edit same, new.prerequisites.flat_map(options => options))

    prerequisites = access.own_prerequisites(department)
    same.execute("delete from {prerequisites} where course_code = {code}")
    _ = same.insert_all(prerequisites, named)
  })
}

fn save_listing(department: Department, edit tx: Tx, code: CourseCode, new: NewCourse) {
  own = access.own_courses(department)
  seasons = Season.all.filter(season => new.seasons.has(season))
  if tx.find<Listing>(access.courses(), code) is not none {
    must_own(department, edit tx, code)
    tx.must_change("""
      update {own} set title = {new.title}, seasons = {seasons}::text[] where code = {code}
      """)
    return
  }

  if row.required(tx.one<Int>("select count(*) from {access.courses()}")) >= max_courses {
    fail error.conflict("the catalog can hold {max_courses} courses", code: "catalog_full")
  }

  tx.insert(own, Listing {
    code,
    title: new.title,
    department: department.name,
    seasons,
    is_retired: false,
  })
}

pub fn must_own(department: Department, edit tx: Tx, code: CourseCode) {
  listing = error.found(tx.find<Listing>(access.courses(), code))
  if listing.department != department.name {
    fail error.forbidden("that's another department's course")
  }
}

fn delete_course(department: Department, edit tx: Tx, code: CourseCode) {
  must_own(department, edit tx, code)
  access.delete_course(department, edit tx, code)
}

// ## Retiring

// It's checked, since the course may be the only way to another, or in a group with one.
fn retire(department: Department, edit tx: Tx, code: CourseCode) {
  claim if succeeds { keep_reachable returned _ }

  must_own(department, edit tx, code)
  checked_edit(edit tx, same => {
    own = access.own_courses(department)
    same.must_change("update {own} set is_retired = true where code = {code}")
  })
}

// It's checked, since nothing has kept the course within reach while it was retired.
fn bring_back(department: Department, edit tx: Tx, code: CourseCode) {
  claim if succeeds { keep_reachable returned _ }

  must_own(department, edit tx, code)
  checked_edit(edit tx, same => {
    own = access.own_courses(department)
    same.must_change("update {own} set is_retired = false where code = {code} and is_retired")
  })
}
