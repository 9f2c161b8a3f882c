// Who is calling, and which rows they may reach. A statement takes each table from one of these
// functions, so a handler can't reach more than its caller may.

import error
import json { Json }
import keys
import sql { Everyone, Row, Rows, Writable }
import server/auth
import server/db { Tx }
import server/http { MaybeStaff, SignedIn, Staff }
import server/row
import server/tables
import server/verbs { NoDatabase }

// ## Callers

// In order of rank, since the library knows a role by its number. The last two are its `Staff`.
pub type Role = student | department | adviser | registrar
pub Role is Json
pub Role is Row

// The first migration adds this account, which is a registrar.
pub const admin_id = 1

data TokenOwner is Row { id: Int, role: Role }

// The admin's only token is a setting. Every other account's is stored, as its hash.
pub fn sign_in(request: http.SignInRequest, admin_token: keys.Key) -> auth.SignIn<Text> {
  proof = auth.verify_key("ADMIN_TOKEN", request.bearer(), admin_token) catch e {
    return auth.key_unavailable(e)
  }

  if proof is not none {
    return auth.by_proof_lookup(proof, _ => :found("{admin_id}", Int(Role.registrar)))
  }

  auth.by_hash(request.bearer(), hash => {
    owner = Accounts.whole().find_by_token<TokenOwner>("token_hash", hash) else return :unknown
    if owner.id == admin_id { return :unknown }  // An older version may have stored one.
    :found("{owner.id}", Int(owner.role))
  })
}

pub check Registrar {}

pub Registrar is verbs.Caller<Text> {
  checks = ["registrar"]
  fn admit(take by: Staff<Text>, _given: (), edit _tx: NoDatabase) -> Registrar {
    if by.role != Int(Role.registrar) { fail error.forbidden() }
    Registrar {}
  }
}

pub check Department { pub name: Text }

pub Department is verbs.Caller<Text> {
  checks = ["department"]
  fn admit(take by: SignedIn<Text>, _given: (), edit tx: Tx) -> Department {
    department_of(by, edit tx)
  }
}

fn department_of(caller: SignedIn<Text>, edit tx: Tx) -> Department {
  name = tx.one<Text?>("select department from {Accounts.rows()} where id = {account_id(caller)}")
  Department { name: row.required(name) else fail error.forbidden() }
}

// A group binds all of its courses, so a department may only group its own. A registrar, who has
// no department, may group any.
pub check GroupEditor { pub department: Department? }

pub GroupEditor is verbs.Caller<Text> {
  checks = ["department or registrar"]
  fn admit(take by: SignedIn<Text>, _given: (), edit tx: Tx) -> GroupEditor {
    if by.role == Int(Role.registrar) { return GroupEditor { department: none } }
    GroupEditor { department: department_of(by, edit tx) }
  }
}

// The students' files that a caller may open: a student's own, or for staff, all of them.
pub check StudentFiles { only: Int? }

pub StudentFiles is verbs.Caller<Text> {
  checks = ["student or staff"]
  fn admit(take by: MaybeStaff<Text>, _given: (), edit _tx: NoDatabase) -> StudentFiles {
    if by.staff is some(staff) { return all_files(staff) }
    if by.caller.role != Int(Role.student) { fail error.forbidden() }
    StudentFiles { only: account_id(by.caller) }
  }
}

pub fn Registrar.files(self) -> StudentFiles { StudentFiles { only: none } }

// The library's staff are every role from `adviser` up, which would take in one that's added later.
pub fn all_files(staff: Staff<Text>) -> StudentFiles {
  if staff.role != Int(Role.adviser) and staff.role != Int(Role.registrar) {
    fail error.forbidden()
  }

  StudentFiles { only: none }
}

fn account_id(caller: SignedIn<Text>) -> Int {
  caller.id.to_int() else panic("sign_in names a caller by their account's id")
}

// ## Accounts

pub type Accounts {}

Accounts is tables.Shared {
  name = "account"
  fixed = ["role", "department"]
}

pub fn accounts(_: Registrar) -> Writable<Accounts, Everyone> { Accounts.rows() }

// ## The calendar, which every caller may read

pub type Calendar {}
Calendar is tables.Shared { name = "calendar" }

pub fn calendar() -> Rows<Calendar> { Calendar.rows().read_only() }

pub fn calendar_to_set(_: Registrar) -> Writable<Calendar, Everyone> { Calendar.rows() }

// ## The curriculum, which every caller may read

pub type Courses {}

Courses is tables.Shared {
  name = "course"
  fixed = ["code", "department"]
}

pub type Prerequisites {}
Prerequisites is tables.Shared { name = "prerequisite" }

pub type GroupMembers {}
GroupMembers is tables.Shared { name = "group_member" }

pub type Cancellations {}
Cancellations is tables.Shared { name = "cancellation" }

pub fn courses() -> Rows<Courses> { Courses.rows().read_only() }

pub fn prerequisites() -> Rows<Prerequisites> { Prerequisites.rows().read_only() }

pub fn group_members() -> Rows<GroupMembers> { GroupMembers.rows().read_only() }

pub fn cancellations() -> Rows<Cancellations> { Cancellations.rows().read_only() }

fn courses_of(department: Department) -> Writable<Courses, Everyone> {
  Courses.rows().restrict_to("department = {department.name}")
}

fn group_members_of(editor: GroupEditor) -> Writable<GroupMembers, Everyone> {
  department = editor.department else return GroupMembers.rows()
  GroupMembers.rows()
    .restrict_to("course_code in (select course.code from {courses_of(department)})")
}

// A write to any of the next three could put a course out of reach, so main.stet has a rule for
// each that it's only called inside `curriculum.checked_edit`. Another like them needs such a rule
// too.

pub fn own_courses(department: Department) -> Writable<Courses, Everyone> { courses_of(department) }

pub fn own_prerequisites(department: Department) -> Writable<Prerequisites, Everyone> {
  Prerequisites.rows()
    .restrict_to("course_code in (select course.code from {courses_of(department)})")
}

pub fn group_members_to_edit(editor: GroupEditor) -> Writable<GroupMembers, Everyone> {
  group_members_of(editor)
}

// The rest need no check.

// The season comes round again, so for a new student a cancellation can only delay a course.
pub fn own_cancellations(department: Department) -> Writable<Cancellations, Everyone> {
  Cancellations.rows()
    .restrict_to("course_code in (select course.code from {courses_of(department)})")
}

// If anything names the course, a foreign key refuses this with 409.
pub fn delete_course(department: Department, edit tx: Tx, code: Str) {
  tx.must_change("delete from {courses_of(department)} where code = {code}")
}

// This only lifts a rule.
pub fn delete_group(editor: GroupEditor, edit tx: Tx, name: Str) {
  tx.must_change("delete from {group_members_of(editor)} where group_name = {name}")
}

// ## Students' files

pub type Students {}

Students is tables.Shared {
  name = "student"
  fixed = ["id"]
}

pub type Targets {}
Targets is tables.Shared { name = "target" }

pub type StudentLimits {}
StudentLimits is tables.Shared { name = "student_limit" }

pub type Grades {}
Grades is tables.Shared { name = "grade" }

pub fn new_students(_: Registrar) -> Writable<Students, Everyone> { Students.rows() }

pub fn students(files: StudentFiles) -> Writable<Students, Everyone> {
  id = files.only else return Students.rows()
  Students.rows().restrict_to("id = {id}")
}

pub fn targets(files: StudentFiles) -> Writable<Targets, Everyone> {
  id = files.only else return Targets.rows()
  Targets.rows().restrict_to("student_id = {id}")
}

pub fn limits(files: StudentFiles) -> Writable<StudentLimits, Everyone> { limits_of(files.only) }

fn limits_of(only: Int?) -> Writable<StudentLimits, Everyone> {
  id = only else return StudentLimits.rows()
  StudentLimits.rows().restrict_to("student_id = {id}")
}

// These students' grades. Asking for someone else's gets 404, as if they didn't exist.
pub fn grades(files: StudentFiles, ids: [Int]) -> Rows<Grades> {
  if files.only is some(own) and ids.any(id => id != own) { fail error.not_found() }
  grades_of(ids)
}

fn grades_of(ids: [Int]) -> Rows<Grades> {
  Grades.rows().where("student_id = any({ids})").read_only()
}

pub fn grades_to_record(_: Registrar) -> Writable<Grades, Everyone> { Grades.rows() }

// ## Who this request's caller is, for the rules in main.stet

pub spec fn caller_is_registrar() -> Bool {
  any Registrar.admit(by, _, _) returned _ { by.role == Int(Role.registrar) }
}

pub spec fn caller_is_department(department: Department) -> Bool {
  any Department.admit(_, _, _) returned own { own.name == department.name }
}

pub spec fn caller_is_staff() -> Bool {
  any all_files(by) returned _ {
    by.role == Int(Role.adviser) or by.role == Int(Role.registrar)
  }
}

pub spec fn caller_is_student(id: Int) -> Bool {
  any StudentFiles.admit(by, _, _) returned _ {
    by.caller.role == Int(Role.student) and by.caller.id.to_int() == id
  }
}
