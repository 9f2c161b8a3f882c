// The tables. `stet test` checks every statement in the program against them.
import server/db
import server/idempotency_sql

pub type Migrations {}

// At startup the server runs any of these that it hasn't run before. To change a table, add a step
// at the end, and never edit one that has run. For a rule that spans rows, such as a total, add a
// step from server/db_rules (`stet doc SQL-RULES.checked`).
pub Migrations is db.Schema {
  steps = [
    // Another app has another id, so neither starts on the other's database. Only change it if you
    // copy this project to begin a new app.
    db.app_id("714dcf67989eb520"),
    idempotency_sql.create_table,
    db.step(
      "create_account",
      """
        create table account (
          id bigserial primary key,
          name text not null,
          role text not null,
          department text check ((department is not null) = (role = 'department')),
          token_hash bytea unique);
        insert into account (name, role) values ('admin', 'registrar')
        """,
    ),
    db.step(
      "create_calendar",
      """
        create table calendar (
          is_the_row boolean primary key default true check (is_the_row),
          current_term bigint not null)
        """,
    ),
    db.step(
      "create_course",
      """
        create table course (
          code text primary key,
          department text not null,
          title text not null,
          seasons text[] not null);
        create table prerequisite (
          course_code text not null references course on delete cascade,
          choice int not null,
          option_code text not null references course,
          primary key (course_code, choice, option_code));
        create index prerequisite_by_option on prerequisite (option_code)
        """,
    ),
    db.step(
      "create_group_member",
      """
        create table group_member (
          course_code text primary key references course,
          group_name text not null);
        create index group_member_by_name on group_member (group_name)
        """,
    ),
    db.step(
      "create_student",
      """
        create table student (
          id bigint primary key references account,
          name text not null,
          course_limit int not null default 4 check (course_limit between 1 and 20));
        insert into student (id, name) select id, name from account where role = 'student';
        create table target (
          student_id bigint not null references student,
          course_code text not null references course,
          primary key (student_id, course_code));
        create index target_by_course on target (course_code, student_id)
        """,
    ),
    db.step(
      "create_grade",
      """
        create table grade (
          student_id bigint not null references student,
          course_code text not null references course,
          term bigint not null,
          letter text not null,
          primary key (student_id, course_code, term));
        create index grade_by_course on grade (course_code);
        create index grade_by_term on grade (term)
        """,
    ),
    db.step(
      "create_cancellation",
      """
        create table cancellation (
          course_code text not null references course on delete cascade,
          term bigint not null,
          primary key (course_code, term))
        """,
    ),
    db.step(
      "create_student_limit",
      """
        create table student_limit (
          student_id bigint not null references student,
          applies_to text not null,
          term bigint check ((term is null) = (applies_to in ('winter', 'spring', 'summer', 'fall'))),
          course_limit int not null check (course_limit between 0 and 20),
          primary key (student_id, applies_to))
        """,
    ),
    db.step(
      "add_course_is_retired",
      "alter table course add column is_retired boolean not null default false",
    ),
  ]
}
