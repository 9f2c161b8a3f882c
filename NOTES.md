# Notes

## Open questions about the spec
- **Does "the earliest term" count the student's course limit?** We read it as no: it's what
  prerequisites and offerings allow. The plan keeps to the limit, so it may finish later. A reply
  that has a plan shows both.
- **Is "taken together" one-way or mutual?** We read it as mutual: nobody is planned into one course
  of a group without the others. A member that the student has passed isn't taken again.
- **Which grades meet a prerequisite?** We count D- or better, and P. A department can't ask for more.
- **Whose students does an adviser see?** The spec assigns none, so an adviser sees all of them.
- **May a department learn that one of its courses has grades?** It can today, since deleting such a
  course is refused. It isn't told whose they are, how many or which.
- **How long does an IP count?** Until it's replaced or the course is tried again, even years after
  its term, so that plans hold while grades are coming in. It could lapse after a term instead.
- **Who sets a student's course limit?** The student or staff. If it's a cap that the school imposes,
  it should be staff alone, since a student can raise their own to 20.
- **Should a course that's no longer taught leave the plans?** It can't today, once it has grades: it
  can't be deleted or left with no seasons, and only its next 40 terms can be canceled. One
  student's saved target blocks a deletion too, and the department isn't told why.
- **Should advisers see what several cancellations do together?** A report is about one offering, and
  cancellations outside its group and term stand. So if a student needs two courses and both are
  canceled, neither report may list them, since restoring one wouldn't help. A report on all
  cancellations at once would. There's also no report once the canceled term has begun.
- **Should one caller's planning be limited?** It isn't. On the densest catalog allowed, one student
  who asks for 40 plans at once keeps other callers waiting for several seconds.
- **Should accounts be listed and closed?** They can't be. A new token shuts someone out, but any
  accounts that they added as a registrar stay.

## Rules that must always hold
1. I'm never planned into a course in a term when it doesn't run.
2. I'm never planned into a course before I've met its prerequisites.
3. Courses that I have to take together are planned in the same term.
4. No term of my plan has more courses than my limit.
5. The earliest term that I'm told is true: there's a way to get there, and none that's sooner.
6. No curriculum edit leaves a course that a new student could never reach.
7. Only the registrar changes my grades, and only I, advisers and the registrar see them.

## Other rules that a user would notice
- A pass stands, whatever the grades of the course's other attempts.
- Plans suppose that a course will be passed if its latest attempt is graded IP, and list it under
  `assumes_passing`. An IP counts for nothing once there's an attempt in a later term.
- A grade is recorded whether or not the course ran or its prerequisites were met, but not for a
  future term. The current term can't be moved back past a grade.
- Nothing can be planned, graded or canceled until the registrar has set the current term.
- A plan aims to finish its last target soonest, so another target may come after its earliest term.
  No course can be dropped from it, but another route may have fewer. It uses any season that a
  course runs in, including summer.
- If every route to a target has a group that's larger than the student's limit, there's no plan,
  and the reply is 409 `over_limit`.
- A cancellation delays a student if their plan would finish later, or if any saved target's
  earliest term would be later. A student with no saved targets is never listed.
- A report of delays supposes that the rest of the course's group runs in that term. So a student who
  needs a lecture and its lab is listed under each, whichever of them have been canceled.
- A supposed failure of a planned course is in its planned term, with all else passed until then.
  That of a course in progress is in the current term, whichever term its IP is in.
- A plan that isn't known to be the shortest is drafted afresh each time, so a failure or a
  cancellation can make it end sooner.
- Prerequisites may form a cycle, as long as an alternative leads into it.
- A course with no seasons is unreachable, so a course can't be retired that way. It can only be
  deleted while no other course, group, grade or target names it.
- A course belongs to the department that first entered its code. Only a registrar can edit a group
  that spans departments, and a course is in one group at most.
- An `idempotency-key` header only counts when adding an account, setting the calendar or changing a
  grade. Any other write runs again if it's sent again, so a repeated DELETE gets 404.
- An offering can be canceled in the next 40 terms, and not in the current one.
- A course limit is 1 to 20, and starts at 4. A group has 2 to 20 courses.
- The catalog holds 10,000 courses, each naming up to 50 prerequisites. A student has up to 100
  targets and 500 grades.
- A course's code or a group's name is 1 to 20 capital letters, digits or hyphens.
