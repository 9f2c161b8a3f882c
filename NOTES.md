# Notes

## Rules that must always hold
1. I'm never planned into a course in a term when it doesn't run.
2. I'm never planned into a course before I've met its prerequisites.
3. Courses that I have to take together are planned in the same term.
4. No term of my plan has more courses than my limit for that term, so nothing is planned in a term
   off.
5. My earliest term is true, given my terms off: there's a way to get there, and none that's sooner.
   I'm told that a course is out of reach only if there's no way at all.
6. No curriculum edit leaves a course that a new student could never reach. Retiring a course and
   bringing one back are such edits. A retired course has left the curriculum, so it needn't be
   within reach, and it's no way to another. So a department may not retire a course that another
   course or a group still depends on, whoever owns it.
7. Only the registrar changes my grades, and only I, advisers and the registrar see them.
8. Across its pages, `GET /delays` lists every student whom the cancellations delay, singly or
   together, exactly once, and nobody else.
9. The `to` terms that it gives for me are the ones that my own earliest terms show, and my own plan
   for the targets that aren't set aside (rule 17).
10. Only advisers and registrars can read it.
11. Only I, advisers and registrars can see or change my limits.
12. I'm never planned into a retired course.
13. A course that I've passed still counts after it's retired.
14. Only a course's own department can retire it or bring it back.
15. My plan of up to 100 courses never has several where one other would do: nobody could take two or
    more out, put one in, leave the rest in their terms, and still have a valid plan. The one
    may be a planned course that moves, unless the plan would then end later.
16. My plan never puts a course off while an earlier seat that it could take is empty: no course, with
    what's left of its group, could move to an earlier term and leave the plan valid. This rule and
    the last cover the plans in `/if-failed` too, and those that the reports of delays compare.
17. A target that I can't reach anyway never hides a delay to the rest of my plan. That includes one
    that could never fit in my limits, unless the search gives up on it.

## Other rules that a user would notice
- A student's limit in a term is that term's own, else its season's, else their `course_limit`,
  whether it's higher or lower. A term whose limit is 0 is a term off.
- The earliest term skips the student's terms off, and ignores their other limits. The plan keeps to
  them all, so it may finish later.
- A limit is never refused for what it does to a plan. A curriculum edit is judged for a new student
  with no terms off, and a grade can be recorded in a term off.
- A term's own limit can be set for the next 40 terms. Once the term has begun, its limit isn't
  shown, but it can still be deleted, and it counts again if the current term is moved back. A
  season's limit can be set before there's a current term.
- "Taken together" is mutual: nobody is planned into one course of a group without the others. A
  member that the student has passed isn't taken again.
- D- or better, or P, meets a prerequisite, and a department can't ask for more. A pass stands,
  whatever the grades of the course's other attempts.
- Plans suppose that a course will be passed if its latest attempt is graded IP, and list it under
  `assumes_passing`. An IP counts, however old, until it's replaced or there's an attempt in a later
  term.
- A grade is recorded whether or not the course ran or its prerequisites were met, but not for a
  future term. The current term can't be moved back past a grade.
- Nothing can be planned, graded or canceled until the registrar has set the current term.
- A plan aims to finish its last target soonest, so another target may come after its earliest term.
  No course can be dropped from it, but another route may have fewer. Summer is a term like any other.
- The order in which targets are asked for doesn't change a plan's terms.
- A group waits for a term with room for all that's left of it. If the limits allow no plan, or none
  after a supposed failure, the reply is 409 `over_limit`. Its `is_certain` is never false for a
  student who has no limits for single terms. It's rare for more room to turn a plan into such an
  uncertain refusal, but it can.
- A cancellation delays a student if their plan would finish later or be lost, or if any saved
  target's earliest term would be later or out of reach. Both sides use the student's own limits, and
  what's impossible on both isn't a delay. A student with no saved targets is never listed.
- If the targets that aren't set aside each fit in the student's limits but don't fit together, there's
  no finish to lose, so a cancellation only delays the student by their targets' earliest terms.
- If the search gives up on a student's plan without the cancellation, there's no finish to lose, so
  they're listed only for their targets' earliest terms, with `"is_certain": false`.
- A report on one offering supposes that the rest of the course's group runs in that term. So a
  student who needs a lecture and its lab is listed under each, whichever of them have been canceled.
- There's no report on a term that has begun, and its cancellations no longer count in `GET /delays`.
- A supposed failure of a planned course is in its planned term, with all else passed until then.
  That of a course in progress is in the current term, whichever term its IP is in.
- A plan that isn't known to be the shortest is drafted afresh each time, so a failure or a
  cancellation can make it end sooner.
- Prerequisites may form a cycle, as long as an alternative leads into it.
- A course with no seasons is unreachable, so that's refused unless it's retired.
- A course, retired or not, can only be deleted while no other course, group, grade or target names
  it. Its department may learn from the refusal that it has grades, but not whose they are, how many
  or which.
- A course can be retired or brought back before there's a current term.
- Retiring a course doesn't take it out of its group, so that's refused while the group has a course
  that isn't retired. To retire a lecture and its lab, delete their group first.
- A retired course can be saved with any seasons and prerequisites, and they're judged when it's
  brought back. Its cancellations can still be restored, and the rest count again once it's back.
- A retired course can be named as a prerequisite, beside an alternative that's within reach.
- The refusal `retired` comes before `over_limit` and `not_planned`. If a plan is refused that way
  already, `/if-failed` names the same courses, without the one that's supposed failed.
- A course belongs to the department that first entered its code. Only a registrar can edit a group
  that spans departments, and a course is in one group at most.
- An `idempotency-key` header only counts when adding an account, setting the calendar or changing a
  grade. Any other write runs again if it's sent again, so a repeated DELETE gets 404.
- A query's unknown name is refused before its values are judged, and before the student or the course
  is looked up. A route that takes no query ignores one.
- An offering can be canceled in the next 40 terms, and not in the current one.
- An adviser sees every student.
- Accounts aren't listed or closed. A new token shuts someone out, but any accounts that they added
  as a registrar stay.
- One caller's planning isn't limited, so many plans at once can keep other callers waiting.
- A `course_limit` is 1 to 20, and starts at 4. A season's or a term's is 0 to 20. A student may set
  their own.
- A group has 2 to 20 courses.
- The catalog holds 10,000 courses, retired or not, each naming up to 50 prerequisites. A student has
  up to 100 targets and 500 grades.
- A course's code or a group's name is 1 to 20 capital letters, digits or hyphens.
