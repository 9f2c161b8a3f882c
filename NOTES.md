# Notes

## Rules that must always hold
1. I'm never planned into a course that's retired, or in a term when it doesn't run.
2. I'm never planned into a course before I've met its prerequisites. A course that I've passed still
   counts after it's retired.
3. Courses that I have to take together are planned in the same term.
4. No term of my plan has more courses than my limit for that term, so nothing is planned in a term
   off.
5. My plan has no waste, and nor do those in `/if-failed` or those that the reports of delays compare.
   - No course can be dropped from it.
   - No course, with what's left of its group, could move to an empty seat in an earlier term.
   - If it has up to 100 courses, nobody could take two or more out, put one in, and leave the rest
     in their terms. The one may be a planned course that moves, unless the plan would then end later.
6. My earliest term is true, given my terms off: there's a way to get there, and none that's sooner.
   I'm told that a course is out of reach only if there's no way at all.
7. No curriculum edit leaves a course that a new student could never reach. Retiring a course and
   bringing one back are such edits. A retired course needn't be within reach, and it's no way to
   another, so it can't be retired while any department's course or group depends on it.
8. Across its pages, `GET /delays` lists every student whom the cancellations delay, singly or
   together, exactly once, and nobody else. Its `to` terms for me are those of my own earliest terms,
   and of my own plan for the targets that aren't set aside.
9. A target that I can't reach anyway is set aside, so it never hides a delay to the rest of my plan.
   That includes one that could never fit in my limits, unless the search gives up on it.
10. Only I, advisers and registrars can see my grades, or see or change my limits. Only registrars
    change my grades, and only they and advisers can read the reports of delays.
11. Only a course's own department can retire it or bring it back.

## Other rules that a user would notice

### Courses and groups
- A course's code or a group's name is 1 to 20 capital letters, digits or hyphens, and a title is 1 to
  200 characters. A course can't be saved with `prerequisites` left out.
- A course belongs to the department that entered its code, until it's deleted.
- A course, retired or not, can only be deleted while no other course, group, grade or target names
  it. Its cancellations go with it.
- Prerequisites may form a cycle, or name a retired course, as long as an alternative is within reach.
- A course with no seasons is unreachable, so that's refused unless it's retired.
- A group has 2 to 20 courses, and a course is in one group at most. Only a registrar can edit a group
  that spans departments.
- "Taken together" is mutual, but a member that the student has passed isn't taken again.
- An offering can be canceled in the next 40 terms. Canceling one of a retired course or in a season
  that the course doesn't run in, or asking whom that would delay, gets 409 `not_offered`.
- A cancellation is kept if its season is dropped or its course is retired, and counts again once
  that's undone. It can be restored in the meantime.
- A retired course can be saved with any seasons and prerequisites. That doesn't bring it back, and
  they're judged when something does.
- Retiring a course doesn't take it out of its group. To retire a lecture and its lab, delete their
  group first.

### The calendar, grades and limits
- Until the registrar has set the current term, nothing can be planned, graded or canceled, and a
  term's own limit can't be set. The current term can't be moved back past a grade.
- A grade can be recorded for any term but a future one, even in a term off, and whether or not the
  course ran, is retired or had its prerequisites met.
- D- or better, or P, meets a prerequisite, and a department can't ask for more.
- An IP counts, however old, until it's replaced or there's an attempt in a later term.
- A limit is never refused for what it does to a plan, and a student's terms off don't count in
  judging an edit of the curriculum.
- Once a term has begun, its own limit isn't shown. It can still be deleted, and it counts again if
  the current term is moved back.

### Plans
- A plan aims to finish its last target soonest, so another target may come after its earliest term.
  Summer is a term like any other, and a group waits for a term with room for all that's left of it.
- The order in which targets are asked for doesn't change a plan's terms.
- A supposed failure of a planned course is in its planned term. That of a course in progress is in
  the current term, whichever term its IP is in. Any other course gets 409 `not_planned`.
- A retired course can be saved as a target. A supposed failure of one gets 409 `retired`, unless the
  plan is refused that way already, and then `/if-failed` names just the courses that `/plan` does.
- The refusal `retired` comes before `over_limit` and `not_planned`.
- A plan that isn't known to be the shortest is drafted afresh each time, so a failure or a
  cancellation can make it end sooner. It's rare for more room to turn a plan into an uncertain
  refusal, but it can.

### Reports of delays
- Both sides of a report have the student's own limits and the same retired courses, so retiring a
  course isn't a delay, and nor is what's impossible on both. A student with no saved targets is never
  listed.
- A student has no finish to lose if their targets each fit in their limits but not together, or if
  the search gives up on their plan without the cancellation. They're then listed only for their
  targets' earliest terms.
- A target that's set aside for the student's limits still has its earliest term compared.
- A report on one offering supposes that the rest of the course's group runs in that term. So a
  student who needs a lecture and its lab is listed under each, whichever of them have been canceled.
- There's no report on a term that has begun, and its cancellations no longer count in `GET /delays`.

### Requests and accounts
- An `idempotency-key` header only counts when adding an account, setting the calendar or changing a
  grade. Any other write runs again if it's sent again, so a repeated DELETE gets 404.
- A query's unknown name is refused after a 401 or a 403, but before its values are judged, and before
  the student or the course is looked up. A route that takes no query ignores one.
- An adviser sees every student. A student who asks for another's file gets 404.
- Accounts aren't listed or closed. A new token shuts someone out, but any accounts that they added
  as a registrar stay.
- One caller's planning isn't limited, so many plans at once can keep other callers waiting.
