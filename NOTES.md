# Notes

## Open questions about the spec
- **Does "the earliest term" count the student's course limit?** We read it as no: it's what
  prerequisites and offerings allow. The plan keeps to the limit, so it may finish later. A reply
  that has a plan shows both.
- **Is "taken together" one-way or mutual?** We read it as mutual: nobody is planned into one course
  of a group without the others. A member that the student has passed isn't taken again.
- **Which grades meet a prerequisite?** We count D- or better, and P. A department can't ask for more.
- **Whose students does an adviser see?** The spec assigns none, so an adviser sees all of them.

## Rules that must always hold
1. I'm never planned into a course in a term when it doesn't run.
2. I'm never planned into a course before I've met its prerequisites.
3. Courses that I have to take together are planned in the same term.
4. No term of my plan has more courses than my limit.
5. The earliest term that I'm told is true: there's a way to get there, and none that's sooner.
6. No curriculum edit leaves a course that a new student could never reach.
7. Only the registrar changes my grades, and only I, advisers and the registrar see them.
