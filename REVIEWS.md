# Reviews

The owner has since decided every gap below. Gaps 1 to 4, 8 to 10 and 12 were mended for the inputs
given, and README.md says how far that goes. Gap 7 is now a rule, and the rest are accepted.

## 2027-01-07, at d863275

**No bug found.** I tried the built server over HTTP:
- 325 drawn schools of 8 to 13 courses, against a planner of my own that tries everything. They had
  cycles, groups, retirements, cancellations, retakes and limits by season and term. Every edit,
  earliest term, plan, supposed failure and report of delays agreed.
- 2,014 degrees built from a known plan with no spare seat, all of which were planned as short, and
  1,703 looser ones of 20 to 70 courses, which showed gaps 1 to 3 below.
- The routes as each role and as a stranger, odd text and codes, the edges of terms and paging, and
  repeats with and without an idempotency key.
- Two servers on one database: racing retirements, 4,000 grades from 32 callers, a kill during
  writes, and lost database connections. No write that had been accepted was lost.
- 30 edits at once on 10,000 courses, where the slowest took 11 s, and slow/densest.sh. One student
  with 300 requests for plans at once kept another waiting for only 0.2 s.

### Gaps for the owner to decide
README.md or NOTES.md allows each of these, but each could hurt someone. The worst is first. In all
of them the current term is 2027-fall, and every course runs in spring and fall.

The first three use one catalog. Z and A1 to A20 have no prerequisites. T1 needs A1 or Z, T2 needs A2
or Z, and so on to T20. Ann's targets are T1 to T20, and her `course_limit` is 4.

1. **A plan can be years too long.** Ann's plan has 40 courses and finishes in 2032-fall. Z and her
   targets are 21 courses, and finish in 2030-fall, which is the plan that she gets if she adds Z as a
   target. Her only warning is `"is_shortest": false`. Of the 1,703 looser degrees, 98 had that
   warning, and 24 of those finished up to a year sooner when the same targets were sent in another
   order.
2. **Both reports can leave out a student who is delayed, with no warning.** Cancel Z in 2028-spring.
   The soonest that Ann can finish goes from 2030-fall to 2031-spring. `GET /delays` and the report on
   that offering list nobody, since her drafted plan ends in 2032-fall either way. Only a student who
   is listed can be marked `"is_certain": false`.
3. **Giving a student more room can lose their plan.** With nothing canceled, set Ann's four seasons
   to 0, and each spring and fall from 2028-spring to 2030-fall to 4. She gets the plan of 21 courses.
   Open 2031-spring too, and she gets 409 `over_limit` with `"is_certain": false`, though that plan
   still fits.
4. **A retired target hides a student's other delays.** Bo's limit is 1, and his targets are X, Y and
   OLD, which have no prerequisites. Retire OLD, and cancel X and Y in 2028-fall. His plan for X and Y
   goes from 2028-fall to 2029-spring, but `GET /delays` lists nobody. No report tells an adviser
   that retiring OLD has left him with no plan.
5. **An IP never expires.** With an IP in X from 2019-fall, a student is planned into a course that
   needs X in 2028-spring. The plan has X under `assumes_passing`, but `/earliest` gives that term
   with no such warning.
6. **A registrar who is shut out can keep a way in.** They add another registrar and take its token.
   After their own token is replaced, the other still changes grades, and no route lists accounts.
7. **One department can stop another from retiring a course.** Physics enters a course that needs
   only Math's X. Math then gets 409 `unreachable` for retiring X, and nobody but Physics can edit
   that course. So plans go on sending students to X. This is the open question in NOTES.md.

## 2027-01-07, a second review, at 1802250

**No bug found.** I tried the built server over HTTP, where the first review hadn't looked:
- 1,164 drawn schools of 14 to 24 courses, with tight limits and seasons that open for single terms.
  About 30,000 plans, refusals and supposed failures agreed with a planner of my own that tries
  everything, and 287 were too large for it. In 1,369 schools of 25 to 120 courses, every plan was
  valid and had no course to spare.
- 727 degrees followed term by term to their end, with real grades. Each real failure gave the plan
  that `/if-failed` had foretold.
- 22,000 drawn writes to the curriculum, grades, targets and limits, with the calendar moving both
  ways and codes deleted and entered again. Each was accepted or refused as NOTES.md says, and read
  back right.
- 3,000 courses and 4,000 students entered through the routes on a fresh database, 600 callers at
  once, and edits of 10,000 courses amid other writes, which took up to 1.8 s.
- An upgrade from the build before retirements, a locked table, callers who hang up during an edit,
  reused idempotency keys, and unknown fields and query names.

### More gaps for the owner to decide
These go on from the seven above, which are still open. The worst is first. Unless it says otherwise,
the current term is 2027-fall, and a course runs in spring and fall and has no prerequisites.

8. **A plan can leave a seat empty and put a course off, so that failing it costs a year.** ML needs
   PROG, and CALC or STAT. DATA needs STAT. ML and DATA run only in spring, and are Ann's saved
   targets. Her `course_limit` is 2. Her plan has STAT alone in 2028-spring, PROG in 2028-fall and both
   targets in 2029-spring, and `/if-failed/PROG` moves her finish to 2030-spring. With
   `?target=ML&target=DATA`, PROG takes the free seat in 2028-spring, and failing it delays nothing.
   Both plans say `"is_shortest": true`, so there's no warning. Of 45,000 drawn plans on 4 to 10
   courses, 149 passed over such a seat, and at least 36 of those left the whole term empty. NOTES.md
   says that a plan "uses any term that a course runs in and the student's limits have room in". I
   read that as "may use". If it means "does use", this is a bug.
9. **Following a plan and passing can put the finish back two years.** Z runs only in fall. A1 to A20
   each need P. T1 needs A1 or Z, and so on to T20. Ann's targets are P and T1 to T20, and her limit
   is 4. Her plan begins with P, and finishes in 2031-spring with `"is_shortest": true`. Move to
   2028-spring and give her an A in P. Her plan now finishes in 2033-spring, with
   `"is_shortest": false`, though the rest of the old one still fits. With an F instead, it finishes
   in 2031-spring. This is gap 1, but it takes away a plan that she already had. Two of the 727 drawn
   degrees slipped that way, each by one term of teaching.
10. **A plan that's called the shortest can have needless courses.** T1 needs A1 or Z, T2 needs A2 or
    Z, and T3 needs A3 or Z. With those three targets and a limit of 4, the plan has A1, A2 and A3,
    where Z alone would finish as soon. That's two more courses to pay for, with no warning.
11. **Dropping a season hides a delay from advisers.** Ann's target is X. Cancel X in 2028-spring, and
    `GET /delays` lists her. Then save X as running only in fall. She's just as late, and X still shows
    2028-spring as `canceled`, but `GET /delays` lists nobody, and the report on that offering gets 409
    `not_offered`.
12. **A misspelled query name is ignored.** `/plan?targets=ML` or `?target[]=ML` gets 200 with the plan
    for the saved targets. For a student who has none, that's an empty plan, just as if they had passed
    ML. An unknown name in a course's body gets 400.
13. **A student can undo a limit that an adviser set.** An adviser sets Ann's `course_limit` to 1, and
    she sets it to 20 and gets 204. She can delete a term's limit too. That matters if limits are used
    for probation.
