# Reviews

## 2027-01-07, at d863275

**No bug found.** I tried the built server over HTTP:
- 325 drawn schools of 8 to 13 courses, against a planner of my own that tries everything. They had
  cycles, groups, retirements, cancellations, retakes and limits by season and term. Every edit,
  earliest term, plan, supposed failure and report of delays agreed.
- 2,014 degrees built from a known plan with no spare seat, all of which were planned as short, and
  1,703 looser ones of 20 to 70 courses, which showed gaps 1 to 3 below.
- The routes as each role and as a stranger, odd text and codes, the edges of terms and paging, and
  repeats with and without an idempotency key.
- Two servers on one database: racing retirements, 4,000 grades from 32 callers, a kill during
  writes, and lost database connections. No write that had been accepted was lost.
- 30 edits at once on 10,000 courses, where the slowest took 11 s, and slow/densest.sh. One student
  with 300 requests for plans at once kept another waiting for only 0.2 s.

### Gaps for the owner to decide
README.md or NOTES.md allows each of these, but each could hurt someone. The worst is first. In all
of them the current term is 2027-fall, and every course runs in spring and fall.

The first three use one catalog. Z and A1 to A20 have no prerequisites. T1 needs A1 or Z, T2 needs A2
or Z, and so on to T20. Ann's targets are T1 to T20, and her `course_limit` is 4.

1. **A plan can be years too long.** Ann's plan has 40 courses and finishes in 2032-fall. Z and her
   targets are 21 courses, and finish in 2030-fall, which is the plan that she gets if she adds Z as a
   target. Her only warning is `"is_shortest": false`. Of the 1,703 looser degrees, 98 had that
   warning, and 24 of those finished up to a year sooner when the same targets were sent in another
   order.
2. **Both reports can leave out a student who is delayed, with no warning.** Cancel Z in 2028-spring.
   The soonest that Ann can finish goes from 2030-fall to 2031-spring. `GET /delays` and the report on
   that offering list nobody, since her drafted plan ends in 2032-fall either way. Only a student who
   is listed can be marked `"is_certain": false`.
3. **Giving a student more room can lose their plan.** With nothing canceled, set Ann's four seasons
   to 0, and each spring and fall from 2028-spring to 2030-fall to 4. She gets the plan of 21 courses.
   Open 2031-spring too, and she gets 409 `over_limit` with `"is_certain": false`, though that plan
   still fits.
4. **A retired target hides a student's other delays.** Bo's limit is 1, and his targets are X, Y and
   OLD, which have no prerequisites. Retire OLD, and cancel X and Y in 2028-fall. His plan for X and Y
   goes from 2028-fall to 2029-spring, but `GET /delays` lists nobody. No report tells an adviser
   that retiring OLD has left him with no plan.
5. **An IP never expires.** With an IP in X from 2019-fall, a student is planned into a course that
   needs X in 2028-spring. The plan has X under `assumes_passing`, but `/earliest` gives that term
   with no such warning.
6. **A registrar who is shut out can keep a way in.** They add another registrar and take its token.
   After their own token is replaced, the other still changes grades, and no route lists accounts.
7. **One department can stop another from retiring a course.** Physics enters a course that needs
   only Math's X. Math then gets 409 `unreachable` for retiring X, and nobody but Physics can edit
   that course. So plans go on sending students to X. This is the open question in NOTES.md.
