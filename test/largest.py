#!/usr/bin/env python3
"""Runs the built server on the largest data that its limits allow.

Its arguments name the cases to try, each for the limit that it reaches. With none, it tries
most_students. The scripts beside it each pass one, so that they run side by side, and
slow/densest.sh passes those that take minutes."""
from concurrent.futures import ThreadPoolExecutor
import json, os, shutil, subprocess, sys, time, urllib.error, urllib.request

ADMIN = "the admin's token for this script"
NOW = 2027 * 4 + 1  # The spring of 2027.
SEASONS = ["winter", "spring", "summer", "fall"]
LONG = "A-VERY-LONG-CODE"  # With four digits, it's as long as a code can be.

if not shutil.which("psql"):
    open(os.environ["SKIP_FILE"], "w").write("psql is needed to load the data")
    sys.exit(0)


# Calling the server and its database

def sql(statements):
    command = ["psql", "-q", "-v", "ON_ERROR_STOP=1", os.environ["DATABASE_URL"]]
    script = f"set client_min_messages = error; {statements}; analyze"
    subprocess.run(command, input=script, text=True, check=True)


def call(token, method, path, body=None, status=200):
    headers = {"authorization": f"Bearer {token}", "content-type": "application/json"}
    data = None if body is None else json.dumps(body).encode()
    request = urllib.request.Request(os.environ["URL"] + path, data, headers, method=method)
    began = time.monotonic()
    try:
        reply = urllib.request.urlopen(request, timeout=60)
    except urllib.error.HTTPError as refusal:
        reply = refusal
    text = reply.read()
    print(f"{time.monotonic() - began:6.2f} s  {method} {path[:70]}", flush=True)
    assert reply.status == status, (reply.status, text[:300])
    return json.loads(text) if text else None


def wait_until_up():
    for _ in range(600):
        try:
            return urllib.request.urlopen(os.environ["URL"] + "/healthz")
        except OSError:
            time.sleep(0.1)
    sys.exit("the server didn't start")


def staying_ready(work):
    """Returns what `work` does. A core that it holds for a second would fail the health check."""
    with ThreadPoolExecutor(1) as pool:
        running = pool.submit(work)
        while not running.done():
            urllib.request.urlopen(os.environ["URL"] + "/healthz").close()
            time.sleep(0.05)
        return running.result()


# Loading the data

def reset(prerequisites, seasons="{spring,fall}", prefix="C"):
    """Makes 10,000 courses, where `prerequisites` selects (course, choice, option) numbers."""
    sql(f"""
        truncate course, student_limit cascade;
        insert into course select '{prefix}' || n, 'science', repeat('t', 200), '{seasons}'
          from generate_series(0, 9999) n;
        insert into prerequisite select distinct '{prefix}' || n, choice, '{prefix}' || option
          from ({prerequisites}) edge (n, choice, option)""")


def course(prerequisites, seasons=("spring", "fall")):
    return {"title": "t", "seasons": seasons, "prerequisites": prerequisites}


def set_goals(limit, numbers, prefix="C"):
    goals = {"course_limit": limit, "targets": [f"{prefix}{n}" for n in numbers]}
    call(ADMIN, "PUT", "/students/100", goals, 204)


def set_limits(by_season, by_term, students="id = 100"):
    """Gives students a limit for each season and each of the next 40 terms. Those two are SQL, and
    may use the student's `id`, the `season` and, for a term, how far `ahead` it is."""
    names = f"(array{SEASONS})"
    sql(f"""
        delete from student_limit where student_id in (select id from student where {students});
        insert into student_limit select id, season, null, {by_season}
          from student, unnest({names}) season where {students};
        insert into student_limit select id, term / 4 || '-' || season, term, {by_term}
          from student, generate_series(1, 40) ahead, lateral (select {NOW} + ahead) t (term),
            lateral (select {names}[term % 4 + 1]) s (season) where {students}""")
    assert len(call(ADMIN, "GET", "/students/100")["limits"]) == 44


def open_university():
    print("100 departments of 100 courses, and 20,000 students with 25 targets each")
    reset("""select n, choice, n / 100 * 100 + abs(hashint4(n * 7 + choice * 3 + k)) % (n % 100 / 25 * 25)
        from generate_series(0, 9999) n, generate_series(0, 1) choice, generate_series(0, 1) k
        where n % 100 >= 25""")
    sql("""insert into target select id, 'C' || (id % 100 * 100 + k * 4)
        from student, generate_series(0, 24) k""")


def open_wide_catalog(seasons):
    """C9900 to C9999 each need 99 courses of their own, and C0 to C9799 need nothing."""
    reset("""select 9800 + n / 49, n % 49, n from generate_series(0, 9799) n
        union all select 9900 + n, 49, 9800 + n from generate_series(0, 99) n""", seasons)


def open_grouped_catalog(seasons="{spring,fall}", prefix="C"):
    """500 groups of 20 courses, where each course needs the 50 that come before its group."""
    reset("""select n, k, n / 20 * 20 - 1 - k from generate_series(20, 9999) n, generate_series(0, 49) k
        where n / 20 * 20 - 1 - k >= 0""", seasons, prefix)
    sql(f"insert into group_member select '{prefix}' || n, 'G' || n / 20 from generate_series(0, 9999) n")


def fill_files():
    """Gives a whole page of students 100 targets and 500 grades each. Student 100 has targets already."""
    sql(f"""
        insert into target select id, '{LONG}' || n from student, generate_series(9900, 9999) n
          where id between 101 and 1100;
        insert into grade select id, '{LONG}' || n, {NOW}, 'IP' from student, generate_series(1000, 1499) n
          where id <= 1100""")


# Reading the answers

def refusal_is_certain(below="plan"):
    refusal = call(ADMIN, "GET", f"/students/100/{below}", status=409)
    assert refusal["code"] == "over_limit"
    return refusal["is_certain"]


def planned(usual_limit):
    """Returns the courses of student 100's plan, which has to keep to their limit in each term."""
    limits = call(ADMIN, "GET", "/students/100")["limits"]
    plan = call(ADMIN, "GET", "/students/100/plan")
    for term in plan["terms"]:
        season = term["term"].split("-")[1]
        assert len(term["courses"]) <= limits.get(term["term"], limits.get(season, usual_limit))
    return [code for term in plan["terms"] for code in term["courses"]]


def entries(path, after=0):
    found = []
    while after is not None:
        report = call(ADMIN, "GET", f"{path}?after={after}")
        found += report["delayed"]
        after = report["next"]
    return found


def delayed(code, term):
    return [student["id"] for student in entries(f"/courses/{code}/cancellations/{term}/delays")]


def delayed_by_all(after=0):
    return [student["id"] for student in entries("/delays", after)]


def own_plans(ids):
    return {id: call(ADMIN, "GET", f"/students/{id}/plan") for id in ids}


def slip(old, new):
    """Returns None unless the new term is later."""
    def place(term):
        year, season = term.split("-")
        return int(year), SEASONS.index(season)
    return {"from": old, "to": new} if place(old) < place(new) else None


def expect_as_planned(listed, before):
    """The report has to say just what has become of these students' own plans since `before`."""
    for id, new in own_plans(before).items():
        old = before[id]
        finishes = slip(old["finishes"], new["finishes"])
        targets = [{"course": a["course"], "earliest": moved} for a, b in zip(old["targets"], new["targets"])
                   if (moved := slip(a["earliest"], b["earliest"]))]
        entry = {"id": id, "name": "n", "finishes": finishes, "targets": targets,
                 "is_certain": old["is_shortest"] and new["is_shortest"]}
        assert [each for each in listed if each["id"] == id] == ([entry] if finishes or targets else []), id


# The cases. Each is given the token of the department that owns every course.

def most_students(science):
    open_university()

    # Each edit reads the whole catalog, so these all conflict, and have to take turns.
    with ThreadPoolExecutor(6) as pool:
        list(pool.map(lambda n: call(science, "PUT", f"/courses/C{n}99", course([["C1"]]), 204), range(1, 7)))

    call(science, "PUT", "/courses/EXTRA", course([]), 409)
    assert len(call(science, "GET", "/courses")["items"]) == 500
    assert len(call(ADMIN, "GET", "/students")["items"]) == 200
    last = planned(4)[-1]
    call(ADMIN, "GET", f"/students/100/if-failed/{last}")

    # C0 has no prerequisites, so each of the 200 who want it loses its earliest term.
    assert delayed("C0", "2027-fall") == list(range(100, 20_100, 100))


def most_students_some_delayed(_):
    open_university()
    print("Two departments cancel their first courses, which delays all 400 of their students")
    assert delayed_by_all() == []

    # Department 8's plans are too hard to be known to be the shortest, and 9 cancels nothing.
    sql("update student set course_limit = 1 + id / 100 % 6")
    before = own_plans(id for id in range(100, 700) if id % 100 in (7, 8, 9))
    sql(f"""insert into cancellation select 'C' || n, {NOW} + 2 from generate_series(700, 899) n
        where n % 100 < 25""")
    listed = entries("/delays")
    assert [each["id"] for each in listed] == [id for id in range(100, 20_100) if id % 100 in (7, 8)]
    assert {each["is_certain"] for each in listed if each["id"] in before} == {True, False}
    expect_as_planned(listed, before)


def most_students_all_delayed(_):
    open_university()
    print("Every course is canceled in the fall, which delays them all")
    sql(f"insert into cancellation select code, {NOW} + 2 from course")

    # Every page would take ten minutes, so this reads the first, and those of the last 1,200.
    page = call(ADMIN, "GET", "/delays")
    assert [each["id"] for each in page["delayed"]] == list(range(100, page["next"] + 1))
    assert delayed_by_all(after=18_899) == list(range(18_900, 20_100))


def most_term_limits(_):
    open_university()
    print("Each of them has 44 limits, and is only here in the fall for the next ten years")
    set_limits("case season when 'fall' then 0 else 3 end", "1 + (id / 100 + ahead) % 5", "true")
    assert [len(each["limits"]) for each in call(ADMIN, "GET", "/students")["items"]] == [44] * 200
    last = planned(4)[-1]
    call(ADMIN, "GET", f"/students/100/if-failed/{last}")

    # C0 is everyone's first target in its department, and half of them have that term off.
    sql(f"""update student_limit set course_limit = 0 where term = {NOW} + 2 and student_id % 200 = 0;
        insert into cancellation values ('C0', {NOW} + 2)""")
    assert delayed("C0", "2027-fall") == delayed_by_all() == list(range(100, 20_100, 200))

    print("10,000 courses that only run in the fall, and have to fit in ten of them")
    open_wide_catalog("{fall}")
    set_goals(1, range(9900, 10_000))
    set_limits("0", "20")
    assert refusal_is_certain()
    set_goals(1, [9900])
    assert len(planned(1)) == 100


def most_courses_half_retired(science):
    print("A chain of 5,000 pairs of courses, where either of a pair will do and the first is retired")
    reset("select n, 0, n / 2 * 2 - k from generate_series(2, 9999) n, generate_series(1, 2) k")
    sql("update course set is_retired = code <> 'C0' and substr(code, 2)::int % 2 = 0")
    call(science, "PUT", "/courses/C0/retirement", status=204)
    taught = [f"C{n}" for n in range(1, 10_000, 2)]
    assert call(science, "PUT", "/courses/C1/retirement", status=409)["courses"] == sorted(taught[1:])
    assert call(ADMIN, "GET", "/students/100/earliest/C9998")["status"] == "out_of_reach"
    set_goals(4, [9999])
    assert planned(4) == taught
    assert call(ADMIN, "GET", "/students/100/if-failed/C1")["is_delayed"]

    set_goals(4, range(9900, 10_000))
    for below in ["plan", "if-failed/C1"]:
        refusal = call(ADMIN, "GET", f"/students/100/{below}", status=409)
        assert refusal["courses"] == [f"C{n}" for n in range(9900, 10_000, 2)]
    sql(f"insert into cancellation values ('C1', {NOW} + 2)")
    assert delayed("C1", "2027-fall") == delayed_by_all() == [100]
    assert entries("/delays")[0]["finishes"]["to"] == call(ADMIN, "GET", "/students/100/plan?" + "&".join(
        f"target=C{n}" for n in range(9901, 10_000, 2)))["finishes"]
    call(science, "DELETE", "/courses/C0/retirement", status=204)
    assert delayed_by_all() == []


def most_swaps(_):
    print("A plan of 100 courses, each of which has 49 alternatives that would do as well")
    reset("select n, 0, n / 50 * 50 - k from generate_series(50, 4999) n, generate_series(1, 50) k")
    set_goals(1, [4999])
    plan = planned(1)
    assert len(plan) == 100
    assert call(ADMIN, "GET", f"/students/100/if-failed/{plan[0]}")["is_delayed"]
    assert delayed(plan[0], "2027-fall") == []

    print("50 targets with 50 alternatives each, where just the last would do for two of them")
    reset("""select 9000 + n / 49, 0, 1000 + n from generate_series(0, 2449) n
        union all select 9000 + n, 0, 8000 + n / 2 from generate_series(0, 49) n""")
    set_goals(4, range(9000, 9050))
    assert sorted(planned(4)) == [f"C{n}" for n in [*range(8000, 8025), *range(9000, 9050)]]
    assert len(call(ADMIN, "GET", "/students/100/if-failed/C8000")["before"]["terms"]) == 19


def most_targets_set_aside(_):
    print("100 targets that need 99 courses each, where all but one need more summers than are open")
    open_wide_catalog("{summer}")
    sql(f"""update course set seasons = '{{fall}}' where code = 'C9999';
        delete from prerequisite where course_code = 'C9999';
        insert into cancellation values ('C9999', {NOW} + 2)""")
    set_goals(4, range(9900, 10_000))
    set_limits("case season when 'summer' then 0 else 4 end", "4")
    assert refusal_is_certain()
    assert [each["finishes"] for each in entries("/delays")] == [{"from": "2027-fall", "to": "2028-fall"}]


def most_prerequisites(science):
    print("A chain of 10,000 courses that each name 50 others, with 9 years of offerings canceled")
    reset("""select n, k / 2, n - 1 - k from generate_series(1, 9999) n, generate_series(0, 49) k
        where n - 1 - k >= 0""")
    sql(f"""
        insert into cancellation select code, {NOW} + 2 * k from course, generate_series(2, 19) k;
        insert into grade select 100, 'C' || n, {NOW}, 'F' from generate_series(0, 499) n""")
    call(ADMIN, "PUT", "/students/100/grades/2027-spring/C500", {"grade": "A"}, 409)
    refusal = call(science, "PUT", "/courses/C0", course([["C9999"]]), 409)
    assert len(refusal["courses"]) == 10_000
    call(science, "PUT", "/courses/C0", course([]), 204)
    set_goals(1, range(9900, 10_000))
    call(ADMIN, "GET", "/students/100/earliest/C9999")
    assert len(planned(1)) >= 5_000
    assert call(ADMIN, "GET", "/students/100/if-failed/C0")["is_delayed"]
    assert delayed("C0", "2027-fall") == [100]
    assert delayed_by_all() == [100]


def longest_plan(_):
    print("9,800 courses that are all ready at once, and are taken one a year")
    open_wide_catalog("{fall}")
    set_goals(1, range(9900, 10_000))
    assert len(planned(1)) == 10_000
    assert call(ADMIN, "GET", "/students/100/if-failed/C0")["is_delayed"]
    assert staying_ready(lambda: delayed("C0", "2027-fall")) == [100]
    sql(f"insert into cancellation select code, {NOW} + 2 from course")
    assert staying_ready(delayed_by_all) == [100]


def largest_groups(science):
    print("500 groups of 20 courses that each name 50 others")
    open_grouped_catalog()
    call(science, "PUT", "/groups/G0", {"courses": [f"C{n}" for n in range(20)]}, 204)
    set_goals(20, [9999])
    assert len(planned(20)) == 10_000
    assert call(ADMIN, "GET", "/students/100/if-failed/C0")["is_delayed"]
    assert delayed("C0", "2027-fall") == [100]
    sql(f"insert into cancellation values ('C0', {NOW} + 2)")
    assert delayed_by_all() == [100]


def largest_catalog(_):
    print("10,000 courses with the longest codes, 50 choices each, and 40 offerings canceled")
    open_grouped_catalog("{winter,spring,summer,fall}", LONG)
    sql(f"insert into cancellation select code, {NOW} + k from course, generate_series(1, 40) k")
    set_goals(20, range(9900, 10_000), LONG)
    assert delayed(f"{LONG}0", "2027-fall") == [100]
    assert delayed_by_all() == [100]


def largest_files(science):
    largest_catalog(science)
    print("That catalog, and a whole page of students who have 100 targets and 500 grades each")
    fill_files()

    # Every route that plans has to answer, with all of the limits reached at once.
    first, last = f"{LONG}1500", f"{LONG}9999"
    assert call(ADMIN, "GET", f"/students/100/earliest/{last}")["status"] == "to_take"
    assert len(planned(20)) == 8_500
    assert call(ADMIN, "GET", f"/students/100/if-failed/{first}")["is_delayed"]
    assert call(ADMIN, "GET", f"/courses/{first}/cancellations/2027-fall/delays")["next"] >= 100
    page = call(ADMIN, "GET", "/delays")
    assert page["delayed"][0]["id"] == 100 and page["next"] >= 100
    call(science, "PUT", f"/courses/{LONG}0", course([]), 204)
    call(science, "PUT", "/groups/G0", {"courses": [f"{LONG}{n}" for n in range(20)]}, 204)
    assert len(call(science, "PUT", f"/courses/{LONG}0", course([[last]]), 409)["courses"]) == 10_000
    assert len(call(ADMIN, "GET", "/students")["items"][0]["targets"]) == 100
    assert len(call(ADMIN, "GET", "/students/100/grades")["grades"]) == 500

    print("The first course can't be retired until all of the others are")
    assert len(call(science, "PUT", f"/courses/{LONG}0/retirement", status=409)["courses"]) == 9_999
    sql(f"update course set is_retired = code <> '{LONG}0'")
    call(science, "PUT", f"/courses/{LONG}0/retirement", status=204)
    assert call(science, "DELETE", f"/courses/{last}/retirement", status=409)["courses"] == [last]
    assert call(ADMIN, "GET", f"/students/100/earliest/{last}")["status"] == "out_of_reach"
    assert len(call(ADMIN, "GET", "/students/100/plan", status=409)["courses"]) == 100
    assert call(ADMIN, "GET", "/delays")["delayed"] == []


def every_limit_at_once(science):
    largest_catalog(science)
    print("That catalog, and a page of students with 100 targets, 500 grades and 44 limits each")
    fill_files()
    first, last = f"{LONG}1500", f"{LONG}9999"

    def ask_for_delays():
        assert call(ADMIN, "GET", f"/courses/{first}/cancellations/2027-fall/delays")["next"] >= 100
        return call(ADMIN, "GET", "/delays")["delayed"][0]

    set_limits("case season when 'summer' then 0 else 20 end", "ahead % 3 * 10", "id <= 1100")
    assert call(ADMIN, "GET", f"/students/100/earliest/{last}")["status"] == "to_take"
    assert len(planned(20)) == 8_500
    assert call(ADMIN, "GET", f"/students/100/if-failed/{first}")["is_delayed"]
    assert ask_for_delays()["id"] == 100

    print("With every season off, the first groups only have the terms that have their own limits")
    sql(f"delete from cancellation where term > {NOW} + 2")
    set_limits("0", "20", "id <= 1100")
    assert call(ADMIN, "GET", f"/students/100/earliest/{last}")["status"] == "out_of_reach"
    assert refusal_is_certain()
    assert call(ADMIN, "GET", "/delays")["delayed"] == []

    print("Two groups both need the one summer that's open, with the whole catalog still to plan")
    sql(f"""
        update course set seasons = '{{summer}}' where substr(code, 17)::int between 1500 and 1539;
        delete from prerequisite where substr(course_code, 17)::int between 1500 and 1539""")
    set_limits("case season when 'summer' then 0 else 20 end",
               "case when season <> 'summer' or ahead = 5 then 20 else 0 end", "id <= 1100")
    assert refusal_is_certain()
    assert call(ADMIN, "GET", "/delays")["next"] >= 100


server = subprocess.Popen([os.environ["PROGRAM"]], env={**os.environ, "ADMIN_TOKEN": ADMIN})
try:
    wait_until_up()
    call(ADMIN, "PUT", "/calendar", {"current_term": "2027-spring"}, 204)
    account = {"name": "science", "role": "department", "department": "science"}
    added = call(ADMIN, "POST", "/accounts", account, 201)
    token = call(ADMIN, "POST", f"/accounts/{added['id']}/token", status=201)["token"]
    sql("""
        insert into account (id, name, role) select n, 'n', 'student' from generate_series(100, 20099) n;
        insert into student (id, name) select id, name from account where role = 'student'""")
    for case in sys.argv[1:] or ["most_students"]:
        globals()[case](token)
finally:
    server.terminate()
    server.wait()
