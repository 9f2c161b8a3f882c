// Reads the server's replies. These types are written apart from the server's own, so that a
// change to its JSON fails a test.
import json
import server/scenarios { Reply, TestClient }
import ../planning/courses { Code, Schedule }
import ../planning/terms { TermName }

// ## Refusals

pub fn is_refused(reply: Reply, code: Str, named: List<Text>) -> Bool {
  reply.text_at("code") == code and reply.json_at("courses") == json.encode(named)
}

pub fn is_over_limit(reply: Reply) -> Bool {
  reply.status() == 409
    and reply.text_at("code") == "over_limit"
    and reply.json_at("is_certain") == "true"
}

pub fn needs_retired(reply: Reply, targets: List<Text>) -> Bool {
  reply.status() == 409 and is_refused(reply, "retired", targets)
}

// ## Terms

pub fn term_named(name: Str) -> TermName { json.decode<TermName>(json.quote(name)) }

pub fn term_at(reply: Reply, path: Str) -> Int? {
  json.decode<TermName?>(reply.json_at(path))?.term
}

// ## Plans

pub data ShownTarget { course: Code, earliest: TermName }
pub data ShownTerm { term: TermName, courses: List<Code> }

pub data ShownPlan {
  targets: List<ShownTarget>,
  terms: List<ShownTerm>,
  finishes: TermName?,
  is_shortest: Bool,
  assumes_passing: List<Code>,
}

ShownPlan is json.Json { writes_null = true }

// For a reply from /if-failed, `side` is "before" or "after".
pub fn plan_in(reply: Reply, side: Str = "") -> ShownPlan {
  sent: Text = if side.is_empty() { reply.body } else { reply.json_at(side) }
  plan = json.decode<ShownPlan>(sent)
  expect json.encode(plan) == sent
  plan
}

// Such as "2027-fall A B; 2028-spring C".
pub fn ShownPlan.outline(self) -> Text {
  @terms.map(each => "{each.term} {each.courses.join(" ")}").join("; ")
}

// The outline of a plan that has to say that it's the shortest.
pub fn ShownPlan.shortest(self) -> Text {
  expect @is_shortest
  @outline()
}

pub fn ShownPlan.schedule(self) -> Schedule {
  var schedule = Schedule()
  for listed in @terms {
    for code in listed.courses {
      expect not schedule.has(code)
      schedule[code] = listed.term.term
    }
  }

  schedule
}

// ## Reports of delays

pub data ShownSlip { from: TermName, to: TermName? }
pub data SlippedTarget { course: Code, earliest: ShownSlip }

pub data ShownDelay {
  id: Int,
  name: Text,
  finishes: ShownSlip?,
  targets: List<SlippedTarget>,
  is_certain: Bool,
}

pub data ShownPage { delayed: List<ShownDelay>, next: Int? }

ShownSlip is json.Json { writes_null = true }
ShownDelay is json.Json { writes_null = true }
ShownPage is json.Json { writes_null = true }

pub fn page_in(reply: Reply) -> ShownPage {
  expect reply.status() == 200
  page = json.decode<ShownPage>(reply.body)
  expect json.encode(page) == reply.body
  page
}

// The whole report at this path. It has to fit on one page, and to be the same if it's read two
// students at a time.
pub fn report(client: TestClient, path: Str) -> List<ShownDelay> {
  var paged = List<ShownDelay>(), after = 0
  loop {
    page = page_in(client.get("{path}?limit=2&after={after}"))
    paged.extend(page.delayed)
    after = page.next else break
  }

  expect page_in(client.get(path)) == ShownPage { delayed: paged, next: none }
  paged
}

pub fn names(delayed: [ShownDelay]) -> List<Text> { delayed.map(each => each.name) }
