// Refusals that say more than the library's do.
import error
import json { Json }
import server/http
import ./planning/courses { Code }

pub fn about(take refusal: error.Error, sentence: Literal, codes: [Code]) -> error.Error {
  with_detail(refusal, sentence, "courses", codes)
}

pub fn over_limit(is_certain: Bool) -> error.Error {
  sentence: Literal = if is_certain {
    "no plan reaches the targets within the student's limits"
  } else {
    "the search gave up before it found a plan within the student's limits"
  }

  with_detail(error.conflict(code: "over_limit"), sentence, "is_certain", is_certain)
}

pub fn over_limit_after_failure(is_certain: Bool) -> error.Error {
  sentence: Literal = if is_certain {
    "after that failure, no plan reaches the targets within the student's limits"
  } else {
    "after that failure, the search gave up before it found a plan within the student's limits"
  }

  with_detail(error.conflict(code: "over_limit"), sentence, "is_certain", is_certain)
}

// A handler can only fail with an Error, whose values are all text. So the detail is written as
// JSON here, and `respond` puts it in the reply as it is.
fn with_detail<T: Json>(
  take refusal: error.Error,
  sentence: Literal,
  name: Str,
  detail: T,
) -> error.Error {
  error.with_sentence(refusal, sentence, [(name, json.encode(detail))])
}

// The library's usual reply, with a field for any detail that the refusal has.
pub fn respond(request: http.Request, e: error.Error) -> http.Response {
  (sentence, details) = e.sentence() else return http.json_errors(request, e)
  var body = json.object().put("error", sentence).put("code", e.client_code())
  for (name, encoded) in details { body = body.raw(name, encoded) }
  http.json(e.status, body.finish())
}
