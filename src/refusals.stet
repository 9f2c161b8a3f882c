// Refusals that say more than the library's do.
import error
import json
import server/http
import ./planning/courses { Code }

pub fn about(take refusal: error.Error, sentence: Literal, codes: [Code]) -> error.Error {
  error.with_sentence(refusal, sentence, codes.map(code => ("course", code)))
}

pub fn over_limit(sentence: Literal, is_certain: Bool) -> error.Error {
  error.with_sentence(error.conflict(code: "over_limit"), sentence, [
    ("is_certain", "{is_certain}"),
  ])
}

// The library's usual reply, with a list of "courses" if the refusal came from `about`, or with
// "is_certain" if it came from `over_limit`.
pub fn respond(request: http.Request, e: error.Error) -> http.Response {
  (sentence, values) = e.sentence() else return http.json_errors(request, e)
  body = json.object().put("error", sentence).put("code", e.client_code())
  if values is [("is_certain", is_certain)] {
    return http.json(e.status, body.put("is_certain", is_certain == "true").finish())
  }

  http.json(e.status, body.put("courses", values.map(value => value.1)).finish())
}
