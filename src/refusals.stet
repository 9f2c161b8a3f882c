// Refusals that say which courses they're about.
import error
import json
import server/http
import ./planning/courses { Code }

pub fn about(take refusal: error.Error, sentence: Literal, codes: [Code]) -> error.Error {
  error.with_sentence(refusal, sentence, codes.map(code => ("course", code)))
}

// The library's usual reply, with a list of "courses" if the refusal came from `about`.
pub fn respond(request: http.Request, e: error.Error) -> http.Response {
  (sentence, values) = e.sentence() else return http.json_errors(request, e)
  body = json.object().put("error", sentence).put("code", e.client_code())
  http.json(e.status, body.put("courses", values.map(value => value.1)).finish())
}
