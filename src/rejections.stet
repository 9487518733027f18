// Errors whose message has a name in it, which goes to the caller and stays out of the log.
import error
import json
import server/http

// `message` has a placeholder for the name, as in `there is no {name}`.
pub fn naming(status: u16, code: Literal, message: Literal, name: Str) -> error.Error {
  error.with_sentence(error.new(status, code: "{code}"), message, [("name", name)])
}

pub fn respond(request: http.Request, failure: error.Error) -> http.Response {
  (sentence, values) = failure.sentence() else return http.coded_errors(request, failure)
  var message = sentence
  for (placeholder, value) in values { message = message.replace("\{{placeholder}}", value) }

  body = json.object().put("error", failure.client_code()).put("message", message)
  http.json(failure.status, body.finish())
}
