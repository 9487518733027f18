// Errors with details. To add one, `fail rejection(…)`, which also discards the edits of any change
// that it's in. For an error with no details, use std's own, such as `error.conflict`.
import error
import json
import server/http

// The `names` fill the message's placeholders, as in `there is no vehicle "{0}"`. Each of the
// `fields` is a name and its JSON, to add to the body. The caller sees both, and the log neither.
pub fn rejection(
  status: u16,
  code: Literal,
  message: Literal,
  names: [Str] = [],
  fields: [(Text, Text)] = [],
) -> error.Error {
  values = List<(Text, Text)>.filled_by(names.size, at => ("{at}", names[at]))
  var failure = error.with_sentence(error.new(status, code: "{code}"), message, values)
  for (name, value) in fields {
    failure = error.with_attachment(failure, name, copy value.bytes)
  }

  failure
}

// Makes the response to every failure, including the library's.
pub fn respond(request: http.Request, failure: error.Error) -> http.Response {
  (sentence, values) = failure.sentence() else return http.coded_errors(request, failure)
  var message = sentence
  for (placeholder, value) in values { message = message.replace("\{{placeholder}}", value) }

  var body = json.object().put("error", failure.client_code()).put("message", message)
  for (name, value) in failure.attachments() {
    body = body.raw(name, value.utf8() else panic("a field is JSON"))
  }

  http.json(failure.status, body.finish())
}
