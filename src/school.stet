// The routes by which managers describe the school.
import error
import server/http { Request, Response }
import server/verbs { Verbs }
import ./access { Manager }
import ./catalog { Name, Respect }
import ./state { database }

pub fn add_routes(edit router: http.Router<Text>) {
  // allow(mass-assignment): a manager sets all of a description.
  router.write("PUT /respects/:name", put_respect)
}

fn put_respect(manager: Manager, request: Request, name: Name, respect: Respect) -> Response {
  database.write(request, manager.caller, (state, _) => {
    if state.respects.has_conflict(name, respect) {
      fail error.conflict("another respect has one of these features", code: "feature_taken")
    }

    state.respects.put(name, respect)
    http.json_of(200, respect)
  })
}
