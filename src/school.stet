// The routes by which managers describe the school.
import error
import json { Json }
import server/http { Request, Response, SignedIn }
import server/saved_state { Tx }
import server/store
import server/verbs { Verbs }
import ./access { Manager }
import ./catalog { Description, Features, Ground, Name, Policy, Respect, Route, Subject, Vehicle }
import ./feature_rules
import ./features
import ./hardness
import ./holds
import ./outing_rules
import ./safeguards
import ./state { database, State }
import ./suspension_rules

pub fn add_routes(edit router: http.Router<Text>) {
  router.read("GET /school", show_school)

  // allow(mass-assignment): a manager may set any field of a respect.
  router.write("PUT /respects/:name", put_respect)
  router.write("DELETE /respects/:name", delete_respect)

  // allow(mass-assignment): a manager sets all of a vehicle.
  router.write("PUT /vehicles/:name", put_vehicle)
  router.write("DELETE /vehicles/:name", delete_vehicle)

  // allow(mass-assignment): a manager sets all of a route.
  router.write("PUT /routes/:name", put_route)
  router.write("DELETE /routes/:name", delete_route)

  // allow(mass-assignment): a manager sets all of the policy.
  router.write("PUT /policy", put_policy)
}

data School is Json {
  respects: Map<Text, Respect>,
  vehicles: Map<Text, Vehicle>,
  routes: Map<Text, Route>,
  policy: Policy,
}

fn show_school(_: SignedIn<Text>, request: Request) -> School {
  database.read(request, state => School {
    respects: state.respects.all().to_map(),
    vehicles: state.vehicles.all().to_map(),
    routes: state.routes.all().to_map(),
    policy: state.policy,
  })
}

// A PUT's path takes any text, since one that didn't fit its type would get 404. `Name.of` doesn't
// say what's wrong, but the JSON reader gives the type's own message.
fn check_name(name: Str) -> Name {
  json.decode<Name>(json.quote(name)) catch e {
    fail error.with_logged_field(error.bad_request(e.reason_as_sentence()), "name")
  }
}

data RespectSent {
  describes: Subject,
  features: Features,
  is_required: Bool?,
  is_intended: Bool = false,
}

RespectSent is Json { null_is_none = false }

fn put_respect(manager: Manager, request: Request, name: Str, sent: RespectSent) -> Response {
  checked = check_name(name)
  database.write(request, manager.caller, (state, _) => {
    http.json_of(200, save_respect(edit state, checked, sent))
  })
}

fn save_respect(edit state: State, name: Name, sent: RespectSent) -> Respect {
  claim if succeeds {
    state.respects.row(name) == result
      and state.respects.differs_only_at((old state).respects, name)
  }

  claim if succeeds and not sent.is_intended and (old state).respects.row(name) is some(was) {
    hardness.keeps_ranking(was.features, result.features)
  }

  claim if succeeds and not sent.is_intended and feature_rules.none_has_gone(old state) {
    outing_rules.strands_no_pass(old state, state)
  }

  // It's never required, or let off, unless the manager said so.
  claim if succeeds {
    was_required = (old state).respects.row(name)?.is_required == true
    if result.is_required != was_required { result.is_required == sent.is_required }
  }

  current = state.respects.get(name)
  is_required = sent.is_required else current?.is_required else false
  respect = Respect { describes: sent.describes, features: sent.features, is_required }
  if state.respects.has_conflict(name, respect) {
    fail error.conflict("another respect has one of these features", code: "feature_taken")
  }

  if current is some(was) { features.check_replacement(state, was, respect) }
  features.check_all_described(state, respect)
  state.respects.put(name, respect)

  // These judge the school as it would be. If one fails, the store discards the edit above.
  state.check_quotas()
  if not sent.is_intended {
    if current is some(was) { safeguards.check_ranking(was, respect) }
    safeguards.check_passes(state, current, respect)
  }

  respect
}

fn delete_respect(manager: Manager, request: Request, name: Name) -> Response {
  database.write(request, manager.caller, (state, _) => {
    features.check_replacement(state, error.found(state.respects.get(name)), none)
    state.respects.remove(name)
    http.empty(204)
  })
}

data VehicleSent is Json { features: List<Name>, is_intended: Bool = false }

fn put_vehicle(manager: Manager, request: Request, name: Str, sent: VehicleSent) -> Response {
  vehicle = Vehicle { features: sent.features }
  put_description(manager, request, name, :vehicle(vehicle), sent.is_intended)
}

data RouteSent is Json { ground: Ground, features: List<Name>, is_intended: Bool = false }

fn put_route(manager: Manager, request: Request, name: Str, sent: RouteSent) -> Response {
  route = Route { ground: sent.ground, features: sent.features }
  put_description(manager, request, name, :route(route), sent.is_intended)
}

fn put_description(
  manager: Manager,
  request: Request,
  name: Str,
  description: Description,
  is_intended: Bool,
) -> Response {
  checked = check_name(name)
  database.write(request, manager.caller, (state, tx) => {
    save_description(edit state, tx, manager, checked, description, is_intended)
    match description {
      :vehicle(vehicle) => http.json_of(200, vehicle)
      :route(route) => http.json_of(200, route)
    }
  })
}

fn save_description(
  edit state: State,
  tx: Tx,
  manager: Manager,
  name: Name,
  description: Description,
  is_intended: Bool,
) {
  claim if succeeds
      and not is_intended
      and state.vehicles.row(name) != (old state).vehicles.row(name) {
    suspension_rules.vehicle_keeps_suspensions(state, name)
  }

  claim if succeeds and not is_intended and state.routes.row(name) != (old state).routes.row(name) {
    suspension_rules.route_keeps_suspensions(state, name)
  }

  features.check_description(state, description.subject(), description.features())
  is_new = match description {
    :vehicle(vehicle) =>
      put_dated(edit state.vehicles, edit state.vehicles_changed, name, vehicle, tx.now)
    :route(route) => put_dated(edit state.routes, edit state.routes_changed, name, route, tx.now)
  }

  if not is_new { return }

  // These judge the school as it would be. If one fails, the store discards the edits above.
  state.check_quotas()
  if not is_intended {
    safeguards.check_suspensions(state, manager, name, description)
  }
}

// Returns false if that's already the row. The time is noted only if it replaces another.
fn put_dated<T: store.Row + Equal + Copy + Owned>(
  edit rows: store.Table<Text, T>,
  edit changed: store.Table<Text, Moment>,
  name: Name,
  row: T,
  now: Moment,
) -> Bool {
  current = rows.get(name)
  if current == row { return false }

  if current is not none { changed.put(name, now) }
  rows.put(name, row)
  true
}

fn delete_vehicle(manager: Manager, request: Request, name: Name) -> Response {
  database.write(request, manager.caller, (state, tx) => {
    if not state.vehicles.has(name) { fail error.not_found() }
    holds.check_is_in(state, name)
    state.vehicles_changed.put(name, tx.now)
    state.vehicles.remove(name)
    http.empty(204)
  })
}

fn delete_route(manager: Manager, request: Request, name: Name) -> Response {
  database.write(request, manager.caller, (state, tx) => {
    if not state.routes.has(name) { fail error.not_found() }
    state.routes_changed.put(name, tx.now)
    state.routes.remove(name)
    http.empty(204)
  })
}

fn put_policy(manager: Manager, request: Request, policy: Policy) -> Response {
  database.write(request, manager.caller, (state, _) => {
    state.policy = policy
    http.json_of(200, policy)
  })
}
