// Turns the vehicle, route and conditions that a caller names into the features of an outing.
import error
import ./catalog { Name, Route, Vehicle }
import ./difficulty { Level }
import ./feature_rules { all_exist, none_has_gone }
import ./features
import ./outing_rules
import ./records { Outing }
import ./rejections { rejection }
import ./state { State }

pub fn vehicle_named(state: State, name: Str) -> Vehicle {
  state.vehicles.get(name)
    else fail rejection(404, "unknown_vehicle", `there is no vehicle "{0}"`, [name])
}

pub fn route_named(state: State, name: Str) -> Route {
  state.routes.get(name)
    else fail rejection(404, "unknown_route", `there is no route "{0}"`, [name])
}

pub fn features_of(vehicle: Vehicle, route: Route, conditions: [Name]) -> List<Name> {
  vehicle.features + route.features + conditions
}

// An outing whose keys are out, in the same conditions, but with its vehicle and its route as
// they're described now. Returns none if the route has been deleted.
pub fn as_described_now(
  state: State,
  granted: Outing,
  has_escort: Bool,
  all_conditions: Set<Text>,
) -> Outing? {
  route = try state.routes.get(granted.route)
  vehicle = state.vehicles.get(granted.vehicle) else panic("a vehicle that's out is never removed")
  Outing {
    ..granted,
    level: route.ground.level(has_escort),
    features: features_of(vehicle, route, granted.features_among(all_conditions)),
  }
}

pub fn describe(
  state: State,
  vehicle_name: Name,
  route_name: Name,
  level: Level,
  conditions: [Name],
) -> Outing {
  claim if succeeds {
    (result.vehicle, result.route, result.level) == (vehicle_name, route_name, level)
      and outing_rules.is_as_described(state, result)
      and every name in conditions { result.features.has(name) }
  }

  claim if succeeds and none_has_gone(state) { all_exist(state, result.features) }

  vehicle = vehicle_named(state, vehicle_name)
  route = route_named(state, route_name)
  if not route.ground.levels().has(level) {
    fail error.bad_request(
      "the level is yard in a yard, and escorted or road elsewhere",
      code: "wrong_level",
    )
  }

  features.check_conditions(state, conditions)
  Outing {
    vehicle: vehicle_name,
    route: route_name,
    level,
    features: features_of(vehicle, route, conditions),
  }
}
