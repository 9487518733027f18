// The routes that show what a student is cleared for, and what to assess them in next.
import json { Json }
import server/http { Request, SignedIn }
import server/verbs { Verbs }
import ./access
import ./catalog { Name }
import ./clearance { Reason }
import ./difficulty { Difficulty, Level }
import ./features
import ./outings
import ./rankings { Ranking }
import ./standings
import ./state { database, State }
import ./suggestion

pub fn add_routes(edit router: http.Router<Text>) {
  router.read("GET /students/:student_id/clearances", list_clearances)
  router.read("GET /students/:student_id/clearances/:vehicle/:route", explain)
  router.read("GET /students/:student_id/next-assessment", suggest)
}

// This reads ?condition=night&condition=wet.
data InConditions is http.Query { condition: List<Name> = [] }

data Clearance is Json { vehicle: Text, route: Text, level: Level }
data Option { clearance: Clearance, difficulty: Difficulty }

// Every vehicle on every route, at each level that suits the route.
fn all_options(state: State, ranking: Ranking, conditions: [Name]) -> List<Option> {
  features.check_conditions(state, conditions)

  var options = List<Option>()
  routes = state.routes.all().to_list()
  for (vehicle_name, vehicle) in state.vehicles.all().to_list() {
    for (route_name, route) in routes {
      for level in route.ground.levels() {
        names = outings.features_of(vehicle, route, conditions)
        options.push(Option {
          clearance: Clearance { vehicle: vehicle_name, route: route_name, level },
          difficulty: ranking.combination(level, names).difficulty,
        })
      }
    }
  }

  options
}

data Clearances is Json { cleared: List<Clearance> = [], restricted: List<Clearance> = [] }

fn list_clearances(
  caller: SignedIn<Text>,
  request: Request,
  student_id: Str,
  query: InConditions,
) -> Clearances {
  student = access.student(caller, student_id)
  now = Clock.now()
  database.read(request, state => {
    ranking = state.ranking()
    standing = standings.of(state, ranking, student, now)
    var lists = Clearances {}
    for option in all_options(state, ranking, query.condition) {
      edit list = if standing.clears(option.difficulty) { lists.cleared } else { lists.restricted }
      list.push(option.clearance)
    }

    lists
  })
}

data Verdict is Json { level: Level, is_cleared: Bool, reasons: List<Reason> }
data Explanation is Json { levels: List<Verdict> }

fn explain(
  caller: SignedIn<Text>,
  request: Request,
  student_id: Str,
  vehicle: Name,
  route: Name,
  query: InConditions,
) -> Explanation {
  student = access.student(caller, student_id)
  now = Clock.now()
  database.read(request, state => {
    ranking = state.ranking()
    standing = standings.of(state, ranking, student, now)
    levels = outings.route_named(state, route).ground.levels().map(level => {
      outing = outings.describe(state, vehicle, route, level, query.condition)
      reasons = standing.reasons_against(ranking.combination(level, outing.features))
      Verdict { level, is_cleared: reasons.is_empty(), reasons }
    })

    Explanation { levels }
  })
}

data Suggestion { assessment: Clearance? = none, lifts: List<Clearance> = [] }
Suggestion is Json { writes_null = true }

fn suggest(
  caller: SignedIn<Text>,
  request: Request,
  student_id: Str,
  query: InConditions,
) -> Suggestion {
  student = access.student(caller, student_id)
  now = Clock.now()
  database.read(request, state => {
    ranking = state.ranking()
    standing = standings.of(state, ranking, student, now)
    options = all_options(state, ranking, query.condition)
    position = suggestion.best(standing, options.map(option => option.difficulty))
      else return Suggestion {}

    best = options[position]
    lifted =
      options.filter(option => suggestion.lifts(standing, best.difficulty, option.difficulty))
    Suggestion { assessment: best.clearance, lifts: lifted.map(option => option.clearance) }
  })
}
