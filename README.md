# Cleared for Which Truck

An HTTP service for a truck driving school. It works out which trucks and routes each student may
use, in the yard, with an escort or alone on the road, from the equipment and conditions in which they
passed their assessments. Failed checks and long gaps narrow those clearances. It answers requests for
keys, and suggests the assessment that would lift the most restrictions. NOTES.md has the rules.

## Running it

    stet build
    OWNER_NAME=olga OWNER_PASSWORD='a long password' tmp/main

That adds the first account. The server listens on `HOST` and `PORT` (127.0.0.1:8080), and keeps its
data in the folder `DATA` (data/). In another shell:

```sh
field() { python3 -c "import json, sys; print(json.load(sys.stdin)['$1'])"; }
api() {
  curl -s -w '\n' -X "$1" "127.0.0.1:8080$2" ${3:+-d} ${3:+"$3"} \
    -H 'Content-Type: application/json' -H "Authorization:${token:+ Bearer $token}"
}
token=$(api POST /login '{"name":"olga","password":"a long password"}' | field token)

api PUT /respects/gearbox '{"describes":"vehicle",
  "features":[{"name":"automatic"},{"name":"manual","harder_than":["automatic"]}]}'
api PUT /respects/light '{"describes":"conditions",
  "features":[{"name":"day"},{"name":"night","harder_than":["day"]}]}'
api PUT /vehicles/pup '{"features":["automatic"]}'
api PUT /vehicles/rig '{"features":["manual"]}'
api PUT /routes/cones '{"ground":"yard","features":[]}'
ann=$(api POST /people '{"name":"ann","password":"her own password","role":"student"}' | field id)

api POST /students/$ann/assessments \
  '{"vehicle":"pup","route":"cones","level":"yard","conditions":["day"],"outcome":"passed"}'
api POST /students/$ann/key-requests '{"vehicle":"rig","route":"cones","conditions":["day"]}'
# {…,"is_granted":false,"reasons":[{"kind":"not_passed","features":["manual"],…}],…}
api GET "/students/$ann/next-assessment?condition=day"
# {"assessment":{"vehicle":"rig","route":"cones","level":"yard"},"lifts":[…]}
```

## The API

The roles are `student`, `instructor`, `manager` and `owner`, and each may do what those before it
may. A student can read only their own records.

| Request | Least role | Body or reply |
|-|-|-|
| `POST /login` | | `name`, `password`. Returns a bearer `token` |
| `GET /me`, `POST /logout` | student | |
| `PUT /me/password` | student | `old_password`, `password` |
| `GET /people` | instructor | A page of people |
| `POST /people` | manager | `name`, `password`, `role` |
| `PUT /people/:id/status` | manager | `is_active` |
| `PUT /people/:id/password` | manager | `password` |
| `GET /school` | student | The respects, vehicles, routes and policy |
| `PUT`, `DELETE /respects/:name` | manager | `describes` (`vehicle`, `route` or `conditions`), and `features`, easiest first |
| `PUT`, `DELETE /vehicles/:name` | manager | `features` |
| `PUT`, `DELETE /routes/:name` | manager | `ground` (`yard` or `public`), `features` |
| `PUT /policy` | manager | `max_gap_days` |
| `POST /students/:id/assessments` | instructor | `vehicle`, `route`, `conditions`, `level` (`yard`, `escorted` or `road`), `outcome` (`passed` or `failed`), and optionally `taken_at` (RFC 3339) |
| `POST /students/:id/assessments/:id/void` | manager | `reason` |
| `POST /students/:id/key-requests` | instructor | `vehicle`, `route`, `conditions`, and optionally the id of an `escort`. **A refusal also gets 201, so read `is_granted`** |
| `GET /students/:id/assessments`, `…/key-requests` | student | A page of them, last recorded first |
| `GET /students/:id/clearances` | student | What's `cleared` and what's `restricted` |
| `GET /students/:id/clearances/:vehicle/:route` | student | The reasons against each level |
| `GET /students/:id/next-assessment` | student | An `assessment`, or null, and what it `lifts` |

The last three take the conditions as `?condition=night&condition=wet`. A page has `items` and `next`,
and takes `?from=NEXT&limit=50`. An error is `{"error":"code","message":"…"}`. Send an
`Idempotency-Key` header to make a write safe to retry.

| A reason's `kind` | Its `features` | Its `assessment` |
|-|-|-|
| `not_passed` | Those in which the closest pass was too easy, or all if there's no pass | That pass |
| `suspended` | Those of the failed check | That check |
| `lapsed` | Those in which the closest drive during the gap was too easy, or all if there was none | The latest pass that was hard enough |

The level is named among the features when it's a cause.

## What's proved, and what's tested

These are proved for every history of passes, failed checks and drives. src/history.stet states the rules.

- A student is cleared exactly when one pass is at least as hard in every respect, no gap since has
  been too long for it, and every failed check at that combination or an easier one has been made good.
- Neither waiting nor more driving brings back a clearance that has lapsed, so long as the policy and
  the ranking of features stay the same.
- Every refusal has a reason, and every reason names at least one feature or the level. That they're
  the right ones is only tested.
- Passing the suggested assessment now lifts just what it's said to, and no other that was considered
  would lift more. There's a suggestion whenever something is restricted.
- The check that opens a student's records lets in only that student and staff. That each route makes
  the check is only tested.

Only tested: ranking the features from `harder_than`, how long a gap each level allows, gathering a
student's history and the school's vehicles and routes from the store, choosing the easiest suggestion
in a tie, the HTTP routes, and keeping what was acknowledged through crashes and disk faults.

Checked on every write: only managers describe the school, only staff record assessments and ask for
keys, and no record is removed or changed, except that a manager may void an assessment once.
