# Cleared for Which Truck

An HTTP service for a truck driving school. It works out which trucks and routes each student may
use, in the yard, with an escort or alone on the road, from the equipment and conditions in which they
passed their assessments. Failed checks and long gaps narrow those clearances. It answers requests for
keys, tracks who has them, and suggests the assessment that would lift the most restrictions. NOTES.md
has the rules.

## Running it

    stet build
    OWNER_NAME=olga OWNER_PASSWORD='a long password' tmp/main

That adds the first account. The server listens on `HOST` and `PORT` (127.0.0.1:8080), and keeps its
data in the folder `DATA` (data/). In another shell:

```sh
field() { python3 -c "import json, sys; print(json.load(sys.stdin)['$1'])"; }
api() {
  curl -s -w '\n' -X "$1" "127.0.0.1:8080$2" ${3:+-d} ${3:+"$3"} \
    -H 'Content-Type: application/json' -H "Authorization:${token:+ Bearer $token}"
}
token=$(api POST /login '{"name":"olga","password":"a long password"}' | field token)

api PUT /respects/gearbox '{"describes":"vehicle","is_required":true,
  "features":[{"name":"automatic"},{"name":"manual","harder_than":["automatic"]}]}'
api PUT /respects/light '{"describes":"conditions",
  "features":[{"name":"day"},{"name":"night","harder_than":["day"]}]}'
api PUT /vehicles/pup '{"features":["automatic"]}'
api PUT /vehicles/rig '{"features":["manual"]}'
api PUT /routes/cones '{"ground":"yard","features":[]}'
ann=$(api POST /people '{"name":"ann","password":"her own password","role":"student"}' | field id)

api POST /students/$ann/assessments \
  '{"vehicle":"pup","route":"cones","level":"yard","conditions":["day"],"outcome":"passed"}'
api POST /students/$ann/key-requests '{"vehicle":"rig","route":"cones","conditions":["day"]}'
# {…,"is_granted":false,"reasons":[{"kind":"not_passed","features":["manual"],…}],…}
api GET "/students/$ann/next-assessment?condition=day"
# {"assessment":{"vehicle":"rig","route":"cones","level":"yard"},"lifts":[…]}

keys=$(api POST /students/$ann/key-requests \
  '{"vehicle":"pup","route":"cones","conditions":["day"]}' | field id)
api GET /keys
# {"free":["rig"],"out":[{…,"vehicle":"pup",…,"holder_name":"ann",…,"should_recall":false}]}
api POST /handovers/$keys/return '{"was_driven":true}'
# {…,"returned":{"at":"…","by":"…","was_driven":true}}
```

## The API

The roles are `student`, `instructor`, `manager` and `owner`, and each may do what those before it
may. A student can read only their own records. A manager or an owner shuts out people of a lower rank,
which ends their sessions, and an owner can also shut out another owner.

| Request | Least role | Body or reply |
|-|-|-|
| `POST /login` | | `name`, `password`. Returns a bearer `token` |
| `GET /me`, `POST /logout` | student | |
| `PUT /me/password` | student | `old_password`, `password` |
| `GET /people` | instructor | A page of people |
| `POST /people` | manager | `name`, `password`, `role` |
| `PUT /people/:id/status` | manager | `is_active` |
| `PUT /people/:id/password` | manager | `password` |
| `GET /school` | student | The respects, vehicles, routes and policy |
| `PUT`, `DELETE /respects/:name` | manager | `describes` (`vehicle`, `route` or `conditions`), `features`, easiest first, and optionally `is_required` and `is_intended` |
| `PUT`, `DELETE /vehicles/:name` | manager | `features`, and optionally `is_intended`. Deleting one that's out gets 409 `vehicle_out` |
| `PUT`, `DELETE /routes/:name` | manager | `ground` (`yard` or `public`), `features`, and optionally `is_intended` |
| `PUT /policy` | manager | `max_gap_days` |
| `POST /students/:id/assessments` | instructor | `vehicle`, `route`, `conditions`, `level` (`yard`, `escorted` or `road`), `outcome` (`passed` or `failed`), and optionally `taken_at` (RFC 3339), `is_old_record` and `was_as_described` |
| `POST /students/:id/assessments/:id/void` | manager | `reason` |
| `POST /students/:id/key-requests` | instructor | `vehicle`, `route`, `conditions`, and optionally the id of an `escort`. **A refusal also gets 201, so read `is_granted`** |
| `POST /vehicles/:name/handovers` | instructor | `purpose`, of 1 to 2,000 bytes. Returns a handover to the caller |
| `POST /handovers/:id/return` | instructor | `was_driven`. Returns the handover |
| `POST /handovers/:id/change-escort` | instructor | `escort` (an id, or null for none) and `was_driven`. Returns the new handover |
| `GET /vehicles/:name/handovers` | instructor | A page of its handovers, newest first, even once it's deleted |
| `GET /keys` | instructor | The names of the vehicles that are `free`, and the handovers that are `out`, by vehicle |
| `GET /students/:id/assessments`, `…/key-requests` | student | A page of them, last recorded first |
| `GET /students/:id/clearances` | student | What's `cleared` and what's `restricted` |
| `GET /students/:id/clearances/:vehicle/:route` | student | The reasons against each level |
| `GET /students/:id/next-assessment` | student | An `assessment`, or null, and what it `lifts` |

The last three take the conditions as `?condition=night&condition=wet`. A page has `items` and `next`,
and takes `?from=NEXT&limit=50`. An error is `{"error":"code","message":"…"}`. Send an
`Idempotency-Key` header to make a write safe to retry. A repeat gets the first answer, or 409
`already_done` if it has a password.

A vehicle or a route that leaves a respect out counts as easier than all of its features, so require
those that mustn't be forgotten. Leaving out a required one gets 400 `missing_respect`. Saving a respect
as required gets 409 `not_described` while a vehicle or a route that it describes has none of its
features. In that case save it as not required, describe them, and then require it. A PUT replaces the
whole respect, except that leaving out `is_required` leaves it as it was, or false for a new one.

An assessment gets 400 `too_long_ago` if its `taken_at` is more than 30 days (720 hours) ago, which
catches a mistyped year. If it really is that old, send it again with `"is_old_record":true`. A date
before 1900 in UTC is refused even then. **A slip within the 30 days isn't caught,** so a failure that's
wrongly dated before a pass may suspend nothing.

After that check, an assessment gets 409 `changed_since` if its vehicle or its route has changed since
its `taken_at`. If the description was only put right, send it again with `"was_as_described":true`. If
the truck really was different, name one that's described as it was, which a manager can add and then
delete. Neither flag stands in for the other.

| A reason's `kind` | Its `features` | Its `assessment` |
|-|-|-|
| `not_passed` | Those in which the closest pass was too easy, or all if there's no pass | That pass |
| `suspended` | Those of the failed check | That check |
| `lapsed` | Those in which the closest drive during the gap was too easy, or all if there was none | The latest pass that was hard enough |

The level is named among the features when it's a cause.

### Edits that have to be intended

After any other error, a PUT gets the first of these 409s that applies, and saves nothing. The same PUT
with `"is_intended":true` is saved. That flag is false by default, covers all three, and isn't stored.

| Error | When | What the intended change does |
|-|-|-|
| `ranking_lost` | A respect keeps two features, and one stops being harder than the other, directly or through others. The message names one such pair | Old records go by the new ranking. A failure with the easier feature stops suspending the harder, and a pass with the harder stops clearing the easier |
| `ends_suspension` | A vehicle or a route gets a new description, even after being deleted, that isn't at least as hard as one that a failed check recorded for it. A yard is easier than a public route. Checks that are void or made good don't count. The body's `checks` has the `student` and `assessment` of each | The check keeps the features that it recorded, so **it stops suspending the student from the very outing that they failed** |
| `strands_passes` | A respect of conditions is added, or another is turned into one, while anyone has a pass that isn't void | **Nobody is cleared for anything until they pass again.** Nobody is recalled for it. Once an assessment names one of its features, the respect can't be deleted |

If a check was failed in a truck, or on a route, that was wrongly described, put it right like this:

1. A manager corrects the description, with `"is_intended":true`.
2. An instructor records each of the `checks` again, with its `taken_at` and `"was_as_described":true`, and
   `"is_old_record":true` if it's over 30 days old. It now has the right features. **Until then the student
   may get those keys,** so do it at once.
3. A manager voids each original.

A pass that was recorded with the wrong description goes on counting for it, until it's put right the same way.

### Handovers

A granted request is a handover with the same `id`. Until it's returned, it holds the vehicle, the
student and, on a public route, the escort. A request that would be granted but needs one of those gets
409 and saves nothing. Its code is the first that applies of `vehicle_out`, `student_out` and
`escort_out`. A member of staff who takes a vehicle holds only that.

A handover has `id`, `vehicle`, `holder`, `holder_name`, `at`, `outing`, `escort`, `purpose` and
`returned`, with null for what doesn't apply. `returned` has `at`, `by` and `was_driven`. The holder, the
escort and `by` are ids. A request for keys also shows `returned` and `is_out`.

Any member of staff may return anyone's keys, but only once: a second return gets 409
`already_returned`. A student's handover counts as a drive at the time of its grant, unless it comes back
with `was_driven` false. **That can't be undone,** and may let a clearance lapse.

On the board, each handover also has the `reasons` for which its student would now be refused what they
were granted. If there are none, it has those for its vehicle and its route as they're described now, with
the same escort and conditions. That leaves out a respect of conditions that was added since, and isn't
judged at all if the route has been deleted. The handover itself, and what it holds, stay as they were
granted. Its `should_recall` is true if there are any reasons, or if its holder or its escort is inactive.

### Changing the escort

A change of escort returns a student's handover and begins a new one at the same moment, so the truck is
never free. The new one has a new id, the new escort, and the same student, vehicle, route and conditions.
It's decided like any request for keys, with the vehicle and the route as they're described now, and with
the old keys counted as `was_driven` says. So **carrying on alone on a public route needs a road clearance.**

Leaving out either field gets 400, and an id that isn't a handover's gets 404. After that, the first of
these that applies is given. Each saves nothing, and leaves the old handover open.

| Error | When |
|-|-|
| 409 `already_returned` | The handover has been returned, or its escort has been changed |
| 409 `no_student` | It's a handover to a member of staff |
| 409 `same_escort` | It already has that escort, or has none and null was sent |
| 400 `bad_escort` | The new escort isn't an active member of staff |
| 409 `inactive_student` | The student has been shut out |
| 404 `unknown_route` | The route has been deleted |
| 400 `missing_condition` | A respect of conditions has been added since. Return the keys, and ask again |
| 409 `not_cleared` | The student would be refused the new handover. The body also has the `reasons` |
| 409 `escort_out` | The route is public, and another handover holds the new escort |

## What's proved, and what's tested

The proofs take the store's own code on trust, and say nothing of a request that panics, which saves
nothing. They cover what's decided and saved, so these are only tested, for every rule below:

- That what's saved is what the caller sent: the student, vehicle, route, conditions, escort, outcome,
  date, flags, `purpose` and `was_driven`.
- That a valid request is accepted, and which error any other gets.
- That a reply shows what was decided or saved.

A *drive* is a granted request for keys, even if they're still out, unless they came back undriven.

### Proved of what any route saves

Clearance:

- A request for keys, including the one that a change of escort makes, is saved as granted exactly when
  all of these are true of that student's own records. Void assessments don't count (src/key_rules.stet).
  - One pass was at least as hard in every respect.
  - No gap in their drives since that pass has been too long.
  - Every failed check at that combination or an easier one has been made good, by a later pass that's at
    least as hard as the check.
- "At least as hard" means that the level is as high, and that each wanted feature was there, or a harder
  version of it by the school's `harder_than` lists (src/hardness.stet).
- A pass survives a gap of up to `max_gap_days` at its own level, twice that at the level below, and three
  times that at the level below that (src/history.stet).
- A refusal has a reason for each check that suspends the student, and one more if no pass supports
  them. Each is as the table of reasons says, and names at least one feature or the level. "Closest" means
  lacking the fewest, and a tie may go either way (src/refusals.stet). That no check is named twice is
  only tested.

Records:

- A new record has its vehicle's and its route's features, and a feature for each respect of conditions.
  Its level is yard just when its route is a yard, and a request at the escorted level names an escort
  (src/outing_rules.stet). That it has no other features, that the student is active, and that the escort
  is an active member of staff, are only tested.
- A record is dated when it's saved, and an assessment's `taken_at` is no later. No record is removed or
  changed, except that an assessment may be voided once. These are also checked on every write.
- A new assessment is dated within the last 30 days, or else is saved as an old record and is from 1900
  or later. This is also checked on every write.

Handovers (src/handover_rules.stet):

- No vehicle or student is held by two open handovers, and nobody escorts two at the escorted level. This
  is also checked on every write. That a request with an escort on a public route gets that level, and so
  holds its escort, is only tested.
- A vehicle that's out is never removed.
- Each new grant is saved together with a handover of the same id, vehicle, outing and escort, and no other
  handover has an outing. That the others go to staff is checked on every write.
- A handover starts out open, and is never removed or changed, except to be returned once. It and its
  return are each dated when they're saved. These are also checked on every write.

The school's description:

- The time is saved whenever a vehicle or a route is altered or removed. That an assessment from before
  then is refused is only tested.
- A feature that a vehicle, a route, an assessment or a granted request names is never dropped
  (src/feature_rules.stet). Each write is checked too, but saved data isn't checked at start-up.
- Every vehicle and route has a feature in each required respect that describes it
  (src/feature_rules.stet).

### Proved of the decisions

- The clearances and reasons that a student can look up are decided by the same rules as a request for
  keys, from just that student's records. Listing the vehicles and routes to decide on is only tested.
- Nobody is cleared to drive alone on the road who hasn't passed or driven something as hard within
  `max_gap_days`, going by the records' dates. A pass that's dated ahead of the clock counts as recent.
- Whoever is cleared for something is cleared for all that's easier.
- Neither waiting nor more driving brings back a clearance that has lapsed, so long as the policy and
  the ranking of features stay the same, and the clock isn't set back.
- Keys that came back undriven leave a student cleared for just what they would be if they had never
  asked for them, and no return clears anyone for more than before.
- A handover has to wait only when an open one holds something that it needs (src/holds.stet).
- The board finds no reasons against a student just when they're cleared both for what was granted and for
  the outing as it's described now (src/board.stet). Working out that second outing, and which reasons are
  shown, are only tested.
- When an escort is changed, the old handover is returned in the caller's name, and at that same moment
  one begins with the new escort, for the same student, vehicle and route (src/escorts.stet). That it has
  the same conditions, and that a refused change leaves the old one open, are only tested.
- Passing the suggested assessment now, with no `taken_at`, lifts just what it's said to. No other vehicle,
  route and level would lift more in the given conditions, and there's a suggestion whenever something is
  restricted. Choosing the easiest in a tie is only tested.
- A failure that's recorded within a minute of when it was taken is never made good by a pass that was
  recorded before it. Nor is any failure made good by a pass that was on the record, and dated ahead of the
  clock, when the failure was recorded. That records stay in order when the clock is set back, and that
  leaving out `taken_at` means now, are only tested.
- The check that opens a student's records lets in only that student and staff. That each route makes
  the check, or is for staff alone, is only tested.
- The check that lets one owner shut out another passes only an active owner, and never for themselves
  (src/access.stet). That there's no other way to shut out an owner, and so that the school always has an
  active one, is only tested.

### Proved of the PUTs that describe the school

These are claims on the functions in src/school.stet that those routes save through. No other route saves
a description today, but nothing proves that. Unless a PUT has `is_intended`:

- Of two features that a respect keeps, one that was harder than the other by its `harder_than` lists still is.
- A pass that isn't void, and had a feature in every respect of conditions, still has.
- A new description of a vehicle or a route is at least as hard as what each failed check that names it
  recorded, unless that check is void or made good. While that's true of both its vehicle and its route,
  the student is refused them in the same conditions, except that one who failed alone may be cleared with
  an escort (src/suspension_rules.stet).

Whatever is intended, a respect's `is_required` changes only to what was sent.

The checks behind `ranking_lost` and `strands_passes` refuse just what their table says. That
`ends_suspension` refuses no more than it should, and what's in its `checks`, are only tested, and so are
the pair that's named and the order of the errors.

### Checked on every write, but not proved

Only managers describe the school and void assessments. Only staff record assessments, ask for keys, take
vehicles and return keys. Each record is in its author's own name, nobody assesses themselves, and the
school stays within its quotas. A feature's `harder_than` lists only earlier features.

### Only tested

- Valid requests are accepted, and the answers about keys, changes of escort, clearances, suggestions and
  the board agree with a plain model of two students (src/standings.tests).
- While trucks and routes are redescribed, deleted and added again, `ends_suspension` and the board agree
  with a second model, and nobody can repeat what they failed (src/redescriptions.tests).
- What the board and the log show, including `should_recall`, and that keys which are out stop no failure,
  void or shutting out. The board's reasons come from the same proved function as a refusal's.
- Of requests that race for a vehicle, a student, an escort or a return, just one succeeds.
- No request gets the truck during a change of escort, and a crash leaves the whole change or none of it.
  Which error a change gets, and its `reasons`, agree with the table above (src/escorts.tests).
- Data that was saved before handovers opens, and its grants count as drives and hold nothing
  (src/upgrade.tests).
- The status and body of a reply to one student don't change with another's passes, failures, voided
  assessments or requests for keys. That covers the requests listed in src/access.tests, and not how
  long a reply takes.
- Each route keeps students apart and refuses too low a rank (src/main.tests). That test runs on a school
  with one respect of conditions and on one with two. Each run notes as "not tested" the number of
  conditions that only the other school accepts.
- Each role can shut out, let in and reset the passwords of just those that NOTES.md says. When two or
  three owners shut each other out at once, one stays active (src/accounts.tests).
- What was acknowledged is kept through crashes and disk faults, and a retry isn't saved twice.
