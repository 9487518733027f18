# Cleared for Which Truck

This is an HTTP service for a truck driving school. A manager describes the school's trucks and routes,
and instructors record the assessments that students pass or fail. From those, the service decides who
may have which keys, says why it refuses, and tracks the keys that are out. It also suggests the
assessment that would lift the most restrictions. NOTES.md has the rules that must always hold, and the
finer ones that this page leaves out.

## How it sees a school

- A **respect** is one way in which driving can be easier or harder, such as the gearbox. It describes
  vehicles, routes or conditions.
- A **feature** is one alternative in a respect, such as manual. It's harder than the features in its
  `harder_than` list, and than all that those are harder than. A vehicle or a route has at most one
  feature in each respect, and the conditions need exactly one, whatever `is_required` says.
- The **level** is `yard` on a yard route. On a public route it's `escorted` with an escort, who is an
  active member of staff, and `road` alone. Each of those three is harder than the one before.
- An **outing** is a vehicle on a route, at a level and in some conditions, with all of their features.
- An **assessment** records that a student passed or failed an outing. A failed one is also called a failed
  check. A manager can **void** a mistaken one, which then stays on the record and counts for nothing.
- A **handover** records who has a vehicle's keys. A granted request for keys is also a **drive**, even while
  they're out, unless they come back undriven.

A student is **cleared** for an outing by one pass that was at least as hard in its level and in every
respect. A failed check **suspends** that outing and all harder ones, until a later pass that's at least as
hard **makes it good**. A clearance also **lapses** by one level for each `max_gap_days` in a row without a
drive in something as hard. That's 90 by default, so an unused road pass becomes escorted after 90 days,
yard after 180 and nothing after 270.

## Running it

Build the server, and start it with a name and a password for the first owner:

    stet build
    OWNER_NAME=olga OWNER_PASSWORD='a long password' tmp/main

The server listens on `HOST` and `PORT` (127.0.0.1:8080), and keeps its data in the folder `DATA`
(data/). Run this in another shell, with curl and Python. It describes a small school, and records Ann's
pass in an automatic. She is refused the manual, and then takes out the automatic and brings it back.

```sh
field() { python3 -c "import json, sys; print(json.load(sys.stdin)['$1'])"; }
api() {
  curl -s -w '\n' -X "$1" "127.0.0.1:8080$2" ${3:+-d} ${3:+"$3"} \
    -H 'Content-Type: application/json' -H "Authorization:${token:+ Bearer $token}"
}
token=$(api POST /login '{"name":"olga","password":"a long password"}' | field token)

api PUT /respects/gearbox '{"describes":"vehicle","is_required":true,
  "features":[{"name":"automatic"},{"name":"manual","harder_than":["automatic"]}]}'
api PUT /respects/light '{"describes":"conditions",
  "features":[{"name":"day"},{"name":"night","harder_than":["day"]}]}'
api PUT /vehicles/pup '{"features":["automatic"]}'
api PUT /vehicles/rig '{"features":["manual"]}'
api PUT /routes/cones '{"ground":"yard","features":[]}'
ann=$(api POST /people '{"name":"ann","password":"her own password","role":"student"}' | field id)

api POST /students/$ann/assessments \
  '{"vehicle":"pup","route":"cones","level":"yard","conditions":["day"],"outcome":"passed"}'
api POST /students/$ann/key-requests '{"vehicle":"rig","route":"cones","conditions":["day"]}'
# {…,"is_granted":false,"reasons":[{"kind":"not_passed","features":["manual"],…}],…}
api GET "/students/$ann/next-assessment?condition=day"
# {"assessment":{"vehicle":"rig","route":"cones","level":"yard"},"lifts":[…]}

keys=$(api POST /students/$ann/key-requests \
  '{"vehicle":"pup","route":"cones","conditions":["day"]}' | field id)
api GET /keys
# {"free":["rig"],"out":[{…,"vehicle":"pup",…,"holder_name":"ann",…,"should_recall":false}]}
api POST /handovers/$keys/return '{"was_driven":true}'
# {…,"returned":{"at":"…","by":"…","was_driven":true}}
```

## The API

The roles are `student`, `instructor`, `manager` and `owner`, and each may do what those before it
may. A student can read only their own records. A manager or an owner shuts out people of a lower rank,
which ends their sessions, and an owner can also shut out another owner.

| Request | Least role | Body or reply |
|-|-|-|
| `GET /healthz` | | Needs no token, and returns 200 while the server is up |
| `POST /login` | | `name`, `password`. Returns a bearer `token` |
| `GET /me`, `POST /logout` | student | |
| `PUT /me/password` | student | `old_password`, `password` |
| `GET /people` | instructor | A page of people |
| `POST /people` | manager | `name`, `password`, `role` |
| `PUT /people/:id/status` | manager | `is_active` |
| `PUT /people/:id/password` | manager | `password` |
| `GET /school` | student | The respects, vehicles, routes and policy |
| `PUT`, `DELETE /respects/:name` | manager | `describes` (`vehicle`, `route` or `conditions`), `features`, easiest first, and optionally `is_required` and `is_intended` |
| `PUT`, `DELETE /vehicles/:name` | manager | `features`, and optionally `is_intended`. Deleting one that's out gets 409 `vehicle_out` |
| `PUT`, `DELETE /routes/:name` | manager | `ground` (`yard` or `public`), `features`, and optionally `is_intended` |
| `PUT /policy` | manager | `max_gap_days` |
| `POST /students/:id/assessments` | instructor | `vehicle`, `route`, `conditions`, `level` (`yard`, `escorted` or `road`), `outcome` (`passed` or `failed`), and optionally `taken_at` (RFC 3339), `is_old_record` and `was_as_described` |
| `POST /students/:id/assessments/:id/void` | manager | `reason` |
| `POST /students/:id/key-requests` | instructor | `vehicle`, `route`, `conditions`, and optionally the id of an `escort`. **A refusal also gets 201, so read `is_granted`** |
| `POST /vehicles/:name/handovers` | instructor | `purpose`, of 1 to 2,000 bytes. Returns a handover to the caller |
| `POST /handovers/:id/return` | instructor | `was_driven`. Returns the handover |
| `POST /handovers/:id/change-escort` | instructor | `escort` (an id, or null for none) and `was_driven`. Returns the new handover |
| `GET /vehicles/:name/handovers` | instructor | A page of its handovers, newest first, even once it's deleted |
| `GET /keys` | instructor | The names of the vehicles that are `free`, and the handovers that are `out`, by vehicle |
| `GET /students/:id/assessments`, `…/key-requests` | student | A page of them, last recorded first |
| `GET /students/:id/clearances` | student | What's `cleared` and what's `restricted` |
| `GET /students/:id/clearances/:vehicle/:route` | student | The reasons against each level |
| `GET /students/:id/next-assessment` | student | An `assessment`, or null, and what it `lifts` |

The last three take the conditions as `?condition=night&condition=wet`. A page has `items` and `next`,
and takes `?from=NEXT&limit=50`, with a limit of 1 to 200. An error is `{"error":"code","message":"…"}`.

Send an `Idempotency-Key` header to make a write safe to retry. A repeat within a day gets the first
answer, even if the student has failed a check or the keys have come back since, so **each handover needs
a new key.** A repeat of a write that has a password gets 409 `already_done` instead, and isn't made again.
A request that got a 4xx saved nothing, not even its key, so a repeat of it is decided afresh.

### Required respects

A vehicle or a route that leaves a respect out counts as easier than all of its features, so require
those that mustn't be forgotten. Leaving out a required one gets 400 `missing_respect`. Saving a respect
as required gets 409 `not_described` while a vehicle or a route that it describes has none of its
features. In that case save it as not required, describe them, and then require it. A PUT replaces the
whole respect, except that leaving out `is_required` leaves it as it was, or false for a new one.

### Assessments that are recorded late

An assessment gets 400 `too_long_ago` if its `taken_at` is more than 30 days (720 hours) ago, which
catches a mistyped year. If it really is that old, send it again with `"is_old_record":true`. A date
before 1900 in UTC is refused even then. **A slip within the 30 days isn't caught,** so a failure that's
wrongly dated before a pass may suspend nothing.

After that check, an assessment gets 409 `changed_since` if its vehicle or its route has changed since
its `taken_at`. If the description was only put right, send it again with `"was_as_described":true`. If
the truck really was different, name one that's described as it was, which a manager can add and then
delete. Neither flag stands in for the other.

### Reasons for a refusal

| A reason's `kind` | Its `features` | Its `assessment` |
|-|-|-|
| `not_passed` | Those in which the closest pass was too easy, or all if there's no pass | That pass |
| `suspended` | Those of the failed check | That check |
| `lapsed` | Those in which the closest drive during the gap was too easy, or all if there was none | The latest pass that was hard enough |

The level is named among the features when it's a cause.

### Edits that have to be intended

After any other error, a PUT gets the first of these 409s that applies, and saves nothing. The same PUT
with `"is_intended":true` is saved. That flag is false by default, covers all three, and isn't stored.

| Error | When | What the intended change does |
|-|-|-|
| `ranking_lost` | A respect keeps two features, and one stops being harder than the other, directly or through others. The message names one such pair | Old records go by the new ranking. A failure with the easier feature stops suspending the harder, and a pass with the harder stops clearing the easier |
| `ends_suspension` | A vehicle or a route gets a new description, even after being deleted, that isn't at least as hard as one that a failed check recorded for it. A yard is easier than a public route. Checks that are void or made good don't count. The body's `checks` has the `student` and `assessment` of each | The check keeps the features that it recorded, so **it stops suspending the student from the very outing that they failed** |
| `strands_passes` | A respect of conditions is added, or another is turned into one, while anyone has a pass that isn't void | **Nobody is cleared for anything until they pass again.** Nobody is recalled for it. Once an assessment names one of its features, the respect can't be deleted |

If a check was failed in a truck, or on a route, that was wrongly described, put it right like this:

1. A manager corrects the description, with `"is_intended":true`.
2. An instructor records each of the `checks` again, with its `taken_at` and `"was_as_described":true`, and
   `"is_old_record":true` if it's over 30 days old. It now has the right features. **Until then the student
   may get those keys,** so do it at once.
3. A manager voids each original.

A pass that was recorded with the wrong description goes on counting for it, until it's put right the same way.

**Voiding a pass may reopen a failed check that no longer suspends its truck.** That happens if the truck,
or the route, was described as easier while the pass made the check good. Neither the edit nor the void
warns of it. So after voiding a pass, look at that student's failed checks, and put any such check right
by steps 2 and 3.

### Handovers

A granted request is a handover with the same `id`. Until it's returned, it holds the vehicle, the
student and, on a public route, the escort. A request that would be granted but needs one of those gets
409 and saves nothing. Its code is the first that applies of `vehicle_out`, `student_out` and
`escort_out`. A member of staff who takes a vehicle holds only that.

A handover has `id`, `vehicle`, `holder`, `holder_name`, `at`, `outing`, `escort`, `purpose` and
`returned`, with null for what doesn't apply. `returned` has `at`, `by` and `was_driven`. The holder, the
escort and `by` are ids. A request for keys also shows `returned` and `is_out`.

Any member of staff may return anyone's keys, but only once: a second return gets 409
`already_returned`. A student's handover counts as a drive at the time of its grant, unless it comes back
with `was_driven` false. **That can't be undone,** and may let a clearance lapse.

On the board, each handover also has the `reasons` for which its student would now be refused what they
were granted. If there are none, it has those for its vehicle and its route as they're described now, with
the same escort and conditions. That leaves out a respect of conditions that was added since, and isn't
judged at all if the route has been deleted. The handover itself, and what it holds, stay as they were
granted. Its `should_recall` is true if there are any reasons, or if its holder or its escort is inactive.

### Changing the escort

A change of escort returns a student's handover and begins a new one at the same moment, so the truck is
never free. The new one has a new id, the new escort, and the same student, vehicle, route and conditions.
It's decided like any request for keys, with the vehicle and the route as they're described now, and with
the old keys counted as `was_driven` says. So **carrying on alone on a public route needs a road clearance.**

Leaving out either field gets 400, and an id that isn't a handover's gets 404. After that, the first of
these that applies is given. Each saves nothing, and leaves the old handover open.

| Error | When |
|-|-|
| 409 `already_returned` | The handover has been returned, or its escort has been changed |
| 409 `no_student` | It's a handover to a member of staff |
| 409 `same_escort` | It already has that escort, or has none and null was sent |
| 400 `bad_escort` | The new escort isn't an active member of staff |
| 409 `inactive_student` | The student has been shut out |
| 404 `unknown_route` | The route has been deleted |
| 400 `missing_condition` | A respect of conditions has been added since. Return the keys, and ask again |
| 409 `not_cleared` | The student would be refused the new handover. The body also has the `reasons` |
| 409 `escort_out` | The route is public, and another handover holds the new escort |

## What's proved, and what's tested

`stet prove --thorough` checks the proofs, and `stet test --thorough --scripts` runs the tests. The proofs
cover what's decided and what's saved, but not how a request is read or a reply is written. They take the
store's own code on trust, and say nothing of a request that panics, which saves nothing.

### Proved of whatever any route saves

- **Keys go to just those who are cleared.** A request, including that of a change of escort, is saved as
  granted exactly when that student's own records clear them, as the top of this page describes.
- **A refusal says why.** It has a reason for each check that suspends the student, and one more if no pass
  supports them. Each is as the table of reasons says, and names a feature or the level. "Closest" means
  lacking the fewest, and a tie may go either way.
- **A new record leaves nothing out.** It has its vehicle's and its route's features, and one for each
  respect of conditions. Its level is yard just when its route is a yard, and an escorted request names
  an escort.
- **Records are permanent.** None is removed or changed, except that an assessment may be voided once, and a
  handover, which starts out open, may be returned once.
- **Records are dated when they're saved,** and so are returns, and changes to a vehicle or a route. A new
  assessment was taken in the last 30 days, or else is saved as an old record from 1900 or later.
- **Nothing goes out twice.** No vehicle or student is held by two open handovers, nobody escorts two at the
  escorted level, and a vehicle that's out is never removed.
- **Each new grant is saved with its handover,** which has the same id, vehicle, outing and escort. No other
  handover has an outing.
- **The school's description stays whole.** A feature that a vehicle, a route, an assessment or a granted
  request names is never dropped. Every vehicle and route has a feature in each required respect that
  describes it.

The proofs about holds and the school's description show that each write keeps them true. Nothing checks
saved data for them at start-up. `State.rules` in src/state.stet shows which rules are also checked on
every write.

### Proved of the functions that decide

- The clearances and reasons that a student looks up follow the same rules as a request for keys, from just
  that student's records. Whoever is cleared for something is cleared for all that's easier.
- Nobody is cleared to drive alone on the road who hasn't passed or driven something as hard within
  `max_gap_days`, going by the records' dates. A pass that's dated ahead of the clock counts as recent.
- Neither waiting nor more driving brings back a lapsed clearance, so long as the policy and the ranking of
  features stay the same, and the clock isn't set back.
- No return clears anyone for more than before, and undriven keys leave a student as if they had never asked.
- A failure isn't made good by a pass that was already on the record, if the failure was recorded within a
  minute of being taken, or the pass was then dated ahead of the clock.
- Passing the suggested assessment now, with no `taken_at`, lifts just what it's said to. No other of the
  listed vehicles, routes and levels would lift more, and there's a suggestion whenever one is restricted.
- A handover has to wait only when an open one holds something that it needs.
- Given an outing as it was granted and as it's described now, the board finds no reasons against a student
  just when they're cleared for both.
- A change of escort returns the old handover in the caller's name. At that same moment it begins one with
  the new escort, for the same student, vehicle and route.
- The check that opens a student's records lets in only that student and staff. The check that lets one
  owner shut out another passes only an active owner, and never for themselves.

### Proved of the functions that save the school's description

Unless a PUT has `is_intended`, these hold when it's saved:

- Of two features that a respect keeps, one that was harder than the other still is.
- A pass that isn't void, and had a feature in every respect of conditions, still has.
- A new description of a vehicle or a route is at least as hard as what each failed check recorded of it,
  unless that check is void or made good. While that's true of both, the student is refused them in the
  same conditions, except that one who failed alone may be cleared with an escort.

With or without it, `is_required` changes only to what was sent. The checks behind `ranking_lost` and
`strands_passes` refuse just what their table says. Nothing proves that another route couldn't save a
description without these functions, but none does today.

### Checked on every write, but not proved

Only managers describe the school and void assessments. Only staff record assessments, ask for keys, take
vehicles and return keys. Each record is in its author's own name, nobody assesses themselves, and the
school stays within its quotas. A feature's `harder_than` lists only earlier features.

### Only tested

Everything else is only tested, and that includes the following.

- **Requests and replies.** A valid request is accepted, and any other gets the right error, in the right
  order. What's saved is what the caller sent, and a reply shows what was decided or saved.
- **Access.** Each route keeps students apart and refuses too low a rank. The status and body of a reply to
  one student don't depend on another's records, though its timing isn't tested. The school always has an
  active owner.
- **Records.** A record has no features but its outing's, and records stay in order when the clock is set back.
  An assessment from before its vehicle or its route changed is refused without `was_as_described`.
- **Keys.** The student is active, and the escort is an active member of staff. An escort on a public route
  makes the level escorted, and so is held. A refusal names no check twice.
- **Changes of escort.** The conditions stay the same, and a refused change leaves the old handover open.
- **The board and the log.** They show the right handovers, reasons and `should_recall`, and the board works
  out the outing as it's described now.
- **Lists and suggestions.** Every vehicle and route is listed, and the easiest suggestion wins a tie.
- **Safeguards.** `ends_suspension` refuses no more than it should and has the right `checks`, and
  `ranking_lost` names a pair that would be lost.
- **Races and crashes.** Of requests that race for a vehicle, a student, an escort or a return, just one
  succeeds. What was acknowledged outlasts crashes and disk faults, a change of escort is saved whole or not
  at all, and a retry isn't saved twice.
- **Old data.** Data from before there were handovers still opens.

Two plain models are compared with the server on generated steps. One follows two students
(src/standings.tests), and the other a school that keeps being redescribed (src/redescriptions.tests).
