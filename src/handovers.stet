// The routes by which staff take vehicles, return anyone's keys, and see who has had them.
import error
import json { Json }
import server/http { Created, Reply, Request, Response, Staff }
import server/members { Member, Members }
import server/saved_state { Tx }
import server/verbs { Verbs }
import ./catalog { Name }
import ./feature_rules { none_has_gone }
import ./holds
import ./outings
import ./pages { Page, PageWanted }
import ./records { Handover, Outing, RecordKey, Remark, Return }
import ./state { database, State }

pub fn add_routes(edit router: http.Router<Text>) {
  router.read("GET /vehicles/:name/handovers", list)
  router.write("POST /vehicles/:name/handovers", take_vehicle)
  router.write("POST /handovers/:id/return", return_keys)
}

pub data HandoverView {
  id: Text,
  vehicle: Text,
  holder: Text,
  holder_name: Text,
  at: Moment,
  outing: Outing?,
  escort: Text?,
  purpose: Text?,
  returned: Return?,
}

pub HandoverView is Json { writes_null = true }

pub fn account(people: Members, id: Str) -> Member {
  people.get(id) else panic("an account is never removed")
}

pub fn view(people: Members, holder: Str, id: Str, handover: Handover) -> HandoverView {
  Handover { vehicle, at, outing, escort, purpose, returned } = handover
  holder_name = account(people, holder).name
  HandoverView { id, vehicle, holder, holder_name, at, outing, escort, purpose, returned }
}

fn list(_: Staff<Text>, request: Request, name: Name, wanted: PageWanted) -> Page<HandoverView> {
  page = database.read(request, state => {
    rows = state.handovers.all_by(it => it.log).under(name).reversed()
    rows.page(wanted.from, wanted.limit, (key, handover) => (key, handover))
  })

  people = database.members()  // This comes second, so that it has every holder on the page.
  items = page.items.map((((holder, id), handover)) => view(people, holder, id, handover))
  Page { items, next: page.next }
}

data Errand is Json { purpose: Remark }

fn take_vehicle(caller: Staff<Text>, request: Request, name: Name, errand: Errand) -> Response {
  database.write(request, caller, (state, tx) => {
    _ = outings.vehicle_named(state, name)
    id = tx.new_id()
    handover = Handover { vehicle: name, at: tx.now, purpose: errand.purpose }
    holds.hand_over(edit state, tx.user_id, id, handover)
    Created(view(tx.members, tx.user_id, id, handover)).respond()
  })
}

data KeysBack is Json { was_driven: Bool }

fn return_keys(caller: Staff<Text>, request: Request, id: Str, back: KeysBack) -> Response {
  database.write(request, caller, (state, tx) => {
    (holder, handover) = find_open(state, id)
    closed = close(edit state, tx, (holder, id), handover, back.was_driven)
    http.json_of(200, view(tx.members, holder, id, closed))
  })
}

// Returns its holder's id, and the handover.
pub fn find_open(state: State, id: Str) -> (Text, Handover) {
  claim if succeeds {
    (its_holder, open) = result
    identical(state.handovers.row((its_holder, id)), some(open))
  }

  ((holder, _), handover) = error.found(state.handovers.find(it => it.id, id))
  if handover.returned is not none {
    fail error.conflict("these keys have already been returned", code: "already_returned")
  }

  (holder, handover)
}

pub fn close(
  edit state: State,
  tx: Tx,
  key: RecordKey,
  open: Handover,
  was_driven: Bool,
) -> ignorable Handover {
  claim if none_has_gone(old state) { none_has_gone(state) }

  closed = Handover { ..open, returned: Return { at: tx.now, by: tx.user_id, was_driven } }
  state.handovers.put(key, closed)
  closed
}
