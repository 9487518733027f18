// The key board, which shows what's in, who has the rest, and who should be called back.
import format { Flat }
import json { Json }
import server/http { Request, Staff }
import server/members { Members }
import server/verbs { Verbs }
import ./access { Student }
import ./clearance { Reason }
import ./features
import ./handovers { HandoverView, account }
import ./holds
import ./key_rules
import ./outings
import ./rankings { Ranking }
import ./records { Handover, Outing }
import ./standings
import ./state { database, State }

pub fn add_routes(edit router: http.Router<Text>) { router.read("GET /keys", show) }

data Open { holder: Text, id: Text, handover: Handover, reasons: List<Reason> }

// The reasons against what was granted, or if there are none, against what it has turned out to be.
fn reasons_to_recall(
  state: State,
  ranking: Ranking,
  student: Student,
  granted: Outing,
  described: Outing?,
  now: Moment,
) -> List<Reason> {
  proved require ranking.features == state.all_features()
  claim result.is_empty()
    == (key_rules.clears(state, student.id, granted, now)
      and if described is some(outing) { key_rules.clears(state, student.id, outing, now) })

  reasons = standings.reasons_against(state, ranking, student, granted, now)
  if reasons.is_empty() and described is some(outing) and outing != granted {
    return standings.reasons_against(state, ranking, student, outing, now)
  }

  reasons
}

// In order of their vehicles' names.
fn open_handovers(state: State, caller: Staff<Text>, now: Moment) -> List<Open> {
  ranking = state.ranking()
  all_conditions = features.describing(state, :conditions)
  rows = state.handovers.all_by(it => it.held_vehicle).to_list()
  rows.map((((holder, id), handover)) => {
    outing = handover.outing else return Open { holder, id, handover, reasons: [] }
    student = access.student_with_keys(caller, holder)
    described = outings.as_described_now(state, outing, handover.escort is not none, all_conditions)
    reasons = reasons_to_recall(state, ranking, student, outing, described, now)
    Open { holder, id, handover, reasons }
  })
}

data Entry is Json { handover: Flat<HandoverView>, reasons: List<Reason>, should_recall: Bool }

fn entry(people: Members, open: Open) -> Entry {
  Open { holder, id, handover, reasons } = open
  should_recall = not reasons.is_empty()
    or account(people, holder).disabled
    or (handover.escort is some(escort) and account(people, escort).disabled)
  Entry { handover: Flat(handovers.view(people, holder, id, handover)), reasons, should_recall }
}

data Board is Json { free: List<Text>, out: List<Entry> }

fn show(caller: Staff<Text>, request: Request) -> Board {
  now = Clock.now()
  (free, out) = database.read(
    request,
    state => (
      state.vehicles.all().keys().filter(name => not holds.is_out(state, name)),
      open_handovers(state, caller, now),
    ),
  )

  people = database.members()  // This comes second, so that it has everyone on the board.
  Board { free, out: out.map(open => entry(people, open)) }
}
