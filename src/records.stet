// What is kept about each student, and about who has had each vehicle.
import json { Json }
import ./catalog { Name }
import ./clearance { Reason }
import ./difficulty { Level }

// Where a record is kept: the id of its student, or of a handover's holder, and then its own id.
pub type RecordKey = (Text, Text)

// `features` has those of the vehicle, the route and the conditions. They're copied when the record
// is made, so that refitting a truck doesn't change what anyone passed in.
pub data Outing { vehicle: Name, route: Name, level: Level, features: List<Name> }
pub Outing is Json

// A recorded feature never comes to describe something else, so the features of one subject pick
// out what the vehicle, the route or the conditions had.
pub fn Outing.features_among(self, names: Set<Text>) -> List<Name> {
  @features.filter(name => names.has(name))
}

pub type Outcome = passed | failed
pub Outcome is Json

pub type Remark = Text where 1 <= it.size <= 2_000

pub data Voiding { manager: Text, at: Moment, reason: Remark }
pub Voiding is Json

pub data Assessment {
  outing: Outing,
  outcome: Outcome,
  instructor: Text,
  taken_at: Moment,
  recorded_at: Moment,
  voided: Voiding? = none,

  // Whether its instructor said that it's an old record. Those saved before they could are false.
  is_old_record: Bool = false,
}

pub data KeyRequest {
  outing: Outing,
  escort: Text?,
  asked_by: Text,
  at: Moment,
  reasons: List<Reason>,
}

pub fn KeyRequest.is_granted(self) -> Bool { @reasons.is_empty() }

pub data Return { at: Moment, by: Text, was_driven: Bool }
pub Return is Json

// A student's has the outing and the escort that were granted. A member of staff's has a purpose.
pub data Handover {
  vehicle: Name,
  at: Moment,
  outing: Outing? = none,
  escort: Text? = none,
  purpose: Remark? = none,
  returned: Return? = none,
}

// One instructor watches several trucks in a yard, so only a public route holds its escort.
pub fn Handover.held_escort(self) -> Text? {
  if @outing?.level == Level.escorted { @escort } else { none }
}
