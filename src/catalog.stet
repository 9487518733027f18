// The types in which a school describes its respects, vehicles, routes and policy.
import json { Json }
import ./difficulty { Level }

pub type Name = Text where is_name(it), "must be 1 to 40 lower-case letters, digits or hyphens"

fn is_name(text: Str) -> Bool {
  1 <= text.size <= 40 and text.bytes.all(byte => byte is 'a'..='z' | '0'..='9' | '-')
}

pub type Subject = vehicle | route | conditions

// A refusal names a level among the features, so the two can't share a name.
pub type FeatureName = Name where Level.from_name(it) is none, "can't be yard, escorted or road"

// One alternative in a respect, such as a manual gearbox.
pub data Feature { name: FeatureName, harder_than: List<Name> = [] }

pub type Features = List<Feature>
  where is_easiest_first(it),
    "must be 1 to 32 different features, each harder only than earlier ones"

// A feature can only be harder than one that's listed before it, which rules out a cycle.
fn is_easiest_first(features: [Feature]) -> Bool {
  if not (1 <= features.size <= 32) { return false }

  var earlier = Set<Text>()
  for feature in features {
    if earlier.has(feature.name) { return false }
    if not feature.harder_than.all(name => earlier.has(name)) { return false }
    earlier.add(feature.name)
  }

  true
}

// One way in which driving can be easier or harder, such as the gearbox, with the features that are
// its alternatives. Two of them needn't be comparable, as a tanker and a long trailer aren't.
pub data Respect {
  describes: Subject,
  features: Features,

  // Whether each vehicle or route that it describes needs one of its features. Conditions always
  // do.
  is_required: Bool = false,
}

pub Respect is Json

pub data Vehicle { features: List<Name> }
pub Vehicle is Json

// The level at which each ground is driven, with an escort and without one.
pub table Ground | with_escort: Level | alone: Level {
  yard           | :yard              | :yard
  public         | :escorted          | :road
}

pub fn Ground.level(self, has_escort: Bool) -> Level {
  if has_escort { @with_escort } else { @alone }
}

// Lowest first.
pub fn Ground.levels(self) -> List<Level> {
  if @with_escort == @alone { [@alone] } else { [@with_escort, @alone] }
}

pub data Route { ground: Ground, features: List<Name> }
pub Route is Json

// A vehicle or a route, for the code that treats the two alike.
pub type Description = vehicle(Vehicle) | route(Route)

pub fn Description.subject(self) -> Subject {
  match self {
    :vehicle(_) => :vehicle
    :route(_) => :route
  }
}

pub fn Description.features(self) -> [Name] {
  match self {
    :vehicle(vehicle) => vehicle.features
    :route(route) => route.features
  }
}

pub fn Description.highest_level(self) -> Level {
  match self {
    :vehicle(_) => Ground.public.alone  // Any vehicle can be taken on a public route.
    :route(route) => route.ground.alone
  }
}

pub type GapDays = Int where 1 <= it <= 36_500

pub data Policy { max_gap_days: GapDays }
pub Policy is Json
