// How a school describes what it teaches.
import bitset { BitSet }
import json { Json }
import ./difficulty { Combination, Difficulty, Feature, Level }

pub type Name = Text where is_name(it), "must be 1 to 40 lower-case letters, digits or hyphens"

fn is_name(text: Str) -> Bool {
  1 <= text.size <= 40 and text.bytes.all(byte => byte is 'a'..='z' | '0'..='9' | '-')
}

pub type Subject = vehicle | route | conditions

// A refusal names a level among the features, so the two can't share a name.
pub type FeatureName = Name where Level.from_name(it) is none, "can't be yard, escorted or road"

pub data Variant { name: FeatureName, harder_than: List<Name> = [] }

pub type Variants = List<Variant>
  where is_easiest_first(it),
    "must be 1 to 32 different features, each harder only than earlier ones"

// A feature can only be harder than one that's listed before it, which rules out a cycle.
fn is_easiest_first(variants: [Variant]) -> Bool {
  if not (1 <= variants.size <= 32) { return false }

  var earlier = Set<Text>()
  for variant in variants {
    if earlier.has(variant.name) { return false }
    if not variant.harder_than.all(name => earlier.has(name)) { return false }
    earlier.add(variant.name)
  }

  true
}

// One way in which driving can be easier or harder, such as the gearbox, with the features that are
// its alternatives. Two of them needn't be comparable, as a tanker and a long trailer aren't.
pub data Respect { describes: Subject, features: Variants }
pub Respect is Json

pub data Vehicle { features: List<Name> }
pub Vehicle is Json

pub type Ground = yard | public

pub fn Ground.levels(self) -> List<Level> {
  match self {
    :yard => [:yard]
    :public => [:escorted, :road]
  }
}

pub data Route { ground: Ground, features: List<Name> }
pub Route is Json

pub type GapDays = Int where 1 <= it <= 36_500

pub data Policy { max_gap_days: GapDays }
pub Policy is Json

// The school's features, each with how hard it is. Skills are numbered afresh in each Ranking, so
// compare only difficulties that come from the same one, and never store them.
pub type Ranking { features: Map<Text, Feature> }

pub fn Ranking.new(respects: [Respect]) -> Ranking {
  var ranking = Ranking { features: Map() }
  for respect in respects {
    for variant in respect.features {
      var difficulty = Difficulty { level: :yard, skills: BitSet.of([ranking.features.size]) }
      for easier in variant.harder_than { difficulty.raise_to(ranking.feature(easier).difficulty) }
      ranking.features[variant.name] = Feature { name: variant.name, difficulty }
    }
  }

  ranking
}

fn Ranking.feature(self, name: Str) -> read Feature {
  @features.get(name) else panic("a feature that is in use is never removed")
}

pub fn Ranking.combination(self, level: Level, names: [Text]) -> Combination {
  var combination = Combination(level)
  for name in names { combination.add(@feature(name)) }
  combination
}
