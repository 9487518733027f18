// How a school describes what it teaches.
import bitset { BitSet }
import json { Json }
import ./difficulty { Combination, Difficulty, Feature, Level }
import ./hardness { leads_to, shows }
import ./refusals

pub type Name = Text where is_name(it), "must be 1 to 40 lower-case letters, digits or hyphens"

fn is_name(text: Str) -> Bool {
  1 <= text.size <= 40 and text.bytes.all(byte => byte is 'a'..='z' | '0'..='9' | '-')
}

pub type Subject = vehicle | route | conditions

// A refusal names a level among the features, so the two can't share a name.
pub type FeatureName = Name where Level.from_name(it) is none, "can't be yard, escorted or road"

pub data Variant { name: FeatureName, harder_than: List<Name> = [] }

pub type Variants = List<Variant>
  where is_easiest_first(it),
    "must be 1 to 32 different features, each harder only than earlier ones"

// A feature can only be harder than one that's listed before it, which rules out a cycle.
fn is_easiest_first(variants: [Variant]) -> Bool {
  if not (1 <= variants.size <= 32) { return false }

  var earlier = Set<Text>()
  for variant in variants {
    if earlier.has(variant.name) { return false }
    if not variant.harder_than.all(name => earlier.has(name)) { return false }
    earlier.add(variant.name)
  }

  true
}

// One way in which driving can be easier or harder, such as the gearbox, with the features that are
// its alternatives. Two of them needn't be comparable, as a tanker and a long trailer aren't.
pub data Respect {
  describes: Subject,
  features: Variants,

  // Whether each vehicle or route that it describes needs one of its features. Conditions always
  // do.
  is_required: Bool = false,
}

pub Respect is Json

pub data Vehicle { features: List<Name> }
pub Vehicle is Json

// The level at which each ground is driven, with an escort and without one.
pub table Ground | with_escort: Level | alone: Level {
  yard           | :yard              | :yard
  public         | :escorted          | :road
}

pub fn Ground.level(self, has_escort: Bool) -> Level {
  if has_escort { @with_escort } else { @alone }
}

// Lowest first.
pub fn Ground.levels(self) -> List<Level> {
  if @with_escort == @alone { [@alone] } else { [@with_escort, @alone] }
}

pub data Route { ground: Ground, features: List<Name> }
pub Route is Json

// A vehicle or a route, for the code that treats the two alike.
pub type Description = vehicle(Vehicle) | route(Route)

pub fn Description.subject(self) -> Subject {
  match self {
    :vehicle(_) => :vehicle
    :route(_) => :route
  }
}

pub fn Description.features(self) -> [Name] {
  match self {
    :vehicle(vehicle) => vehicle.features
    :route(route) => route.features
  }
}

pub fn Description.highest_level(self) -> Level {
  match self {
    :vehicle(_) => Ground.public.alone  // Any vehicle can be taken on a public route.
    :route(route) => route.ground.alone
  }
}

pub type GapDays = Int where 1 <= it <= 36_500

pub data Policy { max_gap_days: GapDays }
pub Policy is Json

// The school's features, each with how hard it is. Skills are numbered afresh in each Ranking, so
// compare only difficulties that come from the same one, and never store them.
pub type Ranking {
  features: Map<Text, Feature> = Map(),

  // A feature's position here is the number of its skill.
  pub readonly variants: ProofOnly<List<Variant>> = proof_only([]),
}
  claim @features.size == @variants.size
  claim every variant in @variants { @features.has(variant.name) }
  claim every name, feature in @features {
    feature.name == name
      and feature.difficulty.level is :yard
      and any variant in @variants { variant.name == name }
  }
  claim every name, feature in @features {
    every skill: Int {
      feature.difficulty.skills.has(skill)
        == (0 <= skill < @variants.size and leads_to(@variants, name, @variants[skill].name))
    }
  }
  claim every hard: Text {
    every easy: Text {
      if hard != easy and leads_to(@variants, hard, easy) {
        @features.has(hard) and @features.has(easy)
      }
    }
  }
  claim hardness.is_transitive(@variants)

pub fn Ranking.new(respects: [Respect]) -> Ranking {
  claim result.variants == respects.flat_map(respect => respect.features)
  claim every name: Text {
    result.has(name) == any respect in respects {
      any variant in respect.features { variant.name == name }
    }
  }

  var ranking = Ranking {}
  for at, respect in respects {
    invariant ranking.variants == respects[..at].flat_map(done => done.features)

    spec earlier = ranking.variants
    for position, variant in respect.features {
      invariant ranking.variants == earlier + respect.features[..position]

      ranking.add(variant)
    }
  }

  ranking
}

fn Ranking.add(edit self, variant: Variant) {
  claim @variants == old @variants + [variant]

  if @features.has(variant.name) { panic("no two features have the same name") }

  var difficulty = Difficulty { level: :yard, skills: BitSet.of([@features.size]) }
  for at, easier in variant.harder_than {
    invariant difficulty.level is :yard
    invariant every listed in variant.harder_than[..at] { @features.has(listed) }
    invariant every skill: Int {
      difficulty.skills.has(skill)
        == (skill == @variants.size or @has_skill(variant.harder_than[..at], skill))
    }

    difficulty.raise_to(@feature(easier).difficulty)
  }

  proof hardness.chains_after_adding(@variants, variant)
  @features[variant.name] = Feature { name: variant.name, difficulty }
  @variants = proof_only(@variants + [variant])
}

spec fn Ranking.has_skill(self, names: [Text], skill: Int) -> Bool {
  0 <= skill < @variants.size and shows(@variants, names, @variants[skill].name)
}

pub spec fn Ranking.has(self, name: Text) -> Bool { @features.has(name) }

// The rules in feature_rules.stet keep the store from naming a feature that it doesn't have.
fn Ranking.feature(self, name: Str) -> read Feature {
  @features.get(name) else panic("a feature that is in use is never removed")
}

// Whether this is the difficulty of driving with these features at this level.
pub spec fn Ranking.measures(self, difficulty: Difficulty, level: Level, names: [Text]) -> Bool {
  difficulty.level == level
    and every name in names { @features.has(name) }
    and every skill: Int { difficulty.skills.has(skill) == @has_skill(names, skill) }
}

// Whether this is the combination of this level and then these features.
pub spec fn Ranking.describes(self, combination: Combination, level: Level, names: [Text]) -> Bool {
  Combination { features, difficulty } = combination
  @measures(difficulty, level, names)
    and features.size == names.size + 1
    and features[0].name == level.name
    and @measures(features[0].difficulty, level, [])
    and every i, name in names { identical(@features.get(name), some(features[i + 1])) }
}

pub fn Ranking.combination(self, level: Level, names: [Text]) -> Combination {
  claim @describes(result, level, names)

  var combination = Combination(level)
  for at, name in names {
    invariant @describes(combination, level, names[..at])

    combination.add(@feature(name))
  }

  combination
}

// Whether `hard` is `easy` or a harder version of it. A name that isn't here is harder than
// nothing.
pub fn Ranking.is_as_hard(self, hard: Text, easy: Text) -> Bool {
  claim result == leads_to(@variants, hard, easy)

  above = @features.get(hard) else return hard == easy
  below = @features.get(easy) else return false
  above.difficulty.covers(below.difficulty)
}

// One drive covers another just when its level is as high, and each of the other's features is one
// of its own, or is reached from one by the `harder_than` lists.
pub proof fn Ranking.covering_follows_the_lists(
  self,
  hard: Difficulty,
  hard_names: [Text],
  easy: Difficulty,
  easy_names: [Text],
) {
  require @measures(hard, hard.level, hard_names), @measures(easy, easy.level, easy_names)

  claim hard.covers(easy)
    == (hardness.is_as_high(hard.level, easy.level)
      and every name in easy_names { shows(@variants, hard_names, name) })

  // Each feature has a skill of its own, which whatever covers it has to have too.
  prove every name in easy_names {
    any skill in 0..@variants.size { @variants[skill].name == name and easy.skills.has(skill) }
  }
}

// What a refusal says was lacking is the level, if that was too low, and then just those features
// that the `harder_than` lists don't reach from what was shown.
pub proof fn Ranking.lacking_follows_the_lists(
  self,
  wanted: Combination,
  wanted_names: [Text],
  shown: Difficulty,
  shown_names: [Text],
) {
  spec level = wanted.difficulty.level
  spec unshown = wanted_names.filter(name => not shows(@variants, shown_names, name))

  require @describes(wanted, level, wanted_names), @measures(shown, shown.level, shown_names)

  claim refusals.all_of(wanted) == [level.name] + wanted_names
  claim refusals.lacking(wanted, shown)
    == if hardness.is_as_high(shown.level, level) { unshown } else { [level.name] + unshown }

  rest = wanted.features[1..]
  prove every i, name in wanted_names {
    rest[i].name == name and shown.covers(rest[i].difficulty) == shows(@variants, shown_names, name)
  } by {
    @covering_follows_the_lists(shown, shown_names, rest[i].difficulty, [name])
  }

  prove rest.map(feature => feature.name) == wanted_names
  prove rest.filter(feature => not shown.covers(feature.difficulty)).map(feature => feature.name)
    == unshown
  prove shown.covers(wanted.features[0].difficulty) == hardness.is_as_high(shown.level, level)
}
