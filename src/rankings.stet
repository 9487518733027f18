// Works out how hard each of the school's features is from their `harder_than` lists, and proves
// that the answers agree with hardness.stet.
import bitset { BitSet }
import ./catalog { Feature, Respect }
import ./difficulty { Combination, Difficulty, Level, RatedFeature }
import ./hardness { leads_to, shows }
import ./refusals

// The school's features, each with how hard it is. Skills are numbered afresh in each Ranking, so
// compare only difficulties that come from the same one, and never store them.
pub type Ranking {
  rated: Map<Text, RatedFeature> = Map(),

  // A feature's position here is the number of its skill.
  pub readonly features: ProofOnly<List<Feature>> = proof_only([]),
}
  claim @rated.size == @features.size
  claim every feature in @features { @rated.has(feature.name) }
  claim every name, rated in @rated {
    rated.name == name
      and rated.difficulty.level is :yard
      and any feature in @features { feature.name == name }
  }
  claim every name, rated in @rated {
    every skill: Int {
      rated.difficulty.skills.has(skill)
        == (0 <= skill < @features.size and leads_to(@features, name, @features[skill].name))
    }
  }
  claim every hard: Text {
    every easy: Text {
      if hard != easy and leads_to(@features, hard, easy) { @rated.has(hard) and @rated.has(easy) }
    }
  }
  claim hardness.is_transitive(@features)

pub fn Ranking.new(respects: [Respect]) -> Ranking {
  claim result.features == respects.flat_map(respect => respect.features)
  claim every name: Text {
    result.has(name) == any respect in respects {
      any feature in respect.features { feature.name == name }
    }
  }

  var ranking = Ranking {}
  for at, respect in respects {
    invariant ranking.features == respects[..at].flat_map(done => done.features)

    spec earlier = ranking.features
    for position, feature in respect.features {
      invariant ranking.features == earlier + respect.features[..position]

      ranking.add(feature)
    }
  }

  ranking
}

fn Ranking.add(edit self, feature: Feature) {
  claim @features == old @features + [feature]

  if @rated.has(feature.name) { panic("no two features have the same name") }

  var difficulty = Difficulty { level: :yard, skills: BitSet.of([@rated.size]) }
  for at, easier in feature.harder_than {
    invariant difficulty.level is :yard
    invariant every listed in feature.harder_than[..at] { @rated.has(listed) }
    invariant every skill: Int {
      difficulty.skills.has(skill)
        == (skill == @features.size or @has_skill(feature.harder_than[..at], skill))
    }

    difficulty.raise_to(@rating_of(easier).difficulty)
  }

  proof hardness.chains_after_adding(@features, feature)
  @rated[feature.name] = RatedFeature { name: feature.name, difficulty }
  @features = proof_only(@features + [feature])
}

spec fn Ranking.has_skill(self, names: [Text], skill: Int) -> Bool {
  0 <= skill < @features.size and shows(@features, names, @features[skill].name)
}

pub spec fn Ranking.has(self, name: Text) -> Bool { @rated.has(name) }

// The rules in feature_rules.stet keep the store from naming a feature that it doesn't have.
fn Ranking.rating_of(self, name: Str) -> read RatedFeature {
  @rated.get(name) else panic("a feature that is in use is never removed")
}

// Whether this is the difficulty of driving with these features at this level.
pub spec fn Ranking.measures(self, difficulty: Difficulty, level: Level, names: [Text]) -> Bool {
  difficulty.level == level
    and every name in names { @rated.has(name) }
    and every skill: Int { difficulty.skills.has(skill) == @has_skill(names, skill) }
}

// Whether this is the combination of this level and then these features.
pub spec fn Ranking.describes(self, combination: Combination, level: Level, names: [Text]) -> Bool {
  Combination { features, difficulty } = combination
  @measures(difficulty, level, names)
    and features.size == names.size + 1
    and features[0].name == level.name
    and @measures(features[0].difficulty, level, [])
    and every i, name in names { identical(@rated.get(name), some(features[i + 1])) }
}

pub fn Ranking.combination(self, level: Level, names: [Text]) -> Combination {
  claim @describes(result, level, names)

  var combination = Combination(level)
  for at, name in names {
    invariant @describes(combination, level, names[..at])

    combination.add(@rating_of(name))
  }

  combination
}

// Whether `hard` is `easy` or a harder version of it. A name that isn't here is harder than
// nothing.
pub fn Ranking.is_as_hard(self, hard: Text, easy: Text) -> Bool {
  claim result == leads_to(@features, hard, easy)

  above = @rated.get(hard) else return hard == easy
  below = @rated.get(easy) else return false
  above.difficulty.covers(below.difficulty)
}

// One drive covers another just when its level is as high, and each of the other's features is one
// of its own, or is reached from one by the `harder_than` lists.
pub proof fn Ranking.covering_follows_the_lists(
  self,
  hard: Difficulty,
  hard_names: [Text],
  easy: Difficulty,
  easy_names: [Text],
) {
  require @measures(hard, hard.level, hard_names), @measures(easy, easy.level, easy_names)

  claim hard.covers(easy)
    == (hardness.is_as_high(hard.level, easy.level)
      and every name in easy_names { shows(@features, hard_names, name) })

  // Each feature has a skill of its own, which whatever covers it has to have too.
  prove every name in easy_names {
    any skill in 0..@features.size { @features[skill].name == name and easy.skills.has(skill) }
  }
}

// What a refusal says was lacking is the level, if that was too low, and then just those features
// that the `harder_than` lists don't reach from what was shown.
pub proof fn Ranking.lacking_follows_the_lists(
  self,
  wanted: Combination,
  wanted_names: [Text],
  shown: Difficulty,
  shown_names: [Text],
) {
  spec level = wanted.difficulty.level
  spec unshown = wanted_names.filter(name => not shows(@features, shown_names, name))

  require @describes(wanted, level, wanted_names), @measures(shown, shown.level, shown_names)

  claim refusals.all_of(wanted) == [level.name] + wanted_names
  claim refusals.lacking(wanted, shown)
    == if hardness.is_as_high(shown.level, level) { unshown } else { [level.name] + unshown }

  rest = wanted.features[1..]
  prove every i, name in wanted_names {
    rest[i].name == name and shown.covers(rest[i].difficulty) == shows(@features, shown_names, name)
  } by {
    @covering_follows_the_lists(shown, shown_names, rest[i].difficulty, [name])
  }

  prove rest.map(feature => feature.name) == wanted_names
  prove rest.filter(feature => not shown.covers(feature.difficulty)).map(feature => feature.name)
    == unshown
  prove shown.covers(wanted.features[0].difficulty) == hardness.is_as_high(shown.level, level)
}
