// What it means for one piece of driving to be at least as hard as another.
import bitset { BitSet }
import json { Json }

// In the yard, on a public road with an escort, or on a public road alone.
pub table Level | rank: Int {
  yard          | 0
  escorted      | 1
  road          | 2
}

pub Level is Json

// `skills` has a number for each feature that is involved, and for every easier version of one.
pub data Difficulty { level: Level, skills: BitSet }

// Whether this is at least as hard as `other` in every respect.
pub fn Difficulty.covers(self, other: Difficulty) -> Bool {
  claim result
    == (other.level.rank <= @level.rank and every skill: Int {
      if other.skills.has(skill) { @skills.has(skill) }
    })

  other.level.rank <= @level.rank and @skills.has_all(other.skills)
}

pub proof fn covering_is_transitive() {
  claim every hard: Difficulty {
    every middle: Difficulty {
      every easy: Difficulty {
        if hard.covers(middle) and middle.covers(easy) { hard.covers(easy) }
      }
    }
  }
}

// Makes this just hard enough to cover `other` too.
pub fn Difficulty.raise_to(edit self, other: Difficulty) {
  claim every test: Difficulty {
    test.covers(self) == (test.covers(old self) and test.covers(other))
  }

  claim every skill: Int {
    @skills.has(skill) == ((old @skills).has(skill) or other.skills.has(skill))
  }

  if other.level.rank > @level.rank { @level = other.level }
  @skills.add_all(other.skills)
}

// Makes this easy enough for `other` to cover.
pub fn Difficulty.lower_to(edit self, other: Difficulty) {
  claim (old self).covers(self) and other.covers(self)

  if other.level.rank < @level.rank { @level = other.level }
  @skills.retain_all(other.skills)
}

// The name of a feature or of a level, with how hard it is by itself.
pub data RatedFeature { name: Text, difficulty: Difficulty }

// The features of one drive. Its level counts as one, so that a refusal can name that too.
pub type Combination {
  pub readonly features: List<RatedFeature>,
  pub readonly difficulty: Difficulty,
}
  claim not @features.is_empty()
  claim every test: Difficulty {
    test.covers(@difficulty) == every feature in @features { test.covers(feature.difficulty) }
  }

pub fn Combination.new(level: Level) -> Combination {
  difficulty = Difficulty { level, skills: BitSet.new() }
  Combination { features: [RatedFeature { name: level.name, difficulty }], difficulty }
}

pub fn Combination.add(edit self, take feature: RatedFeature) {
  @difficulty.raise_to(feature.difficulty)
  @features.push(feature)
}

pub fn Combination.names(self) -> List<Text> { @features.map(feature => feature.name) }

// The names of the features in which `other` is too easy.
pub fn Combination.beyond(self, other: Difficulty) -> List<Text> {
  claim result.is_empty() == other.covers(@difficulty)

  @features.filter(feature => not other.covers(feature.difficulty)).map(feature => feature.name)
}
