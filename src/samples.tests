// A small school for the tests of the rules.
import ./catalog { Feature, Respect }
import ./difficulty { Combination, Level }
import ./history { Check, History }
import ./rankings { Ranking }

fn ranking() -> Ranking {
  gearbox = Respect {
    describes: :vehicle,
    features: [
      Feature { name: "automatic" },
      Feature { name: "manual", harder_than: ["automatic"] },
    ],
  }

  trailer = Respect {
    describes: :vehicle,
    features: [
      Feature { name: "short" },
      Feature { name: "long", harder_than: ["short"] },
      Feature { name: "tanker", harder_than: ["short"] },
    ],
  }

  Ranking([gearbox, trailer])
}

// Reads a level and then features, as in "road manual long".
pub fn combination(description: Str) -> Combination {
  words = description.words().map(word => "{word}")
  level = Level.from_name(words[0]) else panic("a description begins with a level")
  ranking().combination(level, words[1..])
}

pub fn on_day(day: Int) -> Moment { Moment.epoch() + 24h * day }

// It was recorded on day 10.
pub fn taken(description: Str, day: Int) -> Check {
  Check {
    id: "day {day}",
    at: on_day(day),
    recorded_at: on_day(10),
    combination: combination(description),
  }
}

pub fn history_of(passes: [Check], failures: [Check] = []) -> History {
  History { passes, failures, drives: [], max_gap: 24h * 90, now: on_day(10) }
}
