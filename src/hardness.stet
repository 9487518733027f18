// What "at least as hard" means in the school's own words, which are the names of its features and
// their `harder_than` lists. The spec functions never run. `Ranking` is proved to agree
// with them.
import ./catalog { Feature }
import ./difficulty { Level }

// Whether `hard` is `easy`, or a chain of `harder_than` lists leads down from it to `easy`. A
// feature only lists earlier ones, so the rest of a chain is among those.
pub spec fn leads_to(features: [Feature], hard: Text, easy: Text) -> Bool {
  claim if hard == easy { result }

  last = features.last() else return hard == easy
  earlier = features[..features.size - 1]
  leads_to(earlier, hard, easy)
    or (hard == last.name and any listed in last.harder_than { leads_to(earlier, listed, easy) })
}

// Whether one of the named features is `wanted`, or a harder version of it.
pub spec fn shows(features: [Feature], names: [Text], wanted: Text) -> Bool {
  any name in names { leads_to(features, name, wanted) }
}

// Of the features that are in both lists, whichever was harder than another still is.
pub spec fn keeps_ranking(before: [Feature], after: [Feature]) -> Bool {
  every hard in after {
    every easy in after {
      if leads_to(before, hard.name, easy.name) { leads_to(after, hard.name, easy.name) }
    }
  }
}

pub spec fn is_as_high(level: Level, other: Level) -> Bool {
  level == other or level is :road or other is :yard
}

pub spec fn is_transitive(features: [Feature]) -> Bool {
  every hard: Text {
    every middle: Text {
      every easy: Text {
        if leads_to(features, hard, middle) and leads_to(features, middle, easy) {
          leads_to(features, hard, easy)
        }
      }
    }
  }
}

pub proof fn chains_after_adding(features: [Feature], added: Feature) {
  claim every hard: Text {
    every easy: Text {
      leads_to(features + [added], hard, easy)
        == (leads_to(features, hard, easy)
          or (hard == added.name and shows(features, added.harder_than, easy)))
    }
  }
}
