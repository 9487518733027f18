// What "at least as hard" means in the school's own words, which are the names of its features and
// their `harder_than` lists. The spec functions never run. `catalog.Ranking` is proved to agree
// with them.
import ./catalog { Variant }
import ./difficulty { Level }

// Whether `hard` is `easy`, or a chain of `harder_than` lists leads down from it to `easy`. A
// feature only lists earlier ones, so the rest of a chain is among those.
pub spec fn leads_to(variants: [Variant], hard: Text, easy: Text) -> Bool {
  claim if hard == easy { result }

  last = variants.last() else return hard == easy
  earlier = variants[..variants.size - 1]
  leads_to(earlier, hard, easy)
    or (hard == last.name and any listed in last.harder_than { leads_to(earlier, listed, easy) })
}

// Whether one of these features is `wanted`, or a harder version of it.
pub spec fn shows(variants: [Variant], features: [Text], wanted: Text) -> Bool {
  any feature in features { leads_to(variants, feature, wanted) }
}

// Of the features that are in both lists, whichever was harder than another still is.
pub spec fn keeps_ranking(before: [Variant], after: [Variant]) -> Bool {
  every hard in after {
    every easy in after {
      if leads_to(before, hard.name, easy.name) { leads_to(after, hard.name, easy.name) }
    }
  }
}

pub spec fn is_as_high(level: Level, other: Level) -> Bool {
  level == other or level is :road or other is :yard
}

pub spec fn is_transitive(variants: [Variant]) -> Bool {
  every hard: Text {
    every middle: Text {
      every easy: Text {
        if leads_to(variants, hard, middle) and leads_to(variants, middle, easy) {
          leads_to(variants, hard, easy)
        }
      }
    }
  }
}

pub proof fn chains_after_adding(variants: [Variant], added: Variant) {
  claim every hard: Text {
    every easy: Text {
      leads_to(variants + [added], hard, easy)
        == (leads_to(variants, hard, easy)
          or (hard == added.name and shows(variants, added.harder_than, easy)))
    }
  }
}
