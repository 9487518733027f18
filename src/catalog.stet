// How a school describes what it teaches.
import json { Json }

pub type Name = Text where is_name(it), "must be 1 to 40 lower-case letters, digits or hyphens"

fn is_name(text: Str) -> Bool {
  1 <= text.size <= 40 and text.bytes.all(byte => byte is 'a'..='z' | '0'..='9' | '-')
}

pub type Subject = vehicle | route | conditions

pub data Variant { name: Name, harder_than: List<Name> = [] }

pub type Variants = List<Variant>
  where is_easiest_first(it),
    "must be 1 to 32 different features, each harder only than earlier ones"

// A feature can only be harder than one that's listed before it, which rules out a cycle.
fn is_easiest_first(variants: [Variant]) -> Bool {
  if not (1 <= variants.size <= 32) { return false }

  var earlier = Set<Text>()
  for variant in variants {
    if earlier.has(variant.name) { return false }
    if not variant.harder_than.all(name => earlier.has(name)) { return false }
    earlier.add(variant.name)
  }

  true
}

// One way in which driving can be easier or harder, such as the gearbox, with the features that are
// its alternatives. Two of them needn't be comparable, as a tanker and a long trailer aren't.
pub data Respect { describes: Subject, features: Variants }
pub Respect is Json
