import graph

type Number = Int where 0 <= it < 6

fn names_of(numbers: [Number]) -> List<Text> { numbers.map(number => "f{number}") }

fn directly_easier(links: [(Number, Number)], number: Number) -> List<Number> {
  links.filter(link => link.0 == number and link.1 < number).map(link => link.1)
}

test "one combination covers another when each feature has a chain of harder versions" (
  links: [(Number, Number)],
  passed: [Number],
  wanted: [Number],
) {
  var features = List<Feature>()
  for number in 0..6 {
    var feature = Feature { name: "f{number}" }
    for easier in names_of(directly_easier(links, number)) { feature.harder_than.push(easier) }
    features.push(feature)
  }

  ranking = Ranking([Respect { describes: :vehicle, features }])
  shown = graph.reachable(passed, number => directly_easier(links, number))
  unshown = names_of(wanted.filter(number => not shown.has(number)))

  pass = ranking.combination(:road, names_of(passed)).difficulty
  drive = ranking.combination(:road, names_of(wanted))
  expect pass.covers(drive.difficulty) == unshown.is_empty()
  expect drive.beyond(pass) == unshown
}

test "road is harder than escorted, which is harder than yard" {
  escorted = Combination(:escorted).difficulty
  expect Combination(:yard).beyond(escorted).is_empty()
  expect Combination(:escorted).beyond(escorted).is_empty()
  expect Combination(:road).beyond(escorted) == ["road"]
  expect Combination(:escorted).beyond(Combination(:yard).difficulty) == ["escorted"]
}
