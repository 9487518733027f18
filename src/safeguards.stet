// Refuses the edits to the school that would quietly change who is cleared. A manager can still
// make any of them, by saying that it's intended.
import error
import ./catalog { Ranking, Respect }
import ./hardness

// Fails with 409 if the replacement keeps two features, but not that one is harder than the other.
pub fn check_ranking(current: Respect, replacement: Respect) {
  claim succeeds == hardness.keeps_ranking(current.features, replacement.features)

  (before, after) = (Ranking([current]), Ranking([replacement]))
  prove before.variants == current.features and after.variants == replacement.features
  for hard in replacement.features {
    for easy in replacement.features {
      if before.is_as_hard(hard.name, easy.name) and not after.is_as_hard(hard.name, easy.name) {
        fail error.with_sentence(
          error.new(409, code: "ranking_lost"),
          `"{hard}" would stop being harder than "{easy}"`,
          [("hard", hard.name), ("easy", easy.name)],
        )
      }
    }
  }
}
