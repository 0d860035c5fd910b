// The most that the player has taken in each city.
import json { Json }
import ./rules/night { Outcome }

pub data Bests { by_city: Map<u32, Int> = Map() }
Bests is Json

// How the player stands in one city. `is_new` is whether tonight set the best, and `is_unsaved` is
// whether a reload would lose it.
pub data Standing { best: Int? = none, is_new: Bool = false, is_unsaved: Bool = false }

// `had_help` is whether the apprentice made any move.
pub fn is_own_win(outcome: Outcome, had_help: Bool) -> Bool { outcome == :crossed and not had_help }

// Returns whether this night is a new best.
pub fn Bests.record(edit self, city: u32, takings: Int, outcome: Outcome, had_help: Bool) -> Bool {
  spec is_more = if (old @by_city).get(city) is some(best) { takings > best }
  claim result == (outcome == :crossed and not had_help and is_more)
  claim if result { @by_city.get(city) == takings } else { identical(self, old self) }

  // No best is ever lost or lowered, and no other city gets one.
  claim every other, best in old @by_city { @by_city.get(other) is some(now) and now >= best }
  claim every other: u32 {
    other == city or @by_city.get(other) == (old @by_city).get(other)
  }

  is_own_win(outcome, had_help) and @raise(city, takings)
}

// Returns whether these takings beat the city's best, and so have replaced it.
fn Bests.raise(edit self, city: u32, takings: Int) -> Bool {
  if @by_city.get(city) is some(best) and takings <= best { return false }
  @by_city[city] = takings
  true
}

// It has the better of the two in each city.
pub fn Bests.merged_with(self, others: Bests) -> Bests {
  var merged = self
  for city, takings in others.by_city { _ = merged.raise(city, takings) }
  merged
}
