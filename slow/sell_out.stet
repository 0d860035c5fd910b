// Has the apprentice play two whole nights in each of many cities, and fails unless they all end
// well. He's left alone for the first, and a player meddles in the second.
//
//     stet build slow/sell_out.stet -o tmp/sell_out && tmp/sell_out
import parallel
import ../site/src/rules/apprentice { Apprentice }
import ../site/src/rules/grid { ticks_per_second }
import ../site/src/rules/night { Night, Outcome }
import ../site/src/test_players/meddling { Meddling }
import ../site/src/town/city { City }

const city_count = 500
const meddlers: List<Meddling> = [:hold, :drag, :hold_and_drag]

// `longest_wait` is the most ticks at a stretch that a cloud waited while nobody was dragging.
data Ending {
  seed: u32,
  player: Meddling,
  outcome: Outcome?,
  has_filled_all: Bool,
  has_funneled: Bool,
  seconds: Int,
  longest_wait: Int,
}

// The meddling starts at some time in the first three minutes.
fn play(seed: u32, player: Meddling) -> Ending {
  city = City(seed)
  var night = Night(city), musa = Apprentice(city), waited = 0, longest_wait = 0
  var has_funneled = false
  while night.outcome() is none {
    musa.play(edit night)
    player.play(edit night, Int(seed) % 179 * ticks_per_second)
    night.step()
    if musa.funneling_to() is not none { has_funneled = true }
    waited = if night.is_smothered() and not night.lantern.is_held { waited + 1 } else { 0 }
    longest_wait = max(longest_wait, waited)
  }

  Ending {
    seed,
    player,
    outcome: night.outcome(),
    has_filled_all: night.books.orders.all(order => night.state_of(order) == :filled),
    has_funneled,
    seconds: night.now / ticks_per_second,
    longest_wait,
  }
}

// A player who drags the line about while it's being served spends up to a quarter of the meat on
// going nowhere, and what's left may not carry the cart to the beach. It still has to sell out.
fn Ending.is_good(self) -> Bool {
  (@outcome == :crossed or (@player == :drag and @outcome == :sold_out_short))
    and @longest_wait <= 3 * ticks_per_second
}

// The players take the cities in turn.
fn goes_well(title: Str, players: [Meddling], least_filled: Int) -> Bool {
  seeds = List.filled_by(city_count, k => u32(k + 1))
  endings = parallel.map(seeds, seed => play(seed, players[Int(seed) % players.size]))
  for ending in endings {
    if not ending.is_good() {
      Console.print("City {ending.seed} was lost, or kept a cloud waiting.")
    }
  }

  wins = endings.count(ending => ending.outcome == :crossed)
  short = endings.count(ending => ending.outcome == :sold_out_short)
  slowest = endings.map(ending => ending.seconds).max() else 0
  Console.print("{title}, he won {wins} of {seeds.size}, and sold out too soon in {short}.")
  longest_wait = grid.seconds(endings.map(ending => ending.longest_wait).max() else 0)
  filled = endings.count(ending => ending.outcome == :crossed and ending.has_filled_all)
  Console.print("He won with all three orders filled in {filled}.")
  Console.print("He showed a funnel in {endings.count(ending => ending.has_funneled)}.")
  Console.print("The slowest took {slowest} seconds.")
  Console.print("The longest that a cloud waited was {longest_wait.to_fixed(1)} seconds.")
  filled >= least_filled and endings.all(ending => ending.is_good())
}

fn main() -> u8 {
  alone = goes_well("Left alone", [:hands_off], 400)
  meddled_with = goes_well("Meddled with", meddlers, 0)
  if alone and meddled_with { 0 } else { 1 }
}
