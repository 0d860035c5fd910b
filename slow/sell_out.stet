// Has the apprentice play two whole nights in each of many cities, and fails unless he wins them
// all. He's left alone for the first, and a player meddles in the second.
//
//     stet build slow/sell_out.stet -o tmp/sell_out && tmp/sell_out
import parallel
import ../site/src/rules/apprentice { Apprentice }
import ../site/src/rules/grid { ticks_per_second }
import ../site/src/rules/meddling { Meddling }
import ../site/src/rules/night { Night }
import ../site/src/town/city { City }

const city_count = 500
const meddlers: List<Meddling> = [:hold, :drag, :hold_and_drag]

// The meddling starts at some time in the first three minutes.
fn seconds_to_win(seed: u32, player: Meddling) -> Int? {
  city = City(seed)
  var night = Night(city), musa = Apprentice(city)
  while night.outcome() is none {
    musa.play(edit night)
    player.play(edit night, Int(seed) % 179 * ticks_per_second)
    night.step()
  }

  if night.outcome() == :crossed { night.now / ticks_per_second } else { none }
}

// The players take the cities in turn.
fn wins_everywhere(title: Str, players: [Meddling]) -> Bool {
  seeds = List.filled_by(city_count, k => u32(k + 1))
  times = parallel.map(seeds, seed => seconds_to_win(seed, players[Int(seed) % players.size]))
  for k, time in times {
    if time is none { Console.print("City {seeds[k]} wasn't won.") }
  }

  wins = times.filter_map(time => time)
  slowest = wins.max() else 0
  Console.print("{title}, he won {wins.size} of {seeds.size}. The slowest took {slowest} seconds.")
  wins.size == seeds.size
}

fn main() -> u8 {
  wins_alone = wins_everywhere("Left alone", [:hands_off])
  wins_anyway = wins_everywhere("Meddled with", meddlers)
  if wins_alone and wins_anyway { 0 } else { 1 }
}
