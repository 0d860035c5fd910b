// Has the apprentice play a whole night in each of many cities, and fails unless he wins them all.
//
//     stet build slow/sell_out.stet -o tmp/sell_out && tmp/sell_out
import parallel
import ../site/src/rules/apprentice { Apprentice }
import ../site/src/rules/grid { ticks_per_second }
import ../site/src/rules/night { Night }
import ../site/src/town/city { City }

const city_count = 500

fn seconds_to_win(seed: u32) -> Int? {
  city = City(seed)
  var night = Night(city), musa = Apprentice(city)
  while night.outcome() is none {
    musa.play(edit night)
    night.step()
  }

  if night.outcome() == :crossed { night.now / ticks_per_second } else { none }
}

fn main() -> u8 {
  seeds = List.filled_by(city_count, k => u32(k + 1))
  times = parallel.map(seeds, seed => seconds_to_win(seed))
  for k, time in times {
    if time is none { Console.print("City {seeds[k]} wasn't won.") }
  }

  wins = times.filter_map(time => time)
  Console.print("Won {wins.size} of {seeds.size}. The slowest took {wins.max() else 0} seconds.")
  if wins.size == seeds.size { 0 } else { 1 }
}
