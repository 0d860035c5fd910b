// Fails if a player who doesn't aim fills all three orders in more than ten of sixty cities.
//
//     stet build slow/aimless.stet -o tmp/aimless && tmp/aimless
import parallel
import ../site/src/test_players/aimless { fills_every_order }
import ../site/src/town/city { City }

fn main() -> u8 {
  seeds = List.filled_by(60, k => u32(k + 1))
  lucky = parallel.map(seeds, seed => fills_every_order(City(seed))).count(is_lucky => is_lucky)
  Console.print("Without aiming, all three orders were filled in {lucky} of {seeds.size} cities.")
  if lucky <= 10 { 0 } else { 1 }
}
