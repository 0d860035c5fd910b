// Three rows of skewers. Turning a row releases a cloud, and it then needs time to sizzle again.
import ./grid { ticks_per_second }

pub const row_count = 3
const reheat_ticks = 9 * ticks_per_second
const wisps_per_cloud = 300
const wisps_per_tick = 3

// `turned_at` has the tick when each row was last turned. `pent_up` wisps have yet to rise.
pub type Grill { pub readonly turned_at: [Int; row_count], pub readonly pent_up: Size }

pub fn Grill.new() -> Grill { Grill { turned_at: [-reheat_ticks; row_count], pent_up: 0 } }

// It rises from 0 to 1, when the row can be turned.
pub fn Grill.heat(self, row: Int, now: Int) -> F32 {
  F32(min(now - @turned_at[row], reheat_ticks)) / reheat_ticks
}

pub fn Grill.rows_ready(self, now: Int) -> Int {
  @turned_at.count(tick => now - tick >= reheat_ticks)
}

// Returns false if no row is ready.
pub fn Grill.turn(edit self, now: Int) -> Bool {
  row = @turned_at.find_where(tick => now - tick >= reheat_ticks) else return false
  @turned_at[row] = now
  @pent_up += wisps_per_cloud
  true
}

// How many wisps rise in this tick.
pub fn Grill.exhale(edit self) -> Int {
  count = min(@pent_up, wisps_per_tick)
  @pent_up -= count
  count
}
