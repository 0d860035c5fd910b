// The mains fail once a night. It changes no rule, but it leaves the town to the line's own lamps.
import ../rules/grid { ticks_per_second }

const cut_at = 150 * ticks_per_second
const restored_at = 175 * ticks_per_second

pub fn is_on(tick: Int) -> Bool { not (cut_at <= tick < restored_at) }
