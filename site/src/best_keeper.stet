// Keeps the player's bests in the browser. bests.stet has the rule for what counts as one.
import storage
import ./bests { Bests, Standing, is_own_win }
import ./rules/night { Outcome }

const slot_key = "bests"

// A slot keeps a value that it couldn't save, and then stops hearing of other tabs' saves. So one
// slot is written and may be ahead of the browser, and a second is only read and says what the
// browser really has.
live written = storage.slot(slot_key, Bests {}, shows_notice: false)
live saved = storage.slot(slot_key, Bests {})
live known = @written.value.merged_with(@saved.value)

var is_tonight_a_new_best = false

pub fn standing_in(city: u32) -> Standing {
  best = @known.by_city.get(city)
  Standing {
    best,
    is_new: @is_tonight_a_new_best,
    is_unsaved: best != @saved.value.by_city.get(city),
  }
}

pub fn begin_night() { @is_tonight_a_new_best = false }

// Call this once, as a night ends. Each win of the player's own saves, since an earlier save may
// have failed. Nothing is written for any other night.
pub fn record_night(city: u32, takings: Int, outcome: Outcome, had_help: Bool) {
  @saved.read_again()
  var latest = copy @known
  @is_tonight_a_new_best = latest.record(city, takings, outcome, had_help)
  if is_own_win(outcome, had_help) { @written.set(latest) }
}
