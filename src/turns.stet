// Says which pump may run when both are due, so that neither can shut the other out.
import ./measures { Minute, Pump }

// A turn is longer than any mixing period, so the other pump's last dose has time to mix.
const turn_minutes = 120

pub type Turns {
  // The check that turns are counted from. It's none if the acid wasn't due at the last fresh one.
  pub readonly acid_due_since: Minute? = none,
}

pub fn Turns.new() -> Turns { Turns {} }

// Call this at each check whose reading is fresh. Returns the only pump that may run, though it may
// still have to wait for the other's dose to mix.
pub fn Turns.choose(edit self, now: Minute, is_nutrient_due: Bool, is_acid_due: Bool) -> Pump? {
  if not is_acid_due {
    @acid_due_since = none
    return if is_nutrient_due { :nutrient } else { none }
  }

  since = @acid_due_since else now
  @acid_due_since = since
  is_nutrient_turn = (now - since).floor_mod(2 * turn_minutes) < turn_minutes
  if is_nutrient_due and is_nutrient_turn { :nutrient } else { :acid }
}
