// Proves that under the new controller, a pump that stays due runs within four hours. The command
// never calls this code.
import ./controller { Controller }
import ./measures { LevelMl, Minute, Pump, Reading, WaterMl }
import ./pumps { Pumps }
import ./turns { Turns }

// What the controller is told in a minute whose reading is fresh.
pub data FreshMinute { reading: Reading, water_ml: WaterMl, level_ml: LevelMl }

// Runs these minutes as Rig.step does while the new controller is in charge. They can follow any
// history, such as an outage or the old controller's doses.
pub fn runs_if_due(
  edit controller: Controller,
  edit pumps: Pumps,
  pump: Pump,
  minutes: [FreshMinute],
) -> ProofOnly<Bool> {
  // **Never shut out.** A pump that's due at a check, and stays due, runs within four hours.
  claim if old pumps.now % 5 == 0 and minutes.size > 4 * 60 { result }

  spec var has_stayed_due = true
  for waited, minute in minutes {
    invariant pumps.now == old pumps.now + waited

    // The deadline starts at most four hours away, and never slips.
    invariant if has_stayed_due and old pumps.now % 5 == 0 {
      deadline(controller.turns, pump, pumps.now, free_at(pumps, pump)) <= old pumps.now + 4 * 60
        and (pump == :nutrient or waited == 0 or controller.turns.acid_due_since is not none)
    }

    spec now = pumps.now
    spec turns_before = controller.turns
    spec free_before = free_at(pumps, pump)
    FreshMinute { reading, water_ml, level_ml } = minute
    wanted = controller.decide(pumps, reading, water_ml, level_ml)
    spec is_due = controller.due_ml(pump, pumps, reading, level_ml) > 0
    spec has_stayed_due = has_stayed_due and (is_due or pumps.now % 5 != 0)
    if wanted is some(pulse) {
      if pulse.pump == pump { return proof_only(true) }
      pumps.run(pulse)
    }

    proof never_slips(pump, now, turns_before, controller.turns, free_before, free_at(pumps, pump))
    pumps.pass_minute()
  }

  proof_only(not has_stayed_due)
}

// The check by which a pump that stays due has run, whatever the other needs meanwhile. If the
// other's dose won't have mixed within this turn, it will have an hour into the next.
spec fn deadline(turns: Turns, pump: Pump, now: Int, free_from: Int) -> Int {
  check = now.round_up(5)
  first_turn = (turns.acid_due_since else check) + if pump == :acid { 120 } else { 0 }
  latest_turn = check - (check - first_turn).floor_mod(240)
  free_check = max(now, free_from).round_up(5)
  if free_check < latest_turn + 120 { free_check } else { (latest_turn + 240 + 60).round_up(5) }
}

// The minute from which this pump needn't wait for the other's dose.
spec fn free_at(pumps: Pumps, pump: Pump) -> Int {
  last = pumps.doses.last() else return 0
  if last.pulse.pump == pump { 0 } else { last.minute + pumps.mixing_minutes }
}

// A minute doesn't put the deadline off if it keeps to the count of turns, and the other pump only
// runs in its own turn.
proof fn never_slips(
  pump: Pump,
  now: Minute,
  before: Turns,
  after: Turns,
  free_before: Int,
  free_after: Int,
) {
  claim {
    is_check = now % 5 == 0
    keeps_count = match after.acid_due_since {
      _ if not is_check => after == before
      some(since) => since == (before.acid_due_since else now)
      none => pump == :nutrient
    }

    may_other_run = is_check
      and after.acid_due_since is some(since)
      and ((now - since).floor_mod(240) < 120) == (pump == :acid)
    if keeps_count
        and free_before <= now + 60
        and free_after <= now + 60
        and (may_other_run or free_after == free_before) {
      deadline(before, pump, now, free_before) == now
        or deadline(after, pump, now + 1, free_after) <= deadline(before, pump, now, free_before)
    }
  }
}
