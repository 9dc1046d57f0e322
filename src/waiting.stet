// States how long the new controller can keep a pump waiting. It's only here to be proved.
import ./controller { Controller }
import ./measures { LevelMl, Pump, Reading, WaterMl }
import ./pumps { Pumps }

// What the controller is told in a minute whose reading is fresh.
pub data FreshMinute { reading: Reading, water_ml: WaterMl, level_ml: LevelMl }

// Runs these minutes as Rig.step does while the new controller is in charge. They can follow any
// history, such as an outage or the old controller's doses.
pub fn runs_if_due(
  edit controller: Controller,
  edit pumps: Pumps,
  pump: Pump,
  minutes: [FreshMinute],
) -> ProofOnly<Bool> {
  // **Never shut out.** A pump that's due at a check, and stays due, runs within four hours.
  claim if old pumps.now % 5 == 0 and minutes.size > 4 * 60 { result }

  spec var has_stayed_due = true
  for minute in minutes {
    FreshMinute { reading, water_ml, level_ml } = minute
    wanted = controller.decide(pumps, reading, water_ml, level_ml)
    spec is_due = controller.due_ml(pump, pumps, reading, level_ml) > 0
    spec has_stayed_due = has_stayed_due and (is_due or pumps.now % 5 != 0)
    if wanted is some(pulse) {
      if pulse.pump == pump { return proof_only(true) }
      pumps.run(pulse)
    }

    pumps.pass_minute()
  }

  proof_only(not has_stayed_due)
}
