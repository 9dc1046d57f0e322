import ./legacy { Legacy }

const weak_tank = Setup {
  start: Reading { ec: 1100, ph: 6.50 },
  target: Reading { ec: 1400, ph: 5.90 },
  limits: Amounts { nutrient: 200, acid: 150 },
}

fn Rig.run_for(edit self, minutes: Int, events: Events = Events {}) -> List<Step> {
  var steps = List<Step>()
  for _ in 0..minutes { steps.push(@step(events)) }
  steps
}

fn highest_ec(steps: [Step]) -> Int {
  steps.filter_map(step => step.reading?.ec).max() else panic("there was a reading")
}

test "the old controller overshoots, since it forgets what's still mixing" {
  var rig = Rig.new(weak_tank)
  expect highest_ec(rig.run_for(120)) > 1470
}

test "the old controller gives nothing while the reading is stale" {
  var rig = Rig.new(weak_tank)
  expect rig.run_for(60, Events { is_stale: true }).all(step => step.ran is none)
  expect rig.step(Events {}).ran == Pulse { pump: :nutrient, ml: 10 }
}

test "a pulse from C that breaks a rule is refused" {
  var rig = Rig.new(Setup { ..weak_tank, limits: Amounts { nutrient: 25, acid: 150 } })
  _ = rig.step(Events {})
  (pulse, is_stale) = each(
    (Pulse { pump: :nutrient, ml: 16 }, false),  // over the limit
    (Pulse { pump: :acid, ml: 1 }, false),       // while the nutrient is mixing
    (Pulse { pump: :nutrient, ml: 1 }, true),
  )
  Legacy.decide.answer_next(pulse)
  expect rig.step(Events { is_stale }) fails UnsafePulse { minute: 1, .. }
  expect rig.pumps.doses.size == 1
}
