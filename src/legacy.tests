// These tests call the real C code.
import ./fixtures { usual_pulses, usual_target }

const low = Reading { ec: 1000, ph: 6.00 }
const high = Reading { ec: 1400, ph: 6.40 }

test "a sample moves the reading a quarter of the way, and a steady one is reached exactly" {
  var smoother = Smoother.new()
  expect smoother.smooth(0, low) == low
  expect smoother.smooth(1, high) == Reading { ec: 1100, ph: 6.10 }
  for minute in 2..40 { _ = smoother.smooth(minute, high) }
  expect smoother.smooth(40, high) == high
}

test "after a missed sample, nothing from before it is in the reading" {
  var smoother = Smoother.new()
  _ = smoother.smooth(0, low)
  expect smoother.smooth(each(2, 500), high) == high
}

test "the smoothing agrees with a floating-point average" (first: Reading, samples: List<Reading>) {
  var smoother = Smoother.new(), ec = F64(first.ec), ph = F64(first.ph)
  expect smoother.smooth(0, first) == first
  for index, sample in samples {
    ec = 0.75 * ec + 0.25 * F64(sample.ec)
    ph = 0.75 * ph + 0.25 * F64(sample.ph)
    smoothed = smoother.smooth(index + 1, sample)

    // It's rounded to a step, and C's fixed point can lose 3/256 of a step more.
    expect (F64(smoothed.ec) - ec).abs() < 0.52 and (F64(smoothed.ph) - ph).abs() < 0.0052
  }
}

const fixed_nutrient = Pulse { pump: :nutrient, ml: 10 }
const fixed_acid = Pulse { pump: :acid, ml: 5 }

fn old_controller() -> OldController {
  OldController.start(usual_target, Amounts { nutrient: 25, acid: 10 }, 20, usual_pulses)
}

fn first_decision(minute: Minute, reading: Reading?) -> Pulse? {
  var controller = old_controller()
  controller.decide(minute, reading)
}

test first_decision {
  0, Reading { ec: 1390, ph: 5.93 } => none
  0, Reading { ec: 1389, ph: 5.93 } => fixed_nutrient
  0, Reading { ec: 1390, ph: 5.94 } => fixed_acid
  5, low                            => fixed_nutrient
  6, low                            => none
  5, none                           => none
}

test "the old controller keeps to its limits each day, and waits between the pumps" {
  var controller = old_controller(), pulses = List<(Int, Pulse)>()
  for minute in 1400..1500 {
    if controller.decide(minute, low) is some(pulse) { pulses.push((minute, pulse)) }
  }

  // At midnight the acid is still mixing, so the nutrient has to wait and the acid runs again.
  expect pulses == [
    (1400, fixed_nutrient),
    (1405, fixed_nutrient),
    (1425, fixed_acid),
    (1430, fixed_acid),
    (1440, fixed_acid),
    (1445, fixed_acid),
    (1465, fixed_nutrient),
    (1470, fixed_nutrient),
  ]
}

test "another controller's pulse counts toward the limit of its own day" {
  (given_at, ml, next) =
    each((1440, 15, some(fixed_nutrient)), (1440, 16, none), (1435, 25, some(fixed_nutrient)))
  var controller = old_controller()
  controller.record(given_at, Pulse { pump: :nutrient, ml })
  expect controller.decide(1445, low) == next
}

test "the other pump waits for another controller's pulse, even across midnight" {
  var controller = old_controller()
  controller.record(1430, Pulse { pump: :acid, ml: 1 })
  weak = Reading { ec: 1000, ph: 5.90 }
  expect [1435, 1445, 1450].map(minute => controller.decide(minute, weak))
    == [none, none, fixed_nutrient]
}

// The old controller's rules, worked out from the list of the pulses that have run so far.
fn plain_pulse(
  given: [(Int, Pulse)],
  limits: Amounts,
  mixing: Int,
  pulses: FixedPulses,
  minute: Int,
  reading: Reading?,
) -> Pulse? {
  seen = try reading
  if minute % 5 != 0 { return none }

  for (pulse, is_needed, limit) in [
    (Pulse { pump: :nutrient, ml: pulses.nutrient }, seen.ec < 1390, limits.nutrient),
    (Pulse { pump: :acid, ml: pulses.acid }, seen.ph > 5.93, limits.acid),
  ] {
    today = given.filter(((at, other)) => other.pump == pulse.pump and at / 1440 == minute / 1440)
    used_ml = today.sum(((_, other)) => other.ml)
    must_wait = given.any(((at, other)) => other.pump != pulse.pump and minute - at < mixing)
    if is_needed and not must_wait and used_ml + pulse.ml <= limit { return pulse }
  }

  none
}

table Sight | reading: Reading? {
  stale     | none
  on_target | usual_target
  weak      | Reading { ec: 1389, ph: 5.93 }
  alkaline  | Reading { ec: 1390, ph: 5.94 }
  both      | low
}

// A shift is some minutes in which one controller runs the pumps. If it has a pulse, another
// controller gives that at its start. Otherwise the old one is in charge, and sees one reading.
type Shifts = List<(Sight, u8, Pulse?)> where it.size <= 12

test "the old controller agrees with a plain version around midnight" (
  nutrient_limit: u8,
  acid_limit: u8,
  mixing: MixingMinutes,
  pulses: FixedPulses,
  shifts: Shifts,
) {
  limits = Amounts { nutrient: nutrient_limit, acid: acid_limit }
  var controller = OldController.start(usual_target, limits, mixing, pulses)
  var given = List<(Int, Pulse)>(), minute = 1380
  for (sight, minutes, other_pulse) in shifts {
    if other_pulse is some(ran) {
      controller.record(minute, ran)
      given.push((minute, ran))
      minute += Int(minutes) + 1
      continue
    }

    for _ in 0..minutes {
      pulse = controller.decide(minute, sight.reading)
      expect pulse == plain_pulse(given, limits, mixing, pulses, minute, sight.reading)
      if pulse is some(ran) { given.push((minute, ran)) }
      minute += 1
    }
  }
}

test "the old controller's counts start again even if it's stale at midnight" {
  var controller = old_controller()
  expect [1425, 1430, 1435].map(minute => controller.decide(minute, low))
    == [fixed_nutrient, fixed_nutrient, none]
  for minute in 1436..1445 { _ = controller.decide(minute, none) }
  expect controller.decide(1445, low) == fixed_nutrient
}

test "a limit that needs more than 32 bits reaches the C code whole" {
  var controller = OldController.start(
    usual_target,
    Amounts { nutrient: 1 << 32, acid: 1 << 32 },
    20,
    usual_pulses,
  )
  expect controller.decide(0, low) == fixed_nutrient and controller.decide(20, high) == fixed_acid
}
