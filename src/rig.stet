// One tank with its pumps, its probes and both controllers, run a minute at a time.
import ./controller { Controller }
import ./legacy { Legacy, OldController, Smoother }
import ./measures { Amounts, FixedPulses, Minute, Pulse, Reading, TankProfile, WaterMl, day_of }
import ./pumps { Dose, Pumps, given_on }
import ./tank { Tank, drinks_at_most_half, drunk_between }

pub data Setup {
  profile: TankProfile,
  fixed_pulses: FixedPulses,
  start: Reading,
  target: Reading,
  limits: Amounts,
}

// What the world does in one minute.
pub data Events { is_stale: Bool = false, is_top_up: Bool = false }

// What happened in one minute.
pub data Step {
  reading: Reading?,  // It's smoothed, and is none if it's stale.
  water_ml: WaterMl,
  ran: Pulse?,
  wanted: Pulse?,  // The new controller's pulse, which only runs while it's in charge.
  used_today: Amounts,
}

// Nothing is proved about the C code, so each of its pulses is checked before it runs.
pub data UnsafePulse { minute: Minute, pulse: Pulse }

pub UnsafePulse is Shown {
  fn text(self) -> LogLine {
    "stopped at minute {@minute}, where the old controller asked for an unsafe {@pulse.pump} pulse"
  }
}

pub type Rig {
  pub readonly pumps: Pumps,
  pub readonly takeover: Minute?,
  pub readonly hand_back: Minute?,
  pub readonly tank: Tank,
  smoother: Smoother,
  old_controller: OldController,
  new_controller: Controller,
}

// With no takeover, the old controller stays in charge. From a hand-back on, it's in charge again.
pub fn Rig.new(setup: Setup, takeover: Minute?, hand_back: Minute? = none) -> Rig {
  claim result.pumps.limits == setup.limits and result.pumps.doses.is_empty()
  claim result.pumps.now == 0 and result.takeover == takeover and result.hand_back == hand_back
  claim result.pumps.mixing_minutes == setup.profile.mixing_minutes
  claim result.tank.profile == setup.profile and result.tank.missing_ml() == 0
  claim identical(
    result.new_controller,
    Controller.new(setup.profile, setup.fixed_pulses, setup.target),
  )
  claim Legacy.start(
    setup.target, setup.limits, setup.profile.mixing_minutes, setup.fixed_pulses,
  ) called

  Rig {
    pumps: Pumps.new(setup.limits, setup.profile.mixing_minutes),
    takeover,
    hand_back,
    tank: Tank.new(setup.profile, setup.start),
    smoother: Smoother.new(),
    old_controller: OldController.start(
      setup.target, setup.limits, setup.profile.mixing_minutes, setup.fixed_pulses,
    ),
    new_controller: Controller.new(setup.profile, setup.fixed_pulses, setup.target),
  }
}

pub fn Rig.step(edit self, events: Events) -> Step {
  proved require @tank.is_half_full()

  // A top-up fills the tank, and only the plants take water from it.
  claim if succeeds {
    drunk = drunk_between(@tank.profile, old @pumps.now, @pumps.now)
    @tank.missing_ml() == drunk + if events.is_top_up { 0 } else { (old @tank).missing_ml() }
  }

  // **Counted once.** The pulse that's reported is logged once and poured once, and no other is.
  claim if succeeds and result.ran is some(pulse) {
    @pumps.doses == old @pumps.doses + [Dose { minute: old @pumps.now, pulse }]
      and Tank.pour.calls.size == 1
      and Tank.pour(pulse: pulse) called
  } else {
    @pumps.doses == old @pumps.doses and Tank.pour never called
  }

  // It starts to mix in the minute that it's logged for.
  claim before Tank.pour(_, _) { Tank.pass_minute never called }

  claim @pumps.limits == old @pumps.limits
    and @takeover == old @takeover
    and @hand_back == old @hand_back
  claim @pumps.mixing_minutes == old @pumps.mixing_minutes and @tank.profile == old @tank.profile
  claim if succeeds {
    @pumps.now == old @pumps.now + 1 and Tank.pass_minute.calls.size == 1
  }

  // The totals that are reported are those of the log.
  claim if succeeds {
    day = day_of(old @pumps.now)
    result.used_today.nutrient == given_on(@pumps.doses, day, :nutrient)
      and result.used_today.acid == given_on(@pumps.doses, day, :acid)
  }

  // **Stale.** No pump runs without a sample from this minute.
  claim if events.is_stale { @pumps.doses == old @pumps.doses }

  // **Told everything.** In the shadow as in charge, the new controller is asked once a minute. It
  // gets the real pumps, this minute's sample as the C code smoothed it, and all the fresh water.
  claim before Controller.decide(_, seen, _, _, _) { identical(seen, old @pumps) }
  claim before Controller.decide(_, _, reading, _, _) {
    if events.is_stale {
      reading is none
    } else {
      last Legacy.smooth returned smoothed and reading == smoothed
    }
  }

  claim before Controller.decide(_, _, _, water_ml, _) {
    if events.is_top_up {
      last Tank.top_up returned added and water_ml == added
    } else {
      water_ml == 0
    }
  }

  // It gets the level after any top-up, and before this minute's drinking.
  claim before Controller.decide(_, _, _, _, level_ml) {
    level_ml == if events.is_top_up { old @tank.profile.litres * 1000 } else { old @tank.level_ml }
  }

  claim before Legacy.smooth(_, minute, sample) {
    minute == old @pumps.now
      and not events.is_stale
      and last Tank.sample returned probed
      and sample == probed
  }

  // A second sample in one minute would start the smoothing again.
  claim Legacy.smooth.calls.size == if events.is_stale { 0 } else { 1 }

  claim Tank.top_up.calls.size == if events.is_top_up { 1 } else { 0 }
  claim Controller.decide.calls.size == 1
  claim if succeeds {
    last Controller.decide returned decided and result.wanted == decided
  }

  // **One reading.** The old controller is asked at most once a minute. It gets the same reading as
  // the new one, and that's the one that's reported.
  claim Legacy.decide.calls.size <= 1
  claim before Legacy.decide(_, minute, reading) {
    minute == old @pumps.now and Controller.decide(reading: reading) called
  }

  claim if succeeds {
    Controller.decide(reading: result.reading, water_ml: result.water_ml) called
  }

  // **Nothing reset.** Only its own decisions change what the new controller remembers, and neither
  // the smoothing nor the old controller is replaced, not even at the takeover or a hand-back.
  claim before Controller.decide(asked, _, _, _, _) { identical(asked, old @new_controller) }
  claim every Controller.decide(asked, _, _, _, _) returned _ { identical(asked, @new_controller) }
  claim Legacy.new never called and Legacy.start never called

  // **One in charge.** Only the new controller's pulses run from the takeover until any hand-back,
  // and only the old one's before and after. The new one's are never refused.
  claim if @takeover is some(from)
      and old @pumps.now >= from
      and not (@hand_back is some(until) and old @pumps.now >= until) {
    succeeds and result.ran == result.wanted and Legacy.decide never called
  } else {
    if succeeds { last Legacy.decide returned asked and result.ran == asked }
  }

  // **Ready to resume.** The old controller is told once of each pulse that runs without its being
  // asked, and of no other.
  claim if succeeds and result.ran is some(pulse) and Legacy.decide never called {
    Legacy.record.calls.size == 1 and Legacy.record(minute: old @pumps.now, pulse: pulse) called
  } else {
    Legacy.record never called
  }

  now = @pumps.now
  water_ml: WaterMl = if events.is_top_up { @tank.top_up() } else { 0 }
  reading: Reading? = if events.is_stale { none } else { @smoother.smooth(now, @tank.sample(now)) }

  wanted = @new_controller.decide(@pumps, reading, water_ml, @tank.level_ml)
  has_taken_over = @takeover is some(minute) and now >= minute
  has_handed_back = @hand_back is some(minute) and now >= minute
  is_new_in_charge = has_taken_over and not has_handed_back
  ran = if is_new_in_charge { wanted } else { @ask_old_controller(reading) }
  if ran is some(pulse) {
    @pumps.run(pulse)
    @tank.pour(pulse)
    if is_new_in_charge { @old_controller.record(now, pulse) }
  }

  step = Step { reading, water_ml, ran, wanted, used_today: @pumps.used_today }

  // A tank that's half full outlasts this minute.
  proof drinks_at_most_half(@tank.profile, now, now + 1)
  @tank.pass_minute(now)
  @pumps.pass_minute()
  step
}

fn Rig.ask_old_controller(edit self, reading: Reading?) -> Pulse? {
  // The run only stops for a pulse that breaks a rule.
  claim if fails {
    last Legacy.decide returned some(asked)
      and (reading is none or asked.ml > @pumps.allowance(asked.pump))
  }

  pulse = try @old_controller.decide(@pumps.now, reading)
  if reading is none or pulse.ml > @pumps.allowance(pulse.pump) {
    fail UnsafePulse { minute: @pumps.now, pulse }
  }

  pulse
}
