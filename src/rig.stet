// One tank with its pumps, its probes and its controller, run a minute at a time.
import ./legacy { OldController, Smoother }
import ./measures { Amounts, Minute, Pulse, Reading, WaterMl }
import ./pumps { Dose, Pumps }
import ./tank { Tank }

pub data Setup { start: Reading, target: Reading, limits: Amounts }

// What the world does in one minute.
pub data Events { is_stale: Bool = false, is_top_up: Bool = false }

// What happened in one minute. The reading is smoothed, and is none if it's stale.
pub data Step { reading: Reading?, water_ml: WaterMl, ran: Pulse?, used_today: Amounts }

// Nothing is proved about the C code, so each of its pulses is checked before it runs.
pub data UnsafePulse { minute: Minute, pulse: Pulse }

pub UnsafePulse is Shown {
  fn text(self) -> LogLine {
    "stopped at minute {@minute}, where the old controller asked for an unsafe {@pulse.pump} pulse"
  }
}

pub type Rig {
  pub readonly pumps: Pumps,
  tank: Tank,
  smoother: Smoother,
  old_controller: OldController,
}

pub fn Rig.new(setup: Setup) -> Rig {
  claim result.pumps.limits == setup.limits and result.pumps.doses.is_empty()

  Rig {
    pumps: Pumps.new(setup.limits),
    tank: Tank.new(setup.start),
    smoother: Smoother.new(),
    old_controller: OldController.start(setup.target, setup.limits),
  }
}

pub fn Rig.step(edit self, events: Events) -> Step {
  // **Counted once.** The pulse that's reported is logged once and poured once, and no other is.
  claim if succeeds and result.ran is some(pulse) {
    @pumps.doses == old @pumps.doses + [Dose { minute: old @pumps.now, pulse }]
      and Tank.pour.calls.size == 1
      and Tank.pour(pulse: pulse) called
  } else {
    @pumps.doses == old @pumps.doses and Tank.pour never called
  }

  claim @pumps.limits == old @pumps.limits
  claim if succeeds { @pumps.now == old @pumps.now + 1 }

  // **Stale.** No pump runs without a sample from this minute.
  claim if events.is_stale { @pumps.doses == old @pumps.doses }

  now = @pumps.now
  water_ml: WaterMl = if events.is_top_up { @tank.top_up() } else { 0 }
  reading: Reading? = if events.is_stale { none } else { @smoother.smooth(now, @tank.sample(now)) }

  ran = @ask_old_controller(reading)
  if ran is some(pulse) {
    @pumps.run(pulse)
    @tank.pour(pulse)
  }

  step = Step { reading, water_ml, ran, used_today: @pumps.used_today }
  @tank.pass_minute()
  @pumps.pass_minute()
  step
}

fn Rig.ask_old_controller(edit self, reading: Reading?) -> Pulse? {
  pulse = try @old_controller.decide(@pumps.now, reading)
  if reading is none or pulse.ml > @pumps.allowance(pulse.pump) {
    fail UnsafePulse { minute: @pumps.now, pulse }
  }

  pulse
}
