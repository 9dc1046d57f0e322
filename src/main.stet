// Runs two copies of one tank. The first keeps the old controller, and in the second the new one
// shadows it and then takes over, until any hand-back.
import cli
import io
import ./measures {
  AcidStrength, Amounts, DrinkLitres, Ec, FixedMl, FixedPulses, Litres, Minute, MixingMinutes,
  NutrientStrength, Ph, Reading, TankProfile, lasts_between_top_ups, minutes_per_day,
}
import ./pumps { Pumps }
import ./report { Interval, Report, Row }
import ./rig { Rig, Setup }
import ./schedule { Outage, Schedule, daily_top_up_before }
import ./tank { Tank, drinks_at_most_half, drunk_between }

// Every dose goes through the one function that checks it, logs it and pours it.
claim never uses Tank.pour except [Rig.step]
claim never uses Pumps.run except [Rig.step]

type Days = u32 where it >= 1

// Shadows an old hydroponic controller on a model tank, takes over from it, and compares the two.
data Options {
  takeover: Minute,  // when the new controller takes over
  hand_back: Minute?,  // when the old controller runs the pumps again, after the takeover
  days: Days = 1,  // how long to run, from midnight
  interval: Interval = 60,  // how often to print the readings
  start_ec: Ec = 1100,  // the tank's first EC, in µS/cm
  start_ph: Ph = 6.50,  // the tank's first pH
  target_ec: Ec = 1400,  // the EC to keep, in µS/cm
  target_ph: Ph = 5.90,  // the pH to keep
  nutrient_limit: Size = 200,  // the most nutrient in a day
  acid_limit: Size = 150,  // the most acid in a day
  outages: List<Outage>,  // minutes in which the sensors give nothing
  top_ups: List<Minute>,  // when to fill the tank with water, besides 08:00 each day
  tank: Litres = 100,  // the litres in the tank when it's full
  drink: DrinkLitres = 10.08,  // the litres drunk in a day, up to half the tank
  mixing: MixingMinutes = 20,  // how long an addition takes to mix in
  nutrient_strength: NutrientStrength = 400,  // what 1 mL of nutrient adds to 1 L
  acid_strength: AcidStrength = 1.00,  // what 1 mL of acid takes off 1 L
  nutrient_pulse: FixedMl = 10,  // the old controller's pulse of nutrient
  acid_pulse: FixedMl = 5,  // the old controller's pulse of acid
} where lasts_between_top_ups(tank, drink), "--drink must be at most half the tank"

Options is cli.Cli {
  takeover as "--takeover MINUTE",
  hand_back as "--hand-back MINUTE",
  interval as "--every MINUTES",
  start_ec as "--start-ec EC",
  start_ph as "--start-ph PH",
  target_ec as "--target-ec EC",
  target_ph as "--target-ph PH",
  nutrient_limit as "--nutrient-limit ML",
  acid_limit as "--acid-limit ML",
  outages as "--outage FROM-TO",
  top_ups as "--top-up MINUTE",
  tank as "--tank L",
  drink as "--drink L",
  mixing as "--mixing MINUTES",
  nutrient_strength as "--nutrient-strength EC",
  acid_strength as "--acid-strength PH",
  nutrient_pulse as "--nutrient-pulse ML",
  acid_pulse as "--acid-pulse ML"
}

fn Options.minutes(self) -> Size { Int(@days) * minutes_per_day }

fn Options.setup(self) -> Setup {
  Setup {
    profile: TankProfile {
      litres: @tank,
      daily_drink: @drink,
      mixing_minutes: @mixing,
      nutrient_strength: @nutrient_strength,
      acid_strength: @acid_strength,
    },
    fixed_pulses: FixedPulses { nutrient: @nutrient_pulse, acid: @acid_pulse },
    start: Reading { ec: @start_ec, ph: @start_ph },
    target: Reading { ec: @target_ec, ph: @target_ph },
    limits: Amounts { nutrient: @nutrient_limit, acid: @acid_limit },
  }
}

fn read_options() -> Options {
  options = cli.read<Options>("doser")
  end = options.minutes()
  if options.hand_back is some(minute) and not (options.takeover < minute < end) {
    fail cli.invalid(
      "doser",
      "--hand-back must be later than the takeover, and before the run ends at minute {end}",
    )
  }

  if options.takeover >= end
      or options.top_ups.any(minute => minute >= end)
      or options.outages.any(outage => outage.from >= end) {
    fail cli.invalid(
      "doser",
      "a takeover, top-up or outage has to begin before minute {end}, or the run needs more --days",
    )
  }

  options
}

// Runs both tanks a minute at a time, and prints them side by side.
fn compare(options: Options, print: fn([u8]) fails io.Error) {
  // The rules are kept for the tank, the limits, the targets and the minutes that the grower gave.
  claim before Rig.new(setup, takeover, hand_back) {
    setup.limits == Amounts { nutrient: options.nutrient_limit, acid: options.acid_limit }
      and setup.target == Reading { ec: options.target_ec, ph: options.target_ph }
      and setup.profile.litres == options.tank
      and setup.profile.daily_drink == options.drink
      and setup.profile.mixing_minutes == options.mixing
      and setup.profile.nutrient_strength == options.nutrient_strength
      and setup.profile.acid_strength == options.acid_strength
      and setup.fixed_pulses.nutrient == options.nutrient_pulse
      and setup.fixed_pulses.acid == options.acid_pulse
      and (takeover is none or takeover == options.takeover)
      and hand_back == if takeover is none { none } else { options.hand_back }
  }

  // One rig has the takeover and one doesn't. Neither is replaced, which would start its daily
  // counts again.
  claim Rig.new(takeover: options.takeover) called and Rig.new(takeover: none) called
  claim Rig.new.calls.size == 2

  // By each rig's own clock, the stale minutes are just those of the outages, and the top-ups come
  // at 08:00 and when the grower said.
  claim before Rig.step(stepped, events) {
    now = stepped.pumps.now
    events.is_stale == options.outages.any(outage => outage.from <= now < outage.to)
      and events.is_top_up == (now % 1440 == 480 or options.top_ups.has(now))
  }

  // **Never dry.** Neither tank is ever less than half full.
  claim before Rig.step(stepped, _) { 2 * stepped.tank.level_ml >= options.tank * 1000 }

  setup = options.setup()
  timetable = Schedule { outages: options.outages, extra_top_ups: options.top_ups }
  var kept = Rig.new(setup, takeover: none)
  var changed = Rig.new(setup, options.takeover, options.hand_back)
  var timeline = Report.new(options.takeover, options.hand_back, options.interval, setup.limits)

  print(report.heading)
  spec var last_filled = 0
  for minute in 0..options.minutes() {
    invariant kept.pumps.now == minute and changed.pumps.now == minute

    // Both tanks were filled at the last 08:00 or since, and only lack what was drunk after that.
    invariant 0 <= last_filled <= minute
    invariant last_filled >= daily_top_up_before(minute)
    invariant kept.tank.missing_ml() == drunk_between(setup.profile, last_filled, minute)
    invariant changed.tank.missing_ml() == kept.tank.missing_ml()

    // That was at most a day ago, so they're still half full.
    proof drinks_at_most_half(setup.profile, last_filled, minute)
    events = timetable.events(minute)
    spec last_filled = if events.is_top_up { minute } else { last_filled }
    print(timeline.add(Row { minute, kept: kept.step(events), changed: changed.step(events) }))
  }
}

fn main() -> u8 {
  options = read_options() catch e { return cli.report(e) }
  io.with_stdout(print => compare(options, print)) catch e {
    return match e {
      rig.UnsafePulse(unsafe) => io.report(1, "doser: {unsafe}")
      io.Error(lost) => io.report(1, "doser: the output is incomplete: {lost}")
    }
  }

  0
}
