// Lays out the two versions side by side, as a timeline that's written as the run goes.
import ./measures { Amounts, Minute, Pulse, Reading, day_of, minutes_per_day }
import ./rig { Step }

// One minute in both versions: the tank that keeps the old controller, and the one that changes.
pub data Row { minute: Minute, kept: Step, changed: Step }

// The lowest and highest of a day's readings.
data Range { low: Reading, high: Reading }

fn widened(range: Range?, reading: Reading?) -> Range? {
  fresh = reading else return range
  Range { low, high } = range else return Range { low: fresh, high: fresh }
  Range {
    low: Reading { ec: min(low.ec, fresh.ec), ph: min(low.ph, fresh.ph) },
    high: Reading { ec: max(high.ec, fresh.ec), ph: max(high.ph, fresh.ph) },
  }
}

pub type Report {
  takeover: Minute,
  hand_back: Minute?,
  interval: Interval,
  limits: Amounts,
  was_stale: Bool = false,
  kept_range: Range? = none,
  changed_range: Range? = none,
}

pub type Interval = Int where it >= 1

pub fn Report.new(
  takeover: Minute,
  hand_back: Minute?,
  interval: Interval,
  limits: Amounts,
) -> Report {
  Report { takeover, hand_back, interval, limits }
}

pub const heading = """
  * marks pulses that differ. A pulse in brackets is a shadow, and didn't run.

                     old controller               new controller
    minute day time     EC    pH  pulse              EC    pH  pulse

  """

// Takes each minute in turn, and returns the lines to print for it, if any.
pub fn Report.add(edit self, row: Row) -> Text {
  line = @line(row)
  @was_stale = row.changed.reading is none
  @kept_range = widened(@kept_range, row.kept.reading)
  @changed_range = widened(@changed_range, row.changed.reading)
  if (row.minute + 1) % minutes_per_day != 0 { return line }

  day = day_of(row.minute) + 1
  kept = totals(row.kept.used_today, @limits, @kept_range.take())
  changed = totals(row.changed.used_today, @limits, @changed_range.take())
  "{line}\n  day {day}, old: {kept}\n  day {day}, new: {changed}\n\n"
}

fn Report.line(self, row: Row) -> Text {
  is_shadow = row.minute < @takeover
  pulse = if is_shadow { row.changed.wanted } else { row.changed.ran }
  differs = row.kept.ran != pulse
  notes = @notes(row)
  if not differs and notes.is_empty() and row.minute % @interval != 0 { return "" }

  mark = if differs { "*" } else { " " }
  kept = side(row.kept.reading, row.kept.ran, is_shadow: false)
  changed = side(row.changed.reading, pulse, is_shadow)
  line = "{mark} {clock(row.minute)} {kept} {changed}  {notes.join(", ")}"
  "{line.trim_end()}\n"
}

fn Report.notes(self, row: Row) -> List<Text> {
  var notes = List<Text>()
  if row.minute == @takeover { notes.push("takeover") }
  if @hand_back == row.minute { notes.push("hand-back") }

  water_ml = row.changed.water_ml
  if water_ml > 0 {
    notes.push("top-up {(F64(water_ml) / 1000.0).to_fixed(2)} L")
  }

  is_stale = row.changed.reading is none
  if is_stale != @was_stale {
    notes.push(if is_stale { "sensors out" } else { "sensors back" })
  }

  notes
}

fn clock(minute: Minute) -> Text {
  of_day = minute % minutes_per_day
  time = "{(of_day / 60).zero_pad(2)}:{(of_day % 60).zero_pad(2)}"
  "{"{minute}".pad_start(6)} {"{day_of(minute) + 1}".pad_start(3)} {time}"
}

fn side(reading: Reading?, pulse: Pulse?, is_shadow: Bool) -> Text {
  levels = match reading {
    some(fresh) => "{"{fresh.ec}".pad_start(5)} {"{fresh.ph}".pad_start(5)}"
    none => "stale stale"
  }

  action = match pulse {
    some(given) if is_shadow => "({given.pump} {given.ml} mL)"
    some(given) => "{given.pump} {given.ml} mL"
    none => "-"
  }

  "{levels}  {action.pad_end(16)}"
}

fn totals(used: Amounts, limits: Amounts, range: Range?) -> Text {
  pumped = "nutrient {used.nutrient} of {limits.nutrient} mL, acid {used.acid} of {limits.acid} mL"
  Range { low, high } = range else return "{pumped}, no readings"
  "{pumped}, EC {low.ec} to {high.ec}, pH {low.ph} to {high.ph}"
}
