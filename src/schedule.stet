// When the tank is topped up, and when the sensors are out.
import ./measures { Minute, minutes_per_day }
import ./rig { Events }

// The grower fills the tank at 08:00 every day.
const daily_top_up = 8 * 60

// The latest 08:00 before this minute, which is negative until the run has had one. At 08:00 itself
// it's yesterday's, since a minute begins before its top-up is poured.
pub spec fn daily_top_up_before(minute: Int) -> Int {
  previous = minute - 1
  previous - (previous - 8 * 60).floor_mod(1440)
}

// The sensors give no samples from minute `from` until they're back at minute `to`.
pub data Outage { from: Minute, to: Minute } where from < to

pub Outage is Shown {
  fn text(self) -> Text { "{@from}-{@to}" }
}

pub Outage is FromText {
  misfit = "has to be two minutes, the earlier one first, such as 600-660"

  fn read(text: Str) -> Outage? {
    (first, second) = text.cut('-')
    from = try Minute.of(try first.to_int())
    to = try Minute.of(try (try second).to_int())
    if from < to { Outage { from, to } } else { none }
  }
}

pub data Schedule { outages: List<Outage> = [], extra_top_ups: List<Minute> = [] }

pub fn Schedule.events(self, minute: Minute) -> Events {
  claim result.is_stale == any outage in @outages { outage.from <= minute < outage.to }

  Events {
    is_stale: @outages.any(outage => outage.from <= minute < outage.to),
    is_top_up: minute % minutes_per_day == daily_top_up or @extra_top_ups.has(minute),
  }
}
