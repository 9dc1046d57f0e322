# Notes

## Open questions about the spec
- **Is a dose for water that was added while the reading was stale a catch-up dose?** It's taken
  that it is, so the new controller only makes up for that water as the probes show it. If the
  sample at 08:00 on day 2 is missed, the EC then dips to 1297 in place of 1387. The alternative is
  to dose ahead for it at the first fresh check.
- **What is a day?** It's taken to run from midnight to midnight, and a run starts at midnight. So a
  pump may give one day's limit just before midnight, and the next day's just after. A rolling 24
  hours would be stricter.
- **When is a reading stale?** As soon as the sensors miss one of their samples, which come every
  minute. A probe that keeps reporting a wrong value isn't noticed.
- **May one pump run twice in a mixing period?** It's taken that it may. Only the other one waits.
- **Should doses be sized to the water that's left?** The new controller sizes them for a full tank,
  so just before the daily top-up they're about a tenth stronger than it expects. A very weak tank
  can then end some 40 µS/cm over the target. The alternative is to estimate the level.
- **Is the tank real?** No. The command drives the tank model, and no hardware. The spec gives no
  sizes, strengths or times, so those in README.md were chosen to suit a small lettuce tank.

## Rules that must always hold
1. No pump gives more than its limit in a day. Every dose counts exactly once, whichever controller
   asked for it, and the takeover doesn't start the count again.
2. The two pumps never run within the same mixing period, even across the takeover or midnight.
3. No pump runs while the reading is stale.
4. No catch-up dose builds up while the reading is stale.
5. The new controller never forgets a dose that's still mixing, even one that the old controller gave.
   The same goes for a top-up that came in a fresh minute, even before the takeover or an outage.
6. Only one controller runs the pumps at a time. A shadow pulse never reaches the tank, and never
   counts toward a limit.

## Other rules
- Both controllers decide in minutes that divide by five, so after a takeover at minute 31 the new
  one's first pulse can come at 35.
- If both pumps are needed and may run, the nutrient goes first.
- The new controller's pulses are at most 30 mL of nutrient or 15 mL of acid, and it cuts one to
  what's left of the day's limit. The old one skips a pulse that doesn't fit whole.
- Neither controller can lower the EC or raise the pH. A surplus is left to the plants and top-ups.
- Error accumulates only while a level is within 40 µS/cm or 0.10 pH of its target, once what's
  mixing is allowed for. A surplus pays it off, but isn't saved up.
- Error that accumulated before an outage is kept. Error also accumulates in the shadow.
- After a missed sample the smoothing starts again, so what's mixing shows sooner. The new controller
  allows for that with water, but not with doses, so part of a pulse may come a few checks late.
- A top-up always fills the tank to 100 L, and only the new controller is told of it.
- `--outage 600-660` is stale from minute 600 to 659, for both probes. It may run past the last day,
  but a takeover, top-up or outage that begins after the run is refused.
- The probes' noise is the same in both tanks and in every run, so the same options print the same
  output.
