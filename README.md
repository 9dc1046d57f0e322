# Changing dosers mid-crop

Replaces the dosing decisions of an old C hydroponic controller, on a running tank, without
forgetting the doses that haven't mixed in yet.

The command runs two copies of a model tank. One keeps the old controller. In the other, the new
controller shadows it, and then takes over at the minute that you choose. Both read the probes
through the old controller's smoothing, in C.

## Running it
It needs a C compiler to build, and tmp/main.foreign beside it to run.

    stet build
    tmp/main --takeover 30

It prints each pulse that differs, both tanks' readings, and each day's totals. Here are some lines:

                       old controller               new controller
      minute day time     EC    pH  pulse              EC    pH  pulse
    *     25   1 00:25  1197  6.50  nutrient 10 mL    1197  6.50  (nutrient 23 mL)
    *     30   1 00:30  1236  6.51  nutrient 10 mL    1236  6.51  nutrient 13 mL    takeover
    *     35   1 00:35  1275  6.51  nutrient 10 mL    1275  6.51  -
         180   1 03:00  1493  5.78  -                 1401  5.91  -

A `*` marks pulses that differ. One in brackets is a shadow: it's what the new controller would give
if it took over in that minute, and it didn't run. EC is the nutrients' strength, in µS/cm, and the
target is 1400. At minute 35 the new controller knows that enough is on its way, while the old one
keeps pumping and overshoots.

This run has a tight limit, a sensor outage, and an extra top-up just before the takeover:

    tmp/main --days 3 --takeover 2500 --nutrient-limit 80 --outage 1800-2100 --top-up 2495

To rehearse backing out, add `--hand-back MINUTE`, which is later than the takeover and before the
run ends. From then on the old controller runs that tank's pumps again, with its fixed pulses.

    tmp/main --takeover 0 --hand-back 12

The right-hand columns go on showing that tank and the pulses that ran in it, and its daily line is
still labelled `new`. The old controller counts the new one's doses toward the day's limits, and waits
for them before it runs the other pump. But it still doses by the reading alone, so **a hand-back
while doses are mixing can overshoot.** In this run the EC reaches 1510.

To try your own tank, describe it. These options apply to both copies.

| Option | Meaning | Range | Default |
|-|-|-|-|
| `--tank L` | litres when full | 10–2000 | 100 |
| `--drink L` | litres drunk daily | 0 to half the tank | 10.08 |
| `--mixing MINUTES` | the mixing period | 10–60 | 20 |
| `--nutrient-strength EC` | what 1 mL adds to 1 L | 50–5000 | 400 |
| `--acid-strength PH` | what 1 mL takes off 1 L | 0.10–20 | 1.00 |
| `--nutrient-pulse ML` | the old controller's fixed pulse | 1–20 | 10 |
| `--acid-pulse ML` | likewise | 1–20 | 5 |

The drink and the acid's strength take up to two decimals, and the rest are whole. A tank of 20 L or
less needs a `--drink`, since the default is more than half of it.

    tmp/main --takeover 12 --tank 40 --drink 6.5 --nutrient-pulse 4 --acid-pulse 2

`--help` lists the options. It exits with 2 for a bad one, and with 1 if the old controller asks
for an unsafe pulse. A 45-day crop takes under a second.

## How it works
- **The tank** (src/tank.stet) is drunk from all day, and is filled with fresh water at 08:00. An
  addition shows nothing for 5 minutes, and blends in evenly over the rest of the mixing period.
  Each minute's share mixes by volume with the water that has blended so far. The probes read that
  water, and the plants drink it, taking nutrient at 1.5 times its EC.
- **The old controller** (legacy/) gives a fixed pulse every five minutes while a reading is off.
- **The new controller** (src/controller.stet) sizes a pulse to what will be missing once the doses
  and top-ups have mixed in, and adds a little for error that has accumulated. It goes by the litres
  that are left, and gives nothing if even 1 mL would be too much.
- **Its turns** (src/turns.stet) say which pump may run when both are due. Each lasts two hours, and
  the nutrient's comes first.
- **The pumps** (src/pumps.stet) keep the one log of doses, so the takeover has nothing to copy.
  The old controller also keeps counts of its own, so it's told of each dose that the new one gives.

## What's proved
These hold for any readings and any takeover and hand-back minutes, with the tank, pulses, limits,
targets, outages and top-ups that the options give.

**The tank** never runs dry, and is at least half full at the start of every minute. In a run's first
m minutes the plants drink m/1440 of the daily amount, rounded down to a mL, and a top-up fills it.

**The pumps**
- No pump gives more than its limit in a day. Each pulse that runs is poured once and counted once,
  and no other is.
- The two pumps' doses are at least your mixing period apart.
- No pump runs in a minute whose reading is stale.
- Only the new controller's pulses run from the takeover until any hand-back. Only the old one's run
  before the takeover, and from the hand-back on.
- The old controller is told once of each pulse that the new one runs, and of no shadow.
- The tank that keeps the old controller is given no takeover and no hand-back.
- Each sample is smoothed once, and both controllers are given that same reading. Neither a takeover
  nor a hand-back starts the smoothing again.

Nothing is proved about the C code. While the old controller is in charge, the first three rules are
**checked on every pulse**, and the run stops before one that would break them.

**What the new controller remembers**
- Every minute, in the shadow too, it's given the log of real doses, the smoothed reading, any top-up
  as the tank reports it, and the level after that top-up. That the tank reports the right amount of
  water is only tested.
- The takeover resets nothing that it remembers.
- Its estimate of what's still mixing counts each dose in the log by its age, until 4 minutes after
  the mixing period, whoever gave it. It counts each top-up in the same way, however many overlap,
  unless it came in a stale minute. If the sensors go out after a top-up, it's still counted, and is
  expected to show 4 minutes sooner.
- In that estimate, 1 mL moves a reading by its strength divided by the litres that are left. Fresh
  water is a share of the full tank.
- In a stale minute it accumulates no error and takes on no top-up.
- In any other minute, even the first after an outage, it accumulates only that minute's estimated
  shortfall, and only if that's within 40 µS/cm or 0.10 pH. A surplus within those bounds is taken
  off the accumulated error, down to 0.

**What it gives while it's in charge,** judged by its estimate and not by the tank
- A pulse never goes more than 12 µS/cm or 0.03 pH past the target, however low the tank is, and is
  at most three times the old controller's.
- It checks every five minutes. A pump is due if the EC is at least 20 µS/cm too low, or the pH at
  least 0.05 too high, counting accumulated error, and its pulse would be at least 1 mL. That's the
  whole mL that are missing, or as many as one pulse and the day's limit allow. It gives no other pulse.
- If only one pump is due, it runs unless the other's last dose is still mixing. If both are, the
  same goes for the one whose turn it is, and the other gives nothing.
- Turns are counted from the check at which the acid became due: minutes 0 to 119 are the
  nutrient's, 120 to 239 the acid's, and so on. Only a fresh check at which the acid isn't due ends
  the count, so it goes on through pulses, outages, midnight and the takeover.
- While the readings are fresh, a pump that stays due runs within four hours (src/four_hour_proof.stet).
- With no top-up mixing, a pump gives nothing if its reading has reached the target.

## What's only tested
- **How well the estimate matches the tank.** The proofs stop at the estimate. In generated runs
  of the default tank and targets, from weak and just filled, with outages, more top-ups and no
  hand-back, the readings never go more than 35 µS/cm or 0.09 pH past the target, and end close to it.
  Samples that are missed between checks deepen the dip after a 10 L top-up by at most 30 µS/cm.
  On generated tanks, only the first pulse after the takeover is judged by the tank.
- That a small shortfall which lasts accumulates enough error for a pulse in the end.
- The C controller and its smoothing, each against a plain version. That includes its counting the
  new controller's doses, so that a hand-back doesn't stop the run.
- That a hand-back changes nothing before its minute, and nothing in the other tank.
- That mixing neither makes nor loses nutrient. The tank is compared with a ledger in every minute,
  for generated doses and top-ups that overlap. Those tests also check that the blended water never
  runs low, since the proof that the tank never runs dry counts water that hasn't blended yet.
- The model's EC and pH, reading the options, and the printout.

## Limits
**Other tanks can overshoot by more,** since the estimate fits less well when the mixing period is
near 10 minutes. In 3,000 random two-day runs by hand, the readings went up to 36 µS/cm or 0.09 pH
past the target from the default start, and up to 140 µS/cm or 0.21 pH from plain water. It can be
more: with a higher target, a run in REVIEWS.md goes 250 µS/cm past it.

**Under the old controller, either pump can still shut the other out for days.** It takes no turns,
before the takeover or after a hand-back. It gives no nutrient in the first of these runs, and the EC
falls to 577. In the second it gives no acid, and the pH reaches 7.98.

    tmp/main --takeover 0 --days 7 --tank 2000 --drink 200 --start-ec 1400 --acid-strength 0.2 \
      --acid-limit 5000 --nutrient-limit 5000
    tmp/main --takeover 0 --days 10 --tank 2000 --drink 1000 --nutrient-strength 50 \
      --nutrient-limit 100000

**Acid given just before a top-up still holds the nutrient back until it has mixed.** In
`--takeover 1440 --days 45`, the new controller's lowest EC is about 1385 on most days. On day 15 it
gives acid at 07:55, so the nutrient waits until 08:15, and the EC dips to 1295.

**A top-up that comes in the acid's turn keeps the nutrient waiting.** In this run the new
controller's lowest EC is about 1895 on most days. On day 6 it's 1248, against 1530 under the old
controller.

    tmp/main --takeover 1440 --days 10 --drink 50 --mixing 60 --target-ec 2400 --nutrient-limit 1000

**Where 1 mL is too strong, a level drifts with no dose and no warning.** Dilute the stock. The new
controller lets the pH reach 7.57 in this run:

    tmp/main --takeover 0 --days 10 --tank 10 --drink 1 --acid-strength 20 --acid-pulse 1 \
      --nutrient-strength 5000 --nutrient-pulse 1

**A reading stops at the end of its probe's range, with no note.** The ranges are 0 to 10,000 µS/cm,
and pH 0 to 14.
