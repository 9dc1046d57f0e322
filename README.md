# Changing dosers mid-crop

This command lets a hydroponic grower rehearse replacing an old dosing controller in the middle of a
crop. The old one, written in C, keeps pumping nutrient or acid until its probes notice, so it
overshoots. The new one allows for the doses and fresh water that are still mixing, even those from
before it took over.

The command runs two copies of a model tank, and drives no real pumps. One tank keeps the old
controller. In the other, the new controller first shadows it, deciding without dosing, and then takes
over at the minute that you choose.

Whichever minute that is, you can rely on three rules:
- **No pump gives more than its daily limit.** Every dose counts exactly once, whichever controller
  gave it.
- **The two pumps never run within the same mixing period.**
- **No pump runs while the reading is stale,** and no catch-up dose builds up meanwhile. A reading is
  stale in any minute in which the sensors give no sample.

They're proved for the new controller. Each of the old one's pulses is checked instead, and the run
stops before one that's over a limit, too soon or in a stale minute. The rules don't promise that a
tank stays on target, so read the [limits](#limits) too.

## Running it
You need Stet and a C compiler to build it, and tmp/main.foreign has to stay beside the program. This
runs one day from midnight, with the takeover at minute 30:

    stet build
    tmp/main --takeover 30

It prints each pulse that differs, both tanks' readings, and each day's totals. Here are some lines:

                       old controller               new controller
      minute day time     EC    pH  pulse              EC    pH  pulse
    *     25   1 00:25  1197  6.50  nutrient 10 mL    1197  6.50  (nutrient 23 mL)
    *     30   1 00:30  1236  6.51  nutrient 10 mL    1236  6.51  nutrient 13 mL    takeover
    *     35   1 00:35  1275  6.51  nutrient 10 mL    1275  6.51  -
         180   1 03:00  1493  5.78  -                 1401  5.91  -

A `*` marks pulses that differ. One in brackets is a shadow: it's what the new controller would give
if it took over in that minute, and it didn't run. EC is the nutrients' strength, in µS/cm. At
minute 35 the new controller knows that enough is on its way to reach 1400, while the old one keeps
pumping and overshoots.

These options set the targets, the daily limits and the tank's first levels.

| Option | Meaning | Default |
|-|-|-|
| `--target-ec EC` | the EC to keep | 1400 |
| `--target-ph PH` | the pH to keep | 5.90 |
| `--nutrient-limit ML` | the most nutrient in a day, in mL | 200 |
| `--acid-limit ML` | the most acid in a day, in mL | 150 |
| `--start-ec EC` | the tank's first EC | 1100 |
| `--start-ph PH` | the tank's first pH | 6.50 |

The tank is topped up with fresh water at 08:00 each day. This run of three days has a tight limit, a
sensor outage, and an extra top-up just before the takeover:

    tmp/main --days 3 --takeover 2500 --nutrient-limit 80 --outage 1800-2100 --top-up 2495

To rehearse backing out, add `--hand-back MINUTE`, which is later than the takeover and before the
run ends. From then on the old controller runs that tank's pumps again, with its fixed pulses.

    tmp/main --takeover 0 --hand-back 12

The right-hand columns go on showing that tank and the pulses that ran in it, and its daily line is
still labelled `new`. The old controller counts the new one's doses toward the day's limits, and waits
for them before it runs the other pump. But it still doses by the reading alone, so **a hand-back
while doses are mixing can overshoot.** In this run the EC reaches 1510.

To try your own tank, describe it. These options apply to both copies.

| Option | Meaning | Range | Default |
|-|-|-|-|
| `--tank L` | litres when full | 10–2000 | 100 |
| `--drink L` | litres drunk daily | 0 to half the tank | 10.08 |
| `--mixing MINUTES` | the mixing period | 10–60 | 20 |
| `--nutrient-strength EC` | what 1 mL adds to 1 L | 50–5000 | 400 |
| `--acid-strength PH` | what 1 mL takes off 1 L | 0.10–20 | 1.00 |
| `--nutrient-pulse ML` | the old controller's fixed pulse | 1–20 | 10 |
| `--acid-pulse ML` | likewise | 1–20 | 5 |

The drink and the acid's strength take up to two decimals, and the rest are whole. A tank of 20 L or
less needs a `--drink`, since the default is more than half of it.

    tmp/main --takeover 12 --tank 40 --drink 6.5 --nutrient-pulse 4 --acid-pulse 2

`--help` lists the options. It exits with 2 for a bad one, and with 1 if the old controller asks
for an unsafe pulse. A 45-day crop takes under a second.

## What's proved
These hold for any readings and any options that the command accepts. Nothing is proved about the C
code.

**The three rules above hold for the new controller,** counting the old one's doses too. Each pulse
that runs is poured once, and each day's totals are the sums of those pulses.

**Only one controller runs the pumps at a time.** It's the new one from the takeover until any
hand-back, and the old one before and after, so a shadow never reaches the tank. Both see the same
smoothed reading, and changing between them resets neither the smoothing nor what they remember. The
old one is told once of each pulse that the new one runs.

**The new controller forgets nothing that's still mixing.** It estimates what the readings will be
once everything has mixed in. That estimate counts each dose, whoever gave it, and each top-up that
came while the sensors were on, until they're expected to have shown.

**By that estimate, it never overdoses.** However low the tank is, a pulse goes at most 12 µS/cm or
0.03 pH past the target. A pump whose reading has reached the target gives nothing, unless a top-up is
mixing.

**It gives exactly what's due.** It checks every five minutes, and gives nothing in between. A pump is
due if the estimated EC is at least 20 µS/cm too low, or the pH at least 0.05 too high, counting
accumulated error, and its pulse would be at least 1 mL. The pulse is the whole mL that are missing,
cut to three times the old controller's pulse and to what's left of the day's limit. A pump that's due
alone runs, unless the other's dose is still mixing.

**It lets neither pump shut the other out.** While it's in charge and the readings are fresh, a pump
that stays due runs within four hours. If both are due, only the one whose turn it is may run, even if
it has to wait for the other's dose to mix. Turns last two hours, the nutrient's first, and are counted
from the check at which the acid became due. Only a fresh check at which the acid isn't due ends that
count, so it goes on through pulses, outages, midnight and the takeover.

**An outage leaves no dose owed.** In a stale minute the new controller accumulates no error, and
doesn't plan for any water that's added. In any other minute, even in the shadow, it accumulates only
that minute's estimated shortfall, and only if that's within 40 µS/cm or 0.10 pH. A surplus within
those bounds pays the error off, but isn't saved up.

**The tank never runs dry.** A top-up fills it, and it's at least half full at the start of every
minute, counting water that hasn't blended in yet.

## What's only tested
- **The estimate is close to the tank.** In generated runs of the default tank and targets, from weak
  and just filled, with outages, more top-ups and no hand-back, the readings never go more than
  35 µS/cm or 0.09 pH past the target, and end close to it. Samples that are missed between checks
  deepen the dip after a 10 L top-up by at most 30 µS/cm. On generated tanks, only the first pulse
  after the takeover is judged by the tank.
- **A small shortfall that lasts is dosed for in the end.**
- **The C controller and its smoothing agree with plain versions of them.** That includes counting the
  new controller's doses, so that a hand-back doesn't stop the run.
- **A hand-back changes nothing before its minute,** and nothing in the other tank.
- **Mixing neither makes nor loses nutrient.** The tank's EC and pH are compared with a ledger in every
  minute, for generated doses and top-ups that overlap. Tests also check that the blended water never
  runs low, and that a top-up reports the right amount of water.
- **The options are read correctly, and the printout is right.** Whole printouts are compared with the
  files in src/printouts/.

To check it all, run `stet prove --thorough`, and then `stet test --thorough --scripts`.

## Limits
**Other tanks can overshoot by more,** since the estimate fits less well when the mixing period is
near 10 minutes. In 3,000 random two-day runs by hand, the readings went up to 36 µS/cm or 0.09 pH
past the target from the default start, and up to 140 µS/cm or 0.21 pH from plain water. It can be
more with a higher target. In this run the new controller goes 250 µS/cm past it:

    tmp/main --takeover 0 --start-ec 200 --start-ph 7.4 --target-ec 2400 --mixing 11 --tank 20 \
      --drink 2 --nutrient-strength 1000 --nutrient-pulse 20 --acid-pulse 20

**Under the old controller, either pump can still shut the other out for days.** It takes no turns,
before the takeover or after a hand-back. It gives no nutrient in the first of these runs, and the EC
falls to 577. In the second it gives no acid, and the pH reaches 7.98.

    tmp/main --takeover 0 --days 7 --tank 2000 --drink 200 --start-ec 1400 --acid-strength 0.2 \
      --acid-limit 5000 --nutrient-limit 5000
    tmp/main --takeover 0 --days 10 --tank 2000 --drink 1000 --nutrient-strength 50 \
      --nutrient-limit 100000

**Acid given just before a top-up still holds the nutrient back until it has mixed.** In
`--takeover 1440 --days 45`, the new controller's lowest EC is about 1385 on most days. On day 15 it
gives acid at 07:55, so the nutrient waits until 08:15, and the EC dips to 1295.

**A top-up that comes in the acid's turn keeps the nutrient waiting.** In this run the new
controller's lowest EC is about 1895 on most days. On day 6 it's 1248, against 1530 under the old
controller.

    tmp/main --takeover 1440 --days 10 --drink 50 --mixing 60 --target-ec 2400 --nutrient-limit 1000

**Where 1 mL is too strong, a level drifts with no dose and no warning.** Dilute the stock. The new
controller lets the pH reach 7.57 in this run:

    tmp/main --takeover 0 --days 10 --tank 10 --drink 1 --acid-strength 20 --acid-pulse 1 \
      --nutrient-strength 5000 --nutrient-pulse 1

**A reading stops at the end of its probe's range, with no note.** The ranges are 0 to 10,000 µS/cm,
and pH 0 to 14.

## How it works
- **The tank** (src/tank.stet) is drunk from all day, and is filled with fresh water at 08:00. An
  addition shows nothing for 5 minutes, and blends in evenly over the rest of the mixing period.
  Each minute's share mixes by volume with the water that has blended so far. The probes read that
  water, and the plants drink it, taking nutrient at 1.5 times its EC.
- **The old controller** (legacy/) gives a fixed pulse every five minutes while a reading is off. Both
  controllers read the probes through its smoothing.
- **The new controller** (src/controller.stet) sizes a pulse to what will be missing once the doses
  and top-ups have mixed in, and adds a little for error that has accumulated. It goes by the litres
  that are left, and gives nothing if even 1 mL would be too much.
- **Its turns** (src/turns.stet) say which pump may run when both are due. The longest wait is proved
  in src/four_hour_proof.stet, on a loop that runs the controller as the rig does.
- **The pumps** (src/pumps.stet) keep the one log of doses, so the takeover has nothing to copy.
  The old controller also keeps counts of its own, so it's told of each dose that the new one gives.
- **The rig** (src/rig.stet) joins one tank to its pumps and both controllers, a minute at a time.
