import system { FakeEnv, FakeLog, FakeStdout }
import ./legacy { Legacy }
import ./measures { Pulse }

with Env = FakeEnv.new(), Log = FakeLog.new(), Stdout, Console = FakeStdout.new()

fn run(arguments: Str) -> u8 {
  Env.arguments = arguments.words().map(word => copy word)
  main()
}

test "a pulse from C that breaks a rule stops the run" {
  Legacy.decide.answer_next(Pulse { pump: :acid, ml: 11 })
  expect run("--takeover 5 --acid-limit 10") == 1
  expect Log.lines
    == ["doser: stopped at minute 0, where the old controller asked for an unsafe acid pulse"]
}

test "the timeline has each differing pulse, each event and the regular readings" {
  expect run("--takeover 10 --every 720 --start-ph 4 --nutrient-limit 35 --outage 15-22") == 0
  expect Stdout.out == """
    * marks pulses that differ. A pulse in brackets is a shadow, and didn't run.

                       old controller               new controller
      minute day time     EC    pH  pulse              EC    pH  pulse
    *      0   1 00:00  1102  4.01  nutrient 10 mL    1102  4.01  (nutrient 30 mL)
    *      5   1 00:05  1103  4.00  nutrient 10 mL    1103  4.00  (nutrient 25 mL)
    *     10   1 00:10  1106  4.00  nutrient 10 mL    1106  4.00  nutrient 15 mL    takeover
          15   1 00:15 stale stale  -                stale stale  -                 sensors out
          22   1 00:22  1196  4.01  -                 1205  4.01  -                 sensors back
         480   1 08:00  1200  4.11  -                 1219  4.11  -                 top-up 3.36 L
         720   1 12:00  1157  4.25  -                 1176  4.25  -

      day 1, old: nutrient 30 of 35 mL, acid 0 of 150 mL, EC 1101 to 1220, pH 3.99 to 4.40
      day 1, new: nutrient 35 of 35 mL, acid 0 of 150 mL, EC 1101 to 1240, pH 3.99 to 4.40


    """
}

test "the readings are printed every hour by default" {
  // With the sensors out all day, there are no pulses to print.
  expect run("--takeover 0 --outage 0-1440") == 0
  rows = Stdout.out.utf8_lossy().lines().filter(line => line.contains("stale")).map(row => copy row)
  expect rows.map(row => row.words().first()?.to_int())
    == List.filled_by(24, hour => some(60 * hour))
}

test "each day's totals start afresh" {
  expect run("--takeover 0 --days 2 --outage 1440-9999") == 0
  expect Stdout.out.ends_with(
    "  day 2, old: nutrient 0 of 200 mL, acid 0 of 150 mL, no readings\n"
      + "  day 2, new: nutrient 0 of 200 mL, acid 0 of 150 mL, no readings\n\n"
  )
}

test "both controllers work from the start and the target that were given" {
  // By the default targets, this tank would need nothing.
  tank = "--start-ec 1800 --start-ph 5.50"
  (targets, row) = each(
    ("--target-ec 1862", "1802  5.51  nutrient 10 mL    1802  5.51  nutrient 15 mL    takeover"),
    ("--target-ph 5.42", "1802  5.51  acid 5 mL         1802  5.51  acid 9 mL         takeover"),
  )
  expect run("--takeover 0 {tank} {targets}") == 0
  expect Stdout.out.contains("*      0   1 00:00  {row}\n")
}

test "both controllers work from the pulses that were given" {
  (start, row) = each(
    ("--start-ec 1100", "1102  6.51  nutrient 20 mL    1102  6.51  (nutrient 60 mL)"),
    ("--start-ec 1400", "1402  6.51  acid 2 mL         1402  6.51  (acid 6 mL)"),
  )
  expect run("--takeover 5 --nutrient-pulse 20 --acid-pulse 2 {start}") == 0
  expect Stdout.out.contains("*      0   1 00:00  {row}\n")
}

test "every extra top-up is poured, even in an outage" {
  // The plants drink 7 mL a minute.
  expect run("--takeover 0 --top-up 700 --top-up 100 --outage 650-750") == 0
  expect Stdout.out.utf8_lossy().lines().filter_map(line => line.cut_text("top-up ").1)
    == ["0.70 L", "2.66 L", "1.54 L"]
}

test "the plants may drink nothing, or half the tank" {
  (tank, top_ups) = each(
    ("--drink 0", ""),
    ("--tank 11 --drink 5.5", "1.83 L, 5.50 L"),
    ("--tank 2000 --drink 1000", "333.33 L, 1000.00 L"),
  )
  expect run("--takeover 0 --days 2 {tank}") == 0
  expect Stdout.out.utf8_lossy().lines().filter_map(line => line.cut_text("top-up ").1).join(", ")
    == top_ups
}

test "output that's lost is an error" {
  Stdout.lost = true
  expect run("--takeover 0") == 1
  expect Log.lines.any(line => line.starts_with("doser: the output is incomplete"))
}

test "a bad option is refused, and nothing runs" {
  (arguments, complaint) = each(
    ("", "--takeover is needed"),
    ("--takeover -1", "--takeover must be at least 0"),
    ("--takeover 1440", "before minute 1440"),
    ("--takeover 0 --days 2 --top-up 2880", "before minute 2880"),
    ("--takeover 0 --outage 1440-1500", "before minute 1440"),
    ("--takeover 0 --outage 9-3", "--outage has to be two minutes"),
    ("--takeover 0 --days 0", "--days must be at least 1"),
    ("--takeover 0 --every 0", "--every must be at least 1"),
    ("--takeover 0 --target-ph 14.01", "--target-ph must be 0 to 14"),
    ("--takeover 0 --acid-limit -1", "--acid-limit must be at least 0"),
    ("--takeover 0 --tank 9 --drink 1", "--tank must be 10 to 2000"),
    ("--takeover 0 --tank 2001", "--tank must be 10 to 2000"),
    ("--takeover 0 --tank 40.5", "--tank"),
    ("--takeover 0 --tank 20", "--drink must be at most half the tank"),
    ("--takeover 0 --tank 11 --drink 5.51", "--drink must be at most half the tank"),
    ("--takeover 0 --drink -0.01", "--drink"),
    ("--takeover 0 --drink 1.005", "--drink"),
    ("--takeover 0 --drink 90000000000000000", "--drink"),
    ("--takeover 0 --mixing 9", "--mixing must be 10 to 60"),
    ("--takeover 0 --mixing 61", "--mixing must be 10 to 60"),
    ("--takeover 0 --mixing 20.5", "--mixing"),
    ("--takeover 0 --nutrient-strength 49", "--nutrient-strength must be 50 to 5000"),
    ("--takeover 0 --nutrient-strength 5001", "--nutrient-strength must be 50 to 5000"),
    ("--takeover 0 --acid-strength 0.09", "--acid-strength must be 0.10 to 20"),
    ("--takeover 0 --acid-strength 20.01", "--acid-strength must be 0.10 to 20"),
    ("--takeover 0 --acid-strength 0.125", "--acid-strength"),
    ("--takeover 0 --nutrient-pulse 0", "--nutrient-pulse must be 1 to 20"),
    ("--takeover 0 --nutrient-pulse 21", "--nutrient-pulse must be 1 to 20"),
    ("--takeover 0 --acid-pulse 21", "--acid-pulse must be 1 to 20"),
    ("--takeover 0 --acid-pulse 2.5", "--acid-pulse"),
  )
  expect run(arguments) == 2 and Stdout.out == ""
  expect Log.lines.any(line => line.contains(complaint))
}
