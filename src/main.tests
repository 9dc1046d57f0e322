import system { FakeEnv, FakeLog, FakeStdout }
import ./legacy { Legacy }
import ./measures { Pulse }

with Env = FakeEnv.new(), Log = FakeLog.new(), Stdout, Console = FakeStdout.new()

fn run(arguments: Str) -> u8 {
  Env.arguments = arguments.words().map(word => copy word)
  main()
}

test "a pulse from C that breaks a rule stops the run" {
  Legacy.decide.answer_next(Pulse { pump: :acid, ml: 11 })
  expect run("--takeover 5 --acid-limit 10") == 1
  expect Log.lines
    == ["doser: stopped at minute 0, where the old controller asked for an unsafe acid pulse"]
}

test "the readings are printed every hour by default" {
  // With the sensors out all day, there are no pulses to print.
  expect run("--takeover 0 --outage 0-1440") == 0
  rows = Stdout.out.utf8_lossy().lines().filter(line => line.contains("stale")).map(row => copy row)
  expect rows.map(row => row.words().first()?.to_int())
    == List.filled_by(24, hour => some(60 * hour))
}

test "each day's totals start afresh" {
  expect run("--takeover 0 --days 2 --outage 1440-9999") == 0
  expect Stdout.out.ends_with(
    "  day 2, old: nutrient 0 of 200 mL, acid 0 of 150 mL, no readings\n"
      + "  day 2, new: nutrient 0 of 200 mL, acid 0 of 150 mL, no readings\n\n"
  )
}

test "both controllers work from the start and the target that were given" {
  // By the default targets, this tank would need nothing.
  tank = "--start-ec 1800 --start-ph 5.50"
  (targets, row) = each(
    ("--target-ec 1862", "1802  5.51  nutrient 10 mL    1802  5.51  nutrient 15 mL    takeover"),
    ("--target-ph 5.42", "1802  5.51  acid 5 mL         1802  5.51  acid 9 mL         takeover"),
  )
  expect run("--takeover 0 {tank} {targets}") == 0
  expect Stdout.out.contains("*      0   1 00:00  {row}\n")
}

test "both controllers work from the pulses that were given" {
  (start, row) = each(
    ("--start-ec 1100", "1102  6.51  nutrient 20 mL    1102  6.51  (nutrient 60 mL)"),
    ("--start-ec 1400", "1402  6.51  acid 2 mL         1402  6.51  (acid 6 mL)"),
  )
  expect run("--takeover 5 --nutrient-pulse 20 --acid-pulse 2 {start}") == 0
  expect Stdout.out.contains("*      0   1 00:00  {row}\n")
}

test "every extra top-up is poured, even in an outage" {
  // The plants drink 7 mL a minute.
  expect run("--takeover 0 --top-up 700 --top-up 100 --outage 650-750") == 0
  expect Stdout.out.utf8_lossy().lines().filter_map(line => line.cut_text("top-up ").1)
    == ["0.70 L", "2.66 L", "1.54 L"]
}

test "the plants may drink nothing, or half the tank" {
  (tank, top_ups) = each(
    ("--drink 0", ""),
    ("--tank 11 --drink 5.5", "1.83 L, 5.50 L"),
    ("--tank 2000 --drink 1000", "333.33 L, 1000.00 L"),
  )
  expect run("--takeover 0 --days 2 {tank}") == 0
  expect Stdout.out.utf8_lossy().lines().filter_map(line => line.cut_text("top-up ").1).join(", ")
    == top_ups
}

// Returns the new controller's line for each day.
fn new_days() -> List<Text> {
  Stdout.out.utf8_lossy().lines().filter(line => line.contains(", new: ")).map(line => copy line)
}

// Returns the two ends of the range that follows this label in a day's line.
fn range_of(label: Str, day: Str) -> (F64, F64)? {
  (low, rest) = (try day.cut_text("{label} ").1).cut_text(" to ")
  (try low.to_float(), try (try rest).cut(',').0.to_float())
}

fn top_up_each_hour(days: Size) -> Text {
  List.filled_by(24 * days - 1, hour => "--top-up {60 * (hour + 1)}").join(" ")
}

test "a nutrient that's often due doesn't shut the acid out" {
  // Half a tank of fresh water takes the pH to 6.65 by itself.
  (tank, highest) = each(
    ("--drink 30 {top_up_each_hour(10)}", 6.10),
    ("--drink 50 --target-ec 2400 --nutrient-limit 1000", 6.80),
  )
  expect run("--takeover 1440 --days 10 --mixing 60 {tank}") == 0
  expect new_days().size == 10
  for day in new_days()[1..] {
    expect not day.contains("acid 0 of")
    expect range_of("pH", day) is some((_, high)) and high <= highest
  }
}

test "an acid that's always due doesn't shut the nutrient out" {
  expect run(
    "--takeover 0 --days 7 --start-ec 1400 --tank 2000 --drink 200 --acid-strength 0.2"
      + " --acid-limit 5000 --nutrient-limit 5000"
  ) == 0
  expect new_days().size == 7

  // A day's top-up takes 120 from the EC, and may come in the acid's turn.
  for day in new_days() {
    expect not day.contains("nutrient 0 of")
    expect range_of("EC", day) is some((low, _)) and low >= 1250.0
  }
}

test "the acid doesn't run again while the nutrient is waiting in its turn" {
  // The acid runs at 07:45, and the top-up at 08:00 makes both pumps due.
  expect run("--takeover 0 --drink 30 --start-ec 1470 --start-ph 5.90 --outage 0-465") == 0
  expect Stdout.out.contains("1395  5.97  -                 top-up 10.00 L\n")
  expect Stdout.out.contains("08:05  1393  5.92  -                 1393  5.95  nutrient 30 mL\n")
}

test "output that's lost is an error" {
  Stdout.lost = true
  expect run("--takeover 0") == 1
  expect Log.lines.any(line => line.starts_with("doser: the output is incomplete"))
}

test "a bad option is refused, and nothing runs" {
  (arguments, complaint) = each(
    ("", "--takeover is needed"),
    ("--takeover -1", "--takeover must be at least 0"),
    ("--takeover 1440", "before minute 1440"),
    ("--takeover 30 --hand-back 30", "--hand-back must be later than the takeover"),
    ("--takeover 30 --hand-back 29", "--hand-back must be later than the takeover"),
    ("--takeover 30 --hand-back 1440", "--hand-back"),
    ("--takeover 30 --hand-back 2880 --days 2", "before the run ends at minute 2880"),
    ("--takeover 1440 --hand-back 1441", "--hand-back"),
    ("--takeover 30 --hand-back 90.5", "--hand-back"),
    ("--takeover 0 --hand-back -1", "--hand-back"),
    ("--takeover 0 --hand-back 99999999999999999999", "--hand-back"),
    ("--takeover 0 --hand-back", "--hand-back"),
    ("--takeover 0 --days 2 --top-up 2880", "before minute 2880, or the run needs more --days"),
    ("--takeover 0 --outage 1440-1500", "before minute 1440"),
    ("--takeover 0 --outage 9-3", "--outage has to be two minutes"),
    ("--takeover 0 --outage 660-600", "--outage has to be two minutes, the earlier one first"),
    ("--takeover 0 --days 0", "--days must be at least 1"),
    ("--takeover 0 --every 0", "--every must be at least 1"),
    ("--takeover 0 --target-ph 14.01", "--target-ph must be 0 to 14"),
    ("--takeover 0 --acid-limit -1", "--acid-limit must be at least 0"),
    ("--takeover 0 --tank 9 --drink 1", "--tank must be 10 to 2000"),
    ("--takeover 0 --tank 2001", "--tank must be 10 to 2000"),
    ("--takeover 0 --tank 40.5", "--tank"),
    ("--takeover 0 --tank 20", "--drink must be at most half the tank"),
    ("--takeover 0 --tank 11 --drink 5.51", "--drink must be at most half the tank"),
    ("--takeover 0 --drink -0.01", "--drink"),
    ("--takeover 0 --drink 1.005", "--drink"),
    ("--takeover 0 --drink 90000000000000000", "--drink"),
    ("--takeover 0 --mixing 9", "--mixing must be 10 to 60"),
    ("--takeover 0 --mixing 61", "--mixing must be 10 to 60"),
    ("--takeover 0 --mixing 20.5", "--mixing"),
    ("--takeover 0 --nutrient-strength 49", "--nutrient-strength must be 50 to 5000"),
    ("--takeover 0 --nutrient-strength 5001", "--nutrient-strength must be 50 to 5000"),
    ("--takeover 0 --acid-strength 0.09", "--acid-strength must be 0.10 to 20"),
    ("--takeover 0 --acid-strength 20.01", "--acid-strength must be 0.10 to 20"),
    ("--takeover 0 --acid-strength 0.125", "--acid-strength"),
    ("--takeover 0 --nutrient-pulse 0", "--nutrient-pulse must be 1 to 20"),
    ("--takeover 0 --nutrient-pulse 21", "--nutrient-pulse must be 1 to 20"),
    ("--takeover 0 --acid-pulse 21", "--acid-pulse must be 1 to 20"),
    ("--takeover 0 --acid-pulse 2.5", "--acid-pulse"),
  )
  expect run(arguments) == 2 and Stdout.out == ""
  expect Log.lines.any(line => line.contains(complaint))
}

// The rest of the tests each compare a whole printout with a file in this folder. To add one, save
// the command's output there, check that it's right, and give the run a test below.
const printouts = embed "printouts/"

fn expect_printout(file: Str, arguments: Str) {
  (_, printout) = printouts.first_where(((name, _)) => name == file)
    else panic("the printout is in src/printouts/")
  expect run(arguments) == 0
  expect Stdout.out == printout
}

test "the timeline has each differing pulse, each event and the regular readings" {
  expect_printout(
    "each_kind_of_line.txt",
    "--takeover 10 --every 720 --start-ph 4 --nutrient-limit 35 --outage 15-22",
  )
}

test "a day in the default tank" {
  expect_printout("default_tank.txt", "--takeover 30 --every 720")
}

test "a day in a small tank, with small pulses" {
  expect_printout(
    "small_tank.txt",
    "--takeover 12 --every 720 --tank 40 --drink 6.5 --nutrient-pulse 4 --acid-pulse 2",
  )
}

test "a day in a large tank that mixes slowly, with strong doses" {
  expect_printout(
    "large_slow_tank.txt",
    "--takeover 22 --every 720 --tank 400 --drink 37.25 --mixing 47 --nutrient-strength 750"
      + " --acid-strength 2.5 --nutrient-pulse 20 --acid-pulse 12 --acid-limit 120",
  )
}

test "a day in a thirsty tank, with outages" {
  expect_printout(
    "thirsty_with_outages.txt",
    "--takeover 0 --every 720 --tank 40 --drink 20 --mixing 30 --start-ec 900 --outage 0-300"
      + " --outage 483-484",
  )
}

test "a day in a tank too small for 1 mL of its nutrient" {
  expect_printout(
    "too_small_for_1_ml.txt",
    "--takeover 0 --every 720 --tank 10 --drink 1 --mixing 10 --nutrient-strength 5000"
      + " --nutrient-pulse 1 --acid-pulse 1",
  )
}

test "a day with a hand-back between checks, while the new controller's doses are mixing" {
  expect_printout(
    "hand_back_while_mixing.txt",
    "--takeover 0 --hand-back 12 --every 720 --nutrient-limit 400",
  )
}

test "a day with a hand-back on a settled tank" {
  expect_printout("hand_back_when_settled.txt", "--takeover 30 --hand-back 360 --every 720")
}

test "a day with a hand-back in the minute of a top-up and an outage" {
  expect_printout(
    "hand_back_in_outage.txt",
    "--takeover 30 --hand-back 480 --every 720 --outage 480-497 --nutrient-limit 300",
  )
}

test "a hand-back on the second day, in a small tank" {
  expect_printout(
    "hand_back_on_day_2.txt",
    "--takeover 12 --hand-back 1700 --days 2 --every 1440 --tank 40 --drink 6.5"
      + " --nutrient-pulse 4 --acid-pulse 2",
  )
}

test "a hand-back in the run's last minute" {
  expect_printout("hand_back_in_last_minute.txt", "--takeover 1438 --hand-back 1439 --every 720")
}

test "three days with a top-up every hour" {
  expect_printout(
    "hourly_top_ups.txt",
    "--takeover 1440 --days 3 --every 1440 --drink 30 --mixing 60 {top_up_each_hour(3)}",
  )
}

test "three days in a thirsty tank with a high target" {
  expect_printout(
    "high_target.txt",
    "--takeover 1440 --days 3 --every 1440 --drink 50 --mixing 60 --target-ec 2400"
      + " --nutrient-limit 1000",
  )
}

test "a day in which a weak acid is always due" {
  expect_printout(
    "weak_acid.txt",
    "--takeover 0 --every 720 --start-ec 1400 --tank 2000 --drink 200 --acid-strength 0.2"
      + " --acid-limit 5000 --nutrient-limit 5000",
  )
}

test "a day with acid just before the top-up" {
  expect_printout(
    "acid_before_top_up.txt",
    "--takeover 0 --every 720 --drink 30 --start-ec 1470 --start-ph 5.90 --outage 0-465",
  )
}

test "a day whose turns go on through an outage and the takeover, up to both limits" {
  expect_printout(
    "turns_in_shadow.txt",
    "--takeover 170 --every 720 --start-ec 1390 --start-ph 6.20 --tank 1937 --drink 900"
      + " --acid-strength 0.2 --acid-limit 2000 --nutrient-limit 900 --outage 100-130",
  )
}

test "two days with a large top-up and no doses" {
  expect_printout(
    "large_top_up.txt",
    "--takeover 0 --days 2 --drink 50 --start-ec 3000 --nutrient-limit 0 --acid-limit 0"
      + " --every 40",
  )
}

test "two days whose only doses come with a large top-up" {
  expect_printout(
    "dose_with_top_up.txt",
    "--takeover 0 --days 2 --every 120 --drink 50 --acid-limit 0 --nutrient-limit 30"
      + " --outage 0-1920",
  )
}

test "after a hand-back, the old controller's nutrient waits for the new one's acid" {
  expect_printout("hand_back_after_acid.txt", "--takeover 0 --hand-back 55 --every 720")
}

test "after a hand-back, the new controller's doses count toward the limit" {
  expect_printout(
    "hand_back_near_limit.txt",
    "--takeover 0 --hand-back 400 --nutrient-limit 100 --every 720",
  )
}

test "a top-up that comes in the acid's turn keeps the nutrient waiting" {
  expect_printout(
    "top_up_in_acid_turn.txt",
    "--takeover 0 --every 720 --start-ec 1480 --start-ph 7.40 --drink 30"
      + " --acid-strength 0.2 --acid-limit 800 --outage 0-340 --outage 660-9999",
  )
}

test "the limit starts again at midnight" {
  expect_printout(
    "limit_at_midnight.txt",
    "--takeover 0 --days 2 --every 1440 --outage 0-1400 --start-ec 200 --nutrient-limit 150",
  )
}

test "a reading stops at the end of its probe's range" {
  expect_printout(
    "end_of_probe_range.txt",
    "--takeover 60 --every 360 --tank 10 --drink 1.000 --acid-strength 10",
  )
}
