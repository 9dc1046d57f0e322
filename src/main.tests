import system { FakeEnv, FakeLog, FakeStdout }
import ./legacy { Legacy }
import ./measures { Pulse }

with Env = FakeEnv.new(), Log = FakeLog.new(), Stdout, Console = FakeStdout.new()

fn run(arguments: Str) -> u8 {
  Env.arguments = arguments.words().map(word => copy word)
  main()
}

test "a pulse from C that breaks a rule stops the run" {
  Legacy.decide.answer_next(Pulse { pump: :acid, ml: 11 })
  expect run("--takeover 5 --acid-limit 10") == 1
  expect Log.lines
    == ["doser: stopped at minute 0, where the old controller asked for an unsafe acid pulse"]
}

test "the timeline has each differing pulse, each event and the regular readings" {
  expect run("--takeover 10 --every 720 --start-ph 4 --nutrient-limit 35 --outage 15-22") == 0
  expect Stdout.out == """
    * marks pulses that differ. A pulse in brackets is a shadow, and didn't run.

                       old controller               new controller
      minute day time     EC    pH  pulse              EC    pH  pulse
    *      0   1 00:00  1102  4.01  nutrient 10 mL    1102  4.01  (nutrient 30 mL)
    *      5   1 00:05  1103  4.00  nutrient 10 mL    1103  4.00  (nutrient 25 mL)
    *     10   1 00:10  1106  4.00  nutrient 10 mL    1106  4.00  nutrient 15 mL    takeover
          15   1 00:15 stale stale  -                stale stale  -                 sensors out
          22   1 00:22  1196  4.01  -                 1205  4.01  -                 sensors back
         480   1 08:00  1200  4.11  -                 1219  4.11  -                 top-up 3.36 L
         720   1 12:00  1156  4.25  -                 1175  4.25  -

      day 1, old: nutrient 30 of 35 mL, acid 0 of 150 mL, EC 1101 to 1220, pH 3.99 to 4.40
      day 1, new: nutrient 35 of 35 mL, acid 0 of 150 mL, EC 1101 to 1240, pH 3.99 to 4.40


    """
}

test "the readings are printed every hour by default" {
  // With the sensors out all day, there are no pulses to print.
  expect run("--takeover 0 --outage 0-1440") == 0
  rows = Stdout.out.utf8_lossy().lines().filter(line => line.contains("stale")).map(row => copy row)
  expect rows.map(row => row.words().first()?.to_int())
    == List.filled_by(24, hour => some(60 * hour))
}

test "each day's totals start afresh" {
  expect run("--takeover 0 --days 2 --outage 1440-9999") == 0
  expect Stdout.out.ends_with(
    "  day 2, old: nutrient 0 of 200 mL, acid 0 of 150 mL, no readings\n"
      + "  day 2, new: nutrient 0 of 200 mL, acid 0 of 150 mL, no readings\n\n"
  )
}

test "both controllers work from the start and the target that were given" {
  // By the default targets, this tank would need nothing.
  tank = "--start-ec 1800 --start-ph 5.50"
  (targets, row) = each(
    ("--target-ec 1862", "1802  5.51  nutrient 10 mL    1802  5.51  nutrient 15 mL    takeover"),
    ("--target-ph 5.42", "1802  5.51  acid 5 mL         1802  5.51  acid 9 mL         takeover"),
  )
  expect run("--takeover 0 {tank} {targets}") == 0
  expect Stdout.out.contains("*      0   1 00:00  {row}\n")
}

test "both controllers work from the pulses that were given" {
  (start, row) = each(
    ("--start-ec 1100", "1102  6.51  nutrient 20 mL    1102  6.51  (nutrient 60 mL)"),
    ("--start-ec 1400", "1402  6.51  acid 2 mL         1402  6.51  (acid 6 mL)"),
  )
  expect run("--takeover 5 --nutrient-pulse 20 --acid-pulse 2 {start}") == 0
  expect Stdout.out.contains("*      0   1 00:00  {row}\n")
}

test "every extra top-up is poured, even in an outage" {
  // The plants drink 7 mL a minute.
  expect run("--takeover 0 --top-up 700 --top-up 100 --outage 650-750") == 0
  expect Stdout.out.utf8_lossy().lines().filter_map(line => line.cut_text("top-up ").1)
    == ["0.70 L", "2.66 L", "1.54 L"]
}

test "the plants may drink nothing, or half the tank" {
  (tank, top_ups) = each(
    ("--drink 0", ""),
    ("--tank 11 --drink 5.5", "1.83 L, 5.50 L"),
    ("--tank 2000 --drink 1000", "333.33 L, 1000.00 L"),
  )
  expect run("--takeover 0 --days 2 {tank}") == 0
  expect Stdout.out.utf8_lossy().lines().filter_map(line => line.cut_text("top-up ").1).join(", ")
    == top_ups
}

// Returns the new controller's line for each day.
fn new_days() -> List<Text> {
  Stdout.out.utf8_lossy().lines().filter(line => line.contains(", new: ")).map(line => copy line)
}

// Returns the two ends of the range that follows this label in a day's line.
fn range_of(label: Str, day: Str) -> (F64, F64)? {
  (low, rest) = (try day.cut_text("{label} ").1).cut_text(" to ")
  (try low.to_float(), try (try rest).cut(',').0.to_float())
}

fn top_up_each_hour(days: Size) -> Text {
  List.filled_by(24 * days - 1, hour => "--top-up {60 * (hour + 1)}").join(" ")
}

test "a nutrient that's often due doesn't shut the acid out" {
  // Half a tank of fresh water takes the pH to 6.65 by itself.
  (tank, highest) = each(
    ("--drink 30 {top_up_each_hour(10)}", 6.10),
    ("--drink 50 --target-ec 2400 --nutrient-limit 1000", 6.80),
  )
  expect run("--takeover 1440 --days 10 --mixing 60 {tank}") == 0
  expect new_days().size == 10
  for day in new_days()[1..] {
    expect not day.contains("acid 0 of")
    expect range_of("pH", day) is some((_, high)) and high <= highest
  }
}

test "an acid that's always due doesn't shut the nutrient out" {
  expect run(
    "--takeover 0 --days 7 --start-ec 1400 --tank 2000 --drink 200 --acid-strength 0.2"
      + " --acid-limit 5000 --nutrient-limit 5000"
  ) == 0
  expect new_days().size == 7

  // A day's top-up takes 120 from the EC, and may come in the acid's turn.
  for day in new_days() {
    expect not day.contains("nutrient 0 of")
    expect range_of("EC", day) is some((low, _)) and low >= 1250.0
  }
}

test "the acid doesn't run again while the nutrient is waiting in its turn" {
  // The acid runs at 07:45, and the top-up at 08:00 makes both pumps due.
  expect run("--takeover 0 --drink 30 --start-ec 1470 --start-ph 5.90 --outage 0-465") == 0
  expect Stdout.out.contains("1395  5.97  -                 top-up 10.00 L\n")
  expect Stdout.out.contains("08:05  1393  5.92  -                 1393  5.95  nutrient 30 mL\n")
}

test "output that's lost is an error" {
  Stdout.lost = true
  expect run("--takeover 0") == 1
  expect Log.lines.any(line => line.starts_with("doser: the output is incomplete"))
}

test "a bad option is refused, and nothing runs" {
  (arguments, complaint) = each(
    ("", "--takeover is needed"),
    ("--takeover -1", "--takeover must be at least 0"),
    ("--takeover 1440", "before minute 1440"),
    ("--takeover 30 --hand-back 30", "--hand-back must be later than the takeover"),
    ("--takeover 30 --hand-back 29", "--hand-back must be later than the takeover"),
    ("--takeover 30 --hand-back 1440", "--hand-back"),
    ("--takeover 30 --hand-back 2880 --days 2", "before the run ends at minute 2880"),
    ("--takeover 1440 --hand-back 1441", "--hand-back"),
    ("--takeover 30 --hand-back 90.5", "--hand-back"),
    ("--takeover 0 --hand-back -1", "--hand-back"),
    ("--takeover 0 --hand-back 99999999999999999999", "--hand-back"),
    ("--takeover 0 --hand-back", "--hand-back"),
    ("--takeover 0 --days 2 --top-up 2880", "before minute 2880"),
    ("--takeover 0 --outage 1440-1500", "before minute 1440"),
    ("--takeover 0 --outage 9-3", "--outage has to be two minutes"),
    ("--takeover 0 --days 0", "--days must be at least 1"),
    ("--takeover 0 --every 0", "--every must be at least 1"),
    ("--takeover 0 --target-ph 14.01", "--target-ph must be 0 to 14"),
    ("--takeover 0 --acid-limit -1", "--acid-limit must be at least 0"),
    ("--takeover 0 --tank 9 --drink 1", "--tank must be 10 to 2000"),
    ("--takeover 0 --tank 2001", "--tank must be 10 to 2000"),
    ("--takeover 0 --tank 40.5", "--tank"),
    ("--takeover 0 --tank 20", "--drink must be at most half the tank"),
    ("--takeover 0 --tank 11 --drink 5.51", "--drink must be at most half the tank"),
    ("--takeover 0 --drink -0.01", "--drink"),
    ("--takeover 0 --drink 1.005", "--drink"),
    ("--takeover 0 --drink 90000000000000000", "--drink"),
    ("--takeover 0 --mixing 9", "--mixing must be 10 to 60"),
    ("--takeover 0 --mixing 61", "--mixing must be 10 to 60"),
    ("--takeover 0 --mixing 20.5", "--mixing"),
    ("--takeover 0 --nutrient-strength 49", "--nutrient-strength must be 50 to 5000"),
    ("--takeover 0 --nutrient-strength 5001", "--nutrient-strength must be 50 to 5000"),
    ("--takeover 0 --acid-strength 0.09", "--acid-strength must be 0.10 to 20"),
    ("--takeover 0 --acid-strength 20.01", "--acid-strength must be 0.10 to 20"),
    ("--takeover 0 --acid-strength 0.125", "--acid-strength"),
    ("--takeover 0 --nutrient-pulse 0", "--nutrient-pulse must be 1 to 20"),
    ("--takeover 0 --nutrient-pulse 21", "--nutrient-pulse must be 1 to 20"),
    ("--takeover 0 --acid-pulse 21", "--acid-pulse must be 1 to 20"),
    ("--takeover 0 --acid-pulse 2.5", "--acid-pulse"),
  )
  expect run(arguments) == 2 and Stdout.out == ""
  expect Log.lines.any(line => line.contains(complaint))
}

test "a day in the default tank" {
  expect run("--takeover 30 --every 720") == 0
  expect Stdout.out == """
    * marks pulses that differ. A pulse in brackets is a shadow, and didn't run.

                       old controller               new controller
      minute day time     EC    pH  pulse              EC    pH  pulse
    *      0   1 00:00  1102  6.51  nutrient 10 mL    1102  6.51  (nutrient 30 mL)
    *      5   1 00:05  1103  6.50  nutrient 10 mL    1103  6.50  (nutrient 30 mL)
    *     10   1 00:10  1106  6.50  nutrient 10 mL    1106  6.50  (nutrient 30 mL)
    *     15   1 00:15  1127  6.49  nutrient 10 mL    1127  6.49  (nutrient 30 mL)
    *     20   1 00:20  1158  6.50  nutrient 10 mL    1158  6.50  (nutrient 30 mL)
    *     25   1 00:25  1197  6.50  nutrient 10 mL    1197  6.50  (nutrient 23 mL)
    *     30   1 00:30  1236  6.51  nutrient 10 mL    1236  6.51  nutrient 13 mL    takeover
    *     35   1 00:35  1275  6.51  nutrient 10 mL    1275  6.51  -
    *     40   1 00:40  1315  6.51  nutrient 10 mL    1317  6.51  -
    *     45   1 00:45  1354  6.51  nutrient 10 mL    1352  6.51  -
    *     50   1 00:50  1394  6.52  -                 1377  6.52  acid 15 mL
    *     55   1 00:55  1432  6.51  -                 1385  6.51  acid 15 mL
    *     60   1 01:00  1467  6.52  -                 1390  6.49  acid 15 mL
    *     65   1 01:05  1485  6.51  acid 5 mL         1387  6.41  acid 13 mL
    *     70   1 01:10  1494  6.51  acid 5 mL         1388  6.30  -
    *     75   1 01:15  1498  6.51  acid 5 mL         1390  6.16  -
    *     80   1 01:20  1497  6.47  acid 5 mL         1389  6.03  -
    *     85   1 01:25  1497  6.45  acid 5 mL         1389  5.97  -
    *     90   1 01:30  1496  6.40  acid 5 mL         1388  5.94  -
    *     95   1 01:35  1497  6.35  acid 5 mL         1389  5.94  -
    *    100   1 01:40  1497  6.31  acid 5 mL         1389  5.95  acid 4 mL
    *    105   1 01:45  1497  6.25  acid 5 mL         1389  5.94  -
    *    110   1 01:50  1497  6.20  acid 5 mL         1389  5.93  -
    *    115   1 01:55  1497  6.15  acid 5 mL         1389  5.92  -
    *    120   1 02:00  1495  6.10  acid 5 mL         1387  5.90  -
    *    125   1 02:05  1495  6.05  acid 5 mL         1387  5.90  -
    *    130   1 02:10  1493  6.00  acid 5 mL         1385  5.90  -
    *    135   1 02:15  1494  5.95  acid 5 mL         1385  5.90  -
    *    160   1 02:40  1493  5.79  -                 1385  5.92  nutrient 5 mL
    *    300   1 05:00  1489  5.80  -                 1401  5.94  acid 4 mL
    *    450   1 07:30  1477  5.83  -                 1390  5.93  acid 4 mL
    *    475   1 07:55  1475  5.84  -                 1388  5.89  nutrient 4 mL
    *    480   1 08:00  1476  5.85  -                 1389  5.90  nutrient 10 mL    top-up 3.36 L
    *    500   1 08:20  1440  5.90  -                 1403  5.94  acid 6 mL
    *    705   1 11:45  1423  5.95  acid 5 mL         1395  5.94  -
         720   1 12:00  1421  5.87  -                 1394  5.89  -
    *    735   1 12:15  1416  5.84  -                 1389  5.88  nutrient 5 mL
    *    945   1 15:45  1407  5.89  -                 1399  5.93  acid 4 mL
    *   1120   1 18:40  1398  5.93  -                 1391  5.93  acid 4 mL
    *   1175   1 19:35  1396  5.94  acid 5 mL         1389  5.90  -
    *   1180   1 19:40  1397  5.94  acid 5 mL         1390  5.90  -
    *   1220   1 20:20  1393  5.82  -                 1386  5.88  nutrient 4 mL
    *   1265   1 21:05  1389  5.84  nutrient 10 mL    1399  5.90  -
    *   1365   1 22:45  1431  5.87  -                 1399  5.93  acid 4 mL

      day 1, old: nutrient 110 of 200 mL, acid 95 of 150 mL, EC 1101 to 1499, pH 5.77 to 6.52
      day 1, new: nutrient 101 of 200 mL, acid 93 of 150 mL, EC 1101 to 1414, pH 5.87 to 6.52


    """
}

test "a day in a small tank, with small pulses" {
  expect run("--takeover 12 --every 720 --tank 40 --drink 6.5 --nutrient-pulse 4 --acid-pulse 2")
    == 0
  expect Stdout.out == """
    * marks pulses that differ. A pulse in brackets is a shadow, and didn't run.

                       old controller               new controller
      minute day time     EC    pH  pulse              EC    pH  pulse
    *      0   1 00:00  1102  6.51  nutrient 4 mL     1102  6.51  (nutrient 12 mL)
    *      5   1 00:05  1103  6.50  nutrient 4 mL     1103  6.50  (nutrient 12 mL)
    *     10   1 00:10  1106  6.50  nutrient 4 mL     1106  6.50  (nutrient 12 mL)
          12   1 00:12  1115  6.50  -                 1115  6.50  -                 takeover
    *     15   1 00:15  1127  6.49  nutrient 4 mL     1127  6.49  nutrient 12 mL
    *     20   1 00:20  1158  6.50  nutrient 4 mL     1158  6.50  nutrient 5 mL
    *     25   1 00:25  1197  6.50  nutrient 4 mL     1211  6.50  -
    *     30   1 00:30  1235  6.51  nutrient 4 mL     1275  6.51  -
    *     35   1 00:35  1274  6.51  nutrient 4 mL     1336  6.51  -
    *     40   1 00:40  1314  6.51  nutrient 4 mL     1372  6.51  acid 6 mL
    *     45   1 00:45  1353  6.51  nutrient 4 mL     1383  6.51  acid 6 mL
    *     50   1 00:50  1393  6.52  -                 1386  6.49  acid 6 mL
    *     55   1 00:55  1431  6.51  -                 1385  6.41  acid 5 mL
    *     65   1 01:05  1484  6.51  acid 2 mL         1384  6.15  -
    *     70   1 01:10  1493  6.51  acid 2 mL         1385  6.04  -
    *     75   1 01:15  1496  6.51  acid 2 mL         1386  5.98  -
    *     80   1 01:20  1496  6.47  acid 2 mL         1385  5.94  -
    *     85   1 01:25  1495  6.45  acid 2 mL         1384  5.95  acid 1 mL
    *     90   1 01:30  1494  6.40  acid 2 mL         1383  5.94  -
    *     95   1 01:35  1495  6.35  acid 2 mL         1384  5.94  -
    *    100   1 01:40  1495  6.31  acid 2 mL         1384  5.93  -
    *    105   1 01:45  1495  6.25  acid 2 mL         1384  5.93  nutrient 1 mL
    *    110   1 01:50  1494  6.20  acid 2 mL         1384  5.92  -
    *    115   1 01:55  1495  6.15  acid 2 mL         1386  5.92  -
    *    120   1 02:00  1492  6.10  acid 2 mL         1386  5.92  -
    *    125   1 02:05  1492  6.05  acid 2 mL         1389  5.92  -
    *    130   1 02:10  1490  6.00  acid 2 mL         1389  5.92  -
    *    135   1 02:15  1490  5.95  acid 2 mL         1390  5.92  -
    *    185   1 03:05  1487  5.77  -                 1387  5.92  nutrient 1 mL
    *    205   1 03:25  1486  5.78  -                 1394  5.94  acid 1 mL
    *    255   1 04:15  1479  5.79  -                 1389  5.92  nutrient 1 mL
    *    275   1 04:35  1478  5.80  -                 1397  5.93  acid 1 mL
    *    360   1 06:00  1475  5.82  -                 1396  5.93  acid 1 mL
    *    390   1 06:30  1468  5.81  -                 1390  5.89  nutrient 1 mL
    *    480   1 08:00  1461  5.85  -                 1394  5.92  nutrient 8 mL     top-up 2.17 L
    *    500   1 08:20  1404  5.92  -                 1404  5.99  acid 5 mL
    *    510   1 08:30  1389  5.93  nutrient 4 mL     1405  5.98  -
    *    515   1 08:35  1389  5.94  nutrient 4 mL     1405  5.95  -
    *    540   1 09:00  1466  5.94  acid 2 mL         1404  5.89  -
    *    545   1 09:05  1468  5.94  acid 2 mL         1404  5.89  -
    *    685   1 11:25  1453  5.86  -                 1390  5.91  nutrient 2 mL
         720   1 12:00  1454  5.87  -                 1411  5.92  -
    *    780   1 13:00  1449  5.88  -                 1406  5.93  acid 2 mL
    *    985   1 16:25  1427  5.91  -                 1385  5.91  nutrient 2 mL
    *   1025   1 17:05  1426  5.93  -                 1405  5.93  acid 1 mL
    *   1040   1 17:20  1426  5.94  acid 2 mL         1405  5.92  -
    *   1105   1 18:25  1422  5.89  -                 1401  5.92  acid 1 mL
    *   1220   1 20:20  1408  5.90  -                 1387  5.90  nutrient 2 mL
    *   1245   1 20:45  1410  5.92  -                 1410  5.92  acid 1 mL
    *   1275   1 21:15  1405  5.94  acid 2 mL         1406  5.91  -
    *   1280   1 21:20  1407  5.94  acid 2 mL         1408  5.91  -
    *   1365   1 22:45  1399  5.84  -                 1400  5.92  acid 1 mL

      day 1, old: nutrient 48 of 200 mL, acid 40 of 150 mL, EC 1101 to 1497, pH 5.76 to 6.52
      day 1, new: nutrient 47 of 200 mL, acid 38 of 150 mL, EC 1101 to 1413, pH 5.87 to 6.52


    """
}

test "a day in a large tank that mixes slowly, with strong doses" {
  expect run(
    "--takeover 22 --every 720 --tank 400 --drink 37.25 --mixing 47 --nutrient-strength 750"
      + " --acid-strength 2.5 --nutrient-pulse 20 --acid-pulse 12 --acid-limit 120"
  ) == 0
  expect Stdout.out == """
    * marks pulses that differ. A pulse in brackets is a shadow, and didn't run.

                       old controller               new controller
      minute day time     EC    pH  pulse              EC    pH  pulse
    *      0   1 00:00  1102  6.51  nutrient 20 mL    1102  6.51  (nutrient 60 mL)
    *      5   1 00:05  1103  6.50  nutrient 20 mL    1103  6.50  (nutrient 60 mL)
    *     10   1 00:10  1102  6.50  nutrient 20 mL    1102  6.50  (nutrient 60 mL)
    *     15   1 00:15  1110  6.49  nutrient 20 mL    1110  6.49  (nutrient 60 mL)
    *     20   1 00:20  1120  6.50  nutrient 20 mL    1120  6.50  (nutrient 60 mL)
          22   1 00:22  1127  6.50  -                 1127  6.50  -                 takeover
    *     25   1 00:25  1135  6.50  nutrient 20 mL    1135  6.50  nutrient 58 mL
    *     30   1 00:30  1154  6.51  nutrient 20 mL    1154  6.51  -
    *     35   1 00:35  1178  6.51  nutrient 20 mL    1182  6.51  -
    *     40   1 00:40  1206  6.51  nutrient 20 mL    1216  6.51  -
    *     45   1 00:45  1237  6.51  nutrient 20 mL    1249  6.51  -
    *     75   1 01:15  1428  6.52  -                 1391  6.52  acid 36 mL
    *     80   1 01:20  1445  6.51  -                 1393  6.51  acid 36 mL
    *     85   1 01:25  1458  6.52  -                 1394  6.51  acid 25 mL
    *     95   1 01:35  1471  6.52  acid 12 mL        1393  6.41  -
    *    100   1 01:40  1473  6.53  acid 12 mL        1394  6.34  -
    *    105   1 01:45  1473  6.52  acid 12 mL        1394  6.27  -
    *    110   1 01:50  1473  6.51  acid 12 mL        1394  6.19  -
    *    115   1 01:55  1473  6.48  acid 12 mL        1394  6.12  -
    *    120   1 02:00  1471  6.45  acid 12 mL        1392  6.05  -
    *    125   1 02:05  1471  6.42  acid 12 mL        1392  5.99  -
    *    130   1 02:10  1469  6.37  acid 12 mL        1390  5.94  -
    *    135   1 02:15  1470  6.31  acid 12 mL        1391  5.93  -
    *    140   1 02:20  1472  6.25  acid 12 mL        1393  5.93  -
    *    230   1 03:50  1467  5.79  -                 1388  5.94  acid 7 mL
    *    280   1 04:40  1467  5.80  -                 1389  5.90  nutrient 10 mL
    *    405   1 06:45  1456  5.83  -                 1397  5.94  acid 7 mL
    *    480   1 08:00  1454  5.85  -                 1395  5.91  nutrient 27 mL    top-up 12.42 L
    *    530   1 08:50  1414  5.89  -                 1406  5.94  acid 7 mL
    *    590   1 09:50  1409  5.92  -                 1402  5.93  acid 2 mL
         720   1 12:00  1404  5.93  -                 1397  5.93  -
    *    845   1 14:05  1396  5.96  -                 1389  5.96  nutrient 5 mL

      day 1, old: nutrient 200 of 200 mL, acid 120 of 120 mL, EC 1101 to 1474, pH 5.78 to 6.53
      day 1, new: nutrient 200 of 200 mL, acid 120 of 120 mL, EC 1101 to 1407, pH 5.88 to 6.52


    """
}

test "a day in a thirsty tank, with outages" {
  expect run(
    "--takeover 0 --every 720 --tank 40 --drink 20 --mixing 30 --start-ec 900 --outage 0-300"
      + " --outage 483-484"
  ) == 0
  expect Stdout.out == """
    * marks pulses that differ. A pulse in brackets is a shadow, and didn't run.

                       old controller               new controller
      minute day time     EC    pH  pulse              EC    pH  pulse
           0   1 00:00 stale stale  -                stale stale  -                 takeover, sensors out
    *    300   1 05:00   857  6.56  nutrient 10 mL     857  6.56  nutrient 30 mL    sensors back
    *    305   1 05:05   853  6.56  nutrient 10 mL     853  6.56  nutrient 18 mL
    *    310   1 05:10   862  6.56  nutrient 10 mL     887  6.56  -
    *    315   1 05:15   892  6.57  nutrient 10 mL     965  6.57  -
    *    320   1 05:20   946  6.56  nutrient 10 mL    1067  6.56  -
    *    325   1 05:25  1023  6.56  nutrient 10 mL    1174  6.56  -
    *    330   1 05:30  1120  6.56  nutrient 10 mL    1280  6.56  -
    *    335   1 05:35  1230  6.57  nutrient 10 mL    1351  6.57  acid 15 mL
    *    340   1 05:40  1340  6.57  nutrient 10 mL    1375  6.57  -
    *    365   1 06:05  1806  6.56  -                 1381  6.19  nutrient 1 mL
    *    370   1 06:10  1837  6.57  acid 5 mL         1377  6.16  -
    *    375   1 06:15  1847  6.57  acid 5 mL         1374  6.15  -
    *    380   1 06:20  1851  6.55  acid 5 mL         1378  6.15  -
    *    385   1 06:25  1849  6.51  acid 5 mL         1377  6.14  -
    *    390   1 06:30  1845  6.44  acid 5 mL         1376  6.14  nutrient 1 mL
    *    395   1 06:35  1845  6.35  acid 5 mL         1379  6.15  -
    *    400   1 06:40  1843  6.23  acid 5 mL         1379  6.15  -
    *    405   1 06:45  1840  6.10  acid 5 mL         1379  6.16  -
    *    410   1 06:50  1838  5.95  acid 5 mL         1380  6.16  -
    *    420   1 07:00  1835  5.65  -                 1383  6.16  acid 8 mL
    *    450   1 07:30  1823  5.28  -                 1375  5.96  nutrient 2 mL
    *    480   1 08:00  1813  5.30  -                 1389  5.94  nutrient 21 mL    top-up 6.67 L
         483   1 08:03 stale stale  -                stale stale  -                 sensors out
         484   1 08:04  1810  5.31  -                 1389  5.95  -                 sensors back
    *    510   1 08:30  1560  5.61  -                 1392  6.16  acid 10 mL
    *    545   1 09:05  1524  5.66  -                 1387  5.95  acid 1 mL
    *    575   1 09:35  1516  5.66  -                 1379  5.92  nutrient 2 mL
    *    620   1 10:20  1504  5.67  -                 1389  5.93  nutrient 1 mL
    *    655   1 10:55  1491  5.66  -                 1387  5.92  nutrient 2 mL
    *    685   1 11:25  1483  5.68  -                 1399  5.94  acid 2 mL
         720   1 12:00  1476  5.69  -                 1396  5.89  -
    *    735   1 12:15  1468  5.69  -                 1388  5.90  nutrient 1 mL
    *    785   1 13:05  1455  5.70  -                 1386  5.90  nutrient 2 mL
    *    840   1 14:00  1445  5.72  -                 1399  5.93  acid 1 mL
    *    870   1 14:30  1434  5.72  -                 1389  5.89  nutrient 1 mL
    *    910   1 15:10  1422  5.72  -                 1389  5.89  nutrient 1 mL
    *    945   1 15:45  1408  5.74  -                 1387  5.92  nutrient 2 mL
    *   1025   1 17:05  1387  5.75  nutrient 10 mL    1390  5.92  nutrient 1 mL
    *   1030   1 17:10  1385  5.75  nutrient 10 mL    1388  5.93  -
    *   1055   1 17:35  1576  5.75  -                 1396  5.93  acid 1 mL
    *   1085   1 18:05  1619  5.76  -                 1387  5.91  nutrient 1 mL
    *   1110   1 18:30  1607  5.76  -                 1385  5.91  nutrient 1 mL
    *   1145   1 19:05  1595  5.76  -                 1391  5.91  nutrient 1 mL
    *   1175   1 19:35  1583  5.79  -                 1393  5.93  acid 1 mL
    *   1205   1 20:05  1577  5.77  -                 1389  5.90  nutrient 1 mL
    *   1240   1 20:40  1563  5.79  -                 1390  5.90  nutrient 1 mL
    *   1265   1 21:05  1548  5.80  -                 1386  5.91  nutrient 1 mL
    *   1295   1 21:35  1540  5.81  -                 1396  5.92  acid 1 mL
    *   1325   1 22:05  1531  5.81  -                 1389  5.89  nutrient 1 mL
    *   1360   1 22:40  1519  5.82  -                 1392  5.89  nutrient 1 mL
    *   1400   1 23:20  1500  5.82  -                 1389  5.90  nutrient 1 mL

      day 1, old: nutrient 110 of 200 mL, acid 45 of 150 mL, EC 852 to 1852, pH 5.27 to 6.58
      day 1, new: nutrient 95 of 200 mL, acid 40 of 150 mL, EC 852 to 1408, pH 5.88 to 6.58


    """
}

test "a day in a tank too small for 1 mL of its nutrient" {
  expect run(
    "--takeover 0 --every 720 --tank 10 --drink 1 --mixing 10 --nutrient-strength 5000"
      + " --nutrient-pulse 1 --acid-pulse 1"
  ) == 0
  expect Stdout.out == """
    * marks pulses that differ. A pulse in brackets is a shadow, and didn't run.

                       old controller               new controller
      minute day time     EC    pH  pulse              EC    pH  pulse
    *      0   1 00:00  1102  6.51  nutrient 1 mL     1102  6.51  acid 3 mL         takeover
    *      5   1 00:05  1103  6.50  nutrient 1 mL     1103  6.50  acid 2 mL
    *     10   1 00:10  1371  6.50  nutrient 1 mL     1099  6.34  -
    *     25   1 00:25  2531  6.50  acid 1 mL         1100  6.00  -
    *     30   1 00:30  2583  6.45  acid 1 mL         1100  5.95  -
    *     35   1 00:35  2595  6.37  acid 1 mL         1099  5.92  -
    *     40   1 00:40  2598  6.27  acid 1 mL         1099  5.91  -
    *     45   1 00:45  2597  6.17  acid 1 mL         1097  5.91  -
    *     50   1 00:50  2596  6.08  acid 1 mL         1097  5.92  -
    *     55   1 00:55  2595  5.97  acid 1 mL         1096  5.91  -
    *    360   1 06:00  2572  5.78  -                 1089  5.98  acid 1 mL
         480   1 08:00  2558  5.80  -                 1082  5.90  -                 top-up 0.33 L
    *    615   1 10:15  2472  5.88  -                 1051  5.98  acid 1 mL
         720   1 12:00  2459  5.89  -                 1044  5.89  -
    *    905   1 15:05  2445  5.94  acid 1 mL         1039  5.94  -
    *   1120   1 18:40  2421  5.88  -                 1026  5.98  acid 1 mL
    *   1390   1 23:10  2403  5.94  acid 1 mL         1021  5.93  -

      day 1, old: nutrient 3 of 200 mL, acid 10 of 150 mL, EC 1101 to 2600, pH 5.70 to 6.51
      day 1, new: nutrient 0 of 200 mL, acid 9 of 150 mL, EC 1015 to 1104, pH 5.86 to 6.51


    """
}

test "a day with a hand-back between checks, while the new controller's doses are mixing" {
  expect run("--takeover 0 --hand-back 12 --every 720 --nutrient-limit 400") == 0
  expect Stdout.out == """
    * marks pulses that differ. A pulse in brackets is a shadow, and didn't run.

                       old controller               new controller
      minute day time     EC    pH  pulse              EC    pH  pulse
    *      0   1 00:00  1102  6.51  nutrient 10 mL    1102  6.51  nutrient 30 mL    takeover
    *      5   1 00:05  1103  6.50  nutrient 10 mL    1103  6.50  nutrient 30 mL
    *     10   1 00:10  1106  6.50  nutrient 10 mL    1121  6.50  nutrient 13 mL
          12   1 00:12  1115  6.50  -                 1143  6.50  -                 hand-back
    *     30   1 00:30  1236  6.51  nutrient 10 mL    1401  6.51  -
    *     35   1 00:35  1275  6.51  nutrient 10 mL    1446  6.51  -
    *     40   1 00:40  1315  6.51  nutrient 10 mL    1479  6.51  -
    *     45   1 00:45  1354  6.51  nutrient 10 mL    1499  6.51  acid 5 mL
    *     50   1 00:50  1394  6.52  -                 1507  6.52  acid 5 mL
    *     55   1 00:55  1432  6.51  -                 1507  6.50  acid 5 mL
    *     60   1 01:00  1467  6.52  -                 1510  6.48  acid 5 mL
    *    120   1 02:00  1495  6.10  acid 5 mL         1507  5.90  -
    *    125   1 02:05  1495  6.05  acid 5 mL         1506  5.85  -
    *    130   1 02:10  1493  6.00  acid 5 mL         1505  5.81  -
    *    135   1 02:15  1494  5.95  acid 5 mL         1505  5.78  -
         480   1 08:00  1476  5.85  -                 1487  5.85  -                 top-up 3.36 L
    *    645   1 10:45  1422  5.93  -                 1433  5.94  acid 5 mL
    *    700   1 11:40  1427  5.95  acid 5 mL         1438  5.90  -
    *    705   1 11:45  1423  5.95  acid 5 mL         1434  5.90  -
         720   1 12:00  1421  5.87  -                 1432  5.89  -
    *    905   1 15:05  1414  5.89  -                 1424  5.94  acid 5 mL
    *   1265   1 21:05  1389  5.84  nutrient 10 mL    1400  5.84  -

      day 1, old: nutrient 110 of 400 mL, acid 95 of 150 mL, EC 1101 to 1499, pH 5.77 to 6.52
      day 1, new: nutrient 103 of 400 mL, acid 95 of 150 mL, EC 1101 to 1510, pH 5.76 to 6.52


    """
}

test "a day with a hand-back on a settled tank" {
  expect run("--takeover 30 --hand-back 360 --every 720") == 0
  expect Stdout.out == """
    * marks pulses that differ. A pulse in brackets is a shadow, and didn't run.

                       old controller               new controller
      minute day time     EC    pH  pulse              EC    pH  pulse
    *      0   1 00:00  1102  6.51  nutrient 10 mL    1102  6.51  (nutrient 30 mL)
    *      5   1 00:05  1103  6.50  nutrient 10 mL    1103  6.50  (nutrient 30 mL)
    *     10   1 00:10  1106  6.50  nutrient 10 mL    1106  6.50  (nutrient 30 mL)
    *     15   1 00:15  1127  6.49  nutrient 10 mL    1127  6.49  (nutrient 30 mL)
    *     20   1 00:20  1158  6.50  nutrient 10 mL    1158  6.50  (nutrient 30 mL)
    *     25   1 00:25  1197  6.50  nutrient 10 mL    1197  6.50  (nutrient 23 mL)
    *     30   1 00:30  1236  6.51  nutrient 10 mL    1236  6.51  nutrient 13 mL    takeover
    *     35   1 00:35  1275  6.51  nutrient 10 mL    1275  6.51  -
    *     40   1 00:40  1315  6.51  nutrient 10 mL    1317  6.51  -
    *     45   1 00:45  1354  6.51  nutrient 10 mL    1352  6.51  -
    *     50   1 00:50  1394  6.52  -                 1377  6.52  acid 15 mL
    *     55   1 00:55  1432  6.51  -                 1385  6.51  acid 15 mL
    *     60   1 01:00  1467  6.52  -                 1390  6.49  acid 15 mL
    *     65   1 01:05  1485  6.51  acid 5 mL         1387  6.41  acid 13 mL
    *     70   1 01:10  1494  6.51  acid 5 mL         1388  6.30  -
    *     75   1 01:15  1498  6.51  acid 5 mL         1390  6.16  -
    *     80   1 01:20  1497  6.47  acid 5 mL         1389  6.03  -
    *     85   1 01:25  1497  6.45  acid 5 mL         1389  5.97  -
    *     90   1 01:30  1496  6.40  acid 5 mL         1388  5.94  -
    *     95   1 01:35  1497  6.35  acid 5 mL         1389  5.94  -
    *    100   1 01:40  1497  6.31  acid 5 mL         1389  5.95  acid 4 mL
    *    105   1 01:45  1497  6.25  acid 5 mL         1389  5.94  -
    *    110   1 01:50  1497  6.20  acid 5 mL         1389  5.93  -
    *    115   1 01:55  1497  6.15  acid 5 mL         1389  5.92  -
    *    120   1 02:00  1495  6.10  acid 5 mL         1387  5.90  -
    *    125   1 02:05  1495  6.05  acid 5 mL         1387  5.90  -
    *    130   1 02:10  1493  6.00  acid 5 mL         1385  5.90  -
    *    135   1 02:15  1494  5.95  acid 5 mL         1385  5.90  -
    *    160   1 02:40  1493  5.79  -                 1385  5.92  nutrient 5 mL
    *    300   1 05:00  1489  5.80  -                 1401  5.94  acid 4 mL
         360   1 06:00  1485  5.83  -                 1398  5.92  -                 hand-back
    *    455   1 07:35  1480  5.84  -                 1394  5.94  acid 5 mL
    *    475   1 07:55  1475  5.84  -                 1388  5.89  nutrient 10 mL
    *    480   1 08:00  1476  5.85  -                 1389  5.89  nutrient 10 mL    top-up 3.36 L
    *    510   1 08:30  1431  5.90  -                 1426  5.94  acid 5 mL
    *    515   1 08:35  1431  5.91  -                 1427  5.95  acid 5 mL
    *    520   1 08:40  1432  5.91  -                 1428  5.94  acid 5 mL
    *    700   1 11:40  1427  5.95  acid 5 mL         1423  5.83  -
    *    705   1 11:45  1423  5.95  acid 5 mL         1419  5.84  -
         720   1 12:00  1421  5.87  -                 1418  5.83  -
    *   1175   1 19:35  1396  5.94  acid 5 mL         1392  5.93  -
    *   1180   1 19:40  1397  5.94  acid 5 mL         1393  5.93  -
    *   1220   1 20:20  1393  5.82  -                 1389  5.92  nutrient 10 mL
    *   1255   1 20:55  1394  5.85  -                 1432  5.95  acid 5 mL
    *   1260   1 21:00  1394  5.84  -                 1433  5.94  acid 5 mL
    *   1265   1 21:05  1389  5.84  nutrient 10 mL    1428  5.93  -

      day 1, old: nutrient 110 of 200 mL, acid 95 of 150 mL, EC 1101 to 1499, pH 5.77 to 6.52
      day 1, new: nutrient 108 of 200 mL, acid 96 of 150 mL, EC 1101 to 1434, pH 5.79 to 6.52


    """
}

test "a day with a hand-back in the minute of a top-up and an outage" {
  expect run("--takeover 30 --hand-back 480 --every 720 --outage 480-497 --nutrient-limit 300") == 0
  expect Stdout.out == """
    * marks pulses that differ. A pulse in brackets is a shadow, and didn't run.

                       old controller               new controller
      minute day time     EC    pH  pulse              EC    pH  pulse
    *      0   1 00:00  1102  6.51  nutrient 10 mL    1102  6.51  (nutrient 30 mL)
    *      5   1 00:05  1103  6.50  nutrient 10 mL    1103  6.50  (nutrient 30 mL)
    *     10   1 00:10  1106  6.50  nutrient 10 mL    1106  6.50  (nutrient 30 mL)
    *     15   1 00:15  1127  6.49  nutrient 10 mL    1127  6.49  (nutrient 30 mL)
    *     20   1 00:20  1158  6.50  nutrient 10 mL    1158  6.50  (nutrient 30 mL)
    *     25   1 00:25  1197  6.50  nutrient 10 mL    1197  6.50  (nutrient 23 mL)
    *     30   1 00:30  1236  6.51  nutrient 10 mL    1236  6.51  nutrient 13 mL    takeover
    *     35   1 00:35  1275  6.51  nutrient 10 mL    1275  6.51  -
    *     40   1 00:40  1315  6.51  nutrient 10 mL    1317  6.51  -
    *     45   1 00:45  1354  6.51  nutrient 10 mL    1352  6.51  -
    *     50   1 00:50  1394  6.52  -                 1377  6.52  acid 15 mL
    *     55   1 00:55  1432  6.51  -                 1385  6.51  acid 15 mL
    *     60   1 01:00  1467  6.52  -                 1390  6.49  acid 15 mL
    *     65   1 01:05  1485  6.51  acid 5 mL         1387  6.41  acid 13 mL
    *     70   1 01:10  1494  6.51  acid 5 mL         1388  6.30  -
    *     75   1 01:15  1498  6.51  acid 5 mL         1390  6.16  -
    *     80   1 01:20  1497  6.47  acid 5 mL         1389  6.03  -
    *     85   1 01:25  1497  6.45  acid 5 mL         1389  5.97  -
    *     90   1 01:30  1496  6.40  acid 5 mL         1388  5.94  -
    *     95   1 01:35  1497  6.35  acid 5 mL         1389  5.94  -
    *    100   1 01:40  1497  6.31  acid 5 mL         1389  5.95  acid 4 mL
    *    105   1 01:45  1497  6.25  acid 5 mL         1389  5.94  -
    *    110   1 01:50  1497  6.20  acid 5 mL         1389  5.93  -
    *    115   1 01:55  1497  6.15  acid 5 mL         1389  5.92  -
    *    120   1 02:00  1495  6.10  acid 5 mL         1387  5.90  -
    *    125   1 02:05  1495  6.05  acid 5 mL         1387  5.90  -
    *    130   1 02:10  1493  6.00  acid 5 mL         1385  5.90  -
    *    135   1 02:15  1494  5.95  acid 5 mL         1385  5.90  -
    *    160   1 02:40  1493  5.79  -                 1385  5.92  nutrient 5 mL
    *    300   1 05:00  1489  5.80  -                 1401  5.94  acid 4 mL
    *    450   1 07:30  1477  5.83  -                 1390  5.93  acid 4 mL
    *    475   1 07:55  1475  5.84  -                 1388  5.89  nutrient 4 mL
         480   1 08:00 stale stale  -                stale stale  -                 hand-back, top-up 3.36 L, sensors out
         497   1 08:17  1434  5.90  -                 1365  5.94  -                 sensors back
    *    500   1 08:20  1435  5.91  -                 1367  5.95  nutrient 10 mL
    *    505   1 08:25  1433  5.89  -                 1365  5.94  nutrient 10 mL
    *    510   1 08:30  1430  5.90  -                 1369  5.95  nutrient 10 mL
    *    515   1 08:35  1430  5.91  -                 1389  5.96  nutrient 10 mL
    *    535   1 08:55  1427  5.90  -                 1509  5.95  acid 5 mL
    *    540   1 09:00  1430  5.91  -                 1520  5.96  acid 5 mL
    *    545   1 09:05  1430  5.91  -                 1522  5.95  acid 5 mL
    *    700   1 11:40  1427  5.95  acid 5 mL         1519  5.84  -
    *    705   1 11:45  1423  5.95  acid 5 mL         1515  5.85  -
         720   1 12:00  1421  5.87  -                 1513  5.84  -
    *   1265   1 21:05  1389  5.84  nutrient 10 mL    1480  5.84  -

      day 1, old: nutrient 110 of 300 mL, acid 95 of 150 mL, EC 1101 to 1499, pH 5.77 to 6.52
      day 1, new: nutrient 122 of 300 mL, acid 95 of 150 mL, EC 1101 to 1524, pH 5.80 to 6.52


    """
}

test "a hand-back on the second day, in a small tank" {
  expect run(
    "--takeover 12 --hand-back 1700 --days 2 --every 1440 --tank 40 --drink 6.5"
      + " --nutrient-pulse 4 --acid-pulse 2"
  ) == 0
  expect Stdout.out == """
    * marks pulses that differ. A pulse in brackets is a shadow, and didn't run.

                       old controller               new controller
      minute day time     EC    pH  pulse              EC    pH  pulse
    *      0   1 00:00  1102  6.51  nutrient 4 mL     1102  6.51  (nutrient 12 mL)
    *      5   1 00:05  1103  6.50  nutrient 4 mL     1103  6.50  (nutrient 12 mL)
    *     10   1 00:10  1106  6.50  nutrient 4 mL     1106  6.50  (nutrient 12 mL)
          12   1 00:12  1115  6.50  -                 1115  6.50  -                 takeover
    *     15   1 00:15  1127  6.49  nutrient 4 mL     1127  6.49  nutrient 12 mL
    *     20   1 00:20  1158  6.50  nutrient 4 mL     1158  6.50  nutrient 5 mL
    *     25   1 00:25  1197  6.50  nutrient 4 mL     1211  6.50  -
    *     30   1 00:30  1235  6.51  nutrient 4 mL     1275  6.51  -
    *     35   1 00:35  1274  6.51  nutrient 4 mL     1336  6.51  -
    *     40   1 00:40  1314  6.51  nutrient 4 mL     1372  6.51  acid 6 mL
    *     45   1 00:45  1353  6.51  nutrient 4 mL     1383  6.51  acid 6 mL
    *     50   1 00:50  1393  6.52  -                 1386  6.49  acid 6 mL
    *     55   1 00:55  1431  6.51  -                 1385  6.41  acid 5 mL
    *     65   1 01:05  1484  6.51  acid 2 mL         1384  6.15  -
    *     70   1 01:10  1493  6.51  acid 2 mL         1385  6.04  -
    *     75   1 01:15  1496  6.51  acid 2 mL         1386  5.98  -
    *     80   1 01:20  1496  6.47  acid 2 mL         1385  5.94  -
    *     85   1 01:25  1495  6.45  acid 2 mL         1384  5.95  acid 1 mL
    *     90   1 01:30  1494  6.40  acid 2 mL         1383  5.94  -
    *     95   1 01:35  1495  6.35  acid 2 mL         1384  5.94  -
    *    100   1 01:40  1495  6.31  acid 2 mL         1384  5.93  -
    *    105   1 01:45  1495  6.25  acid 2 mL         1384  5.93  nutrient 1 mL
    *    110   1 01:50  1494  6.20  acid 2 mL         1384  5.92  -
    *    115   1 01:55  1495  6.15  acid 2 mL         1386  5.92  -
    *    120   1 02:00  1492  6.10  acid 2 mL         1386  5.92  -
    *    125   1 02:05  1492  6.05  acid 2 mL         1389  5.92  -
    *    130   1 02:10  1490  6.00  acid 2 mL         1389  5.92  -
    *    135   1 02:15  1490  5.95  acid 2 mL         1390  5.92  -
    *    185   1 03:05  1487  5.77  -                 1387  5.92  nutrient 1 mL
    *    205   1 03:25  1486  5.78  -                 1394  5.94  acid 1 mL
    *    255   1 04:15  1479  5.79  -                 1389  5.92  nutrient 1 mL
    *    275   1 04:35  1478  5.80  -                 1397  5.93  acid 1 mL
    *    360   1 06:00  1475  5.82  -                 1396  5.93  acid 1 mL
    *    390   1 06:30  1468  5.81  -                 1390  5.89  nutrient 1 mL
    *    480   1 08:00  1461  5.85  -                 1394  5.92  nutrient 8 mL     top-up 2.17 L
    *    500   1 08:20  1404  5.92  -                 1404  5.99  acid 5 mL
    *    510   1 08:30  1389  5.93  nutrient 4 mL     1405  5.98  -
    *    515   1 08:35  1389  5.94  nutrient 4 mL     1405  5.95  -
    *    540   1 09:00  1466  5.94  acid 2 mL         1404  5.89  -
    *    545   1 09:05  1468  5.94  acid 2 mL         1404  5.89  -
    *    685   1 11:25  1453  5.86  -                 1390  5.91  nutrient 2 mL
    *    780   1 13:00  1449  5.88  -                 1406  5.93  acid 2 mL
    *    985   1 16:25  1427  5.91  -                 1385  5.91  nutrient 2 mL
    *   1025   1 17:05  1426  5.93  -                 1405  5.93  acid 1 mL
    *   1040   1 17:20  1426  5.94  acid 2 mL         1405  5.92  -
    *   1105   1 18:25  1422  5.89  -                 1401  5.92  acid 1 mL
    *   1220   1 20:20  1408  5.90  -                 1387  5.90  nutrient 2 mL
    *   1245   1 20:45  1410  5.92  -                 1410  5.92  acid 1 mL
    *   1275   1 21:15  1405  5.94  acid 2 mL         1406  5.91  -
    *   1280   1 21:20  1407  5.94  acid 2 mL         1408  5.91  -
    *   1365   1 22:45  1399  5.84  -                 1400  5.92  acid 1 mL

      day 1, old: nutrient 48 of 200 mL, acid 40 of 150 mL, EC 1101 to 1497, pH 5.76 to 6.52
      day 1, new: nutrient 47 of 200 mL, acid 38 of 150 mL, EC 1101 to 1413, pH 5.87 to 6.52

        1440   2 00:00  1392  5.85  -                 1394  5.90  -
    *   1450   2 00:10  1389  5.85  nutrient 4 mL     1390  5.90  -
    *   1485   2 00:45  1429  5.86  -                 1385  5.91  nutrient 2 mL
    *   1525   2 01:25  1429  5.86  -                 1407  5.92  acid 1 mL
    *   1640   2 03:20  1414  5.90  -                 1393  5.92  acid 1 mL
        1700   2 04:20  1413  5.91  -                 1392  5.90  -                 hand-back
    *   1720   2 04:40  1410  5.89  -                 1389  5.89  nutrient 4 mL
    *   1830   2 06:30  1401  5.94  acid 2 mL         1427  5.93  -
    *   1885   2 07:25  1393  5.89  -                 1419  5.94  acid 2 mL
        1920   2 08:00  1393  5.88  -                 1418  5.88  -                 top-up 6.50 L
    *   1965   2 08:45  1373  6.14  nutrient 4 mL     1395  6.13  -
    *   1980   2 09:00  1486  6.14  -                 1488  6.14  acid 2 mL
    *   2015   2 09:35  1511  5.98  acid 2 mL         1492  5.92  -
    *   2020   2 09:40  1510  5.94  acid 2 mL         1491  5.88  -
    *   2740   2 21:40  1446  5.90  -                 1428  5.94  acid 2 mL
    *   2745   2 21:45  1447  5.89  -                 1429  5.94  acid 2 mL

      day 2, old: nutrient 36 of 200 mL, acid 18 of 150 mL, EC 1227 to 1514, pH 5.75 to 6.15
      day 2, new: nutrient 34 of 200 mL, acid 22 of 150 mL, EC 1248 to 1496, pH 5.79 to 6.15


    """
}

test "a hand-back in the run's last minute" {
  expect run("--takeover 1438 --hand-back 1439 --every 720") == 0
  expect Stdout.out == """
    * marks pulses that differ. A pulse in brackets is a shadow, and didn't run.

                       old controller               new controller
      minute day time     EC    pH  pulse              EC    pH  pulse
    *      0   1 00:00  1102  6.51  nutrient 10 mL    1102  6.51  (nutrient 30 mL)
    *      5   1 00:05  1103  6.50  nutrient 10 mL    1103  6.50  (nutrient 30 mL)
    *     10   1 00:10  1106  6.50  nutrient 10 mL    1106  6.50  (nutrient 30 mL)
    *     15   1 00:15  1127  6.49  nutrient 10 mL    1127  6.49  (nutrient 30 mL)
    *     20   1 00:20  1158  6.50  nutrient 10 mL    1158  6.50  (nutrient 30 mL)
    *     25   1 00:25  1197  6.50  nutrient 10 mL    1197  6.50  (nutrient 23 mL)
    *     30   1 00:30  1236  6.51  nutrient 10 mL    1236  6.51  (nutrient 13 mL)
    *     35   1 00:35  1275  6.51  nutrient 10 mL    1275  6.51  -
    *     40   1 00:40  1315  6.51  nutrient 10 mL    1315  6.51  -
    *     45   1 00:45  1354  6.51  nutrient 10 mL    1354  6.51  -
    *     65   1 01:05  1485  6.51  acid 5 mL         1485  6.51  (acid 15 mL)
    *     70   1 01:10  1494  6.51  acid 5 mL         1494  6.51  (acid 15 mL)
    *     75   1 01:15  1498  6.51  acid 5 mL         1498  6.51  (acid 15 mL)
    *     80   1 01:20  1497  6.47  acid 5 mL         1497  6.47  (acid 15 mL)
    *     85   1 01:25  1497  6.45  acid 5 mL         1497  6.45  (acid 15 mL)
    *     90   1 01:30  1496  6.40  acid 5 mL         1496  6.40  (acid 15 mL)
    *     95   1 01:35  1497  6.35  acid 5 mL         1497  6.35  (acid 15 mL)
    *    100   1 01:40  1497  6.31  acid 5 mL         1497  6.31  (acid 15 mL)
    *    105   1 01:45  1497  6.25  acid 5 mL         1497  6.25  (acid 15 mL)
    *    110   1 01:50  1497  6.20  acid 5 mL         1497  6.20  (acid 15 mL)
    *    115   1 01:55  1497  6.15  acid 5 mL         1497  6.15  (acid 10 mL)
    *    125   1 02:05  1495  6.05  acid 5 mL         1495  6.05  -
    *    130   1 02:10  1493  6.00  acid 5 mL         1493  6.00  -
    *    135   1 02:15  1494  5.95  acid 5 mL         1494  5.95  -
         480   1 08:00  1476  5.85  -                 1476  5.85  -                 top-up 3.36 L
    *    705   1 11:45  1423  5.95  acid 5 mL         1423  5.95  -
         720   1 12:00  1421  5.87  -                 1421  5.87  -
    *   1175   1 19:35  1396  5.94  acid 5 mL         1396  5.94  -
    *   1180   1 19:40  1397  5.94  acid 5 mL         1397  5.94  -
    *   1265   1 21:05  1389  5.84  nutrient 10 mL    1389  5.84  -
        1438   1 23:58  1427  5.88  -                 1427  5.88  -                 takeover
        1439   1 23:59  1429  5.88  -                 1429  5.88  -                 hand-back

      day 1, old: nutrient 110 of 200 mL, acid 95 of 150 mL, EC 1101 to 1499, pH 5.77 to 6.52
      day 1, new: nutrient 110 of 200 mL, acid 95 of 150 mL, EC 1101 to 1499, pH 5.77 to 6.52


    """
}

const hourly_top_ups: [u8] = embed "printouts/hourly_top_ups.txt"

test "three days with a top-up every hour" {
  expect run("--takeover 1440 --days 3 --every 1440 --drink 30 --mixing 60 {top_up_each_hour(3)}")
    == 0
  expect Stdout.out == hourly_top_ups
}

const high_target: [u8] = embed "printouts/high_target.txt"

test "three days in a thirsty tank with a high target" {
  expect run(
    "--takeover 1440 --days 3 --every 1440 --drink 50 --mixing 60 --target-ec 2400"
      + " --nutrient-limit 1000"
  ) == 0
  expect Stdout.out == high_target
}

const weak_acid: [u8] = embed "printouts/weak_acid.txt"

test "a day in which a weak acid is always due" {
  expect run(
    "--takeover 0 --every 720 --start-ec 1400 --tank 2000 --drink 200 --acid-strength 0.2"
      + " --acid-limit 5000 --nutrient-limit 5000"
  ) == 0
  expect Stdout.out == weak_acid
}

const acid_before_top_up: [u8] = embed "printouts/acid_before_top_up.txt"

test "a day with acid just before the top-up" {
  expect run("--takeover 0 --every 720 --drink 30 --start-ec 1470 --start-ph 5.90 --outage 0-465")
    == 0
  expect Stdout.out == acid_before_top_up
}

const turns_in_shadow: [u8] = embed "printouts/turns_in_shadow.txt"

test "a day whose turns go on through an outage and the takeover, up to both limits" {
  expect run(
    "--takeover 170 --every 720 --start-ec 1390 --start-ph 6.20 --tank 1937 --drink 900"
      + " --acid-strength 0.2 --acid-limit 2000 --nutrient-limit 900 --outage 100-130"
  ) == 0
  expect Stdout.out == turns_in_shadow
}

const large_top_up: [u8] = embed "printouts/large_top_up.txt"

test "two days with a large top-up and no doses" {
  expect run(
    "--takeover 0 --days 2 --drink 50 --start-ec 3000 --nutrient-limit 0 --acid-limit 0"
      + " --every 40"
  ) == 0
  expect Stdout.out == large_top_up
}

const dose_with_top_up: [u8] = embed "printouts/dose_with_top_up.txt"

test "two days whose only doses come with a large top-up" {
  expect run(
    "--takeover 0 --days 2 --every 120 --drink 50 --acid-limit 0 --nutrient-limit 30"
      + " --outage 0-1920"
  ) == 0
  expect Stdout.out == dose_with_top_up
}
