* marks pulses that differ. A pulse in brackets is a shadow, and didn't run.

                   old controller               new controller
  minute day time     EC    pH  pulse              EC    pH  pulse
*      0   1 00:00  1102  6.51  nutrient 10 mL    1102  6.51  (nutrient 30 mL)
*      5   1 00:05  1103  6.50  nutrient 10 mL    1103  6.50  (nutrient 30 mL)
*     10   1 00:10  1106  6.50  nutrient 10 mL    1106  6.50  (nutrient 30 mL)
*     15   1 00:15  1127  6.49  nutrient 10 mL    1127  6.49  (nutrient 30 mL)
*     20   1 00:20  1158  6.50  nutrient 10 mL    1158  6.50  (nutrient 30 mL)
*     25   1 00:25  1197  6.50  nutrient 10 mL    1197  6.50  (nutrient 23 mL)
*     30   1 00:30  1236  6.51  nutrient 10 mL    1236  6.51  (nutrient 13 mL)
*     35   1 00:35  1275  6.51  nutrient 10 mL    1275  6.51  -
*     40   1 00:40  1315  6.51  nutrient 10 mL    1315  6.51  -
*     45   1 00:45  1354  6.51  nutrient 10 mL    1354  6.51  -
*     65   1 01:05  1485  6.51  acid 5 mL         1485  6.51  (acid 15 mL)
*     70   1 01:10  1494  6.51  acid 5 mL         1494  6.51  (acid 15 mL)
*     75   1 01:15  1498  6.51  acid 5 mL         1498  6.51  (acid 15 mL)
*     80   1 01:20  1497  6.47  acid 5 mL         1497  6.47  (acid 15 mL)
*     85   1 01:25  1497  6.45  acid 5 mL         1497  6.45  (acid 15 mL)
*     90   1 01:30  1496  6.40  acid 5 mL         1496  6.40  (acid 15 mL)
*     95   1 01:35  1497  6.35  acid 5 mL         1497  6.35  (acid 15 mL)
*    100   1 01:40  1497  6.31  acid 5 mL         1497  6.31  (acid 15 mL)
*    105   1 01:45  1497  6.25  acid 5 mL         1497  6.25  (acid 15 mL)
*    110   1 01:50  1497  6.20  acid 5 mL         1497  6.20  (acid 15 mL)
*    115   1 01:55  1497  6.15  acid 5 mL         1497  6.15  (acid 10 mL)
*    125   1 02:05  1495  6.05  acid 5 mL         1495  6.05  -
*    130   1 02:10  1493  6.00  acid 5 mL         1493  6.00  -
*    135   1 02:15  1494  5.95  acid 5 mL         1494  5.95  -
     480   1 08:00  1476  5.85  -                 1476  5.85  -                 top-up 3.36 L
*    705   1 11:45  1423  5.95  acid 5 mL         1423  5.95  -
     720   1 12:00  1421  5.87  -                 1421  5.87  -
*   1175   1 19:35  1396  5.94  acid 5 mL         1396  5.94  -
*   1180   1 19:40  1397  5.94  acid 5 mL         1397  5.94  -
*   1265   1 21:05  1389  5.84  nutrient 10 mL    1389  5.84  -
    1438   1 23:58  1427  5.88  -                 1427  5.88  -                 takeover
    1439   1 23:59  1429  5.88  -                 1429  5.88  -                 hand-back

  day 1, old: nutrient 110 of 200 mL, acid 95 of 150 mL, EC 1101 to 1499, pH 5.77 to 6.52
  day 1, new: nutrient 110 of 200 mL, acid 95 of 150 mL, EC 1101 to 1499, pH 5.77 to 6.52

