* marks pulses that differ. A pulse in brackets is a shadow, and didn't run.

                   old controller               new controller
  minute day time     EC    pH  pulse              EC    pH  pulse
*      0   1 00:00  1102  6.51  nutrient 10 mL    1102  6.51  nutrient 30 mL    takeover
*      5   1 00:05  1103  6.50  nutrient 10 mL    1103  6.50  nutrient 30 mL
*     10   1 00:10  1106  6.50  nutrient 10 mL    1121  6.50  nutrient 13 mL
*     15   1 00:15  1127  6.49  nutrient 10 mL    1180  6.49  -
*     20   1 00:20  1158  6.50  nutrient 10 mL    1263  6.50  -
*     25   1 00:25  1197  6.50  nutrient 10 mL    1336  6.50  -
*     30   1 00:30  1236  6.51  nutrient 10 mL    1375  6.51  acid 15 mL
*     35   1 00:35  1275  6.51  nutrient 10 mL    1387  6.51  acid 15 mL
*     40   1 00:40  1315  6.51  nutrient 10 mL    1390  6.48  acid 15 mL
*     45   1 00:45  1354  6.51  nutrient 10 mL    1389  6.41  acid 13 mL
*     65   1 01:05  1485  6.51  acid 5 mL         1387  5.97  -
*     70   1 01:10  1494  6.51  acid 5 mL         1388  5.94  -
*     75   1 01:15  1498  6.51  acid 5 mL         1390  5.94  -
*     80   1 01:20  1497  6.47  acid 5 mL         1389  5.92  -
*     85   1 01:25  1497  6.45  acid 5 mL         1388  5.93  -
*     90   1 01:30  1496  6.40  acid 5 mL         1387  5.94  -
*     95   1 01:35  1497  6.35  acid 5 mL         1388  5.94  -
*    100   1 01:40  1497  6.31  acid 5 mL         1389  5.95  acid 4 mL
*    105   1 01:45  1497  6.25  acid 5 mL         1388  5.94  -
*    110   1 01:50  1497  6.20  acid 5 mL         1388  5.93  -
*    115   1 01:55  1497  6.15  acid 5 mL         1389  5.92  -
*    120   1 02:00  1495  6.10  acid 5 mL         1387  5.90  -
*    125   1 02:05  1495  6.05  acid 5 mL         1386  5.90  -
*    130   1 02:10  1493  6.00  acid 5 mL         1385  5.90  nutrient 4 mL
*    135   1 02:15  1494  5.95  acid 5 mL         1385  5.90  -
*    245   1 04:05  1491  5.80  -                 1399  5.94  acid 4 mL
*    390   1 06:30  1480  5.81  -                 1388  5.90  nutrient 5 mL
     400   1 06:40  1480  5.82  -                 1392  5.92  -                 hand-back
*    455   1 07:35  1480  5.84  -                 1410  5.94  acid 5 mL
     480   1 08:00  1476  5.85  -                 1405  5.89  -                 top-up 3.36 L
*    495   1 08:15  1452  5.87  -                 1383  5.91  nutrient 10 mL
*    515   1 08:35  1431  5.91  -                 1395  5.95  acid 5 mL
*    520   1 08:40  1432  5.91  -                 1402  5.95  acid 5 mL
*    700   1 11:40  1427  5.95  acid 5 mL         1399  5.89  -
*    705   1 11:45  1423  5.95  acid 5 mL         1395  5.89  -
     720   1 12:00  1421  5.87  -                 1393  5.88  -
*    965   1 16:05  1412  5.90  -                 1384  5.94  acid 5 mL
*   1175   1 19:35  1396  5.94  acid 5 mL         1368  5.93  -
*   1180   1 19:40  1397  5.94  acid 5 mL         1369  5.93  -
*   1235   1 20:35  1396  5.85  -                 1369  5.94  acid 5 mL

  day 1, old: nutrient 100 of 100 mL, acid 95 of 150 mL, EC 1101 to 1499, pH 5.77 to 6.52
  day 1, new: nutrient 92 of 100 mL, acid 91 of 150 mL, EC 1101 to 1411, pH 5.84 to 6.51

