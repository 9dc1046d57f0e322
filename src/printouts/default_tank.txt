* marks pulses that differ. A pulse in brackets is a shadow, and didn't run.

                   old controller               new controller
  minute day time     EC    pH  pulse              EC    pH  pulse
*      0   1 00:00  1102  6.51  nutrient 10 mL    1102  6.51  (nutrient 30 mL)
*      5   1 00:05  1103  6.50  nutrient 10 mL    1103  6.50  (nutrient 30 mL)
*     10   1 00:10  1106  6.50  nutrient 10 mL    1106  6.50  (nutrient 30 mL)
*     15   1 00:15  1127  6.49  nutrient 10 mL    1127  6.49  (nutrient 30 mL)
*     20   1 00:20  1158  6.50  nutrient 10 mL    1158  6.50  (nutrient 30 mL)
*     25   1 00:25  1197  6.50  nutrient 10 mL    1197  6.50  (nutrient 23 mL)
*     30   1 00:30  1236  6.51  nutrient 10 mL    1236  6.51  nutrient 13 mL    takeover
*     35   1 00:35  1275  6.51  nutrient 10 mL    1275  6.51  -
*     40   1 00:40  1315  6.51  nutrient 10 mL    1317  6.51  -
*     45   1 00:45  1354  6.51  nutrient 10 mL    1352  6.51  -
*     50   1 00:50  1394  6.52  -                 1377  6.52  acid 15 mL
*     55   1 00:55  1432  6.51  -                 1385  6.51  acid 15 mL
*     60   1 01:00  1467  6.52  -                 1390  6.49  acid 15 mL
*     65   1 01:05  1485  6.51  acid 5 mL         1387  6.41  acid 13 mL
*     70   1 01:10  1494  6.51  acid 5 mL         1388  6.30  -
*     75   1 01:15  1498  6.51  acid 5 mL         1390  6.16  -
*     80   1 01:20  1497  6.47  acid 5 mL         1389  6.03  -
*     85   1 01:25  1497  6.45  acid 5 mL         1389  5.97  -
*     90   1 01:30  1496  6.40  acid 5 mL         1388  5.94  -
*     95   1 01:35  1497  6.35  acid 5 mL         1389  5.94  -
*    100   1 01:40  1497  6.31  acid 5 mL         1389  5.95  acid 4 mL
*    105   1 01:45  1497  6.25  acid 5 mL         1389  5.94  -
*    110   1 01:50  1497  6.20  acid 5 mL         1389  5.93  -
*    115   1 01:55  1497  6.15  acid 5 mL         1389  5.92  -
*    120   1 02:00  1495  6.10  acid 5 mL         1387  5.90  -
*    125   1 02:05  1495  6.05  acid 5 mL         1387  5.90  -
*    130   1 02:10  1493  6.00  acid 5 mL         1385  5.90  -
*    135   1 02:15  1494  5.95  acid 5 mL         1385  5.90  -
*    160   1 02:40  1493  5.79  -                 1385  5.92  nutrient 5 mL
*    300   1 05:00  1489  5.80  -                 1401  5.94  acid 4 mL
*    450   1 07:30  1477  5.83  -                 1390  5.93  acid 4 mL
*    475   1 07:55  1475  5.84  -                 1388  5.89  nutrient 4 mL
*    480   1 08:00  1476  5.85  -                 1389  5.90  nutrient 10 mL    top-up 3.36 L
*    500   1 08:20  1440  5.90  -                 1403  5.94  acid 6 mL
*    705   1 11:45  1423  5.95  acid 5 mL         1395  5.94  -
     720   1 12:00  1421  5.87  -                 1394  5.89  -
*    735   1 12:15  1416  5.84  -                 1389  5.88  nutrient 5 mL
*    945   1 15:45  1407  5.89  -                 1399  5.93  acid 4 mL
*   1120   1 18:40  1398  5.93  -                 1391  5.93  acid 4 mL
*   1175   1 19:35  1396  5.94  acid 5 mL         1389  5.90  -
*   1180   1 19:40  1397  5.94  acid 5 mL         1390  5.90  -
*   1220   1 20:20  1393  5.82  -                 1386  5.88  nutrient 4 mL
*   1265   1 21:05  1389  5.84  nutrient 10 mL    1399  5.90  -
*   1365   1 22:45  1431  5.87  -                 1399  5.93  acid 4 mL

  day 1, old: nutrient 110 of 200 mL, acid 95 of 150 mL, EC 1101 to 1499, pH 5.77 to 6.52
  day 1, new: nutrient 101 of 200 mL, acid 93 of 150 mL, EC 1101 to 1414, pH 5.87 to 6.52

