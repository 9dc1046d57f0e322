* marks pulses that differ. A pulse in brackets is a shadow, and didn't run.

                   old controller               new controller
  minute day time     EC    pH  pulse              EC    pH  pulse
*      0   1 00:00  1102  6.51  nutrient 4 mL     1102  6.51  (nutrient 12 mL)
*      5   1 00:05  1103  6.50  nutrient 4 mL     1103  6.50  (nutrient 12 mL)
*     10   1 00:10  1106  6.50  nutrient 4 mL     1106  6.50  (nutrient 12 mL)
      12   1 00:12  1115  6.50  -                 1115  6.50  -                 takeover
*     15   1 00:15  1127  6.49  nutrient 4 mL     1127  6.49  nutrient 12 mL
*     20   1 00:20  1158  6.50  nutrient 4 mL     1158  6.50  nutrient 5 mL
*     25   1 00:25  1197  6.50  nutrient 4 mL     1211  6.50  -
*     30   1 00:30  1235  6.51  nutrient 4 mL     1275  6.51  -
*     35   1 00:35  1274  6.51  nutrient 4 mL     1336  6.51  -
*     40   1 00:40  1314  6.51  nutrient 4 mL     1372  6.51  acid 6 mL
*     45   1 00:45  1353  6.51  nutrient 4 mL     1383  6.51  acid 6 mL
*     50   1 00:50  1393  6.52  -                 1386  6.49  acid 6 mL
*     55   1 00:55  1431  6.51  -                 1385  6.41  acid 5 mL
*     65   1 01:05  1484  6.51  acid 2 mL         1384  6.15  -
*     70   1 01:10  1493  6.51  acid 2 mL         1385  6.04  -
*     75   1 01:15  1496  6.51  acid 2 mL         1386  5.98  -
*     80   1 01:20  1496  6.47  acid 2 mL         1385  5.94  -
*     85   1 01:25  1495  6.45  acid 2 mL         1384  5.95  acid 1 mL
*     90   1 01:30  1494  6.40  acid 2 mL         1383  5.94  -
*     95   1 01:35  1495  6.35  acid 2 mL         1384  5.94  -
*    100   1 01:40  1495  6.31  acid 2 mL         1384  5.93  -
*    105   1 01:45  1495  6.25  acid 2 mL         1384  5.93  nutrient 1 mL
*    110   1 01:50  1494  6.20  acid 2 mL         1384  5.92  -
*    115   1 01:55  1495  6.15  acid 2 mL         1386  5.92  -
*    120   1 02:00  1492  6.10  acid 2 mL         1386  5.92  -
*    125   1 02:05  1492  6.05  acid 2 mL         1389  5.92  -
*    130   1 02:10  1490  6.00  acid 2 mL         1389  5.92  -
*    135   1 02:15  1490  5.95  acid 2 mL         1390  5.92  -
*    185   1 03:05  1487  5.77  -                 1387  5.92  nutrient 1 mL
*    205   1 03:25  1486  5.78  -                 1394  5.94  acid 1 mL
*    255   1 04:15  1479  5.79  -                 1389  5.92  nutrient 1 mL
*    275   1 04:35  1478  5.80  -                 1397  5.93  acid 1 mL
*    360   1 06:00  1475  5.82  -                 1396  5.93  acid 1 mL
*    390   1 06:30  1468  5.81  -                 1390  5.89  nutrient 1 mL
*    480   1 08:00  1461  5.85  -                 1394  5.92  nutrient 8 mL     top-up 2.17 L
*    500   1 08:20  1404  5.92  -                 1404  5.99  acid 5 mL
*    510   1 08:30  1389  5.93  nutrient 4 mL     1405  5.98  -
*    515   1 08:35  1389  5.94  nutrient 4 mL     1405  5.95  -
*    540   1 09:00  1466  5.94  acid 2 mL         1404  5.89  -
*    545   1 09:05  1468  5.94  acid 2 mL         1404  5.89  -
*    685   1 11:25  1453  5.86  -                 1390  5.91  nutrient 2 mL
*    780   1 13:00  1449  5.88  -                 1406  5.93  acid 2 mL
*    985   1 16:25  1427  5.91  -                 1385  5.91  nutrient 2 mL
*   1025   1 17:05  1426  5.93  -                 1405  5.93  acid 1 mL
*   1040   1 17:20  1426  5.94  acid 2 mL         1405  5.92  -
*   1105   1 18:25  1422  5.89  -                 1401  5.92  acid 1 mL
*   1220   1 20:20  1408  5.90  -                 1387  5.90  nutrient 2 mL
*   1245   1 20:45  1410  5.92  -                 1410  5.92  acid 1 mL
*   1275   1 21:15  1405  5.94  acid 2 mL         1406  5.91  -
*   1280   1 21:20  1407  5.94  acid 2 mL         1408  5.91  -
*   1365   1 22:45  1399  5.84  -                 1400  5.92  acid 1 mL

  day 1, old: nutrient 48 of 200 mL, acid 40 of 150 mL, EC 1101 to 1497, pH 5.76 to 6.52
  day 1, new: nutrient 47 of 200 mL, acid 38 of 150 mL, EC 1101 to 1413, pH 5.87 to 6.52

    1440   2 00:00  1392  5.85  -                 1394  5.90  -
*   1450   2 00:10  1389  5.85  nutrient 4 mL     1390  5.90  -
*   1485   2 00:45  1429  5.86  -                 1385  5.91  nutrient 2 mL
*   1525   2 01:25  1429  5.86  -                 1407  5.92  acid 1 mL
*   1640   2 03:20  1414  5.90  -                 1393  5.92  acid 1 mL
    1700   2 04:20  1413  5.91  -                 1392  5.90  -                 hand-back
*   1720   2 04:40  1410  5.89  -                 1389  5.89  nutrient 4 mL
*   1830   2 06:30  1401  5.94  acid 2 mL         1427  5.93  -
*   1885   2 07:25  1393  5.89  -                 1419  5.94  acid 2 mL
    1920   2 08:00  1393  5.88  -                 1418  5.88  -                 top-up 6.50 L
*   1965   2 08:45  1373  6.14  nutrient 4 mL     1395  6.13  -
*   1980   2 09:00  1486  6.14  -                 1488  6.14  acid 2 mL
*   2015   2 09:35  1511  5.98  acid 2 mL         1492  5.92  -
*   2020   2 09:40  1510  5.94  acid 2 mL         1491  5.88  -
*   2740   2 21:40  1446  5.90  -                 1428  5.94  acid 2 mL
*   2745   2 21:45  1447  5.89  -                 1429  5.94  acid 2 mL

  day 2, old: nutrient 36 of 200 mL, acid 18 of 150 mL, EC 1227 to 1514, pH 5.75 to 6.15
  day 2, new: nutrient 34 of 200 mL, acid 22 of 150 mL, EC 1248 to 1496, pH 5.79 to 6.15

