* marks pulses that differ. A pulse in brackets is a shadow, and didn't run.

                   old controller               new controller
  minute day time     EC    pH  pulse              EC    pH  pulse
       0   1 00:00 stale stale  -                stale stale  -                 takeover, sensors out
     480   1 08:00 stale stale  -                stale stale  -                 top-up 3.36 L
*   1400   1 23:20   182  6.80  nutrient 10 mL     182  6.80  nutrient 30 mL    sensors back
*   1405   1 23:25   189  6.81  nutrient 10 mL     189  6.81  nutrient 30 mL
*   1410   1 23:30   196  6.81  nutrient 10 mL     211  6.81  nutrient 30 mL
*   1415   1 23:35   220  6.81  nutrient 10 mL     276  6.81  nutrient 30 mL
*   1420   1 23:40   257  6.81  nutrient 10 mL     381  6.81  nutrient 30 mL
*   1425   1 23:45   297  6.81  nutrient 10 mL     504  6.81  -
*   1430   1 23:50   334  6.82  nutrient 10 mL     625  6.82  -
*   1435   1 23:55   380  6.81  nutrient 10 mL     734  6.81  -

  day 1, old: nutrient 80 of 150 mL, acid 0 of 150 mL, EC 182 to 415, pH 6.80 to 6.82
  day 1, new: nutrient 150 of 150 mL, acid 0 of 150 mL, EC 182 to 790, pH 6.80 to 6.82

*   1440   2 00:00   422  6.81  nutrient 10 mL     800  6.81  nutrient 30 mL
*   1445   2 00:05   466  6.82  nutrient 10 mL     826  6.82  nutrient 30 mL
*   1450   2 00:10   505  6.82  nutrient 10 mL     851  6.82  nutrient 30 mL
*   1455   2 00:15   550  6.82  nutrient 10 mL     916  6.82  nutrient 30 mL
*   1460   2 00:20   591  6.81  nutrient 10 mL    1018  6.81  nutrient 8 mL
*   1465   2 00:25   635  6.82  nutrient 10 mL    1142  6.82  -
*   1470   2 00:30   681  6.82  nutrient 10 mL    1255  6.82  -
*   1475   2 00:35   724  6.82  nutrient 10 mL    1333  6.82  -
*   1480   2 00:40   763  6.82  nutrient 10 mL    1365  6.82  nutrient 6 mL
*   1485   2 00:45   803  6.82  nutrient 10 mL    1373  6.82  -
*   1490   2 00:50   849  6.81  nutrient 10 mL    1383  6.81  -
*   1495   2 00:55   897  6.83  nutrient 10 mL    1396  6.83  -
*   1500   2 01:00   936  6.82  nutrient 10 mL    1401  6.82  acid 15 mL
*   1505   2 01:05   978  6.84  nutrient 10 mL    1404  6.84  acid 15 mL
*   1510   2 01:10  1018  6.84  nutrient 10 mL    1401  6.81  acid 15 mL
*   1515   2 01:15  1064  6.82  -                 1404  6.71  acid 15 mL
*   1520   2 01:20  1105  6.82  -                 1402  6.59  acid 15 mL
*   1525   2 01:25  1142  6.83  -                 1404  6.44  acid 9 mL
*   1530   2 01:30  1164  6.83  acid 5 mL         1404  6.28  -
*   1535   2 01:35  1176  6.83  acid 5 mL         1406  6.13  -
*   1540   2 01:40  1172  6.83  acid 5 mL         1401  6.02  -
*   1545   2 01:45  1172  6.80  acid 5 mL         1400  5.95  -
*   1550   2 01:50  1173  6.75  acid 5 mL         1401  5.93  -
*   1555   2 01:55  1175  6.71  acid 5 mL         1403  5.93  -
*   1560   2 02:00  1172  6.66  acid 5 mL         1400  5.93  -
*   1565   2 02:05  1171  6.60  acid 5 mL         1399  5.93  -
*   1570   2 02:10  1174  6.55  acid 5 mL         1401  5.93  -
*   1575   2 02:15  1177  6.50  acid 5 mL         1405  5.94  -
*   1580   2 02:20  1173  6.45  acid 5 mL         1401  5.94  -
*   1585   2 02:25  1171  6.39  acid 5 mL         1398  5.94  -
*   1590   2 02:30  1173  6.33  acid 5 mL         1400  5.93  -
*   1595   2 02:35  1170  6.28  acid 5 mL         1398  5.94  acid 4 mL
*   1600   2 02:40  1174  6.23  acid 5 mL         1402  5.94  -
*   1605   2 02:45  1174  6.17  acid 5 mL         1402  5.93  -
*   1610   2 02:50  1174  6.13  acid 5 mL         1401  5.93  -
*   1615   2 02:55  1169  6.07  acid 5 mL         1396  5.90  -
*   1620   2 03:00  1170  6.01  acid 5 mL         1397  5.89  -
*   1625   2 03:05  1169  5.96  acid 5 mL         1396  5.90  -
*   1740   2 05:00  1165  5.80  -                 1391  5.94  acid 4 mL
*   1835   2 06:35  1162  5.81  -                 1387  5.90  nutrient 4 mL
*   1920   2 08:00  1158  5.83  -                 1400  5.92  nutrient 12 mL    top-up 10.08 L
*   1940   2 08:20  1078  5.95  acid 5 mL         1339  6.03  acid 15 mL
*   1945   2 08:25  1065  5.99  acid 5 mL         1330  6.07  -
*   1950   2 08:30  1063  5.98  acid 5 mL         1328  6.04  -
*   1955   2 08:35  1061  5.96  acid 5 mL         1327  6.00  -
*   2000   2 09:20  1057  5.80  -                 1322  5.93  acid 4 mL
*   2140   2 11:40  1053  5.84  -                 1317  5.93  acid 4 mL
*   2335   2 14:55  1049  5.88  -                 1311  5.93  acid 4 mL
*   2550   2 18:30  1039  5.92  -                 1298  5.93  acid 4 mL
*   2650   2 20:10  1034  5.94  acid 5 mL         1293  5.91  -
*   2775   2 22:15  1029  5.91  -                 1287  5.93  acid 4 mL

  day 2, old: nutrient 150 of 150 mL, acid 125 of 150 mL, EC 422 to 1178, pH 5.77 to 6.84
  day 2, new: nutrient 150 of 150 mL, acid 127 of 150 mL, EC 800 to 1407, pH 5.88 to 6.84

