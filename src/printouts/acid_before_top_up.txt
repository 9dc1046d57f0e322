* marks pulses that differ. A pulse in brackets is a shadow, and didn't run.

                   old controller               new controller
  minute day time     EC    pH  pulse              EC    pH  pulse
       0   1 00:00 stale stale  -                stale stale  -                 takeover, sensors out
*    465   1 07:45  1394  5.97  acid 5 mL         1394  5.97  acid 6 mL         sensors back
*    470   1 07:50  1399  5.99  acid 5 mL         1399  5.99  -
*    475   1 07:55  1394  5.99  acid 5 mL         1394  5.98  -
*    480   1 08:00  1395  5.97  acid 5 mL         1395  5.97  -                 top-up 10.00 L
*    485   1 08:05  1393  5.92  -                 1393  5.95  nutrient 30 mL
*    500   1 08:20  1294  5.93  nutrient 10 mL    1352  6.06  -
*    505   1 08:25  1277  5.93  nutrient 10 mL    1374  6.07  acid 15 mL
*    510   1 08:30  1278  5.94  nutrient 10 mL    1385  6.08  -
*    515   1 08:35  1296  5.95  nutrient 10 mL    1389  6.06  -
*    520   1 08:40  1329  5.95  nutrient 10 mL    1390  6.02  -
*    525   1 08:45  1369  5.94  nutrient 10 mL    1392  5.96  -
*    540   1 09:00  1477  5.96  -                 1387  5.95  acid 4 mL
*    545   1 09:05  1498  5.96  acid 5 mL         1387  5.95  -
*    550   1 09:10  1505  5.94  acid 5 mL         1385  5.93  -
*    555   1 09:15  1507  5.94  acid 5 mL         1386  5.92  -
*    565   1 09:25  1505  5.87  -                 1383  5.89  nutrient 4 mL
*    645   1 10:45  1490  5.83  -                 1385  5.93  nutrient 5 mL
*    700   1 11:40  1488  5.84  -                 1405  5.94  acid 4 mL
     720   1 12:00  1481  5.83  -                 1398  5.90  -
*    785   1 13:05  1466  5.84  -                 1384  5.90  nutrient 5 mL
*    905   1 15:05  1452  5.88  -                 1392  5.94  acid 4 mL
*    925   1 15:25  1447  5.86  -                 1387  5.89  nutrient 4 mL
*   1020   1 17:00  1430  5.89  -                 1388  5.91  nutrient 4 mL
*   1115   1 18:35  1410  5.91  -                 1386  5.93  nutrient 4 mL
*   1135   1 18:55  1412  5.91  -                 1403  5.93  acid 4 mL
*   1220   1 20:20  1394  5.92  -                 1389  5.89  nutrient 4 mL
*   1235   1 20:35  1396  5.94  acid 5 mL         1400  5.91  -
*   1265   1 21:05  1385  5.88  nutrient 10 mL    1399  5.91  -
*   1270   1 21:10  1387  5.88  nutrient 10 mL    1401  5.91  -
*   1345   1 22:25  1472  5.91  -                 1390  5.93  acid 4 mL
*   1365   1 22:45  1468  5.91  -                 1387  5.90  nutrient 4 mL

  day 1, old: nutrient 80 of 200 mL, acid 40 of 150 mL, EC 1276 to 1508, pH 5.79 to 5.99
  day 1, new: nutrient 64 of 200 mL, acid 41 of 150 mL, EC 1351 to 1408, pH 5.88 to 6.08

