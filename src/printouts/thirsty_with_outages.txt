* marks pulses that differ. A pulse in brackets is a shadow, and didn't run.

                   old controller               new controller
  minute day time     EC    pH  pulse              EC    pH  pulse
       0   1 00:00 stale stale  -                stale stale  -                 takeover, sensors out
*    300   1 05:00   857  6.56  nutrient 10 mL     857  6.56  nutrient 30 mL    sensors back
*    305   1 05:05   853  6.56  nutrient 10 mL     853  6.56  nutrient 18 mL
*    310   1 05:10   862  6.56  nutrient 10 mL     887  6.56  -
*    315   1 05:15   892  6.57  nutrient 10 mL     965  6.57  -
*    320   1 05:20   946  6.56  nutrient 10 mL    1067  6.56  -
*    325   1 05:25  1023  6.56  nutrient 10 mL    1174  6.56  -
*    330   1 05:30  1120  6.56  nutrient 10 mL    1280  6.56  -
*    335   1 05:35  1230  6.57  nutrient 10 mL    1351  6.57  acid 15 mL
*    340   1 05:40  1340  6.57  nutrient 10 mL    1375  6.57  -
*    365   1 06:05  1806  6.56  -                 1381  6.19  nutrient 1 mL
*    370   1 06:10  1837  6.57  acid 5 mL         1377  6.16  -
*    375   1 06:15  1847  6.57  acid 5 mL         1374  6.15  -
*    380   1 06:20  1851  6.55  acid 5 mL         1378  6.15  -
*    385   1 06:25  1849  6.51  acid 5 mL         1377  6.14  -
*    390   1 06:30  1845  6.44  acid 5 mL         1376  6.14  nutrient 1 mL
*    395   1 06:35  1845  6.35  acid 5 mL         1379  6.15  -
*    400   1 06:40  1843  6.23  acid 5 mL         1379  6.15  -
*    405   1 06:45  1840  6.10  acid 5 mL         1379  6.16  -
*    410   1 06:50  1838  5.95  acid 5 mL         1380  6.16  -
*    420   1 07:00  1835  5.65  -                 1383  6.16  acid 8 mL
*    450   1 07:30  1823  5.28  -                 1375  5.96  nutrient 2 mL
*    480   1 08:00  1813  5.30  -                 1389  5.94  nutrient 21 mL    top-up 6.67 L
     483   1 08:03 stale stale  -                stale stale  -                 sensors out
     484   1 08:04  1810  5.31  -                 1389  5.95  -                 sensors back
*    510   1 08:30  1560  5.61  -                 1392  6.16  acid 10 mL
*    545   1 09:05  1524  5.66  -                 1387  5.95  acid 1 mL
*    575   1 09:35  1516  5.66  -                 1379  5.92  nutrient 2 mL
*    620   1 10:20  1504  5.67  -                 1389  5.93  nutrient 1 mL
*    655   1 10:55  1491  5.66  -                 1387  5.92  nutrient 2 mL
*    685   1 11:25  1483  5.68  -                 1399  5.94  acid 2 mL
     720   1 12:00  1476  5.69  -                 1396  5.89  -
*    735   1 12:15  1468  5.69  -                 1388  5.90  nutrient 1 mL
*    785   1 13:05  1455  5.70  -                 1386  5.90  nutrient 2 mL
*    840   1 14:00  1445  5.72  -                 1399  5.93  acid 1 mL
*    870   1 14:30  1434  5.72  -                 1389  5.89  nutrient 1 mL
*    910   1 15:10  1422  5.72  -                 1389  5.89  nutrient 1 mL
*    945   1 15:45  1408  5.74  -                 1387  5.92  nutrient 2 mL
*   1025   1 17:05  1387  5.75  nutrient 10 mL    1390  5.92  nutrient 1 mL
*   1030   1 17:10  1385  5.75  nutrient 10 mL    1388  5.93  -
*   1055   1 17:35  1576  5.75  -                 1396  5.93  acid 1 mL
*   1085   1 18:05  1619  5.76  -                 1387  5.91  nutrient 1 mL
*   1110   1 18:30  1607  5.76  -                 1385  5.91  nutrient 1 mL
*   1145   1 19:05  1595  5.76  -                 1391  5.91  nutrient 1 mL
*   1175   1 19:35  1583  5.79  -                 1393  5.93  acid 1 mL
*   1205   1 20:05  1577  5.77  -                 1389  5.90  nutrient 1 mL
*   1240   1 20:40  1563  5.79  -                 1390  5.90  nutrient 1 mL
*   1265   1 21:05  1548  5.80  -                 1386  5.91  nutrient 1 mL
*   1295   1 21:35  1540  5.81  -                 1396  5.92  acid 1 mL
*   1325   1 22:05  1531  5.81  -                 1389  5.89  nutrient 1 mL
*   1360   1 22:40  1519  5.82  -                 1392  5.89  nutrient 1 mL
*   1400   1 23:20  1500  5.82  -                 1389  5.90  nutrient 1 mL

  day 1, old: nutrient 110 of 200 mL, acid 45 of 150 mL, EC 852 to 1852, pH 5.27 to 6.58
  day 1, new: nutrient 95 of 200 mL, acid 40 of 150 mL, EC 852 to 1408, pH 5.88 to 6.58

