* marks pulses that differ. A pulse in brackets is a shadow, and didn't run.

                   old controller               new controller
  minute day time     EC    pH  pulse              EC    pH  pulse
*      0   1 00:00  1102  6.51  nutrient 10 mL    1102  6.51  (nutrient 30 mL)
*      5   1 00:05  1103  6.50  nutrient 10 mL    1103  6.50  (nutrient 30 mL)
*     10   1 00:10  1101  6.50  nutrient 10 mL    1101  6.50  (nutrient 30 mL)
*     15   1 00:15  1107  6.49  nutrient 10 mL    1107  6.49  (nutrient 30 mL)
*     20   1 00:20  1115  6.50  nutrient 10 mL    1115  6.50  (nutrient 30 mL)
*     25   1 00:25  1127  6.50  nutrient 10 mL    1127  6.50  (nutrient 24 mL)
*     30   1 00:30  1142  6.51  nutrient 10 mL    1142  6.51  (nutrient 14 mL)
*     35   1 00:35  1161  6.51  nutrient 10 mL    1161  6.51  -
*     40   1 00:40  1184  6.51  nutrient 10 mL    1184  6.51  -
*     45   1 00:45  1209  6.51  nutrient 10 mL    1209  6.51  -
*     50   1 00:50  1239  6.52  nutrient 10 mL    1239  6.52  -
*     55   1 00:55  1272  6.51  nutrient 10 mL    1272  6.51  -
*     60   1 01:00  1312  6.52  nutrient 10 mL    1312  6.52  -                 top-up 1.25 L
*     65   1 01:05  1348  6.51  nutrient 10 mL    1348  6.51  -
*     70   1 01:10  1388  6.52  nutrient 10 mL    1388  6.52  -
     120   1 02:00  1655  6.53  -                 1655  6.53  -                 top-up 1.25 L
*    130   1 02:10  1666  6.54  acid 5 mL         1666  6.54  (acid 15 mL)
*    135   1 02:15  1667  6.54  acid 5 mL         1667  6.54  (acid 15 mL)
*    140   1 02:20  1667  6.54  acid 5 mL         1667  6.54  (acid 15 mL)
*    145   1 02:25  1663  6.54  acid 5 mL         1663  6.54  (acid 15 mL)
*    150   1 02:30  1660  6.52  acid 5 mL         1660  6.52  (acid 15 mL)
*    155   1 02:35  1658  6.51  acid 5 mL         1658  6.51  (acid 15 mL)
*    160   1 02:40  1655  6.50  acid 5 mL         1655  6.50  (acid 15 mL)
*    165   1 02:45  1653  6.47  acid 5 mL         1653  6.47  (acid 15 mL)
*    170   1 02:50  1653  6.45  acid 5 mL         1653  6.45  (acid 15 mL)
*    175   1 02:55  1649  6.41  acid 5 mL         1649  6.41  (acid 15 mL)
*    180   1 03:00  1646  6.37  acid 5 mL         1646  6.37  (acid 15 mL)      top-up 1.25 L
*    185   1 03:05  1644  6.32  acid 5 mL         1644  6.32  (acid 8 mL)
*    195   1 03:15  1640  6.24  acid 5 mL         1640  6.24  -
*    200   1 03:20  1640  6.20  acid 5 mL         1640  6.20  -
*    205   1 03:25  1635  6.14  acid 5 mL         1635  6.14  -
*    210   1 03:30  1632  6.10  acid 5 mL         1632  6.10  -
*    215   1 03:35  1628  6.05  acid 5 mL         1628  6.05  -
*    220   1 03:40  1627  6.00  acid 5 mL         1627  6.00  -
*    225   1 03:45  1623  5.95  acid 5 mL         1623  5.95  -
     240   1 04:00  1616  5.81  -                 1616  5.81  -                 top-up 1.25 L
     300   1 05:00  1591  5.61  -                 1591  5.61  -                 top-up 1.25 L
     360   1 06:00  1564  5.65  -                 1564  5.65  -                 top-up 1.25 L
     420   1 07:00  1535  5.67  -                 1535  5.67  -                 top-up 1.25 L
     480   1 08:00  1508  5.72  -                 1508  5.72  -                 top-up 1.25 L
     540   1 09:00  1482  5.75  -                 1482  5.75  -                 top-up 1.25 L
     600   1 10:00  1457  5.77  -                 1457  5.77  -                 top-up 1.25 L
     660   1 11:00  1431  5.81  -                 1431  5.81  -                 top-up 1.25 L
     720   1 12:00  1408  5.84  -                 1408  5.84  -                 top-up 1.25 L
*    765   1 12:45  1387  5.85  nutrient 10 mL    1387  5.85  (nutrient 4 mL)
*    770   1 12:50  1387  5.86  nutrient 10 mL    1387  5.86  -
*    775   1 12:55  1386  5.86  nutrient 10 mL    1386  5.86  -
     780   1 13:00  1391  5.87  -                 1391  5.87  -                 top-up 1.25 L
     840   1 14:00  1482  5.91  -                 1482  5.91  -                 top-up 1.25 L
     900   1 15:00  1457  5.93  -                 1457  5.93  -                 top-up 1.25 L
*    920   1 15:20  1449  5.94  acid 5 mL         1449  5.94  -
     960   1 16:00  1432  5.88  -                 1432  5.88  -                 top-up 1.25 L
    1020   1 17:00  1405  5.89  -                 1405  5.89  -                 top-up 1.25 L
*   1065   1 17:45  1389  5.92  nutrient 10 mL    1389  5.92  -
*   1070   1 17:50  1387  5.92  nutrient 10 mL    1387  5.92  -
    1080   1 18:00  1391  5.93  -                 1391  5.93  -                 top-up 1.25 L
*   1135   1 18:55  1440  5.95  acid 5 mL         1440  5.95  -
*   1140   1 19:00  1437  5.95  acid 5 mL         1437  5.95  -                 top-up 1.25 L
*   1145   1 19:05  1436  5.94  acid 5 mL         1436  5.94  -
*   1150   1 19:10  1434  5.94  acid 5 mL         1434  5.94  -
    1200   1 20:00  1413  5.75  -                 1413  5.75  -                 top-up 1.25 L
    1260   1 21:00  1390  5.77  -                 1390  5.77  -                 top-up 1.25 L
    1320   1 22:00  1365  5.79  -                 1365  5.79  -                 top-up 1.25 L
    1380   1 23:00  1341  5.83  -                 1341  5.83  -                 top-up 1.25 L

  day 1, old: nutrient 200 of 200 mL, acid 135 of 150 mL, EC 1100 to 1667, pH 5.59 to 6.54
  day 1, new: nutrient 200 of 200 mL, acid 135 of 150 mL, EC 1100 to 1667, pH 5.59 to 6.54

*   1440   2 00:00  1321  5.86  nutrient 10 mL    1321  5.86  nutrient 25 mL    takeover, top-up 1.25 L
*   1445   2 00:05  1320  5.86  nutrient 10 mL    1320  5.86  -
*   1450   2 00:10  1317  5.87  nutrient 10 mL    1320  5.87  -
*   1455   2 00:15  1323  5.87  nutrient 10 mL    1329  5.87  -
*   1460   2 00:20  1328  5.86  nutrient 10 mL    1334  5.86  -
*   1465   2 00:25  1340  5.87  nutrient 10 mL    1343  5.87  -
*   1470   2 00:30  1357  5.88  nutrient 10 mL    1353  5.88  -
*   1475   2 00:35  1375  5.88  nutrient 10 mL    1360  5.88  -
*   1500   2 01:00  1501  5.89  -                 1394  5.89  nutrient 5 mL     top-up 1.25 L
*   1560   2 02:00  1591  5.93  -                 1391  5.93  nutrient 7 mL     top-up 1.25 L
*   1580   2 02:20  1585  5.94  acid 5 mL         1394  5.94  -
*   1585   2 02:25  1581  5.94  acid 5 mL         1392  5.94  -
*   1595   2 02:35  1575  5.94  acid 5 mL         1393  5.94  -
*   1620   2 03:00  1564  5.88  -                 1396  5.95  nutrient 6 mL     top-up 1.25 L
*   1680   2 04:00  1536  5.84  -                 1395  5.99  nutrient 6 mL     top-up 1.25 L
*   1740   2 05:00  1511  5.88  -                 1397  6.03  acid 15 mL        top-up 1.25 L
*   1800   2 06:00  1487  5.90  -                 1377  5.90  nutrient 12 mL    top-up 1.25 L
*   1860   2 07:00  1461  5.93  -                 1398  5.93  nutrient 6 mL     top-up 1.25 L
*   1875   2 07:15  1458  5.94  acid 5 mL         1401  5.93  -
*   1885   2 07:25  1449  5.95  acid 5 mL         1397  5.95  -
*   1890   2 07:30  1447  5.94  acid 5 mL         1397  5.94  -
*   1895   2 07:35  1445  5.94  acid 5 mL         1398  5.95  -
*   1920   2 08:00  1436  5.86  -                 1399  5.95  nutrient 5 mL     top-up 1.25 L
*   1980   2 09:00  1414  5.79  -                 1398  5.98  acid 12 mL        top-up 1.25 L
*   2035   2 09:55  1387  5.82  nutrient 10 mL    1373  5.91  -
*   2040   2 10:00  1389  5.82  nutrient 10 mL    1375  5.90  nutrient 13 mL    top-up 1.25 L
*   2045   2 10:05  1388  5.82  nutrient 10 mL    1372  5.90  -
*   2100   2 11:00  1474  5.85  -                 1398  5.92  nutrient 6 mL     top-up 1.25 L
*   2160   2 12:00  1456  5.88  -                 1398  5.95  nutrient 6 mL     top-up 1.25 L
*   2220   2 13:00  1434  5.92  -                 1401  5.99  acid 13 mL        top-up 1.25 L
*   2245   2 13:25  1427  5.94  acid 5 mL         1396  5.96  -
*   2260   2 13:40  1416  5.94  acid 5 mL         1386  5.93  -
*   2280   2 14:00  1409  5.91  -                 1379  5.89  nutrient 11 mL    top-up 1.25 L
*   2325   2 14:45  1389  5.86  nutrient 10 mL    1389  5.90  -
*   2330   2 14:50  1386  5.87  nutrient 10 mL    1390  5.91  -
*   2340   2 15:00  1393  5.88  -                 1397  5.92  nutrient 6 mL     top-up 1.25 L
*   2400   2 16:00  1441  5.91  -                 1398  5.95  nutrient 6 mL     top-up 1.25 L
*   2445   2 16:45  1420  5.94  acid 5 mL         1395  5.97  -
*   2460   2 17:00  1415  5.93  -                 1396  5.98  nutrient 6 mL     top-up 1.25 L
*   2520   2 18:00  1392  5.92  -                 1398  6.00  acid 14 mL        top-up 1.25 L
*   2535   2 18:15  1385  5.93  nutrient 10 mL    1393  6.00  -
*   2540   2 18:20  1385  5.92  nutrient 10 mL    1392  5.98  -
*   2545   2 18:25  1386  5.92  nutrient 10 mL    1392  5.96  -
*   2580   2 19:00  1442  5.95  -                 1379  5.90  nutrient 12 mL    top-up 1.25 L
*   2605   2 19:25  1475  5.95  acid 5 mL         1380  5.90  -
*   2610   2 19:30  1481  5.96  acid 5 mL         1388  5.91  -
*   2615   2 19:35  1474  5.96  acid 5 mL         1386  5.91  -
*   2620   2 19:40  1474  5.97  acid 5 mL         1389  5.92  -
*   2625   2 19:45  1470  5.95  acid 5 mL         1390  5.92  -
*   2630   2 19:50  1468  5.94  acid 5 mL         1393  5.92  -
*   2640   2 20:00  1468  5.90  -                 1402  5.92  nutrient 5 mL     top-up 1.25 L
*   2700   2 21:00  1441  5.70  -                 1397  5.95  nutrient 6 mL     top-up 1.25 L
*   2760   2 22:00  1418  5.75  -                 1399  6.00  acid 14 mL        top-up 1.25 L
*   2820   2 23:00  1393  5.78  -                 1376  5.89  nutrient 12 mL    top-up 1.25 L
*   2830   2 23:10  1387  5.78  nutrient 10 mL    1372  5.88  -
*   2835   2 23:15  1387  5.78  nutrient 10 mL    1376  5.88  -
*   2840   2 23:20  1386  5.79  nutrient 10 mL    1377  5.89  -

  day 2, old: nutrient 190 of 200 mL, acid 80 of 150 mL, EC 1317 to 1607, pH 5.69 to 5.97
  day 2, new: nutrient 161 of 200 mL, acid 68 of 150 mL, EC 1319 to 1405, pH 5.86 to 6.03

*   2880   3 00:00  1445  5.80  -                 1392  5.90  nutrient 7 mL     top-up 1.25 L
*   2940   3 01:00  1460  5.84  -                 1399  5.94  nutrient 6 mL     top-up 1.25 L
*   3000   3 02:00  1436  5.88  -                 1400  5.97  nutrient 5 mL     top-up 1.25 L
*   3060   3 03:00  1413  5.90  -                 1398  6.00  acid 14 mL        top-up 1.25 L
*   3120   3 04:00  1390  5.93  -                 1377  5.89  nutrient 12 mL    top-up 1.25 L
*   3125   3 04:05  1388  5.93  nutrient 10 mL    1374  5.89  -
*   3130   3 04:10  1388  5.94  nutrient 10 mL    1376  5.90  -
*   3135   3 04:15  1387  5.95  nutrient 10 mL    1377  5.90  -
*   3140   3 04:20  1388  5.94  nutrient 10 mL    1378  5.90  -
*   3180   3 05:00  1481  5.96  -                 1397  5.92  nutrient 6 mL     top-up 1.25 L
*   3200   3 05:20  1518  5.97  acid 5 mL         1400  5.93  -
*   3205   3 05:25  1517  5.98  acid 5 mL         1399  5.94  -
*   3210   3 05:30  1513  5.97  acid 5 mL         1397  5.93  -
*   3215   3 05:35  1512  5.97  acid 5 mL         1398  5.93  -
*   3220   3 05:40  1509  5.96  acid 5 mL         1398  5.94  -
*   3225   3 05:45  1509  5.95  acid 5 mL         1399  5.94  -
*   3230   3 05:50  1507  5.94  acid 5 mL         1401  5.94  -
*   3240   3 06:00  1504  5.89  -                 1402  5.95  nutrient 5 mL     top-up 1.25 L
*   3300   3 07:00  1477  5.66  -                 1397  5.97  nutrient 6 mL     top-up 1.25 L
*   3360   3 08:00  1450  5.70  -                 1396  6.00  acid 14 mL        top-up 1.25 L
*   3420   3 09:00  1424  5.74  -                 1372  5.90  nutrient 13 mL    top-up 1.25 L
*   3480   3 10:00  1402  5.77  -                 1400  5.92  nutrient 5 mL     top-up 1.25 L
*   3510   3 10:30  1388  5.79  nutrient 10 mL    1398  5.94  -
*   3515   3 10:35  1388  5.79  nutrient 10 mL    1399  5.94  -
*   3540   3 11:00  1407  5.80  -                 1399  5.96  nutrient 6 mL     top-up 1.25 L
*   3600   3 12:00  1432  5.85  -                 1397  6.00  acid 14 mL        top-up 1.25 L
*   3660   3 13:00  1410  5.87  -                 1376  5.88  nutrient 12 mL    top-up 1.25 L
*   3710   3 13:50  1387  5.89  nutrient 10 mL    1391  5.90  -
*   3715   3 13:55  1385  5.89  nutrient 10 mL    1393  5.89  -
*   3720   3 14:00  1384  5.90  nutrient 10 mL    1394  5.91  nutrient 6 mL     top-up 1.25 L
*   3780   3 15:00  1481  5.92  -                 1401  5.93  nutrient 5 mL     top-up 1.25 L
*   3795   3 15:15  1477  5.94  acid 5 mL         1398  5.94  -
*   3800   3 15:20  1472  5.94  acid 5 mL         1396  5.95  -
*   3805   3 15:25  1473  5.95  acid 5 mL         1399  5.96  -
*   3810   3 15:30  1467  5.94  acid 5 mL         1395  5.95  -
*   3840   3 16:00  1455  5.85  -                 1394  5.97  nutrient 7 mL     top-up 1.25 L
*   3900   3 17:00  1429  5.79  -                 1397  6.00  acid 14 mL        top-up 1.25 L
*   3960   3 18:00  1406  5.82  -                 1376  5.90  nutrient 12 mL    top-up 1.25 L
*   4010   3 18:50  1387  5.85  nutrient 10 mL    1394  5.92  -
*   4015   3 18:55  1386  5.85  nutrient 10 mL    1398  5.91  -
*   4020   3 19:00  1387  5.86  nutrient 10 mL    1401  5.92  nutrient 5 mL     top-up 1.25 L
*   4080   3 20:00  1477  5.88  -                 1397  5.94  nutrient 6 mL     top-up 1.25 L
*   4140   3 21:00  1453  5.92  -                 1395  5.98  acid 12 mL        top-up 1.25 L
*   4180   3 21:40  1441  5.94  acid 5 mL         1385  5.93  -
*   4185   3 21:45  1438  5.94  acid 5 mL         1383  5.91  -
*   4190   3 21:50  1437  5.94  acid 5 mL         1382  5.91  -
*   4195   3 21:55  1432  5.94  acid 5 mL         1377  5.91  -
*   4200   3 22:00  1428  5.93  -                 1373  5.90  nutrient 13 mL    top-up 1.25 L
*   4260   3 23:00  1407  5.78  -                 1403  5.92  acid 5 mL         top-up 1.25 L
*   4310   3 23:50  1385  5.79  nutrient 10 mL    1383  5.89  -
*   4315   3 23:55  1383  5.81  nutrient 10 mL    1382  5.90  -

  day 3, old: nutrient 140 of 200 mL, acid 75 of 150 mL, EC 1382 to 1520, pH 5.66 to 5.99
  day 3, new: nutrient 137 of 200 mL, acid 73 of 150 mL, EC 1368 to 1408, pH 5.87 to 6.01

