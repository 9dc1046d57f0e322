* marks pulses that differ. A pulse in brackets is a shadow, and didn't run.

                   old controller               new controller
  minute day time     EC    pH  pulse              EC    pH  pulse
*      0   1 00:00  1402  6.51  acid 5 mL         1402  6.51  acid 15 mL        takeover
*      5   1 00:05  1403  6.50  acid 5 mL         1403  6.50  acid 15 mL
*     10   1 00:10  1399  6.50  acid 5 mL         1399  6.50  acid 15 mL
*     15   1 00:15  1400  6.49  acid 5 mL         1400  6.49  acid 15 mL
*     20   1 00:20  1400  6.50  acid 5 mL         1400  6.50  acid 15 mL
*     25   1 00:25  1400  6.50  acid 5 mL         1400  6.50  acid 15 mL
*     30   1 00:30  1400  6.50  acid 5 mL         1400  6.50  acid 15 mL
*     35   1 00:35  1398  6.50  acid 5 mL         1398  6.50  acid 15 mL
*     40   1 00:40  1398  6.50  acid 5 mL         1398  6.50  acid 15 mL
*     45   1 00:45  1397  6.51  acid 5 mL         1397  6.50  acid 15 mL
*     50   1 00:50  1397  6.52  acid 5 mL         1397  6.51  acid 15 mL
*     55   1 00:55  1395  6.51  acid 5 mL         1395  6.50  acid 15 mL
*     60   1 01:00  1397  6.52  acid 5 mL         1397  6.51  acid 15 mL
*     65   1 01:05  1394  6.51  acid 5 mL         1394  6.50  acid 15 mL
*     70   1 01:10  1396  6.51  acid 5 mL         1396  6.50  acid 15 mL
*     75   1 01:15  1397  6.52  acid 5 mL         1397  6.51  acid 15 mL
*     80   1 01:20  1396  6.50  acid 5 mL         1396  6.49  acid 15 mL
*     85   1 01:25  1396  6.51  acid 5 mL         1396  6.50  acid 15 mL
*     90   1 01:30  1395  6.51  acid 5 mL         1395  6.49  acid 15 mL
*     95   1 01:35  1396  6.51  acid 5 mL         1396  6.49  acid 15 mL
*    100   1 01:40  1396  6.52  acid 5 mL         1396  6.50  acid 15 mL
*    105   1 01:45  1396  6.51  acid 5 mL         1396  6.49  acid 15 mL
*    110   1 01:50  1396  6.51  acid 5 mL         1396  6.49  acid 15 mL
*    115   1 01:55  1396  6.51  acid 5 mL         1396  6.49  acid 15 mL
*    120   1 02:00  1394  6.51  acid 5 mL         1394  6.49  acid 15 mL
*    125   1 02:05  1394  6.51  acid 5 mL         1394  6.49  acid 15 mL
*    130   1 02:10  1392  6.51  acid 5 mL         1392  6.49  acid 15 mL
*    135   1 02:15  1393  6.51  acid 5 mL         1393  6.49  acid 15 mL
*    140   1 02:20  1395  6.51  acid 5 mL         1395  6.49  acid 15 mL
*    145   1 02:25  1393  6.52  acid 5 mL         1393  6.49  acid 15 mL
*    150   1 02:30  1393  6.52  acid 5 mL         1393  6.49  acid 15 mL
*    155   1 02:35  1393  6.52  acid 5 mL         1393  6.49  acid 15 mL
*    160   1 02:40  1392  6.53  acid 5 mL         1392  6.50  acid 15 mL
*    165   1 02:45  1392  6.52  acid 5 mL         1392  6.49  acid 15 mL
*    170   1 02:50  1395  6.52  acid 5 mL         1395  6.49  acid 15 mL
*    175   1 02:55  1393  6.52  acid 5 mL         1393  6.49  acid 15 mL
*    180   1 03:00  1392  6.52  acid 5 mL         1392  6.48  acid 15 mL
*    185   1 03:05  1391  6.51  acid 5 mL         1391  6.47  acid 15 mL
*    190   1 03:10  1391  6.52  acid 5 mL         1391  6.48  acid 15 mL
*    195   1 03:15  1392  6.52  acid 5 mL         1392  6.48  acid 15 mL
*    200   1 03:20  1394  6.53  acid 5 mL         1394  6.49  acid 15 mL
*    205   1 03:25  1391  6.52  acid 5 mL         1391  6.48  acid 15 mL
*    210   1 03:30  1390  6.52  acid 5 mL         1390  6.48  acid 15 mL
*    215   1 03:35  1389  6.52  acid 5 mL         1389  6.48  acid 15 mL
*    220   1 03:40  1390  6.52  acid 5 mL         1390  6.48  acid 15 mL
*    225   1 03:45  1388  6.52  acid 5 mL         1388  6.48  acid 15 mL
*    230   1 03:50  1390  6.52  acid 5 mL         1390  6.48  acid 15 mL
*    235   1 03:55  1386  6.52  acid 5 mL         1386  6.48  acid 15 mL
*    240   1 04:00  1387  6.52  acid 5 mL         1387  6.48  acid 15 mL
*    245   1 04:05  1390  6.53  acid 5 mL         1390  6.49  acid 15 mL
*    250   1 04:10  1386  6.53  acid 5 mL         1386  6.49  -
*    255   1 04:15  1386  6.53  acid 5 mL         1386  6.48  -
*    260   1 04:20  1386  6.53  acid 5 mL         1386  6.48  -
*    265   1 04:25  1386  6.53  acid 5 mL         1386  6.48  nutrient 30 mL
*    270   1 04:30  1388  6.53  acid 5 mL         1388  6.48  -
*    275   1 04:35  1386  6.53  acid 5 mL         1387  6.48  -
*    280   1 04:40  1390  6.53  acid 5 mL         1393  6.48  -
*    285   1 04:45  1389  6.53  acid 5 mL         1393  6.48  acid 15 mL
*    290   1 04:50  1384  6.53  acid 5 mL         1390  6.48  acid 15 mL
*    295   1 04:55  1386  6.52  acid 5 mL         1392  6.47  acid 15 mL
*    300   1 05:00  1388  6.53  acid 5 mL         1394  6.48  acid 15 mL
*    305   1 05:05  1386  6.53  acid 5 mL         1392  6.48  acid 15 mL
*    310   1 05:10  1384  6.53  acid 5 mL         1390  6.48  acid 15 mL
*    315   1 05:15  1382  6.54  acid 5 mL         1388  6.49  -
*    320   1 05:20  1383  6.53  acid 5 mL         1390  6.48  acid 15 mL
*    325   1 05:25  1384  6.53  acid 5 mL         1390  6.48  acid 15 mL
*    330   1 05:30  1383  6.52  acid 5 mL         1389  6.47  -
*    335   1 05:35  1384  6.53  acid 5 mL         1390  6.48  acid 15 mL
*    340   1 05:40  1383  6.53  acid 5 mL         1389  6.48  -
*    345   1 05:45  1383  6.53  acid 5 mL         1389  6.48  -
*    350   1 05:50  1383  6.54  acid 5 mL         1389  6.48  -
*    355   1 05:55  1383  6.53  acid 5 mL         1389  6.47  nutrient 30 mL
*    360   1 06:00  1385  6.55  acid 5 mL         1392  6.49  -
*    365   1 06:05  1387  6.53  acid 5 mL         1394  6.47  -
*    370   1 06:10  1383  6.54  acid 5 mL         1392  6.48  -
*    375   1 06:15  1381  6.54  acid 5 mL         1392  6.48  acid 15 mL
*    380   1 06:20  1384  6.54  acid 5 mL         1396  6.48  acid 15 mL
*    385   1 06:25  1382  6.53  acid 5 mL         1394  6.48  acid 15 mL
*    390   1 06:30  1380  6.53  acid 5 mL         1392  6.48  acid 15 mL
*    395   1 06:35  1382  6.54  acid 5 mL         1394  6.49  acid 15 mL
*    400   1 06:40  1380  6.54  acid 5 mL         1393  6.49  acid 15 mL
*    405   1 06:45  1379  6.55  acid 5 mL         1392  6.50  acid 15 mL
*    410   1 06:50  1379  6.55  acid 5 mL         1391  6.49  acid 15 mL
*    415   1 06:55  1378  6.54  acid 5 mL         1391  6.48  acid 15 mL
*    420   1 07:00  1380  6.54  acid 5 mL         1392  6.48  acid 15 mL
*    425   1 07:05  1382  6.54  acid 5 mL         1395  6.48  acid 15 mL
*    430   1 07:10  1381  6.54  acid 5 mL         1394  6.48  acid 15 mL
*    435   1 07:15  1380  6.54  acid 5 mL         1392  6.48  acid 15 mL
*    440   1 07:20  1378  6.54  acid 5 mL         1390  6.48  acid 15 mL
*    445   1 07:25  1378  6.53  acid 5 mL         1391  6.47  acid 15 mL
*    450   1 07:30  1377  6.55  acid 5 mL         1389  6.48  acid 15 mL
*    455   1 07:35  1381  6.56  acid 5 mL         1393  6.49  acid 15 mL
*    460   1 07:40  1374  6.55  acid 5 mL         1386  6.48  acid 15 mL
*    465   1 07:45  1376  6.54  acid 5 mL         1389  6.47  acid 15 mL
*    470   1 07:50  1380  6.55  acid 5 mL         1392  6.48  acid 15 mL
*    475   1 07:55  1375  6.55  acid 5 mL         1387  6.48  acid 15 mL
*    480   1 08:00  1377  6.56  acid 5 mL         1389  6.49  -                 top-up 66.67 L
*    485   1 08:05  1375  6.56  acid 5 mL         1387  6.49  -
*    490   1 08:10  1371  6.55  acid 5 mL         1383  6.48  -
*    495   1 08:15  1354  6.56  acid 5 mL         1366  6.49  nutrient 30 mL
*    500   1 08:20  1343  6.58  acid 5 mL         1356  6.51  nutrient 30 mL
*    505   1 08:25  1338  6.57  acid 5 mL         1351  6.50  nutrient 30 mL
*    510   1 08:30  1334  6.58  acid 5 mL         1350  6.51  nutrient 30 mL
*    515   1 08:35  1335  6.59  acid 5 mL         1355  6.52  nutrient 30 mL
*    520   1 08:40  1336  6.59  acid 5 mL         1363  6.52  nutrient 30 mL
*    525   1 08:45  1338  6.58  acid 5 mL         1370  6.51  nutrient 30 mL
*    530   1 08:50  1335  6.58  acid 5 mL         1374  6.51  nutrient 30 mL
*    535   1 08:55  1331  6.58  acid 5 mL         1376  6.52  -
*    540   1 09:00  1334  6.59  acid 5 mL         1384  6.53  -
*    545   1 09:05  1334  6.59  acid 5 mL         1390  6.53  -
*    550   1 09:10  1334  6.58  acid 5 mL         1392  6.51  acid 15 mL
*    555   1 09:15  1335  6.58  acid 5 mL         1395  6.52  acid 15 mL
*    560   1 09:20  1336  6.58  acid 5 mL         1395  6.52  acid 15 mL
*    565   1 09:25  1333  6.57  acid 5 mL         1393  6.51  acid 15 mL
*    570   1 09:30  1331  6.59  acid 5 mL         1391  6.52  -
*    575   1 09:35  1333  6.59  acid 5 mL         1393  6.52  acid 15 mL
*    580   1 09:40  1334  6.59  acid 5 mL         1393  6.52  acid 15 mL
*    585   1 09:45  1334  6.59  acid 5 mL         1394  6.52  acid 15 mL
*    590   1 09:50  1331  6.60  acid 5 mL         1391  6.53  -
*    595   1 09:55  1331  6.59  acid 5 mL         1391  6.52  -
*    600   1 10:00  1332  6.59  acid 5 mL         1392  6.52  acid 15 mL
*    605   1 10:05  1330  6.59  acid 5 mL         1390  6.52  acid 15 mL
*    610   1 10:10  1331  6.59  acid 5 mL         1391  6.52  acid 15 mL
*    615   1 10:15  1335  6.60  acid 5 mL         1394  6.53  acid 15 mL
*    620   1 10:20  1331  6.60  acid 5 mL         1390  6.53  acid 15 mL
*    625   1 10:25  1332  6.60  acid 5 mL         1391  6.53  acid 15 mL
*    630   1 10:30  1329  6.59  acid 5 mL         1389  6.52  acid 15 mL
*    635   1 10:35  1327  6.59  acid 5 mL         1387  6.52  acid 15 mL
*    640   1 10:40  1328  6.58  acid 5 mL         1388  6.51  acid 15 mL
*    645   1 10:45  1327  6.60  acid 5 mL         1386  6.53  acid 15 mL
*    650   1 10:50  1330  6.59  acid 5 mL         1390  6.52  acid 15 mL
*    655   1 10:55  1325  6.58  acid 5 mL         1385  6.51  acid 15 mL
*    660   1 11:00  1328  6.59  acid 5 mL         1388  6.52  acid 15 mL
*    665   1 11:05  1329  6.59  acid 5 mL         1388  6.51  acid 15 mL
*    670   1 11:10  1327  6.60  acid 5 mL         1386  6.51  acid 15 mL
*    675   1 11:15  1328  6.60  acid 5 mL         1388  6.51  acid 15 mL
*    680   1 11:20  1329  6.60  acid 5 mL         1389  6.51  acid 15 mL
*    685   1 11:25  1325  6.60  acid 5 mL         1384  6.51  acid 15 mL
*    690   1 11:30  1328  6.60  acid 5 mL         1387  6.51  acid 15 mL
*    695   1 11:35  1329  6.60  acid 5 mL         1389  6.51  acid 15 mL
*    700   1 11:40  1332  6.61  acid 5 mL         1392  6.52  acid 15 mL
*    705   1 11:45  1328  6.61  acid 5 mL         1387  6.52  acid 15 mL
*    710   1 11:50  1327  6.60  acid 5 mL         1386  6.51  acid 15 mL
*    715   1 11:55  1327  6.60  acid 5 mL         1386  6.51  acid 15 mL
*    720   1 12:00  1326  6.60  acid 5 mL         1386  6.51  -
*    725   1 12:05  1328  6.60  acid 5 mL         1387  6.51  -
*    730   1 12:10  1325  6.60  acid 5 mL         1384  6.51  -
*    735   1 12:15  1321  6.60  acid 5 mL         1381  6.51  nutrient 30 mL
*    740   1 12:20  1325  6.60  acid 5 mL         1385  6.51  nutrient 30 mL
*    745   1 12:25  1326  6.59  acid 5 mL         1387  6.50  -
*    750   1 12:30  1324  6.59  acid 5 mL         1387  6.50  -
*    755   1 12:35  1326  6.60  acid 5 mL         1393  6.51  -
*    760   1 12:40  1324  6.60  acid 5 mL         1394  6.51  acid 15 mL
*    765   1 12:45  1322  6.59  acid 5 mL         1393  6.50  acid 15 mL
*    770   1 12:50  1323  6.59  acid 5 mL         1394  6.50  acid 15 mL
*    775   1 12:55  1322  6.60  acid 5 mL         1393  6.51  acid 15 mL
*    780   1 13:00  1324  6.61  acid 5 mL         1395  6.51  acid 15 mL
*    785   1 13:05  1320  6.61  acid 5 mL         1392  6.51  -
*    790   1 13:10  1321  6.61  acid 5 mL         1392  6.51  -
*    795   1 13:15  1323  6.60  acid 5 mL         1394  6.50  acid 15 mL
*    800   1 13:20  1322  6.62  acid 5 mL         1394  6.52  acid 15 mL
*    805   1 13:25  1325  6.61  acid 5 mL         1397  6.51  acid 15 mL
*    810   1 13:30  1324  6.61  acid 5 mL         1395  6.51  acid 15 mL
*    815   1 13:35  1324  6.61  acid 5 mL         1395  6.51  acid 15 mL
*    820   1 13:40  1321  6.62  acid 5 mL         1392  6.52  -
*    825   1 13:45  1323  6.61  acid 5 mL         1395  6.51  acid 15 mL
*    830   1 13:50  1322  6.61  acid 5 mL         1393  6.51  acid 15 mL
*    835   1 13:55  1320  6.62  acid 5 mL         1391  6.52  -
*    840   1 14:00  1323  6.62  acid 5 mL         1395  6.52  acid 15 mL
*    845   1 14:05  1318  6.61  acid 5 mL         1390  6.51  acid 15 mL
*    850   1 14:10  1317  6.61  acid 5 mL         1388  6.51  acid 15 mL
*    855   1 14:15  1319  6.61  acid 5 mL         1390  6.51  acid 15 mL
*    860   1 14:20  1316  6.61  acid 5 mL         1387  6.51  acid 15 mL
*    865   1 14:25  1321  6.60  acid 5 mL         1393  6.50  acid 15 mL
*    870   1 14:30  1320  6.61  acid 5 mL         1391  6.51  acid 15 mL
*    875   1 14:35  1320  6.61  acid 5 mL         1391  6.51  acid 15 mL
*    880   1 14:40  1320  6.62  acid 5 mL         1391  6.51  acid 15 mL
*    885   1 14:45  1322  6.62  acid 5 mL         1394  6.51  acid 15 mL
*    890   1 14:50  1319  6.61  acid 5 mL         1390  6.50  acid 15 mL
*    895   1 14:55  1316  6.62  acid 5 mL         1387  6.51  acid 15 mL
*    900   1 15:00  1320  6.62  acid 5 mL         1391  6.51  acid 15 mL
*    905   1 15:05  1319  6.63  acid 5 mL         1391  6.52  acid 15 mL
*    910   1 15:10  1318  6.61  acid 5 mL         1389  6.50  acid 15 mL
*    915   1 15:15  1316  6.61  acid 5 mL         1387  6.50  acid 15 mL
*    920   1 15:20  1319  6.62  acid 5 mL         1390  6.51  acid 15 mL
*    925   1 15:25  1317  6.61  acid 5 mL         1389  6.50  acid 15 mL
*    930   1 15:30  1316  6.62  acid 5 mL         1388  6.50  acid 15 mL
*    935   1 15:35  1316  6.62  acid 5 mL         1387  6.50  acid 15 mL
*    940   1 15:40  1317  6.62  acid 5 mL         1388  6.50  acid 15 mL
*    945   1 15:45  1312  6.63  acid 5 mL         1384  6.51  acid 15 mL
*    950   1 15:50  1314  6.62  acid 5 mL         1385  6.50  acid 15 mL
*    955   1 15:55  1314  6.62  acid 5 mL         1385  6.50  acid 15 mL
*    960   1 16:00  1317  6.61  acid 5 mL         1388  6.49  -
*    965   1 16:05  1318  6.63  acid 5 mL         1389  6.51  -
*    970   1 16:10  1319  6.61  acid 5 mL         1390  6.49  -
*    975   1 16:15  1315  6.62  acid 5 mL         1387  6.50  nutrient 30 mL
*    980   1 16:20  1315  6.63  acid 5 mL         1386  6.50  -
*    985   1 16:25  1310  6.62  acid 5 mL         1382  6.49  nutrient 30 mL
*    990   1 16:30  1316  6.63  acid 5 mL         1390  6.50  -
*    995   1 16:35  1312  6.63  acid 5 mL         1389  6.50  -
*   1000   1 16:40  1312  6.63  acid 5 mL         1392  6.51  -
*   1005   1 16:45  1314  6.63  acid 5 mL         1395  6.51  acid 15 mL
*   1010   1 16:50  1315  6.63  acid 5 mL         1398  6.51  acid 15 mL
*   1015   1 16:55  1315  6.62  acid 5 mL         1399  6.50  acid 15 mL
*   1020   1 17:00  1312  6.63  acid 5 mL         1395  6.51  acid 15 mL
*   1025   1 17:05  1311  6.63  acid 5 mL         1394  6.51  acid 15 mL
*   1030   1 17:10  1310  6.63  acid 5 mL         1393  6.51  acid 15 mL
*   1035   1 17:15  1314  6.63  acid 5 mL         1398  6.51  acid 15 mL
*   1040   1 17:20  1311  6.64  acid 5 mL         1394  6.52  acid 15 mL
*   1045   1 17:25  1312  6.62  acid 5 mL         1395  6.50  acid 15 mL
*   1050   1 17:30  1313  6.62  acid 5 mL         1396  6.50  acid 15 mL
*   1055   1 17:35  1313  6.63  acid 5 mL         1397  6.50  acid 15 mL
*   1060   1 17:40  1311  6.63  acid 5 mL         1394  6.50  acid 15 mL
*   1065   1 17:45  1311  6.63  acid 5 mL         1394  6.50  acid 15 mL
*   1070   1 17:50  1311  6.63  acid 5 mL         1394  6.50  acid 15 mL
*   1075   1 17:55  1309  6.63  acid 5 mL         1393  6.50  acid 15 mL
*   1080   1 18:00  1311  6.64  acid 5 mL         1395  6.50  acid 15 mL
*   1085   1 18:05  1311  6.64  acid 5 mL         1394  6.50  acid 15 mL
*   1090   1 18:10  1311  6.64  acid 5 mL         1394  6.50  acid 15 mL
*   1095   1 18:15  1311  6.64  acid 5 mL         1395  6.50  acid 15 mL
*   1100   1 18:20  1311  6.64  acid 5 mL         1394  6.50  acid 15 mL
*   1105   1 18:25  1309  6.64  acid 5 mL         1392  6.50  acid 15 mL
*   1110   1 18:30  1306  6.64  acid 5 mL         1389  6.50  acid 15 mL
*   1115   1 18:35  1302  6.64  acid 5 mL         1386  6.50  acid 15 mL
*   1120   1 18:40  1304  6.65  acid 5 mL         1387  6.51  acid 15 mL
*   1125   1 18:45  1305  6.65  acid 5 mL         1388  6.51  acid 15 mL
*   1130   1 18:50  1307  6.64  acid 5 mL         1390  6.50  acid 15 mL
*   1135   1 18:55  1307  6.64  acid 5 mL         1390  6.50  acid 15 mL
*   1140   1 19:00  1305  6.64  acid 5 mL         1388  6.50  acid 15 mL
*   1145   1 19:05  1305  6.63  acid 5 mL         1388  6.49  acid 15 mL
*   1150   1 19:10  1305  6.64  acid 5 mL         1388  6.49  acid 15 mL
*   1155   1 19:15  1306  6.64  acid 5 mL         1389  6.49  acid 15 mL
*   1160   1 19:20  1307  6.64  acid 5 mL         1391  6.49  acid 15 mL
*   1165   1 19:25  1307  6.64  acid 5 mL         1390  6.49  acid 15 mL
*   1170   1 19:30  1305  6.64  acid 5 mL         1388  6.49  acid 15 mL
*   1175   1 19:35  1303  6.65  acid 5 mL         1386  6.50  acid 15 mL
*   1180   1 19:40  1303  6.65  acid 5 mL         1386  6.50  acid 15 mL
*   1185   1 19:45  1304  6.65  acid 5 mL         1387  6.49  acid 15 mL
*   1190   1 19:50  1305  6.65  acid 5 mL         1388  6.49  acid 15 mL
*   1195   1 19:55  1305  6.65  acid 5 mL         1388  6.49  acid 15 mL
*   1200   1 20:00  1302  6.65  acid 5 mL         1385  6.49  -
*   1205   1 20:05  1306  6.64  acid 5 mL         1389  6.48  -
*   1210   1 20:10  1305  6.65  acid 5 mL         1388  6.49  -
*   1215   1 20:15  1305  6.65  acid 5 mL         1388  6.49  nutrient 30 mL
*   1220   1 20:20  1300  6.64  acid 5 mL         1382  6.48  nutrient 30 mL
*   1225   1 20:25  1304  6.64  acid 5 mL         1388  6.48  -
*   1230   1 20:30  1302  6.65  acid 5 mL         1389  6.49  -
*   1235   1 20:35  1303  6.66  acid 5 mL         1394  6.50  -
*   1240   1 20:40  1304  6.65  acid 5 mL         1397  6.49  acid 15 mL
*   1245   1 20:45  1303  6.65  acid 5 mL         1398  6.49  acid 15 mL
*   1250   1 20:50  1301  6.65  acid 5 mL         1396  6.49  acid 15 mL
*   1255   1 20:55  1301  6.66  acid 5 mL         1396  6.50  acid 15 mL
*   1260   1 21:00  1301  6.65  acid 5 mL         1397  6.49  acid 15 mL
*   1265   1 21:05  1296  6.65  acid 5 mL         1392  6.49  -
*   1270   1 21:10  1299  6.65  acid 5 mL         1394  6.49  acid 15 mL
*   1275   1 21:15  1299  6.66  acid 5 mL         1394  6.50  acid 15 mL
*   1280   1 21:20  1301  6.66  acid 5 mL         1396  6.50  acid 15 mL
*   1285   1 21:25  1295  6.65  acid 5 mL         1390  6.49  -
*   1290   1 21:30  1297  6.65  acid 5 mL         1392  6.49  -
*   1295   1 21:35  1298  6.67  acid 5 mL         1393  6.50  acid 15 mL
*   1300   1 21:40  1302  6.66  acid 5 mL         1397  6.49  acid 15 mL
*   1305   1 21:45  1302  6.66  acid 5 mL         1397  6.49  acid 15 mL
*   1310   1 21:50  1298  6.66  acid 5 mL         1393  6.49  acid 15 mL
*   1315   1 21:55  1296  6.66  acid 5 mL         1391  6.49  -
*   1320   1 22:00  1297  6.65  acid 5 mL         1392  6.48  acid 15 mL
*   1325   1 22:05  1299  6.66  acid 5 mL         1394  6.49  acid 15 mL
*   1330   1 22:10  1297  6.66  acid 5 mL         1392  6.49  acid 15 mL
*   1335   1 22:15  1298  6.66  acid 5 mL         1393  6.49  acid 15 mL
*   1340   1 22:20  1299  6.66  acid 5 mL         1395  6.49  acid 15 mL
*   1345   1 22:25  1298  6.67  acid 5 mL         1393  6.50  acid 15 mL
*   1350   1 22:30  1296  6.66  acid 5 mL         1391  6.49  acid 15 mL
*   1355   1 22:35  1298  6.66  acid 5 mL         1393  6.49  acid 15 mL
*   1360   1 22:40  1298  6.66  acid 5 mL         1393  6.49  acid 15 mL
*   1365   1 22:45  1297  6.67  acid 5 mL         1392  6.50  acid 15 mL
*   1370   1 22:50  1293  6.66  acid 5 mL         1388  6.49  acid 15 mL
*   1375   1 22:55  1294  6.67  acid 5 mL         1389  6.50  acid 15 mL
*   1380   1 23:00  1293  6.66  acid 5 mL         1388  6.49  acid 15 mL
*   1385   1 23:05  1294  6.66  acid 5 mL         1389  6.49  acid 15 mL
*   1390   1 23:10  1297  6.67  acid 5 mL         1392  6.49  acid 15 mL
*   1395   1 23:15  1297  6.66  acid 5 mL         1392  6.48  acid 15 mL
*   1400   1 23:20  1293  6.66  acid 5 mL         1388  6.48  acid 15 mL
*   1405   1 23:25  1294  6.67  acid 5 mL         1389  6.48  acid 15 mL
*   1410   1 23:30  1292  6.67  acid 5 mL         1387  6.48  acid 15 mL
*   1415   1 23:35  1295  6.67  acid 5 mL         1390  6.48  acid 15 mL
*   1420   1 23:40  1297  6.67  acid 5 mL         1392  6.48  acid 15 mL
*   1425   1 23:45  1296  6.67  acid 5 mL         1391  6.48  acid 15 mL
*   1430   1 23:50  1290  6.68  acid 5 mL         1385  6.49  acid 15 mL
*   1435   1 23:55  1294  6.67  acid 5 mL         1389  6.48  acid 15 mL

  day 1, old: nutrient 0 of 5000 mL, acid 1440 of 5000 mL, EC 1290 to 1404, pH 6.49 to 6.68
  day 1, new: nutrient 480 of 5000 mL, acid 3330 of 5000 mL, EC 1350 to 1404, pH 6.47 to 6.53

