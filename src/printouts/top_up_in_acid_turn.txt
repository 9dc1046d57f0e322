* marks pulses that differ. A pulse in brackets is a shadow, and didn't run.

                   old controller               new controller
  minute day time     EC    pH  pulse              EC    pH  pulse
       0   1 00:00 stale stale  -                stale stale  -                 takeover, sensors out
*    340   1 05:40  1421  7.47  acid 5 mL         1421  7.47  acid 15 mL        sensors back
*    345   1 05:45  1425  7.47  acid 5 mL         1425  7.47  acid 15 mL
*    350   1 05:50  1426  7.47  acid 5 mL         1426  7.46  acid 15 mL
*    355   1 05:55  1425  7.45  acid 5 mL         1425  7.44  acid 15 mL
*    360   1 06:00  1427  7.46  acid 5 mL         1427  7.43  acid 15 mL
*    365   1 06:05  1428  7.44  acid 5 mL         1428  7.39  acid 15 mL
*    370   1 06:10  1424  7.43  acid 5 mL         1424  7.36  acid 15 mL
*    375   1 06:15  1420  7.42  acid 5 mL         1420  7.33  acid 15 mL
*    380   1 06:20  1423  7.41  acid 5 mL         1423  7.30  acid 15 mL
*    385   1 06:25  1421  7.40  acid 5 mL         1421  7.26  acid 15 mL
*    390   1 06:30  1418  7.39  acid 5 mL         1418  7.23  acid 15 mL
*    395   1 06:35  1419  7.39  acid 5 mL         1419  7.21  acid 15 mL
*    400   1 06:40  1417  7.38  acid 5 mL         1417  7.17  acid 15 mL
*    405   1 06:45  1416  7.38  acid 5 mL         1416  7.15  acid 15 mL
*    410   1 06:50  1415  7.37  acid 5 mL         1415  7.12  acid 15 mL
*    415   1 06:55  1414  7.35  acid 5 mL         1414  7.08  acid 15 mL
*    420   1 07:00  1414  7.33  acid 5 mL         1414  7.04  acid 15 mL
*    425   1 07:05  1416  7.32  acid 5 mL         1416  7.01  acid 15 mL
*    430   1 07:10  1415  7.31  acid 5 mL         1415  6.98  acid 15 mL
*    435   1 07:15  1413  7.31  acid 5 mL         1413  6.95  acid 15 mL
*    440   1 07:20  1410  7.30  acid 5 mL         1410  6.92  acid 15 mL
*    445   1 07:25  1410  7.28  acid 5 mL         1410  6.88  acid 15 mL
*    450   1 07:30  1409  7.28  acid 5 mL         1409  6.86  acid 15 mL
*    455   1 07:35  1411  7.27  acid 5 mL         1411  6.83  acid 15 mL
*    460   1 07:40  1404  7.25  acid 5 mL         1404  6.79  acid 15 mL
*    465   1 07:45  1406  7.24  acid 5 mL         1406  6.75  acid 15 mL
*    470   1 07:50  1409  7.24  acid 5 mL         1409  6.73  acid 15 mL
*    475   1 07:55  1404  7.23  acid 5 mL         1404  6.69  acid 15 mL
*    480   1 08:00  1405  7.23  acid 5 mL         1405  6.67  acid 15 mL        top-up 10.00 L
*    485   1 08:05  1402  7.21  acid 5 mL         1402  6.64  acid 15 mL
*    490   1 08:10  1381  7.20  acid 5 mL         1381  6.61  acid 15 mL
*    495   1 08:15  1340  7.20  acid 5 mL         1340  6.61  acid 15 mL
*    500   1 08:20  1303  7.20  acid 5 mL         1303  6.61  acid 15 mL
*    505   1 08:25  1286  7.18  acid 5 mL         1286  6.58  acid 15 mL
*    510   1 08:30  1279  7.18  acid 5 mL         1279  6.56  acid 15 mL
*    515   1 08:35  1279  7.18  acid 5 mL         1279  6.54  acid 15 mL
*    520   1 08:40  1279  7.18  acid 5 mL         1279  6.52  acid 15 mL
*    525   1 08:45  1280  7.15  acid 5 mL         1280  6.47  acid 15 mL
*    530   1 08:50  1277  7.14  acid 5 mL         1277  6.44  acid 15 mL
*    535   1 08:55  1273  7.14  acid 5 mL         1273  6.42  acid 15 mL
*    540   1 09:00  1275  7.13  acid 5 mL         1275  6.39  acid 15 mL
*    545   1 09:05  1275  7.12  acid 5 mL         1275  6.36  acid 15 mL
*    550   1 09:10  1274  7.10  acid 5 mL         1274  6.32  acid 15 mL
*    555   1 09:15  1274  7.10  acid 5 mL         1274  6.30  acid 15 mL
*    560   1 09:20  1275  7.09  acid 5 mL         1275  6.27  acid 15 mL
*    565   1 09:25  1272  7.07  acid 5 mL         1272  6.23  acid 15 mL
*    570   1 09:30  1270  7.08  acid 5 mL         1270  6.21  acid 15 mL
*    575   1 09:35  1271  7.07  acid 5 mL         1271  6.18  acid 15 mL
*    580   1 09:40  1271  7.05  acid 5 mL         1271  6.15  -
*    585   1 09:45  1271  7.04  acid 5 mL         1271  6.12  -
*    590   1 09:50  1267  7.04  acid 5 mL         1267  6.10  -
*    595   1 09:55  1267  7.02  acid 5 mL         1267  6.08  nutrient 30 mL
*    600   1 10:00  1268  7.01  acid 5 mL         1268  6.07  -
*    605   1 10:05  1266  7.01  acid 5 mL         1288  6.08  -
*    610   1 10:10  1266  7.00  acid 5 mL         1325  6.08  -
*    615   1 10:15  1269  7.00  acid 5 mL         1368  6.09  acid 15 mL
*    620   1 10:20  1264  6.98  acid 5 mL         1382  6.09  acid 15 mL
*    625   1 10:25  1265  6.98  acid 5 mL         1387  6.08  acid 15 mL
*    630   1 10:30  1262  6.96  acid 5 mL         1385  6.06  acid 15 mL
*    635   1 10:35  1260  6.95  acid 5 mL         1382  6.03  -
*    640   1 10:40  1260  6.94  acid 5 mL         1383  6.00  -
*    645   1 10:45  1259  6.94  acid 5 mL         1381  5.99  -
*    650   1 10:50  1261  6.92  acid 5 mL         1384  5.97  acid 15 mL
*    655   1 10:55  1257  6.91  acid 5 mL         1379  5.96  -
     660   1 11:00 stale stale  -                stale stale  -                 sensors out
     720   1 12:00 stale stale  -                stale stale  -

  day 1, old: nutrient 0 of 200 mL, acid 320 of 800 mL, EC 1257 to 1428, pH 6.91 to 7.47
  day 1, new: nutrient 30 of 200 mL, acid 795 of 800 mL, EC 1265 to 1428, pH 5.95 to 7.47

