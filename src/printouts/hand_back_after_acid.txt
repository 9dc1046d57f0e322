* marks pulses that differ. A pulse in brackets is a shadow, and didn't run.

                   old controller               new controller
  minute day time     EC    pH  pulse              EC    pH  pulse
*      0   1 00:00  1102  6.51  nutrient 10 mL    1102  6.51  nutrient 30 mL    takeover
*      5   1 00:05  1103  6.50  nutrient 10 mL    1103  6.50  nutrient 30 mL
*     10   1 00:10  1106  6.50  nutrient 10 mL    1121  6.50  nutrient 13 mL
*     15   1 00:15  1127  6.49  nutrient 10 mL    1180  6.49  -
*     20   1 00:20  1158  6.50  nutrient 10 mL    1263  6.50  -
*     25   1 00:25  1197  6.50  nutrient 10 mL    1336  6.50  -
*     30   1 00:30  1236  6.51  nutrient 10 mL    1375  6.51  acid 15 mL
*     35   1 00:35  1275  6.51  nutrient 10 mL    1387  6.51  acid 15 mL
*     40   1 00:40  1315  6.51  nutrient 10 mL    1390  6.48  acid 15 mL
*     45   1 00:45  1354  6.51  nutrient 10 mL    1389  6.41  acid 13 mL
*     55   1 00:55  1432  6.51  -                 1388  6.15  acid 5 mL         hand-back
*     60   1 01:00  1467  6.52  -                 1390  6.04  acid 5 mL
*     70   1 01:10  1494  6.51  acid 5 mL         1388  5.91  -
*     75   1 01:15  1498  6.51  acid 5 mL         1390  5.87  -
*     80   1 01:20  1497  6.47  acid 5 mL         1389  5.81  -
*     85   1 01:25  1497  6.45  acid 5 mL         1388  5.80  nutrient 10 mL
*     90   1 01:30  1496  6.40  acid 5 mL         1387  5.79  nutrient 10 mL
*     95   1 01:35  1497  6.35  acid 5 mL         1396  5.79  -
*    100   1 01:40  1497  6.31  acid 5 mL         1415  5.80  -
*    105   1 01:45  1497  6.25  acid 5 mL         1440  5.79  -
*    110   1 01:50  1497  6.20  acid 5 mL         1459  5.79  -
*    115   1 01:55  1497  6.15  acid 5 mL         1467  5.79  -
*    120   1 02:00  1495  6.10  acid 5 mL         1466  5.79  -
*    125   1 02:05  1495  6.05  acid 5 mL         1466  5.79  -
*    130   1 02:10  1493  6.00  acid 5 mL         1465  5.79  -
*    135   1 02:15  1494  5.95  acid 5 mL         1466  5.79  -
     480   1 08:00  1476  5.85  -                 1448  5.87  -                 top-up 3.36 L
*    540   1 09:00  1430  5.91  -                 1403  5.94  acid 5 mL
*    545   1 09:05  1430  5.91  -                 1403  5.94  acid 5 mL
*    700   1 11:40  1427  5.95  acid 5 mL         1401  5.87  -
*    705   1 11:45  1423  5.95  acid 5 mL         1396  5.87  -
     720   1 12:00  1421  5.87  -                 1395  5.86  -
*    785   1 13:05  1415  5.85  -                 1388  5.87  nutrient 10 mL
*    790   1 13:10  1415  5.85  -                 1389  5.88  nutrient 10 mL
*   1040   1 17:20  1405  5.91  -                 1460  5.94  acid 5 mL
*   1175   1 19:35  1396  5.94  acid 5 mL         1451  5.91  -
*   1180   1 19:40  1397  5.94  acid 5 mL         1451  5.91  -
*   1265   1 21:05  1389  5.84  nutrient 10 mL    1444  5.92  -
*   1345   1 22:25  1433  5.87  -                 1445  5.94  acid 5 mL
*   1350   1 22:30  1431  5.86  -                 1443  5.94  acid 5 mL

  day 1, old: nutrient 110 of 200 mL, acid 95 of 150 mL, EC 1101 to 1499, pH 5.77 to 6.52
  day 1, new: nutrient 113 of 200 mL, acid 98 of 150 mL, EC 1101 to 1475, pH 5.78 to 6.51

