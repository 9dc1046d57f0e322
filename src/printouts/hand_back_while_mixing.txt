* marks pulses that differ. A pulse in brackets is a shadow, and didn't run.

                   old controller               new controller
  minute day time     EC    pH  pulse              EC    pH  pulse
*      0   1 00:00  1102  6.51  nutrient 10 mL    1102  6.51  nutrient 30 mL    takeover
*      5   1 00:05  1103  6.50  nutrient 10 mL    1103  6.50  nutrient 30 mL
*     10   1 00:10  1106  6.50  nutrient 10 mL    1121  6.50  nutrient 13 mL
      12   1 00:12  1115  6.50  -                 1143  6.50  -                 hand-back
*     30   1 00:30  1236  6.51  nutrient 10 mL    1401  6.51  -
*     35   1 00:35  1275  6.51  nutrient 10 mL    1446  6.51  -
*     40   1 00:40  1315  6.51  nutrient 10 mL    1479  6.51  -
*     45   1 00:45  1354  6.51  nutrient 10 mL    1499  6.51  acid 5 mL
*     50   1 00:50  1394  6.52  -                 1507  6.52  acid 5 mL
*     55   1 00:55  1432  6.51  -                 1507  6.50  acid 5 mL
*     60   1 01:00  1467  6.52  -                 1510  6.48  acid 5 mL
*    120   1 02:00  1495  6.10  acid 5 mL         1507  5.90  -
*    125   1 02:05  1495  6.05  acid 5 mL         1506  5.85  -
*    130   1 02:10  1493  6.00  acid 5 mL         1505  5.81  -
*    135   1 02:15  1494  5.95  acid 5 mL         1505  5.78  -
     480   1 08:00  1476  5.85  -                 1487  5.85  -                 top-up 3.36 L
*    645   1 10:45  1422  5.93  -                 1433  5.94  acid 5 mL
*    700   1 11:40  1427  5.95  acid 5 mL         1438  5.90  -
*    705   1 11:45  1423  5.95  acid 5 mL         1434  5.90  -
     720   1 12:00  1421  5.87  -                 1432  5.89  -
*    905   1 15:05  1414  5.89  -                 1424  5.94  acid 5 mL
*   1265   1 21:05  1389  5.84  nutrient 10 mL    1400  5.84  -

  day 1, old: nutrient 110 of 400 mL, acid 95 of 150 mL, EC 1101 to 1499, pH 5.77 to 6.52
  day 1, new: nutrient 103 of 400 mL, acid 95 of 150 mL, EC 1101 to 1510, pH 5.76 to 6.52

