* marks pulses that differ. A pulse in brackets is a shadow, and didn't run.

                   old controller               new controller
  minute day time     EC    pH  pulse              EC    pH  pulse
*      0   1 00:00  1102  6.51  nutrient 20 mL    1102  6.51  (nutrient 60 mL)
*      5   1 00:05  1103  6.50  nutrient 20 mL    1103  6.50  (nutrient 60 mL)
*     10   1 00:10  1102  6.50  nutrient 20 mL    1102  6.50  (nutrient 60 mL)
*     15   1 00:15  1110  6.49  nutrient 20 mL    1110  6.49  (nutrient 60 mL)
*     20   1 00:20  1120  6.50  nutrient 20 mL    1120  6.50  (nutrient 60 mL)
      22   1 00:22  1127  6.50  -                 1127  6.50  -                 takeover
*     25   1 00:25  1135  6.50  nutrient 20 mL    1135  6.50  nutrient 58 mL
*     30   1 00:30  1154  6.51  nutrient 20 mL    1154  6.51  -
*     35   1 00:35  1178  6.51  nutrient 20 mL    1182  6.51  -
*     40   1 00:40  1206  6.51  nutrient 20 mL    1216  6.51  -
*     45   1 00:45  1237  6.51  nutrient 20 mL    1249  6.51  -
*     75   1 01:15  1428  6.52  -                 1391  6.52  acid 36 mL
*     80   1 01:20  1445  6.51  -                 1393  6.51  acid 36 mL
*     85   1 01:25  1458  6.52  -                 1394  6.51  acid 25 mL
*     95   1 01:35  1471  6.52  acid 12 mL        1393  6.41  -
*    100   1 01:40  1473  6.53  acid 12 mL        1394  6.34  -
*    105   1 01:45  1473  6.52  acid 12 mL        1394  6.27  -
*    110   1 01:50  1473  6.51  acid 12 mL        1394  6.19  -
*    115   1 01:55  1473  6.48  acid 12 mL        1394  6.12  -
*    120   1 02:00  1471  6.45  acid 12 mL        1392  6.05  -
*    125   1 02:05  1471  6.42  acid 12 mL        1392  5.99  -
*    130   1 02:10  1469  6.37  acid 12 mL        1390  5.94  -
*    135   1 02:15  1470  6.31  acid 12 mL        1391  5.93  -
*    140   1 02:20  1472  6.25  acid 12 mL        1393  5.93  -
*    230   1 03:50  1467  5.79  -                 1388  5.94  acid 7 mL
*    280   1 04:40  1467  5.80  -                 1389  5.90  nutrient 10 mL
*    405   1 06:45  1456  5.83  -                 1397  5.94  acid 7 mL
*    480   1 08:00  1454  5.85  -                 1395  5.91  nutrient 27 mL    top-up 12.42 L
*    530   1 08:50  1414  5.89  -                 1406  5.94  acid 7 mL
*    590   1 09:50  1409  5.92  -                 1402  5.93  acid 2 mL
     720   1 12:00  1404  5.93  -                 1397  5.93  -
*    845   1 14:05  1396  5.96  -                 1389  5.96  nutrient 5 mL

  day 1, old: nutrient 200 of 200 mL, acid 120 of 120 mL, EC 1101 to 1474, pH 5.78 to 6.53
  day 1, new: nutrient 200 of 200 mL, acid 120 of 120 mL, EC 1101 to 1407, pH 5.88 to 6.52

