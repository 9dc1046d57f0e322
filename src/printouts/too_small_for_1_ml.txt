* marks pulses that differ. A pulse in brackets is a shadow, and didn't run.

                   old controller               new controller
  minute day time     EC    pH  pulse              EC    pH  pulse
*      0   1 00:00  1102  6.51  nutrient 1 mL     1102  6.51  acid 3 mL         takeover
*      5   1 00:05  1103  6.50  nutrient 1 mL     1103  6.50  acid 2 mL
*     10   1 00:10  1371  6.50  nutrient 1 mL     1099  6.34  -
*     25   1 00:25  2531  6.50  acid 1 mL         1100  6.00  -
*     30   1 00:30  2583  6.45  acid 1 mL         1100  5.95  -
*     35   1 00:35  2595  6.37  acid 1 mL         1099  5.92  -
*     40   1 00:40  2598  6.27  acid 1 mL         1099  5.91  -
*     45   1 00:45  2597  6.17  acid 1 mL         1097  5.91  -
*     50   1 00:50  2596  6.08  acid 1 mL         1097  5.92  -
*     55   1 00:55  2595  5.97  acid 1 mL         1096  5.91  -
*    360   1 06:00  2572  5.78  -                 1089  5.98  acid 1 mL
     480   1 08:00  2558  5.80  -                 1082  5.90  -                 top-up 0.33 L
*    615   1 10:15  2472  5.88  -                 1051  5.98  acid 1 mL
     720   1 12:00  2459  5.89  -                 1044  5.89  -
*    905   1 15:05  2445  5.94  acid 1 mL         1039  5.94  -
*   1120   1 18:40  2421  5.88  -                 1026  5.98  acid 1 mL
*   1390   1 23:10  2403  5.94  acid 1 mL         1021  5.93  -

  day 1, old: nutrient 3 of 200 mL, acid 10 of 150 mL, EC 1101 to 2600, pH 5.70 to 6.51
  day 1, new: nutrient 0 of 200 mL, acid 9 of 150 mL, EC 1015 to 1104, pH 5.86 to 6.51

