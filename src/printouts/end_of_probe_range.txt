* marks pulses that differ. A pulse in brackets is a shadow, and didn't run.

                   old controller               new controller
  minute day time     EC    pH  pulse              EC    pH  pulse
*      0   1 00:00  1102  6.51  nutrient 10 mL    1102  6.51  (nutrient 7 mL)
*      5   1 00:05  1103  6.50  nutrient 10 mL    1103  6.50  -
*     10   1 00:10  1172  6.50  nutrient 10 mL    1172  6.50  -
*     15   1 00:15  1364  6.49  nutrient 10 mL    1364  6.49  -
*     35   1 00:35  2597  6.51  acid 5 mL         2597  6.51  -
*     40   1 00:40  2675  6.51  acid 5 mL         2675  6.51  -
      60   1 01:00  2698  0.20  -                 2698  0.20  -                 takeover
     360   1 06:00  2672  0.00  -                 2672  0.00  -
     480   1 08:00  2658  0.00  -                 2658  0.00  -                 top-up 0.33 L
     720   1 12:00  2555  0.00  -                 2555  0.00  -
    1080   1 18:00  2524  0.00  -                 2524  0.00  -

  day 1, old: nutrient 40 of 200 mL, acid 10 of 150 mL, EC 1101 to 2698, pH 0.00 to 6.51
  day 1, new: nutrient 40 of 200 mL, acid 10 of 150 mL, EC 1101 to 2698, pH 0.00 to 6.51

