* marks pulses that differ. A pulse in brackets is a shadow, and didn't run.

                   old controller               new controller
  minute day time     EC    pH  pulse              EC    pH  pulse
*      0   1 00:00  1102  4.01  nutrient 10 mL    1102  4.01  (nutrient 30 mL)
*      5   1 00:05  1103  4.00  nutrient 10 mL    1103  4.00  (nutrient 25 mL)
*     10   1 00:10  1106  4.00  nutrient 10 mL    1106  4.00  nutrient 15 mL    takeover
      15   1 00:15 stale stale  -                stale stale  -                 sensors out
      22   1 00:22  1196  4.01  -                 1205  4.01  -                 sensors back
     480   1 08:00  1200  4.11  -                 1219  4.11  -                 top-up 3.36 L
     720   1 12:00  1156  4.25  -                 1175  4.25  -

  day 1, old: nutrient 30 of 35 mL, acid 0 of 150 mL, EC 1101 to 1220, pH 3.99 to 4.40
  day 1, new: nutrient 35 of 35 mL, acid 0 of 150 mL, EC 1101 to 1240, pH 3.99 to 4.40

