* marks pulses that differ. A pulse in brackets is a shadow, and didn't run.

                   old controller               new controller
  minute day time     EC    pH  pulse              EC    pH  pulse
       0   1 00:00 stale stale  -                stale stale  -                 takeover, sensors out
     120   1 02:00 stale stale  -                stale stale  -
     240   1 04:00 stale stale  -                stale stale  -
     360   1 06:00 stale stale  -                stale stale  -
     480   1 08:00 stale stale  -                stale stale  -                 top-up 16.67 L
     600   1 10:00 stale stale  -                stale stale  -
     720   1 12:00 stale stale  -                stale stale  -
     840   1 14:00 stale stale  -                stale stale  -
     960   1 16:00 stale stale  -                stale stale  -
    1080   1 18:00 stale stale  -                stale stale  -
    1200   1 20:00 stale stale  -                stale stale  -
    1320   1 22:00 stale stale  -                stale stale  -

  day 1, old: nutrient 0 of 30 mL, acid 0 of 0 mL, no readings
  day 1, new: nutrient 0 of 30 mL, acid 0 of 0 mL, no readings

    1440   2 00:00 stale stale  -                stale stale  -
    1560   2 02:00 stale stale  -                stale stale  -
    1680   2 04:00 stale stale  -                stale stale  -
    1800   2 06:00 stale stale  -                stale stale  -
*   1920   2 08:00   622  7.01  nutrient 10 mL     622  7.01  nutrient 30 mL    top-up 50.00 L, sensors back
*   1925   2 08:05   614  7.02  nutrient 10 mL     614  7.02  -
*   1930   2 08:10   566  7.08  nutrient 10 mL     589  7.08  -
    2040   2 10:00   518  7.23  -                  517  7.23  -
    2160   2 12:00   502  7.25  -                  502  7.25  -
    2280   2 14:00   494  7.28  -                  493  7.28  -
    2400   2 16:00   481  7.30  -                  481  7.30  -
    2520   2 18:00   468  7.33  -                  468  7.33  -
    2640   2 20:00   460  7.35  -                  460  7.35  -
    2760   2 22:00   446  7.39  -                  446  7.39  -

  day 2, old: nutrient 30 of 30 mL, acid 0 of 0 mL, EC 428 to 622, pH 7.01 to 7.41
  day 2, new: nutrient 30 of 30 mL, acid 0 of 0 mL, EC 427 to 622, pH 7.01 to 7.41

