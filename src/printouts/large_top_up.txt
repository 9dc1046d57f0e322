* marks pulses that differ. A pulse in brackets is a shadow, and didn't run.

                   old controller               new controller
  minute day time     EC    pH  pulse              EC    pH  pulse
       0   1 00:00  3002  6.51  -                 3002  6.51  -                 takeover
      40   1 00:40  2981  6.51  -                 2981  6.51  -
      80   1 01:20  2960  6.51  -                 2960  6.51  -
     120   1 02:00  2938  6.52  -                 2938  6.52  -
     160   1 02:40  2917  6.54  -                 2917  6.54  -
     200   1 03:20  2899  6.55  -                 2899  6.55  -
     240   1 04:00  2873  6.55  -                 2873  6.55  -
     280   1 04:40  2856  6.56  -                 2856  6.56  -
     320   1 05:20  2829  6.56  -                 2829  6.56  -
     360   1 06:00  2811  6.58  -                 2811  6.58  -
     400   1 06:40  2785  6.58  -                 2785  6.58  -
     440   1 07:20  2762  6.59  -                 2762  6.59  -
     480   1 08:00  2740  6.61  -                 2740  6.61  -                 top-up 16.67 L
     520   1 08:40  2299  6.75  -                 2299  6.75  -
     560   1 09:20  2284  6.75  -                 2284  6.75  -
     600   1 10:00  2266  6.75  -                 2266  6.75  -
     640   1 10:40  2247  6.75  -                 2247  6.75  -
     680   1 11:20  2233  6.77  -                 2233  6.77  -
     720   1 12:00  2216  6.78  -                 2216  6.78  -
     760   1 12:40  2199  6.79  -                 2199  6.79  -
     800   1 13:20  2182  6.80  -                 2182  6.80  -
     840   1 14:00  2167  6.81  -                 2167  6.81  -
     880   1 14:40  2149  6.81  -                 2149  6.81  -
     920   1 15:20  2132  6.82  -                 2132  6.82  -
     960   1 16:00  2114  6.82  -                 2114  6.82  -
    1000   1 16:40  2094  6.83  -                 2094  6.83  -
    1040   1 17:20  2077  6.85  -                 2077  6.85  -
    1080   1 18:00  2061  6.85  -                 2061  6.85  -
    1120   1 18:40  2038  6.87  -                 2038  6.87  -
    1160   1 19:20  2025  6.86  -                 2025  6.86  -
    1200   1 20:00  2003  6.87  -                 2003  6.87  -
    1240   1 20:40  1988  6.88  -                 1988  6.88  -
    1280   1 21:20  1968  6.90  -                 1968  6.90  -
    1320   1 22:00  1947  6.89  -                 1947  6.89  -
    1360   1 22:40  1931  6.91  -                 1931  6.91  -
    1400   1 23:20  1908  6.91  -                 1908  6.91  -

  day 1, old: nutrient 0 of 0 mL, acid 0 of 0 mL, EC 1891 to 3002, pH 6.49 to 6.93
  day 1, new: nutrient 0 of 0 mL, acid 0 of 0 mL, EC 1891 to 3002, pH 6.49 to 6.93

    1440   2 00:00  1891  6.92  -                 1891  6.92  -
    1480   2 00:40  1870  6.93  -                 1870  6.93  -
    1520   2 01:20  1848  6.93  -                 1848  6.93  -
    1560   2 02:00  1828  6.95  -                 1828  6.95  -
    1600   2 02:40  1812  6.95  -                 1812  6.95  -
    1640   2 03:20  1785  6.97  -                 1785  6.97  -
    1680   2 04:00  1765  6.97  -                 1765  6.97  -
    1720   2 04:40  1746  6.97  -                 1746  6.97  -
    1760   2 05:20  1723  6.98  -                 1723  6.98  -
    1800   2 06:00  1705  6.99  -                 1705  6.99  -
    1840   2 06:40  1682  7.00  -                 1682  7.00  -
    1880   2 07:20  1659  7.00  -                 1659  7.00  -
    1920   2 08:00  1637  7.02  -                 1637  7.02  -                 top-up 50.00 L
    1960   2 08:40   910  7.22  -                  910  7.22  -
    2000   2 09:20   900  7.22  -                  900  7.22  -
    2040   2 10:00   897  7.23  -                  897  7.23  -
    2080   2 10:40   891  7.24  -                  891  7.24  -
    2120   2 11:20   886  7.25  -                  886  7.25  -
    2160   2 12:00   872  7.25  -                  872  7.25  -
    2200   2 12:40   870  7.26  -                  870  7.26  -
    2240   2 13:20   859  7.27  -                  859  7.27  -
    2280   2 14:00   856  7.28  -                  856  7.28  -
    2320   2 14:40   848  7.29  -                  848  7.29  -
    2360   2 15:20   842  7.31  -                  842  7.31  -
    2400   2 16:00   834  7.30  -                  834  7.30  -
    2440   2 16:40   827  7.31  -                  827  7.31  -
    2480   2 17:20   818  7.32  -                  818  7.32  -
    2520   2 18:00   812  7.33  -                  812  7.33  -
    2560   2 18:40   806  7.34  -                  806  7.34  -
    2600   2 19:20   797  7.34  -                  797  7.34  -
    2640   2 20:00   795  7.35  -                  795  7.35  -
    2680   2 20:40   786  7.36  -                  786  7.36  -
    2720   2 21:20   774  7.37  -                  774  7.37  -
    2760   2 22:00   772  7.39  -                  772  7.39  -
    2800   2 22:40   759  7.38  -                  759  7.38  -
    2840   2 23:20   754  7.40  -                  754  7.40  -

  day 2, old: nutrient 0 of 0 mL, acid 0 of 0 mL, EC 744 to 1892, pH 6.91 to 7.41
  day 2, new: nutrient 0 of 0 mL, acid 0 of 0 mL, EC 744 to 1892, pH 6.91 to 7.41

