* marks pulses that differ. A pulse in brackets is a shadow, and didn't run.

                   old controller               new controller
  minute day time     EC    pH  pulse              EC    pH  pulse
*      0   1 00:00  1102  6.51  nutrient 10 mL    1102  6.51  (nutrient 30 mL)
*      5   1 00:05  1103  6.50  nutrient 10 mL    1103  6.50  (nutrient 30 mL)
*     10   1 00:10  1100  6.50  nutrient 10 mL    1100  6.50  (nutrient 30 mL)
*     15   1 00:15  1106  6.49  nutrient 10 mL    1106  6.49  (nutrient 30 mL)
*     20   1 00:20  1114  6.50  nutrient 10 mL    1114  6.50  (nutrient 30 mL)
*     25   1 00:25  1125  6.50  nutrient 10 mL    1125  6.50  (nutrient 30 mL)
*     30   1 00:30  1140  6.51  nutrient 10 mL    1140  6.51  (nutrient 30 mL)
*     35   1 00:35  1158  6.51  nutrient 10 mL    1158  6.51  (nutrient 30 mL)
*     40   1 00:40  1181  6.51  nutrient 10 mL    1181  6.51  (nutrient 30 mL)
*     45   1 00:45  1206  6.51  nutrient 10 mL    1206  6.51  (nutrient 30 mL)
*     50   1 00:50  1236  6.52  nutrient 10 mL    1236  6.52  (nutrient 30 mL)
*     55   1 00:55  1268  6.51  nutrient 10 mL    1268  6.51  (nutrient 30 mL)
*     60   1 01:00  1308  6.52  nutrient 10 mL    1308  6.52  (nutrient 30 mL)
*     65   1 01:05  1345  6.51  nutrient 10 mL    1345  6.51  (nutrient 30 mL)
*     70   1 01:10  1385  6.51  nutrient 10 mL    1385  6.51  (nutrient 30 mL)
*     75   1 01:15  1427  6.52  nutrient 10 mL    1427  6.52  (nutrient 30 mL)
*     80   1 01:20  1466  6.51  nutrient 10 mL    1466  6.51  (nutrient 30 mL)
*     85   1 01:25  1506  6.52  nutrient 10 mL    1506  6.52  (nutrient 30 mL)
*     90   1 01:30  1545  6.52  nutrient 10 mL    1545  6.52  (nutrient 30 mL)
*     95   1 01:35  1586  6.52  nutrient 10 mL    1586  6.52  (nutrient 30 mL)
*    100   1 01:40  1626  6.53  nutrient 10 mL    1626  6.53  (nutrient 30 mL)
*    105   1 01:45  1666  6.52  nutrient 10 mL    1666  6.52  (nutrient 30 mL)
*    110   1 01:50  1706  6.52  nutrient 10 mL    1706  6.52  (nutrient 30 mL)
*    115   1 01:55  1747  6.52  nutrient 10 mL    1747  6.52  (nutrient 30 mL)
*    120   1 02:00  1785  6.52  nutrient 10 mL    1785  6.52  -
*    125   1 02:05  1825  6.52  nutrient 10 mL    1825  6.52  -
*    130   1 02:10  1864  6.53  nutrient 10 mL    1864  6.53  -
*    135   1 02:15  1905  6.53  nutrient 10 mL    1905  6.53  -
*    140   1 02:20  1948  6.53  nutrient 10 mL    1948  6.53  -
*    145   1 02:25  1986  6.53  nutrient 10 mL    1986  6.53  -
*    150   1 02:30  2027  6.53  nutrient 10 mL    2027  6.53  -
*    155   1 02:35  2067  6.53  nutrient 10 mL    2067  6.53  -
*    160   1 02:40  2106  6.54  nutrient 10 mL    2106  6.54  -
*    165   1 02:45  2148  6.53  nutrient 10 mL    2148  6.53  -
*    170   1 02:50  2191  6.53  nutrient 10 mL    2191  6.53  -
*    175   1 02:55  2230  6.53  nutrient 10 mL    2230  6.53  -
*    180   1 03:00  2270  6.54  nutrient 10 mL    2270  6.54  -
*    185   1 03:05  2310  6.53  nutrient 10 mL    2310  6.53  -
*    190   1 03:10  2350  6.54  nutrient 10 mL    2350  6.54  -
*    250   1 04:10  2644  6.56  acid 5 mL         2644  6.56  (acid 15 mL)
*    255   1 04:15  2644  6.55  acid 5 mL         2644  6.55  (acid 15 mL)
*    260   1 04:20  2643  6.55  acid 5 mL         2643  6.55  (acid 15 mL)
*    265   1 04:25  2641  6.54  acid 5 mL         2641  6.54  (acid 15 mL)
*    270   1 04:30  2640  6.53  acid 5 mL         2640  6.53  (acid 15 mL)
*    275   1 04:35  2636  6.52  acid 5 mL         2636  6.52  (acid 15 mL)
*    280   1 04:40  2637  6.50  acid 5 mL         2637  6.50  (acid 15 mL)
*    285   1 04:45  2634  6.47  acid 5 mL         2634  6.47  (acid 15 mL)
*    290   1 04:50  2627  6.43  acid 5 mL         2627  6.43  (acid 15 mL)
*    295   1 04:55  2626  6.39  acid 5 mL         2626  6.39  (acid 12 mL)
*    300   1 05:00  2626  6.35  acid 5 mL         2626  6.35  (acid 7 mL)
*    305   1 05:05  2622  6.31  acid 5 mL         2622  6.31  -
*    310   1 05:10  2618  6.26  acid 5 mL         2618  6.26  -
*    315   1 05:15  2614  6.21  acid 5 mL         2614  6.21  -
*    320   1 05:20  2613  6.15  acid 5 mL         2613  6.15  -
*    325   1 05:25  2611  6.09  acid 5 mL         2611  6.09  -
*    330   1 05:30  2608  6.03  acid 5 mL         2608  6.03  -
*    335   1 05:35  2606  5.98  acid 5 mL         2606  5.98  -
*    480   1 08:00  2531  5.59  -                 2531  5.59  (nutrient 30 mL)  top-up 16.67 L
*    485   1 08:05  2526  5.59  -                 2526  5.59  (nutrient 30 mL)
*    490   1 08:10  2505  5.60  -                 2505  5.60  (nutrient 30 mL)
*    495   1 08:15  2461  5.63  -                 2461  5.63  (nutrient 30 mL)
*    500   1 08:20  2422  5.67  -                 2422  5.67  (nutrient 30 mL)
*    505   1 08:25  2382  5.68  nutrient 10 mL    2382  5.68  (nutrient 30 mL)
*    510   1 08:30  2341  5.72  nutrient 10 mL    2341  5.72  (nutrient 30 mL)
*    515   1 08:35  2306  5.76  nutrient 10 mL    2306  5.76  (nutrient 30 mL)
*    520   1 08:40  2277  5.79  nutrient 10 mL    2277  5.79  (nutrient 30 mL)
*    525   1 08:45  2252  5.81  nutrient 10 mL    2252  5.81  (nutrient 28 mL)
*    530   1 08:50  2228  5.83  nutrient 10 mL    2228  5.83  (nutrient 19 mL)
*    535   1 08:55  2207  5.86  nutrient 10 mL    2207  5.86  (nutrient 11 mL)
*    540   1 09:00  2196  5.89  nutrient 10 mL    2196  5.89  -
*    545   1 09:05  2205  5.90  nutrient 10 mL    2205  5.90  -
*    550   1 09:10  2227  5.89  nutrient 10 mL    2227  5.89  -
*    555   1 09:15  2256  5.90  nutrient 10 mL    2256  5.90  -
*    560   1 09:20  2290  5.90  nutrient 10 mL    2290  5.90  -
*    565   1 09:25  2325  5.89  nutrient 10 mL    2325  5.89  -
*    570   1 09:30  2362  5.90  nutrient 10 mL    2362  5.90  -
*    700   1 11:40  2622  5.94  acid 5 mL         2622  5.94  -
*    705   1 11:45  2616  5.94  acid 5 mL         2616  5.94  -
*   1145   1 19:05  2388  5.90  nutrient 10 mL    2388  5.90  -
*   1150   1 19:10  2385  5.91  nutrient 10 mL    2385  5.91  -
*   1155   1 19:15  2386  5.91  nutrient 10 mL    2386  5.91  -
*   1235   1 20:35  2498  5.94  acid 5 mL         2498  5.94  -
*   1420   1 23:40  2389  5.90  nutrient 10 mL    2389  5.90  -
*   1425   1 23:45  2386  5.90  nutrient 10 mL    2386  5.90  -
*   1430   1 23:50  2380  5.91  nutrient 10 mL    2380  5.91  -
*   1435   1 23:55  2389  5.90  nutrient 10 mL    2389  5.90  -

  day 1, old: nutrient 600 of 1000 mL, acid 105 of 150 mL, EC 1100 to 2651, pH 5.56 to 6.56
  day 1, new: nutrient 600 of 1000 mL, acid 105 of 150 mL, EC 1100 to 2651, pH 5.56 to 6.56

    1440   2 00:00  2398  5.90  -                 2398  5.90  -                 takeover
*   1610   2 02:50  2501  5.94  acid 5 mL         2501  5.94  acid 3 mL
*   1760   2 05:20  2387  5.87  nutrient 10 mL    2387  5.90  -
*   1765   2 05:25  2385  5.88  nutrient 10 mL    2385  5.91  -
*   1770   2 05:30  2385  5.89  nutrient 10 mL    2381  5.93  nutrient 2 mL
*   1795   2 05:55  2451  5.89  -                 2369  5.92  nutrient 2 mL
*   1810   2 06:10  2498  5.89  -                 2361  5.92  nutrient 2 mL
*   1830   2 06:30  2551  5.90  -                 2362  5.94  nutrient 2 mL
*   1850   2 06:50  2541  5.90  -                 2363  5.93  nutrient 2 mL
*   1870   2 07:10  2523  5.90  -                 2363  5.94  nutrient 2 mL
*   1885   2 07:25  2508  5.92  -                 2359  5.95  nutrient 2 mL
*   1910   2 07:50  2488  5.90  -                 2362  5.93  nutrient 3 mL
*   1920   2 08:00  2480  5.91  -                 2362  5.94  nutrient 30 mL    top-up 50.00 L
*   1925   2 08:05  2473  5.91  -                 2361  5.95  nutrient 30 mL
*   1930   2 08:10  2366  5.98  nutrient 10 mL    2275  6.02  nutrient 30 mL
*   1935   2 08:15  2209  6.08  nutrient 10 mL    2155  6.11  nutrient 30 mL
*   1940   2 08:20  2062  6.17  nutrient 10 mL    2055  6.20  nutrient 30 mL
*   1945   2 08:25  1939  6.27  nutrient 10 mL    1984  6.30  nutrient 30 mL
*   1950   2 08:30  1835  6.34  nutrient 10 mL    1936  6.37  nutrient 30 mL
*   1955   2 08:35  1748  6.41  nutrient 10 mL    1907  6.44  nutrient 30 mL
*   1960   2 08:40  1676  6.47  nutrient 10 mL    1896  6.49  nutrient 30 mL
*   1965   2 08:45  1617  6.52  nutrient 10 mL    1900  6.54  nutrient 8 mL
*   1970   2 08:50  1568  6.57  nutrient 10 mL    1916  6.58  -
*   1975   2 08:55  1526  6.61  nutrient 10 mL    1935  6.63  -
*   1980   2 09:00  1495  6.64  nutrient 10 mL    1958  6.66  -
*   1985   2 09:05  1499  6.66  nutrient 10 mL    2014  6.68  -
*   1990   2 09:10  1528  6.67  nutrient 10 mL    2090  6.69  -
*   1995   2 09:15  1565  6.67  nutrient 10 mL    2162  6.69  -
*   2000   2 09:20  1604  6.68  nutrient 10 mL    2226  6.69  -
*   2005   2 09:25  1644  6.68  nutrient 10 mL    2278  6.69  -
*   2010   2 09:30  1686  6.68  nutrient 10 mL    2322  6.69  -
*   2015   2 09:35  1724  6.68  nutrient 10 mL    2349  6.69  -
*   2020   2 09:40  1763  6.69  nutrient 10 mL    2368  6.70  -
*   2025   2 09:45  1801  6.69  nutrient 10 mL    2375  6.71  acid 15 mL
*   2030   2 09:50  1843  6.69  nutrient 10 mL    2378  6.71  acid 15 mL
*   2035   2 09:55  1882  6.68  nutrient 10 mL    2374  6.69  acid 15 mL
*   2040   2 10:00  1925  6.68  nutrient 10 mL    2376  6.67  acid 15 mL
*   2045   2 10:05  1964  6.68  nutrient 10 mL    2372  6.64  acid 15 mL
*   2050   2 10:10  2003  6.69  nutrient 10 mL    2369  6.59  -
*   2055   2 10:15  2046  6.69  nutrient 10 mL    2370  6.53  -
*   2060   2 10:20  2086  6.68  nutrient 10 mL    2368  6.46  -
*   2065   2 10:25  2124  6.68  nutrient 10 mL    2364  6.38  -
*   2070   2 10:30  2165  6.70  nutrient 10 mL    2364  6.33  -
*   2075   2 10:35  2205  6.70  nutrient 10 mL    2360  6.26  -
*   2080   2 10:40  2248  6.69  nutrient 10 mL    2361  6.18  -
*   2085   2 10:45  2286  6.69  nutrient 10 mL    2357  6.11  -
*   2090   2 10:50  2327  6.68  nutrient 10 mL    2356  6.04  -
*   2095   2 10:55  2368  6.69  nutrient 10 mL    2353  5.99  -
*   2105   2 11:05  2446  6.70  -                 2346  5.93  nutrient 15 mL
*   2155   2 11:55  2658  6.71  acid 5 mL         2373  5.93  nutrient 4 mL
*   2160   2 12:00  2657  6.70  acid 5 mL         2375  5.92  -
*   2165   2 12:05  2657  6.70  acid 5 mL         2382  5.93  -
*   2170   2 12:10  2658  6.70  acid 5 mL         2387  5.94  -
*   2175   2 12:15  2652  6.69  acid 5 mL         2383  5.94  -
*   2180   2 12:20  2650  6.67  acid 5 mL         2383  5.94  -
*   2185   2 12:25  2650  6.65  acid 5 mL         2386  5.94  -
*   2190   2 12:30  2643  6.62  acid 5 mL         2380  5.94  nutrient 4 mL
*   2195   2 12:35  2644  6.59  acid 5 mL         2382  5.93  -
*   2200   2 12:40  2642  6.55  acid 5 mL         2383  5.94  -
*   2205   2 12:45  2638  6.51  acid 5 mL         2383  5.94  -
*   2210   2 12:50  2635  6.47  acid 5 mL         2383  5.94  -
*   2215   2 12:55  2630  6.43  acid 5 mL         2382  5.95  -
*   2220   2 13:00  2630  6.37  acid 5 mL         2385  5.95  -
*   2225   2 13:05  2628  6.30  acid 5 mL         2385  5.94  -
*   2230   2 13:10  2624  6.25  acid 5 mL         2383  5.94  -
*   2235   2 13:15  2622  6.20  acid 5 mL         2383  5.94  -
*   2240   2 13:20  2617  6.14  acid 5 mL         2380  5.95  -
*   2245   2 13:25  2620  6.10  acid 5 mL         2384  5.96  -
*   2250   2 13:30  2614  6.04  acid 5 mL         2380  5.95  acid 7 mL
*   2255   2 13:35  2611  5.98  acid 5 mL         2378  5.95  -
*   2310   2 14:30  2584  5.57  -                 2353  5.89  nutrient 12 mL
*   2355   2 15:15  2562  5.56  -                 2371  5.88  nutrient 4 mL
*   2390   2 15:50  2540  5.57  -                 2379  5.90  nutrient 4 mL
*   2430   2 16:30  2522  5.58  -                 2382  5.91  nutrient 4 mL
*   2465   2 17:05  2501  5.59  -                 2380  5.91  nutrient 4 mL
*   2505   2 17:45  2479  5.59  -                 2381  5.91  nutrient 4 mL
*   2545   2 18:25  2459  5.59  -                 2382  5.92  nutrient 3 mL
*   2575   2 18:55  2441  5.61  -                 2379  5.93  nutrient 4 mL
*   2615   2 19:35  2419  5.62  -                 2379  5.94  nutrient 4 mL
*   2675   2 20:35  2388  5.63  nutrient 10 mL    2378  5.96  acid 6 mL
*   2680   2 20:40  2385  5.63  nutrient 10 mL    2376  5.96  -
*   2685   2 20:45  2385  5.62  nutrient 10 mL    2373  5.94  -
*   2690   2 20:50  2388  5.63  nutrient 10 mL    2369  5.95  -
*   2735   2 21:35  2529  5.63  -                 2342  5.88  nutrient 12 mL
*   2770   2 22:10  2547  5.65  -                 2353  5.89  nutrient 3 mL
*   2800   2 22:40  2529  5.65  -                 2377  5.90  nutrient 3 mL
*   2830   2 23:10  2512  5.66  -                 2379  5.91  nutrient 3 mL
*   2860   2 23:40  2492  5.67  -                 2377  5.91  nutrient 3 mL

  day 2, old: nutrient 410 of 1000 mL, acid 110 of 150 mL, EC 1492 to 2659, pH 5.55 to 6.71
  day 2, new: nutrient 385 of 1000 mL, acid 91 of 150 mL, EC 1896 to 2581, pH 5.88 to 6.71

    2880   3 00:00  2477  5.66  -                 2374  5.91  -
*   2890   3 00:10  2473  5.66  -                 2377  5.91  nutrient 3 mL
*   2920   3 00:40  2453  5.68  -                 2375  5.92  nutrient 3 mL
*   2945   3 01:05  2437  5.68  -                 2375  5.93  nutrient 3 mL
*   2980   3 01:40  2417  5.69  -                 2379  5.94  nutrient 3 mL
*   3005   3 02:05  2397  5.69  -                 2376  5.93  nutrient 3 mL
*   3025   3 02:25  2389  5.70  nutrient 10 mL    2380  5.94  -
*   3030   3 02:30  2379  5.70  nutrient 10 mL    2373  5.94  -
*   3035   3 02:35  2381  5.70  nutrient 10 mL    2376  5.95  -
*   3040   3 02:40  2388  5.70  nutrient 10 mL    2377  5.95  nutrient 3 mL
*   3100   3 03:40  2593  5.72  -                 2365  5.96  acid 5 mL
*   3160   3 04:40  2551  5.72  -                 2324  5.88  nutrient 12 mL
*   3190   3 05:10  2527  5.72  -                 2337  5.88  nutrient 3 mL
*   3220   3 05:40  2504  5.74  -                 2370  5.90  nutrient 2 mL
*   3235   3 05:55  2490  5.75  -                 2370  5.91  nutrient 2 mL
*   3260   3 06:20  2471  5.75  -                 2371  5.90  nutrient 3 mL
*   3290   3 06:50  2447  5.76  -                 2371  5.92  nutrient 3 mL
*   3320   3 07:20  2424  5.76  -                 2372  5.92  nutrient 2 mL
*   3335   3 07:35  2411  5.76  -                 2369  5.92  nutrient 2 mL
*   3355   3 07:55  2393  5.76  -                 2368  5.91  nutrient 2 mL
*   3360   3 08:00  2391  5.76  -                 2369  5.91  nutrient 30 mL    top-up 50.00 L
*   3365   3 08:05  2389  5.76  nutrient 10 mL    2371  5.92  nutrient 30 mL
*   3370   3 08:10  2284  5.84  nutrient 10 mL    2282  5.99  nutrient 30 mL
*   3375   3 08:15  2134  5.96  nutrient 10 mL    2159  6.11  nutrient 30 mL
*   3380   3 08:20  1997  6.07  nutrient 10 mL    2059  6.20  nutrient 30 mL
*   3385   3 08:25  1884  6.16  nutrient 10 mL    1987  6.28  nutrient 30 mL
*   3390   3 08:30  1787  6.24  nutrient 10 mL    1938  6.35  nutrient 30 mL
*   3395   3 08:35  1712  6.31  nutrient 10 mL    1913  6.42  nutrient 30 mL
*   3400   3 08:40  1644  6.38  nutrient 10 mL    1899  6.48  nutrient 30 mL
*   3405   3 08:45  1590  6.44  nutrient 10 mL    1901  6.54  nutrient 9 mL
*   3410   3 08:50  1548  6.49  nutrient 10 mL    1918  6.58  -
*   3415   3 08:55  1513  6.53  nutrient 10 mL    1940  6.61  -
*   3420   3 09:00  1482  6.57  nutrient 10 mL    1958  6.65  -
*   3425   3 09:05  1491  6.60  nutrient 10 mL    2016  6.68  -
*   3430   3 09:10  1528  6.61  nutrient 10 mL    2098  6.69  -
*   3435   3 09:15  1562  6.61  nutrient 10 mL    2167  6.69  -
*   3440   3 09:20  1603  6.61  nutrient 10 mL    2232  6.69  -
*   3445   3 09:25  1640  6.61  nutrient 10 mL    2282  6.69  -
*   3450   3 09:30  1684  6.61  nutrient 10 mL    2328  6.68  -
*   3455   3 09:35  1718  6.61  nutrient 10 mL    2354  6.68  -
*   3460   3 09:40  1763  6.61  nutrient 10 mL    2378  6.69  -
*   3465   3 09:45  1803  6.61  nutrient 10 mL    2386  6.69  nutrient 5 mL
*   3470   3 09:50  1846  6.60  nutrient 10 mL    2390  6.68  -
*   3475   3 09:55  1884  6.61  nutrient 10 mL    2388  6.69  -
*   3480   3 10:00  1921  6.61  nutrient 10 mL    2385  6.69  -
*   3485   3 10:05  1961  6.61  nutrient 10 mL    2385  6.69  -
*   3490   3 10:10  2002  6.61  nutrient 10 mL    2385  6.69  -
*   3495   3 10:15  2037  6.61  nutrient 10 mL    2380  6.69  -
*   3500   3 10:20  2080  6.62  nutrient 10 mL    2383  6.69  -
*   3505   3 10:25  2120  6.62  nutrient 10 mL    2383  6.69  -
*   3510   3 10:30  2160  6.62  nutrient 10 mL    2382  6.70  -
*   3515   3 10:35  2202  6.62  nutrient 10 mL    2383  6.70  -
*   3520   3 10:40  2245  6.62  nutrient 10 mL    2386  6.70  -
*   3525   3 10:45  2282  6.62  nutrient 10 mL    2383  6.70  acid 15 mL
*   3530   3 10:50  2324  6.61  nutrient 10 mL    2382  6.69  acid 15 mL
*   3535   3 10:55  2361  6.61  nutrient 10 mL    2377  6.69  acid 15 mL
*   3540   3 11:00  2404  6.62  -                 2378  6.67  acid 15 mL
*   3545   3 11:05  2445  6.63  -                 2376  6.65  acid 15 mL
*   3595   3 11:55  2659  6.63  acid 5 mL         2355  5.98  -
*   3600   3 12:00  2655  6.65  acid 5 mL         2349  5.95  -
*   3605   3 12:05  2655  6.63  acid 5 mL         2348  5.92  nutrient 14 mL
*   3610   3 12:10  2653  6.62  acid 5 mL         2346  5.91  -
*   3615   3 12:15  2653  6.62  acid 5 mL         2350  5.91  -
*   3620   3 12:20  2646  6.61  acid 5 mL         2348  5.92  -
*   3625   3 12:25  2646  6.58  acid 5 mL         2354  5.91  -
*   3630   3 12:30  2642  6.55  acid 5 mL         2355  5.90  -
*   3635   3 12:35  2642  6.53  acid 5 mL         2361  5.92  -
*   3640   3 12:40  2641  6.48  acid 5 mL         2367  5.91  -
*   3645   3 12:45  2633  6.45  acid 5 mL         2364  5.91  nutrient 4 mL
*   3650   3 12:50  2633  6.41  acid 5 mL         2371  5.92  -
*   3655   3 12:55  2630  6.36  acid 5 mL         2375  5.93  -
*   3660   3 13:00  2628  6.29  acid 5 mL         2380  5.92  -
*   3665   3 13:05  2627  6.24  acid 5 mL         2386  5.92  -
*   3670   3 13:10  2621  6.19  acid 5 mL         2384  5.92  -
*   3675   3 13:15  2623  6.13  acid 5 mL         2388  5.92  -
*   3680   3 13:20  2619  6.07  acid 5 mL         2386  5.92  -
*   3685   3 13:25  2613  6.03  acid 5 mL         2383  5.92  nutrient 4 mL
*   3690   3 13:30  2613  5.97  acid 5 mL         2384  5.93  -
*   3735   3 14:15  2592  5.60  -                 2386  5.94  nutrient 4 mL
*   3760   3 14:40  2572  5.54  -                 2377  5.94  nutrient 4 mL
*   3820   3 15:40  2545  5.56  -                 2382  5.95  acid 6 mL
*   3880   3 16:40  2511  5.58  -                 2351  5.90  nutrient 12 mL
*   3930   3 17:30  2486  5.58  -                 2373  5.90  nutrient 4 mL
*   3965   3 18:05  2468  5.59  -                 2380  5.91  nutrient 4 mL
*   4005   3 18:45  2446  5.59  -                 2381  5.91  nutrient 4 mL
*   4045   3 19:25  2425  5.60  -                 2381  5.92  nutrient 4 mL
*   4080   3 20:00  2404  5.60  -                 2380  5.92  nutrient 3 mL
*   4105   3 20:25  2389  5.61  nutrient 10 mL    2379  5.93  nutrient 3 mL
*   4110   3 20:30  2387  5.61  nutrient 10 mL    2379  5.93  -
*   4115   3 20:35  2386  5.62  nutrient 10 mL    2379  5.94  -
*   4140   3 21:00  2434  5.62  -                 2379  5.94  nutrient 4 mL
*   4200   3 22:00  2497  5.63  -                 2375  5.95  acid 5 mL
*   4260   3 23:00  2464  5.65  -                 2344  5.90  nutrient 11 mL
*   4285   3 23:25  2445  5.65  -                 2345  5.90  nutrient 3 mL

  day 3, old: nutrient 420 of 1000 mL, acid 100 of 150 mL, EC 1479 to 2659, pH 5.54 to 6.65
  day 3, new: nutrient 415 of 1000 mL, acid 91 of 150 mL, EC 1898 to 2390, pH 5.88 to 6.71

