* marks pulses that differ. A pulse in brackets is a shadow, and didn't run.

                   old controller               new controller
  minute day time     EC    pH  pulse              EC    pH  pulse
*      0   1 00:00  1392  6.21  acid 5 mL         1392  6.21  (acid 15 mL)
*      5   1 00:05  1393  6.20  acid 5 mL         1393  6.20  (acid 15 mL)
*     10   1 00:10  1388  6.20  acid 5 mL         1388  6.20  (acid 15 mL)
*     15   1 00:15  1389  6.19  acid 5 mL         1389  6.19  (acid 15 mL)
*     20   1 00:20  1387  6.20  acid 5 mL         1387  6.20  (acid 15 mL)
*     25   1 00:25  1386  6.20  acid 5 mL         1386  6.20  (acid 15 mL)
*     30   1 00:30  1385  6.20  acid 5 mL         1385  6.20  (acid 15 mL)
*     35   1 00:35  1383  6.20  acid 5 mL         1383  6.20  (acid 15 mL)
*     40   1 00:40  1382  6.20  acid 5 mL         1382  6.20  -
*     45   1 00:45  1379  6.21  acid 5 mL         1379  6.21  -
*     50   1 00:50  1379  6.22  acid 5 mL         1379  6.22  -
*     55   1 00:55  1376  6.21  acid 5 mL         1376  6.21  -
*     60   1 01:00  1377  6.22  acid 5 mL         1377  6.22  -
*     65   1 01:05  1373  6.21  acid 5 mL         1373  6.21  -
*     70   1 01:10  1373  6.21  acid 5 mL         1373  6.21  -
*     75   1 01:15  1374  6.22  acid 5 mL         1374  6.22  -
*     80   1 01:20  1373  6.20  acid 5 mL         1373  6.20  -
*     85   1 01:25  1371  6.21  acid 5 mL         1371  6.21  -
*     90   1 01:30  1369  6.21  acid 5 mL         1369  6.21  -
*     95   1 01:35  1370  6.21  acid 5 mL         1370  6.21  -
     100   1 01:40 stale stale  -                stale stale  -                 sensors out
*    130   1 02:10  1361  6.21  nutrient 10 mL    1361  6.21  (acid 15 mL)      sensors back
*    135   1 02:15  1360  6.22  nutrient 10 mL    1360  6.22  -
*    140   1 02:20  1361  6.22  nutrient 10 mL    1361  6.22  -
*    145   1 02:25  1359  6.22  nutrient 10 mL    1359  6.22  -
*    150   1 02:30  1360  6.22  nutrient 10 mL    1360  6.22  -
*    155   1 02:35  1361  6.22  nutrient 10 mL    1361  6.22  -
*    160   1 02:40  1361  6.23  nutrient 10 mL    1361  6.23  -
*    165   1 02:45  1363  6.22  nutrient 10 mL    1363  6.22  -
*    170   1 02:50  1367  6.22  nutrient 10 mL    1367  6.22  -                 takeover
*    175   1 02:55  1366  6.22  nutrient 10 mL    1366  6.22  -
*    180   1 03:00  1367  6.22  nutrient 10 mL    1366  6.22  -
*    185   1 03:05  1367  6.22  nutrient 10 mL    1365  6.22  acid 15 mL
*    190   1 03:10  1368  6.23  nutrient 10 mL    1365  6.23  acid 15 mL
*    195   1 03:15  1370  6.23  nutrient 10 mL    1365  6.23  acid 15 mL
*    200   1 03:20  1373  6.24  nutrient 10 mL    1366  6.24  acid 15 mL
*    205   1 03:25  1371  6.23  nutrient 10 mL    1362  6.23  acid 15 mL
*    210   1 03:30  1372  6.23  nutrient 10 mL    1360  6.23  acid 15 mL
*    215   1 03:35  1372  6.23  nutrient 10 mL    1358  6.23  acid 15 mL
*    220   1 03:40  1374  6.23  nutrient 10 mL    1358  6.23  acid 15 mL
*    225   1 03:45  1374  6.23  nutrient 10 mL    1355  6.22  acid 15 mL
*    230   1 03:50  1377  6.24  nutrient 10 mL    1356  6.22  acid 15 mL
*    235   1 03:55  1374  6.24  nutrient 10 mL    1351  6.22  acid 15 mL
*    240   1 04:00  1377  6.24  nutrient 10 mL    1352  6.22  -
*    245   1 04:05  1381  6.25  nutrient 10 mL    1354  6.23  -
*    250   1 04:10  1378  6.25  nutrient 10 mL    1348  6.23  -
*    255   1 04:15  1379  6.24  nutrient 10 mL    1348  6.22  nutrient 30 mL
*    260   1 04:20  1381  6.24  nutrient 10 mL    1347  6.22  nutrient 30 mL
*    265   1 04:25  1383  6.24  nutrient 10 mL    1348  6.22  nutrient 30 mL
*    270   1 04:30  1385  6.24  nutrient 10 mL    1351  6.22  nutrient 30 mL
*    275   1 04:35  1385  6.24  nutrient 10 mL    1354  6.23  nutrient 30 mL
*    280   1 04:40  1390  6.25  -                 1364  6.23  nutrient 30 mL
*    285   1 04:45  1390  6.25  -                 1368  6.23  nutrient 30 mL
*    290   1 04:50  1386  6.25  nutrient 10 mL    1369  6.23  nutrient 30 mL
*    295   1 04:55  1388  6.24  nutrient 10 mL    1377  6.22  -
*    305   1 05:05  1389  6.25  nutrient 10 mL    1387  6.23  -
*    310   1 05:10  1387  6.25  nutrient 10 mL    1388  6.23  nutrient 30 mL
*    315   1 05:15  1385  6.26  nutrient 10 mL    1386  6.24  -
*    320   1 05:20  1387  6.25  nutrient 10 mL    1388  6.23  -
*    325   1 05:25  1389  6.25  nutrient 10 mL    1391  6.24  -
*    330   1 05:30  1389  6.25  nutrient 10 mL    1390  6.23  nutrient 30 mL
*    350   1 05:50  1393  6.26  acid 5 mL         1394  6.24  acid 15 mL
*    355   1 05:55  1392  6.25  acid 5 mL         1393  6.23  acid 15 mL
*    360   1 06:00  1393  6.27  acid 5 mL         1395  6.25  acid 15 mL
*    365   1 06:05  1394  6.25  acid 5 mL         1395  6.23  acid 15 mL
*    370   1 06:10  1389  6.26  acid 5 mL         1391  6.24  acid 15 mL
*    375   1 06:15  1386  6.26  acid 5 mL         1387  6.24  acid 15 mL
*    380   1 06:20  1388  6.26  acid 5 mL         1389  6.24  acid 15 mL
*    385   1 06:25  1385  6.25  acid 5 mL         1386  6.23  acid 15 mL
*    390   1 06:30  1382  6.25  acid 5 mL         1383  6.23  acid 15 mL
*    395   1 06:35  1382  6.26  acid 5 mL         1384  6.24  acid 15 mL
*    400   1 06:40  1380  6.26  acid 5 mL         1381  6.24  acid 15 mL
*    405   1 06:45  1378  6.28  acid 5 mL         1380  6.25  acid 15 mL
*    410   1 06:50  1376  6.28  acid 5 mL         1378  6.25  acid 15 mL
*    415   1 06:55  1375  6.27  acid 5 mL         1376  6.24  acid 15 mL
*    420   1 07:00  1376  6.27  acid 5 mL         1377  6.23  acid 15 mL
*    425   1 07:05  1377  6.27  acid 5 mL         1379  6.23  acid 15 mL
*    430   1 07:10  1375  6.27  acid 5 mL         1377  6.23  acid 15 mL
*    435   1 07:15  1373  6.27  acid 5 mL         1374  6.23  acid 15 mL
*    440   1 07:20  1369  6.27  acid 5 mL         1371  6.23  acid 15 mL
*    445   1 07:25  1369  6.26  acid 5 mL         1370  6.22  acid 15 mL
*    450   1 07:30  1367  6.27  acid 5 mL         1368  6.23  acid 15 mL
*    455   1 07:35  1369  6.28  acid 5 mL         1370  6.24  acid 15 mL
*    460   1 07:40  1361  6.27  acid 5 mL         1363  6.23  acid 15 mL
*    465   1 07:45  1363  6.26  acid 5 mL         1364  6.22  acid 15 mL
*    470   1 07:50  1366  6.27  acid 5 mL         1367  6.23  acid 15 mL
*    475   1 07:55  1360  6.27  acid 5 mL         1361  6.23  acid 15 mL
*    480   1 08:00  1360  6.28  acid 5 mL         1361  6.23  -                 top-up 300.00 L
*    485   1 08:05  1357  6.28  acid 5 mL         1358  6.23  -
*    490   1 08:10  1323  6.31  acid 5 mL         1324  6.26  -
*    495   1 08:15  1261  6.36  acid 5 mL         1262  6.32  nutrient 30 mL
*    500   1 08:20  1207  6.43  acid 5 mL         1208  6.38  nutrient 30 mL
*    505   1 08:25  1182  6.43  acid 5 mL         1184  6.39  nutrient 30 mL
*    510   1 08:30  1173  6.45  acid 5 mL         1179  6.41  nutrient 30 mL
*    515   1 08:35  1172  6.46  acid 5 mL         1182  6.42  nutrient 30 mL
*    520   1 08:40  1172  6.46  acid 5 mL         1189  6.42  nutrient 30 mL
*    525   1 08:45  1173  6.45  acid 5 mL         1196  6.41  nutrient 30 mL
*    530   1 08:50  1170  6.45  acid 5 mL         1198  6.41  nutrient 30 mL
*    535   1 08:55  1165  6.45  acid 5 mL         1200  6.41  nutrient 30 mL
*    540   1 09:00  1167  6.46  acid 5 mL         1208  6.42  nutrient 30 mL
*    545   1 09:05  1167  6.46  acid 5 mL         1214  6.43  nutrient 30 mL
*    550   1 09:10  1166  6.45  acid 5 mL         1219  6.41  nutrient 30 mL
*    555   1 09:15  1166  6.45  acid 5 mL         1226  6.42  nutrient 30 mL
*    560   1 09:20  1166  6.45  acid 5 mL         1232  6.42  nutrient 30 mL
*    565   1 09:25  1163  6.44  acid 5 mL         1235  6.41  nutrient 30 mL
*    570   1 09:30  1160  6.45  acid 5 mL         1239  6.42  nutrient 30 mL
*    575   1 09:35  1161  6.46  acid 5 mL         1246  6.42  nutrient 30 mL
*    580   1 09:40  1160  6.46  acid 5 mL         1252  6.42  nutrient 10 mL
*    585   1 09:45  1161  6.46  acid 5 mL         1258  6.42  -
*    590   1 09:50  1157  6.47  acid 5 mL         1260  6.43  -
*    595   1 09:55  1156  6.46  acid 5 mL         1263  6.43  -
*    600   1 10:00  1157  6.46  acid 5 mL         1266  6.43  acid 15 mL
*    605   1 10:05  1154  6.46  acid 5 mL         1264  6.43  acid 15 mL
*    610   1 10:10  1154  6.46  acid 5 mL         1264  6.43  acid 15 mL
*    615   1 10:15  1157  6.47  acid 5 mL         1266  6.44  acid 15 mL
*    620   1 10:20  1152  6.47  acid 5 mL         1262  6.44  acid 15 mL
*    625   1 10:25  1152  6.47  acid 5 mL         1262  6.44  acid 15 mL
*    630   1 10:30  1149  6.46  acid 5 mL         1259  6.43  acid 15 mL
*    635   1 10:35  1146  6.46  acid 5 mL         1256  6.43  acid 15 mL
*    640   1 10:40  1146  6.45  acid 5 mL         1256  6.42  acid 15 mL
*    645   1 10:45  1145  6.47  acid 5 mL         1254  6.44  acid 15 mL
*    650   1 10:50  1147  6.46  acid 5 mL         1256  6.42  acid 15 mL
*    655   1 10:55  1142  6.45  acid 5 mL         1251  6.41  acid 15 mL
*    660   1 11:00  1143  6.46  acid 5 mL         1252  6.42  acid 15 mL
*    665   1 11:05  1143  6.46  acid 5 mL         1252  6.42  acid 15 mL
*    670   1 11:10  1141  6.46  acid 5 mL         1249  6.42  acid 15 mL
*    675   1 11:15  1141  6.46  acid 5 mL         1250  6.42  acid 15 mL
*    680   1 11:20  1141  6.46  acid 5 mL         1250  6.42  acid 15 mL
*    685   1 11:25  1137  6.47  acid 5 mL         1245  6.42  acid 15 mL
*    690   1 11:30  1139  6.46  acid 5 mL         1247  6.42  acid 15 mL
*    695   1 11:35  1140  6.47  acid 5 mL         1248  6.42  acid 15 mL
*    700   1 11:40  1142  6.48  acid 5 mL         1250  6.43  acid 15 mL
*    705   1 11:45  1137  6.48  acid 5 mL         1245  6.43  acid 15 mL
*    710   1 11:50  1135  6.47  acid 5 mL         1243  6.42  acid 15 mL
*    715   1 11:55  1134  6.47  acid 5 mL         1242  6.42  acid 15 mL
*    720   1 12:00  1133  6.47  acid 5 mL         1241  6.42  acid 15 mL
*    725   1 12:05  1133  6.47  acid 5 mL         1241  6.41  acid 15 mL
*    730   1 12:10  1129  6.47  acid 5 mL         1237  6.41  acid 15 mL
*    735   1 12:15  1126  6.47  acid 5 mL         1233  6.41  acid 15 mL
*    740   1 12:20  1128  6.47  acid 5 mL         1236  6.41  acid 15 mL
*    745   1 12:25  1129  6.46  acid 5 mL         1236  6.40  acid 15 mL
*    750   1 12:30  1126  6.46  acid 5 mL         1233  6.40  acid 15 mL
*    755   1 12:35  1127  6.47  acid 5 mL         1234  6.41  acid 15 mL
*    760   1 12:40  1125  6.47  acid 5 mL         1232  6.41  acid 15 mL
*    765   1 12:45  1121  6.46  acid 5 mL         1228  6.40  acid 15 mL
*    770   1 12:50  1122  6.46  acid 5 mL         1228  6.40  acid 15 mL
*    775   1 12:55  1120  6.46  acid 5 mL         1227  6.40  acid 15 mL
*    780   1 13:00  1121  6.47  acid 5 mL         1228  6.41  acid 15 mL
*    785   1 13:05  1116  6.47  acid 5 mL         1223  6.41  acid 15 mL
*    790   1 13:10  1116  6.47  acid 5 mL         1223  6.41  acid 15 mL
*    795   1 13:15  1118  6.46  acid 5 mL         1224  6.40  acid 15 mL
*    800   1 13:20  1117  6.48  acid 5 mL         1223  6.41  acid 15 mL
*    805   1 13:25  1119  6.48  acid 5 mL         1225  6.40  acid 15 mL
*    810   1 13:30  1116  6.48  acid 5 mL         1222  6.40  acid 15 mL
*    815   1 13:35  1116  6.48  acid 5 mL         1222  6.40  acid 15 mL
*    820   1 13:40  1112  6.49  acid 5 mL         1218  6.41  acid 15 mL
*    825   1 13:45  1114  6.48  acid 5 mL         1220  6.40  acid 15 mL
*    830   1 13:50  1111  6.48  acid 5 mL         1217  6.40  acid 15 mL
*    835   1 13:55  1109  6.49  acid 5 mL         1214  6.41  acid 15 mL
*    840   1 14:00  1111  6.49  acid 5 mL         1217  6.41  acid 15 mL
*    845   1 14:05  1105  6.48  acid 5 mL         1211  6.40  acid 15 mL
*    850   1 14:10  1103  6.48  acid 5 mL         1208  6.40  acid 15 mL
*    855   1 14:15  1104  6.48  acid 5 mL         1209  6.40  acid 15 mL
*    860   1 14:20  1101  6.48  acid 5 mL         1206  6.40  acid 15 mL
*    865   1 14:25  1105  6.47  acid 5 mL         1210  6.39  acid 15 mL
*    870   1 14:30  1103  6.48  acid 5 mL         1208  6.39  acid 15 mL
*    875   1 14:35  1103  6.48  acid 5 mL         1208  6.39  acid 15 mL
*    880   1 14:40  1102  6.48  acid 5 mL         1206  6.39  acid 15 mL
*    885   1 14:45  1103  6.48  acid 5 mL         1208  6.39  acid 15 mL
*    890   1 14:50  1099  6.47  acid 5 mL         1204  6.38  acid 15 mL
*    895   1 14:55  1096  6.48  acid 5 mL         1200  6.39  acid 15 mL
*    900   1 15:00  1099  6.48  acid 5 mL         1203  6.39  acid 15 mL
*    905   1 15:05  1098  6.49  acid 5 mL         1202  6.40  acid 15 mL
*    910   1 15:10  1095  6.47  acid 5 mL         1199  6.38  acid 15 mL
*    915   1 15:15  1093  6.47  acid 5 mL         1197  6.38  acid 15 mL
*    920   1 15:20  1094  6.49  acid 5 mL         1198  6.39  acid 15 mL
*    925   1 15:25  1092  6.48  acid 5 mL         1196  6.38  acid 15 mL
*    930   1 15:30  1091  6.49  acid 5 mL         1194  6.38  acid 15 mL
*    935   1 15:35  1089  6.49  acid 5 mL         1193  6.38  acid 15 mL
*    940   1 15:40  1089  6.49  acid 5 mL         1193  6.38  acid 15 mL
*    945   1 15:45  1084  6.50  acid 5 mL         1187  6.39  acid 15 mL
*    950   1 15:50  1085  6.49  acid 5 mL         1188  6.38  acid 15 mL
*    955   1 15:55  1085  6.49  acid 5 mL         1188  6.38  acid 15 mL
*    960   1 16:00  1086  6.48  acid 5 mL         1189  6.37  acid 15 mL
*    965   1 16:05  1086  6.50  acid 5 mL         1189  6.39  acid 15 mL
*    970   1 16:10  1086  6.48  acid 5 mL         1189  6.37  acid 15 mL
*    975   1 16:15  1082  6.49  acid 5 mL         1185  6.38  acid 15 mL
*    980   1 16:20  1081  6.49  acid 5 mL         1183  6.38  acid 15 mL
*    985   1 16:25  1075  6.48  acid 5 mL         1178  6.37  acid 15 mL
*    990   1 16:30  1081  6.49  acid 5 mL         1183  6.37  acid 15 mL
*    995   1 16:35  1076  6.49  acid 5 mL         1178  6.37  acid 15 mL
*   1000   1 16:40  1075  6.49  acid 5 mL         1177  6.37  acid 15 mL
*   1005   1 16:45  1075  6.49  acid 5 mL         1177  6.37  acid 15 mL
*   1010   1 16:50  1076  6.49  acid 5 mL         1178  6.37  acid 15 mL
*   1015   1 16:55  1075  6.48  acid 5 mL         1177  6.36  acid 15 mL
*   1020   1 17:00  1071  6.49  acid 5 mL         1173  6.37  acid 15 mL
*   1025   1 17:05  1070  6.49  acid 5 mL         1171  6.37  acid 15 mL
*   1030   1 17:10  1068  6.49  acid 5 mL         1170  6.37  acid 15 mL
*   1035   1 17:15  1071  6.49  acid 5 mL         1173  6.37  acid 15 mL
*   1040   1 17:20  1067  6.50  acid 5 mL         1169  6.38  acid 15 mL
*   1045   1 17:25  1067  6.48  acid 5 mL         1169  6.36  acid 10 mL
*   1050   1 17:30  1067  6.49  acid 5 mL         1168  6.36  -
*   1055   1 17:35  1067  6.50  acid 5 mL         1168  6.36  -
*   1060   1 17:40  1064  6.50  acid 5 mL         1165  6.36  -
*   1065   1 17:45  1063  6.50  acid 5 mL         1164  6.36  -
*   1070   1 17:50  1062  6.50  acid 5 mL         1163  6.36  -
*   1075   1 17:55  1060  6.50  acid 5 mL         1161  6.36  -
*   1080   1 18:00  1061  6.50  acid 5 mL         1162  6.37  -
*   1085   1 18:05  1060  6.50  acid 5 mL         1160  6.37  -
*   1090   1 18:10  1059  6.50  acid 5 mL         1160  6.37  -
*   1095   1 18:15  1058  6.50  acid 5 mL         1159  6.37  -
*   1100   1 18:20  1057  6.50  acid 5 mL         1158  6.37  -
*   1105   1 18:25  1055  6.50  acid 5 mL         1155  6.37  -
*   1110   1 18:30  1051  6.50  acid 5 mL         1151  6.37  -
*   1115   1 18:35  1047  6.50  acid 5 mL         1147  6.37  -
*   1120   1 18:40  1048  6.51  acid 5 mL         1148  6.38  -
*   1125   1 18:45  1047  6.51  acid 5 mL         1147  6.38  -
*   1130   1 18:50  1048  6.50  acid 5 mL         1148  6.38  -
*   1135   1 18:55  1048  6.50  acid 5 mL         1147  6.38  -
*   1140   1 19:00  1045  6.50  acid 5 mL         1144  6.38  -
*   1145   1 19:05  1044  6.49  acid 5 mL         1144  6.37  -
*   1150   1 19:10  1043  6.50  acid 5 mL         1142  6.38  -
*   1155   1 19:15  1043  6.50  acid 5 mL         1142  6.38  -
*   1160   1 19:20  1044  6.50  acid 5 mL         1143  6.38  -
*   1165   1 19:25  1043  6.50  acid 5 mL         1142  6.38  -
*   1170   1 19:30  1040  6.50  acid 5 mL         1139  6.38  -
*   1175   1 19:35  1037  6.51  acid 5 mL         1136  6.39  -
*   1180   1 19:40  1037  6.51  acid 5 mL         1136  6.40  -
*   1185   1 19:45  1036  6.50  acid 5 mL         1135  6.39  -
*   1190   1 19:50  1036  6.50  acid 5 mL         1135  6.39  -
*   1195   1 19:55  1035  6.51  acid 5 mL         1134  6.39  -
*   1200   1 20:00  1033  6.51  acid 5 mL         1131  6.39  -
*   1205   1 20:05  1035  6.50  acid 5 mL         1133  6.38  -
*   1210   1 20:10  1033  6.51  acid 5 mL         1131  6.39  -
*   1215   1 20:15  1032  6.51  acid 5 mL         1130  6.39  -
*   1220   1 20:20  1026  6.50  acid 5 mL         1124  6.38  -
*   1225   1 20:25  1030  6.50  acid 5 mL         1127  6.39  -
*   1230   1 20:30  1027  6.51  acid 5 mL         1125  6.40  -
*   1235   1 20:35  1027  6.52  acid 5 mL         1124  6.41  -
*   1240   1 20:40  1027  6.51  acid 5 mL         1124  6.40  -
*   1245   1 20:45  1025  6.51  acid 5 mL         1122  6.40  -
*   1250   1 20:50  1022  6.51  acid 5 mL         1119  6.40  -
*   1255   1 20:55  1021  6.52  acid 5 mL         1118  6.41  -
*   1260   1 21:00  1021  6.51  acid 5 mL         1118  6.40  -
*   1265   1 21:05  1015  6.51  acid 5 mL         1112  6.40  -
*   1270   1 21:10  1017  6.51  acid 5 mL         1114  6.40  -
*   1275   1 21:15  1016  6.52  acid 5 mL         1113  6.42  -
*   1280   1 21:20  1017  6.52  acid 5 mL         1114  6.42  -
*   1285   1 21:25  1010  6.51  acid 5 mL         1106  6.41  -
*   1290   1 21:30  1011  6.51  acid 5 mL         1108  6.41  -
*   1295   1 21:35  1012  6.52  acid 5 mL         1108  6.42  -
*   1300   1 21:40  1015  6.51  acid 5 mL         1111  6.41  -
*   1305   1 21:45  1014  6.51  acid 5 mL         1110  6.41  -
*   1310   1 21:50  1009  6.51  acid 5 mL         1105  6.41  -
*   1315   1 21:55  1006  6.51  acid 5 mL         1101  6.41  -
*   1320   1 22:00  1006  6.50  acid 5 mL         1101  6.40  -
*   1325   1 22:05  1007  6.51  acid 5 mL         1103  6.41  -
*   1330   1 22:10  1005  6.51  acid 5 mL         1100  6.42  -
*   1335   1 22:15  1004  6.51  acid 5 mL         1100  6.42  -
*   1340   1 22:20  1005  6.51  acid 5 mL         1100  6.42  -
*   1345   1 22:25  1003  6.52  acid 5 mL         1098  6.43  -
*   1350   1 22:30  1000  6.51  acid 5 mL         1095  6.42  -
*   1355   1 22:35  1001  6.52  acid 5 mL         1096  6.42  -
*   1360   1 22:40  1000  6.52  acid 5 mL         1095  6.42  -
*   1365   1 22:45   998  6.53  acid 5 mL         1093  6.43  -
*   1370   1 22:50   994  6.52  acid 5 mL         1089  6.42  -
*   1375   1 22:55   993  6.53  acid 5 mL         1088  6.43  -
*   1380   1 23:00   992  6.52  acid 5 mL         1086  6.43  -
*   1385   1 23:05   992  6.52  acid 5 mL         1086  6.43  -
*   1390   1 23:10   994  6.53  acid 5 mL         1088  6.44  -
*   1395   1 23:15   993  6.52  acid 5 mL         1087  6.43  -
*   1400   1 23:20   988  6.52  acid 5 mL         1082  6.43  -
*   1405   1 23:25   988  6.52  acid 5 mL         1082  6.43  -
*   1410   1 23:30   985  6.52  acid 5 mL         1079  6.43  -
*   1415   1 23:35   987  6.52  acid 5 mL         1081  6.43  -
*   1420   1 23:40   988  6.52  acid 5 mL         1082  6.43  -
*   1425   1 23:45   987  6.52  acid 5 mL         1080  6.43  -
*   1430   1 23:50   980  6.53  acid 5 mL         1074  6.44  -
*   1435   1 23:55   983  6.52  acid 5 mL         1077  6.44  -

  day 1, old: nutrient 380 of 900 mL, acid 1190 of 2000 mL, EC 979 to 1395, pH 6.19 to 6.53
  day 1, new: nutrient 900 of 900 mL, acid 2000 of 2000 mL, EC 1073 to 1395, pH 6.19 to 6.44

