1000000 0100 C8794283
1002000 0110 0BF2
1005000 0120
1010000 0100 C92106F0
1012000 0110 1F84
1015000 0120
1020000 0100 CA7762A3
1022000 0110 2FF3
1025000 0120
1030000 0100 CBCB4DE3
1032000 0110 374D
1035000 0120
1040000 0100 CCC7079A
1042000 0110 4251
1045000 0120
1050000 0100 CD159A7C
1052000 0110 5089
1055000 0120
1060000 0100 CEF2C686
1062000 0110 6DCA
1065000 0120
1070000 0100 CFE344F6
1072000 0110 7B31
1075000 0120
1080000 0100 D0124527
1082000 0110 8F6F
1085000 0120
1090000 0100 D184DF34
1092000 0110 99D7
1095000 0120
1100000 0100 D2C5B34A
1105000 0120
1110000 0100 D3AC0E8D
1112000 0110 B853
1115000 0120
1120000 0100 D4A735B0
1122000 0110 C688
1125000 0120
1130000 0100 D5913FA5
1132000 0110 D2F6
1135000 0120
1140000 0100 D6F72DFA
1142000 0110 EB22
1145000 0120
1150000 0100 D7D24DF6
1152000 0110 0096
1155000 0120
1160000 0100 D8DAD486
1162000 0110 1316
1165000 0120
1170000 0100 D917C1B1
1172000 0110 2A8E
1175000 0120
1180000 0100 DA781264
1182000 0110 3903
1185000 0120
1190000 0100 DB273739
1192000 0110 4165
1195000 0120
1200000 0100 DCD09541
1202000 0110 584F
1205000 0120
1210000 0100 DD15AD9F
1212000 0110 6AB8
1215000 0120
1220000 0100 DE46C1E5
1222000 0110 7CEB
1225000 0120
1230000 0100 DFC534D8
1232000 0110 88DC
1235000 0120
1240000 0100 E0799AF3
1242000 0110 9D84
1245000 0120
1250000 0100 E19BAD29
1252000 0110 A0D4
1255000 0120
1260000 0100 E2A10A8D
1262000 0110 BC44
1265000 0120
1270000 0100 E31EAAAB
1272000 0110 CEB4
1275000 0120
1280000 0100 E4B48E26
1282000 0110 DF0B
1285000 0120
1290000 0100 E51F0A0E
1292000 0110 EB80
1295000 0120
1300000 0100 E6E99877
1302000 0110 0A5A
1305000 0120
1310000 0100 E7BA5EFF
1312000 0110 1ABD
1315000 0120
1320000 0100 E8879908
1322000 0110 2C35
1325000 0120
1330000 0100 E90D4339
1332000 0110 3971
1335000 0120
1340000 0100 EA897AED
1342000 0110 4A5F
1345000 0120
1350000 0100 EBDE31FA
1352000 0110 53A4
1355000 0120
1360000 0100 ECAA7208
1362000 0110 6E56
1365000 0120
1370000 0100 ED28ACC1
1372000 0110 76E6
1375000 0120
1380000 0100 EE8A73EB
1382000 0110 8311
1385000 0120
1390000 0100 EF61A1F1
1392000 0110 958E
1395000 0120
1400000 0100 F0AE2BC9
1402000 0110 AB42
1405000 0120
1407500 07F0 0102
1410000 0100 F1D7955D
1412000 0110 B8ED
1415000 0120
1420000 0100 F2B1D578
1422000 0110 C9D6
1425000 0120
1430000 0100 F3D112D6
1432000 0110 DD4F
1435000 0120
1440000 0100 F466025C
1442000 0110 EFDE
1445000 0120
1450000 0100 F5711076
1452000 0110 0E93
1455000 0120
1460000 0100 F6AE7418
1462000 0110 1292
1465000 0120
1470000 0100 F73D7DB1
1472000 0110 2111
1475000 0120
1480000 0100 F865DC39
1482000 0110 3106
1485000 0120
1490000 0100 F9F63D2C
1492000 0110 4599
1495000 0120
1500000 0100 FA7A0A7E
1502000 0110 5D1B
1505000 0120
1510000 0100 FB3AAEE3
1512000 0110 6481
1515000 0120
1520000 0100 FCF41F0F
1522000 0110 7B71
1525000 0120
1530000 0100 FD653EA0
1532000 0110 8357
1535000 0120
1540000 0100 FE7A8C04
1542000 0110 9403
1545000 0120
1550000 0100 FFF9CCC4
1552000 0110 A18A
1555000 0120
1560000 0100 007F8908
1562000 0110 BD1A
1565000 0120
1570000 0100 01F2A598
1572000 0110 C01C
1575000 0120
1580000 0100 02401759
1582000 0110 D319
1585000 0120
1590000 0100 0323F71D
1592000 0110 E12C
1595000 0120
1600000 0100 04FAA19F
1602000 0110 05A1
1610000 0100 0524B3DC
1612000 0110 1CC7
1620000 0100 069BB859
1622000 0110 2861
1630000 0100 07A8DB8A
1632000 0110 3341
1640000 0100 0801C2CB
1642000 0110 425B
1650000 0100 0915BFDD
1652000 0110 5EC2
1655000 0120
1660000 0100 0A16DCFC
1662000 0110 61BE
1665000 0120
1670000 0100 0BFEA1AA
1672000 0110 7DD6
1675000 0120
1680000 0100 0CEB0900
1682000 0110 876F
1685000 0120
1690000 0100 0D8A24BB
1692000 0110 9D72
1695000 0120
1700000 0100 0EDA422A
1702000 0110 A0A6
1705000 0120
1710000 0100 0FBF8654
1712000 0110 B3ED
1715000 0120
1720000 0100 103FC00F
1722000 0110 C3A3
1725000 0120
1730000 0100 11340247
1732000 0110 DF49
1735000 0120
1740000 0100 1278C751
1742000 0110 E12F
1745000 0120
1750000 0100 1332C005
1752000 0110 050C
1755000 0120
1760000 0100 14AE3E00
1762000 0110 103A
1765000 0120
1770000 0100 15F6919C
1772000 0110 292D
1775000 0120
1780000 0100 16127AA2
1782000 0110 3333
1785000 0120
1790000 0100 171FA6DC
1792000 0110 4527
1795000 0120
1800000 0100 187B5CEF
1802000 0110 57E8
1805000 0120
1810000 0100 19C98163
1812000 0110 6BCB
1815000 0120
1820000 0100 1AB3D6A3
1822000 0110 72C0
1825000 0120
1830000 0100 1B78D366
1832000 0110 85D4
1835000 0120
1840000 0100 1CF74F62
1842000 0110 9C4C
1845000 0120
1850000 0100 1D5331A1
1852000 0110 AFF7
1855000 0120
1860000 0100 1EE25F5F
1862000 0110 B488
1865000 0120
1870000 0100 1F654BCF
1872000 0110 CA76
1875000 0120
1880000 0100 2097D38A
1882000 0110 D86F
1885000 0120
1890000 0100 219D0BC9
1892000 0110 E8F5
1895000 0120
1900000 0100 62C3664B
1902000 0110 05B8
1905000 0120
1910000 0100 237AA441
1912000 0110 1F49
1915000 0120
1920000 0100 24D6F5EF
1922000 0110 26EF
1925000 0120
1930000 0100 250EF629
1932000 0110 32CC
1935000 0120
1940000 0100 2617EF2C
1942000 0110 4778
1945000 0120
1950000 0100 27236FB9
1952000 0110 587B
1955000 0120
1960000 0100 2861840D
1962000 0110 645F
1965000 0120
1970000 0100 291282BD
1972000 0110 7517
1975000 0120
1980000 0100 2AA05D27
1982000 0110 8D2E
1985000 0120
1990000 0100 2B2B3C92
1992000 0110 9287
1995000 0120
2000000 0100 2C9512D3
2002000 0110 ABE7
2005000 0120
2010000 0100 2DAC03DC
2012000 0110 B0AB
2015000 0120
2020000 0100 2EA9DFB6
2022000 0110 CCF8
2025000 0120
2030000 0100 2F276BC1
2032000 0110 DFC8
2035000 0120
2040000 0100 3040A313
2042000 0110 E38C
2045000 0120
2050000 0100 3127DD35
2052000 0110 03E0
2055000 0120
2060000 0100 328031E3
2062000 0110 1BBC
2065000 0120
2070000 0100 33E697B0
2072000 0110 2836
2075000 0120
2080000 0100 34AD3A1B
2082000 0110 3FB4
2085000 0120
2090000 0100 351E96E9
2092000 0110 454C
2095000 0120
2100000 0100 365BBD4E
2102000 0110 5E3F
2105000 0120
2110000 0100 373748B6
2112000 0110 6AD7
2115000 0120
2120000 0100 38995F30
2122000 0110 7EF6
2125000 0120
2130000 0100 399F5A32
2132000 0110 8236
2135000 0120
2140000 0100 3A5CC85E
2142000 0110 9B33
2145000 0120
2150000 0100 3B888A4D
2152000 0110 AC1B
2155000 0120
2160000 0100 3C451596
2162000 0110 BF8A
2165000 0120
2170000 0100 3D7EB570
2172000 0110 CACE
2175000 0120
2180000 0100 3EE52346
2182000 0110 DBFE
2185000 0120
2190000 0100 3F394DC5
2192000 0110 E833
2195000 0120
2200000 0100 403939B2
2202000 0110 0560
2205000 0120
2210000 0100 41D5C8DE
2212000 0110 144A
2215000 0120
2220000 0100 42CB6370
2222000 0110 255B
2225000 0120
2230000 0100 4367802A
2232000 0110 3B96
2235000 0120
2240000 0100 440FE336
2242000 0110 4DC4
2245000 0120
2250000 0100 45A19E84
2252000 0110 5F99
2255000 0120
2260000 0100 46F70F4C
2262000 0110 6601
2265000 0120
2270000 0100 473777F5
2272000 0110 7F58
2275000 0120
2280000 0100 48EB6598
2282000 0110 866C
2285000 0120
2290000 0100 4912E33E
2292000 0110 9391
2295000 0120
2300000 0100 4A4E45DD
2302000 0110 AE2D
2305000 0120
2310000 0100 4B190D71
2312000 0110 BB77
2315000 0120
2320000 0100 4C27FF72
2322000 0110 C0AD
2325000 0120
2330000 0100 4DA5A89A
2332000 0110 DB44
2335000 0120
2340000 0100 4E291188
2342000 0110 E2AF
2345000 0120
2350000 0100 4F6920D8
2352000 0110 06DF
2355000 0120
2360000 0100 5071F8B9
2362000 0110 1A37
2365000 0120
2370000 0100 5115D137
2372000 0110 2266
2375000 0120
2380000 0100 5252C86C
2382000 0110 3FF2
2385000 0120
2390000 0100 5322D84D
2392000 0110 46FA
2395000 0120
2400000 0100 549B0BFA
2402000 0110 5EEA
2405000 0120
2410000 0100 55CDE002
2412000 0110 65E9
2415000 0120
2420000 0100 561383EC
2422000 0110 7BBD
2425000 0120
2430000 0100 57E5B9F5
2432000 0110 8C72
2435000 0120
2440000 0100 58016BC4
2442000 0110 98BD
2445000 0120
2450000 0100 5949EB8D
2452000 0110 A651
2455000 0120
2460000 0100 5A6B0BD0
2462000 0110 B5CE
2465000 0120
2470000 0100 5B560EBF
2472000 0110 C438
2475000 0120
2480000 0100 5C56E294
2482000 0110 DF5E
2485000 0120
2490000 0100 5D1E0B86
2492000 0110 ECE5
2495000 0120
2500000 0100 00A2D072
2502000 0110 011A
2505000 0120
2510000 0100 017ACE49
2512000 0110 11CB
2515000 0120
2520000 0100 02FC0D0B
2522000 0110 277B
2525000 0120
2530000 0100 0330C7FA
2532000 0110 3F61
2535000 0120
2540000 0100 0454AA02
2542000 0110 43B1
2545000 0120
2550000 0100 053F1A5E
2552000 0110 598C
2555000 0120
2560000 0100 06EE998D
2562000 0110 6F7F
2565000 0120
2570000 0100 07880F9E
2572000 0110 7AB0
2575000 0120
2580000 0100 08A22FD9
2582000 0110 81DE
2585000 0120
2590000 0100 092D0137
2592000 0110 930F
2595000 0120
2600000 0100 0A2E0941
2602000 0110 A512
2605000 0120
2610000 0100 0BF61B1C
2612000 0110 B6A9
2615000 0120
2620000 0100 0C66F466
2622000 0110 CAF5
2625000 0120
2630000 0100 0DB311D1
2632000 0110 DC9C
2635000 0120
2640000 0100 0EC92C03
2642000 0110 E95E
2645000 0120
2650000 0100 0FD33A1C
2652000 0110 0CAB
2655000 0120
2660000 0100 10CE5937
2662000 0110 1CB7
2665000 0120
2670000 0100 115EB928
2672000 0110 2DE0
2675000 0120
2680000 0100 1275E36A
2682000 0110 3FB0
2685000 0120
2690000 0100 138956F2
2692000 0110 4CF9
2695000 0120
2700000 0100 14154E77
2702000 0110 550B
2705000 0120
2710000 0100 15EF2F33
2712000 0110 63A3
2715000 0120
2720000 0100 16791CAB
2722000 0110 71E6
2725000 0120
2730000 0100 17EEAAAF
2732000 0110 8B00
2735000 0120
2740000 0100 1824639F
2742000 0110 9C35
2745000 0120
2750000 0100 19AD9F65
2752000 0110 A3E6
2755000 0120
2760000 0100 1A296BAE
2762000 0110 B718
2765000 0120
2770000 0100 1B4E49B2
2772000 0110 C039
2775000 0120
2780000 0100 1C759324
2782000 0110 D670
2785000 0120
2790000 0100 1DD6A396
2792000 0110 E6EF
2795000 0120
2800000 0100 1E5A28A0
2802000 0110 0139
2805000 0120
2810000 0100 1F0C335E
2812000 0110 1682
2815000 0120
2820000 0100 202B3782
2822000 0110 2ECC
2825000 0120
2830000 0100 217237CA
2832000 0110 3FB1
2835000 0120
2840000 0100 22CEE4D4
2842000 0110 4395
2845000 0120
2850000 0100 23E3C2C8
2852000 0110 563B
2855000 0120
2860000 0100 2403ED14
2862000 0110 6927
2865000 0120
2870000 0100 25AEB184
2872000 0110 76F8
2875000 0120
2880000 0100 2624BA04
2882000 0110 8D22
2885000 0120
2890000 0100 276D7F13
2892000 0110 9B1F
2895000 0120
2900000 0100 28AB784B
2902000 0110 ADE0
2905000 0120
2910000 0100 292B80D4
2912000 0110 B6A5
2915000 0120
2920000 0100 2A5469E7
2922000 0110 C6ED
2925000 0120
2930000 0100 2BD6BCBD
2932000 0110 D6D1
2935000 0120
2940000 0100 2CF7D0F3
2942000 0110 EF11
2945000 0120
2950000 0100 2D9509CB
2952000 0110 0531
2955000 0120
2960000 0100 2E0E4D89
2962000 0110 191F
2965000 0120
2970000 0100 2FF11434
2972000 0110 266A
2975000 0120
2980000 0100 308DFBB8
2982000 0110 3D13
2985000 0120
2990000 0100 31B0EFD0
2992000 0110 4693
2995000 0120
3010000 0100 33D2E3E8
3012000 0110 6269
3015000 0120
3020000 0100 344EF97B
3022000 0110 79C0
3025000 0120
3030000 0100 35BE5245
3032000 0110 8D9F
3035000 0120
3040000 0100 36EDF215
3042000 0110 97B8
3045000 0120
3050000 0100 3793925C
3052000 0110 A0ED
3055000 0120
3060000 0100 38BFB7AE
3062000 0110 B97C
3065000 0120
3070000 0100 39050745
3072000 0110 C44C
3075000 0120
3080000 0100 3A0A5498
3082000 0110 D100
3085000 0120
3090000 0100 3B68EE91
3092000 0110 EBB9
3095000 0120
3100000 0100 3C11FA47
3102000 0110 057A
3105000 0120
3110000 0100 3D068DD0
3112000 0110 1DAD
3115000 0120
3120000 0100 3E1A3088
3122000 0110 2E9F
3125000 0120
3130000 0100 3F867E43
3132000 0110 3FD6
3135000 0120
3140000 0100 4085AD72
3142000 0110 410F
3145000 0120
3150000 0100 41DB132F
3152000 0110 557E
3155000 0120
3160000 0100 4245D35A
3162000 0110 6A44
3165000 0120
3170000 0100 438F08DA
3172000 0110 7517
3175000 0120
3180000 0100 4408F844
3182000 0110 81EB
3185000 0120
3190000 0100 45EFD408
3192000 0110 9B57
3195000 0120
3200000 0100 46965D39
3202000 0110 A247
3205000 0120
3210000 0100 4734D04B
3212000 0110 BBE3
3215000 0120
3220000 0100 48E88EBE
3222000 0110 C8E7
3225000 0120
3230000 0100 49904F28
3232000 0110 DA47
3235000 0120
3240000 0100 4A13D22F
3242000 0110 EF76
3245000 0120
3250000 0100 4BEA8BC0
3252000 0110 00A2
3255000 0120
3260000 0100 4C3BF980
3262000 0110 148F
3265000 0120
3270000 0100 4D89340A
3272000 0110 2D26
3275000 0120
3280000 0100 4EBE111D
3282000 0110 3FE5
3285000 0120
3290000 0100 4F639F51
3292000 0110 4B5C
3295000 0120
3300000 0100 50C4CBDF
3302000 0110 5A19
3305000 0120
3310000 0100 518A6D48
3312000 0110 61A2
3315000 0120
3320000 0100 52A2C8BC
3322000 0110 7912
3325000 0120
3330000 0100 5343D56B
3332000 0110 88D3
3335000 0120
3340000 0100 5428FD79
3342000 0110 9766
3345000 0120
3350000 0100 55283AB7
3352000 0110 A302
3355000 0120
3360000 0100 56902309
3362000 0110 BD89
3365000 0120
3370000 0100 57F7EC3A
3372000 0110 C894
3375000 0120
3380000 0100 581859C9
3382000 0110 D7F9
3385000 0120
3390000 0100 595649F8
3392000 0110 E45B
3395000 0120
3400000 0100 5AEFCB14
3402000 0110 0048
3405000 0120
3410000 0100 5BC81B3E
3412000 0110 155A
3415000 0120
3420000 0100 5C9F615C
3422000 0110 244B
3425000 0120
3430000 0100 5D184DC2
3432000 0110 36C3
3435000 0120
3440000 0100 5E36DD71
3442000 0110 4C5D
3445000 0120
3450000 0100 5F0D8FFB
3452000 0110 5343
3455000 0120
3460000 0100 603A4AE4
3462000 0110 6940
3465000 0120
3470000 0100 61C4B4D9
3472000 0110 7262
3475000 0120
3480000 0100 6203BD22
3482000 0110 84F4
3485000 0120
3490000 0100 637D2000
3492000 0110 9BF8
3495000 0120
3500000 0100 6435A039
3502000 0110 AF0A
3505000 0120
3510000 0100 65B0E2F7
3512000 0110 BDED
3515000 0120
3520000 0100 669CE2E4
3522000 0110 C4E9
3525000 0120
3530000 0100 67C46691
3532000 0110 D95B
3535000 0120
3540000 0100 68995556
3542000 0110 EA88
3545000 0120
3550000 0100 69674212
3552000 0110 011D
3555000 0120
3560000 0100 6AD15B96
3562000 0110 1307
3565000 0120
3570000 0100 6B503EF9
3572000 0110 2CBF
3575000 0120
3580000 0100 6C8C2F27
3582000 0110 3EE1
3585000 0120
3590000 0100 6DA64A5D
3592000 0110 46A5
3595000 0120
3600000 0100 6EE9BF16
3602000 0110 5AB7
3605000 0120
3610000 0100 6FB0AECD
3612000 0110 6998
3615000 0120
3620000 0100 708A5D57
3622000 0110 7371
3625000 0120
3630000 0100 71AE7F9E
3632000 0110 89DE
3635000 0120
3640000 0100 7288E7E1
3642000 0110 94F4
3645000 0120
3650000 0100 73AB5A78
3652000 0110 AE1A
3655000 0120
3660000 0100 7423D56C
3662000 0110 BD95
3665000 0120
3670000 0100 751E790C
3672000 0110 CCC4
3675000 0120
3680000 0100 766C2608
3682000 0110 DB6D
3685000 0120
3690000 0100 771CFC8F
3692000 0110 E3DC
3695000 0120
3700000 0100 78C7B9F8
3702000 0110 0099
3705000 0120
3710000 0100 79BEBDF4
3712000 0110 1CE0
3715000 0120
3720000 0100 7ABE356D
3722000 0110 2F4A
3725000 0120
3730000 0100 7BA57090
3732000 0110 30BD
3735000 0120
3740000 0100 7C20009C
3742000 0110 4429
3745000 0120
3750000 0100 7D6BA48C
3752000 0110 5D90
3755000 0120
3760000 0100 7E640FF1
3762000 0110 60A0
3765000 0120
3770000 0100 7FE3BA1C
3772000 0110 76E1
3775000 0120
3780000 0100 80AD3D6A
3782000 0110 8C73
3785000 0120
3790000 0100 81F347BB
3792000 0110 9992
3795000 0120
1145679 0100 82613C1F
1147679 0110 A52B
1150679 0120
1155679 0100 83DC0E6D
1157679 0110 BBC3
1160679 0120
1165679 0100 8403FA81
1167679 0110 C5F2
1170679 0120
1175679 0100 858C4758
1177679 0110 DC68
1180679 0120
1185679 0100 86DD98FB
1187679 0110 ED92
1190679 0120
1195679 0100 87312AE2
1197679 0110 02E2
1200679 0120
1205679 0100 88A4214D
1207679 0110 10A6
1210679 0120
1215679 0100 89F5D856
1217679 0110 23A9
1220679 0120
1225679 0100 8AD673D3
1227679 0110 3A67
1230679 0120
1235679 0100 8BC82D80
1237679 0110 410D
1240679 0120
1245679 0100 8C7A2B31
1247679 0110 5576
1250679 0120
1255679 0100 8DF0CA47
1257679 0110 69B0
1260679 0120
1265679 0100 8EE974EB
1267679 0110 7698
1270679 0120
1275679 0100 8FAF4482
1277679 0110 8BB5
1280679 0120
1285679 0100 90A16899
1287679 0110 9E1E
1290679 0120
1295679 0100 91DD9F0D
1297679 0110 A6FC
1300679 0120
1305679 0100 926E5E5E
1307679 0110 B3E9
1310679 0120
1315679 0100 933DCB9B
1317679 0110 C6A1
1320679 0120
1325679 0100 945F1306
1327679 0110 DAFF
1330679 0120
1335679 0100 957EC4D7
1337679 0110 E179
1340679 0120
1345679 0100 9