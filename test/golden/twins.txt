1000000 0100 00403575
1002000 01A0 5252
1005000 0200
1010000 0100 01403574
1012000 01A0 F2F2
1015000 0200
1020000 0100 02403577
1022000 01A0 2626
1025000 0200
1030000 0100 03403576
1032000 01A0 6565
1035000 0200
1040000 0100 04403571
1042000 01A0 A6A6
1045000 0200
1050000 0100 05403570
1052000 01A0 0C0C
1055000 0200
1060000 0100 06403573
1062000 01A0 1212
1065000 0200
1070000 0100 07403572
1072000 01A0 D2D3
1075000 0200
1080000 0100 0840357D
1082000 01A0 8989
1085000 0200
1090000 0100 0940357C
1092000 01A0 1818
1095000 0200
1100000 0100 0A40357F
1102000 01A0 5D5D
1105000 0200
1110000 0100 0B40357E
1112000 01A0 9595
1115000 0200
1120000 0100 0C403579
1122000 01A0 0E0E
1125000 0200
1130000 0100 0D403578
1132000 01A0 E8E8
1135000 0200
1140000 0100 0E40357B
1142000 01A0 8181
1145000 0200
1150000 0100 0F40357A
1152000 01A0 3636
1155000 0200
1160000 0100 10403565
1162000 01A0 0909
1165000 0200
1170000 0100 11403564
1172000 01A0 1616
1175000 0200
1180000 0100 12403567
1182000 01A0 6F6F
1185000 0200
1190000 0100 13403566
1192000 01A0 6B6B
1195000 0200
1200000 0100 14403561
1202000 01A0 1111
1205000 0200
1210000 0100 15403560
1212000 01A0 3D3D
1215000 0200
1220000 0100 16403563
1222000 01A0 1717
1225000 0200
1230000 0100 17403562
1232000 01A0 8D8D
1235000 0200
1240000 0100 1840356D
1242000 01A0 6C6C
1245000 0200
1250000 0100 1941356D
1252000 01A0 0F0F
1255000 0200
1260000 0100 1A41356E
1262000 01A0 D3D3
1265000 0200
1270000 0100 1B41356F
1272000 01A0 9090
1275000 0200
1280000 0100 1C413568
1282000 01A0 1F1F
1285000 0200
1290000 0100 1D413569
1292000 01A0 F2F2
1295000 0200
1300000 0100 1E41356A
1302000 01A0 3939
1305000 0200
1310000 0100 1F41356B
1312000 01A0 A1A1
1315000 0200
1320000 0100 20413554
1322000 01A0 A0A0
1325000 0200
1330000 0100 21413555
1332000 01A0 9595
1335000 0200
1340000 0100 22413556
1342000 01A0 F2F2
1345000 0200
1350000 0100 23413557
1352000 01A0 0F0F
1355000 0200
1360000 0100 24413550
1362000 01A0 9393
1365000 0200
1370000 0100 25413551
1372000 01A0 9595
1375000 0200
1380000 0100 26413552
1382000 01A0 6565
1385000 0200
1390000 0100 27413553
1392000 01A0 0C0C
1395000 0200
1400000 0100 2841355C
1402000 01A0 F9F9
1405000 0200
1410000 0100 2941355D
1412000 01A0 3838
1415000 0200
1420000 0100 2A41355E
1422000 01A0 0B0B
1425000 0200
1430000 0100 2B41355F
1432000 01A0 8E8E
1435000 0200
1440000 0100 2C413558
1442000 01A0 DBDB
1445000 0200
1450000 0100 2D413559
1452000 01A0 2222
1455000 0200
1460000 0100 2E41355A
1462000 01A0 4A4A
1465000 0200
1470000 0100 2F41355B
1472000 01A0 6B6C
1475000 0200
1480000 0100 30413544
1482000 01A0 2424
1485000 0200
1490000 0100 31413545
1492000 01A0 8A8A
1495000 0200
1500000 0100 32423545
1502000 01A0 1E1E
1505000 0200
1510000 0100 33423544
1512000 01A0 9292
1515000 0200
1520000 0100 34423543
1522000 01A0 4E4E
1525000 0200
1530000 0100 35423542
1532000 01A0 8F8F
1535000 0200
1540000 0100 36423541
1542000 01A0 D0D0
1545000 0200
1550000 0100 37423540
1552000 01A0 AEAE
1555000 0200
1560000 0100 3842354F
1562000 01A0 2E2E
1565000 0200
1570000 0100 3942354E
1572000 01A0 1A1A
1575000 0200
1580000 0100 3A42354D
1582000 01A0 9494
1585000 0200
1590000 0100 3B42354C
1592000 01A0 9292
1595000 0200
1600000 0100 3C423D4B
1602000 01A0 A3A3
1605000 0200
1610000 0100 3D42354A
1612000 01A0 3030
1615000 0200
1620000 0100 3E423549
1622000 01A0 5F5F
1625000 0200
1630000 0100 3F423548
1632000 01A0 1818
1635000 0200
1640000 0100 40423537
1642000 01A0 8C8C
1645000 0200
1650000 0100 41423536
1652000 01A0 B6B6
1655000 0200
1660000 0100 42423535
1662000 01A0 1010
1665000 0200
1670000 0100 43423534
1672000 01A0 9090
1675000 0200
1680000 0100 44423533
1682000 01A0 0F0F
1685000 0200
1690000 0100 45423532
1692000 01A0 9E9E
1695000 0200
1700000 0100 46423531
1702000 01A0 3434
1705000 0200
1710000 0100 47423530
1712000 01A0 7F7F
1715000 0200
1720000 0100 4842353F
1722000 01A0 AEAE
1725000 0200
1730000 0100 4942353E
1732000 01A0 8888
1735000 0200
1740000 0100 4A42353D
1742000 01A0 6D6D
1745000 0200
1750000 0100 4B43353D
1752000 01A0 C6C6
1755000 0200
1760000 0100 4C43353A
1762000 01A0 5050
1765000 0200
1770000 0100 4D43353B
1772000 01A0 7777
1775000 0200
1780000 0100 4E433538
1782000 01A0 9595
1785000 0200
1790000 0100 4F433539
1792000 01A0 ECEC
1795000 0200
1800000 0100 50433526
1802000 01A0 7474
1805000 0200
1810000 0100 51433527
1812000 01A0 5C5C
1815000 0200
1820000 0100 52433524
1822000 01A0 4C4C
1825000 0200
1830000 0100 53433525
1832000 01A0 3F3F
1835000 0200
1840000 0100 54433522
1842000 01A0 CBCB
1845000 0200
1850000 0100 55433523
1852000 01A0 2E2E
1855000 0200
1860000 0100 56433520
1862000 01A0 B2B2
1865000 0200
1870000 0100 57433521
1872000 01A0 C7C8
1875000 0200
1880000 0100 5843352E
1882000 01A0 3E3E
1885000 0200
1890000 0100 5943352F
1892000 01A0 1414
1895000 0200
1900000 0100 5A43352C
1902000 01A0 9393
1905000 0200
1910000 0100 5B43352D
1912000 01A0 4C4C
1915000 0200
1920000 0100 5C43352A
1922000 01A0 8686
1925000 0200
1930000 0100 5D43352B
1932000 01A0 7E7E
1935000 0200
1940000 0100 5E433528
1942000 01A0 E0E0
1945000 0200
1950000 0100 5F433529
1952000 01A0 5757
1955000 0200
1960000 0100 60433516
1962000 01A0 BABA
1965000 0200
1970000 0100 61433517
1972000 01A0 7272
1975000 0200
1980000 0100 62433514
1982000 01A0 4949
1985000 0200
1990000 0100 63433515
1992000 01A0 9B9B
1995000 0200
2000000 0100 64443515
2002000 01A0 FAFA
2005000 0200
2010000 0100 65443514
2012000 01A0 1212
2015000 0200
2020000 0100 66443517
2022000 01A0 1E1E
2025000 0200
2030000 0100 67443516
2032000 01A0 8383
2035000 0200
2040000 0100 68443519
2042000 01A0 6B6B
2045000 0200
2050000 0100 69443518
2052000 01A0 2A2A
2055000 0200
2060000 0100 6A44351B
2062000 01A0 C1C1
2065000 0200
2070000 0100 6B44351A
2072000 01A0 5757
2075000 0200
2080000 0100 6C44351D
2082000 01A0 2626
2085000 0200
2090000 0100 6D44351C
2092000 01A0 EEEE
2095000 0200
2100000 0100 6E44351F
2102000 01A0 7D7D
2105000 0200
2110000 0100 6F44351E
2112000 01A0 6B6B
2115000 0200
2120000 0100 70443501
2122000 01A0 0A0A
2125000 0200
2130000 0100 71443500
2132000 01A0 F6F6
2135000 0200
2140000 0100 72443503
2142000 01A0 ABAB
2145000 0200
2150000 0100 73443502
2152000 01A0 1313
2155000 0200
2160000 0100 74443505
2162000 01A0 C3C3
2165000 0200
2170000 0100 75443504
2172000 01A0 8E8E
2175000 0200
2180000 0100 76443507
2182000 01A0 9292
2185000 0200
2190000 0100 77443506
2192000 01A0 CACA
2195000 0200
2200000 0100 78443509
2202000 01A0 E0E0
2204500 0200
2205000 0200
2210000 0100 79443508
2212000 01A0 D1D1
2215000 0200
2220000 0100 7A44350B
2222000 01A0 5050
2225000 0200
2230000 0100 7B44350A
2232000 01A0 5757
2235000 0200
2240000 0100 7C44350D
2242000 01A0 B1B1
2245000 0200
2250000 0100 7D45350D
2252000 01A0 5959
2255000 0200
2260000 0100 7E45350E
2262000 01A0 9898
2265000 0200
2270000 0100 7F45350F
2272000 01A0 7F80
2275000 0200
2280000 0100 804535F0
2282000 01A0 9494
2285000 0200
2290000 0100 814535F1
2292000 01A0 CCCC
2295000 0200
2300000 0100 824535F2
2302000 01A0 7474
2305000 0200
2310000 0100 834535F3
2312000 01A0 1111
2315000 0200
2320000 0100 844535F4
2322000 01A0 D7D7
2325000 0200
2330000 0100 854535F5
2332000 01A0 1717
2335000 0200
2340000 0100 864535F6
2342000 01A0 F1F1
2345000 0200
2350000 0100 874535F7
2352000 01A0 4545
2355000 0200
2360000 0100 884535F8
2362000 01A0 7979
2365000 0200
2370000 0100 894535F9
2372000 01A0 B2B2
2375000 0200
2380000 0100 8A4535FA
2382000 01A0 AAAA
2385000 0200
2390000 0100 8B4535FB
2392000 01A0 1010
2395000 0200
2400000 0100 8C4535FC
2402000 01A0 0F0F
2405000 0200
2410000 0100 8D4535FD
2412000 01A0 BBBB
2415000 0200
2420000 0100 8E4535FE
2422000 01A0 B3B3
2425000 0200
2430000 0100 8F4535FF
2432000 01A0 4F4F
2435000 0200
2440000 0100 904535E0
2442000 01A0 A5A5
2445000 0200
2450000 0100 914535E1
2452000 01A0 9393
2455000 0200
2460000 0100 924535E2
2462000 01A0 FEFE
2465000 0200
2470000 0100 934535E3
2472000 01A0 AEAE
2475000 0200
2480000 0100 944535E4
2482000 01A0 D2D2
2485000 0200
2490000 0100 954535E5
2492000 01A0 7272
2495000 0200
2500000 0100 964635E5
2502000 01A0 4848
2505000 0200
2510000 0100 974635E4
2512000 01A0 B7B7
2515000 0200
2520000 0100 984635EB
2522000 01A0 6262
2525000 0200
2530000 0100 994635EA
2532000 01A0 E3E3
2535000 0200
2540000 0100 9A4635E9
2542000 01A0 ABAB
2545000 0200
2550000 0100 9B4635E8
2552000 01A0 5858
2555000 0200
2560000 0100 9C4635EF
2562000 01A0 0505
2565000 0200
2570000 0100 9D4635EE
2572000 01A0 F0F0
2575000 0200
2580000 0100 9E4635ED
2582000 01A0 7676
2585000 0200
2590000 0100 9F4635EC
2592000 01A0 5A5A
2595000 0200
2600000 0100 A04635D3
2602000 01A0 2B2B
2605000 0200
2610000 0100 A14635D2
2612000 01A0 9C9C
2615000 0200
2620000 0100 A24635D1
2622000 01A0 1D1D
2625000 0200
2630000 0100 A34635D0
2632000 01A0 7E7E
2635000 0200
2640000 0100 A44635D7
2642000 01A0 0F0F
2645000 0200
2650000 0100 A54635D6
2652000 01A0 3737
2655000 0200
2660000 0100 A64635D5
2662000 01A0 C4C4
2665000 0200
2670000 0100 A74635D4
2672000 01A0 494A
2675000 0200
2680000 0100 A84635DB
2682000 01A0 2121
2685000 0200
2690000 0100 A94635DA
2692000 01A0 BDBD
2695000 0200
2700000 0100 AA4635D9
2702000 01A0 3F3F
2705000 0200
2710000 0100 AB4635D8
2712000 01A0 6565
2715000 0200
2720000 0100 AC4635DF
2722000 01A0 6464
2725000 0200
2730000 0100 AD4635DE
2732000 01A0 EAEA
2735000 0200
2740000 0100 AE4635DD
2742000 01A0 DFDF
2745000 0200
2750000 0100 AF4735DD
2752000 01A0 7F7F
2755000 0200
2760000 0100 B04735C2
2762000 01A0 1414
2765000 0200
2770000 0100 B14735C3
2772000 01A0 2A2A
2775000 0200
2780000 0100 B24735C0
2782000 01A0 7272
2785000 0200
2790000 0100 B34735C1
2792000 01A0 6666
2795000 0200
2800000 0100 B44735C6
2802000 01A0 8C8C
2805000 0200
2810000 0100 B54735C7
2812000 01A0 4747
2815000 0200
2820000 0100 B64735C4
2822000 01A0 E2E2
2825000 0200
2830000 0100 B74735C5
2832000 01A0 2323
2835000 0200
2840000 0100 B84735CA
2842000 01A0 D1D1
2845000 0200
2850000 0100 B94735CB
2852000 01A0 6E6E
2855000 0200
2860000 0100 BA4735C8
2862000 01A0 DDDD
2865000 0200
2870000 0100 BB4735C9
2872000 01A0 8C8C
2875000 0200
2880000 0100 BC4735CE
2882000 01A0 4747
2885000 0200
2890000 0100 BD4735CF
2892000 01A0 B4B4
2895000 0200
2900000 0100 BE4735CC
2902000 01A0 6A6A
2905000 0200
2910000 0100 BF4735CD
2912000 01A0 FCFC
2915000 0200
2920000 0100 C04735B2
2922000 01A0 5B5B
2925000 0200
2930000 0100 C14735B3
2932000 01A0 AEAE
2935000 0200
2940000 0100 C24735B0
2942000 01A0 E2E2
2945000 0200
2950000 0100 C34735B1
2952000 01A0 6161
2955000 0200
2960000 0100 C44735B6
2962000 01A0 F5F5
2965000 0200
2970000 0100 C54735B7
2972000 01A0 3B3B
2975000 0200
2980000 0100 C64735B4
2982000 01A0 2626
2985000 0200
2990000 0100 C74735B5
2992000 01A0 1515
2995000 0200
