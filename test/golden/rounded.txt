1000000 0100
1000000 0101
1000000 0102
1003000 0100
1003000 0101
1004000 0102
1006000 0100
1007000 0101
1007000 0102
1010000 0100
1010000 0101
1011000 0102
1013000 0100
1014000 0101
1014000 0102
1017000 0100
1017000 0101
1017000 0102
1020000 0100
1020000 0101
1021000 0102
1023000 0100
1024000 0101
1024000 0102
1027000 0100
1027000 0101
1028000 0102
1030000 0100
1031000 0101
1031000 0102
1034000 0100
1034000 0101
1035000 0102
1037000 0100
1038000 0101
1038000 0102
1041000 0100
1041000 0101
1041000 0102
1044000 0100
1044000 0101
1044000 07F0 AA
1045000 0102
1047000 0100
1048000 0101
1048000 0102
1051000 0100
1051000 0101
1052000 0102
1054000 0100
1055000 0101
1055000 0102
1058000 0100
1058000 0101
1058000 0102
1061000 0100
1061000 0101
1062000 0102
1064000 0100
1065000 0101
1065000 0102
1068000 0100
1068000 0101
1069000 0102
1071000 0100
1072000 0101
1072000 0102
1075000 0100
1075000 0101
1076000 0102
1078000 0100
1079000 0102
1082000 0100
1082000 0101
1083000 0102
1085000 0100
1086000 0101
1086000 0102
1089000 0100
1089000 0101
1090000 0102
1092000 0100
1093000 0101
1093000 0102
1096000 0100
1096000 0101
1097000 0102
1099000 0100
1099000 0101
1100000 0102
1102000 0100
1103000 0101
1103000 0102
1106000 0100
1106000 0101
1107000 0102
1109000 0100
1110000 0101
1110000 0102
1113000 0100
1113123 0101
1114000 0102
1116000 0100
1117000 0101
1117000 0102
1120000 0100
1120000 0101
1120000 0102
1123000 0100
1123000 0101
1124000 0102
1126000 0100
1127000 0101
1127000 0102
1130000 0100
1130000 0101
1131000 0102
1133000 0100
1134000 0101
1134000 0102
1137000 0100
1137000 0101
1138000 0102
1140000 0100
1140000 0101
1141000 0102
1143000 0100
1144000 0101
1144000 0102
1147000 0100
1147000 0101
1148000 0102
1150000 0100
1151000 0101
1151000 0102
1154000 0100
1154000 0101
1155000 0102
1157000 0100
1158000 0101
1158000 0102
1161000 0100
1161000 0101
1161000 0102
1164000 0100
1164000 0101
1165000 0102
1167000 0100
1168000 0101
1168000 0102
1171000