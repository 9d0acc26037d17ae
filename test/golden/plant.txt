1800000000000000 0010 0000
1800000000001202 0110 A0DC05FC080217AF
1800000000002499 0120 00FF00FF
1800000000020000 0010 0001
1800000000021200 0110 A1DC05F9080217AD
1800000000022499 0120 00FF10EF
1800000000024000 0200
1800000000024700 0200 1F78020067
1800000000040000 0010 0002
1800000000041201 0110 A2D905F9080217AB
1800000000042501 0120 00FF20DF
1800000000060000 0010 0003
1800000000061199 0110 A3DA05F9080217AD
1800000000062501 0120 00FF30CF
1800000000080000 0010 0004
1800000000081200 0110 A4DB05F9080217AF
1800000000082501 0120 00FF40BF
1800000000100000 0010 0005
1800000000101199 0110 A5DB05F9080217B0
1800000000102500 0120 00FF50AF
1800000000120000 0010 0006
1800000000121200 0110 A6DB05F9080217B1
1800000000122500 0120 00FF609F
1800000000124000 0200
1800000000124701 0200 1F78020364
1800000000140000 0010 0007
1800000000141200 0110 A7DB05F8080217B1
1800000000142501 0120 00FF708F
1800000000160000 0010 0008
1800000000161199 0110 A8DB05F8080217B2
1800000000162500 0120 00FF807F
1800000000180000 0010 0009
1800000000181198 0110 A9DB05F8080217B3
1800000000182498 0120 00FF906F
1800000000200000 0010 000A
1800000000201198 0110 AADE05F8080217B7
1800000000202499 0120 00FFA05F
1800000000220000 0010 000B
1800000000221198 0110 ABDE05F8080217B8
1800000000222501 0120 00FFB04F
1800000000224000 0200
1800000000224700 0200 1F88000653
1800000000240000 0010 000C
1800000000241199 0110 ACDE05F8080217B9
1800000000242499 0120 00FFC03F
1800000000260000 0010 000D
1800000000261200 0110 ADDE05F8080217BA
1800000000262501 0120 00FFD02F
1800000000280000 0010 000E
1800000000281201 0110 AEDE05F8080217BB
1800000000282501 0120 00FFE01F
1800000000300000 0010 000F
1800000000301199 0110 AFDE05F8080217BC
1800000000302498 0120 00FF00FF
1800000000320000 0010 0010
1800000000321201 0110 A0DE05F8080217AD
1800000000322500 0120 00FF10EF
1800000000324000 0200
1800000000324700 0200 1F88000950
1800000000340000 0010 0011
1800000000341200 0110 A1DE05F5080217AB
1800000000342499 0120 00FF20DF
1800000000360000 0010 0012
1800000000361199 0110 A2DC05F7080217AC
1800000000362501 0120 00FF30CF
1800000000380000 0010 0013
1800000000381198 0110 A3DC05F7080217AD
1800000000382500 0120 00FF40BF
1800000000400000 0010 0014
1800000000401200 0110 A4DC05F7080217AE
1800000000402500 0120 00FF50AF
1800000000420000 0010 0015
1800000000421201 0110 A5DC05F7080217AF
1800000000422500 0120 00FF609F
1800000000424000 0200
1800000000424701 0200 1F88000C4D
1800000000440000 0010 0016
1800000000441199 0110 A6DC05F7080217B0
1800000000442501 0120 00FF708F
1800000000460000 0010 0017
1800000000461202 0110 A7DC05F7080217B1
1800000000462500 0120 00FF807F
1800000000480000 0010 0018
1800000000481202 0110 A8DC05F7080217B2
1800000000482502 0120 00FF906F
1800000000500000 0010 0019
1800000000501198 0110 A9DC05F7080217B3
1800000000502500 0120 00FFA05F
1800000000520000 0010 001A
1800000000521199 0110 AADC05F7080217B4
1800000000522500 0120 00FFB04F
1800000000524000 0200
1800000000524701 0200 1F88000F4A
1800000000540000 0010 001B
1800000000541201 0110 ABDC05F7080217B5
1800000000542502 0120 00FFC03F
1800000000560000 0010 001C
1800000000561201 0110 ACDC05F7080217B6
1800000000562502 0120 00FFD02F
1800000000580000 0010 001D
1800000000581200 0110 ADDC05F6080217B6
1800000000582499 0120 00FFE01F
1800000000600000 0010 001E
1800000000601200 0110 AEDC05F6080217B7
1800000000602500 0120 00FF00FF
1800000000620000 0010 001F
1800000000621201 0110 AFDC05F6080217B8
1800000000622499 0120 00FF10EF
1800000000624000 0200
1800000000624698 0200 1F88001247
1800000000640000 0010 0020
1800000000641201 0110 A0DC05F6080217A9
1800000000642498 0120 00FF20DF
1800000000660000 0010 0021
1800000000661200 0110 A1DC05F6080217AA
1800000000662499 0120 00FF30CF
1800000000680000 0010 0022
1800000000681199 0110 A2DC05F6080217AB
1800000000682499 0120 00FF40BF
1800000000700000 0010 0023
1800000000701201 0110 A3DB05F6080217AB
1800000000702500 0120 00FF50AF
1800000000720000 0010 0024
1800000000721202 0110 A4DB05F6080217AC
1800000000722501 0120 00FF609F
1800000000724000 0200
1800000000724701 0200 1F88001544
1800000000740000 0010 0025
1800000000741198 0110 A5DB05F6080217AD
1800000000742501 0120 00FF708F
1800000000760000 0010 0026
1800000000761199 0110 A6DA05F8080217AF
1800000000762498 0120 00FF807F
1800000000780000 0010 0027
1800000000781199 0110 A7DA05F8080217B0
1800000000782500 0120 00FF906F
1800000000800000 0010 0028
1800000000801199 0110 A8DA05F8080217B1
1800000000802502 0120 00FFA05F
1800000000820000 0010 0029
1800000000821202 0110 A9DD05F8080217B5
1800000000822502 0120 00FFB04F
1800000000824000 0200
1800000000824698 0200 1F87FD1845
1800000000840000 0010 002A
1800000000841198 0110 AADD05F8080217B6
1800000000842500 0120 00FFC03F
1800000000860000 0010 002B
1800000000861200 0110 ABDD05F8080217B7
1800000000862502 0120 00FFD02F
1800000000880000 0010 002C
1800000000881199 0110 ACDD05F8080217B8
1800000000882502 0120 00FFE01F
1800000000900000 0010 002D
1800000000901201 0110 ADDB05F8080217B7
1800000000902500 0120 00FF00FF
1800000000920000 0010 002E
1800000000921200 0110 AEDD05F8080217BA
1800000000922501 0120 00FF10EF
1800000000924000 0200
1800000000924700 0200 1F87FD1B42
1800000000940000 0010 002F
1800000000941201 0110 AFDC05F8080217BA
1800000000942502 0120 00FF20DF
1800000000960000 0010 0030
1800000000961200 0110 A0DC05FB080217AE
1800000000962502 0120 00FF30CF
1800000000980000 0010 0031
1800000000981199 0110 A1DC05FB080217AF
1800000000982501 0120 00FF40BF
1800000000999000 07F0 DEADBEEF
1800000001001200 0110 A2DC05FC08021700
