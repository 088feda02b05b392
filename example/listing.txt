[columns number 1-4 label 7-12 operation 14-18 operand 20-50]
[page 1]
0001  * MEAN OF A TABLE OF READINGS
0002  START  LXA   COUNT,1      NUMBER OF READINGS
0003         STZ   TOTAL
0004  LOOP   CLA   TOTAL
0005         ADD   TABLE,1      ADD ONE TO THE TOTAL
0006         STO   T0TAL
0007         TIX   LOOP,1,1
[page 2]
0008         LDQ   TOTAL
0009         DVH   COUNT
0070         STQ   MEAN
0011         TSX   PRINT,4
0012         HTR   START
[lost 3 13-18]
[page 4]
0019  COUNT  DEC   50
0020  MEAN   BSS   1
0021  TABLE  BSS   50
0022  TOTAL  BSS   1
