[page 5]
COUNT   19*  2  9
LOOP     4*  7
MEAN    20* 10 14
PRINT   13* 11
START    2* 12
TA8LE   21*  5
TOTAL   22*  3  4  6  8
