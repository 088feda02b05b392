1. The listing is more likely wrong.
   Inspect:   listing page 1, line 0006, row 6 of the page (example/listing.txt:8)
              | 0006         STO   T0TAL
   Suggested: Read T0TAL as TOTAL.
   Why:       0 looks like O.
              TOTAL is on other lines of the listing.
              T0TAL is an odd spelling for a symbol.
   Disagrees: The listing has T0TAL on line 0006, but the index doesn't.
              The index has TOTAL on line 6, but the listing doesn't.

2. The listing is more likely wrong.
   Inspect:   listing page 2, line 0070, row 3 of the page (example/listing.txt:13)
              | 0070         STQ   MEAN
   Suggested: Read 0070 as 0010.
   Why:       7 looks like 1.
              It restores the line numbering.
              A slip in the index fits less well.
   Disagrees: Line 0070 follows line 0009.
              The listing has MEAN on line 0070, but the index doesn't.
              Line 0011 follows line 0070.
              The index has MEAN on line 10, but the listing doesn't.
   Or else:   index page 5, entry MEAN, row 3 of the page (example/index.txt:4)
              | MEAN    20* 10 14

3. The index is more likely wrong.
   Inspect:   index page 5, entry TA8LE, row 6 of the page (example/index.txt:7)
              | TA8LE   21*  5
   Suggested: Read TA8LE as TABLE.
   Why:       8 looks like B.
              TA8LE is an odd spelling for a symbol.
              A slip in the listing fits less well.
   Disagrees: The listing has TABLE on lines 0005, 0021, but the index doesn't.
              The index has TA8LE on lines 21, 5, but the listing doesn't.
   Or else:   listing page 1, line 0005, row 5 of the page (example/listing.txt:7)
              | 0005         ADD   TABLE,1      ADD ONE TO THE TOTAL

Not checked, because listing page 3 is lost:
   MEAN: 14
   PRINT: 13

Checked 16 lines against 7 index entries: 3 places to inspect.
