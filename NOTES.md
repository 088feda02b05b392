# Notes

## Open questions
None.

## Rules that must always hold
1. A suggested reading removes at least one disagreement, and creates no other.
2. Words in comments never count as symbol uses, within README.md's limits: the one on quotes, and a remark that wraps into the operand's first column under `[lines continued]`, or anywhere into its columns under `[operands spaced]`.
3. References into a page declared lost are listed separately, and never blamed on a typist.
4. No disagreement goes unreported. A faithful transcription gets no complaint, within README.md's limits: those on quotes, continuation rows, `*-TABLE` with no label or operation, a `[comment]` mark in object code, and line numbers that start again on each page.
5. Every finding names a page and a line to inspect.
6. The volunteers' files are never changed.
7. A `[lost]` line that the typed pages contradict is refused by its row, and no typist is blamed for it.
8. A right `[lost]` line, in its right place, is never refused because one or two words are mistyped.
9. A checked line or entry is never given as a place to inspect, and no suggestion changes it.
10. Marks hide nothing: every disagreement is printed once, and is in a finding unless all of its places are checked.
11. A suggestion names the row in which its word is typed.
12. Without `[lines continued]`, no row continues a line.
13. A byte-order mark never changes the answer.

## Other rules that a user would notice
- The printout is an assembler listing in fixed columns, whose line numbers run on from page to page. The settings describe its dialect.
- A disagreement is a use that the index lacks, a reference that the listing lacks, or a break in the line numbering, in the index's alphabetical order or in the order of an entry's numbers.
- A disagreement that changes its wording is a new one. If reading the entry `C0UNT` as `COUNT` leaves its `77` unmatched, that reading isn't suggested unless the `77` can be mended along with it. The place is still reported.
- A lost page is declared with the lines that it held. They're never inferred from its neighbors, since one mistyped number could then turn lost references into blame.
- The rule for quotes is final, and a lone quote doesn't protect the character after it. In `#' ,CHAR` the blank ends the operand, and in `#';,CHAR` a `;` that's a comment mark does, so `CHAR` is missed. In `#"+A`, `A` is a use.
- A word that runs outside its columns isn't a mistake in itself, since some assemblers cut long names short. So `BUFFERR` in a label of 6 columns passes as `BUFFER`.
- A faded symbol such as `?OUNT` is reported, unless it sorts into a lost range of the index with `?` after the alphabet.
- A reading is judged as if the rest of its row kept its meaning, which it does if the comment stays in its columns. If a longer or shorter word shifts the quote of a comment's `USER'S` into the operand's very last column, a lone quote before it pairs with it.
- A row with no line number is passed over unless it continues a line, and the report counts such rows.
- What's typed outside the four fields, such as object code, has no say in whether a row continues a line. A row with only a comment in the operand's columns continues it too.
- A row gives no uses if it continues a comment line or a `[prose]` operation, or begins with a comment line's mark, even where `*SIZE` is meant to multiply. It still belongs to its line, and isn't counted as passed over.
- Each row of a line has its own comment, its own quotes and its own room for a reading.
- A `[page]`, `[lost]`, `[note]` or `[checked]` line may be indented. Any other indented row is the paper's, even in brackets.
- Symbols aren't read from the operation's columns. The operation is the first word in them, so `REM THE TOTAL` is prose even if `THE` begins there.
- A comment line's mark is the first thing in its row, after a number on the left, or from the label's columns on. If the comment runs over a number's columns on the left, the row is passed over. On the right, what's in them is taken for its number.
- A quote that's listed in `[alphabet]` is a part of its word, as in `A'`. The rule for quotes still says where the operand ends.
- Symbols match only if their case does, but the index's order ignores case. Leading zeros in numbers don't matter. In the listing, tabs stop every 8 columns. In both files, a form feed is left out, and any other kind of space, such as a no-break one, is a blank.
- Under `[definitions unlisted]` a label is never compared or reread, but it's evidence for its spelling, just as it is without the setting.
- An entry or a number may be repeated in the index.
- When an indented row of the index is judged by its first word, a label counts as a symbol that the listing uses, even under `[definitions unlisted]`. Only a typed entry counts as its entry, and not a lost range that it sorts into.
- A definition is exempt from the order of its entry's numbers. A mark that stands alone is for the number before it on its row, or else the one after it.
- Readings that only work together are one suggestion. If the two files are equally likely to be wrong, the report says so and gives both places, unless one is checked.
- If a row has a word twice, even in its comment, a suggestion says which is meant, as in `Read the 2nd 18 as 15`.
- If a line's number or one of its words runs on into a column that's no field's, the line gets no reading, and its disagreements are put down to that. For the number, only a digit counts. The finding shows each row of the line that strays or has a word that the index lacks, and its first row if the numbering breaks there.
- A reading never contains `?`, never makes a symbol or a line number too long for its columns, and never moves a number into a lost page.
- A number such as `4?` is set aside if some digit would put it on a lost page. If it's really for a typed line, its entry is reported for lacking that line. One with a letter, such as `I4`, is always reported.
- Any numbered line may have gone on into a lost page, even a comment line. A reference to it isn't set aside if another line with its number bears it out. A number such as `4?` counts as a reference to it if some digit would make it one.
- A reference that's set aside isn't evidence for a reading. So on a line that may have gone on, a mistyped word is reported but isn't read as the symbol that the line lacks, and a symbol that's left out isn't noticed.
- A reading is withheld, and just its place given, if typing it in might make a disagreement by changing what's set aside for a line that may have gone on. That's so if it renumbers such a line that has references set aside, or rereads one whose number is in an entry that's out of order. If an entry has such a reference, its symbol isn't reread while that's faded or its numbers are out of order, and its numbers are only reread one at a time.
- If a line that may have gone on is misnumbered, the references that its typed rows lack are put down to its number until that's corrected.
- A use that's set aside isn't evidence for a reading. So a mistyped entry next to a lost page of the index is pointed to, but gets no suggestion. Nor does a word of the listing that's mistyped into a lost range.
- With `[step any]`, a reference to a line that isn't there is put down to a skipped line, unless its symbol has a use that the index lacks.
- If a line or a symbol has over 40 disagreements, some of their readings may be missed.
- If the numbering breaks between two lost pages, the place to inspect is a `[lost]` line.
- References that are set aside don't affect the exit code. A part of a page may be declared lost, in the middle of that page.
- A row counts as a numbered line whatever is in its number's columns. So a heading that's typed there contradicts an open `[lost]` line above it.
- A file's other faults are named ahead of a `[lost]` line that it contradicts, and all of the listing's ahead of the index's.
- A listing with no numbered line, or an index with no entry, is refused.
- The nearest lines or entries are the nearest typed ones by number or by the alphabet, wherever they are in the file and even across a lost page. An entry that differs from the symbol only in case is the nearest on both sides.
- Lines that share a number, and entries that share a symbol, all count at a break in an order too.
- A disagreement's places go by the files as they're typed, and not by what a suggestion would make of them.
- A continued line is one place. Disagreements that move to it make one finding, which shows the row of each word that the index lacks, and the first row for any other disagreement. `Or else:` shows another line by the rows of such words, or by its first if it has none.
- When a mark rules out the likeliest reading, the best of the others is suggested only if it would be good enough without marks. Its places are still given.
- A disagreement that moves to an entry is shown at the entry's first row. Its `Or else:` has the listing's rows first, and each file's in its order. It doesn't join a finding that was at that place anyway.
- Marks rule readings out, but don't change what the others weigh. A settled disagreement is still evidence for a reading, though a reading that would mend only settled ones isn't suggested.
- A mark doesn't excuse a `[lost]` line that the typed pages contradict.
