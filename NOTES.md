# Notes

## Rules that must always hold
1. A suggested reading removes at least one disagreement, and creates no other.
2. Words in comments never count as symbol uses, within [README.md's limits](README.md#comments-that-are-read-as-code).
3. References into a page declared lost are listed separately, and never blamed on a typist.
4. Every disagreement is printed once, and is in a finding unless all of its places are checked.
5. A faithful transcription gets no complaint, within [README.md's limits](README.md#limits).
6. Every finding names a page and a line to inspect, and a suggestion names the row in which its word is typed.
7. A checked line or entry is never given as a place to inspect, and no suggestion changes it.
8. A `[lost]` line that the typed pages contradict is refused by its row, whatever is marked, and no typist is blamed for it. A right one, in its right place, is never refused because one or two words are mistyped.
9. A byte-order mark never changes the answer.
10. The volunteers' files are never changed.

## Other rules that a user would notice
### Reading the files
- In the listing, tabs stop every 8 columns. In both files, a form feed is left out, and any other kind of space, such as a no-break one, is a blank.
- A `[page]`, `[lost]` or `[note …]` line may be indented, as a mark may. Any other indented row is the paper's, even in brackets.
- A row counts as a numbered line whatever is in its number's columns. So a heading that's typed there contradicts an open `[lost]` line above it.
- The operation is the first word in its columns, so `REM THE TOTAL` is prose even if `THE` begins there.
- A comment line's mark is the first thing in its row, after a number on the left, or from the label's columns on. If the comment runs over a number's columns on the left, the row is passed over. On the right, what's in them is taken for its number.
- A quote that's listed in `[alphabet]` is a part of its word, as in `A'`, but the rule for quotes still says where the operand ends. A lone quote doesn't protect a sign that follows it, so in `#"+A`, `A` is a use.
- Only the four fields say whether a row continues a line, and not object code or anything else outside them. A row with just a comment in the operand's columns does, and isn't counted as passed over. Each row of a line has its own room for a reading.
- An entry or a number may be repeated in the index. A definition's mark that stands alone is for the number before it on its row, or else the one after it.
- When an indented row of the index is judged by its first word, a label counts as a symbol that the listing uses, even under `[definitions unlisted]`. Only a typed entry counts as its entry, and not a lost range that it sorts into.
- A listing with no numbered line, or an index with no entry, is refused. A file's other faults are named ahead of a `[lost]` line that it contradicts, and all of the listing's ahead of the index's.

### Disagreements and readings
- Symbols match only if their case does, but the index's alphabetical order ignores case. Leading zeros in numbers don't matter, and a definition is exempt from the order of its entry's numbers.
- A disagreement that changes its wording is a new one. If reading the entry `C0UNT` as `COUNT` leaves its `77` unmatched, that reading isn't suggested unless the `77` can be mended along with it. The place is still reported.
- Readings that only work together are one suggestion. If the two files are equally likely to be wrong, the report says so and gives both places, unless one is checked.
- If a row has a word twice, even in its comment, a suggestion says which is meant, as in `Read the 2nd 18 as 15`.
- A reading never contains `?`, never makes a symbol or a line number too long for its columns, and never moves a number into a lost page.
- A reading is judged as if the rest of its row kept its meaning, which it does if the comment stays in its columns. If a longer or shorter word shifts the quote of a comment's `USER'S` into the operand's very last column, a lone quote before it pairs with it.
- If a line or a symbol has over 40 disagreements, some of their readings may be missed.
- Under `[definitions unlisted]` a label is never reread, but it's evidence for its spelling.
- Under `[step any]`, a reference to a line that isn't there is put down to a skipped line, unless its symbol has a use that the index lacks.
- A row is misaligned if a word, or a digit of its number, runs on into a column that's no field's. That's no mistake in itself, since some assemblers shorten long names, so `BUFFERR` in a label of 6 columns passes as `BUFFER`. But its line gets no reading, and that line's disagreements are put down to it. The finding shows each row of the line that's misaligned or has a word that the index lacks, and its first row if the numbering breaks there.

### Lost pages
- A lost page's lines are never inferred from its neighbors, since one mistyped number could then turn lost references into blame. A part of a page may be declared lost, in the middle of that page. If the numbering breaks between two lost pages, the place to inspect is a `[lost]` line.
- A faded number such as `4?` is set aside if some digit would put it on a lost page. If it's really for a typed line, its entry is reported for lacking that line. One with a letter, such as `I4`, is always reported. A faded symbol such as `?OUNT` is reported, unless it sorts into a lost range of the index with `?` after the alphabet.
- What's set aside doesn't affect the exit code, and isn't evidence for a reading. So there's no suggestion for a mistyped entry next to a lost page of the index, though it's pointed to, or for a word of the listing that's mistyped into a lost range. And on a line that may have gone on, a mistyped word isn't read as the symbol that the line lacks.
- Any numbered line may have gone on into a lost page, even a comment line. A reference to it, which may be a faded number that some digit would make one, isn't set aside if another line with its number bears it out. While the line is misnumbered, the references that its typed rows lack are put down to its number.
- A reading is withheld, and just its place given, if it might make a disagreement by changing what's set aside for a line that may have gone on. That's so if it renumbers such a line that has references set aside, or rereads one whose number is in an entry that's out of order. If an entry has such a reference, its symbol isn't reread while that's faded or its numbers are out of order, and its numbers are only reread one at a time.

### Marks
- A disagreement's places go by the files as they're typed, and not by what a suggestion would make of them. The nearest lines or entries are the nearest by number or by the alphabet, wherever they are in the file and even across a lost page. An entry that differs from the symbol only in case is the nearest on both sides.
- Marks rule readings out, and change no reading's weight. So a settled disagreement is still evidence, and the best reading that's left is suggested only if it would be good enough without marks. Its places are given either way. A reading that would mend only settled disagreements isn't suggested.
- Disagreements that move to one place make one finding, which doesn't join one that was there anyway. An entry is shown by its first row. A line, however many rows it has, is one place, and is shown by the row of each word that the index lacks, and by its first row for any other disagreement. `Or else:` shows another line by the rows of such words, or by its first if it has none. It has the listing's rows first, and each file's in its order.
