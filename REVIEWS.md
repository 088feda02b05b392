# Reviews

## 2027-01-09, at fb39875

### What was tried
- By hand: continued lines with remarks, notes, marks, lost pages and shifted rows; byte-order marks, CRLF, UTF-16 and odd spaces; files that are empty, doubled, swapped, linked or piped; and a full disk.
- About 27,000 random printouts with continued lines, other settings and lost pages, each with up to five slips. Some 54,000 suggestions were typed in, and places were marked round after round. No faithful printout got a complaint, nothing panicked, no suggestion was found to create a disagreement, and no mark hid one.
- Up to 100,000 lines: with many lost pages, a wrong `[step]`, an index in lower case, and an index that's one line out.

### Bugs

**1. One skipped line can take minutes, in a listing of a few thousand.** A volunteer who lets an editor number the lines skips one, so each later number is one too low. The program is a table of names, with two on each line.

```python
import random
random.seed(1)
n = 4000
s = ["".join(random.choices("ABCDEFGHIJKLMNOPQRSTUVWXYZ", k=6)) for _ in range(2 * n)]
rows = [f"{s[2 * i]} EQU   {s[2 * i + 1]}" for i in range(n)]
del rows[4]  # The only slip.
open("listing", "w").write(
    "[columns number 1-5 label 7-12 operation 14-18 operand 20-50]\n[page 1]\n"
    + "".join(f"{i + 1:05} {row}\n" for i, row in enumerate(rows)))
open("index", "w").write(
    "[page 2]\n" + "".join(sorted(f"{w} {i // 2 + 1}\n" for i, w in enumerate(s))))
```

- Right: a report within seconds. README.md says that "files that disagree everywhere take seconds", even of 100,000 lines. Its only exception is thousands of entries with one symbol, and here no two share one.
- Seen: it prints nothing for about three minutes, and then the report. With `n = 1000` it takes 3 s, and with `n = 2000`, 16 s. The time depends on the names: with `n = 5000`, seeds 1 and 4 take under 10 s, seed 3 takes two minutes, and seeds 2 and 5 were stopped after 280 s. Without the slip, 5,000 lines take 0.1 s.
- The same slip in a more ordinary program, with a label on every fourth line and two labels in each operand, takes 11 s for 20,000 lines and 75 s for 100,000.

**2. An indented `[note]` with no words is read as the paper's.** This one is small.

    [columns number 1-4 label 7-12 operation 14-18 operand 20-50]
    [page 1]
    0001  START  HLT
       [note]

The index is `[page 2]` and then `START 1*`.

- Right: no disagreements, and exit code 0. NOTES.md says that a `[note]` line may be indented. `[note]` at the margin is accepted, and so is an indented `[note x]`.
- Seen: exit code 1, with "Line [ follows line 0001" and "The listing has te on line [". Indented in the index, it gives "The index has START on line [note]".

### For the owner to decide
Each was seen. Most are named in README.md or NOTES.md, and may be what you want.

1. **A comment's word can count as a use.** Under `[lines continued]`, take `CALL ALPHA,BETA   ADD TO THE`, with `COUNT` below it in the operand's first column. That's a use, even if the comment began with a `[comment ;]` mark, and the index is blamed for lacking it. README.md's limits allow this, but SPEC.md and rule 2 of NOTES.md don't.
2. **A continuation row that begins with `*` gives no uses,** so a faithful `*COUNT` gets a complaint. The ticket says that its symbols are uses. This is an open question in NOTES.md.
3. **A typist is blamed for a symbol in a lost page,** if a typed line went on into that page. This is the other open question.
4. **A comment between a line's rows can end the line.** An unnumbered `* A REMARK` does, and so does a remark that's wholly right of the operand's columns. The later rows are passed over, and a faithful line gets a complaint. It follows the ticket, but isn't among README.md's limits.
5. **A constant that begins with a letter is a symbol,** as in `#$FF` and `=O777`. The faithful `=O777` even gets "Read O777 as 0777". The only remedy is to `[ignore]` each one, and README.md's limits don't name this.
6. **The entry after a lost index page is only half checked.** With `[lost 3 ALPHA-COUNT]`, a number that's left out of `COUNT` gets no finding, and the exit code is 0, though that entry begins on a page that survived. Its use is listed as not checked. If the number is mistyped instead, the listing is blamed.
7. **An index page that follows a lost one can't begin in the middle of an entry.** It's refused with "this row is indented, but there's no symbol above it". The symbol was on the lost page, and README.md doesn't say what to type.
8. **A listing that's one line out gets confident, wrong suggestions.** The one slip in bug 1 gives 9,633 findings and 4,706 suggestions, all for words that were typed rightly. Each keeps the rule for readings, and nothing says that a single skipped line would explain them all.
9. **A continuation mark can stop a line's suggestions.** If an operand fills its columns and the paper has an `X` in the next one, the line is said to run outside its columns. A real `C0UNT` in its next row is then shown, but with that reason and no reading.
10. **Some faithful lines get a complaint,** as README.md says: a word or quoted text that's split between rows, and `OUT(L'NAME),=C' '`. And `BUFFERR` in a label of 6 columns passes without one.
