# Reviews

## 2027-01-09, at fb39875

### What was tried
- By hand: continued lines with remarks, notes, marks, lost pages and shifted rows; byte-order marks, CRLF, UTF-16 and odd spaces; files that are empty, doubled, swapped, linked or piped; and a full disk.
- About 27,000 random printouts with continued lines, other settings and lost pages, each with up to five slips. Some 54,000 suggestions were typed in, and places were marked round after round. No faithful printout got a complaint, nothing panicked, no suggestion was found to create a disagreement, and no mark hid one.
- Up to 100,000 lines: with many lost pages, a wrong `[step]`, an index in lower case, and an index that's one line out.

### Bugs

**1. One skipped line can take minutes, in a listing of a few thousand.** A volunteer who lets an editor number the lines skips one, so each later number is one too low. The program is a table of names, with two on each line.

```python
import random
random.seed(1)
n = 4000
s = ["".join(random.choices("ABCDEFGHIJKLMNOPQRSTUVWXYZ", k=6)) for _ in range(2 * n)]
rows = [f"{s[2 * i]} EQU   {s[2 * i + 1]}" for i in range(n)]
del rows[4]  # The only slip.
open("listing", "w").write(
    "[columns number 1-5 label 7-12 operation 14-18 operand 20-50]\n[page 1]\n"
    + "".join(f"{i + 1:05} {row}\n" for i, row in enumerate(rows)))
open("index", "w").write(
    "[page 2]\n" + "".join(sorted(f"{w} {i // 2 + 1}\n" for i, w in enumerate(s))))
```

- Right: a report within seconds. README.md says that "files that disagree everywhere take seconds", even of 100,000 lines. Its only exception is thousands of entries with one symbol, and here no two share one.
- Seen: it prints nothing for about three minutes, and then the report. With `n = 1000` it takes 3 s, and with `n = 2000`, 16 s. The time depends on the names: with `n = 5000`, seeds 1 and 4 take under 10 s, seed 3 takes two minutes, and seeds 2 and 5 were stopped after 280 s. Without the slip, 5,000 lines take 0.1 s.
- The same slip in a more ordinary program, with a label on every fourth line and two labels in each operand, takes 11 s for 20,000 lines and 75 s for 100,000.

**2. An indented `[note]` with no words is read as the paper's.** This one is small.

    [columns number 1-4 label 7-12 operation 14-18 operand 20-50]
    [page 1]
    0001  START  HLT
       [note]

The index is `[page 2]` and then `START 1*`.

- Right: no disagreements, and exit code 0. NOTES.md says that a `[note]` line may be indented. `[note]` at the margin is accepted, and so is an indented `[note x]`.
- Seen: exit code 1, with "Line [ follows line 0001" and "The listing has te on line [". Indented in the index, it gives "The index has START on line [note]".

### For the owner to decide
Each was seen. Most are named in README.md or NOTES.md, and may be what you want.

1. **A comment's word can count as a use.** Under `[lines continued]`, take `CALL ALPHA,BETA   ADD TO THE`, with `COUNT` below it in the operand's first column. That's a use, even if the comment began with a `[comment ;]` mark, and the index is blamed for lacking it. README.md's limits allow this, but SPEC.md and rule 2 of NOTES.md don't.
2. **A continuation row that begins with `*` gives no uses,** so a faithful `*COUNT` gets a complaint. The ticket says that its symbols are uses. This is an open question in NOTES.md.
3. **A typist is blamed for a symbol in a lost page,** if a typed line went on into that page. This is the other open question.
4. **A comment between a line's rows can end the line.** An unnumbered `* A REMARK` does, and so does a remark that's wholly right of the operand's columns. The later rows are passed over, and a faithful line gets a complaint. It follows the ticket, but isn't among README.md's limits.
5. **A constant that begins with a letter is a symbol,** as in `#$FF` and `=O777`. The faithful `=O777` even gets "Read O777 as 0777". The only remedy is to `[ignore]` each one, and README.md's limits don't name this.
6. **The entry after a lost index page is only half checked.** With `[lost 3 ALPHA-COUNT]`, a number that's left out of `COUNT` gets no finding, and the exit code is 0, though that entry begins on a page that survived. Its use is listed as not checked. If the number is mistyped instead, the listing is blamed.
7. **An index page that follows a lost one can't begin in the middle of an entry.** It's refused with "this row is indented, but there's no symbol above it". The symbol was on the lost page, and README.md doesn't say what to type.
8. **A listing that's one line out gets confident, wrong suggestions.** The one slip in bug 1 gives 9,633 findings and 4,706 suggestions, all for words that were typed rightly. Each keeps the rule for readings, and nothing says that a single skipped line would explain them all.
9. **A continuation mark can stop a line's suggestions.** If an operand fills its columns and the paper has an `X` in the next one, the line is said to run outside its columns. A real `C0UNT` in its next row is then shown, but with that reason and no reading.
10. **Some faithful lines get a complaint,** as README.md says: a word or quoted text that's split between rows, and `OUT(L'NAME),=C' '`. And `BUFFERR` in a label of 6 columns passes without one.

## 2027-01-09, second review, at 8ca5150

The code is the same as above, and nothing that's listed there is repeated.

### What was tried
- Whether a finding blames the right file and page, and whether its `Why:` is true, by hand and on 12,000 random printouts with one slip that caused a finding.
- 40,000 random printouts in all, with similar symbols, settings and lost pages, and half of them with several slips or odd characters. Nothing panicked, and no faithful one got a complaint.
- About 45,000 of their suggestions were typed in. 21 failed, each for a stray character partway along a label's columns, where my script began the reading too far right to fit. It couldn't find the word to retype in 741 others. The 54 of those that I looked at had an odd character in the word, or a number that ran outside its columns.
- 29 kinds of wholesale mistake, at 20,000 and 100,000 lines: pages that are missing, doubled or swapped, half a file, another program's index, `O` for `0` throughout, wrong settings, and lost indentation. Only bug 2 took over 10 s.

### Bugs
Where a listing is shown, it begins with `[columns number 1-4 label 7-12 operation 14-18 operand 20-50]`.

**1. One stray blank in the index puts the blame on every faithful line that has the symbol.** Correct the three slips in example/, so that it runs clean. Then type one blank before `TOTAL` in index.txt.

- Right: the index is more likely wrong, at that row. It has a symbol of the listing where a line number should be, followed by exactly that symbol's lines. SPEC.md has the tool say which file is more likely wrong.
- Seen: five findings, one for each line with `TOTAL`, say "The listing is more likely wrong" and "Read TOTAL as TABLE". Each adds "Changing the index instead would break references that now agree", though taking out the blank mends everything, and none has an `Or else:`. Only the sixth shows the row, as entry `TABLE`, with "The listing has no such line".

**2. An index that has lost its indentation takes minutes.** Pasting text can strip the blanks from the start of each row. This may have the same cause as the first review's bug 1, but the listing is faithful here.

```python
n = 60000
open("listing", "w").write(
    "[columns number 1-5 label 7-12 operation 14-18 operand 20-50]\n[page 1]\n"
    + "".join(f"{i:05}        ADD   R{i % 4}\n" for i in range(1, n + 1)))
with open("index", "w") as index:
    index.write("[page 2]\n")
    for r in range(4):
        uses = [str(i) for i in range(1, n + 1) if i % 4 == r]
        rows = [" ".join(uses[at:at + 10]) for at in range(0, len(uses), 10)]
        index.write(f"R{r} " + "\n".join(rows) + "\n")  # "\n   " would be right.
```

- Right: a report within seconds, as README.md says of "files that disagree everywhere". Its exception doesn't apply, since no two entries as typed share a symbol.
- Seen: two and a half minutes. `n = 20000` takes 8 s, `n = 40000` takes a minute, and `n = 99999` was stopped after 500 s. With the indentation, 40,000 lines take 0.1 s. A more ordinary program of 100,000 lines, with 25,000 labels and eight registers, takes seven minutes.

**3. Under `[definitions unlisted]`, a dropped entry is blamed on the listing, for a reason that's false.** It happens to a label that's used just once.

    [definitions unlisted]
    [page 1]
    0001  START  TRA   DONE
    0002  DONE   TRA   START

The index is `[page 2]` and then `START 2`. The typist skipped `DONE 1`.

- Right: the index is more likely wrong, since the listing both defines `DONE` and uses it. That's the answer without the setting, when the index is `START 1* 2`.
- Seen: "The listing is more likely wrong", because "This word is on no other line". It's on line 0002. If the label is `BIT`, it suggests "Read BIT as 817", and doesn't name the index at all. Typing that in spoils a faithful line, and the next run finds no disagreements.

**4. A number that's left out of a repeated entry is put on the wrong page.** NOTES.md allows an entry to be repeated, as a printer does at the top of a page. Lines 1 to 9 of the listing each have `COUNT`, and the index lacks the 3:

    [page 7]
    COUNT 1* 2 4 5
    [page 8]
    COUNT 6 7 8 9

- Right: inspect index page 7, where the 3 belongs, or at least give both entries. SPEC.md has the tool say which page to inspect.
- Seen: "Inspect: index page 8", with "A number may have been left out of this entry". That entry is faithful, and page 7 isn't named, even under `Or else:`.

**5. A byte-order mark hides a `[page]` line, unless it's at the start of the file.** Volunteers save a page each in an editor that writes the mark, and the pages are joined with `cat`. Here `<BOM>` stands for U+FEFF, which can't be seen in the file or in the report.

    [page 1]
    0001  START  HLT
    <BOM>[page 2]
    0002         TRA   START

The index is `[page 9]` and then `START 1* 2`.

- Right: no disagreements, as when the mark is only at the start, or else a refusal that names the mark. The file is UTF-8 and faithful, and this isn't among README.md's limits.
- Seen: exit code 1, with "Line [pa follows line 0001". In the index, such a row becomes an entry `[page`. If the listing's numbers are on the right, the row is just counted as passed over, and a slip on page 2 is reported as on page 1.

### For the owner to decide
Each was seen.

1. **A second `[comment-line]` setting silently replaces the first,** whereas `[comment]`, `[prose]` and `[ignore]` add up. After `[comment-line *]` and `[comment-line /]`, the words of `* ADD TO THE TOTAL` count as uses.
2. **A comment's words are uses if an address comes before its mark,** and the mark is left of the label's columns, as in `0001  0200 *ADD TO THE TOTAL` with the label in 13-18. NOTES.md says where a mark counts, but README.md's limits don't name this.
3. **Definitions aren't checked as definitions.** The exit code is 0 if the `*` is on the wrong number, or if the label is left off `LOOP TIX LOOP,1`. Under `[definitions unlisted]` no label is checked at all, so `L00P` passes though `LOOP` is used and indexed. README.md says only that it can't see a mistake that changes no reference.
4. **A wrong `[lost]` range in the index can switch off the check for entries that were typed.** Put `[lost 10 A-Y]` after the entries `A`, `B`, `C`, `D`, `Y` and `Z`, and it's accepted. Numbers that are left out of `B`, `C` and `D` are listed as not checked, and the exit code is 0.
5. **A symbol that's defined on a lost page can be read as a constant.** Take `CLA BIT` on line 1, `[lost 2 2-40]`, and the entry `BIT 30* 20 21`, which lacks its 1. The only finding blames the listing, with "Read BIT as 817", though the index has an entry for `BIT`.
6. **A misnumbered line gets a second, false finding if it uses an end of a lost index range.** With `[lost 10 ALPHA-ZED]`, `0007 CLA ALPHA` for line 2 gets the right reading, and also "A symbol may be missing here". Under `[step any]`, a number that's mistyped but still in order sent me to the next line, and its own line wasn't named.
7. **"Row 2 of the page" counts only the typed rows,** which neither README.md nor NOTES.md says. After line 1 and `[lost 1 2-30]` on page 1, line 31 is "row 2 of the page".
8. **A number that's left out of a long entry is shown at the entry's first row,** even if it belongs in a later row on another page. The report names only the first page.
