# Notes

## Open questions
SPEC.md is a short brief, so these were decided without the owner.

- **Which printout?** None is named. The checker assumes an assembler listing in fixed columns, whose line numbers run on from page to page. A few settings describe the dialect. Numbers that start again on each page aren't supported.
- **What is a disagreement?** A use that the index lacks, a reference that the listing lacks, and also a break in the line numbering, in the index's alphabetical order or in the order of an entry's numbers.
- **Is a disagreement that changes its wording a new one?** Yes, which is the stricter choice. If reading the entry `C0UNT` as `COUNT` leaves its `77` unmatched, that reading isn't suggested unless the `77` can be mended along with it. The place is still reported.
- **How is a lost page declared?** With the lines that it held. Inferring them from the neighboring pages would let one mistyped number turn lost references into blame.

## Rules that must always hold
1. A suggested reading removes at least one disagreement, and creates no other.
2. Words in comments never count as symbol uses.
3. References into a page declared lost are listed separately, and never blamed on a typist.
4. No disagreement goes unreported, and a faithful transcription gets no complaint.
5. Every finding names a page and a line to inspect.
6. The volunteers' files are never changed.
