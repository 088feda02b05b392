test "a tab goes on to the next multiple of 8 columns" (size: u8) {
  before = "Ø".repeat(size)
  expect Text.from_chars(expand_tabs("{before}\tA")) == before + " ".repeat(8 - size % 8) + "A"
}

test "no-break spaces at the end of a row are only trimmed under [lines continued]" {
  row = "A\u{a0}B\u{a0} \t"
  expect Text.from_chars(as_quoted(row, Layout { has_continued_lines: true })) == "A B"
  expect Text.from_chars(as_quoted(row, Layout {})) == "A B "
}
