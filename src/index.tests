// Writes each entry back, with a star after each definition.
fn summary(text: Str, layout: Layout = Layout {}) -> Text {
  entries = parse(text, Listing { layout }).entries.map(entry => {
    numbers = entry.numbers.map(n => if n.is_definition { "{n.text}*" } else { "{n.text}" })
    "{entry.symbol}={numbers.join(" ")}"
  })

  entries.join("; ")
}

test "an entry goes on in indented rows, even on the next page" {
  text = "[page 8]\nA  1, 2\n   3\n[page 9]\n\t4\nB\nC #9 5 7*"
  expect summary(text) == "A=1 2 3 4; B=; C=9* 5 7*"
  expect parse(text, Listing {}).entries[0].numbers[3].place
    == Place { side: :index, page: "9", position: 1, row: 5 }
}

test "a definition's mark may stand apart from its number" {
  expect summary("[page 8]\nA 9 * 2\nB # 9 2\nC 2\n * * 1 3\nD *") == "A=9* 2; B=9* 2; C=2 1* 3; D="
}

test "a no-break space separates and indents as a blank does" {
  expect summary("[page 8]\nA\u{a0} 9*\u{a0}2\n\u{a0}\u{a0}3") == "A=9* 2 3"
}

test "the layout says what stands between the symbol and its uses" {
  layout = Layout { definitions: :first, skipped_index_words: 1 }
  expect summary("[page 8]\nA 00777 9 2\n 3\nB", layout) == "A=9* 2 3; B="
}

test "an index that can't be checked is refused, with the row at fault" {
  expect summary("[page 8]\n 1 2") fails Unusable { row: some(2), .. }
  expect summary("[page 8]\n,") fails Unusable { row: some(2), .. }
  expect summary("[page 8]") fails Unusable { row: none, .. }
  expect summary("[step 2]") fails Unusable { row: some(1), .. }
}

test "a mark below any row of an entry covers it all, and the entry may go on" {
  var rows: List<Text> = ["[page 8]", "A 1", "B 2", "  3", "[page 9]", "  4", "C 5"]
  rows.insert(each(3, 4, 6), each("[checked]", "  [checked JM 9 Jan]"))
  text = rows.join("\n")
  expect summary(text) == "A=1; B=2 3 4; C=5"
  expect parse(text, Listing {}).entries.map(entry => entry.is_checked) == [false, true, false]
}

test "a mark that isn't below a row of an entry is refused by its own row" {
  expect summary("[checked]\n[page 8]\nA 1") fails Unusable { row: some(1), .. }
  expect summary("[page 8]\nA 1\n[page 9]\n[checked]\n 2") fails Unusable { row: some(4), .. }
  expect summary("[page 8]\nA 1\n[lost 9 A-]\n\n[checked]") fails Unusable { row: some(5), .. }
}
