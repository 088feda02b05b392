import ./samples { mistyped }

fn disagreements(slips: [(Str, Str)]) -> Text {
  comparison = Comparison(mistyped(slips).transcription())
  described = comparison.broken_links().map(id => {
    link = comparison.links[id]
    "{link.kind.name} {comparison.spellings[link.first]} {comparison.spellings[link.second]}"
  })

  described.join(", ")
}

test "a faithful transcription has no disagreements" {
  expect disagreements([]) == ""
  expect disagreements([("DIV  COUNT", "DIV  COUNT+COUNT"), ("12* 14", "0012* 14 14")]) == ""
}

test "a reference has to be in both files" {
  expect disagreements([("DIV  COUNT", "DIV  C0UNT")]) == "used C0UNT 0016, listed COUNT 16"
  expect disagreements([("13 15", "13 I5")]) == "used TEMP1 0015, listed TEMP1 I5"
}

test "a word in a comment doesn't bear the index out" {
  expect disagreements([("20* 11", "20* 10 11")]) == "listed COUNT 10"
}

test "lines, symbols and numbers each have an order" {
  expect disagreements([("0010 *", "0070 *")]) == "line_order 0070 0011"
  expect disagreements([("0010 *", "0005 *")]) == "line_order 0005 0011"
  expect disagreements([("0010 *", "0005 *"), ("[page 1]", "[step any]\n[page 1]")]) == ""
  expect disagreements([("[page 5]", "[page 5]\nBEGIN")]) == "symbol_order OUT BEGIN"
  expect disagreements([("13 15", "15 13")]) == "number_order 15 13"
}

test "an index may leave out the definitions" {
  expect disagreements([("[page 1]", "[definitions unlisted]\n[page 1]")]).count("listed") == 7
}
