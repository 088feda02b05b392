import ./samples { mistyped }

fn disagreements(slips: [(Str, Str)]) -> Text {
  comparison = Comparison(mistyped(slips).transcription())
  described = comparison.broken_links().map(id => {
    link = comparison.links[id]
    "{link.kind.name} {comparison.spellings[link.first]} {comparison.spellings[link.second]}"
  })

  described.join(", ")
}

test "a faithful transcription has no disagreements" {
  expect disagreements([]) == ""
  expect disagreements([("DIV  COUNT", "DIV  COUNT+COUNT"), ("12* 14", "0012* 14 14")]) == ""
}

test "a reference has to be in both files" {
  expect disagreements([("DIV  COUNT", "DIV  C0UNT")]) == "used C0UNT 0016, listed COUNT 16"
  expect disagreements([("13 15", "13 I5")]) == "used TEMP1 0015, listed TEMP1 I5"
}

test "a word in a comment doesn't bear the index out" {
  expect disagreements([("20* 11", "20* 10 11")]) == "listed COUNT 10"
}

test "lines, symbols and numbers each have an order" {
  expect disagreements([("0010 *", "0070 *")]) == "line_order 0070 0011"
  expect disagreements([("0010 *", "0005 *")]) == "line_order 0005 0011"
  expect disagreements([("0010 *", "0005 *"), ("[page 1]", "[step any]\n[page 1]")]) == ""
  expect disagreements([("[page 5]", "[page 5]\nBEGIN")]) == "symbol_order OUT BEGIN"
  expect disagreements([("13 15", "15 13")]) == "number_order 15 13"
}

test "an index may leave out the definitions" {
  expect disagreements([("[page 1]", "[definitions unlisted]\n[page 1]")]).count("listed") == 7
}

// Rereads the last word that has each spelling.
fn improves(slips: [(Str, Str)], spellings: [(Str, Str)]) -> Bool {
  comparison = Comparison(mistyped(slips).transcription())
  var reading = Reading()
  for (typed, read_as) in spellings {
    word = comparison.spellings.find_last_where(text => text == typed) else panic("no {typed}")
    reading[word] = read_as
  }

  comparison.is_improved_by(reading)
}

test "a reading has to remove a disagreement" {
  expect improves([("DIV  COUNT", "DIV  C0UNT")], [("C0UNT", "COUNT")])
  expect not improves([("DIV  COUNT", "DIV  C0UNT")], [("0016", "16")])
  expect not improves([("DIV  COUNT", "DIV  C0UNT")], [])
}

test "a reading mustn't create one" {
  expect not improves([("DIV  COUNT", "DIV  C0UNT")], [("COUNT", "C0UNT")])
  expect not improves([("DIV  COUNT", "DIV  C0UNT")], [("C0UNT", "CQUNT")])

  // This would bring the two files together, but put the index out of order.
  expect not improves([("0011 START", "0011 5TART")], [("START", "5TART")])
}

test "two mistakes in one entry have to be mended together" {
  slips = [("COUNT  20* 11 16", "C0UNT  20* 11 I6")]
  expect not improves(slips, [("C0UNT", "COUNT")])
  expect improves(slips, [("C0UNT", "COUNT"), ("I6", "16")])
}

test "applying readings is the same as comparing afresh" (steps: List<(u8, u8)>) {
  var typed = mistyped([]).transcription()
  var comparison = Comparison(typed)
  for (target, source) in steps {
    word = Int(target) % typed.words.size
    spelling = typed.words[Int(source) % typed.words.size].text
    comparison.apply(Map.of_pairs([(word, spelling)]))
    typed.words[word].text = spelling
    expect comparison.facts == Comparison(typed).facts
    expect comparison.broken_links() == Comparison(typed).broken_links()
  }
}
