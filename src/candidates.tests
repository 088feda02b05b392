import ./samples { Typed, mistyped }

fn proposals(typed: Typed) -> List<Text> {
  transcription = typed.transcription()
  comparison = Comparison(transcription)
  survey = Survey(comparison, transcription.unlisted_labels)
  propose(transcription, comparison, survey).map(reading => {
    reading.map((word, spelling) => "{comparison.spellings[word]}>{spelling}").join(" ")
  })
}

test "a faithful transcription gets no proposals" { expect proposals(Typed {}).is_empty() }

test "a symbol is proposed for whichever file could have it wrong" {
  expect proposals(mistyped([("DIV  COUNT", "DIV  C0UNT")])) == ["C0UNT>COUNT"]
  expect proposals(mistyped([("0011 START", "0011 STARY")])) == ["STARY>START", "START>STARY"]
  expect proposals(mistyped([("LOOP,1,10", "LOOP,1,I0")])) == ["I0>10"]
}

test "nothing is proposed that couldn't have been printed" {
  expect proposals(mistyped([("0011 START", "0011 ST?RT")])) == ["ST?RT>START"]
  expect proposals(mistyped([("START  11", "STARTER 11")])) == ["STARTER>START"]
  expect proposals(mistyped([("13 15", "13 75")]).without_page(2, "[lost 2 15-18]")).is_empty()
}

test "a line number isn't made too long for its columns" {
  slips = [("[page 1]", "[step any]\n[page 1]"), ("0023", "9884"), ("23*", "98844*")]
  expect proposals(mistyped(slips)) == ["98844>9884"]
}

test "a number is proposed in the style of its file" {
  expect proposals(mistyped([("13 15", "18 15")])) == ["18>13", "0013>0018"]
}

test "lines are renumbered from their neighbors" {
  expect proposals(mistyped([("0010 *", "0940 *")])).has("0940>0010")
  expect proposals(mistyped([("0023 TEMP2", "9999 TEMP2")])).has("9999>0023")
  expect proposals(mistyped([("0015", "0045"), ("0016", "0046")])).has("0045>0015 0046>0016")
}

test "each of a symbol's many mistyped numbers is still tried with its own line" {
  var typed = Typed {
    listing: "[columns number 1-4 label 6-11 operation 13-16 operand 18-40]\n[page 1]",
    index: "[page 2]\nA",
  }

  for line in 1000..1500 {
    typed.listing.add("\n{line}        ADD  A")
    typed.index.add(" I{"{line}"[1..]}")
  }

  proposed = Set.of(proposals(typed))
  expect every line in 1000..1500 { proposed.has("I{"{line}"[1..]}>{line}") }
}
