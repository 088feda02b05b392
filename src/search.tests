import ./samples { mistyped }

fn chosen(slips: [(Str, Str)], checked: [Str] = []) -> Text {
  typed = mistyped(slips).with_marks(checked).transcription()
  as_typed = Comparison(typed)
  readings = run(typed, as_typed, Places(typed, as_typed)).explanations.map(each => {
    words = each.best.reading.map((word, spelling) => "{typed.words[word].text}>{spelling}")
    "{each.best.side.name} {words.join(" ")}"
  })

  readings.join(", ")
}

test "one slip is likelier than the same slip many times" {
  expect chosen([("DIV  COUNT", "DIV  C0UNT")]) == "listing C0UNT>COUNT"
  expect chosen([("COUNT  20*", "COUNY  20*")]) == "index COUNY>COUNT"
}

test "alphabetical order decides between the files" {
  expect chosen([("START  11", "XTART  11")]) == "index XTART>START"
  expect chosen([("0011 START", "0011 XTART")]) == "listing XTART>START"

  // Here it even outweighs the same slip made twice.
  expect chosen([("0019 OUT", "0019 DUT"), ("TRA  OUT", "TRA  DUT")])
    == "listing DUT>OUT, listing DUT>OUT"
}

test "line numbering decides between the files" {
  expect chosen([("13 15", "18 15")]) == "index 18>13"
  expect chosen([("0013", "0018")]) == "listing 0018>0013"
  expect chosen([("0013", "OO13")]) == "listing OO13>0013"
  expect chosen([("0015", "0045"), ("0016", "0046")]) == "listing 0045>0015 0046>0016"
}

test "a digit inside a symbol decides between the files" {
  expect chosen([("START  11", "ST4RT  11")]) == "index ST4RT>START"
  expect chosen([("0011 START", "0011 ST4RT")]) == "listing ST4RT>START"
}

test "a symbol may be mistyped as another symbol, or as a constant" {
  expect chosen([("CLA  TEMP1", "CLA  TEMP2")]) == "listing TEMP2>TEMP1"
  expect chosen([("CLA  TEMP1", "CLA  TABLE")]) == "listing TABLE>TEMP1"
  expect chosen([("TRA  OUT", "TRA  0UT")]) == "listing 0UT>OUT"
}

test "operands that were typed on each other's lines are the listing's fault" {
  expect chosen([("CLA  TEMP1", "CLA  COUNT"), ("DIV  COUNT", "DIV  TEMP1")])
    == "listing COUNT>TEMP1, listing TEMP1>COUNT"
}

test "one reading uncovers another" {
  expect chosen([("0016        DIV  COUNT", "0076        DIV  C0UNT")])
    == "listing 0076>0016, listing C0UNT>COUNT"
}

test "a number isn't read as a repeat of its neighbor" {
  expect chosen([("12* 14", "12* 14 19")]) == ""
  expect chosen([("13 15", "13 16 15")]) == ""
}

test "a habit of typing O for 0 is mended even where no symbol is used" {
  rows = "\n0024\n0025\n0026\n0027\n0028".replace("0", "O")
  expect chosen([("TEMP2  BSS  1", "TEMP2  BSS  1{rows}")]).count("listing OO") == 5
}

test "a number that's beyond recognition is read as the one use that's unlisted" {
  expect chosen([("13 15", "13 ?")]) == "index ?>15"
  expect chosen([("13 15", "13 970")]) == "index 970>15"
}

test "a checked line or entry isn't reread, and the best of the other readings is taken" {
  slip = ("0011 START", "0011 ST4RT")
  line = ("COUNT,1", "COUNT,1\n[checked]")
  entry = ("START  11*", "START  11*\n[checked]")
  expect chosen([slip, entry]) == "listing ST4RT>START"
  expect chosen([slip, line]) == "index START>ST4RT"
  expect chosen([slip, line, entry]) == ""
}

test "a run of lines isn't renumbered if one of them is checked" {
  expect chosen([("0010 *", "0010 *\n0041\n0042\n0013 *")]).contains("0041>0011 0042>0012")
  expect not chosen([("0010 *", "0010 *\n0041\n0042\n[checked]\n0013 *")]).contains("0042>")
}

test "a reading that would mend only a settled disagreement isn't taken" {
  slips = [("0018        TRA  OUT", "0078        TRA  0UT")]
  expect chosen(slips) == "listing 0078>0018, listing 0UT>OUT"

  // No line is typed as 18, so the places of the reference to it are the lines on either side.
  expect chosen(slips, checked: ["STO  TEMP2", "OUT    HLT", "19* 18"]) == "listing 0078>0018"
}
