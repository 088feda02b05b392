import ./samples { findings_in, mistyped }

// Each finding's verdict, its page and line, and its suggestion.
fn found(slips: [(Str, Str)]) -> Text {
  typed = mistyped(slips).transcription()
  described = findings_in(typed).map(finding => {
    verdict = match finding.verdict {
      :one(side) => side.name
      :either => "either"
      :both => "both"
    }

    place = typed.words[finding.words[0]].place
    suggestion = finding.suggestion.map(reading => reading.values().join("+")) else "none"
    "{verdict} {place.page}:{place.position} {suggestion}"
  })

  described.join(", ")
}

test "findings are in the order of the pages" {
  expect found([]) == ""
  expect found([
    ("12* 14", "12* I4"),
    ("DIV  COUNT", "DIV  C0UNT"),
    ("0013        STO  TEMP1\n", ""),
  ]) == "listing 1:4 none, listing 2:2 COUNT, index 4:2 14"
}

test "with nothing to choose between the files, neither is blamed" {
  expect found([("START  11", "STARY  11")]) == "either 1:2 STARY"
}

test "readings that only work together are suggested together" {
  expect found([("COUNT  20* 11 16", "C0UNT  20* 11 I6")]) == "index 4:1 COUNT+16"
  expect found([("COUNT  20*", "C0UNT  20*"), ("DIV  COUNT", "DIV  COUNY")])
    == "both 2:2 COUNT+COUNT"
}

test "readings that don't fit their columns together aren't suggested together" {
  slips = [("0016        DIV  COUNT", "0076        DIV  COUN,TABL"), ("21* 12", "21* 12 16")]
  expect found(slips.list() + [("18-40", "18-28")]) == "listing 2:2 0016+COUNT+TABLE"
  expect not found(slips.list() + [("18-40", "18-27")]).contains("COUNT+TABLE")
}

type UpToTwo = Int where 0 <= it <= 2

test "a suggestion fits a crowded operand, however many of its words were cut short" (
  missing: [UpToTwo; 3],
  spare: UpToTwo,
  is_misnumbered: Bool,
) {
  var words = List<Text>()
  for at, symbol in ["COUNT", "TABLE", "TEMP2"] { words.push(symbol[..5 - missing[at]]) }
  width = words.join(",").size + spare
  typed = mistyped([
    ("18-40", "18-{17 + width}"),
    (
      "0016        DIV  COUNT",
      "{if is_misnumbered { "0076" } else { "0016" }}        DIV  {words.join(",")}",
    ),
    ("21* 12", "21* 12 16"),
    ("23* 17", "23* 16 17"),
  ]).transcription()

  for reading in findings_in(typed).filter_map(finding => finding.suggestion) {
    var operand = List<Text>()
    for id, word in typed.words {
      if word.role is :operand and word.place.row == 10 {
        operand.push(reading.get(id) else word.text)
      }
    }

    expect operand.size == 3 and operand.join(",").size <= width
  }
}

test "a word that's typed out of its columns isn't taken for a misspelling" {
  expect found([("DIV  COUNT", "DIV COUNT")]) == "listing 2:2 none"
  expect found([("0011 START  LXA", "0011   STARTLXA")]) == "listing 1:2 none"
  expect found([("0016 ", " 0016 ")]) == "listing 2:2 none"
}

test "a mistyped entry next to a lost page of the index isn't blamed on the listing" {
  lost = ("LOOP   12* 14", "[lost 4 COUNT-OUT]")
  expect found([lost, ("COUNT  20*", "C0UNT  20*")]) == "index 4:1 none"

  // On just one line, either spelling could be the slip.
  expect found([("OUT    19* 18", "[lost 4 LOOP-START]"), ("START  11", "STARY  11")])
    == "either 5:1 none"

  // Here the entry's first part has the line too, so its use isn't set aside.
  expect found([("OUT    19* 18", "OUT    19* 18\n[lost 4 OUT-OUT]\nOUU    19")])
    == "either 4:4 none"

  // An entry that's further off can't be meant for a symbol in the lost range.
  expect found([lost, ("0011 START", "0011 MTART")]) == "listing 1:2 none"
}

test "readings that work alone are suggested alone" {
  expect found([("COUNT  20*", "C0UNT  20*"), ("LOOP   12*", "L0OP   12*")])
    == "index 4:1 COUNT, index 4:2 LOOP"
}

test "a reference into a lost page isn't blamed when the search renumbers a line that has it" {
  lost = ("0016        DIV  COUNT", "[lost 2 16-16]")
  expect found([lost, ("0013", "0016"), ("13 15", "16 15")]) == "listing 1:4 none, listing 1:4 none"
}

test "a reading that would leave a new disagreement is withheld, but its place is still given" {
  expect found([("COUNT  20* 11 16", "C0UNT  20* 11 16 99")]) == "index 4:1 none, index 4:1 none"
}
