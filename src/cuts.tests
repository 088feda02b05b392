import ./samples { Typed, findings_in, set_aside_in }

const top = """
  [columns number 1-4 label 7-12 operation 14-18 operand 20-50]
  [lines continued]
  [page 1]
  0017  ONE    ADD   TOTAL
  0018         ADD   TOTAL

  """

// `rows` follow line 18, and lines 20 to 25 are lost.
fn files(rows: Str, entries: Str) -> Typed {
  Typed {
    listing: "{top}{rows}\n[lost 3 20-25]\n[page 4]\n0026  TOTAL  BSS   1",
    index: "[page 5]\n{entries}",
  }
}

// Each finding's suggestion or cause, and then what's set aside.
fn found(files: Typed) -> Text {
  typed = files.transcription()
  described = findings_in(typed).map(finding => match finding.basis {
    :explained(_) => finding.suggestion.map(reading => reading.values().join("+")) else "withheld"
    :unexplained(cause) => "{cause.name}"
  })

  (described + set_aside_in(typed)).join(" ")
}

const cut = "0019         ADD   ONE,"
const faithful = "ONE 17* 19\nTOTAL 26* 17 18 19"

test "a line may have gone on past blank rows, notes, marks and page breaks" {
  between = each("", "[note torn]", "[checked]", "[page 2]", "{" ".repeat(19)}ONE,")
  expect found(files("{cut}\n{between}", faithful)) == "TOTAL@19/3"
}

test "it can't have past a heading, or without the setting" {
  expect found(files("{cut}\n      HEADING", faithful)) == "dropped_use"

  var typed = files(cut, faithful)
  typed.listing = typed.listing.replace("[lines continued]\n", "")
  expect found(typed) == "dropped_use"
}

test "a comment line may have gone on too" {
  expect found(files("0019  * SEE TOTAL", "ONE 17*\nTOTAL 26* 17 18 19")) == "TOTAL@19/3"
}

test "of two lost pages in a row, the first has the rest of the line" {
  var typed = files("{cut}\n[lost 2 20-21]", faithful)
  typed.listing = typed.listing.replace("20-25", "22-25")
  expect found(typed) == "TOTAL@19/2"
}

test "a faded number is set aside just if it could be for a symbol that the line lacks" {
  expect found(files(cut, "ONE 17* 19\nTOTAL 26* 17 18 1?")) == "TOTAL@1?/3"
  expect found(files(cut, "ONE 17* 1?\nTOTAL 26* 17 18")) == "19"
}

test "a reference isn't set aside if another line with that number bears it out" {
  expect found(files("0019         ADD   TOTAL\n{cut}", faithful)) == "numbering"
}

test "a misnumbered line isn't also blamed for the symbols of its lost rows" {
  expect found(files("0079         ADD   ONE,", faithful)) == "0019 numbering"
}

test "an entry is still reread if it has a reference that's set aside" {
  expect found(files(cut, faithful.replace("TOTAL", "T0TAL"))) == "TOTAL T0TAL@19/3"
}

test "a reading is withheld if it would bring back a reference that then disagrees" {
  expect found(files("0079         ADD   ONE,", "ONE 17* 19\nTOTAL 26* 17 18 79"))
    == "withheld TOTAL@79/3"
  expect found(files("0019         ADD   TOTAL,", "ONE 17*\nT0TAL 26* 17 19 18"))
    == "withheld dropped_number T0TAL@19/3"
}

test "a reading is withheld if it would set aside a reference between two that are out of order" {
  expect found(files("0079         ADD   ONE,", "ONE 17* 19\nTOTAL 26* 18 19 17"))
    .starts_with("withheld ")
}
