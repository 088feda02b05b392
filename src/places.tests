import ./samples

const columns = "[columns number 1-24 label 26-31 operation 33-36 operand 38-60]\n[step any]\n"

// `lines` are numbers and labels, and `entries` are rows. Each has a | after it but the last.
// Returns the rows of each disagreement's unchecked places, or "settled".
fn unchecked_rows(lines: Str, entries: Str) -> Text {
  rows = lines.split('|').map(line => match line.cut(' ') {
    (number, some(label)) if not line.starts_with("[") => "{number.pad_end(25)}{label}"
    else => "{line}"
  })

  // Places are only worked out if there's a mark, so the listing starts with a checked line 0.
  typed = samples.Typed {
    listing: "{columns}[page 1]\n0\n[checked]\n{rows.join("\n")}",
    index: "[page 9]\n{entries.replace("|", "\n")}",
  }.transcription()

  as_typed = Comparison(typed)
  places = Places(typed, as_typed)
  as_typed.broken_links()
    .map(link => {
      heads = places.unchecked_of([link])
      expect places.first_unchecked(link) == heads.first()
      expect places.settled.has(link) == heads.is_empty()
      if heads.is_empty() { "settled" } else { heads.map(id => typed.words[id].text).join(" ") }
    })
    .join(", ")
}

test "a use that the index lacks has its line and its entry" {
  expect unchecked_rows("1 B|2", "A|B|C") == "1 B"
  expect unchecked_rows("1 B|[checked]|2", "A|B|C") == "B"
  expect unchecked_rows("1 B|[checked]|2", "A|B|[checked]|C") == "settled"
}

test "a symbol with no entry has those that sort nearest, wherever they're typed" {
  expect unchecked_rows("1 C", "A|B|D|E") == "1 B D"
  expect unchecked_rows("1 A", "B|C") == "1 B"
  expect unchecked_rows("1 D", "B|C") == "1 C"
  expect unchecked_rows("1 C", "D|A|E|B") == "1 D B, D A, E B"
}

test "an entry that differs only in case is the nearest on both sides" {
  expect unchecked_rows("1 Bb", "A|BB|bb|C") == "1 BB bb"
  expect unchecked_rows("1 BB", "A|BB|bb|C") == "1 BB"
}

test "a reference that the listing lacks has its entry, and its line or the nearest" {
  expect unchecked_rows("1|02|3", "A 002") == "02 A"
  expect unchecked_rows("1|9|11|100", "A 10") == "9 11 A"
  expect unchecked_rows("1|2|[lost 1 5-6]|9", "A 3") == "2 9 A"
  expect unchecked_rows("1|2", "A {"9".repeat(22)}") == "2 A"
  expect unchecked_rows("1|I", "A I") == "1 I, A"
}

test "a break has its two lines or entries, or its one entry" {
  expect unchecked_rows("2|1|3", "A") == "2 1"
  expect unchecked_rows("1", "B|A|C") == "B A"
  expect unchecked_rows("1 A|2 A", "A 2| 1|B") == "A"
}

test "a [lost] line at a break is one place, which is never checked" {
  expect unchecked_rows("7|[checked]|[lost 1 5-6]|4|[checked]", "A") == "5, 5"
}

test "lines that share a number all count, and so do entries that share a symbol" {
  expect unchecked_rows("1 A|[checked]|2|[checked]|01", "A|[checked]|A") == "01 A, 01"
  expect unchecked_rows("1|2|1|[checked]", "A|A 1|[checked]") == "1 2, 1 A"
  expect unchecked_rows("1 B", "A|A|C|[checked]|C") == "1 A A C"
}
