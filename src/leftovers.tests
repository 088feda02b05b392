import ./samples { Typed, mistyped }

// Each leftover's cause, the word to look at, and how many disagreements it covers.
fn causes(typed: Typed) -> Text {
  transcription = typed.transcription()
  as_typed = Comparison(transcription)
  gather(transcription, as_typed, Places(transcription, as_typed))
    .map(
      each => "{each.suspect.cause.name} {transcription.words[each.suspect.word].text} {each.links.size}"
    )
    .join(", ")
}

test "a break in the numbering takes the references that fall into it" {
  expect causes(mistyped([("0016        DIV  COUNT\n", "")])) == "numbering 0017 2"
  expect causes(Typed {}.without_page(2, "")) == "numbering 0019 5"
  expect causes(mistyped([("0016", "X   ")])) == "numbering X 4"
  expect causes(Typed {}.without_page(2, "[lost 2 16-18]")) == "numbering 0014 2"
}

test "a line that's both typed and declared lost isn't the index's fault" {
  expect causes(Typed {}.without_page(2, "[lost 2 15-19]")) == "numbering 0019 2"
}

test "with any step, lines that are only in the index were probably skipped in the listing" {
  any_step = ("[page 1]", "[step any]\n[page 1]")
  expect causes(mistyped([any_step, ("0016        DIV  COUNT\n", "")])) == "dropped_line 0017 1"
  expect causes(mistyped([any_step]).without_page(2, "")) == "dropped_line 0019 4"
  expect causes(mistyped([any_step, ("0023", "0029")]))
    == "no_such_line 23 1, dropped_number TEMP2 1"
}

test "several references past an end of the listing mean that it's incomplete" {
  expect causes(Typed {}.without_page(3, "")) == "ends_early 0018 5"
  expect causes(Typed {}.without_page(1, "")) == "starts_late 0015 6"
  expect causes(mistyped([("12* 14", "12* 14 99")])) == "no_such_line 99 1"
}

test "something that's in just one file was probably left out of the other" {
  expect causes(mistyped([("DIV  COUNT", "DIV   COUNT")])) == "dropped_use 0016 1"
  expect causes(mistyped([("11 16", "11")])) == "dropped_number COUNT 1"
  expect causes(mistyped([("LOOP   12* 14\n", "")])) == "dropped_entry COUNT 2"
}

test "a word that's nowhere else is probably a slip" {
  expect causes(mistyped([("DEC  10", "DEC  TEN")])) == "stray_word TEN 1"
}

test "the index's order is the index's fault" {
  expect causes(mistyped([("[page 5]", "[page 5]\nBEGIN")])) == "entry_order BEGIN 1"
  expect causes(mistyped([("13 15", "13 17 15")])) == "number_order 17 2"
}

test "a misaligned number isn't the index's fault, even if it's in order" {
  slips = [("[page 1]", "[step any]\n[page 1]"), ("0010 * ADD UP A TABLE, AND KEEP A COUNT\n", "")]
  expect causes(mistyped(slips.list() + [("0011 START  LXA", " 0011 START LXA")]))
    == "misaligned 001 4"
}

test "disagreements that move to one place are gathered there" {
  dropped = mistyped([("LOOP   12* 14\n", "")])
  expect causes(dropped.with_marks(["11 16"])) == "moved_to_line 0012 1, moved_to_line 0014 1"
  expect causes(dropped.with_marks(["11 16", "TOTAL YET", "LOOP,1,10"])) == "moved_to_entry OUT 2"

  // The numbering breaks at both ends of this [lost] line.
  narrow = mistyped([("20* 11 16", "20* 11"), ("19* 18", "19*"), ("13 15", "13")])
    .without_page(2, "[lost 2 16-17]")
  expect causes(narrow.with_marks(["LOOP,1,10", "OUT    HLT"])) == "moved_to_line 16 2"
}

test "a disagreement doesn't join one that was at its new place anyway" {
  typed = mistyped([("11 16", "11"), ("21* 12", "21* 12 16")])
  expect causes(typed.with_marks(["20* 11"])) == "dropped_use 0016 1, moved_to_line 0016 1"
}

test "a checked line isn't blamed for being misaligned" {
  typed = mistyped([("DIV  COUNT", "DIV COUNT")])
  expect causes(typed) == "misaligned 0016 2"

  // What's read is OUNT, which would be between LOOP and OUT.
  expect causes(typed.with_marks(["DIV COUNT"])) == "moved_to_entry COUNT 1, moved_to_entry LOOP 1"
}
