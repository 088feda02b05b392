fn layout_with(setting: Str) -> Layout {
  var layout = Layout {}
  layout.set(setting.words().list())
  layout
}

test "columns count from 1, and the number may be on either side" {
  left = layout_with("columns number 1-4 label 7-12 operation 14-18 operand 20-40")
  expect left.fields?.label == Columns { start: 6, end: 12 }
  right = layout_with("columns number 73-80 label 1-6 operation 8-14 operand 16-72")
  expect right.fields?.number == Columns { start: 72, end: 80 }
}

test "a setting that makes no sense is refused" {
  setting = each(
    "columns number 1-8 label 7-12 operation 14-18 operand 20-40",
    "columns number 1-4 label 7-14 operation 14-18 operand 20-40",
    "columns number 0-4 label 7-12 operation 14-18 operand 20-40",
    "columns number 1-4 label 7-12 operation 14-18 operand 40-20",
    "columns number 1-4 label 7-12",
    "step 0",
    "step 99999999999999999999",
    "comment",
    "comment //",
    "alphabet $",
    "definitions last",
    "skip -1",
    "lines",
    "lines continued 72",
    "colour red",
    "",
  )

  expect layout_with(setting) fails BadSetting { .. }
}

test "the alphabet sets the order of the index" {
  expect Layout {}.is_alphabetical("A1", "AB") and not Layout {}.is_alphabetical("AB", "A1")
  expect Layout {}.is_alphabetical("A", "A1") and Layout {}.is_alphabetical("a", "B")
  ebcdic = layout_with("alphabet $A-Z0-9")
  expect ebcdic.is_alphabetical("AB", "A1") and ebcdic.is_alphabetical("$Z", "A")
  expect ebcdic.is_word_char('$') and not Layout {}.is_word_char('$')
}

test "constants and ignored names aren't symbols" {
  expect Layout {}.is_symbol("A1") and not Layout {}.is_symbol("0FFH")
  expect layout_with("constants digits-only").is_symbol("1ST")
  expect not layout_with("constants digits-only").is_symbol("15")
  expect not layout_with("ignore AC MQ").is_symbol("MQ")
}
