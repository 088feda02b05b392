test "each kind of slip is recognized" {
  expect between("C0UNT", "COUNT") == :lookalikes([('0', 'O')])
  expect between("l0", "1O") == :lookalikes([('l', '1'), ('0', 'O')])
  expect between("OOOO7", "00007") == :lookalikes([('O', '0')])
  expect between("COUNt", "COUNT") == :lookalikes([('t', 'T')])
  expect between("C??NT", "COUNT") == :unread
  expect between("CUONT", "COUNT") == :swapped
  expect between("COUNY", "COUNT") == :wrong_char
  expect between("COUNTT", "COUNT") == :extra_char
  expect between("OUNT", "COUNT") == :missing_char
  expect between("TOTAL", "COUNT") == :unlike
  expect between("TOUNC", "COUNT") == :unlike
  expect between("C", "COUNT") == :unlike
}

test "a lookalike is likelier than any other wrong character" {
  expect between("13", "18").cost() < between("13", "19").cost() < between("13", "29").cost()
}

test "letters are read as the digits that they look like" {
  expect as_digits("IO5S") == "1055" and as_digits("12") == "12"
  expect as_digits("1X") is none and as_digits("1?") is none
}

test "a digit inside a symbol is odd, and one at its end isn't" {
  expect looks_odd("L0OP") and looks_odd("lOOP")
  expect not looks_odd("LOOP10") and not looks_odd("loop")
}
