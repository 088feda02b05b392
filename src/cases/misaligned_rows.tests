// Rows whose number or words run outside their columns.
import ../samples { Typed }
import ../tool { report_on }
import ./continued_lines { rows_shown, three_rows, with_call }

test "a word that runs outside its columns is shown in its own row" {
  typed = with_call(three_rows.replace(" BETA", "BETA"))
  expect rows_shown(typed) == "5" and report_on(typed).contains("runs outside its columns")
  expect rows_shown(with_call(three_rows.replace(" BETA", "BETA").replace(" COUNT", "COUNT")))
    == "5 6"

  // Here what's read of it is set aside.
  lost = Typed { ..typed, index: typed.index.replace("START", "[lost 3 COUNT-START]\nSTART") }
  expect report_on(lost).contains("   ETA: 0001\n") and rows_shown(lost) == "5"
}

test "a row that strays from its columns doesn't hide a slip in another row of its line" {
  rows = three_rows.replace(" BETA", "BETA")
  expect rows_shown(with_call(rows.replace("COUNT", "C0UNT"))) == "5 6"
  expect rows_shown(with_call(rows.replace("0001", "0007"))).starts_with("4 5")
}
