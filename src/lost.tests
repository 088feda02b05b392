import ./comparison { Comparison }
import ./paper { Unusable }
import ./samples { Typed, mistyped, set_aside_in }

// The number of disagreements, and then what's set aside.
fn compared(typed: Typed) -> Text {
  transcription = typed.transcription()
  disagreements = Comparison(transcription).broken_links().size
  (["{disagreements}"] + set_aside_in(transcription)).join(" ")
}

test "references into a lost page of the listing are set aside" {
  expect compared(Typed {}.without_page(2, "[lost 2 15-18]"))
    == "0 COUNT@16/2 OUT@18/2 TEMP1@15/2 TEMP2@17/2"
  expect compared(Typed {}.without_page(1, "[lost 1 10-14]")).starts_with("0 COUNT@11/1 LOOP@12/1")
  expect compared(Typed {}.without_page(3, "[lost 3 19-]"))
    == "0 COUNT@20/3 OUT@19/3 TABLE@21/3 TEMP1@22/3 TEMP2@23/3"
}

test "a page that's missing but not declared lost excuses nothing" {
  expect compared(Typed {}.without_page(2, "")) == "5"
}

test "a reference into a lost page isn't blamed for being out of order" {
  expect compared(mistyped([("13 15", "15 13")]).without_page(2, "[lost 2 15-18]"))
    .starts_with("0 ")
}

test "a reference into a lost page isn't blamed for a digit that can't be made out" {
  expect compared(mistyped([("13 15", "13 1?")]).without_page(2, "[lost 2 15-18]"))
    == "0 COUNT@16/2 OUT@18/2 TEMP1@1?/2 TEMP2@17/2"
  expect compared(mistyped([("13 15", "13 2?")]).without_page(2, "[lost 2 15-18]"))
    == "1 COUNT@16/2 OUT@18/2 TEMP2@17/2"
}

test "a number with a ? is lost just if some digit would put it on the page" (first: u8, more: u8) {
  page = parse_lines(["2", "{first}-{Int(first) + more}"], 1, 0) else panic("the range is in order")
  number = each("?", "1?", "?7", "?0?", "2?5", "0??", "???")
  expect page.has(number) == (any line in Int(first)..=Int(first) + more {
    digits = line.zero_pad(number.size)
    digits.size == number.size and every at, c in number.bytes { c == '?' or c == digits[at] }
  })

  expect not page.has("I?") and not page.has("?".repeat(100))
}

test "the numbering has to meet both ends of a lost page" {
  expect compared(Typed {}.without_page(2, "[lost 2 16-17]")) == "4 COUNT@16/2 TEMP2@17/2"
}

test "a part of a page may be lost" {
  expect compared(mistyped([("0016        DIV  COUNT", "[lost 2 16-16]")])) == "0 COUNT@16/2"
}

test "uses of the symbols on a lost page of the index are set aside" {
  expect compared(Typed {}.without_page(4, "[lost 4 -START]"))
    == "0 COUNT@0011/4 LOOP@0012/4 LOOP@0014/4 COUNT@0016/4 OUT@0018/4 OUT@0019/4 COUNT@0020/4"
  expect compared(mistyped([(" 15\nTEMP2  23* 17", "\n[lost 6 TEMP1-]")]))
    == "0 TEMP1@0015/6 TEMP2@0017/6 TEMP2@0023/6"
}

test "a use is set aside if its entry may be lost, and its own reference is" {
  typed = mistyped([("0019 OUT", "0018 OUT"), ("[page 5]", "[lost 6 OUT-START]\n[page 5]")])
  aside = typed.without_page(2, "[lost 2 15-18]").transcription().set_aside
  expect aside
      .filter(each => each.symbol == "OUT")
      .map(each => "{each.number}/{each.page}")
      .join(" ")
    == "0018/6 18/2"
}

test "a range isn't split at a hyphen inside one of its symbols" {
  typed = mistyped([("[page 1]", "[alphabet -A-Z0-9]\n[page 1]")])
  expect compared(typed.without_page(4, "[lost 4 ADD-UP-START]")) fails Unusable { .. }
  expect compared(typed.without_page(4, "[lost 4 ADD-UP - START]")).starts_with("0 COUNT@0011/4")
}

type Part = add | end | job

test "a range is read with the ends that were typed, or else refused" (
  first_parts: List<Part>,
  last_parts: List<Part>,
  is_spaced: Bool,
) {
  [first, last] = [first_parts, last_parts].map(parts => parts.map(part => part.name).join("-"))[..]
    else panic("there are two ends")
  range = if is_spaced { "{first} - {last}" } else { "{first}-{last}" }
  if parse_symbols("9 {range}".words().list(), 1, 0, Layout {}) is some(lost) {
    expect (lost.first, lost.last else "") == (first, last)
  } else {
    is_backward = not last.is_empty() and not Layout {}.is_alphabetical(first, last)
    expect is_backward or (not is_spaced and range.count("-") > 1)
  }
}

test "a declaration that makes no sense is refused" {
  (page, declaration) = each(
    (2, "[lost]"),
    (2, "[lost 2]"),
    (2, "[lost 2 15]"),
    (2, "[lost 2 18-15]"),
    (2, "[lost 2 15-1B]"),
    (2, "[lost 2 15-17]\n0018        TRA  OUT"),
    (5, "[lost 5 OUT]"),
    (5, "[lost 5 Z-A]"),
    (5, "[lost 5 OUT-]\n[page 6]\n  17"),
  )

  expect compared(Typed {}.without_page(page, declaration)) fails Unusable { .. }
}

// Why the files are refused, or "" if they aren't.
fn refusal(typed: Typed) -> Text {
  _ = typed.transcription() catch Unusable(problem) {
    return "{problem.side.name}:{problem.row else 0}: {problem.message}"
  }

  ""
}

test "a refusal names the typing that contradicts the range, and says what to correct" {
  expect refusal(Typed {}.without_page(2, "[lost 2 15-]"))
    == "listing:8: this range runs to the end, but line 0019 comes after it, in row 10. "
      + "Give the lost page's last line, or move this to where the page would be"
  expect refusal(Typed {}.without_page(2, "[lost 2 15-180]"))
    == "listing:8: this range takes in the typed lines 0019, 0020, 0021. "
      + "Give just the lost page's first and last line"
  expect refusal(Typed {}.without_page(5, "[lost 5 -OUT]"))
    == "index:5: this range is left open, but the entry OUT comes before it, in row 4. "
      + "Give the entry just before the lost page, or move this to where the page would be"
  expect refusal(Typed {}.without_page(4, "[lost 4 A-]"))
    == "index:1: this range is left open, but the entry START comes after it, in row 3. "
      + "Give the entry just after the lost page, or move this to where the page would be"
  expect refusal(Typed {}.without_page(4, "[lost 4 -Z]"))
    == "index:1: this range takes in the typed entries START, TABLE, TEMP1. "
      + "Give the entries just before and after the lost page"
}

test "a line is only inside a range if its number is all digits" {
  expect refusal(mistyped([("0020", "002?")]).without_page(2, "[lost 2 15-180]")) == ""

  rows = "{"9".repeat(20)}\n".repeat(3)
  start = "[columns number 1-20 label 22-25 operation 27-29 operand 31-40]\n[page 1]\n{rows}"
  expect refusal(Typed { listing: "{start}[lost 2 7-]" }).starts_with("listing:6: ")
  expect refusal(Typed { listing: "{start}[lost 2 7-9]" }) == ""
}

test "an entry at an end of a range isn't inside it, whatever its case" {
  expect refusal(Typed {}.without_page(4, "[lost 4 -temp1]")) == ""
  expect refusal(Typed {}.without_page(4, "[lost 4 -temp2]")).starts_with("index:1: ")
  expect refusal(Typed {}.without_page(5, "[lost 5 count-]")) == ""
  expect refusal(Typed {}.without_page(5, "[lost 5 coun-]")).starts_with("index:5: ")
}
