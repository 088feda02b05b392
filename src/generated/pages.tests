// Divides a faithful printout into pages, and loses some of them.
import random { Rng }
import ./model { Kind, Printout, Row, Spot, plain }

pub fn page(name: Str) -> Row { Row { kind: :page, words: [name] } }

fn is_typed(row: Row) -> Bool { row.kind is :line | :entry | :continued }

// Both files number their pages from 1, so that a page's name doesn't tell which file it's in.
pub fn divide(edit printout: Printout, edit rng: Rng) {
  for is_index in [false, true] {
    var rows = List<Row>(), pages = 1
    for row in printout.rows(is_index) {
      if is_typed(row) and is_typed(rows[rows.size - 1]) and rng.below(4) == 0 {
        pages += 1
        rows.push(page("{pages}"))
      }

      rows.push(row)
    }

    printout.rows(is_index) = rows
  }
}

// Loses a page or a part of one, unless nothing would be left of the file. It may begin in the
// middle of a line, but has to hold the start of one, so that it has a range.
pub fn lose(edit printout: Printout, is_index: Bool, edit rng: Rng) {
  rows = printout.rows(is_index)
  kinds: List<Kind> = if is_index { [:entry, :continued] } else { [:line] }
  typed = printout.spots(is_index, kinds)
  is_whole = rng.below(3) > 0
  var start = typed[rng.below(typed.size)].row, end = start + 1
  while is_whole and is_typed(rows[start - 1]) { start -= 1 }
  while not is_index and rows[start - 1].kind is :continued and rng.below(2) == 0 { start -= 1 }
  while end < rows.size and is_typed(rows[end]) and (is_whole or rng.below(2) == 0) { end += 1 }

  above = typed.last_where(spot => spot.row < start)
  below = typed.first_where(spot => spot.row >= end)
  if above is none and below is none { return }

  name = (rows[..start].last_where(row => row.kind is :page) else panic("no page")).words[0]
  (first, last) = if is_index {
    (symbol_at(above, printout), symbol_at(below, printout))
  } else {
    is_open = end == rows.size and rng.below(2) == 0
    last_line = printout.head_of(Spot { is_index, row: end - 1 })
    first_line = rows[start..end].first_where(row => row.kind is :line) else panic("no line")
    (plain(first_line.words[0]), if is_open { "" } else { plain(last_line) })
  }

  // If an entry began on the lost page, the typist gives its symbol again.
  if below is some(spot) and rows[spot.row].kind is :continued {
    printout.index[spot.row].kind = :entry
    printout.word(spot) = last
  }

  ends_page = end == rows.size or rows[end].kind is :page
  if ends_page and rows[start - 1].kind is :page { start -= 1 }
  printout.rows(is_index).remove_range(start, end)
  printout.rows(is_index).insert(start, Row { kind: :lost, words: [name, first, last] })
}

fn symbol_at(spot: Spot?, printout: Printout) -> Text { printout.head_of(spot else return "") }

// Adds a [lost] line anywhere, with ends that are typed nearby or left open.
pub fn misdeclare(edit printout: Printout, is_index: Bool, edit rng: Rng) {
  rows = printout.rows(is_index)
  typed = printout.spots(is_index, [:line, :entry])
  before = rng.below(typed.size + 1)
  at = typed.get(before)?.row else rows.size
  nearby = typed[max(before - 5, 0)..min(before + 5, typed.size)]
    .map(spot => printout.word(spot))
    .filter(word => is_index or word.to_int() is not none)
    .sorted_by(word => if is_index {
      printout.dialect.rank(word)
    } else {
      [word].filter_map(each => each.to_int())
    })

  if nearby.is_empty() { return }

  start = rng.below(nearby.size)
  first = if is_index and rng.below(6) == 0 { "" } else { nearby[start] }
  last = if rng.below(6) == 0 { "" } else { nearby[rng.between(start, nearby.size - 1)] }
  name = rows[..at].last_where(row => row.kind is :page)?.words[0] else "1"
  printout.rows(is_index).insert(at, Row { kind: :lost, words: [name, first, last] })
}

// Adds a note, a blank row or a row with no line number, which mustn't change what's found.
pub fn add_filler(edit printout: Printout, edit rng: Rng) {
  is_index = rng.below(2) == 0
  typed = printout.spots(is_index, [:line, :entry, :continued])
  at = typed[rng.below(typed.size)].row + rng.below(2)

  // A row that's passed over would cut a continued line in two.
  is_in_line = typed.first_where(spot => spot.row >= at) is some(next)
    and printout.rows(is_index)[next.row].kind is :continued
  filler = match rng.below(if is_index or is_in_line { 2 } else { 5 }) {
    0 => Row { kind: :aside, words: ["[note LOOP 12 is faint]"] }
    1 => Row { kind: :aside, words: [""] }
    2 if not printout.dialect.has_continued_lines => Row { kind: :continued, words: ["", "", "AB"] }
    else => Row { kind: :unnumbered, words: ["", "", "LOOP"], comment: "AB", style: rng.below(30) }
  }

  lost = printout.lost_in_index().size
  printout.rows(is_index).insert(at, filler)

  // It would also part a line from the lost page that has the rest of its symbols.
  if filler.kind is :unnumbered and printout.lost_in_index().size < lost {
    printout.listing.remove(at)
  }
}

const marks: List<Text> = ["[checked]", "[checked JM 9 Jan]", "    [checked]", " [checked again]"]

// Marks the line or the entry that has this row, below it or below the notes that follow it.
pub fn add_mark(edit printout: Printout, spot: Spot, edit rng: Rng) {
  edit rows = printout.rows(spot.is_index)
  var at = spot.row + 1
  while rows.get(at)?.kind is some(:aside | :mark) and rng.below(2) == 0 { at += 1 }
  rows.insert(at, Row { kind: :mark, words: [marks[rng.below(marks.size)]] })
}

// Marks about this many rows in ten.
pub fn add_marks(edit printout: Printout, tenths: Int, edit rng: Rng) {
  for is_index in [false, true] {
    for spot in reverse printout.spots(is_index, [:line, :entry, :continued]) {
      if rng.below(10) < tenths { add_mark(edit printout, spot, edit rng) }
    }
  }
}
