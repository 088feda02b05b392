// Files are refused just if the model says so, for an indented entry or a wrong [lost] line.
import random
import ../paper { Unusable }
import ../tool { answer_to, outcome_of, report_on }
import ./model { Contradiction, Printout, Spot }
import ./pages
import ./programs { Recipe }
import ./reader
import ./typist

// The files have to be refused just if the model finds an indented entry or a contradiction.
pub fn check_refusal(printout: Printout) {
  _ = outcome_of(typist.files(printout)) catch Unusable(problem) {
    if not printout.is_listing_refused() and printout.indented_symbol() is some(symbol) {
      expect problem.side is :index and problem.row == symbol.row + 1
      expect problem.message.contains(" {printout.word(symbol)},")
      expect problem.message.contains("starts at the margin")
      return
    }

    Contradiction { lost, typing } = printout.contradiction() else panic("refused: {problem}")
    expect (problem.side is :index) == lost.is_index and problem.row == lost.row + 1
    named = problem.message.split_in(ascii_set(" ,")).list()
    expect typing.any(spot => named.has(printout.word(spot)))
    return
  }

  expect not printout.is_refused()
}

test "an indented row is refused just if it begins with a symbol that lacks an entry" (
  recipe: Recipe,
) {
  var printout = recipe.printout(), rng = random.new(recipe.seed)
  entries = printout.spots(true, [:entry])
  spot = entries[rng.below(entries.size)]
  above = printout.index[..spot.row].last_where(row => row.kind is :entry | :lost)
  programs.indent(edit printout.index[spot.row])

  is_named = printout.indented_symbol() is some(symbol) and symbol.row <= spot.row
  if above?.kind != :entry and not is_named and not printout.is_listing_refused() {
    expect answer_to(typist.files(printout)).contains("there's no symbol above it")
  } else if printout.is_refused() {
    check_refusal(printout)
  } else {
    reader.check_report(report_on(typist.files(printout)), printout)
  }
}

test "a [lost] line is refused by its row just if the typed pages contradict it" (recipe: Recipe) {
  var printout = recipe.printout(), rng = random.new(recipe.seed)
  for is_index in each([false].list(), [true].list(), [false, false, true, true].list()) {
    pages.misdeclare(edit printout, is_index, edit rng)
  }

  check_refusal(printout)
}

test "a right [lost] line isn't refused, even if two of its neighbors are mistyped into it" (
  recipe: Recipe,
) {
  faithful = Recipe { ..recipe, slips: 0, miscopied_rows: 0 }.printout()
  for lost in faithful.spots(false, [:lost]) + faithful.spots(true, [:lost]) {
    first = faithful.word(Spot { ..lost, column: 1 })
    lowest = if faithful.dialect.has_own_alphabet { "$" } else { "0" }
    inside = if lost.is_index { "{first}{lowest}" } else { first }
    typed = faithful.spots(lost.is_index, [:line, :entry])
    above = typed.filter(spot => spot.row < lost.row).last_items(2)
    below = typed.filter(spot => spot.row > lost.row).first_items(2)
    for side in [above, below] {
      var printout = copy faithful
      for spot in side { printout.word(spot) = inside }
      _ = typist.files(printout).transcription()
    }
  }
}
