// The printed report is held against the model, without marks and with them.
import random
import ../main { Outcome }
import ../tool { outcome_of }
import ./model { Printout }
import ./pages
import ./programs { Recipe }
import ./reader
import ./refusals { check_refusal }
import ./typist

test "the report says what the model does, whatever is mistyped" (recipe: Recipe) {
  printout = recipe.printout()
  if printout.is_refused() {
    check_refusal(printout)
    return
  }

  outcome = outcome_of(typist.files(printout))
  expect outcome.is_clean == printout.disagreements().is_empty()
  reader.check_report(outcome.report, printout)
}

type Tenths = Int where 0 <= it <= 10

fn check_marked(printout: Printout) -> Outcome {
  outcome = outcome_of(typist.files(printout))
  expect outcome.is_clean == printout.disagreements().all(each => printout.is_settled(each))
  reader.check_report(outcome.report, printout)
  outcome
}

test "the report says what the model does, whatever is marked" (recipe: Recipe, marked: Tenths) {
  var printout = recipe.printout(), rng = random.new(recipe.seed)
  pages.add_marks(edit printout, marked, edit rng)
  if printout.is_refused() { check_refusal(printout) } else { _ = check_marked(printout) }
}

test "marking each place to inspect ends the job, but for a [lost] line" (recipe: Recipe) {
  var printout = recipe.printout(), rng = random.new(recipe.seed)
  if printout.is_refused() { return }

  // Each round checks something new, since a checked place is never given again.
  loop {
    outcome = check_marked(printout)
    sent_to = reader.rows_to_inspect(outcome.report)
    expect sent_to.is_empty() == outcome.is_clean
    rows = sent_to.filter(spot => printout.rows(spot.is_index)[spot.row].kind is not :lost)
    if rows.is_empty() { return }
    for spot in rows.sorted_by(each => -each.row) { pages.add_mark(edit printout, spot, edit rng) }
  }
}
