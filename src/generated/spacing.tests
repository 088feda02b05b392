// What a typist can't see, or may indent, never changes the answer.
import random
import ../samples { Typed }
import ../tool { answer_to }
import ./programs { Recipe }
import ./typist

test "it makes no difference what kind of space is typed" (recipe: Recipe) {
  typed = typist.files(recipe.printout())
  space = each("\u{a0}", "\u{2007}", "\u{3000}")
  respaced = Typed {
    listing: typed.listing.replace(" ", space),
    index: typed.index.replace(" ", space),
  }

  expect answer_to(respaced) == answer_to(typed)
}

// Puts a mark before about one character in `spacing`, and at the end.
fn with_byte_order_marks(text: Str, spacing: Int, edit rng: random.Rng) -> Text {
  var marked = ""
  for c in text.chars {
    while rng.below(spacing) == 0 { marked.add("\u{feff}") }
    marked.push_char(c)
  }

  marked + "\u{feff}"
}

test "a byte-order mark never changes the answer, wherever it is" (recipe: Recipe) {
  var typed = typist.files(recipe.printout()), rng = random.new(recipe.seed)
  expected = answer_to(typed)
  spacing = each(2, 100)
  ending = each("\n", "\r\n")
  typed.listing = with_byte_order_marks(typed.listing.replace("\n", ending), spacing, edit rng)
  typed.index = with_byte_order_marks(typed.index.replace("\n", ending), spacing, edit rng)
  expect answer_to(typed) == expected
}

test "it makes no difference how far a page, a loss or a note is indented" (
  recipe: Recipe,
  width: u8,
) {
  typed = typist.files(recipe.printout())
  indent = " ".repeat(width)
  var indented = copy typed
  for start in ["[page ", "[lost ", "[note "] {
    indented.listing = indented.listing.replace(start, indent + start)
    indented.index = indented.index.replace(start, indent + start)
  }

  // The report may quote a [lost] line.
  expect answer_to(indented).replace("| {indent}[lost ", "| [lost ") == answer_to(typed)
}
