// Puts what was found into words.
import printf
import ./comparison { Comparison }
import ./transcription { LinkId, Transcription }

pub fn write(typed: Transcription, comparison: Comparison) -> Text {
  var lines = comparison.broken_links().map(link => disagreement(typed, link))
  if lines.is_empty() { lines.push("The listing and the index agree.") }
  lines.append(lost_pages(typed))
  lines.map(line => "{printf.replace_control_chars(line)}\n").join("")
}

fn lost_pages(typed: Transcription) -> List<Text> {
  var lines = List<Text>()
  for (side, page), references in typed.set_aside.group_by(each => (each.side, each.page)) {
    lines.append(["", "Not checked, because {side.name} page {page} is lost:"])
    for symbol, uses in references.group_by(each => each.symbol) {
      lines.push("  {symbol}: {uses.map(each => each.number).join(", ")}")
    }
  }

  lines
}

fn disagreement(typed: Transcription, id: LinkId) -> Text {
  link = typed.links[id]
  first = typed.words[link.first]
  second = typed.words[link.second].text
  match link.kind {
    :used => "Line {second} uses {first.text}, but the index doesn't say so."
    :listed => "The index has {first.text} on line {second}, but the listing doesn't."
    :line_order => "Line {second} follows line {first.text}."
    :symbol_order => "The index has {first.text} before {second}."
    :number_order => "The entry {typed.words[first.head].text} has {first.text} before {second}."
  }
}
