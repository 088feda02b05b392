// Picks the rows that a finding shows, if no reading explains it. A word stands for its row.
import ./leftovers { Leftover }
import ./places { Places }
import ./transcription { LinkId, Transcription, WordId }

// Those under "Inspect:". A suspect may take several rows of its line.
pub fn to_inspect(leftover: Leftover, typed: Transcription) -> List<WordId> {
  claim if typed.is_unchecked(leftover.suspect.word) {
    every word in result { typed.is_unchecked(word) }
  }

  word = leftover.suspect.word
  rows = match leftover.suspect.cause {
    :moved_to_line => leftover.links.map(link => row_of_use(link, word, typed) else word)

    // A symbol that the line lacks is likely to be one that was read in part, so it adds no row.
    :misaligned => typed.misaligned_rows(word).filter_map(row => typed.row_in(word, row))
      + leftover.links.filter_map(link => {
        if typed.links[link].kind is :line_order { word } else { row_of_use(link, word, typed) }
      })
    else => return [word]
  }

  Set.of(rows).keys().sorted_by(row => typed.typing_order(row))
}

// Those under "Or else:". Once a disagreement has moved, they're all of its other unchecked places.
pub fn otherwise(leftover: Leftover, typed: Transcription, places: Places) -> List<WordId> {
  proved require identical(places.typed, typed)
  claim every word in result { typed.is_unchecked(word) }

  if leftover.suspect.cause is :moved_to_line | :moved_to_entry {
    by_line = leftover.links.group_by(link => typed.links[link].second)
    heads = places.unchecked_of(leftover.links).filter(head => head != leftover.suspect.word)
    heads.flat_map(head => {
      rows = (by_line.get(head) else []).filter_map(link => row_of_use(link, head, typed))
      if rows.is_empty() { [head].list() } else { rows }
    })
  } else {
    leftover.others.filter(word => not typed.is_checked(word))
  }
}

// The row that has the link's word, if it's a use on this line.
fn row_of_use(id: LinkId, line: WordId, typed: Transcription) -> WordId? {
  link = typed.links[id]
  if link.kind is :used { typed.row_in(line, link.first) } else { none }
}
