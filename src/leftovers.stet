// Gathers the disagreements that no reading explains by their suspect, once they've been moved past
// any place that's checked.
import ./comparison { Comparison }
import ./places { Places }
import ./shown_rows
import ./suspects { Guess, Suspect }
import ./transcription { LinkId, Transcription, WordId }

// `words` show where the suspect is, which may take several rows of its line. `others` are the
// words to look at if it turns out to be right.
pub data Leftover {
  suspect: Suspect,
  words: List<WordId> = [],
  others: List<WordId> = [],
  links: List<LinkId> = [],
}

// Whether its place is still to be checked, and none of its disagreements is settled.
spec fn is_open(leftover: Leftover, places: Places) -> Bool {
  places.typed.is_unchecked(leftover.suspect.word)
    and every link in leftover.links { not places.settled.has(link) }
}

pub fn gather(typed: Transcription, comparison: Comparison, places: Places) -> List<Leftover> {
  proved require identical(places.typed, typed)
  claim result.is_empty() == comparison.agrees_but_for(places.settled)
  claim every each in result { is_open(each, places) }
  claim every each in result {
    every word in each.words + each.others { typed.is_unchecked(word) }
  }

  guesses = suspects.guess(typed, comparison)
  var leftovers = Map<Suspect, Leftover>()
  for at, guess in guesses {
    invariant leftovers.is_empty() == every done in guesses[..at] { places.settled.has(done.link) }
    invariant every _, leftover in leftovers { is_open(leftover, places) }

    if places.settled.has(guess.link) { continue }
    is_checked = typed.is_checked(guess.suspect.word)
    suspect = if is_checked { moved(guess, typed, places) } else { guess.suspect }
    edit leftover = leftovers.get_or_insert(suspect, Leftover { suspect })
    leftover.links.push(guess.link)
    if guess.other is some(word) and word != suspect.word { leftover.others.push(word) }
  }

  leftovers.values().map(each => Leftover {
    ..each,
    words: shown_rows.to_inspect(each, typed),
    others: shown_rows.otherwise(each, typed, places),
  })
}

// Where a disagreement goes if its likelier place is checked.
fn moved(guess: Guess, typed: Transcription, places: Places) -> Suspect {
  word = places.first_unchecked(guess.link)
    else panic("a disagreement with no unchecked place is settled")
  if typed.words[word].place.side is :listing { return Suspect { cause: :moved_to_line, word } }

  // The index is never blamed for a reference into a lost page. Here the paper has the line, so
  // it's the [lost] line that's in doubt.
  if guess.is_listed_in_lost_page {
    number = typed.words[typed.links[guess.link].second].text
    return Suspect { cause: :moved_to_line, word: places.lost_line_with(number) }
  }

  Suspect { cause: :moved_to_entry, word }
}
