// Finds mistyped entries beside a lost page of the index. The index isn't expected to list the uses
// of a symbol in a lost range. So if that symbol's entry survived and is mistyped, nothing bears it
// out, and no use is left over to suggest a reading.
import ./comparison { Comparison }
import ./facts { Reference }
import ./layout { Layout }
import ./slips
import ./survey { Survey }
import ./transcription { Transcription, WordId }

// The entries whose references all disagree, and that look like a symbol in a lost range that's on
// one of their lines. `entries` are all of the index's, in order.
pub fn mistyped_entries(
  entries: [WordId],
  typed: Transcription,
  comparison: Comparison,
  survey: Survey,
) -> Set<WordId> {
  unused_per_entry = survey.unused.group_by(listed => listed.symbol_word)
  excused_on_line = uses_in_lost_ranges(typed, comparison).group_by(used => used.line)
  var mistyped = Set<WordId>()
  for at, entry in entries {
    unused = unused_per_entry.get(entry) else continue
    if unused.size < survey.references_per_entry[entry] { continue }

    above = entries.get(at - 1).map(word => comparison.spellings[word])
    below = entries.get(at + 1).map(word => comparison.spellings[word])
    for used in unused.flat_map(listed => excused_on_line.get(listed.line) else []) {
      is_alike = slips.between(comparison.spellings[entry], used.symbol) is not :unlike
      if is_alike and sorts_between(above, used.symbol, below, typed.layout) { mistyped.put(entry) }
    }
  }

  mistyped
}

// Those that were set aside, and those that a surviving part of their entry has.
fn uses_in_lost_ranges(typed: Transcription, comparison: Comparison) -> List<Reference> {
  var uses = typed.set_aside_for(:index)
  for fact in comparison.facts {
    if fact is some(:used(used))
        and typed.lost_symbols.any(page => page.has(used.symbol, typed.layout)) {
      uses.push(used)
    }
  }

  uses
}

fn sorts_between(above: Text?, symbol: Str, below: Text?, layout: Layout) -> Bool {
  not (above is some(earlier) and not layout.is_alphabetical(earlier, symbol))
    and not (below is some(later) and not layout.is_alphabetical(symbol, later))
}
