// Readings that would change what's set aside for a cut line. A reference that's set aside has no
// link, so the comparison can't foresee the disagreement that it would make by coming or going.
import ./comparison { Reading }
import ./cuts { Cuts }
import ./index { Entry, Index }
import ./lost { LostLines }
import ./paper { Place }
import ./transcription { Word }

// An entry that has a reference set aside for a cut line.
data ShortenedEntry {
  is_in_order: Bool,       // All of its numbers are, even those that are set aside.
  has_faded_number: Bool,  // One that's set aside for a cut line isn't all digits.
}

// What the files have at stake. A line or an entry is known by its first row.
pub type Hazards {
  lines_with_references_aside: Set<Place> = Set(),
  shortened_entries: Map<Place, ShortenedEntry> = Map(),
  numbers_of_unordered_entries: Set<Text> = Set(),
}

pub fn Hazards.new(cuts: Cuts, index: Index, lost_pages: [LostLines]) -> Hazards {
  var hazards = Hazards {}
  if cuts.lines.is_empty() { return hazards }

  for entry in index.entries { hazards.add_entry(entry, cuts, lost_pages) }
  hazards
}

fn Hazards.add_entry(edit self, entry: Entry, cuts: Cuts, lost_pages: [LostLines]) {
  ordered = entry.numbers.filter(number => not number.is_definition)
  is_in_order = ordered.filter_map(number => number.text.parse_digits(10)).is_sorted()
  if not is_in_order {
    @numbers_of_unordered_entries.extend(ordered.map(number => number.text))
  }

  for number in entry.numbers {
    line = cuts.line_lacking(entry.symbol, number.text) else continue

    // What's in a lost page's range stays set aside, whatever is reread.
    if lost_pages.any(page => page.has(number.text)) { continue }

    @lines_with_references_aside.put(line.place)
    edit shortened = @shortened_entries.get_or_insert(entry.place, ShortenedEntry {
      is_in_order,
      has_faded_number: false,
    })

    if number.text.parse_digits(10) is none { shortened.has_faded_number = true }
  }
}

// Whether the reading has to be withheld, since typing it in might create a disagreement.
pub fn Hazards.rule_out(self, reading: Reading, words: [Word], cuts: Cuts) -> Bool {
  reading.any((id, _) => {
    word = words[id]
    head = words[word.head]
    if word.place.side is :listing {
      @may_strand_references(word)
        or @may_upset_unordered_entry(head, reading.get(word.head) else head.text, cuts)
    } else {
      entry = @shortened_entries.get(head.place) else return false
      entry.may_restore_bad_number(word) or may_pass_restored_number(word, reading)
    }
  })
}

// Once a cut line is renumbered, the references that were set aside for it come back with nothing
// to bear them out.
fn Hazards.may_strand_references(self, reread: Word) -> Bool {
  reread.role is :line_number and @lines_with_references_aside.has(reread.place)
}

// A cut line's number and words decide which references are set aside, and so do those of a line
// that shares its number. If one comes or goes in an entry that's out of order, its neighbors
// change, and may make a new break. `number` is the line's, as the reading has it.
fn Hazards.may_upset_unordered_entry(self, line: Word, number: Str, cuts: Cuts) -> Bool {
  (cuts.has_line_at(line.place) or cuts.has_number(number))
    and @numbers_of_unordered_entries.any(listed => lost.could_be(listed, number))
}

// The cut line may have the entry's new symbol, and then the number that was set aside comes back.
// It disagrees if it's faded, and may if the entry is out of order.
fn ShortenedEntry.may_restore_bad_number(self, reread: Word) -> Bool {
  reread.role is :entry_symbol and (@has_faded_number or not @is_in_order)
}

// Another word of the same reading may bring a shortened entry's number back, and nothing has
// checked that the number which is reread stays on its own side of it.
fn may_pass_restored_number(reread: Word, reading: Reading) -> Bool {
  reread.role is :entry_number and reading.size > 1
}
