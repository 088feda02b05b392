// Proposes readings that might mend a disagreement. They're weighed and checked elsewhere.
import ./comparison { Comparison, Reading }
import ./facts
import ./layout { illegible }
import ./slips
import ./survey { Mention, Survey }
import ./transcription { Role, Transcription, WordId }

// A typist who loses count soon notices, and looking further ahead from every break would be slow.
const longest_misnumbered_run = 20

// How many disagreements of the same line or symbol each one is tried with. Only files that are
// hopelessly apart have more, and trying every pair would take minutes.
const max_partners = 40

type Proposer {
  typed: read Transcription,
  comparison: read Comparison,
  survey: read Survey,
  unlisted: List<Mention>,  // Those on a misaligned line are no evidence for a reading.
  line_width: Int,
  reference_width: Int,
  proposed: Set<List<(WordId, Text)>> = Set(),
}

pub fn propose(typed: Transcription, comparison: Comparison, survey: Survey) -> List<Reading> {
  var proposer = Proposer {
    typed,
    comparison,
    survey,
    unlisted: survey.unlisted.filter(used => not typed.is_misaligned(used.symbol_word)),
    line_width: padded_width(typed, :line_number),
    reference_width: padded_width(typed, :entry_number),
  }

  proposer.respell_uses()
  proposer.respell_constants()
  proposer.respell_entries()
  proposer.renumber_references()
  proposer.renumber_lines()
  proposer.proposed.map(pairs => Map.of_pairs(pairs))
}

// The width that the printer filled these numbers to with zeros, or 0 if it didn't.
fn padded_width(typed: Transcription, role: Role) -> Int {
  numbers = typed.words.filter_map(word => if word.role == role { word.text[..] } else { none })
  usual = numbers.map(number => number.size).sorted().get(numbers.size / 2) else return 0
  is_padded = numbers.count(n => n.starts_with("0")) > numbers.count(n => n.size < usual)
  if is_padded { usual } else { 0 }
}

fn Proposer.add(edit self, take pairs: List<(WordId, Text)>) {
  pairs.retain(((word, spelling)) => spelling != @comparison.spellings[word])
  if pairs.is_empty() or not @typed.has_room_for(pairs) { return }
  if pairs.all(((word, spelling)) => @may_reread(word, spelling)) { @proposed.put(pairs) }
}

fn Proposer.may_reread(self, id: WordId, spelling: Str) -> Bool {
  if @typed.is_misaligned(id) { return false }
  match @typed.words[id].role {
    :label | :operand | :entry_symbol => {
      spelling.chars.all(c => c != illegible and @typed.layout.is_word_char(c))
    }

    // Moving a number into a lost page would only hide its disagreement.
    :line_number | :entry_number => not @typed.is_in_lost_range(spelling)
    :lost_end | :misaligned_row => false
  }
}

fn Proposer.add_if_alike(edit self, word: WordId, spelling: Str) {
  if slips.between(@comparison.spellings[word], spelling) is not :unlike {
    @add([(word, spelling)])
  }
}

// A word in the listing may be a symbol that the index has on that line, a register or a constant.
fn Proposer.respell_uses(edit self) {
  for used in copy @unlisted {
    for listed in (@survey.listed_on_line.get(used.line) else []).first_items(max_partners) {
      // With no other suspect on the line, even an unlike word may have been typed in its place.
      if @survey.unlisted_per_line[used.line] == 1 and @comparison.is_broken(listed.link) {
        @add([(used.symbol_word, listed.symbol)])
      } else {
        @add_if_alike(used.symbol_word, listed.symbol)
      }
    }

    if @typed.words[used.symbol_word].role is :operand and @survey.use_count(used.symbol) == 1 {
      for name in @typed.layout.ignored { @add_if_alike(used.symbol_word, name) }
      if slips.as_digits(used.symbol) is some(digits) { @add([(used.symbol_word, digits)]) }
    }
  }
}

// A symbol stops being a use when its first letter is typed as a digit, as in 0UT.
fn Proposer.respell_constants(edit self) {
  unused_on_line = @survey.unused.group_by(listed => listed.line)
  for id, link in @comparison.links {
    if link.kind is not :used or @comparison.facts[id] is not none { continue }
    constant =
      facts.reference(@comparison.spellings[link.first], @comparison.spellings[link.second])
    for listed in (unused_on_line.get(constant.line) else []).first_items(max_partners) {
      if slips.between(constant.symbol, listed.symbol) is :lookalikes(_) {
        @add([(link.first, listed.symbol)])
      }
    }
  }
}

// An entry may be for another symbol, if that one is unlisted on at least half of its lines.
fn Proposer.respell_entries(edit self) {
  unlisted_on_line = @unlisted.group_by(used => used.line)
  var votes = Map<(WordId, Text), Int>()
  for listed in @survey.unused {
    for used in (unlisted_on_line.get(listed.line) else []).first_items(max_partners) {
      votes.increment((listed.symbol_word, used.symbol))
    }
  }

  for (entry, symbol), count in votes {
    if 2 * count >= @survey.references_per_entry[entry] { @add([(entry, symbol)]) }
  }
}

// Where the two files have a symbol on different lines, either number may be the wrong one.
fn Proposer.renumber_references(edit self) {
  unlisted_by_symbol = @unlisted.group_by(used => used.symbol)
  unused_by_symbol = @survey.unused.group_by(listed => listed.symbol)
  var passed = Map<Text, Int>()
  for listed in @survey.unused {
    unlisted = unlisted_by_symbol.get(listed.symbol) else continue
    unused_count = unused_by_symbol[listed.symbol].size

    // Both files have a symbol's lines in order, so the use is about as far along as the reference.
    edit position = passed.get_or_insert(listed.symbol, 0)
    middle = position * unlisted.size / unused_count
    position += 1
    start = (middle - max_partners / 2).clamp(0, max(unlisted.size - max_partners, 0))
    for used in unlisted[start..].first_items(max_partners) {
      if used.line.parse_digits(10) is some(line) {
        spelling = line.zero_pad(@reference_width)

        // With no other suspect for the symbol, the two numbers needn't be alike.
        if unlisted.size == 1 and unused_count == 1 {
          @add([(listed.number_word, spelling)])
        } else {
          @add_if_alike(listed.number_word, spelling)
        }
      }

      if listed.line.parse_digits(10) is some(line) {
        @add_if_alike(used.number_word, line.zero_pad(@line_width))
      }
    }
  }
}

fn Proposer.renumber_lines(edit self) {
  first_link = @comparison.links.find_where(link => link.kind is :line_order)
  for id, link in @comparison.links {
    if link.kind is not :line_order or not @comparison.is_broken(id) { continue }
    if @typed.is_misaligned(link.first) or @typed.is_misaligned(link.second) { continue }
    for word in [link.first, link.second] {
      if slips.as_digits(@comparison.spellings[word]) is some(digits) { @add([(word, digits)]) }
    }

    step = @typed.layout.step else continue
    if @count_on_from(link.first, step) is some(run) { @add(run) }
    if id == first_link and @comparison.number_of(link.second) is some(second) and second >= step {
      @add([(link.first, (second - step).zero_pad(@line_width))])
    }
  }
}

// Renumbers the lines after `anchor`, if that leads back into the typed numbering or to its end.
fn Proposer.count_on_from(self, anchor: WordId, step: Int) -> List<(WordId, Text)>? {
  var run = List<(WordId, Text)>(), word = anchor, expected = try @comparison.number_of(anchor)
  while run.size <= longest_misnumbered_run {
    word = @survey.next_line.get(word) else return if run.size == 1 { run } else { none }
    expected = try expected.checked_add(step)
    if @comparison.number_of(word) == expected { return run }
    run.push((word, expected.zero_pad(@line_width)))
  }

  none
}
