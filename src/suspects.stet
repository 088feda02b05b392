// Guesses the cause of each disagreement that no reading explains. Marks have no say here.
import ./beside_lost
import ./comparison { Comparison }
import ./facts { Reference }
import ./paper { Side }
import ./survey { Mention, Survey }
import ./transcription { LinkId, Transcription, WordId }

// `side` is the file that's more likely wrong, if either is.
pub table Cause  | side: Side? {
  numbering      | :listing
  misaligned     | :listing
  starts_late    | :listing
  ends_early     | :listing
  dropped_line   | :listing
  dropped_use    | :listing
  stray_word     | :listing
  entry_or_use   | none
  mistyped_entry | :index
  dropped_number | :index
  dropped_entry  | :index
  no_such_line   | :index
  entry_order    | :index
  number_order   | :index

  // The likelier place is checked, so the disagreement has moved. A [lost] line counts as a line.
  moved_to_line  | :listing
  moved_to_entry | :index
}

// Disagreements with the same Suspect are reported together.
pub data Suspect { cause: Cause, word: WordId, symbol: Text = "" }

pub data Guess {
  link: LinkId,
  suspect: Suspect,
  other: WordId? = none,                 // Where to look if the suspect turns out to be right.
  is_listed_in_lost_page: Bool = false,  // It's a use that the index has, in what's set aside.
}

type Guesser {
  typed: read Transcription,
  comparison: read Comparison,
  survey: Survey,
  lines: List<WordId>,
  entries: List<WordId>,
  set_aside: Set<Reference>,  // The index's references into lost pages.
  line_by_number: Map<Int, WordId> = Map(),
  entry_by_symbol: Map<Text, WordId> = Map(),
  doubtful_numbers: Set<WordId> = Set(),
}

pub fn guess(typed: Transcription, comparison: Comparison) -> List<Guess> {
  // Every disagreement gets a guess, and nothing else does.
  claim every each in result {
    each.link < comparison.links.size and comparison.is_broken(each.link)
  }

  claim every link in 0..comparison.links.size {
    if comparison.is_broken(link) {
      any each in result { each.link == link }
    }
  }

  var guesser = Guesser {
    typed,
    comparison,
    survey: Survey(comparison, typed.unlisted_labels),
    lines: typed.words_with(:line_number),
    entries: typed.words_with(:entry_symbol),
    set_aside: Set.of(typed.set_aside_for(:listing)),
  }

  guesser.fill_lookups()
  guesser.find_doubtful_numbers()
  comparison.broken_links().filter_map(link => guesser.guess_at_break(link))
    + guesser.guess_all_unused()
    + guesser.survey.unlisted.map(used => guesser.guess_unlisted(used))
}

fn Guesser.fill_lookups(edit self) {
  for line in @lines {
    if @comparison.number_of(line) is some(number) { @line_by_number[number] = line }
  }

  for entry in @entries { @entry_by_symbol[@comparison.spellings[entry]] = entry }
}

// Finds the numbers that are suspect in themselves, and so take the blame for what they're part of.
fn Guesser.find_doubtful_numbers(edit self) {
  for line in @lines {
    // The index's references into a lost range are set aside, so it mustn't be blamed for lacking
    // those of a line that's typed there.
    if @typed.is_misaligned(line)
        or @comparison.number_of(line) is none
        or @typed.is_in_lost_range(@comparison.spellings[line]) {
      @doubtful_numbers.put(line)
    }
  }

  // In either file, so is one that's at a break in its order and in another disagreement too: a
  // second break, or a reference that the listing lacks.
  var disagreeing = Set.of(@survey.unused.map(listed => listed.number_word))
  for id in @comparison.broken_links() {
    link = @comparison.links[id]
    if link.kind is not (:line_order | :number_order) { continue }
    for word in [link.first, link.second] {
      if not disagreeing.add(word) { @doubtful_numbers.put(word) }
    }
  }
}

// A misaligned line accounts for whatever is wrong with it, so it stands in for any of its words.
fn Guesser.blame(self, link: LinkId, cause: Cause, word: WordId, other: WordId? = none) -> Guess {
  suspect = if @typed.is_misaligned(word) {
    Suspect { cause: :misaligned, word: @typed.words[word].head }
  } else {
    Suspect { cause, word }
  }

  Guess { link, suspect, other }
}

// Which of the two words at a break in the order to look at first.
fn Guesser.word_at_break(self, id: LinkId) -> WordId {
  link = @comparison.links[id]
  if @doubtful_numbers.has(link.first) or @typed.words[link.second].role is :lost_end {
    link.first
  } else {
    link.second
  }
}

// Returns none for a use or a reference.
fn Guesser.guess_at_break(self, id: LinkId) -> Guess? {
  link = @comparison.links[id]
  cause: Cause = match link.kind {
    :line_order => :numbering
    :symbol_order => :entry_order
    :number_order => :number_order
    :used | :listed => return none
  }

  word = @word_at_break(id)
  @blame(id, cause, word, if word == link.first { link.second } else { link.first })
}

// How things stand for a reference that the listing lacks.
type Situation =
  | entry_beside_lost      // Its entry looks like a symbol in a lost range of the index.
  | doubtful_number        // Its number breaks its entry's order too.
  | at_break(LinkId)       // Its line would be where the numbering breaks.
  | on_line(WordId)        // Its line is typed.
  | before_start(WordId)   // Its line would come before this one, which is the first.
  | after_end(WordId)      // Or after this one, which is the last.
  | between_lines(WordId)  // Or next to this one, under [step any].
  | nowhere

// What tells a slip in a reference from lines that the listing has skipped.
data Tally { before_start: Int, after_end: Int, unlisted_symbols: Set<Text> }

fn Guesser.guess_all_unused(self) -> List<Guess> {
  claim result.size == @survey.unused.size
  claim every at, listed in @survey.unused { result[at].link == listed.link }

  mistyped = beside_lost.mistyped_entries(@entries, @typed, @comparison, @survey)
  situations = @survey.unused.map(listed => @situation_of(listed, mistyped))
  tally = Tally {
    before_start: situations.count(each => each is :before_start(_)),
    after_end: situations.count(each => each is :after_end(_)),
    unlisted_symbols: Set.of(
      @survey.unlisted
        .filter(used => not @typed.is_misaligned(used.symbol_word))
        .map(used => used.symbol)
    ),
  }

  List.filled_by(situations.size, at => @guess_unused(@survey.unused[at], situations[at], tally))
}

fn Guesser.situation_of(self, listed: Mention, mistyped_entries: Set<WordId>) -> Situation {
  if mistyped_entries.has(listed.symbol_word) { return :entry_beside_lost }
  if @doubtful_numbers.has(listed.number_word) { return :doubtful_number }
  if @survey.gap_at(@comparison, listed.line) is some(gap) { return :at_break(gap) }

  number = listed.line.parse_digits(10) else return :nowhere
  if @line_by_number.get(number) is some(line) { return :on_line(line) }

  first = @lines[0]
  last = @lines[@lines.size - 1]
  if @comparison.number_of(first) is some(start) and number < start { return :before_start(first) }
  if @comparison.number_of(last) is some(end) and number > end { return :after_end(last) }

  // With no fixed step, a skipped line leaves the numbering whole.
  if @typed.layout.step is none and @survey.link_below(number) is some(link) {
    return :between_lines(@word_at_break(link))
  }

  :nowhere
}

fn Guesser.guess_unused(self, listed: Mention, situation: Situation, tally: Tally) -> Guess {
  claim result.link == listed.link

  link = listed.link
  number = listed.number_word
  match situation {
    :entry_beside_lost => {
      is_alone = @survey.references_per_entry[listed.symbol_word] == 1
      cause: Cause = if is_alone { :entry_or_use } else { :mistyped_entry }
      @blame(link, cause, listed.symbol_word, @line_of(listed))
    }
    :doubtful_number => @blame(link, :number_order, number)
    :at_break(gap) => @blame(link, :numbering, @word_at_break(gap))

    // A cut line would have the reference set aside, but for its typed number.
    :on_line(line) if @typed.cuts.has_line_at(@typed.words[line].place) =>
      @blame(link, :numbering, line)
    :on_line(line) => @blame(link, :dropped_use, line, number)

    // A single number that's out of range is likelier to be a slip in the index, and so is one that
    // could be meant for a use that the index lacks. But a misaligned line is likelier still.
    :before_start(line) if tally.before_start > 1 or @typed.is_misaligned(line) =>
      @blame(link, :starts_late, line)
    :after_end(line) if tally.after_end > 1 or @typed.is_misaligned(line) =>
      @blame(link, :ends_early, line)
    :between_lines(line)
      if not tally.unlisted_symbols.has(listed.symbol) or @typed.is_misaligned(line) =>
        @blame(link, :dropped_line, line, number)
    :before_start(line) | :after_end(line) | :between_lines(line) =>
      @blame(link, :no_such_line, number, line)
    :nowhere => @blame(link, :no_such_line, number)
  }
}

fn Guesser.line_of(self, listed: Mention) -> WordId? {
  @line_by_number.get(try listed.line.parse_digits(10))
}

fn Guesser.guess_unlisted(self, used: Mention) -> Guess {
  claim result.link == used.link

  // The search may have renumbered the line, but the index isn't at fault if it agrees with what
  // was typed.
  word = @typed.words[used.symbol_word]
  if @set_aside.has(facts.reference(word.text, @typed.words[used.number_word].text)) {
    return Guess { ..@blame(used.link, :numbering, used.number_word), is_listed_in_lost_page: true }
  }

  if @doubtful_numbers.has(used.number_word) {
    @blame(used.link, :numbering, used.number_word)
  } else if @entry_by_symbol.get(used.symbol) is some(entry) {
    @blame(used.link, :dropped_number, entry, used.symbol_word)
  } else if word.role is :operand and @survey.use_count(used.symbol) == 1 {
    @blame(used.link, :stray_word, used.symbol_word, @entry_near(used.symbol))
  } else {
    suspect = Suspect { cause: :dropped_entry, word: @entry_near(used.symbol), symbol: used.symbol }
    Guess { link: used.link, suspect, other: used.symbol_word }
  }
}

// The entry that the symbol's would follow, or else the first.
fn Guesser.entry_near(self, symbol: Str) -> WordId {
  before = @entries.partition_point(
    entry => @typed.layout.is_alphabetical(@comparison.spellings[entry], symbol)
  )
  @entries[..before].last() else @entries[0]
}
