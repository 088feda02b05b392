// Guesses the cause of each disagreement that no reading explains. Marks have no say here.
import ./beside_lost
import ./comparison { Comparison }
import ./facts { Reference }
import ./paper { Side }
import ./survey { Mention, Survey }
import ./transcription { LinkId, Transcription, WordId }

// `side` is the file that's more likely wrong, if either is.
pub table Cause  | side: Side? {
  numbering      | :listing
  misaligned     | :listing
  starts_late    | :listing
  ends_early     | :listing
  dropped_line   | :listing
  dropped_use    | :listing
  stray_word     | :listing
  entry_or_use   | none
  mistyped_entry | :index
  dropped_number | :index
  dropped_entry  | :index
  no_such_line   | :index
  entry_order    | :index
  number_order   | :index

  // The likelier place is checked, so the disagreement has moved. A [lost] line counts as a line.
  moved_to_line  | :listing
  moved_to_entry | :index
}

// Disagreements with the same Suspect are reported together.
pub data Suspect { cause: Cause, word: WordId, symbol: Text = "" }

pub data Guess {
  link: LinkId,
  suspect: Suspect,
  other: WordId? = none,                 // Where to look if the suspect turns out to be right.
  is_listed_in_lost_page: Bool = false,  // It's a use that the index has, in what's set aside.
}

type Guesser {
  typed: read Transcription,
  comparison: read Comparison,
  survey: Survey,
  lines: List<WordId>,
  entries: List<WordId>,
  set_aside: Set<Reference>,  // The index's references into lost pages.
  line_by_number: Map<Int, WordId> = Map(),
  entry_by_symbol: Map<Text, WordId> = Map(),
  misplaced: Set<WordId> = Set(),  // Numbers that are wrong by their order and by something else.
}

pub fn guess(typed: Transcription, comparison: Comparison) -> List<Guess> {
  // Every disagreement gets a guess, and nothing else does.
  claim every each in result {
    each.link < comparison.links.size and comparison.is_broken(each.link)
  }

  claim every link in 0..comparison.links.size {
    if comparison.is_broken(link) {
      any each in result { each.link == link }
    }
  }

  var guesser = Guesser {
    typed,
    comparison,
    survey: Survey(comparison, typed.unlisted_labels),
    lines: typed.words_with(:line_number),
    entries: typed.words_with(:entry_symbol),
    set_aside: Set.of(typed.set_aside_for(:listing)),
  }

  guesser.fill_lookups()
  comparison.broken_links().filter_map(link => guesser.guess_at_break(link))
    + guesser.guess_unused()
    + guesser.survey.unlisted.map(used => guesser.guess_unlisted(used))
}

fn Guesser.fill_lookups(edit self) {
  for line in @lines {
    if @typed.is_misaligned(line) { @misplaced.add(line) }

    // The index's references to such a line are set aside, so it mustn't be blamed for lacking
    // them.
    if @typed.is_in_lost_range(@comparison.spellings[line]) { @misplaced.add(line) }
    if @comparison.number_of(line) is some(number) {
      @line_by_number[number] = line
    } else {
      @misplaced.add(line)
    }
  }

  for entry in @entries { @entry_by_symbol[@comparison.spellings[entry]] = entry }

  var doubted = Set.of(@survey.unused.map(listed => listed.number_word))
  for id in @comparison.broken_links() {
    link = @comparison.links[id]
    if link.kind is not (:line_order | :number_order) { continue }
    for word in [link.first, link.second] {
      if not doubted.add(word) { @misplaced.add(word) }
    }
  }
}

// A misaligned line accounts for whatever is wrong with it, so it stands in for any of its words.
fn Guesser.blame(self, link: LinkId, cause: Cause, word: WordId, other: WordId? = none) -> Guess {
  suspect = if @typed.is_misaligned(word) {
    Suspect { cause: :misaligned, word: @typed.words[word].head }
  } else {
    Suspect { cause, word }
  }

  Guess { link, suspect, other }
}

// Which of the two words at a break in the order to look at first.
fn Guesser.word_at_break(self, id: LinkId) -> WordId {
  link = @comparison.links[id]
  if @misplaced.has(link.first) or @typed.words[link.second].role is :lost_end {
    link.first
  } else {
    link.second
  }
}

// Returns none for a use or a reference.
fn Guesser.guess_at_break(self, id: LinkId) -> Guess? {
  link = @comparison.links[id]
  cause: Cause = match link.kind {
    :line_order => :numbering
    :symbol_order => :entry_order
    :number_order => :number_order
    :used | :listed => return none
  }

  word = @word_at_break(id)
  @blame(id, cause, word, if word == link.first { link.second } else { link.first })
}

fn Guesser.guess_unused(self) -> List<Guess> {
  claim result.size == @survey.unused.size
  claim every at, listed in @survey.unused { result[at].link == listed.link }

  mistyped = beside_lost.mistyped_entries(@entries, @typed, @comparison, @survey)
  suspects = @survey.unused.map(listed => {
    entry = listed.symbol_word
    if not mistyped.has(entry) { return @suspect_of_unused(listed) }
    is_alone = @survey.references_per_entry[entry] == 1
    Suspect { cause: if is_alone { :entry_or_use } else { :mistyped_entry }, word: entry }
  })

  early = suspects.count(suspect => suspect.cause is :starts_late)
  late = suspects.count(suspect => suspect.cause is :ends_early)
  unlisted = Set.of(
    @survey.unlisted
      .filter(used => not @typed.is_misaligned(used.symbol_word))
      .map(used => used.symbol)
  )
  var guesses = List<Guess>()
  for at, listed in @survey.unused {
    suspect = suspects[at]

    // A single number that's out of range is likelier to be a slip in the index, and so is one
    // that could be meant for a use that the index lacks.
    is_slip = (suspect.cause is :starts_late and early == 1)
      or (suspect.cause is :ends_early and late == 1)
      or (suspect.cause is :dropped_line and unlisted.has(listed.symbol))
    if is_slip and not @typed.is_misaligned(suspect.word) {
      guesses.push(@blame(listed.link, :no_such_line, listed.number_word, suspect.word))
    } else {
      other: WordId? = match suspect.cause {
        :dropped_use | :dropped_line => listed.number_word
        :mistyped_entry | :entry_or_use => @line_of(listed)
        else => none
      }

      guesses.push(@blame(listed.link, suspect.cause, suspect.word, other))
    }
  }

  guesses
}

fn Guesser.line_of(self, listed: Mention) -> WordId? {
  @line_by_number.get(try listed.line.parse_digits(10))
}

fn Guesser.suspect_of_unused(self, listed: Mention) -> Suspect {
  if @misplaced.has(listed.number_word) {
    return Suspect { cause: :number_order, word: listed.number_word }
  }

  if @survey.gap_at(@comparison, listed.line) is some(gap) {
    return Suspect { cause: :numbering, word: @word_at_break(gap) }
  }

  if listed.line.parse_digits(10) is some(number) {
    first = @lines[0]
    last = @lines[@lines.size - 1]
    if @line_by_number.get(number) is some(word) {
      // If this line may have gone on, the reference would be set aside but for its typed number.
      is_cut = @typed.cuts.has_line_at(@typed.words[word].place)
      return Suspect { cause: if is_cut { :numbering } else { :dropped_use }, word }
    }

    if @comparison.number_of(first) is some(start) and number < start {
      return Suspect { cause: :starts_late, word: first }
    }

    if @comparison.number_of(last) is some(end) and number > end {
      return Suspect { cause: :ends_early, word: last }
    }

    // With no fixed step, a skipped line leaves the numbering whole.
    if @typed.layout.step is none and @survey.link_below(number) is some(link) {
      return Suspect { cause: :dropped_line, word: @word_at_break(link) }
    }
  }

  Suspect { cause: :no_such_line, word: listed.number_word }
}

fn Guesser.guess_unlisted(self, used: Mention) -> Guess {
  claim result.link == used.link

  // The search may have renumbered the line, but the index isn't at fault if it agrees with what
  // was typed.
  word = @typed.words[used.symbol_word]
  if @set_aside.has(facts.reference(word.text, @typed.words[used.number_word].text)) {
    return Guess { ..@blame(used.link, :numbering, used.number_word), is_listed_in_lost_page: true }
  }

  if @misplaced.has(used.number_word) {
    @blame(used.link, :numbering, used.number_word)
  } else if @entry_by_symbol.get(used.symbol) is some(entry) {
    @blame(used.link, :dropped_number, entry, used.symbol_word)
  } else if word.role is :operand and @survey.use_count(used.symbol) == 1 {
    @blame(used.link, :stray_word, used.symbol_word, @entry_near(used.symbol))
  } else {
    suspect = Suspect { cause: :dropped_entry, word: @entry_near(used.symbol), symbol: used.symbol }
    Guess { link: used.link, suspect, other: used.symbol_word }
  }
}

// The entry that the symbol's would follow, or else the first.
fn Guesser.entry_near(self, symbol: Str) -> WordId {
  before = @entries.partition_point(
    entry => @typed.layout.is_alphabetical(@comparison.spellings[entry], symbol)
  )
  @entries[..before].last() else @entries[0]
}
