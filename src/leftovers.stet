// Guesses the cause of each disagreement that no reading explains, and gathers those that share
// one.
import ./beside_lost
import ./comparison { Comparison }
import ./facts { Reference }
import ./paper { Side }
import ./places { Places }
import ./shown_rows
import ./survey { Mention, Survey }
import ./transcription { LinkId, Transcription, WordId }

// `side` is the file that's more likely wrong, if either is.
pub table Cause  | side: Side? {
  numbering      | :listing
  misaligned     | :listing
  starts_late    | :listing
  ends_early     | :listing
  dropped_line   | :listing
  dropped_use    | :listing
  stray_word     | :listing
  entry_or_use   | none
  mistyped_entry | :index
  dropped_number | :index
  dropped_entry  | :index
  no_such_line   | :index
  entry_order    | :index
  number_order   | :index

  // The likelier place is checked, so the disagreement has moved. A [lost] line counts as a line.
  moved_to_line  | :listing
  moved_to_entry | :index
}

// Disagreements with the same Suspect are reported together.
pub data Suspect { cause: Cause, word: WordId, symbol: Text = "" }

// `words` show where the suspect is, which may take several rows of its line. `others` are the
// words to look at if it turns out to be right.
pub data Leftover {
  suspect: Suspect,
  words: List<WordId> = [],
  others: List<WordId> = [],
  links: List<LinkId> = [],
}

type Sorter {
  typed: read Transcription,
  comparison: read Comparison,
  places: read Places,
  survey: Survey,
  lines: List<WordId>,
  entries: List<WordId>,
  set_aside: Set<Reference>,  // The index's references into lost pages.
  line_by_number: Map<Int, WordId> = Map(),
  entry_by_symbol: Map<Text, WordId> = Map(),
  misplaced: Set<WordId> = Set(),  // Numbers that are wrong by their order and by something else.
  leftovers: Map<Suspect, Leftover> = Map(),
}
  claim identical(@places.typed, @typed)
  claim every _, leftover in @leftovers { is_open(leftover, @places) }

// Whether its place is still to be checked, and none of its disagreements is settled.
spec fn is_open(leftover: Leftover, places: Places) -> Bool {
  places.typed.is_unchecked(leftover.suspect.word)
    and every link in leftover.links { not places.settled.has(link) }
}

pub fn gather(typed: Transcription, comparison: Comparison, places: Places) -> List<Leftover> {
  proved require identical(places.typed, typed)
  claim result.is_empty() == comparison.agrees_but_for(places.settled)
  claim every each in result { is_open(each, places) }
  claim every each in result {
    every word in each.words + each.others { typed.is_unchecked(word) }
  }

  var sorter = Sorter {
    typed,
    comparison,
    places,
    survey: Survey(comparison, typed.unlisted_labels),
    lines: typed.words_with(:line_number),
    entries: typed.words_with(:entry_symbol),
    set_aside: Set.of(typed.set_aside_for(:listing)),
  }

  sorter.fill_lookups()
  sorter.add_order_breaks()
  sorter.add_unused()
  sorter.add_unlisted()
  sorter.leftovers.values().map(each => Leftover {
    ..each,
    words: shown_rows.to_inspect(each, typed),
    others: shown_rows.otherwise(each, typed, places),
  })
}

fn Sorter.fill_lookups(edit self) {
  for line in @lines {
    if @typed.is_misaligned(line) { @misplaced.add(line) }

    // The index's references to such a line are set aside, so it mustn't be blamed for lacking
    // them.
    if @typed.is_in_lost_range(@comparison.spellings[line]) { @misplaced.add(line) }
    if @comparison.number_of(line) is some(number) {
      @line_by_number[number] = line
    } else {
      @misplaced.add(line)
    }
  }

  for entry in @entries { @entry_by_symbol[@comparison.spellings[entry]] = entry }

  var doubted = Set.of(@survey.unused.map(listed => listed.number_word))
  for id in @comparison.broken_links() {
    link = @comparison.links[id]
    if link.kind is not (:line_order | :number_order) { continue }
    for word in [link.first, link.second] {
      if not doubted.add(word) { @misplaced.add(word) }
    }
  }
}

fn Sorter.add(edit self, link: LinkId, guess: Suspect, other: WordId? = none) {
  if @places.settled.has(link) { return }

  // A misaligned line accounts for whatever is wrong with it.
  likelier = if @typed.is_misaligned(guess.word) {
    Suspect { cause: :misaligned, word: @typed.words[guess.word].head }
  } else {
    guess
  }

  suspect = if @typed.is_checked(likelier.word) { @moved(link) } else { likelier }
  edit leftover = @leftovers.get_or_insert(suspect, Leftover { suspect })
  leftover.links.push(link)
  if other is some(word) and word != suspect.word { leftover.others.push(word) }
}

// Where a disagreement goes if its likelier place is checked.
fn Sorter.moved(self, link: LinkId) -> Suspect {
  word =
    @places.first_unchecked(link) else panic("a disagreement with no unchecked place is settled")
  if @typed.words[word].place.side is :listing { return Suspect { cause: :moved_to_line, word } }

  // The index is never blamed for a reference into a lost page. Here the paper has the line, so
  // it's the [lost] line that's in doubt.
  if @is_listed_in_lost_page(link) {
    number = @typed.words[@typed.links[link].second].text
    return Suspect { cause: :moved_to_line, word: @places.lost_line_with(number) }
  }

  Suspect { cause: :moved_to_entry, word }
}

// Whether this is a use that the index has, as it was typed, in a reference that's set aside.
fn Sorter.is_listed_in_lost_page(self, id: LinkId) -> Bool {
  link = @typed.links[id]
  link.kind is :used
    and @set_aside.has(
      facts.reference(@typed.words[link.first].text, @typed.words[link.second].text)
    )
}

// Which of the two words at a break in the order to look at first.
fn Sorter.word_at_break(self, id: LinkId) -> WordId {
  link = @comparison.links[id]
  if @misplaced.has(link.first) or @typed.words[link.second].role is :lost_end {
    link.first
  } else {
    link.second
  }
}

fn Sorter.add_order_breaks(edit self) {
  claim @leftovers.is_empty()
    == ((old @leftovers).is_empty() and every id, link in @comparison.links {
      link.kind is :used | :listed or not @comparison.is_broken(id) or @places.settled.has(id)
    })

  broken = @comparison.broken_links()
  for at, id in broken {
    invariant @leftovers.is_empty()
      == ((old @leftovers).is_empty() and every done in broken[..at] {
        @comparison.links[done].kind is :used | :listed or @places.settled.has(done)
      })

    link = @comparison.links[id]
    cause: Cause = match link.kind {
      :line_order => :numbering
      :symbol_order => :entry_order
      :number_order => :number_order
      :used | :listed => continue
    }

    word = @word_at_break(id)
    @add(id, Suspect { cause, word }, if word == link.first { link.second } else { link.first })
  }
}

spec fn Sorter.are_settled(self, mentions: [Mention]) -> Bool {
  every mention in mentions { @places.settled.has(mention.link) }
}

fn Sorter.add_unused(edit self) {
  claim @leftovers.is_empty() == ((old @leftovers).is_empty() and @are_settled(@survey.unused))

  mistyped = beside_lost.mistyped_entries(@entries, @typed, @comparison, @survey)
  suspects = @survey.unused.map(listed => {
    entry = listed.symbol_word
    if not mistyped.has(entry) { return @suspect_of_unused(listed) }
    is_alone = @survey.references_per_entry[entry] == 1
    Suspect { cause: if is_alone { :entry_or_use } else { :mistyped_entry }, word: entry }
  })

  early = suspects.count(suspect => suspect.cause is :starts_late)
  late = suspects.count(suspect => suspect.cause is :ends_early)
  unlisted = Set.of(
    @survey.unlisted
      .filter(used => not @typed.is_misaligned(used.symbol_word))
      .map(used => used.symbol)
  )
  for at, listed in copy @survey.unused {
    suspect = suspects[at]

    // A single number that's out of range is likelier to be a slip in the index, and so is one
    // that could be meant for a use that the index lacks.
    is_slip = (suspect.cause is :starts_late and early == 1)
      or (suspect.cause is :ends_early and late == 1)
      or (suspect.cause is :dropped_line and unlisted.has(listed.symbol))
    if is_slip and not @typed.is_misaligned(suspect.word) {
      @add(listed.link, Suspect { cause: :no_such_line, word: listed.number_word }, suspect.word)
    } else {
      other: WordId? = match suspect.cause {
        :dropped_use | :dropped_line => listed.number_word
        :mistyped_entry | :entry_or_use => @line_of(listed)
        else => none
      }

      @add(listed.link, suspect, other)
    }
  }
}

fn Sorter.line_of(self, listed: Mention) -> WordId? {
  @line_by_number.get(try listed.line.parse_digits(10))
}

fn Sorter.suspect_of_unused(self, listed: Mention) -> Suspect {
  if @misplaced.has(listed.number_word) {
    return Suspect { cause: :number_order, word: listed.number_word }
  }

  if @survey.gap_at(@comparison, listed.line) is some(gap) {
    return Suspect { cause: :numbering, word: @word_at_break(gap) }
  }

  if listed.line.parse_digits(10) is some(number) {
    first = @lines[0]
    last = @lines[@lines.size - 1]
    if @line_by_number.get(number) is some(word) {
      // If this line may have gone on, the reference would be set aside but for its typed number.
      is_cut = @typed.cuts.has_line_at(@typed.words[word].place)
      return Suspect { cause: if is_cut { :numbering } else { :dropped_use }, word }
    }

    if @comparison.number_of(first) is some(start) and number < start {
      return Suspect { cause: :starts_late, word: first }
    }

    if @comparison.number_of(last) is some(end) and number > end {
      return Suspect { cause: :ends_early, word: last }
    }

    // With no fixed step, a skipped line leaves the numbering whole.
    if @typed.layout.step is none and @survey.link_below(number) is some(link) {
      return Suspect { cause: :dropped_line, word: @word_at_break(link) }
    }
  }

  Suspect { cause: :no_such_line, word: listed.number_word }
}

fn Sorter.add_unlisted(edit self) {
  claim @leftovers.is_empty() == ((old @leftovers).is_empty() and @are_settled(@survey.unlisted))

  for used in copy @survey.unlisted {
    is_lone_operand =
      @typed.words[used.symbol_word].role is :operand and @survey.use_count(used.symbol) == 1

    // The search may have renumbered the line, but the index isn't at fault if it agrees with
    // what was typed.
    if @misplaced.has(used.number_word) or @is_listed_in_lost_page(used.link) {
      @add(used.link, Suspect { cause: :numbering, word: used.number_word })
    } else if @entry_by_symbol.get(used.symbol) is some(word) {
      @add(used.link, Suspect { cause: :dropped_number, word }, used.symbol_word)
    } else if is_lone_operand {
      @add(
        used.link,
        Suspect { cause: :stray_word, word: used.symbol_word },
        @entry_near(used.symbol),
      )
    } else {
      word = @entry_near(used.symbol)
      @add(
        used.link,
        Suspect { cause: :dropped_entry, word, symbol: used.symbol },
        used.symbol_word,
      )
    }
  }
}

// The entry that the symbol's would follow, or else the first.
fn Sorter.entry_near(self, symbol: Str) -> WordId {
  before = @entries.partition_point(
    entry => @typed.layout.is_alphabetical(@comparison.spellings[entry], symbol)
  )
  @entries[..before].last() else @entries[0]
}
