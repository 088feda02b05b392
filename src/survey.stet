// Lookups over a comparison as it stands, for proposing readings and explaining what's left.
import ./comparison { Comparison }
import ./transcription { LinkId, WordId }

// A link between a symbol and a line number, in either file.
pub data Mention {
  link: LinkId,
  symbol_word: WordId,
  number_word: WordId,
  symbol: Text,
  line: Text,
}

pub data Survey {
  unlisted: List<Mention> = [],  // Uses that the index lacks.
  unused: List<Mention> = [],    // References that the listing lacks.
  listed_on_line: Map<Text, List<Mention>> = Map(),
  unlisted_per_line: Map<Text, Int> = Map(),
  uses_per_symbol: Map<Text, Int> = Map(),
  references_per_entry: Map<WordId, Int> = Map(),
  next_line: Map<WordId, WordId> = Map(),
  line_numbers: Set<Int> = Set(),
  line_links: List<(Int, LinkId)> = [],  // The link from each line to the next, by its number.
}

spec fn is_broken_mention(id: LinkId, comparison: Comparison) -> Bool {
  id < comparison.links.size
    and comparison.links[id].kind is :used | :listed
    and comparison.is_broken(id)
}

pub fn Survey.new(comparison: Comparison, unlisted_labels: [Text]) -> Survey {
  // These two lists have just the uses and the references that disagree.
  claim every each in result.unlisted { is_broken_mention(each.link, comparison) }
  claim every each in result.unused { is_broken_mention(each.link, comparison) }
  claim every id, _ in comparison.links {
    if is_broken_mention(id, comparison) {
      (any each in result.unlisted { each.link == id })
        or any each in result.unused { each.link == id }
    }
  }

  var survey = Survey {}
  for label in unlisted_labels { survey.uses_per_symbol.increment(label) }
  for id, link in comparison.links {
    if link.kind is :line_order { survey.add_line_link(comparison, id) }
    (:used(reference) | :listed(reference)) = comparison.facts[id] else continue
    mention = Mention {
      link: id,
      symbol_word: link.first,
      number_word: link.second,
      symbol: reference.symbol,
      line: reference.line,
    }

    if link.kind is :used {
      survey.add_use(mention, comparison.is_broken(id))
    } else {
      survey.add_reference(mention, comparison.is_broken(id))
    }
  }

  survey.line_links.sort()
  survey
}

fn Survey.add_use(edit self, mention: Mention, is_broken: Bool) {
  @uses_per_symbol.increment(mention.symbol)
  if is_broken {
    @unlisted.push(mention)
    @unlisted_per_line.increment(mention.line)
  }
}

fn Survey.add_reference(edit self, mention: Mention, is_broken: Bool) {
  @references_per_entry.increment(mention.symbol_word)
  @listed_on_line.get_or_insert(mention.line, []).push(mention)
  if is_broken { @unused.push(mention) }
}

fn Survey.add_line_link(edit self, comparison: Comparison, id: LinkId) {
  link = comparison.links[id]
  @next_line[link.first] = link.second
  if comparison.number_of(link.second) is some(number) { @line_numbers.add(number) }

  if comparison.number_of(link.first) is some(number) {
    @line_numbers.add(number)
    @line_links.push((number, id))
  }
}

// A label counts, whether or not the index lists definitions.
pub fn Survey.use_count(self, symbol: Str) -> Int { @uses_per_symbol.get(symbol) else 0 }

// The link from the nearest lower line, if the listing doesn't have this one.
pub fn Survey.link_below(self, number: Int) -> LinkId? {
  if @line_numbers.has(number) { return none }
  lower = @line_links.partition_point(((start, _)) => start < number)
  (_, link) = try @line_links[..lower].last()
  link
}

// The break in the numbering where this line would be, if the listing doesn't have it.
pub fn Survey.gap_at(self, comparison: Comparison, line: Str) -> LinkId? {
  link = try @link_below(try line.parse_digits(10))
  if comparison.is_broken(link) { link } else { none }
}

pub fn Survey.has_unlisted_use(self, number: Str) -> Bool {
  number.parse_digits(10) is some(line) and @unlisted_per_line.has("{line}")
}
