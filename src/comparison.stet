// Rebuilds the index from the listing and compares it with the typed one, and works out what a
// reading would change.
import ./facts { Fact, fact_of }
import ./layout { Layout }
import ./transcription { Link, LinkId, Transcription, WordId }

// New spellings for some words.
pub type Reading = Map<WordId, Text>

// What a reading would do: the new fact of each link that it touches, and the change in each count.
pub data Change { facts: Map<LinkId, Fact?>, counts: Map<Fact, Int> }

pub type Comparison {
  layout: Layout,
  pub readonly links: List<Link>,
  pub readonly spellings: List<Text>,  // For each word.
  pub readonly facts: List<Fact?>,     // For each link.
  links_of: List<List<LinkId>>,        // For each word.
  counts: Map<Fact, Int>,              // How many links state each fact.
}

pub fn Comparison.new(typed: Transcription) -> Comparison {
  spellings = typed.words.map(word => word.text)
  facts = typed.links.map(link => {
    fact_of(link, spellings[link.first], spellings[link.second], typed.layout)
  })

  Comparison {
    layout: typed.layout,
    links: typed.links,
    links_of: links_by_word(typed.links, spellings.size),
    counts: tally(facts),
    spellings,
    facts,
  }
}

fn links_by_word(links: [Link], word_count: Size) -> List<List<LinkId>> {
  var links_of = List.filled(word_count, List<LinkId>())
  for id, link in links {
    links_of[link.first].push(id)
    links_of[link.second].push(id)
  }

  links_of
}

fn tally(facts: [Fact?]) -> Map<Fact, Int> {
  var counts = Map<Fact, Int>()
  for stated in facts {
    if stated is some(fact) { counts.increment(fact) }
  }

  counts
}

pub fn Comparison.number_of(self, word: WordId) -> Int? { @spellings[word].parse_digits(10) }

pub fn Comparison.is_stated(self, fact: Fact) -> Bool { (@counts.get(fact) else 0) > 0 }

pub fn Comparison.is_disagreement(self, fact: Fact) -> Bool {
  @is_stated(fact) and not (fact.counterpart() is some(other) and @is_stated(other))
}

pub fn Comparison.is_broken(self, link: LinkId) -> Bool {
  @facts[link] is some(fact) and @is_disagreement(fact)
}

// The links that state a disagreement.
pub fn Comparison.broken_links(self) -> List<LinkId> {
  var broken = List<LinkId>()
  for link in 0..@links.size {
    if @is_broken(link) { broken.push(link) }
  }

  broken
}

fn Comparison.fact_with(self, link: Link, reading: Reading) -> Fact? {
  first = reading.get(link.first) else @spellings[link.first]
  second = reading.get(link.second) else @spellings[link.second]
  fact_of(link, first, second, @layout)
}

// This visits only the links of the words that are reread, since it's called for every candidate.
pub fn Comparison.change(self, reading: Reading) -> Change {
  var facts = Map<LinkId, Fact?>(), counts = Map<Fact, Int>()
  for link in reading.keys().flat_map(word => @links_of[word]) {
    if facts.has(link) { continue }
    after = @fact_with(@links[link], reading)
    if @facts[link] is some(fact) { counts.get_or_insert(fact, 0) -= 1 }
    if after is some(fact) { counts.get_or_insert(fact, 0) += 1 }
    facts[link] = after
  }

  Change { facts, counts }
}

fn Comparison.is_stated_after(self, change: Change, fact: Fact) -> Bool {
  (@counts.get(fact) else 0) + (change.counts.get(fact) else 0) > 0
}

pub fn Comparison.is_disagreement_after(self, change: Change, fact: Fact) -> Bool {
  @is_stated_after(change, fact)
    and not (fact.counterpart() is some(other) and @is_stated_after(change, other))
}

// The only facts that can become disagreements, or stop being ones.
pub fn Change.affected(self) -> List<Fact> {
  @counts.keys() + @counts.keys().filter_map(fact => fact.counterpart())
}

// Whether the reading removes at least one disagreement without creating another.
pub fn Comparison.is_improved_by(self, reading: Reading) -> Bool {
  change = @change(reading)
  affected = change.affected()
  affected.any(fact => @is_disagreement(fact) and not @is_disagreement_after(change, fact))
    and affected.all(fact => @is_disagreement(fact) or not @is_disagreement_after(change, fact))
}

pub fn Comparison.apply(edit self, reading: Reading) {
  change = @change(reading)
  for word, spelling in reading { @spellings[word] = spelling }
  for link, fact in change.facts { @facts[link] = fact }
  for fact, difference in change.counts { @counts.get_or_insert(fact, 0) += difference }
}
