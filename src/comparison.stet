// Rebuilds the index from the listing and compares it with the typed one, and works out what a
// reading would change.
import ./facts { Fact, fact_of }
import ./layout { Layout }
import ./transcription { Link, LinkId, Transcription, WordId }

// New spellings for some words.
pub type Reading = Map<WordId, Text>

// What a reading would do: the new fact of each link that it touches, and the change in each count.
pub data Change { facts: Map<LinkId, Fact?>, counts: Map<Fact, Int> }

pub type Comparison {
  layout: Layout,
  pub readonly links: List<Link>,
  pub readonly spellings: List<Text>,  // For each word.
  pub readonly facts: List<Fact?>,     // For each link.
  links_of: List<List<LinkId>>,        // For each word.
  counts: Map<Fact, Int>,              // How many links state each fact.
}
  claim @facts.size == @links.size and @links_of.size == @spellings.size
  claim every link in @links {
    link.first < @spellings.size and link.second < @spellings.size
  }
  claim every id, link in @links {
    @facts[id] == fact_of(link, @spellings[link.first], @spellings[link.second], @layout)
  }
  claim every id, link in @links {
    @links_of[link.first].has(id) and @links_of[link.second].has(id)
  }
  claim every fact: Fact {
    (@counts.get(fact) else 0) == @facts.count(each => each == fact)
  }

// What a disagreement is, given all that the two files state.
pub spec fn disagrees(stated: [Fact?], fact: Fact) -> Bool {
  stated.has(fact) and match fact {
    :used(reference) => not stated.has(:listed(reference))
    :listed(reference) => not stated.has(:used(reference))
    :out_of_order(_, _, _) => true
  }
}

// Whether the two files have no disagreement but those that these links state.
pub spec fn Comparison.agrees_but_for(self, settled: Set<LinkId>) -> Bool {
  every id in 0..@links.size {
    settled.has(id) or not (@facts[id] is some(fact) and disagrees(@facts, fact))
  }
}

// All that the two files would state if they were compared afresh with this reading.
pub spec fn Comparison.restated(self, reading: Reading) -> [Fact?] {
  @links.map(link => @fact_with(link, reading))
}

// At least one disagreement is removed, and no other is created.
pub spec fn is_improvement(before: [Fact?], after: [Fact?]) -> Bool {
  (any fact: Fact { disagrees(before, fact) and not disagrees(after, fact) }) and every fact: Fact {
    if disagrees(after, fact) { disagrees(before, fact) }
  }
}

pub fn Comparison.new(typed: Transcription) -> Comparison {
  claim result.links == typed.links and result.spellings == typed.words.map(word => word.text)
  claim result.layout == typed.layout

  spellings = typed.words.map(word => word.text)
  facts = typed.links.map(link => {
    fact_of(link, spellings[link.first], spellings[link.second], typed.layout)
  })

  Comparison {
    layout: typed.layout,
    links: typed.links,
    links_of: links_by_word(typed.links, spellings.size),
    counts: tally(facts),
    spellings,
    facts,
  }
}

fn links_by_word(links: [Link], word_count: Size) -> List<List<LinkId>> {
  claim result.size == word_count
  claim every id, link in links {
    link.first < word_count
      and link.second < word_count
      and result[link.first].has(id)
      and result[link.second].has(id)
  }

  var links_of = List.filled(word_count, List<LinkId>())
  for id, link in links {
    links_of[link.first].push(id)
    links_of[link.second].push(id)
  }

  links_of
}

fn tally(facts: [Fact?]) -> Map<Fact, Int> {
  claim every fact: Fact {
    (result.get(fact) else 0) == facts.count(each => each == fact)
  }

  var counts = Map<Fact, Int>()
  for stated in facts {
    if stated is some(fact) { counts.increment(fact) }
  }

  counts
}

pub fn Comparison.number_of(self, word: WordId) -> Int? { @spellings[word].parse_digits(10) }

pub fn Comparison.is_stated(self, fact: Fact) -> Bool { (@counts.get(fact) else 0) > 0 }

pub fn Comparison.is_disagreement(self, fact: Fact) -> Bool {
  claim result == disagrees(@facts, fact)

  @is_stated(fact) and not (fact.counterpart() is some(other) and @is_stated(other))
}

pub fn Comparison.is_broken(self, link: LinkId) -> Bool {
  @facts[link] is some(fact) and @is_disagreement(fact)
}

// The links that state a disagreement.
pub fn Comparison.broken_links(self) -> List<LinkId> {
  claim every link in result { link < @links.size and @is_broken(link) }
  claim every link in 0..@links.size {
    if @is_broken(link) { result.has(link) }
  }

  var broken = List<LinkId>()
  for link in 0..@links.size {
    if @is_broken(link) { broken.push(link) }
  }

  broken
}

fn Comparison.fact_with(self, link: Link, reading: Reading) -> Fact? {
  first = reading.get(link.first) else @spellings[link.first]
  second = reading.get(link.second) else @spellings[link.second]
  fact_of(link, first, second, @layout)
}

// This visits only the links of the words that are reread, since it's called for every candidate.
pub fn Comparison.change(self, reading: Reading) -> Change {
  claim every id, fact in @restated(reading) { fact == (result.facts.get(id) else @facts[id]) }
  claim every fact: Fact {
    (@counts.get(fact) else 0) + (result.counts.get(fact) else 0)
      == @restated(reading).count(each => each == fact)
  }

  var facts = Map<LinkId, Fact?>(), counts = Map<Fact, Int>()
  spec var so_far: [Fact?] = @facts
  touched = reading.keys().flat_map(word => @links_of[word])
  prove every id, link in @links {
    if reading.has(link.first) or reading.has(link.second) { touched.has(id) }
  }

  for at, link in touched {
    invariant every id in touched[..at] { facts.has(id) }
    invariant every id, fact in facts {
      id < @links.size and fact == @fact_with(@links[id], reading)
    }

    invariant so_far.size == @facts.size
    invariant every id, fact in so_far { fact == (facts.get(id) else @facts[id]) }
    invariant every fact: Fact {
      (@counts.get(fact) else 0) + (counts.get(fact) else 0) == so_far.count(each => each == fact)
    }

    if facts.has(link) { continue }
    after = @fact_with(@links[link], reading)
    if @facts[link] is some(fact) { counts.get_or_insert(fact, 0) -= 1 }
    if after is some(fact) { counts.get_or_insert(fact, 0) += 1 }
    spec so_far = so_far.with_item_at(link, after)
    facts[link] = after
  }

  prove every id, link in @links { so_far[id] == @fact_with(link, reading) } by {
    cases facts.has(id)
  }

  prove so_far == @restated(reading)

  Change { facts, counts }
}

fn Comparison.is_stated_after(self, change: Change, fact: Fact) -> Bool {
  (@counts.get(fact) else 0) + (change.counts.get(fact) else 0) > 0
}

pub fn Comparison.is_disagreement_after(self, change: Change, fact: Fact) -> Bool {
  @is_stated_after(change, fact)
    and not (fact.counterpart() is some(other) and @is_stated_after(change, other))
}

// The only facts that can become disagreements, or stop being ones.
pub fn Change.affected(self) -> List<Fact> {
  claim every fact: Fact {
    if @counts.has(fact) { result.has(fact) }
  }

  claim every fact: Fact {
    if fact.counterpart() is some(other) and @counts.has(other) { result.has(fact) }
  }

  @counts.keys() + @counts.keys().filter_map(fact => fact.counterpart())
}

// Whether the reading removes at least one disagreement without creating another.
pub fn Comparison.is_improved_by(self, reading: Reading) -> Bool {
  claim result == is_improvement(@facts, @restated(reading))

  change = @change(reading)
  affected = change.affected()
  spec after = @restated(reading)
  prove every fact: Fact { @is_stated_after(change, fact) == after.has(fact) }
  prove every fact: Fact {
    @is_disagreement_after(change, fact) == disagrees(after, fact)
  }

  prove every fact: Fact {
    affected.has(fact) or disagrees(after, fact) == disagrees(@facts, fact)
  }

  affected.any(fact => @is_disagreement(fact) and not @is_disagreement_after(change, fact))
    and affected.all(fact => @is_disagreement(fact) or not @is_disagreement_after(change, fact))
}

pub fn Comparison.apply(edit self, reading: Reading) {
  change = @change(reading)
  spec after = @restated(reading)
  overwrite(edit @spellings, reading)
  overwrite(edit @facts, change.facts)
  add_counts(edit @counts, change.counts)
  prove @facts == after
}

fn overwrite<T: Copy + Owned>(edit items: List<T>, replacements: Map<Size, T>) {
  claim items.size == (old items).size
  claim every at, item in items { identical(item, replacements.get(at) else (old items)[at]) }

  for at, item in replacements {
    invariant every i, each in items {
      identical(
        each,
        if _rest.has(i) { (old items)[i] } else { replacements.get(i) else (old items)[i] },
      )
    }

    items[at] = item
  }
}

fn add_counts(edit counts: Map<Fact, Int>, differences: Map<Fact, Int>) {
  claim every fact: Fact {
    (counts.get(fact) else 0) == ((old counts).get(fact) else 0) + (differences.get(fact) else 0)
  }

  for fact, difference in differences { counts.get_or_insert(fact, 0) += difference }
}
