// Rebuilds the index from the listing, and compares it with the typed one.
import ./facts { Fact, fact_of }
import ./layout { Layout }
import ./transcription { Link, LinkId, Transcription }

pub type Comparison {
  layout: Layout,
  pub readonly links: List<Link>,
  pub readonly spellings: List<Text>,  // For each word.
  pub readonly facts: List<Fact?>,     // For each link.
  counts: Map<Fact, Int>,              // How many links state each fact.
}

pub fn Comparison.new(typed: Transcription) -> Comparison {
  spellings = typed.words.map(word => word.text)
  facts = typed.links.map(link => {
    fact_of(link, spellings[link.first], spellings[link.second], typed.layout)
  })

  Comparison { layout: typed.layout, links: typed.links, spellings, counts: tally(facts), facts }
}

fn tally(facts: [Fact?]) -> Map<Fact, Int> {
  var counts = Map<Fact, Int>()
  for stated in facts {
    if stated is some(fact) { counts.increment(fact) }
  }

  counts
}

pub fn Comparison.is_stated(self, fact: Fact) -> Bool { (@counts.get(fact) else 0) > 0 }

pub fn Comparison.is_disagreement(self, fact: Fact) -> Bool {
  @is_stated(fact) and not (fact.counterpart() is some(other) and @is_stated(other))
}

pub fn Comparison.is_broken(self, link: LinkId) -> Bool {
  @facts[link] is some(fact) and @is_disagreement(fact)
}

// The links that state a disagreement.
pub fn Comparison.broken_links(self) -> List<LinkId> {
  var broken = List<LinkId>()
  for link in 0..@links.size {
    if @is_broken(link) { broken.push(link) }
  }

  broken
}
