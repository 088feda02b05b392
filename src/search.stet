// Explains as many disagreements as it can, by taking the best readings first.
import ./candidates
import ./comparison { Comparison, Reading }
import ./evidence { Holders, Weighed }
import ./paper { Side }
import ./places { Places }
import ./survey { Survey }
import ./transcription { LinkId, LinkKind, Transcription, WordId }

// If one skipped line puts all the rest out, each round takes a few readings that uncover a few
// more, for thousands of rounds. So the search stops once it has made this much effort. A round
// counts 1 for each disagreement, and 1 for as many words as it can go through in the same time.
const max_effort = 300_000
const words_per_effort = 20

// The best reading in the other file for any of the same disagreements.
pub data Rival { word: WordId, weight: Int, spoiled: List<LinkKind> }

pub data Explanation { best: Weighed, rival: Rival? }

pub fn Explanation.possible_rival(self) -> Rival? {
  if @rival is some(rival) and rival.spoiled.is_empty() { rival } else { none }
}

pub spec fn is_unchecked(reading: Reading, typed: Transcription) -> Bool {
  every word, _ in reading { typed.is_unchecked(word) }
}

pub spec fn Explanation.is_unchecked(self, typed: Transcription) -> Bool {
  is_unchecked(@best.reading, typed) and if @rival is some(rival) { typed.is_unchecked(rival.word) }
}

pub type Search {
  pub readonly corrected: Comparison,  // With every explanation's reading applied.
  pub readonly explanations: List<Explanation> = [],
  holders: Holders,
  reread: Set<WordId> = Set(),
}

pub fn run(typed: Transcription, as_typed: Comparison, places: Places) -> Search {
  claim if as_typed.agrees_but_for(places.settled) { result.explanations.is_empty() }
  claim if result.explanations.is_empty() { identical(result.corrected, as_typed) }
  claim every each in result.explanations { each.is_unchecked(typed) }

  var search = Search { corrected: as_typed, holders: Map() }
  search.record_holders(as_typed.broken_links())

  // One reading can uncover another, as when a line's number and its symbol are both mistyped.
  var effort = 0
  loop {
    found = search.explanations.size
    effort += search.corrected.broken_links().size + typed.words.size / words_per_effort
    search.take_best_readings(typed, places)
    if search.explanations.size == found or effort > max_effort { return search }
  }
}

fn Search.record_holders(edit self, links: [LinkId]) {
  for link in links {
    if @corrected.facts[link] is some(fact) { @holders.get_or_insert(fact, []).push(link) }
  }
}

fn Search.take_best_readings(edit self, typed: Transcription, places: Places) {
  proved require every each in @explanations { each.is_unchecked(typed) }
  claim every each in @explanations { each.is_unchecked(typed) }
  claim @explanations.size >= (old @explanations).size
  claim if (old @corrected).agrees_but_for(places.settled) {
    @explanations.size == (old @explanations).size
  }

  claim if @explanations.size == (old @explanations).size { identical(@corrected, old @corrected) }

  // A reading of what's checked is dropped before the ranking, so that it can't be a rival either.
  survey = Survey(@corrected, typed.unlisted_labels)
  var ranked = candidates.propose(typed, @corrected, survey)
    .filter(reading => not reading.any((word, _) => typed.is_checked(word)))
    .map(reading => evidence.weigh(reading, typed, @corrected, survey, @holders))
  ranked.sort_by(each => (not each.spoiled.is_empty(), -each.weight()))

  prove every each in ranked {
    is_unchecked(each.reading, typed) and typed.is_unchecked(each.word)
  }

  var best_for = Map<(Side, LinkId), Int>()
  for rank, each in reverse ranked {
    for link in each.mended { best_for[(each.side, link)] = rank }
  }

  for candidate in ranked {
    invariant every each in @explanations { each.is_unchecked(typed) }
    invariant if (old @corrected).agrees_but_for(places.settled) {
      @explanations.size == (old @explanations).size
    }

    invariant if @explanations.size == (old @explanations).size {
      identical(@corrected, old @corrected)
    }

    if not candidate.spoiled.is_empty() { continue }

    // The readings before it may have mended the same links, or the other ends of its own.
    best = evidence.weigh(candidate.reading, typed, @corrected, survey, @holders)
    if not @is_worth_taking(best, places) { continue }

    other_side: Side = if best.side is :listing { :index } else { :listing }
    rival = best.mended.filter_map(link => best_for.get((other_side, link))).min().map(rank => {
      Rival {
        word: ranked[rank].word,
        weight: ranked[rank].weight(),
        spoiled: ranked[rank].spoiled,
      }
    })

    @accept(Explanation { best, rival })
  }
}

fn Search.is_worth_taking(self, candidate: Weighed, places: Places) -> Bool {
  // Otherwise an index's number could be read as a mere repeat of another.
  has_support =
    candidate.mended.any(link => candidate.side is :listing or @corrected.links[link].kind is :used)
  has_support
    and candidate.mended.any(link => not places.settled.has(link))
    and candidate.spoiled.is_empty()
    and candidate.weight() > 0
    and not candidate.reading.any((word, _) => @reread.has(word))
}

fn Search.accept(edit self, take explanation: Explanation) {
  reading = explanation.best.reading
  touched = @corrected.change(reading).facts.keys()
  @corrected.apply(reading)
  @record_holders(touched)
  @reread.extend(reading.keys())
  @explanations.push(explanation)
}
