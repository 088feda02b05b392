// Weighs a proposed reading: what it would mend, what it would spoil, and how believable it is.
import ./comparison { Comparison, Reading }
import ./facts { Fact }
import ./paper { Side }
import ./slips { Slip }
import ./survey { Survey }
import ./transcription { LinkId, LinkKind, Transcription, WordId }

const weight_per_mended_link = 4

pub table Clue              | weight: Int {
  reading_is_used_elsewhere | 2
  typed_is_used_elsewhere   | -2
  typed_looks_odd           | 2
  reading_looks_odd         | -2
  // The index's number names a line that's missing from the listing, or has an unlisted use.
  listing_is_in_doubt_there | -7
}

pub data Weighed {
  reading: Reading,
  word: WordId,  // The first that's reread.
  side: Side,
  slip: Slip,
  clues: List<Clue>,
  mended: List<LinkId>,
  spoiled: List<LinkKind>,  // What agrees now, and wouldn't.
}

pub fn Weighed.weight(self) -> Int {
  further_words = @reading.size - 1
  weight_per_mended_link * @mended.size
    + @clues.sum(clue => clue.weight)
    - @slip.cost()
    - further_words
}

// The links that state, or once stated, each disagreement.
pub type Holders = Map<Fact, List<LinkId>>

pub fn weigh(
  reading: Reading,
  typed: Transcription,
  comparison: Comparison,
  survey: Survey,
  holders: Holders,
) -> Weighed {
  claim identical(result.reading, reading) and reading.has(result.word)
  claim every link in result.mended { link < comparison.links.size and comparison.is_broken(link) }

  change = comparison.change(reading)
  var mended = Set<LinkId>(), spoiled = List<LinkKind>()
  for link, after in change.facts {
    will_be_broken = after is some(fact) and comparison.is_disagreement_after(change, fact)
    if comparison.is_broken(link) and not will_be_broken { mended.add(link) }
    if not comparison.is_broken(link) and will_be_broken {
      spoiled.push_unique(comparison.links[link].kind)
    }
  }

  // Other links are affected by gaining or losing their counterparts.
  for fact in change.affected() {
    if not comparison.is_stated(fact) { continue }
    if comparison.is_disagreement_after(change, fact) {
      if not comparison.is_disagreement(fact) {
        spoiled.push_unique(if fact is :used(_) { :used } else { :listed })
      }
    } else if comparison.is_disagreement(fact) {
      mended.extend(
        holders[fact].filter(link => comparison.facts[link] == fact and not change.facts.has(link))
      )
    }
  }

  word = reading.key_at(0)
  Weighed {
    reading,
    word,
    side: typed.words[word].place.side,
    slip: slips.between(comparison.spellings[word], reading[word]),
    clues: Clue.all.filter(clue => applies(clue, word, reading[word], typed, comparison, survey)),
    mended: mended.keys().sorted(),
    spoiled,
  }
}

fn applies(
  clue: Clue,
  word: WordId,
  read_as: Str,
  typed: Transcription,
  comparison: Comparison,
  survey: Survey,
) -> Bool {
  spelling = comparison.spellings[word]
  role = typed.words[word].role
  is_use = role is :label | :operand
  is_symbol = is_use or role is :entry_symbol
  match clue {
    :reading_is_used_elsewhere => is_use and survey.use_count(read_as) > 0
    :typed_is_used_elsewhere => is_use and survey.use_count(spelling) > 1
    :typed_looks_odd => is_symbol and slips.looks_odd(spelling) and not slips.looks_odd(read_as)
    :reading_looks_odd => is_symbol and slips.looks_odd(read_as) and not slips.looks_odd(spelling)
    :listing_is_in_doubt_there => role is :entry_number
      and (survey.has_unlisted_use(spelling) or survey.gap_at(comparison, spelling) is not none)
  }
}
