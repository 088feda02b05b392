// Turns the search's guesses into findings. Only here does a reading become a suggestion.
import graph
import ./comparison { Comparison, Reading }
import ./leftovers { Leftover }
import ./paper { Side }
import ./places { Places }
import ./search { Explanation }
import ./suspects { Cause }
import ./transcription { LinkId, Transcription, WordId }

// Which file is more likely wrong.
pub type Verdict = one(Side) | either | both

pub type Basis = explained(List<Explanation>) | unexplained(Cause)

pub data Finding {
  verdict: Verdict,
  words: List<WordId>,      // Where to look.
  otherwise: List<WordId>,  // Where to look next, if those were typed correctly.
  basis: Basis,
  links: List<LinkId>,  // The disagreements that it accounts for.
  suggestion: Reading? = none,
}

// A suggested reading removes at least one disagreement without creating another.
spec fn keeps_the_rule(finding: Finding, as_typed: Comparison) -> Bool {
  reading = finding.suggestion else return true
  comparison.is_improvement(as_typed.facts, as_typed.restated(reading))
}

// Nothing that's checked is given as a place to inspect, or changed by a suggestion.
spec fn leaves_checked_alone(finding: Finding, typed: Transcription) -> Bool {
  (every word in finding.words { typed.is_unchecked(word) })
    and (every word in finding.otherwise { typed.is_unchecked(word) })
    and if finding.suggestion is some(reading) { search.is_unchecked(reading, typed) }
}

// Returns the findings in the order of the pages, with the listing's first.
pub fn find(typed: Transcription, as_typed: Comparison, places: Places) -> List<Finding> {
  proved require identical(places.typed, typed)
  claim every finding in result { keeps_the_rule(finding, as_typed) }
  claim every finding in result { leaves_checked_alone(finding, typed) }
  claim every finding in result {
    every link in finding.links { not places.settled.has(link) }
  }

  // Files are passed as clean just if every disagreement that they have is settled.
  claim result.is_empty() == as_typed.agrees_but_for(places.settled)

  searched = search.run(typed, as_typed, places)
  groups = entangled(searched.explanations, as_typed)
  batched = groups.flat_map(group => batches(group, typed, as_typed))
  prove every batch in batched {
    every each in batch { each.is_unchecked(typed) }
  }

  explained = batched.map(batch => from_explanations(batch, typed, as_typed, places))
  prove every finding in explained { leaves_checked_alone(finding, typed) }
  unexplained =
    leftovers.gather(typed, searched.corrected, places).map(leftover => from_leftover(leftover))
  prove every finding in unexplained { leaves_checked_alone(finding, typed) }

  (explained + unexplained).sorted_by(finding => typed.typing_order(finding.words[0]))
}

// Groups the explanations that touch or mend the same links, directly or through others.
fn entangled(explanations: [Explanation], as_typed: Comparison) -> List<List<Explanation>> {
  claim result.is_empty() == explanations.is_empty()
  claim every group in result { not group.is_empty() }
  claim every group in result {
    every each in group { explanations.has(each) }
  }

  var sets = graph.UnionFind(), first_to_touch = Map<LinkId, Int>()
  for at, each in explanations {
    for link in as_typed.change(each.best.reading).facts.keys() + each.best.mended {
      _ = sets.union(at, first_to_touch.get_or_insert(link, at))
    }
  }

  var groups = Map<Int, List<Explanation>>()
  for at, each in explanations { groups.get_or_insert(sets.find(at), []).push(each) }
  groups.values()
}

// Readings are suggested one at a time, unless some only work together.
fn batches(
  group: [Explanation],
  typed: Transcription,
  as_typed: Comparison,
) -> List<List<Explanation>> {
  claim group.is_empty() or not result.is_empty()
  claim every batch in result {
    every each in batch { group.has(each) }
  }

  work_alone = group.all(each => can_suggest(each.best.reading, typed, as_typed))
  if not work_alone and can_suggest(joint_reading(group), typed, as_typed) { return [group.list()] }
  group.map(each => [each])
}

fn can_suggest(reading: Reading, typed: Transcription, as_typed: Comparison) -> Bool {
  typed.has_room_for(reading.into_list())
    and as_typed.is_improved_by(reading)
    and not typed.hazards.rule_out(reading, typed.words, typed.cuts)
}

fn joint_reading(batch: [Explanation]) -> Reading {
  claim every word, _ in result {
    any each in batch { each.best.reading.has(word) }
  }

  Map.of_pairs(batch.flat_map(each => each.best.reading.into_list()).sorted())
}

fn from_explanations(
  batch: [Explanation],
  typed: Transcription,
  as_typed: Comparison,
  places: Places,
) -> Finding {
  claim keeps_the_rule(result, as_typed)
  claim if (every each in batch { each.is_unchecked(typed) }) {
    leaves_checked_alone(result, typed)
  }

  claim every link in result.links { not places.settled.has(link) }

  reading = joint_reading(batch)
  verdicts = batch.map(each => verdict_on(each))
  Finding {
    verdict: if verdicts.all(verdict => verdict == verdicts[0]) {
      verdicts[0]
    } else if verdicts.has(:either) {
      :either
    } else {
      :both
    },
    words: reading.keys(),
    otherwise: batch.filter_map(each => each.possible_rival()?.word),
    basis: :explained(batch.list()),
    links: batch
      .flat_map(each => each.best.mended)
      .filter(link => not places.settled.has(link))
      .sorted(),
    suggestion: if can_suggest(reading, typed, as_typed) { reading } else { none },
  }
}

fn verdict_on(explanation: Explanation) -> Verdict {
  is_tied =
    explanation.possible_rival() is some(rival) and rival.weight >= explanation.best.weight()
  if is_tied { :either } else { :one(explanation.best.side) }
}

fn from_leftover(leftover: Leftover) -> Finding {
  Finding {
    verdict: if leftover.suspect.cause.side is some(side) { :one(side) } else { :either },
    words: leftover.words,
    otherwise: leftover.others,
    basis: :unexplained(leftover.suspect.cause),
    links: leftover.links.sorted(),
  }
}
