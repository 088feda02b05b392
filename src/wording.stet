// The sentences of the report.
import ./evidence { Clue }
import ./findings { Finding, Verdict }
import ./search { Explanation }
import ./slips { Slip }
import ./suspects { Cause }
import ./transcription { Link, LinkId, LinkKind, Transcription, Word }

pub fn verdict(judged: Verdict) -> Text {
  match judged {
    :one(side) => "The {side.name} is more likely wrong."
    :either => "The listing and the index are equally likely to be wrong."
    :both => "The listing and the index are both likely to be wrong."
  }
}

pub fn reasons(finding: Finding, typed: Transcription) -> List<Text> {
  match finding.basis {
    :unexplained(cause) => [cause_reason(cause)]
    :explained(_) if finding.suggestion is none => [
      "It looks mistyped, but its likeliest reading would create another disagreement.",
    ]
    :explained(explanations) => Set.of(explanations.flat_map(each => support(each, typed))).keys()
  }
}

const likelier_is_checked = "The likelier place is already checked."

table cause_reason(cause: Cause) -> Str {
  :numbering      => "A line may have been skipped, repeated or misnumbered here."
  :misaligned     => "A word or the number runs outside its columns, so only a part of it was read."
  :starts_late    => "The index refers to earlier lines, so the listing's start may be missing."
  :ends_early     => "The index refers to later lines, so the listing's end may be missing."
  :dropped_line   => "The index refers to lines that would be here, so they may have been skipped."
  :dropped_use    => "A symbol may be missing here, or typed outside its columns or in a comment."
  :stray_word     => "This word is on no other line, and has no entry in the index."
  :entry_or_use   => "The listing has a similar symbol on this line, in a lost page's range."
  :mistyped_entry => "The listing has a similar symbol on its lines, in a lost page's range."
  :dropped_number => "A number may have been left out of this entry."
  :dropped_entry  => "An entry may be missing near here. If the paper has none, [ignore] the name."
  :no_such_line   => "The listing has no such line."
  :entry_order    => "An entry may be mistyped or misplaced. If the paper is so, set [alphabet]."
  :number_order   => "A number may be mistyped or misplaced."
  :moved_to_line  => likelier_is_checked
  :moved_to_entry => likelier_is_checked
}

fn support(explanation: Explanation, typed: Transcription) -> List<Text> {
  best = explanation.best
  typed_as = typed.words[best.word].text
  var sentences: List<Text> = [slip_reason(best.slip)]
  for link in best.mended {
    kind = typed.links[link].kind
    if kind is not (:used | :listed) { sentences.push_unique("It restores {kept_by(kind)}.") }
  }

  for clue in best.clues {
    if clue_reason(clue, typed_as, best.reading[best.word]) is some(reason) {
      sentences.push(reason)
    }
  }

  if explanation.rival is some(rival) {
    other = typed.words[rival.word].place.side.name
    if rival.spoiled.first() is some(kind) {
      sentences.push("Changing the {other} instead would break {kept_by(kind)}.")
    } else if rival.weight < best.weight() {
      sentences.push("A slip in the {other} fits less well.")
    }
  }

  sentences
}

table kept_by(kind: LinkKind) -> Str {
  :used or :listed => "references that now agree"
  :line_order      => "the line numbering"
  :symbol_order    => "the alphabetical order"
  :number_order    => "the order of the entry's numbers"
}

fn slip_reason(slip: Slip) -> Text {
  match slip {
    :lookalikes(pairs) => "{pairs.map(((a, b)) => "{a} looks like {b}").join(", and ")}."
    :unread => "It fills in what couldn't be made out."
    :swapped => "Two characters are swapped."
    :wrong_char => "Just one character differs."
    :extra_char => "There's one character too many."
    :missing_char => "One character is missing."
    :unlike => "The two aren't alike, but this reading fits the place."
  }
}

fn clue_reason(clue: Clue, typed_as: Str, read_as: Str) -> Text? {
  match clue {
    :reading_is_used_elsewhere => "{read_as} is on other lines of the listing."
    :typed_looks_odd => "{typed_as} is an odd spelling for a symbol."
    :typed_is_used_elsewhere | :reading_looks_odd | :listing_is_in_doubt_there => none
  }
}

// Describes the links as they were typed, with one sentence for all of a symbol's lines.
pub fn disagreements(ids: [LinkId], typed: Transcription) -> List<Text> {
  groups = ids.map(id => typed.links[id]).group_by(link => {
    is_reference = link.kind is :used | :listed
    (link.kind, typed.words[link.first].text, if is_reference { 0 } else { link.first })
  })

  groups.values().map(links => disagreement(links, typed))
}

fn disagreement(links: [Link], typed: Transcription) -> Text {
  first = typed.words[links[0].first]
  second = typed.words[links[0].second]
  numbers = links.map(link => typed.words[link.second].text)
  lines = "{if numbers.size == 1 { "line" } else { "lines" }} {numbers.join(", ")}"
  match links[0].kind {
    :used => "The listing has {first.text} on {lines}, but the index doesn't."
    :listed => "The index has {first.text} on {lines}, but the listing doesn't."
    :line_order => "Line {line_name(second)} follows line {line_name(first)}."
    :symbol_order => "The index has {first.text} before {second.text}."
    :number_order =>
      "The entry {typed.words[first.head].text} has {first.text} before {second.text}."
  }
}

fn line_name(word: Word) -> Text {
  if word.role is :lost_end { "{word.text} (on lost page {word.place.page})" } else { word.text }
}

pub fn ordinal(position: Int) -> Text {
  ending = match position % 10 {
    _ if position % 100 is 11..=13 => "th"
    1 => "st"
    2 => "nd"
    3 => "rd"
    else => "th"
  }

  "{position}{ending}"
}

expect [1, 2, 3, 4, 11, 21].map(n => ordinal(n)).join(" ") == "1st 2nd 3rd 4th 11th 21st"
