// The places of each disagreement, and which of them are still to be checked against the paper.
// A place is a line, an entry or a [lost] line, and is known by its first word.
import ./comparison { Comparison }
import ./transcription { LinkId, Transcription, WordId }

// The count of a number's digits, and those digits without leading zeros. These sort as numbers do,
// even if they're too long for an Int.
type Magnitude = (Int, Text)

// Places that all count if one does. Thousands of disagreements may share thousands of places, so a
// disagreement only names their group.
type Group =
  | numbered(Magnitude)   // The lines with this number.
  | misnumbered(Text)     // The lines that have this in place of a number.
  | named(Text)           // The entries for this symbol.
  | sorted_as(List<Int>)  // The entries with this sort key, whatever their case.
  | lost_line(row: Int)

pub type Places {
  typed: read Transcription,
  pub readonly settled: Set<LinkId> = Set(),    // Disagreements whose places are all checked.
  unchecked: Map<Group, List<WordId>> = Map(),  // Each group's, in their file's order.
  magnitudes: List<Magnitude> = [],             // Of all the lines, in order.
  sort_keys: List<List<Int>> = [],              // Of all the entries, in order.
}

pub fn Places.new(typed: Transcription, as_typed: Comparison) -> Places {
  var places = Places { typed }

  // Without marks nothing is settled or moved, so nobody asks for a disagreement's places.
  if typed.checked.is_empty() { return places }

  for id, word in typed.words {
    if id == word.head { places.add(id) }
  }

  places.magnitudes.sort()
  places.sort_keys.sort()
  for link in as_typed.broken_links() {
    if places.first_unchecked(link) is none { places.settled.put(link) }
  }

  places
}

fn Places.add(edit self, head: WordId) {
  group = @group_of(head)
  if group is :lost_line(_) and @unchecked.has(group) { return }  // It has a word for each end.

  var groups: List<Group> = [group]
  if group is :numbered(magnitude) { @magnitudes.push(magnitude) }
  if group is :named(symbol) {
    key = @typed.layout.sort_key(symbol)
    @sort_keys.push(key)
    groups.push(:sorted_as(key))
  }

  for each in groups {
    edit unchecked = @unchecked.get_or_insert(each, [])
    if not @typed.is_checked(head) { unchecked.push(head) }
  }
}

// The group of the line, the entry or the [lost] line that this word is in.
fn Places.group_of(self, word: WordId) -> Group {
  head = @typed.words[@typed.words[word].head]
  match head.role {
    :lost_end => :lost_line(head.place.row)
    :entry_symbol => :named(head.text)
    _ if magnitude_of(head.text) is some(magnitude) => :numbered(magnitude)
    else => :misnumbered(head.text)
  }
}

fn magnitude_of(number: Str) -> Magnitude? {
  if not number.bytes.all(c => c.is_digit()) { return none }
  digits = number[number.skip(0, "0")..]
  (digits.size, "{digits}")
}

fn Places.groups_of(self, id: LinkId) -> List<Group> {
  link = @typed.links[id]
  sought = match link.kind {
    :used => @entries_for(@typed.words[link.first].text)
    :listed => @lines_for(@typed.words[link.second].text)
    :line_order | :symbol_order | :number_order => [@group_of(link.second)].list()
  }

  sought + [@group_of(link.first)]
}

fn Places.entries_for(self, symbol: Str) -> List<Group> {
  if @unchecked.has(Group.named(symbol)) { return [:named(symbol)] }
  nearest(@sort_keys, @typed.layout.sort_key(symbol)).map(key => Group.sorted_as(key))
}

fn Places.lines_for(self, number: Str) -> List<Group> {
  magnitude = magnitude_of(number) else return []
  nearest(@magnitudes, magnitude).map(each => Group.numbered(each))
}

// The item that equals `sought`, or else the nearest on each side of it.
fn nearest<T: Ordered + Equal + Copy>(sorted: [T], sought: T) -> [T] {
  at = sorted.partition_point(item => item < sought)
  if at < sorted.size and sorted[at] == sought { return sorted[at..at + 1] }
  sorted[max(at - 1, 0)..min(at + 1, sorted.size)]
}

// The listing's words come before the index's, so the lowest id is the first place.
pub fn Places.first_unchecked(self, link: LinkId) -> WordId? {
  @groups_of(link).filter_map(group => @unchecked[group].first()).min()
}

// The unchecked places of all these disagreements, with the listing's first.
pub fn Places.unchecked_of(self, links: [LinkId]) -> List<WordId> {
  groups = Set.of(links.flat_map(link => @groups_of(link))).keys()
  Set.of(groups.flat_map(group => @unchecked[group])).keys().sorted()
}

// The first [lost] line whose range has this number.
pub fn Places.lost_line_with(self, number: Str) -> WordId {
  page = @typed.lost_lines.first_where(each => each.has(number))
    else panic("a number is only set aside for a lost page")
  @unchecked[Group.lost_line(page.place.row)][0]
}
