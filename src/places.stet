// The places of each disagreement, and which of them are still to be checked against the paper.
// A place is a line, an entry or a [lost] line, and is known by its first word.
import ./comparison { Comparison }
import ./transcription { Link, LinkId, Transcription, WordId }

// The count of a number's digits, and those digits without leading zeros. These sort as numbers do,
// even if they're too long for an Int.
type Magnitude = (Int, Text)

// Places that all count if one does. Thousands of disagreements may share thousands of places, so a
// disagreement only names their group.
type Group =
  | numbered(Magnitude)   // The lines with this number.
  | misnumbered(Text)     // The lines that have this in place of a number.
  | named(Text)           // The entries for this symbol.
  | sorted_as(List<Int>)  // The entries with this sort key, whatever their case.
  | lost_line(row: Int)

pub type Places {
  pub readonly typed: read Transcription,
  pub readonly settled: Set<LinkId> = Set(),    // Disagreements whose places are all checked.
  unchecked: Map<Group, List<WordId>> = Map(),  // Each group's, in their file's order.
  magnitudes: List<Magnitude> = [],             // Of all the lines, in order.
  sort_keys: List<List<Int>> = [],              // Of all the entries, in order.
}
  claim every _, heads in @unchecked {
    every head in heads { @typed.is_unchecked(head) }
  }

// Whether this is the line or the entry that states the link, or the one that should bear it out.
spec fn is_plain_place(head: WordId, link: Link, typed: Transcription) -> Bool {
  place = typed.words.get(head) else return false
  first = typed.words.get(link.first) else return false
  second = typed.words.get(link.second) else return false
  head == first.head or match link.kind {
    :used => place.role is :entry_symbol and place.text == first.text
    :listed => place.role is :line_number
      and magnitude_of(second.text) is some(number)
      and magnitude_of(place.text) == number
    :line_order | :symbol_order | :number_order => head == second.head
  }
}

spec fn is_plainly_checked(id: LinkId, typed: Transcription) -> Bool {
  link = typed.links.get(id) else return false
  every head, word in typed.words {
    if head == word.head and is_plain_place(head, link, typed) { typed.checked.has(head) }
  }
}

// Whether the line or entry that begins at this word is checked, or else keeps its group open.
spec fn Places.accounts_for(self, head: WordId) -> Bool {
  head < @typed.words.size
    and (@typed.words[head].head != head
      or (@unchecked.get(@group_of(head)) is some(heads)
        and (@typed.checked.has(head) or heads.size > 0)))
}

pub fn Places.new(typed: Transcription, as_typed: Comparison) -> Places {
  claim identical(result.typed, typed)
  claim if typed.checked.is_empty() { result.settled.is_empty() }

  // Marks elsewhere never settle a disagreement.
  claim every link in result.settled { is_plainly_checked(link, typed) }

  var places = Places { typed }

  // Without marks nothing is settled or moved, so nobody asks for a disagreement's places.
  if typed.checked.is_empty() { return places }

  for id, word in typed.words {
    invariant every done in 0..id { places.accounts_for(done) }

    if id == word.head { places.add(id) }
  }

  places.magnitudes.sort()
  places.sort_keys.sort()
  for link in as_typed.broken_links() {
    invariant every head in 0..typed.words.size { places.accounts_for(head) }

    if places.first_unchecked(link) is none { places.settled.put(link) }
  }

  places
}

fn Places.add(edit self, head: WordId) {
  claim identical(@typed, old @typed) and identical(@settled, old @settled)
  claim @accounts_for(head)
  claim every other in 0..@typed.words.size {
    if (old self).accounts_for(other) { @accounts_for(other) }
  }

  group = @group_of(head)
  var groups: List<Group> = [group]
  if group is :numbered(magnitude) { @magnitudes.push(magnitude) }
  if group is :named(symbol) {
    key = @typed.layout.sort_key(symbol)
    @sort_keys.push(key)
    groups.push(:sorted_as(key))
  }

  for each in groups {
    edit unchecked = @unchecked.get_or_insert(each, [])
    is_repeat = each is :lost_line(_) and not unchecked.is_empty()  // It has a word for each end.
    if not @typed.is_checked(head) and not is_repeat { unchecked.push(head) }
  }
}

// The group of the line, the entry or the [lost] line that this word is in.
fn Places.group_of(self, word: WordId) -> Group {
  head = @typed.words[@typed.words[word].head]
  match head.role {
    :lost_end => :lost_line(head.place.row)
    :entry_symbol => :named(head.text)
    _ if magnitude_of(head.text) is some(magnitude) => :numbered(magnitude)
    else => :misnumbered(head.text)
  }
}

fn magnitude_of(number: Str) -> Magnitude? {
  if not number.bytes.all(c => c.is_digit()) { return none }
  digits = number[number.skip(0, "0")..]
  (digits.size, "{digits}")
}

fn Places.groups_of(self, id: LinkId) -> List<Group> {
  link = @typed.links[id]
  sought = match link.kind {
    :used => @entries_for(@typed.words[link.first].text)
    :listed => @lines_for(@typed.words[link.second].text)
    :line_order | :symbol_order | :number_order => [@group_of(link.second)].list()
  }

  sought + [@group_of(link.first)]
}

fn Places.entries_for(self, symbol: Str) -> List<Group> {
  if @unchecked.has(Group.named(symbol)) { return [:named(symbol)] }
  nearest(@sort_keys, @typed.layout.sort_key(symbol)).map(key => Group.sorted_as(key))
}

fn Places.lines_for(self, number: Str) -> List<Group> {
  magnitude = magnitude_of(number) else return []
  if @unchecked.has(Group.numbered(magnitude)) { return [:numbered(magnitude)] }
  nearest(@magnitudes, magnitude).map(each => Group.numbered(each))
}

// The item that equals `sought`, or else the nearest on each side of it.
fn nearest<T: Ordered + Equal + Copy>(sorted: [T], sought: T) -> [T] {
  at = sorted.partition_point(item => item < sought)
  if at < sorted.size and sorted[at] == sought { return sorted[at..at + 1] }
  sorted[max(at - 1, 0)..min(at + 1, sorted.size)]
}

// The listing's words come before the index's, so the lowest id is the first place.
pub fn Places.first_unchecked(self, link: LinkId) -> WordId? {
  claim if result is some(head) { @typed.is_unchecked(head) }
  claim if result is none and (every head in 0..@typed.words.size { @accounts_for(head) }) {
    is_plainly_checked(link, @typed)
  }

  @groups_of(link).filter_map(group => @unchecked[group].first()).min()
}

// The unchecked places of all these disagreements, with the listing's first.
pub fn Places.unchecked_of(self, links: [LinkId]) -> List<WordId> {
  claim every head in result { @typed.is_unchecked(head) }

  groups = Set.of(links.flat_map(link => @groups_of(link))).keys()
  Set.of(groups.flat_map(group => @unchecked[group])).keys().sorted()
}

// The first [lost] line whose range has this number.
pub fn Places.lost_line_with(self, number: Str) -> WordId {
  claim @typed.is_unchecked(result)

  page = @typed.lost_lines.first_where(each => each.has(number))
    else panic("a number is only set aside for a lost page")
  @unchecked[Group.lost_line(page.place.row)][0]
}
