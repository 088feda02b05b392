// How the printout is laid out. The settings at the top of the listing describe it.

import unicode

// A run of columns. `start` counts from 0, and `end` is just past the last one.
pub data Columns { start: Int, end: Int } where 0 <= start < end

pub data Fields { number: Columns, label: Columns, operation: Columns, operand: Columns }
  where label.end <= operation.start, operation.end <= operand.start

// Where an index entry gives the line that defines its symbol.
pub type Definitions = among | first | unlisted

pub data Layout {
  fields: Fields? = none,
  step: Int? = 1,  // None means that the line numbers only have to rise.
  comment_line_marks: List<Char> = ['*'],
  comment_marks: List<Char> = [],
  prose_operations: List<Text> = [],
  has_spaced_operands: Bool = false,
  has_continued_lines: Bool = false,
  has_digit_only_constants: Bool = false,
  ignored: List<Text> = [],
  alphabet: List<Char> = "0123456789ABCDEFGHIJKLMNOPQRSTUVWXYZ".char_list(),
  definitions: Definitions = :among,
  skipped_index_words: Int = 0,
}

pub data BadSetting { message: Text }

// Applies a setting, given the words between its brackets.
pub fn Layout.set(edit self, words: [Str]) {
  match words {
    ["columns", ..] => @fields = parse_fields(words[1..]) else fail BadSetting {
      message: "expected columns that don't overlap, as in "
        + "[columns number 1-4 label 7-12 operation 14-18 operand 20-40]",
    }
    ["step", "any"] => @step = none
    ["step", size] if size.parse_digits(10) is some(step) and step > 0 => @step = step
    ["comment-line", _, ..] => @comment_line_marks = parse_marks(words[1..])
    ["comment", _, ..] => @comment_marks.append(parse_marks(words[1..]))
    ["prose", _, ..] => for name in words[1..] { @prose_operations.push(name.upper_ascii()) }
    ["operands", "spaced"] => @has_spaced_operands = true
    ["lines", "continued"] => @has_continued_lines = true
    ["constants", "digits-only"] => @has_digit_only_constants = true
    ["ignore", _, ..] => for name in words[1..] { @ignored.push(name) }
    ["alphabet", letters] => @alphabet = parse_alphabet(letters)
    ["definitions", name] if Definitions.from_name(name) is some(place) => @definitions = place
    ["skip", words_to_skip] if words_to_skip.parse_digits(10) is some(count) => {
      @skipped_index_words = count
    }
    else => fail BadSetting { message: "[{words.join(" ")}] isn't a setting that I know" }
  }
}

fn parse_fields(words: [Str]) -> Fields? {
  if words is not ["number", _, "label", _, "operation", _, "operand", _] { return none }
  number = try parse_columns(words[1])
  label = try parse_columns(words[3])
  operation = try parse_columns(words[5])
  operand = try parse_columns(words[7])
  if label.end > operation.start or operation.end > operand.start { return none }
  if number.end > label.start and number.start < operand.end { return none }
  Fields { number, label, operation, operand }
}

fn parse_columns(text: Str) -> Columns? {
  (first_digits, some(last_digits)) = text.cut('-') else return none
  first = try first_digits.parse_digits(10)
  last = try last_digits.parse_digits(10)
  if 1 <= first <= last { Columns { start: first - 1, end: last } } else { none }
}

fn parse_marks(words: [Str]) -> List<Char> {
  words.map(word => {
    [mark] = word.char_list()[..]
      else fail BadSetting { message: "a comment mark is one character, and {word} is longer" }

    mark
  })
}

fn parse_alphabet(text: Str) -> List<Char> {
  letters = text.upper_ascii().replace("A-Z", "ABCDEFGHIJKLMNOPQRSTUVWXYZ")
  alphabet = letters.replace("0-9", "0123456789").char_list()
  if not "ABCDEFGHIJKLMNOPQRSTUVWXYZ0123456789".char_list().all(c => alphabet.has(c)) {
    fail BadSetting { message: "an alphabet has all of A-Z and 0-9, as in [alphabet $A-Z0-9]" }
  }

  alphabet
}

pub fn Layout.begins_comment(self, c: Char) -> Bool {
  @comment_line_marks.has(c) or @comment_marks.has(c)
}

// What a typist writes for a character that can't be made out.
pub const illegible: Char = '?'

// Letters outside the alphabet count too, so that a mistyped one doesn't split its word in two.
pub fn Layout.is_word_char(self, c: Char) -> Bool {
  c == illegible or unicode.is_letter(c) or @alphabet.has(c)
}

// Whether the printed index would list this word, as it doesn't a constant or a register.
pub fn Layout.is_symbol(self, word: Str) -> Bool {
  digits = if @has_digit_only_constants { word.bytes } else { word.bytes.first_items(1) }
  not digits.all(byte => byte.is_digit()) and not @ignored.any(name => name == word)
}

// Whether `earlier` may come before `later` in the index. Case is ignored.
pub fn Layout.is_alphabetical(self, earlier: Str, later: Str) -> Bool {
  @sort_key(earlier) <= @sort_key(later)
}

pub fn Layout.sort_key(self, name: Str) -> List<Int> {
  name.char_list().map(c => @alphabet.find(c.upper_ascii()) else (@alphabet.size + Int(c)))
}
