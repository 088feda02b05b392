// The conventions that a made-up printout follows. The defaults are README.md's.

pub table Step | setting: Str {
  one          | ""
  ten          | "[step 10]"
  uneven       | "[step any]"
}

// Where the number and the label begin, counting from 0. An indented number has object code
// after it.
pub table Margin | number_at: Int | label_at: Int {
  number_first   | 0              | 8
  indented       | 2              | 17
  number_last    | 80             | 1
}

// Where an entry has the line that defines its symbol.
pub type Definitions = in_order | marked_in_order | marked_ahead | first | unlisted

pub const registers: List<Text> = ["AC", "SP"]

pub data Dialect {
  step: Step = :one,
  margin: Margin = :number_first,
  is_narrow: Bool = false,  // The numbers and the longest labels fill their columns.
  has_comment_mark: Bool = false,
  has_slash_lines: Bool = false,
  has_prose: Bool = false,
  is_spaced: Bool = false,
  has_continued_lines: Bool = false,
  has_registers: Bool = false,
  has_digit_symbols: Bool = false,
  has_own_alphabet: Bool = false,
  definitions: Definitions = :in_order,
  has_addresses: Bool = false,   // Each symbol in the index has one after it.
  has_short_rows: Bool = false,  // An entry goes on in an indented row after two numbers.
  has_padded_entries: Bool = false,
}

pub const operation_width = 6
pub const operand_width = 37

pub fn Dialect.number_width(self) -> Int {
  if @is_narrow { 4 } else { 7 }
}

pub fn Dialect.label_width(self) -> Int {
  if @is_narrow { 5 } else { 10 }
}

pub fn Dialect.operation_at(self) -> Int { @margin.label_at + @label_width() + 1 }

pub fn Dialect.operand_at(self) -> Int { @operation_at() + operation_width + 1 }

pub fn Dialect.settings(self) -> List<Text> {
  number = columns(@margin.number_at, @number_width())
  label = columns(@margin.label_at, @label_width())
  operation = columns(@operation_at(), operation_width)
  operand = columns(@operand_at(), operand_width)
  choices: List<(Bool, Str)> = [
    (@step is not :one, @step.setting),
    (@has_comment_mark, "[comment ;]"),
    (@has_slash_lines, "[comment-line /]"),
    (@has_prose, "[prose TTL REM]"),
    (@is_spaced, "[operands spaced]"),
    (@has_continued_lines, "[lines continued]"),
    (@has_registers, "[ignore AC SP]"),
    (@has_digit_symbols, "[constants digits-only]"),
    (@has_own_alphabet, "[alphabet $A-Z0-9]"),
    (@definitions is :first, "[definitions first]"),
    (@definitions is :unlisted, "[definitions unlisted]"),
    (@has_addresses, "[skip 1]"),
  ]

  ["[columns number {number} label {label} operation {operation} operand {operand}]"]
    + choices.filter(each => each.0).map(each => "{each.1}")
}

fn columns(start: Int, width: Int) -> Text { "{start + 1}-{start + width}" }

pub fn Dialect.is_symbol(self, word: Str) -> Bool {
  if word.is_empty() or (@has_registers and registers.any(name => name == word)) { return false }
  if @has_digit_symbols { word.to_int() is none } else { not word[0].is_digit() }
}

pub fn Dialect.follows(self, earlier: Int, later: Int) -> Bool {
  match @step {
    :one => later == earlier + 1
    :ten => later == earlier + 10
    :uneven => later > earlier
  }
}

// Symbols are in the index's order if these are. What can't be made out comes last.
pub fn Dialect.rank(self, symbol: Str) -> List<Int> {
  letters = "ABCDEFGHIJKLMNOPQRSTUVWXYZ"
  order = if @has_own_alphabet { "${letters}0123456789?" } else { "0123456789{letters}?" }
  symbol.bytes.map(c => order.find(c) else panic("{symbol} isn't in the alphabet"))
}
