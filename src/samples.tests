// A small program, faithfully typed, for other tests to put mistakes into.
import ./comparison { Comparison }
import ./findings { Finding }
import ./index
import ./listing
import ./places { Places }
import ./transcription { Transcription }

// First rows for the listings that tests write out themselves.
pub const usual_columns = "[columns number 1-4 label 7-12 operation 14-18 operand 20-50]\n"
pub const wide_columns = "[columns number 1-4 label 7-14 operation 16-20 operand 22-71]\n"

pub const listing_text = """
  [columns number 1-4 label 6-11 operation 13-16 operand 18-40]
  [page 1]
  0010 * ADD UP A TABLE, AND KEEP A COUNT
  0011 START  LXA  COUNT,1
  0012 LOOP   ADD  TABLE,1     NOT THE TOTAL YET
  0013        STO  TEMP1
  0014        TIX  LOOP,1,10
  [page 2]
  0015        CLA  TEMP1
  0016        DIV  COUNT
  0017        STO  TEMP2
  0018        TRA  OUT
  [page 3]
  0019 OUT    HLT
  0020 COUNT  DEC  10
  0021 TABLE  BSS  10
  0022 TEMP1  BSS  1
  0023 TEMP2  BSS  1
  """

pub const index_text = """
  [page 4]
  COUNT  20* 11 16
  LOOP   12* 14
  OUT    19* 18
  [page 5]
  START  11*
  TABLE  21* 12
  TEMP1  22* 13 15
  TEMP2  23* 17
  """

pub data Typed { listing: Text = listing_text, index: Text = index_text }

// Makes each replacement in the one file that has its text.
pub fn mistyped(slips: [(Str, Str)]) -> Typed {
  var typed = Typed {}
  for (right, wrong) in slips {
    expect typed.listing.count(right) + typed.index.count(right) == 1
    typed = Typed {
      listing: typed.listing.replace(right, wrong),
      index: typed.index.replace(right, wrong),
    }
  }

  typed
}

// Puts a mark below each row that ends like this.
pub fn Typed.with_marks(self, endings: [Str]) -> Typed {
  var typed = Typed { listing: "{@listing}\n", index: "{@index}\n" }
  for ending in endings {
    expect typed.listing.count("{ending}\n") + typed.index.count("{ending}\n") == 1
    typed = Typed {
      listing: typed.listing.replace("{ending}\n", "{ending}\n[checked]\n"),
      index: typed.index.replace("{ending}\n", "{ending}\n[checked]\n"),
    }
  }

  typed
}

pub fn Typed.transcription(self) -> Transcription {
  parsed = listing.parse(@listing)
  Transcription(parsed, index.parse(@index, parsed))
}

pub fn findings_in(typed: Transcription) -> List<Finding> {
  as_typed = Comparison(typed)
  findings.find(typed, as_typed, Places(typed, as_typed))
}

// Each reference that's set aside, as SYMBOL@LINE/PAGE.
pub fn set_aside_in(typed: Transcription) -> List<Text> {
  typed.set_aside.map(each => "{each.symbol}@{each.number}/{each.page}")
}

// Replaces a page of either file, up to the next page, with `declaration`.
pub fn Typed.without_page(self, page: Int, declaration: Str) -> Typed {
  Typed {
    listing: replace_page(@listing, page, declaration),
    index: replace_page(@index, page, declaration),
  }
}

fn replace_page(text: Str, page: Int, declaration: Str) -> Text {
  (before, some(rest)) = text.cut_text("[page {page}]") else return text
  (_, some(after)) = rest.cut_text("[page") else return "{before}{declaration}"
  "{before}{declaration}\n[page{after}"
}
