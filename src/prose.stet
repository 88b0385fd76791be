// Divides a text into lines, words or tokens. Each function covers the whole text with spans that
// touch, and none of them divides a UTF-8 character or a CR LF.
import ./cuts { Span }

// A line includes its ending.
pub fn lines(text: [u8]) -> List<Span> {
  claim cuts.keeps_characters_whole(text, result)

  divide(text, (before, _) => before == '\n')
}

// A word includes the white space, commas and semicolons that follow it, so that an item can leave
// a list without breaking it, even where the text has no spaces.
pub fn words(text: [u8]) -> List<Span> {
  claim cuts.keeps_characters_whole(text, result)

  divide(text, (before, after) => ends_word(before) and not ends_word(after))
}

fn ends_word(byte: u8) -> Bool { byte is ' ' | '\t' | '\r' | '\n' | ',' | ';' }

// A token is a run of letters and digits, of blanks or of line endings, or else one other byte.
pub fn tokens(text: [u8]) -> List<Span> {
  claim cuts.keeps_characters_whole(text, result)

  divide(text, (before, after) => kind_of(before) != kind_of(after) or kind_of(before) is :symbol)
}

type ByteKind = letter | blank | line_ending | symbol

table kind_of(byte: u8) -> ByteKind {
  'a'..='z' or 'A'..='Z' or '0'..='9' or '_' or 0x80..=0xff => :letter
  ' ' or '\t'  => :blank
  '\r' or '\n' => :line_ending
  else         => :symbol
}

// `is_boundary` is asked about each pair of neighboring bytes.
fn divide(text: [u8], is_boundary: fn(u8, u8) -> Bool) -> List<Span> {
  var spans = List<Span>(), start = 0
  for end in 1..=text.size {
    if end == text.size or is_boundary(text[end - 1], text[end]) {
      spans.push(Span { start, end })
      start = end
    }
  }

  spans
}
