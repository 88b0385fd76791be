// Divides a text into lines, words, tokens or characters. The first three cover the whole text with
// spans that touch. None of them divides a UTF-8 character or a CR LF.
import ./cuts { Span }

// A run of letters and digits that has no more bytes than this may be a name, and stays whole.
const max_name_size = 32

// A line includes its ending.
pub fn lines(text: [u8]) -> List<Span> {
  claim cuts.keeps_characters_whole(text, result)
  claim every line in result {
    (line.start == 0 or text.get(line.start - 1) == some('\n'))
      and (line.end == text.size or text.get(line.end - 1) == some('\n'))
  }

  divide(text, (before, _) => before == '\n')
}

// A word includes the white space, commas and semicolons that follow it, so that an item can leave
// a list without breaking it, even where the text has no spaces.
pub fn words(text: [u8]) -> List<Span> {
  claim cuts.keeps_characters_whole(text, result)

  divide(text, (before, after) => ends_word(before) and not ends_word(after))
}

fn ends_word(byte: u8) -> Bool { byte is ' ' | '\t' | '\r' | '\n' | ',' | ';' }

// A token is a run of letters and digits, of blanks or of line endings, or else one other byte.
pub fn tokens(text: [u8]) -> List<Span> {
  claim cuts.keeps_characters_whole(text, result)

  divide(text, (before, after) => kind_of(before) != kind_of(after) or kind_of(before) is :symbol)
}

// Returns the characters of the runs of letters and digits that are too long to be names. A byte
// that's in no valid UTF-8 character counts as one by itself.
pub fn long_run_characters(text: [u8]) -> List<Span> {
  claim cuts.keeps_characters_whole(text, result)

  var found = List<Span>(), start = 0
  while start < text.size {
    invariant start == 0 or start > text.size or kind_of(text[start - 1]) is not :letter_or_digit

    end = run_end(text, start)
    if end - start > max_name_size {
      var at = start
      while at < end {
        invariant start <= at and not cuts.divides_character(text, at)

        size = if text.decode_char(at) is some((_, width)) { width } else { 1 }
        found.push(Span { start: at, end: at + size })
        at += size
      }
    }

    start = end + 1
  }

  found
}

// Returns where the letters and digits just before `at` start, which is `at` if there are none.
pub fn run_start(text: [u8], at: Size) -> Size {
  text[..at].find_last_where(byte => kind_of(byte) is not :letter_or_digit).map(other => other + 1)
    else 0
}

// Returns where the letters and digits from `at` on end, which is `at` if there are none.
pub fn run_end(text: [u8], at: Size) -> Size {
  text[at..].find_where(byte => kind_of(byte) is not :letter_or_digit).map(size => at + size)
    else text.size
}

// An underscore counts as a letter, and so does each byte outside ASCII.
pub fn is_letter(byte: u8) -> Bool { kind_of(byte) is :letter_or_digit and not byte.is_digit() }

type ByteKind = letter_or_digit | blank | line_ending | symbol

table kind_of(byte: u8) -> ByteKind {
  'a'..='z' or 'A'..='Z' or '0'..='9' or '_' or 0x80..=0xff => :letter_or_digit
  ' ' or '\t'  => :blank
  '\r' or '\n' => :line_ending
  else         => :symbol
}

// `is_boundary` is asked about each pair of neighboring bytes.
fn divide(text: [u8], is_boundary: fn(u8, u8) -> Bool) -> List<Span> {
  var spans = List<Span>(), start = 0
  for end in 1..=text.size {
    if end == text.size or is_boundary(text[end - 1], text[end]) {
      spans.push(Span { start, end })
      start = end
    }
  }

  spans
}
