// The lines that a client sends. README.md describes them.
import ./formats { Format }
import ./rejection { Rejection }
import ./state { Verdict }

pub const max_line_size = 128
pub const max_text_size = 16 << 20

pub type TextSize = Int where 0 <= it <= max_text_size

pub type Request =
  | submit(size: TextSize, format: Format?)
  | resume(token: Text)
  | judge(number: Int, verdict: Verdict)
  | suggest(size: TextSize)
  | best
  | forget

pub fn parse(line: [u8]) -> Request {
  words = (line.utf8() else fail Rejection.syntax).words().list()
  match words {
    ["SUBMIT", size] => :submit(parse_size(size), none)
    ["SUBMIT", size, name] => {
      format = Format.from_name(name) else fail Rejection.syntax
      :submit(parse_size(size), format)
    }
    ["RESUME", token] => :resume(token)
    ["SAME", number] => :judge(parse_number(number), :same)
    ["DIFFERENT", number] => :judge(parse_number(number), :different)
    ["WORKS", number] => :judge(parse_number(number), :works)
    ["SUGGEST", size] => :suggest(parse_size(size))
    ["BEST"] => :best
    ["FORGET"] => :forget
    else => fail Rejection.syntax
  }
}

fn parse_size(word: Str) -> TextSize {
  TextSize.of(parse_number(word)) else fail Rejection.too_large
}

fn parse_number(word: Str) -> Int { word.parse_digits(10) else fail Rejection.syntax }
