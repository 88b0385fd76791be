// The lines that a client sends. README.md describes them.
import ./rejection { Rejection }
import ./state { Verdict }

pub const max_line_size = 128
pub const max_text_size = 16 << 20

pub type TextSize = Int where 0 <= it <= max_text_size

pub type Request =
  | submit(TextSize)
  | resume(token: Text)
  | judge(number: Int, verdict: Verdict)
  | best
  | forget

pub fn parse(line: [u8]) -> Request {
  words = (line.utf8() else fail Rejection.syntax).words().list()
  match words {
    ["SUBMIT", size] => :submit(TextSize.of(parse_number(size)) else fail Rejection.too_large)
    ["RESUME", token] => :resume(token)
    ["SAME", number] => :judge(parse_number(number), :same)
    ["DIFFERENT", number] => :judge(parse_number(number), :different)
    ["WORKS", number] => :judge(parse_number(number), :works)
    ["BEST"] => :best
    ["FORGET"] => :forget
    else => fail Rejection.syntax
  }
}

fn parse_number(word: Str) -> Int { word.parse_digits(10) else fail Rejection.syntax }
