import ./spans { parts }

fn lines_in(text: Str) -> List<Str> { parts(text, lines(text.bytes)) }
fn words_in(text: Str) -> List<Str> { parts(text, words(text.bytes)) }
fn tokens_in(text: Str) -> List<Str> { parts(text, tokens(text.bytes)) }
fn characters_in(text: Str) -> List<Str> { parts(text, long_run_characters(text.bytes)) }

expect lines_in("") == []
expect lines_in("a b\r\n\nc") == ["a b\r\n", "\n", "c"]
expect words_in(" let x=1;\n  f(a,b)") == [" ", "let ", "x=1;\n  ", "f(a,", "b)"]
expect tokens_in("f((é_1))  \r\nx") == ["f", "(", "(", "é_1", ")", ")", "  ", "\r\n", "x"]

test "the parts add up to the text, and no character is divided" (text: Text) {
  expect lines_in(text).join("") == text
  expect words_in(text).join("") == text
  expect tokens_in(text).join("") == text
}

expect characters_in("{"a".repeat(32)} {"é".repeat(16)}") == []
expect characters_in("a {"𠮷".repeat(8)}_-b") == List<Str>.filled(8, "𠮷") + ["_"]

test "in a long run, a byte that's in no valid character is a character by itself" {
  // A stray continuation, a cut-off €, an overlong slash, a surrogate, and a byte that UTF-8 lacks
  invalid: List<u8> = each([0x80], [0xe2, 0x82], [0xc0, 0xaf], [0xed, 0xa0, 0x80], [0xff])
  text = concat([invalid, "€".repeat(11), invalid])
  ones = invalid.map(_ => 1)
  expect long_run_characters(text).map(span => span.end - span.start)
    == ones + List.filled(11, 3) + ones
}
