fn parts(text: Str, divide_text: fn([u8]) -> List<Span>) -> List<Text> {
  divide_text(text.bytes).map(span => text.bytes[span.start..span.end].utf8_lossy())
}

expect parts("", lines) == []
expect parts("a b\r\n\nc", lines) == ["a b\r\n", "\n", "c"]
expect parts(" let x=1;\n  f(a,b)", words) == [" ", "let ", "x=1;\n  ", "f(a,", "b)"]
expect parts("f((é_1))  \r\nx", tokens) == ["f", "(", "(", "é_1", ")", ")", "  ", "\r\n", "x"]

test "the parts add up to the text, and no character is divided" (text: Text) {
  expect parts(text, lines).join("") == text
  expect parts(text, words).join("") == text
  expect parts(text, tokens).join("") == text
}

expect parts("{"a".repeat(32)} {"é".repeat(16)}", long_run_characters) == []
expect parts("a {"𠮷".repeat(8)}_-b", long_run_characters) == List<Text>.filled(8, "𠮷") + ["_"]

test "in a long run, a byte that's in no valid character is a character by itself" {
  // A stray continuation, a cut-off €, an overlong slash, a surrogate, and a byte that UTF-8 lacks
  invalid: List<u8> = each([0x80], [0xe2, 0x82], [0xc0, 0xaf], [0xed, 0xa0, 0x80], [0xff])
  text = concat([invalid, "€".repeat(11), invalid])
  ones = invalid.map(_ => 1)
  expect long_run_characters(text).map(span => span.end - span.start)
    == ones + List.filled(11, 3) + ones
}
