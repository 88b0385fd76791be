fn parts(text: Str, divide_text: fn([u8]) -> List<Span>) -> List<Text> {
  divide_text(text.bytes).map(span => text.bytes[span.start..span.end].utf8_lossy())
}

expect parts("", lines) == []
expect parts("a b\r\n\nc", lines) == ["a b\r\n", "\n", "c"]
expect parts(" let x=1;\n  f(a,b)", words) == [" ", "let ", "x=1;\n  ", "f(a,", "b)"]
expect parts("f((é_1))  \r\nx", tokens) == ["f", "(", "(", "é_1", ")", ")", "  ", "\r\n", "x"]

test "the parts add up to the text, and no character is divided" (text: Text) {
  expect parts(text, lines).join("") == text
  expect parts(text, words).join("") == text
  expect parts(text, tokens).join("") == text
}
