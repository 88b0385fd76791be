import ./source_model { Piece }
import ./spans { parts }

// Shows each byte of a literal as a tilde, apart from a quote.
fn shown(format: Format, text: Str) -> Text {
  masked = outline(text.bytes, format)
  List
    .filled_by(text.size, at => if masked[at] == text[at] { text[at] } else { u8('~') })
    .utf8_lossy()
}

test shown {
  :braces, `f("a\")", 'b') # c`         => `f("~~"~", ~~~) # c`
  :braces, `"a\\" b"`                   => `"~~~" b"`
  :braces, "a // it's\r\nb's // c"      => "a ~~~~~~~\r\nb's ~~~~"
  :braces, "/* \" \n\\*/ \"/*\" */"     => "~~~\"~~~~~ \"~~\" */"
  :braces, "/*/ 'a'"                    => "/*/ ~~~"
  :braces, "'a\\\nb' \"c\""             => "'a\\\nb' \"~\""
  :braces, "'''a\n'''"                  => "~~'a\n~~'"
  :indented, "'''a\n\\'''' // b # '\nc" => "~~~~~~~~~~ // b ~~~\nc"
  :indented, "'''a' b"                  => "'''a' b"
}

fn comments_in(format: Format, text: Str) -> List<Str> { parts(text, comments(text.bytes, format)) }

fn strings_in(format: Format, text: Str) -> List<Str> {
  parts(text, string_contents(text.bytes, format))
}

expect comments_in(:braces, "/*a*/'b'//c\r\n#d") == ["/*a*/", "//c"]
expect strings_in(:indented, `"" 'a' """b""" '''''' #'c'`) == ["a", "b"]

fn expect_model_agrees(text: Str, format: Format) {
  found = all_literals(text.bytes, format).map(literal => source_model.Literal {
    start: literal.span.start,
    end: literal.span.end,
    quote_size: if literal.kind.is_string { literal.kind.opener.size } else { 0 },
  })

  expect found == source_model.literals(text.bytes, is_indented: format is :indented)
}

test "a text has the strings and comments that the model finds" (pieces: [Piece; 24]) {
  expect_model_agrees(source_model.text_of(pieces), each(Format.braces, :indented))
}

// The model searches afresh for each opener's end, and the program doesn't.
test "so has every short text of quotes, backslashes and line endings" {
  (format, alphabet) = each((Format.braces, "\"\\\n/*"), (:indented, "\"\\\n'"))
  for number in 0..alphabet.size.pow(8) {
    var text = ""
    for place in 0..8 {
      text.push(alphabet[number / alphabet.size.pow(place) % alphabet.size])
    }

    expect_model_agrees(text, format)
  }
}

test "openers that never end don't each cost a search of the rest" {
  (format, filler) =
    each((Format.braces, "/* "), (:braces, `"\`), (Format.indented, `\"""a` + "\n"))
  text = filler.repeat(200_000)
  expect outline(text.bytes, format) == text.bytes
}
