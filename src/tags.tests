import ./markup_model { Piece }
import ./spans { parts }

fn tags_in(text: Str) -> List<Str> { parts(text, all_tags(text.bytes)) }

test tags_in {
  `<a k="'>" j='">'>1 < 2 <3> <é>`      => [`<a k="'>" j='">'>`, "<é>"]
  `<?x?><!b><!-- > " --><![CDATA[>']]>` => ["<?x?>", "<!b>", `<!-- > " -->`, "<![CDATA[>']]>"]
  "<!--> <![CDATA[ > <a>"               => ["<a>"]
  `<a " <b>`                            => ["<b>"]
  `<a "\"> <b`                          => [`<a "\">`]
}

fn kind_in(text: Str) -> TagKind { kind_of(text.bytes, all_tags(text.bytes)[0]) }

test kind_in {
  "<a k='/'>"  => :start
  "<a k=1/>"   => :self_closing
  "</a>"       => :end
  "</a/>"      => :end
  "<!-- a -->" => :other
  "<?a/>"      => :other
}

fn elements_in(text: Str, depth: Size) -> List<Str> { parts(text, elements(text.bytes, depth)) }

test elements_in {
  "<a><a>x</a></a><a>", 0    => ["<a><a>x</a></a>", "<a>"]
  "<a><b><i></a></b>", 0     => ["<a><b><i></a>", "</b>"]
  "<a><b><i></a></b>", 1     => ["<b>", "<i>"]
  "<a><a/></A></ab></a >", 1 => ["<a/>", "</A>", "</ab>"]
  "<a><b>x</b></a>", 2       => []
}

fn attributes_in(text: Str) -> List<Str> { parts(text, attributes(text.bytes)) }

test attributes_in {
  "<a k=\"1 2\"\r\n j = '>' m/>" => [` k="1 2"`, "\r\n j = '>'", " m"]
  "<a k=1 /><b >"                => [" k=1"]
  "<?x k='1'?></a k><!-- k -->"  => []
}

test "a text has the elements and attributes that the model finds" (pieces: [Piece; 24]) {
  text = markup_model.text_of(pieces).into_bytes()
  all = markup_model.elements(text)
  for depth in 0..4 {
    expected =
      all.filter(inner => all.count(outer => markup_model.is_inside(inner, outer)) == depth)
    expect elements(text, depth)
      == expected.map(it => Span { start: it.first.start, end: it.last.end })
  }

  expect attributes(text)
    == markup_model.attributes(text).map(it => Span { start: it.start, end: it.end })
}

// The model searches afresh for each tag's end, and the program doesn't.
test "every short text of openers and quotes has the tags that the model finds" {
  alphabet = ["<a", ">", `"`, "'", "<!--", "-->"]
  for number in 0..alphabet.size.pow(6) {
    text = List
      .filled_by(6, place => alphabet[number / alphabet.size.pow(place) % alphabet.size])
      .join("")
    expect all_tags(text.bytes)
      == markup_model.tags(text.bytes).map(it => Span { start: it.start, end: it.end })
  }
}

test "tags that never end, or close nothing, don't each cost a search of the rest" {
  (filler, ending, count) = each(
    ("<!--", "", 0),
    ("<![CDATA[", ">", 0),
    (`<a "`, "", 0),
    ("<a ", `">`, 0),
    ("<a></b>", "", 400_000),
  )
  text = filler.repeat(200_000) + ending
  expect elements(text.bytes, 0).size == count
}
