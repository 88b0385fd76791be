import ./spans { parts }

fn statements_in(text: Str) -> List<Str> { parts(text, statements(text.bytes)) }

test statements_in {
  "a\r\n \t\r\n\n # b\n 'c' # (\n)\n  " => ["a\r\n", " 'c' # (\n", ")\n"]
  "a(\n\n# )\n) '''\n''' [\n]\nb"       => ["a(\n\n# )\n) '''\n''' [\n]\n", "b"]
  "(\na\n'''\nb \\\nc"                  => ["(\n", "a\n", "'''\n", "b \\\n", "c"]
}

fn blocks_in(text: Str, depth: Size) -> List<Str> { parts(text, blocks(text.bytes, depth)) }

test blocks_in {
  "# a\nb\n c\n\n# d\ne\n# f", 0  => ["b\n c\n\n# d\n", "e\n# f"]
  "  a\nb\n    c\n  d\n   e\n", 0 => ["  a\n", "b\n    c\n  d\n   e\n"]
  "  a\nb\n    c\n  d\n   e\n", 1 => ["    c\n", "  d\n   e\n"]
  "a\n\tb\n  c\n", 2              => ["  c\n"]
  "a\n b\n", 2                    => []
}

fn unwrapped(text: Str) -> List<Text> {
  outer_blocks(text.bytes)
    .map(block => cuts.without(text.bytes, around_body(text.bytes, block)).utf8_lossy())
}

test unwrapped {
  "a\nb\n # c\n"                 => []
  "a\n  b\n    c\n  d\ne\n f"    => ["b\n  c\nd\ne\n f", "a\n  c\n  d\ne\n f", "a\n  b\n    c\n  d\nf"]
  "a\n  # b\n  c(\n  )\n  \n  d" => ["  # b\nc(\n  )\n  \nd"]
  " a\n    b\n  c\n"             => [" b\nc\n"]
  "\ta\n\t  b\n\t  \tc"          => ["\tb\n\t\tc", "\ta\n\t  c"]
}
