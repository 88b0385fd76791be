test parse {
  "SUBMIT 0"          => :submit(0, none)
  "SUBMIT 16777216"   => :submit(16_777_216, none)
  "SUBMIT 3 braces"   => :submit(3, :braces)
  "SUBMIT 3 indented" => :submit(3, :indented)
  "SUBMIT 3 tags"     => :submit(3, :tags)
  "RESUME 0aF"        => :resume("0aF")
  "SAME 12"           => :judge(12, :same)
  "DIFFERENT 12"      => :judge(12, :different)
  "WORKS 12"          => :judge(12, :works)
  "SUGGEST 16777216"  => :suggest(16_777_216)
  "BEST"              => :best
  "FORGET"            => :forget
}

// The largest is 1 more than 2^64, which mustn't wrap round to offer 1.
test "a verdict that doesn't plainly name one offer is refused" {
  line = each("SAME", "SAME 1 2", "SAME +1", "SAME 1.0", "SAME 1x", "SAME 18446744073709551617")
  expect parse(line.bytes) fails Rejection.syntax
}

expect parse(concat(["RESUME ", [0xff]])) fails Rejection.syntax
