// Large texts for the scripts to submit.

pub const max_text_size = 16 << 20

// Returns a text of the largest size, with `culprit` about a third of the way through the filler.
pub fn around(filler: Str, culprit: Str) -> List<u8> {
  before = filler.repeat(max_text_size / filler.size / 3)
  var text = concat([before, culprit, before, before, filler.repeat(3)])
  text.truncate(max_text_size)
  text
}

// Returns `size` bytes in `count` lines, each with its own number.
pub fn numbers(count: Size, size: Size) -> List<u8> {
  List.filled_by(count, i => "{i.zero_pad(size / count - 1)}\n").join("").into_bytes()
}
