// Shows the spans that a test has found.
import ./cuts { Span }

// Returns the text of each span. It panics if one divides a character.
pub fn parts(text: Str, spans: [Span]) -> List<Str> {
  spans.map(span => text[span.start..span.end])
}
