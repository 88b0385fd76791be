// Stand-ins for a reporter's own parser. Each public one says whether a text shows its failure.
import json
import sha256

// The verdicts follow no pattern, but are the same for the same text.
pub fn is_unlucky(text: [u8], seed: u8) -> Bool { sha256.hmac_bytes([seed], text)[0] < 24 }

// ## Brackets

// Whether the text has BUG, and each bracket and each tag of `<a>` is paired. Unlike the model's
// `is_balanced`, this is quick for a deep nest.
pub fn has_balanced_bug(text: Str) -> Bool {
  code = text.replace("<a>", "^").replace("</a>", "$")
  var due = List<Size>()
  for byte in code.bytes {
    if "([\{^".find(byte) is some(kind) { due.push(kind) }
    if ")]}$".find(byte) is some(kind) and due.pop() != kind { return false }
    if byte is '<' | '>' { return false }
  }

  due.is_empty() and text.contains("BUG")
}

// ## JSON

// Whether the text is valid JSON that contains 1e999. Most parsers let an object repeat a name.
pub fn has_bad_number(text: Str, allow_duplicates: Bool = false) -> Bool {
  if not text.contains("1e999") { return false }
  _ = json.parse_with(text, json.Options { allow_duplicates }) catch _ { return false }
  true
}

pub fn is_bad_array(text: Str) -> Bool { text.trim().starts_with("[") and has_bad_number(text) }

// Reads JSON Lines, and stops at its first error.
pub fn has_bad_record(text: Str) -> Bool {
  for line in text.lines() {
    record = json.parse(line.replace("1e999", "999")).tree() catch _ { return false }
    if (record.get("n")?.as_float() else return false) == 999.0 { return true }
  }

  false
}

// ## Access logs

// Returns the last field of a line that matches `(\S+) \S+ \S+ \[([^]]+)\] "([^"]*)" (\d+) (\S+)`.
fn logged_size(line: Str) -> Str? {
  var rest = line
  for _ in 0..3 {
    (field, after) = rest.cut(' ')
    if field.is_empty() { return none }
    rest = try after
  }

  (time, after_time) = (try rest.strip_prefix("[")).cut(']')
  after_request = try (try after_time?.strip_prefix(` "`)).cut('"').1
  ["", status, size] = after_request.split(' ').list() else return none
  if time.is_empty() or status.parse_digits(10) is none or size.is_empty() { return none }
  size
}

// The parser stops at its first error.
pub fn has_no_size(log: Str) -> Bool {
  for line in log.lines() {
    size = logged_size(line) else return false
    if size.parse_digits(10) is none { return size == "-" }
  }

  false
}

// ## Python

// Whether the text has BUG, and only the sample's lines, indented as Python requires.
pub fn is_python_with_bug(text: Str) -> Bool {
  lines = text.lines()
  indents = lines.map(line => line.size - line.trim_start().size) + [0]
  for at, line in lines {
    code = line.trim_start()
    number = code.strip_prefix("class C")?.strip_suffix(":")?.to_int()
    is_submitted = code is "def f():" | "if a:" | "x" | "y" | "BUG"
      or (number is some(n) and 0 <= n < 500 and code == "class C{n}:")
    if not is_submitted or code.ends_with(":") != (indents[at + 1] > indents[at]) { return false }
  }

  text.contains("BUG") and indents[0] == 0
}

// ## XML

// Whether the text is well-formed XML that contains the CDATA section.
pub fn has_bad_section(text: Str) -> Bool {
  section = "<![CDATA[x]]>"
  text.contains(section)
    and is_one_element(text.trim_prefix(`<?xml version="1.0"?>`).replace(section, "x"))
}

// This knows only start tags, end tags and attributes in double quotes.
fn is_one_element(text: Str) -> Bool {
  var open = List<Str>(), rest = text.trim()
  loop {
    (tag, after) = (rest.strip_prefix("<") else return false).cut('>')
    rest = after else return false
    if tag.strip_prefix("/") is some(name) {
      if open.pop() != name.trim_end() { return false }
      if open.is_empty() { return rest.is_empty() }
    } else {
      words = tag.words().list()
      if not (tag.get(0) is some(first) and first.is_letter()) { return false }
      if not (is_name(words[0]) and words[1..].all(is_attribute)) { return false }
      open.push(words[0])
    }

    rest = rest[rest.find_or_end('<')..]
  }
}

fn is_name(word: Str) -> Bool {
  not word.is_empty() and word.bytes.all(byte => byte.is_letter())
}

fn is_attribute(word: Str) -> Bool {
  word.split('"').list() is [key, _, ""] and key.strip_suffix("=") is some(name) and is_name(name)
}
