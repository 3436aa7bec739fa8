// Start tags and end tags as they're written, before any prefix is resolved.

import ./cursor { Cursor, QualifiedName }
import ./errors { Flaw }
import ./plain/grammar { prepended }
import ./plain/written
import ./references { read_reference }

const special_in_value = ascii_set("\"'<&\t\n")

// Each `at` is the offset where the thing begins, for locating an error.
pub data StartTag {
  name: QualifiedName,
  attributes: List<WrittenAttribute>,
  is_self_closing: Bool,
  at: Size,
}

pub data WrittenAttribute { name: QualifiedName, value: Text, at: Size }
pub data EndTag { name: QualifiedName, at: Size }

pub fn read_start_tag(edit cursor: Cursor) -> StartTag {
  claim if succeeds { cursor.at > old cursor.at }
  spec plain = grammar.start_tag(old cursor.whole(), old cursor.place())
  claim if succeeds { plain == (result.plain(), cursor.place()) }
  claim if fails flaw { plain is none or cursor.must_wait(flaw) }

  at = cursor.at
  cursor.demand("<")
  name = cursor.qualified_name(at)
  spec all = grammar.attributes(cursor.whole(), cursor.place())
  var attributes = List<WrittenAttribute>()
  loop {
    invariant cursor.at > at
    invariant all
      == prepended(plain_attributes(attributes), grammar.attributes(cursor.whole(), cursor.place()))
    decreases cursor.text.size - cursor.at

    has_space = cursor.skip_spaces()
    if cursor.peek() is '/' | '>' { break }
    if not has_space { fail cursor.expected("a space or the end of the tag") }
    attributes.push(read_attribute(edit cursor))
  }

  is_self_closing = cursor.accept("/")
  cursor.demand(">")
  StartTag { name, attributes, is_self_closing, at }
}

pub fn read_end_tag(edit cursor: Cursor) -> EndTag {
  spec plain = grammar.end_tag(old cursor.whole(), old cursor.place())
  claim if succeeds { plain == (result.name.plain(), cursor.place()) }
  claim if fails flaw { plain is none or cursor.must_wait(flaw) }

  at = cursor.at
  cursor.demand("</")
  name = cursor.qualified_name(at)
  _ = cursor.skip_spaces()
  cursor.demand(">")
  EndTag { name, at }
}

fn read_attribute(edit cursor: Cursor) -> WrittenAttribute {
  claim if succeeds { cursor.at > old cursor.at }
  spec plain = grammar.attribute(old cursor.whole(), old cursor.place())
  claim if succeeds { plain == (result.plain(), cursor.place()) }
  claim if fails flaw { plain is none or cursor.must_wait(flaw) }

  at = cursor.at
  name = cursor.qualified_name(at)
  quote = open_value(edit cursor)
  WrittenAttribute { name, value: read_value(edit cursor, quote), at }
}

// Reads the equals sign and the opening quote, and returns the quote.
pub fn open_value(edit cursor: Cursor) -> Str {
  claim if succeeds { result is "\"" | "'" }
  spec plain = grammar.opening_quote(old cursor.whole(), old cursor.place())
  claim if succeeds { plain == (result[0], cursor.place()) }
  claim if fails flaw { plain is none or cursor.must_wait(flaw) }

  _ = cursor.skip_spaces()
  cursor.demand("=")
  _ = cursor.skip_spaces()
  if cursor.accept("\"") { return "\"" }
  if cursor.accept("'") { return "'" }
  fail cursor.expected("a value in quotes")
}

// A tab or a line end becomes a space, unless it's written as a reference (XML 1.0, 3.3.3).
fn read_value(edit cursor: Cursor, quote: Str) -> Text {
  proved require quote is "\"" | "'"
  claim if succeeds { cursor.at >= old cursor.at }
  spec plain = grammar.value(old cursor.whole(), old cursor.place(), quote[0])
  claim if succeeds { plain == (result.bytes, cursor.place()) }
  claim if fails flaw { plain is none or cursor.must_wait(flaw) }

  var value = ""
  loop {
    invariant plain
      == prepended(value.bytes, grammar.value(cursor.whole(), cursor.place(), quote[0]))

    spec run_start = cursor.place()
    value.add(cursor.run_until(special_in_value))
    proof value_has_run(cursor.whole(), run_start, cursor.place(), quote[0])
    prove plain == prepended(value.bytes, grammar.value(cursor.whole(), cursor.place(), quote[0]))
    if cursor.accept(quote) { return value }
    match cursor.peek() {
      '<' => fail Flaw { problem: :less_than_in_attribute, at: cursor.at }
      '&' => value.push_char(read_reference(edit cursor))
      '\t' | '\n' => {
        _ = cursor.read_char()
        value.push(' ')
      }
      else => value.push_char(cursor.read_char())
    }
  }
}

// The terms that the claims use.

pub spec fn StartTag.plain(self) -> written.Tag {
  written.Tag {
    name: @name.plain(),
    attributes: plain_attributes(@attributes),
    is_self_closing: @is_self_closing,
  }
}

pub spec fn plain_attributes(attributes: [WrittenAttribute]) -> [written.Attribute] {
  attributes.map(attribute => attribute.plain())
}

pub spec fn WrittenAttribute.plain(self) -> written.Attribute {
  written.Attribute { name: @name.plain(), value: @value.bytes }
}

proof fn value_has_run(text: [u8], from: Int, to: Int, quote: u8) {
  require 0 <= from <= to <= text.size, quote is '"' | '\''
  require every at in from..to { not special_in_value.has(text[at]) }
  decreases to - from
  claim grammar.value(text, from, quote)
    == prepended(text[from..to], grammar.value(text, to, quote))

  if from < to { value_has_run(text, from + 1, to, quote) }
}
