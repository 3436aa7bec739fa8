// Start tags and end tags as they're written, before any prefix is resolved.

import ./cursor { Cursor, QualifiedName }
import ./errors { Flaw }
import ./plain/written
import ./references { read_reference }

const special_in_value = ascii_set("\"'<&\t\n")

// Each `at` is the offset where the thing begins, for locating an error.
pub data StartTag {
  name: QualifiedName,
  attributes: List<WrittenAttribute>,
  is_self_closing: Bool,
  at: Size,
}

pub data WrittenAttribute { name: QualifiedName, value: Text, at: Size }
pub data EndTag { name: QualifiedName, at: Size }

pub fn read_start_tag(edit cursor: Cursor) -> StartTag {
  claim if succeeds { cursor.at > old cursor.at }

  at = cursor.at
  cursor.demand("<")
  name = cursor.qualified_name()
  var attributes = List<WrittenAttribute>()
  loop {
    invariant cursor.at > at
    decreases cursor.text.size - cursor.at

    has_space = cursor.skip_spaces()
    if cursor.peek() is '/' | '>' { break }
    if not has_space { fail cursor.expected("a space or the end of the tag") }
    attributes.push(read_attribute(edit cursor))
  }

  is_self_closing = cursor.accept("/")
  cursor.demand(">")
  StartTag { name, attributes, is_self_closing, at }
}

pub fn read_end_tag(edit cursor: Cursor) -> EndTag {
  at = cursor.at
  cursor.demand("</")
  name = cursor.qualified_name()
  _ = cursor.skip_spaces()
  cursor.demand(">")
  EndTag { name, at }
}

fn read_attribute(edit cursor: Cursor) -> WrittenAttribute {
  claim if succeeds { cursor.at > old cursor.at }

  at = cursor.at
  name = cursor.qualified_name()
  quote = open_value(edit cursor)
  WrittenAttribute { name, value: read_value(edit cursor, quote), at }
}

// Reads the equals sign and the opening quote, and returns the quote.
pub fn open_value(edit cursor: Cursor) -> Str {
  _ = cursor.skip_spaces()
  cursor.demand("=")
  _ = cursor.skip_spaces()
  if cursor.accept("\"") { return "\"" }
  if cursor.accept("'") { return "'" }
  fail cursor.expected("a value in quotes")
}

// A tab or a line end becomes a space, unless it's written as a reference (XML 1.0, 3.3.3).
fn read_value(edit cursor: Cursor, quote: Str) -> Text {
  claim if succeeds { cursor.at >= old cursor.at }

  var value = ""
  loop {
    value.add(cursor.run_until(special_in_value))
    if cursor.accept(quote) { return value }
    match cursor.peek() {
      '<' => fail Flaw { problem: :less_than_in_attribute, at: cursor.at }
      '&' => value.push_char(read_reference(edit cursor))
      '\t' | '\n' => {
        _ = cursor.read_char()
        value.push(' ')
      }
      else => value.push_char(cursor.read_char())
    }
  }
}

// The terms that the claims use.

pub spec fn StartTag.plain(self) -> written.Tag {
  written.Tag {
    name: @name.plain(),
    attributes: plain_attributes(@attributes),
    is_self_closing: @is_self_closing,
  }
}

pub spec fn plain_attributes(attributes: [WrittenAttribute]) -> [written.Attribute] {
  attributes.map(attribute => attribute.plain())
}

pub spec fn WrittenAttribute.plain(self) -> written.Attribute {
  written.Attribute { name: @name.plain(), value: @value.bytes }
}
