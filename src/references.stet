// Character references, and the five entities that XML defines without a document type.

import ./cursor { Cursor }
import ./errors { Flaw }
import ./plain/grammar

const decimal_digits = ascii_set("0123456789")
const hex_digits = ascii_set("0123456789abcdefABCDEF")

// Reads from "&" to ";", and returns the character that this stands for.
pub fn read_reference(edit cursor: Cursor) -> Char {
  claim if succeeds { cursor.at > old cursor.at }
  spec plain = grammar.reference(old cursor.whole(), old cursor.place())
  claim if succeeds { plain == (utf8_of(Int(result)), cursor.place()) }
  claim if fails flaw { plain is none or cursor.must_wait(flaw) }

  start = cursor.at
  cursor.demand("&")
  if cursor.accept("#") {
    return read_number(edit cursor)
      else fail Flaw { problem: :invalid_character_reference, at: start }
  }

  name = cursor.name()
  cursor.demand(";")
  match name {
    "lt" => '<'
    "gt" => '>'
    "amp" => '&'
    "quot" => '"'
    "apos" => '\''
    else => fail Flaw { problem: :unknown_entity(name), at: start }
  }
}

// Returns none if the number isn't that of a character that XML allows.
fn read_number(edit cursor: Cursor) -> Char? {
  spec plain = grammar.numbered(old cursor.whole(), old cursor.place())
  claim if fails flaw { plain is none or cursor.must_wait(flaw) }
  claim if succeeds {
    if result is some(c) { plain == (utf8_of(Int(c)), cursor.place()) } else { plain is none }
  }

  is_hex = cursor.accept("x")
  digits = cursor.run_of(if is_hex { hex_digits } else { decimal_digits })
  if digits.is_empty() { fail cursor.expected("a digit") }
  cursor.demand(";")

  number = try digits.bytes.parse_digits(if is_hex { 16 } else { 10 })
  match number {
    0x9 | 0xa | 0xd | 0x20..=0xd7ff | 0xe000..=0xfffd | 0x10000..=0x10ffff => Char.of(u32(number))
    else => none
  }
}
