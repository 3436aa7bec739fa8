// The grammar of XML 1.0, over the whole of a document's text. It knows nothing of chunks.
//
// Most of these read something at an offset, and return it with the offset of its end. They return
// none if it's malformed.

import ./written { Attribute, Name, Tag }

const spaces = ascii_set(" \t\n")
const decimal_digits = ascii_set("0123456789")
const hex_digits = ascii_set("0123456789abcdefABCDEF")

// Production 2.
pub spec fn is_char(code: Int) -> Bool {
  code == 0x9
    or code == 0xA
    or code == 0xD
    or 0x20 <= code <= 0xD7FF
    or 0xE000 <= code <= 0xFFFD
    or 0x10000 <= code <= 0x10FFFF
}

// Production 4.
pub spec fn is_name_start(code: Int) -> Bool {
  code == 0x3A
    or 0x41 <= code <= 0x5A
    or code == 0x5F
    or 0x61 <= code <= 0x7A
    or 0xC0 <= code <= 0xD6
    or 0xD8 <= code <= 0xF6
    or 0xF8 <= code <= 0x2FF
    or 0x370 <= code <= 0x37D
    or 0x37F <= code <= 0x1FFF
    or 0x200C <= code <= 0x200D
    or 0x2070 <= code <= 0x218F
    or 0x2C00 <= code <= 0x2FEF
    or 0x3001 <= code <= 0xD7FF
    or 0xF900 <= code <= 0xFDCF
    or 0xFDF0 <= code <= 0xFFFD
    or 0x10000 <= code <= 0xEFFFF
}

// Production 4a.
pub spec fn is_name_char(code: Int) -> Bool {
  is_name_start(code)
    or code == 0x2D
    or code == 0x2E
    or 0x30 <= code <= 0x39
    or code == 0xB7
    or 0x300 <= code <= 0x36F
    or 0x203F <= code <= 0x2040
}

pub spec fn code_at(text: [u8], at: Int) -> Int? {
  if 0 <= at < text.size and utf8_whole(text, at) { utf8_point(text, at) } else { none }
}

pub spec fn starts_name(text: [u8], at: Int) -> Bool {
  code_at(text, at) is some(code) and is_name_start(code)
}

pub spec fn spaces_end(text: [u8], at: Int) -> Int {
  if 0 <= at <= text.size { text.skip(at, spaces) } else { at }
}

pub spec fn word_end(text: [u8], at: Int, word: [u8]) -> Int? {
  if appears_at(text, word, at) { at + word.size } else { none }
}

pub spec fn name(text: [u8], at: Int) -> ([u8], Int)? {
  if not starts_name(text, at) { return none }
  end = try name_chars_end(text, at)
  (text[at..end], end)
}

// No document ends with a name, so that's malformed.
pub spec fn name_chars_end(text: [u8], at: Int) -> Int? {
  decreases text.size - at
  claim if result is some(end) { 0 <= at <= end < text.size }

  if is_name_char(try code_at(text, at)) {
    name_chars_end(text, at + utf8_width(text[at]))
  } else {
    at
  }
}

// A name has at most one colon, with a name on each side of it.
pub spec fn qualified_name(text: [u8], at: Int) -> (Name, Int)? {
  opaque

  claim if result is some((_, end)) { 0 <= at < end < text.size }

  (whole, end) = try name(text, at)
  (prefix, after_colon) = whole.cut(':')
  local = after_colon else return (Name { prefix: [], local: whole }, end)
  if prefix.is_empty() or not starts_name(local, 0) or local.has(':') { return none }
  (Name { prefix, local }, end)
}

// Returns the character that a reference stands for, in UTF-8.
pub spec fn reference(text: [u8], at: Int) -> ([u8], Int)? {
  opaque

  claim if result is some((_, end)) { 0 <= at < end <= text.size }

  start = try word_end(text, at, "&")
  if word_end(text, start, "#") is some(after_hash) { return numbered(text, after_hash) }
  (entity, end) = try name(text, start)
  (try predefined(entity), try word_end(text, end, ";"))
}

pub spec fn numbered(text: [u8], at: Int) -> ([u8], Int)? {
  require 0 <= at <= text.size

  is_hex = appears_at(text, "x", at)
  start = at + Int(is_hex)
  end = text.skip(start, if is_hex { hex_digits } else { decimal_digits })
  code = try text[start..end].parse_digits(if is_hex { 16 } else { 10 })
  if is_char(code) { (utf8_of(code), try word_end(text, end, ";")) } else { none }
}

spec fn predefined(entity: [u8]) -> [u8]? {
  if entity == "lt" { return "<" }
  if entity == "gt" { return ">" }
  if entity == "amp" { return "&" }
  if entity == "quot" { return "\"" }
  if entity == "apos" { "'" } else { none }
}

pub spec fn start_tag(text: [u8], at: Int) -> (Tag, Int)? {
  opaque

  claim if result is some((_, end)) { 0 <= at < end <= text.size }

  (tag_name, name_end) = try qualified_name(text, try word_end(text, at, "<"))
  (found, attributes_end) = try attributes(text, name_end)
  is_self_closing = appears_at(text, "/", attributes_end)
  end = try word_end(text, attributes_end + Int(is_self_closing), ">")
  (Tag { name: tag_name, attributes: found, is_self_closing }, end)
}

pub spec fn end_tag(text: [u8], at: Int) -> (Name, Int)? {
  opaque

  claim if result is some((_, end)) { 0 <= at < end <= text.size }

  (tag_name, name_end) = try qualified_name(text, try word_end(text, at, "</"))
  (tag_name, try word_end(text, spaces_end(text, name_end), ">"))
}

// Reads up to the "/" or ">" that ends a start tag. Each attribute needs white space before it.
pub spec fn attributes(text: [u8], at: Int) -> ([Attribute], Int)? {
  decreases text.size - at
  claim if result is some((_, end)) { at <= end }

  start = spaces_end(text, at)
  if (try text.get(start)) is '/' | '>' { return ([], start) }
  if start == at { return none }
  (first, first_end) = try attribute(text, start)
  prepended([first], attributes(text, first_end))
}

pub spec fn attribute(text: [u8], at: Int) -> (Attribute, Int)? {
  opaque

  claim if result is some((_, end)) { 0 <= at < end <= text.size }

  (attribute_name, name_end) = try qualified_name(text, at)
  (quote, start) = try opening_quote(text, name_end)
  (found, end) = try value(text, start, quote)
  (Attribute { name: attribute_name, value: found }, end)
}

// Reads an equals sign, with any white space around it, and a quote.
pub spec fn opening_quote(text: [u8], at: Int) -> (u8, Int)? {
  start = spaces_end(text, try word_end(text, spaces_end(text, at), "="))
  quote = try text.get(start)
  if quote is '"' | '\'' { (quote, start + 1) } else { none }
}

// Reads the rest of an attribute's value, and its closing quote.
pub spec fn value(text: [u8], at: Int, quote: u8) -> ([u8], Int)? {
  decreases text.size - at
  claim if result is some((_, end)) { 0 <= at < end <= text.size }

  byte = try text.get(at)
  if byte == quote { return ([], at + 1) }
  if byte == '<' { return none }
  if byte != '&' {
    return prepended([if byte is '\t' | '\n' { ' ' } else { byte }], value(text, at + 1, quote))
  }

  (character, end) = try reference(text, at)
  prepended(character, value(text, end, quote))
}

pub spec fn prepended<T: Exact>(first: [T], rest: ([T], Int)?) -> ([T], Int)? {
  (items, end) = try rest
  (first + items, end)
}
