// The encodings that a document can be in. XML requires UTF-8 and UTF-16.

import ./plain/decoding { Characters, decodings_join, first_char, latin1_is_bytewise, utf8_is_kept }

pub type Encoding = utf8 | utf16_big | utf16_little | latin1 | ascii

// The text at the start of some bytes, and how many of them it took.
pub data Decoded { text: Text, size: Size }

// The most bytes that a character takes in any of them.
pub const max_char_size = 4

// If any bytes can complete a character, a run of one of these can. They're UTF-8's lowest and
// highest continuation bytes, and the high byte of a second surrogate in UTF-16.
const fillers: List<u8> = [0x80, 0xbf, 0xdc]

// Returns the encodings that a declaration's name can mean.
pub fn named(name: Str) -> List<Encoding> {
  claim every encoding: Encoding { result.has(encoding) == decoding.means(name, encoding) }

  match name.upper_ascii() {
    "UTF-8" | "UTF8" => [:utf8]
    "UTF-16" => [:utf16_big, :utf16_little]
    "UTF-16BE" => [:utf16_big]
    "UTF-16LE" => [:utf16_little]
    "ISO-8859-1" | "ISO_8859-1" | "LATIN1" | "LATIN-1" => [:latin1]
    "US-ASCII" | "ASCII" => [:ascii]
    else => []
  }
}

// Stops at the first character that's invalid or isn't all there. It's `inline` to save a call for
// each chunk (see the top of scanner.stet).
pub inline fn decode(encoding: Encoding, bytes: [u8]) -> Decoded {
  claim result.size <= bytes.size and (result.size > 0 or result.text.is_empty())
  claim is_decoding(result, encoding, bytes) by {
    if encoding is :utf8 | :ascii { utf8_is_kept(encoding, bytes[..result.size]) }
    if encoding is :latin1 { latin1_is_bytewise(bytes) }
  }

  claim if result.text.is_empty() { first_char(encoding, bytes) is none }

  match encoding {
    :utf8 => decode_utf8(bytes)
    :ascii => decode_utf8(bytes[..bytes.find_where(byte => byte >= 0x80) else bytes.size])
    :latin1 => decode_latin1(bytes)
    :utf16_big => decode_utf16(bytes, is_big_endian: true)
    :utf16_little => decode_utf16(bytes, is_big_endian: false)
  }
}

// Whether these bytes, or these and some more, start with a character.
pub fn can_start_char(encoding: Encoding, bytes: [u8]) -> Bool {
  require not bytes.is_empty()
  claim result == any more: List<u8> { first_char(encoding, bytes + more) is not none }

  fillers.any(byte => not decode(encoding, bytes + [byte, byte, byte]).text.is_empty())
}

fn decode_utf8(bytes: [u8]) -> Decoded {
  claim result.size <= bytes.size and result.text == bytes[..result.size]
  claim if result.text.is_empty() { first_char(:utf8, bytes) is none }

  // Trimming only saves a search. An importer's proof can't see what it trims, so the claims don't
  // rest on that.
  text = match bytes.trim_partial_char().utf8() {
    some(whole) if not whole.is_empty() => whole
    else => bytes[..bytes.find_invalid_utf8() else bytes.size].utf8() else never
  }

  Decoded { text, size: text.size }
}

fn decode_latin1(bytes: [u8]) -> Decoded {
  claim result.size == bytes.size and result.text == bytes.flat_map(byte => utf8_of(byte))

  Decoded { text: Text.from_latin1(bytes), size: bytes.size }
}

fn decode_utf16(bytes: [u8], is_big_endian: Bool) -> Decoded {
  spec encoding = utf16(is_big_endian)
  claim is_decoding(result, encoding, bytes)
  claim if result.text.is_empty() { result.size == 0 and first_char(encoding, bytes) is none }

  var text = "", size = 0
  while utf16_char(bytes[size..], is_big_endian) is some((c, char_size)) {
    invariant 0 <= size <= bytes.size and (size == 0) == text.is_empty()

    // The text so far is exactly what the bytes so far say.
    invariant decoding.decode(encoding, bytes[..size])
      == Characters { text: text.bytes, is_complete: true }

    spec added = bytes[size..size + char_size]
    prove decoding.decode(encoding, added)
      == Characters { text: utf8_of(Int(c)), is_complete: true }
    proof decodings_join(encoding, bytes[..size], added)
    text.push_char(c)
    size += char_size
  }

  Decoded { text, size }
}

fn utf16_char(bytes: [u8], is_big_endian: Bool) -> (Char, Size)? {
  spec plain = first_char(utf16(is_big_endian), bytes)
  claim if result is some((c, size)) { plain == (utf8_of(Int(c)), size) } else { plain is none }

  first = try utf16_unit(bytes, 0, is_big_endian)
  if first is not 0xd800..=0xdbff { return (try Char.of(first), 2) }
  second = try utf16_unit(bytes, 2, is_big_endian)
  if second is not 0xdc00..=0xdfff { return none }
  (try Char.of(0x10000 + (first - 0xd800) * 0x400 + (second - 0xdc00)), 4)
}

fn utf16_unit(bytes: [u8], at: Size, is_big_endian: Bool) -> u32? {
  u32(try if is_big_endian { bytes.be16(at) } else { bytes.le16(at) })
}

// The terms that the claims use.

spec fn utf16(is_big_endian: Bool) -> Encoding {
  if is_big_endian { :utf16_big } else { :utf16_little }
}

// Whether the text is exactly what the bytes that it took say.
pub spec fn is_decoding(decoded: Decoded, encoding: Encoding, bytes: [u8]) -> Bool {
  decoded.size <= bytes.size
    and decoding.decode(encoding, bytes[..decoded.size])
      == Characters { text: decoded.text.bytes, is_complete: true }
}
