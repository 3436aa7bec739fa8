// The encodings that a document can be in. XML requires UTF-8 and UTF-16.

pub type Encoding = utf8 | utf16_big | utf16_little | latin1 | ascii

// The text at the start of some bytes, and how many of them it took.
pub data Decoded { text: Text, size: Size }

// The most bytes that a character takes in any of them.
pub const max_char_size = 4

// Returns the encodings that a declaration's name can mean.
pub fn named(name: Str) -> List<Encoding> {
  match name.upper_ascii() {
    "UTF-8" | "UTF8" => [:utf8]
    "UTF-16" => [:utf16_big, :utf16_little]
    "UTF-16BE" => [:utf16_big]
    "UTF-16LE" => [:utf16_little]
    "ISO-8859-1" | "LATIN1" => [:latin1]
    "US-ASCII" | "ASCII" => [:ascii]
    else => []
  }
}

// Stops at the first character that's invalid or cut off.
pub fn decode(encoding: Encoding, bytes: [u8]) -> Decoded {
  claim result.size <= bytes.size and (result.size > 0 or result.text.is_empty())

  match encoding {
    :utf8 => decode_utf8(bytes.trim_partial_char())
    :ascii => decode_utf8(bytes[..bytes.find_where(byte => byte >= 0x80) else bytes.size])
    :latin1 => Decoded { text: Text.from_latin1(bytes), size: bytes.size }
    :utf16_big => decode_utf16(bytes, is_big_endian: true)
    :utf16_little => decode_utf16(bytes, is_big_endian: false)
  }
}

fn decode_utf8(bytes: [u8]) -> Decoded {
  text = bytes.utf8() else {
    bytes[..bytes.find_invalid_utf8() else never].utf8() else never
  }

  Decoded { text, size: text.size }
}

fn decode_utf16(bytes: [u8], is_big_endian: Bool) -> Decoded {
  var text = "", size = 0
  while utf16_char(bytes[size..], is_big_endian) is some((c, char_size)) {
    text.push_char(c)
    size += char_size
  }

  Decoded { text, size }
}

fn utf16_char(bytes: [u8], is_big_endian: Bool) -> (Char, Size)? {
  first = try utf16_unit(bytes, 0, is_big_endian)
  if first is not 0xd800..=0xdbff { return (try Char.of(first), 2) }
  second = try utf16_unit(bytes, 2, is_big_endian)
  if second is not 0xdc00..=0xdfff { return none }
  (try Char.of(0x10000 + (first - 0xd800) * 0x400 + (second - 0xdc00)), 4)
}

fn utf16_unit(bytes: [u8], at: Size, is_big_endian: Bool) -> u32? {
  u32(try if is_big_endian { bytes.be16(at) } else { bytes.le16(at) })
}
