// What the whole of a document's bytes say, a character at a time.

import ../encodings { Encoding }

// The text is in UTF-8. It stops at the first thing that's wrong, if anything is.
pub spec data Characters { text: [u8] = [], is_complete: Bool }

pub spec fn Characters.after(self, text: [u8]) -> Characters {
  Characters { ..self, text: text + @text }
}

// Returns the encoding that a document's first bytes show, and the size of its byte order mark.
pub spec fn detect(bytes: [u8]) -> (Encoding, Int) {
  if bytes.starts_with([0xef, 0xbb, 0xbf]) { return (:utf8, 3) }
  if bytes.starts_with([0xfe, 0xff]) { return (:utf16_big, 2) }
  if bytes.starts_with([0xff, 0xfe]) { return (:utf16_little, 2) }
  if bytes.starts_with([0, '<']) { return (:utf16_big, 0) }
  if bytes.starts_with(['<', 0]) { (:utf16_little, 0) } else { (:utf8, 0) }
}

// Whether an XML declaration may give this name for an encoding.
pub spec fn means(name: [u8], encoding: Encoding) -> Bool {
  match encoding {
    :utf8 => name.equals_no_case_ascii("UTF-8") or name.equals_no_case_ascii("UTF8")
    :utf16_big => name.equals_no_case_ascii("UTF-16") or name.equals_no_case_ascii("UTF-16BE")
    :utf16_little => name.equals_no_case_ascii("UTF-16") or name.equals_no_case_ascii("UTF-16LE")
    :latin1 => name.equals_no_case_ascii("ISO-8859-1")
      or name.equals_no_case_ascii("ISO_8859-1")
      or name.equals_no_case_ascii("LATIN1")
      or name.equals_no_case_ascii("LATIN-1")
    :ascii => name.equals_no_case_ascii("US-ASCII") or name.equals_no_case_ascii("ASCII")
  }
}

pub spec fn decode_document(bytes: [u8]) -> Characters {
  (encoding, mark_size) = detect(bytes)
  decode(encoding, bytes[mark_size..])
}

pub spec fn decode(encoding: Encoding, bytes: [u8]) -> Characters {
  decreases bytes.size

  (character, size) = first_char(encoding, bytes)
    else return Characters { is_complete: bytes.is_empty() }
  decode(encoding, bytes[size..]).after(character)
}

// Returns the first character in UTF-8, and how many of the bytes it takes.
pub spec fn first_char(encoding: Encoding, bytes: [u8]) -> ([u8], Int)? {
  claim if result is some((character, size)) {
    not character.is_empty() and 1 <= size <= min(bytes.size, 4)
  }

  first = try bytes.first()
  match encoding {
    :utf8 => if utf8_whole(bytes, 0) {
      (bytes[..utf8_width(first)], utf8_width(first))
    } else {
      none
    }
    :ascii => if first < 0x80 { (bytes[..1], 1) } else { none }
    :latin1 => (utf8_of(first), 1)
    :utf16_big | :utf16_little => {
      high = try unit(encoding, bytes, 0)
      if not 0xd800 <= high <= 0xdfff { return (utf8_of(high), 2) }
      low = try unit(encoding, bytes, 2)
      if high > 0xdbff or not 0xdc00 <= low <= 0xdfff { return none }
      (utf8_of(0x10000 + (high - 0xd800) * 0x400 + (low - 0xdc00)), 4)
    }
  }
}

spec fn unit(encoding: Encoding, bytes: [u8], at: Int) -> Int? {
  (first, second) = (Int(try bytes.get(at)), Int(try bytes.get(at + 1)))
  if encoding is :utf16_big { first * 0x100 + second } else { second * 0x100 + first }
}

// Whole characters decode the same way whatever follows them.
pub proof fn decodings_join(encoding: Encoding, first: [u8], second: [u8]) {
  require decode(encoding, first).is_complete
  decreases first.size
  claim decode(encoding, first + second)
    == decode(encoding, second).after(decode(encoding, first).text)

  if first_char(encoding, first) is some((_, size)) {
    prove first_char(encoding, first + second) == first_char(encoding, first)
    decodings_join(encoding, first[size..], second)
  }
}

pub proof fn utf8_is_kept(encoding: Encoding, bytes: [u8]) {
  require is_utf8(bytes),
    encoding is :utf8 or (encoding is :ascii and every byte in bytes { byte < 0x80 })
  decreases bytes.size
  claim decode(encoding, bytes) == Characters { text: bytes, is_complete: true }

  if not bytes.is_empty() { utf8_is_kept(encoding, bytes[utf8_width(bytes[0])..]) }
}

pub proof fn latin1_is_bytewise(bytes: [u8]) {
  decreases bytes.size
  claim decode(:latin1, bytes)
    == Characters { text: bytes.flat_map(byte => utf8_of(byte)), is_complete: true }

  if not bytes.is_empty() { latin1_is_bytewise(bytes[1..]) }
}
