// The XML declaration, by productions 23 to 26, 32, 80 and 81 of XML 1.0.

import ../encodings { Encoding }
import ./decoding { means }
import ./grammar { name, opening_quote, spaces_end, word_end }

const value_chars = ascii_set("abcdefghijklmnopqrstuvwxyzABCDEFGHIJKLMNOPQRSTUVWXYZ0123456789._-")

// Something that may be left out, and the offset after it.
pub spec data Optional { value: [u8]?, end: Int }

// The value is the encoding that it names. Returns none if it's malformed.
pub spec fn declaration(text: [u8], at: Int) -> Optional? {
  opaque

  claim if result is some(found) { found.end == at or 0 <= at < found.end <= text.size }

  start = word_end(text, at, "<?") else return Optional { value: none, end: at }
  (target, target_end) = try name(text, start)
  if target != "xml" { return Optional { value: none, end: at } }

  version = try setting(text, target_end, "version")
  encoding = try setting(text, version.end, "encoding")
  standalone = try setting(text, encoding.end, "standalone")
  if not is_version(try version.value) { return none }
  if encoding.value is some(given) and not (try given.first()).is_letter() { return none }
  if standalone.value is some(given) and given != "yes" and given != "no" { return none }
  Optional {
    value: encoding.value,
    end: try word_end(text, spaces_end(text, standalone.end), "?>"),
  }
}

// Whether there's no declaration that names another encoding than the one it was read in.
pub spec fn keeps_encoding(text: [u8], at: Int, encoding: Encoding) -> Bool {
  opaque
  if declaration(text, at) is some(found) and found.value is some(given) {
    means(given, encoding)
  } else {
    true
  }
}

pub spec fn setting(text: [u8], at: Int, key: [u8]) -> Optional? {
  claim if result is some(found) { at <= found.end }

  key_start = spaces_end(text, at)
  if key_start == at or not appears_at(text, key, key_start) {
    return Optional { value: none, end: at }
  }

  (quote, start) = try opening_quote(text, key_start + key.size)
  end = text.skip(start, value_chars)
  if end > start and text.get(end) == quote {
    Optional { value: text[start..end], end: end + 1 }
  } else {
    none
  }
}

pub spec fn is_version(value: [u8]) -> Bool {
  value.size > 2
    and value.starts_with("1.")
    and every at in 2..value.size { '0' <= value[at] <= '9' }
}
