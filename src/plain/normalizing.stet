// Line ends and forbidden characters, by sections 2.2 and 2.11 of XML 1.0.

import ./decoding { Characters, decode_document }

// The text that the grammar reads.
pub spec fn text_of(document: [u8]) -> Characters { normalized(decode_document(document), false) }

pub spec fn normalized(decoded: Characters, follows_return: Bool) -> Characters {
  found = normalize(decoded.text, follows_return)
  Characters { ..found, is_complete: found.is_complete and decoded.is_complete }
}

// Changes each CR and CR LF to LF, and stops at the first character that XML forbids.
pub spec fn normalize(text: [u8], follows_return: Bool) -> Characters {
  decreases text.size

  first = text.first() else return Characters { is_complete: true }
  if is_forbidden_at(text, 0) { return Characters { is_complete: false } }
  rest = normalize(text[1..], first == '\r')
  if first == '\n' and follows_return { return rest }
  rest.after([if first == '\r' { '\n' } else { first }])
}

// Only control characters, U+FFFE and U+FFFF can be in valid UTF-8 and not in XML.
pub spec fn is_forbidden_at(text: [u8], at: Int) -> Bool {
  require 0 <= at < text.size

  (text[at] < 0x20 and text[at] is not '\t' | '\n' | '\r')
    or appears_at(text, "\u{fffe}", at)
    or appears_at(text, "\u{ffff}", at)
}

// Text can be normalized in two parts, as long as the cut isn't inside U+FFFE or U+FFFF.
pub proof fn normalizings_join(first: [u8], second: [u8], follows_return: Bool) {
  require first.get(first.size - 1) != 0xef, first.get(first.size - 2) != 0xef
  decreases first.size

  spec start = normalize(first, follows_return)
  spec ends_with_return = if first.last() is some(last) { last == '\r' } else { follows_return }
  claim normalize(first + second, follows_return)
    == if start.is_complete { normalize(second, ends_with_return).after(start.text) } else { start }

  if not first.is_empty() {
    prove is_forbidden_at(first + second, 0) == is_forbidden_at(first, 0)
    normalizings_join(first[1..], second, first[0] == '\r')
  }
}

pub proof fn ordinary_run_is_kept(text: [u8], size: Int) {
  require 0 <= size <= text.size
  require every at in 0..size { text[at] != '\r' and not is_forbidden_at(text, at) }
  decreases size
  claim normalize(text, false) == normalize(text[size..], false).after(text[..size])

  if size > 0 { ordinary_run_is_kept(text[1..], size - 1) }
}
