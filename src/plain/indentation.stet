// What `omit_indentation` does to the text between one tag and the next.

import ./scanning { Scan }

pub spec fn is_white_space(text: [u8]) -> Bool {
  every byte in text { byte is ' ' | '\t' | '\n' | '\r' }
}

pub spec fn is_indentation(text: [u8]) -> Bool { is_white_space(text) and text.has('\n') }

pub spec fn kept(text: [u8]) -> [u8] {
  if is_indentation(text) and text.size <= 1024 * 1024 { [] } else { text }
}

// What the caller gets of a scan that began at a tag's end.
pub spec fn as_asked(found: Scan, omit_indentation: Bool) -> Scan {
  Scan { ..found, text: if omit_indentation { kept(found.text) } else { found.text } }
}
