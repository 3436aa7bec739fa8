// What lies between tags, over the whole of a document's text. It goes a byte at a time, and
// returns text already joined.

import ./grammar { end_tag, name, reference, spaces_end, start_tag }
import ./prolog { declaration }
import ./written { Name, Tag }

pub spec type Within = content | comment | cdata | instruction

// A tag comes with the offset of its end.
pub spec type Stop = start_tag(Tag, Int) | end_tag(Name, Int) | ended | malformed

// All the text up to the next tag, and what it stopped at.
pub spec data Scan { text: [u8] = [], stop: Stop }

pub spec fn Scan.after(self, text: [u8]) -> Scan { Scan { ..self, text: text + @text } }

pub spec type Move = on_to(Int, Within, [u8]) | stop(Stop)

pub spec fn scan(text: [u8], at: Int, within: Within, is_in_root: Bool) -> Scan {
  decreases text.size - at
  claim if result.stop is :start_tag(_, end) | :end_tag(_, end) { at < end <= text.size }

  match move(text, at, within, is_in_root) {
    :on_to(end, now_within, passed) => scan(text, end, now_within, is_in_root).after(passed)
    :stop(stop) => Scan { stop }
  }
}

pub spec fn move(text: [u8], at: Int, within: Within, is_in_root: Bool) -> Move {
  claim if result is :on_to(end, _, _) | :stop(:start_tag(_, end)) | :stop(:end_tag(_, end)) {
    0 <= at < end <= text.size
  }

  byte = text.get(at) else return :stop(if within is :content { :ended } else { :malformed })
  match within {
    :comment if appears_at(text, "-->", at) => :on_to(at + 3, :content, [])
    :comment if appears_at(text, "--", at) => :stop(:malformed)
    :instruction if appears_at(text, "?>", at) => :on_to(at + 2, :content, [])
    :comment | :instruction => :on_to(at + 1, within, [])
    :cdata if appears_at(text, "]]>", at) => :on_to(at + 3, :content, [])
    :cdata => :on_to(at + 1, :cdata, [byte])
    :content if byte == '<' => markup(text, at, is_in_root)
    :content if not is_in_root => if byte is ' ' | '\t' | '\n' {
      :on_to(at + 1, :content, [])
    } else {
      :stop(:malformed)
    }
    :content if appears_at(text, "]]>", at) => :stop(:malformed)
    :content if byte == '&' => {
      (character, end) = reference(text, at) else return :stop(:malformed)
      :on_to(end, :content, character)
    }
    :content => :on_to(at + 1, :content, [byte])
  }
}

pub spec fn markup(text: [u8], at: Int, is_in_root: Bool) -> Move {
  if appears_at(text, "<!--", at) { return :on_to(at + 4, :comment, []) }
  if appears_at(text, "<![CDATA[", at) and is_in_root { return :on_to(at + 9, :cdata, []) }
  if appears_at(text, "<!", at) { return :stop(:malformed) }  // That includes a document type.
  if appears_at(text, "<?", at) { return instruction(text, at) }
  if appears_at(text, "</", at) {
    (tag_name, end) = end_tag(text, at) else return :stop(:malformed)
    return :stop(:end_tag(tag_name, end))
  }

  (tag, end) = start_tag(text, at) else return :stop(:malformed)
  :stop(:start_tag(tag, end))
}

pub spec fn instruction(text: [u8], at: Int) -> Move {
  (target, end) = name(text, at + 2) else return :stop(:malformed)
  if target.equals_no_case_ascii("xml") or target.has(':') { return :stop(:malformed) }
  if spaces_end(text, end) > end { return :on_to(end, :instruction, []) }
  if appears_at(text, "?>", end) { :on_to(end + 2, :content, []) } else { :stop(:malformed) }
}

// The same, from the start of a document, where there may be an XML declaration.
pub spec fn scan_from_start(text: [u8], at: Int, is_in_root: Bool) -> Scan {
  found = declaration(text, at) else return Scan { stop: :malformed }
  scan(text, found.end, :content, is_in_root)
}
