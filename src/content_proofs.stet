// The code reads a run of bytes at once, where the plain scan takes them one at a time.

part of content

proof fn spaces_are_passed(text: [u8], from: Int, to: Int) {
  require 0 <= from <= to <= text.size, every at in from..to { text[at] is ' ' | '\t' | '\n' }
  decreases to - from
  claim scan(text, from, :content, false) == scan(text, to, :content, false)

  if from < to { spaces_are_passed(text, from + 1, to) }
}

proof fn text_is_passed(text: [u8], from: Int, to: Int) {
  require 0 <= from <= to <= text.size, every at in from..to { not special_in_text.has(text[at]) }
  decreases to - from
  claim scan(text, from, :content, true) == scan(text, to, :content, true).after(text[from..to])

  if from < to { text_is_passed(text, from + 1, to) }
}

proof fn body_is_passed(text: [u8], from: Int, to: Int, section: Section, is_in_root: Bool) {
  require 0 <= from <= to <= text.size,
    every at in from..to { not appears_at(text, section.closer, at) }
  decreases to - from

  spec inside = within(:inside(section))
  claim scan(text, from, inside, is_in_root)
    == scan(text, to, inside, is_in_root).after(if section is :cdata { text[from..to] } else { [] })

  if from < to { body_is_passed(text, from + 1, to, section, is_in_root) }
}
