// XML's grammar, one step at a time. A step reads at least one character, or else fails.

import ./cursor { Cursor }
import ./errors { Flaw }
import ./references { read_reference }
import ./tags { EndTag, StartTag, read_end_tag, read_start_tag }

const special_in_text = ascii_set("<&]")

pub type Token =
  | start_tag(StartTag)
  | end_tag(EndTag)
  | text(Text)  // It's never empty.

// Comments, CDATA sections and processing instructions are read in pieces, so that a long one
// needn't fit in memory. The mode says which of them the next step is inside.
pub type Mode = content | inside(Section)

// Two hyphens end a comment's body even if no ">" follows them, since they can't be part of it.
pub table Section | closer: Str {
  comment         | "--"
  cdata           | "]]>"
  instruction     | "?>"
}

// Returns none if what it read means nothing to the caller. If it fails, the mode is unchanged.
pub fn step(edit cursor: Cursor, edit mode: Mode, is_in_root: Bool) -> Token? {
  claim if succeeds { cursor.at > old cursor.at }

  if mode is :inside(section) { return read_section(edit cursor, edit mode, section) }
  if cursor.peek() == '<' { return read_markup(edit cursor, edit mode, is_in_root) }
  if is_in_root { return :text(read_text(edit cursor)) }
  if not cursor.skip_spaces() { fail Flaw { problem: :text_outside_root, at: cursor.at } }
  none
}

fn read_markup(edit cursor: Cursor, edit mode: Mode, is_in_root: Bool) -> Token? {
  match cursor.peek(1) {
    '!' => mode = open_comment_or_cdata(edit cursor, is_in_root)
    '?' => mode = open_instruction(edit cursor)
    '/' => return :end_tag(read_end_tag(edit cursor))
    else => return :start_tag(read_start_tag(edit cursor))
  }

  none
}

fn open_comment_or_cdata(edit cursor: Cursor, is_in_root: Bool) -> Mode {
  at = cursor.at
  if cursor.accept("<!--") { return :inside(:comment) }
  if cursor.accept("<![CDATA[") {
    if not is_in_root { fail Flaw { problem: :text_outside_root, at } }
    return :inside(:cdata)
  }

  // The lower-case form isn't XML, but it's how a web page starts when it's sent in place of a
  // feed.
  if cursor.accept("<!DOCTYPE") or cursor.accept("<!doctype") {
    fail Flaw { problem: :document_type, at }
  }

  fail cursor.expected("'<!--' or '<![CDATA['")
}

fn open_instruction(edit cursor: Cursor) -> Mode {
  at = cursor.at
  cursor.demand("<?")
  target = cursor.name()
  if target.equals_no_case_ascii("xml") { fail Flaw { problem: :misplaced_declaration, at } }
  if target.has(':') { fail Flaw { problem: :misplaced_colon(target), at } }
  if cursor.skip_spaces() { return :inside(:instruction) }
  if cursor.accept("?>") { return :content }
  fail cursor.expected("a space or '?>'")
}

// Reads either a piece of a section's body, or the mark that ends the section.
fn read_section(edit cursor: Cursor, edit mode: Mode, section: Section) -> Token? {
  body = cursor.run_before(section.closer)
  if not body.is_empty() {
    return if section is :cdata { :text(body) } else { none }
  }

  at = cursor.at
  cursor.demand(section.closer)
  if section is :comment and not cursor.accept(">") {
    fail Flaw { problem: :double_hyphen_in_comment, at }
  }

  mode = :content
  none
}

// Reads as much text as has come. It stops short of anything that's wrong or unfinished, and leaves
// that for the next step, so the text before an error is always delivered.
fn read_text(edit cursor: Cursor) -> Text {
  var text = ""
  loop {
    text.add(cursor.run_until(special_in_text))
    if cursor.is_at_end() or cursor.peek() == '<' { return text }

    var ahead = cursor
    special = read_special(edit ahead) catch flaw {
      if text.is_empty() { fail flaw }
      return text
    }

    text.push_char(special)
    cursor = ahead
  }
}

fn read_special(edit cursor: Cursor) -> Char {
  at = cursor.at
  if cursor.peek() == '&' { return read_reference(edit cursor) }
  if cursor.accept("]]>") { fail Flaw { problem: :cdata_end_in_text, at } }
  cursor.read_char()
}
