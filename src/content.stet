// XML's grammar, one step at a time. A step reads at least one character, or else fails.

import ./cursor { Cursor }
import ./errors { Flaw }
import ./references { read_reference }
import ./tags { EndTag, StartTag, read_end_tag, read_start_tag }

const special_in_text = ascii_set("<&]")

pub type Token =
  | start_tag(StartTag)
  | end_tag(EndTag)
  | text(Text)  // It's never empty.

// Returns none if what it read means nothing to the caller.
pub fn step(edit cursor: Cursor, is_in_root: Bool) -> Token? {
  if cursor.peek() == '<' { return read_markup(edit cursor) }
  if is_in_root { return :text(read_text(edit cursor)) }
  if not cursor.skip_spaces() { fail Flaw { problem: :text_outside_root, at: cursor.at } }
  none
}

fn read_markup(edit cursor: Cursor) -> Token? {
  match cursor.peek(1) {
    '/' => :end_tag(read_end_tag(edit cursor))
    else => :start_tag(read_start_tag(edit cursor))
  }
}

// Reads as much text as has come. It stops short of anything that's wrong or unfinished, and leaves
// that for the next step, so the text before an error is always delivered.
fn read_text(edit cursor: Cursor) -> Text {
  var text = ""
  loop {
    text.add(cursor.run_until(special_in_text))
    if cursor.is_at_end() or cursor.peek() == '<' { return text }

    var ahead = cursor
    special = read_special(edit ahead) catch flaw {
      if text.is_empty() { fail flaw }
      return text
    }

    text.push_char(special)
    cursor = ahead
  }
}

fn read_special(edit cursor: Cursor) -> Char {
  at = cursor.at
  if cursor.peek() == '&' { return read_reference(edit cursor) }
  if cursor.accept("]]>") { fail Flaw { problem: :cdata_end_in_text, at } }
  cursor.read_char()
}
