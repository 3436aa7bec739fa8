// XML's grammar, one step at a time. A step reads at least one character, or else fails.

part content_proofs

import ./cursor { Cursor }
import ./errors { Flaw }
import ./plain/scanning { Scan, Within, scan }
import ./references { read_reference }
import ./tags { EndTag, StartTag, read_end_tag, read_start_tag }

const special_in_text = ascii_set("<&]")

pub type Token =
  | start_tag(StartTag)
  | end_tag(EndTag)
  | text(Text)  // It's never empty.

// Comments, CDATA sections and processing instructions are read in pieces, so that a long one
// needn't fit in memory. The mode says which of them the next step is inside.
pub type Mode = content | inside(Section)

// Two hyphens end a comment's body even if no ">" follows them, since they can't be part of it.
pub table Section | closer: Str {
  comment         | "--"
  cdata           | "]]>"
  instruction     | "?>"
}

// Returns none if what it read means nothing to the caller. If it fails, the mode is unchanged.
pub fn step(edit cursor: Cursor, edit mode: Mode, is_in_root: Bool) -> Token? {
  proved require is_in_root or mode is not :inside(:cdata)
  claim is_in_root or mode is not :inside(:cdata)
  claim if succeeds and result is some(token) { fits(token, mode, is_in_root) }
  claim if succeeds { cursor.at > old cursor.at }

  // However much of the document it sees, it takes the start of what's ahead and leaves the rest.
  spec before = ahead_of(old cursor, old mode, is_in_root)
  claim if succeeds {
    before == put_back(result, cursor.place(), ahead_of(cursor, mode, is_in_root))
  }

  claim if fails flaw {
    mode == old mode
      and (before == malformed()
        or cursor.must_wait(flaw)
        or (flaw.problem is :unexpected_end
          and is_last_text((old cursor).unread(), mode, is_in_root)))
  }

  if mode is :inside(section) { return read_section(edit cursor, edit mode, section) }
  if cursor.peek() == '<' { return read_markup(edit cursor, edit mode, is_in_root) }
  if is_in_root { return :text(read_text(edit cursor)) }
  if not cursor.skip_spaces() { fail Flaw { problem: :text_outside_root, at: cursor.at } }
  proof spaces_are_passed(cursor.whole(), (old cursor).place(), cursor.place())
  none
}

fn read_markup(edit cursor: Cursor, edit mode: Mode, is_in_root: Bool) -> Token? {
  proved require mode is :content and cursor.text.get(cursor.at) == '<'
  spec before = ahead_of(old cursor, :content, is_in_root)
  claim if succeeds {
    before == put_back(result, cursor.place(), ahead_of(cursor, mode, is_in_root))
  }

  claim if fails flaw {
    mode is :content and (before == malformed() or cursor.must_wait(flaw))
  }

  match cursor.peek(1) {
    '!' => mode = open_comment_or_cdata(edit cursor, is_in_root)
    '?' => mode = open_instruction(edit cursor)
    '/' => return :end_tag(read_end_tag(edit cursor))
    else => return :start_tag(read_start_tag(edit cursor))
  }

  none
}

fn open_comment_or_cdata(edit cursor: Cursor, is_in_root: Bool) -> Mode {
  at = cursor.at
  if cursor.accept("<!--") { return :inside(:comment) }
  if cursor.accept("<![CDATA[") {
    if not is_in_root { fail Flaw { problem: :text_outside_root, at } }
    return :inside(:cdata)
  }

  // The lower-case form isn't XML, but it's how a web page starts when it's sent in place of a
  // feed.
  if cursor.accept("<!DOCTYPE") or cursor.accept("<!doctype") {
    fail Flaw { problem: :document_type, at }
  }

  fail cursor.expected("'<!--' or '<![CDATA['")
}

fn open_instruction(edit cursor: Cursor) -> Mode {
  proved require appears_at(cursor.text, "<?", cursor.at)
  claim if succeeds {
    every is_in_root: Bool {
      ahead_of(old cursor, :content, is_in_root) == ahead_of(cursor, result, is_in_root)
    }
  }

  claim if fails flaw {
    scanning.instruction(cursor.whole(), old cursor.place()) is :stop(:malformed)
      or cursor.must_wait(flaw)
  }

  at = cursor.at
  cursor.demand("<?")
  target = cursor.name()
  if target.equals_no_case_ascii("xml") { fail Flaw { problem: :misplaced_declaration, at } }
  if target.has(':') { fail Flaw { problem: :misplaced_colon(target), at } }
  spec target_end = cursor.place()
  if cursor.skip_spaces() {
    proof body_is_passed(cursor.whole(), target_end, cursor.place(), :instruction, true)
    proof body_is_passed(cursor.whole(), target_end, cursor.place(), :instruction, false)
    return :inside(:instruction)
  }

  if cursor.accept("?>") { return :content }
  fail cursor.expected("a space or '?>'")
}

// Reads either a piece of a section's body, or the mark that ends the section.
fn read_section(edit cursor: Cursor, edit mode: Mode, section: Section) -> Token? {
  proved require mode == :inside(section)
  claim if succeeds {
    every is_in_root: Bool {
      ahead_of(old cursor, old mode, is_in_root)
        == put_back(result, cursor.place(), ahead_of(cursor, mode, is_in_root))
    }
  }

  claim if fails flaw {
    mode == old mode and every is_in_root: Bool {
      ahead_of(old cursor, mode, is_in_root) == malformed()
        or cursor.must_wait(flaw)
        or (flaw.problem is :unexpected_end
          and is_last_text((old cursor).unread(), mode, is_in_root))
    }
  }

  body = cursor.run_before(section.closer)
  proof body_is_passed(cursor.whole(), (old cursor).place(), cursor.place(), section, true)
  proof body_is_passed(cursor.whole(), (old cursor).place(), cursor.place(), section, false)
  if not body.is_empty() {
    return if section is :cdata { :text(body) } else { none }
  }

  at = cursor.at
  cursor.demand(section.closer)
  if section is :comment and not cursor.accept(">") {
    fail Flaw { problem: :double_hyphen_in_comment, at }
  }

  mode = :content
  none
}

// Reads as much text as has come. It stops short of anything that's wrong or unfinished, and leaves
// that for the next step, so the text before an error is always delivered.
fn read_text(edit cursor: Cursor) -> Text {
  proved require cursor.text.get(cursor.at) is some(first) and first != '<'
  spec before = ahead_of(old cursor, :content, true)
  claim if succeeds {
    before == ahead_of(cursor, :content, true).after(result.bytes) and cursor.at > old cursor.at
  }

  claim if fails flaw {
    before == malformed()
      or cursor.must_wait(flaw)
      or (flaw.problem is :unexpected_end and is_last_text((old cursor).unread(), :content, true))
  }

  var text = ""
  loop {
    // The text so far is what has been taken from the start of what was ahead.
    invariant before == ahead_of(cursor, :content, true).after(text.bytes)
    invariant if text.is_empty() { cursor.at == old cursor.at } else { cursor.at > old cursor.at }

    spec run_start = cursor.place()
    text.add(cursor.run_until(special_in_text))
    proof text_is_passed(cursor.whole(), run_start, cursor.place())
    if cursor.is_at_end() or cursor.peek() == '<' { return text }

    var ahead = cursor
    special = read_special(edit ahead) catch flaw {
      if text.is_empty() { fail flaw }
      return text
    }

    text.push_char(special)
    cursor = ahead
  }
}

fn read_special(edit cursor: Cursor) -> Char {
  proved require cursor.text.get(cursor.at) is some('&' | ']')
  spec before = ahead_of(old cursor, :content, true)
  claim if succeeds {
    before == ahead_of(cursor, :content, true).after(utf8_of(Int(result)))
      and cursor.at > old cursor.at
  }

  claim if fails flaw {
    before == malformed()
      or cursor.must_wait(flaw)
      or (flaw.problem is :unexpected_end and is_last_text((old cursor).unread(), :content, true))
  }

  at = cursor.at
  if cursor.peek() == '&' { return read_reference(edit cursor) }
  if cursor.accept("]]>") { fail Flaw { problem: :cdata_end_in_text, at } }
  cursor.read_char()
}

// The terms that the claims use.

// Text is never empty or outside the root, and a tag is never inside a section.
pub spec fn fits(token: Token, mode: Mode, is_in_root: Bool) -> Bool {
  if token is :text(text) { is_in_root and not text.is_empty() } else { mode is :content }
}

pub spec fn within(mode: Mode) -> Within {
  match mode {
    :content => :content
    :inside(:comment) => :comment
    :inside(:cdata) => :cdata
    :inside(:instruction) => :instruction
  }
}

// What the whole document has from a cursor to the next tag.
pub spec fn ahead_of(cursor: Cursor, mode: Mode, is_in_root: Bool) -> Scan {
  scan(cursor.whole(), cursor.place(), within(mode), is_in_root)
}

// What was ahead of a token, given where it ends and what's ahead now.
pub spec fn put_back(token: Token?, end: Int, rest: Scan) -> Scan {
  match token {
    some(:start_tag(tag)) => Scan { stop: :start_tag(tag.plain(), end) }
    some(:end_tag(tag)) => Scan { stop: :end_tag(tag.name.plain(), end) }
    some(:text(text)) => rest.after(text.bytes)
    none => rest
  }
}

pub spec fn malformed() -> Scan { Scan { stop: :malformed } }

// Whether a step waits at this text, although it's not malformed if nothing more comes.
pub spec fn is_last_text(unread: [u8], mode: Mode, is_in_root: Bool) -> Bool {
  unread.is_empty()
    or ((unread == "]" or unread == "]]")
      and (mode is :inside(:cdata) or (mode is :content and is_in_root)))
}
