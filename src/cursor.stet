// Reads the small pieces of XML's grammar from text that may stop at any point.
//
// A method never guesses. If its answer depends on what follows the text, it fails with
// `:unexpected_end`, and the caller tries again when there's more. That's what makes the events the
// same however the input was cut. The claims say so by comparing each answer with what the plain
// grammar finds in the whole document, of which the text is only a part.

import ./errors { Flaw }
import ./plain/grammar
import ./plain/written

const spaces = ascii_set(" \t\n")  // A CR has already become an LF.
pub const ascii_name_chars = ascii_set_where(byte => is_name_char(Char(byte)))

pub type Cursor {
  pub readonly text: Str,
  pub readonly at: Size,
  pub readonly window: ProofOnly<Window>,
}
  claim @at <= @text.size and @text.is_boundary(@at)
  claim appears_at(@window.whole, @text, @window.start)

// The whole document's text, and the offset in it where a cursor's text starts.
pub spec data Window { whole: [u8], start: Int }

// A name as it's written. The prefix is empty if there's no colon.
pub data QualifiedName { prefix: Text, local: Text }

QualifiedName is Shown {
  fn text(self) -> Text {
    if @prefix.is_empty() { @local } else { "{@prefix}:{@local}" }
  }
}

pub fn Cursor.new(text: Str) -> Cursor {
  Cursor.within(proof_only(Window { whole: text.bytes, start: 0 }), text, 0)
}

pub fn Cursor.within(take window: ProofOnly<Window>, text: Str, at: Size) -> Cursor {
  require at <= text.size, text.is_boundary(at)
  proved require appears_at(window.whole, text, window.start)

  Cursor { text, at, window }
}

pub fn Cursor.is_at_end(self) -> Bool { @at == @text.size }

pub fn Cursor.peek(self, ahead: Size = 0) -> u8 {
  @text.get(@at + ahead) else fail @unexpected_end()
}

pub fn Cursor.read_char(edit self) -> Char {
  claim fails == (old self).is_at_end()
  claim if succeeds and old @text[@at] < 0x80 {
    Int(result) == old @text[@at] and @at == old @at + 1
  }

  var rest = @text[@at..]
  c = rest.next_char() else fail @unexpected_end()
  @at = @text.size - rest.size
  c
}

// Passes over an ASCII word if it comes next, and says whether it did.
pub inline fn Cursor.accept(edit self, word: Str) -> Bool {
  spec is_next = appears_at(old @whole(), word, old @place())
  claim if fails flaw {
    flaw.problem is :unexpected_end and (not is_next or not @sees_end())
  }

  claim if succeeds {
    result == is_next and @at == old @at + if result { word.size } else { 0 }
  }

  rest = @text.bytes[@at..]
  if rest.starts_with(word) {
    @at += word.size
    return true
  }

  if rest.size < word.size and word.bytes.starts_with(rest) { fail @unexpected_end() }
  false
}

pub inline fn Cursor.demand(edit self, word: Str) {
  if not @accept(word) { fail @expected("'{word}'") }
}

// Passes over white space, and says whether there was any.
pub fn Cursor.skip_spaces(edit self) -> Bool {
  claim @place() == min(grammar.spaces_end(@whole(), old @place()), @window.start + @text.size)
  claim result == (@at > old @at)

  not @run_of(spaces).is_empty()
}

// These two stop at the end of the text, so the run may continue in the next chunk.
pub inline fn Cursor.run_of(edit self, set: AsciiSet) -> Str {
  claim @place() == min(@whole().skip(old @place(), set), @window.start + @text.size)
  claim result == @whole()[old @place()..@place()]

  @read_to(@text.bytes.skip(@at, set))
}

pub inline fn Cursor.run_until(edit self, set: AsciiSet) -> Str {
  claim old @at <= @at and result == @whole()[old @place()..@place()]
  claim every at in old @place()..@place() { not set.has(@whole()[at]) }
  claim @is_at_end() or set.has(@whole()[@place()])

  @read_to(@at + @text.bytes[@at..].find_in_or_end(set))
}

// Reads up to an ASCII word. If that hasn't come, it reads all that can't be the start of it.
pub fn Cursor.run_before(edit self, word: Str) -> Str {
  proved require word.size > 0, every byte in word.bytes { byte < 0x80 }
  claim old @at <= @at and result == @whole()[old @place()..@place()]
  claim every at in old @place()..@place() { not appears_at(@whole(), word, at) }
  claim @unread().starts_with(word) or word.bytes.starts_with(@unread())

  rest = @text[@at..]
  (before, after) = rest.cut_text(word)

  prove every at in @place()..@place() + min(before.size, rest.size - word.size + 1) {
    not appears_at(@whole(), word, at)
  } by {
    prove not appears_at(rest, word, at - @place())
  }

  if after is not none { return @read_to(@at + before.size) }
  for size in reverse 1..word.size {
    invariant every at in @place()..@place() + rest.size - size + 1 {
      not appears_at(@whole(), word, at)
    }

    if rest.strip_suffix(word.first_bytes(size)) is some(run) { return @read_to(@at + run.size) }
  }

  @read_to(@text.size)
}

// Reads a name, which may have colons anywhere.
pub fn Cursor.name(edit self) -> Str {
  spec plain = grammar.name(old @whole(), old @place())
  claim if succeeds { plain == (result.bytes, @place()) and not @is_at_end() }
  claim if fails flaw { plain is none or @must_wait(flaw) }

  (first, _) = @text.bytes.decode_char(@at) else fail @unexpected_end()
  prove grammar.code_at(@whole(), @place()) == Int(first)
  if not is_name_start(first) { fail @expected("a name") }

  var end = @at
  loop {
    invariant @at <= end <= @text.size
    invariant grammar.name_chars_end(@whole(), @window.start + end)
      == grammar.name_chars_end(@whole(), @place())

    proof name_goes_on(
      @whole(),
      @window.start + end,
      @window.start + @text.bytes.skip(end, ascii_name_chars),
    )
    end = @text.bytes.skip(end, ascii_name_chars)
    (next, size) = @text.bytes.decode_char(end) else fail @unexpected_end()
    prove grammar.code_at(@whole(), @window.start + end) == Int(next)
    if size == 1 or not is_name_char(next) { break }
    end += size
  }

  @read_to(end)
}

// A misplaced colon is reported at `owner_at`, where the tag or the attribute begins.
pub fn Cursor.qualified_name(edit self, owner_at: Size) -> QualifiedName {
  spec plain = grammar.qualified_name(old @whole(), old @place())
  claim if succeeds { plain == (result.plain(), @place()) }
  claim if fails flaw { plain is none or @must_wait(flaw) }

  name = @name()
  (prefix, after_colon) = name.cut(':')
  local = after_colon else return QualifiedName { prefix: "", local: name }
  starts_well = local.bytes.decode_char(0) is some((first, _)) and is_name_start(first)
  if prefix.is_empty() or not starts_well or local.has(':') {
    fail Flaw { problem: :misplaced_colon(name), at: owner_at }
  }

  QualifiedName { prefix, local }
}

pub fn Cursor.expected(self, what: Str) -> Flaw {
  if @is_at_end() { @unexpected_end() } else { Flaw { problem: :expected(what), at: @at } }
}

fn Cursor.unexpected_end(self) -> Flaw { Flaw { problem: :unexpected_end, at: @text.size } }

fn Cursor.read_to(edit self, end: Size) -> Str {
  require @at <= end <= @text.size, @text.is_boundary(end)

  passed = @text[@at..end]
  @at = end
  passed
}

// Productions 4 and 4a of XML 1.0.
fn is_name_start(c: Char) -> Bool {
  claim result == grammar.is_name_start(Int(c))

  match Int(c) {
    0x3a | 0x41..=0x5a | 0x5f | 0x61..=0x7a => true
    0xc0..=0xd6 | 0xd8..=0xf6 | 0xf8..=0x2ff | 0x370..=0x37d | 0x37f..=0x1fff => true
    0x200c..=0x200d | 0x2070..=0x218f | 0x2c00..=0x2fef | 0x3001..=0xd7ff => true
    0xf900..=0xfdcf | 0xfdf0..=0xfffd | 0x10000..=0xeffff => true
    else => false
  }
}

fn is_name_char(c: Char) -> Bool {
  claim result == grammar.is_name_char(Int(c))

  is_name_start(c) or Int(c) is 0x2d | 0x2e | 0x30..=0x39 | 0xb7 | 0x300..=0x36f | 0x203f..=0x2040
}

// The terms that the claims use.

pub spec fn Cursor.whole(self) -> [u8] { @window.whole }

// Its offset in the whole document.
pub spec fn Cursor.place(self) -> Int { @window.start + @at }

pub spec fn Cursor.unread(self) -> [u8] { @text.bytes[@at..] }

pub spec fn Cursor.sees_end(self) -> Bool { @window.start + @text.size == @whole().size }

// Whether a failure only means that the rest of the document is needed.
pub spec fn Cursor.must_wait(self, flaw: Flaw) -> Bool {
  flaw.problem is :unexpected_end and not @sees_end()
}

pub spec fn QualifiedName.plain(self) -> written.Name {
  written.Name { prefix: @prefix.bytes, local: @local.bytes }
}

proof fn name_goes_on(text: [u8], from: Int, to: Int) {
  require 0 <= from <= to <= text.size
  require every at in from..to { text[at] < 0x80 and grammar.is_name_char(text[at]) }
  decreases to - from
  claim grammar.name_chars_end(text, from) == grammar.name_chars_end(text, to)

  if from < to { name_goes_on(text, from + 1, to) }
}
