// The part of the document that has been decoded and not yet read. Its line ends are all LF, and it
// has only characters that XML allows, so the code that reads it needn't think about either.

import ./cursor { Cursor, Window }
import ./decoder { Decoder }
import ./errors { Position, Problem }
import ./plain/decoding { Characters, detect }
import ./plain/normalizing {
  normalize, normalized, normalizings_join, ordinary_run_is_kept, text_of,
}

const controls = ascii_set_where(byte => byte < ' ' and byte != '\t' and byte != '\n')

pub type Input {
  pub readonly decoder: Decoder,
  pub readonly text: Text = "",
  pub readonly at: Size = 0,      // How much of the text has been read.
  start: Position = Position {},  // Where the text begins in the document.
  follows_return: Bool = false,   // Whether the last character was a CR.

  // The last place that was located. Counting goes on from there, so that locating every tag only
  // passes over the text once.
  landmark: Landmark? = none,

  // What's wrong just after the text. It isn't reported until the reader gets there, or else the
  // size of the chunks would decide how many events came first.
  pub readonly fault: Fault? = none,

  // The document's text before `text`. Only proofs have it, so it takes no memory.
  pub readonly dropped: ProofOnly<List<u8>> = proof_only([]),
}
  claim @at <= @text.size and @text.is_boundary(@at)
  claim is_position_after(@start, @dropped)
  claim if @landmark is some(known) {
    known.at <= @text.size and is_position_after(known.position, @dropped + @text.bytes[..known.at])
  }

  claim @decoder.has_begun() or @so_far().is_empty()

  // Text is only ever added at the end.
  claim every pub method { (old self).so_far().is_prefix_of(@so_far()) }

// Part of a last character is kept apart, since it's only blamed if nothing else is missing.
pub type Fault = problem(Problem) | partial_char

data Landmark { at: Size, position: Position }

pub type Refill =
  | progressed(Text)  // The new block, as it was before it was normalized.
  | need_input
  | stopped  // No more text will come, either at the document's end or because of `fault`.

pub fn Input.new(take document: ProofOnly<List<u8>> = unforeseen()) -> Input {
  claim result.whole() == text_of(document) and result.place() == 0
  claim result.decoder.to_come == document and result.decoder.encoding_ahead() == detect(document).0

  Input { decoder: Decoder.new(document) }
}

// Stands for the document wherever no proof needs to know it.
pub fn unforeseen() -> ProofOnly<List<u8>> { proof_only([]) }

pub fn Input.push(edit self, chunk: [u8]) { @decoder.push(chunk) }

pub fn Input.finish(edit self) { @decoder.finish() }

pub fn Input.declare_encoding(edit self, name: Str) -> Problem? {
  proved require not @so_far().is_empty()

  @decoder.declare(name)
}

pub fn Input.keep_encoding(edit self) {
  proved require not @so_far().is_empty()

  @decoder.keep_encoding()
}

pub fn Input.unread(self) -> [u8] { @text.bytes[@at..] }

// Unlike `unread`, this doesn't make JavaScript copy a text that has been added to.
pub fn Input.unread_size(self) -> Size { @text.size - @at }

// The cursor sees at most `max_size` unread bytes, so a limit acts the same however many have come.
pub fn Input.cursor(self, max_size: Size) -> Cursor {
  claim result.whole() == @whole().text and result.place() == @place()
  claim if @has_all() and @unread().size <= max_size {
    result.sees_end() and result.unread() == @unread()
  }

  window: ProofOnly<Window> = proof_only(Window { whole: @whole().text, start: @dropped.size })
  Cursor.within(window, @text.first_bytes(@at + max_size), @at)
}

pub fn Input.advance_to(edit self, at: Size) {
  require at <= @text.size, @text.is_boundary(at)

  @at = at
}

pub fn Input.position_of(self, at: Size) -> Position {
  claim at <= @text.size and is_position_after(result, @dropped + @text.bytes[..at])

  known = match @landmark {
    some(landmark) if landmark.at <= at => landmark
    else => Landmark { at: 0, position: @start }
  }

  passed = @text.bytes.slice(known.at, at) else panic("an offset is in the text that it came from")

  // Counting on from a known place is the same as counting from the document's beginning.
  proof columns_join(1, @dropped + @text.bytes[..known.at], passed)
  after(known.position, passed)
}

// The same as `position_of`, but it makes the next call quicker.
pub fn Input.locate(edit self, at: Size) -> Position {
  claim at <= @text.size and is_position_after(result, @dropped + @text.bytes[..at])

  position = @position_of(at)
  @landmark = Landmark { at, position }
  position
}

// Drops the text that has been read, and decodes some more. Offsets into the text change. The
// top of scanner.stet says why it's `simd`.
pub simd fn Input.refill(edit self) -> Refill {
  claim @whole() == (old self).whole() and @place() == (old self).place()
  claim @decoder.encoding_ahead() == (old self).decoder.encoding_ahead()
  claim if result is :stopped { @has_all() }
  claim if result is :need_input { not @decoder.is_finished }
  claim @undecoded() < old @undecoded()
    or (result is not :progressed(_)
      and @undecoded() == old @undecoded()
      and @unread().size == old @unread().size)

  if @fault is not none { return :stopped }
  if @at > 0 {
    @start = @position_of(@at)
    @landmark = none
    @dropped = proof_only(@dropped + @text.bytes[..@at])
    @text.replace_range(0, @at, "")
    @at = 0
  }

  match take @decoder.next() {
    :text(block) => {
      proof normalizings_join(block, @decoder.ahead().text, @follows_return)
      forbidden = add_normalized(edit @text, block, @follows_return)
      @fault = forbidden.map(c => :problem(:forbidden_character(c)))
      @follows_return = block.ends_with("\r")
      :progressed(block)
    }
    :partial_char => {
      @fault = :partial_char
      :stopped
    }
    :invalid => {
      @fault = :problem(:invalid_bytes)
      :stopped
    }
    :need_input => :need_input
    :ended => :stopped
  }
}

// Adds a block with each CR and CR LF changed to LF. It stops at the first character that XML
// forbids, and returns that.
fn add_normalized(edit text: Text, block: Str, follows_return: Bool) -> Char? {
  spec plain = normalize(block, follows_return)
  claim text.bytes == (old text).bytes + plain.text and (result is none) == plain.is_complete

  (before_ffff, after_ffff) = block.cut_text("\u{ffff}")
  (allowed, after_fffe) = before_ffff.cut_text("\u{fffe}")
  proof {
    prove every at in 0..allowed.size {
      not appears_at(allowed, "\u{fffe}", at) and not appears_at(allowed, "\u{ffff}", at)
    } by {
      utf8_match(block, "\u{ffff}", at)
      utf8_match(before_ffff, "\u{fffe}", at)
    }

    prove block == allowed + block.bytes[allowed.size..]
    normalizings_join(allowed, block.bytes[allowed.size..], follows_return)
  }

  var rest = if follows_return { allowed.trim_prefix("\n") } else { allowed }
  loop {
    invariant text.bytes.starts_with((old text).bytes)
    invariant rest.size <= allowed.size and rest == allowed.bytes[allowed.size - rest.size..]
    invariant normalize(allowed, follows_return)
      == normalize(rest, false).after(text.bytes[(old text).size..])

    (run, after_control) = rest.cut_in(controls)
    prove every at in 0..run.size { not normalizing.is_forbidden_at(rest, at) } by {
      prove not appears_at(allowed, "\u{fffe}", allowed.size - rest.size + at)
      prove not appears_at(allowed, "\u{ffff}", allowed.size - rest.size + at)
    }

    proof ordinary_run_is_kept(rest, run.size)
    text.add(run)
    following = after_control else break
    if rest[run.size] != '\r' { return Char(rest[run.size]) }
    text.push('\n')
    rest = following.trim_prefix("\n")
  }

  if after_fffe is not none {
    '\u{fffe}'
  } else if after_ffff is not none {
    '\u{ffff}'
  } else {
    none
  }
}

fn after(start: Position, passed: [u8]) -> Position {
  claim result.line == line_after(start.line, passed)
  claim result.column == column_after(start.column, passed)

  (before_last_line, last_line) = passed.cut_last('\n')
  proof column_in_last_line(
    start.column,
    passed,
    if last_line is none { 0 } else { before_last_line.size + 1 },
  )
  match last_line {
    some(line) => Position {
      line: counted(start.line + 1 + before_last_line.count(byte => byte == '\n')),
      column: 1 + char_count(line),
    }
    none => Position { ..start, column: counted(start.column + char_count(passed)) }
  }
}

fn counted(count: Int) -> Size {
  Size.of(count) else panic("a document is under 2^56 characters")
}

fn char_count(utf8: [u8]) -> Size { utf8.count(byte => (byte & 0xc0) != 0x80) }

// The terms that the claims use.

// All of the document's text that has been decoded.
pub spec fn Input.so_far(self) -> [u8] { @dropped + @text.bytes }

// Its offset in the whole document's text.
pub spec fn Input.place(self) -> Int { @dropped.size + @at }

// The whole document's text: what has been decoded, and what's going to be.
pub spec fn Input.whole(self) -> Characters {
  if @fault is not none { return Characters { text: @so_far(), is_complete: false } }
  normalized(@decoder.ahead(), @follows_return).after(@so_far())
}

pub spec fn Input.has_all(self) -> Bool {
  @whole() == Characters { text: @so_far(), is_complete: @fault is none }
}

// Whether a position is the one that follows this much of a document.
pub spec fn is_position_after(position: Position, text: [u8]) -> Bool {
  position.line == line_after(1, text) and position.column == column_after(1, text)
}

spec fn line_after(line: Int, text: [u8]) -> Int { line + text.count(byte => byte == '\n') }

// An LF goes back to the first column, and each other character's first byte goes on by one.
spec fn column_after(column: Int, text: [u8]) -> Int {
  last = text.last() else return column
  if last == '\n' { return 1 }
  column_after(column, text[..text.size - 1]) + Int(not 0x80 <= last <= 0xbf)
}

proof fn columns_join(column: Int, first: [u8], second: [u8]) {
  claim column_after(column, first + second) == column_after(column_after(column, first), second)
}

proof fn column_in_last_line(column: Int, text: [u8], from: Int) {
  require 0 <= from <= text.size, every at in from..text.size { text[at] != '\n' }
  claim column_after(column, text)
    == column_after(column, text[..from]) + text[from..].count(byte => (byte & 0xc0) != 0x80)
}

pub spec fn Input.undecoded(self) -> Int { @decoder.undecoded() }
