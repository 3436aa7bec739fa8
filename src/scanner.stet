// Runs the grammar over input that arrives in chunks. A step that's cut short changes nothing, and
// is tried again from its start when more has come.
//
// The loop in `next` runs for every token, and the package's speed depends on what's inlined there.
// These marks control that, so count a native build's instructions before you change one.
// - `Input.refill`, `Scanner.read_start` and `IndentationFilter.next` have no vector code. They're
//   `simd` only because such a function is never inlined, and each would slow down the loop for the
//   tokens that don't need it.
// - `Decoder.next` and `encodings.decode` run for every chunk, and `Parser.read_unskipped_event`
//   for every event. They're `inline` because the compiler would otherwise call them, which takes
//   up to 3% more instructions.

import ./content { Mode, Token, fits, is_last_text, malformed, put_back, step, within }
import ./cursor { Cursor }
import ./declaration { read_declaration }
import ./errors { Flaw, Position, Problem }
import ./input { Input, unforeseen }
import ./limits { TagSize, no_limit }
import ./lookout { Lookout, watch }
import ./plain/indentation { is_white_space }
import ./plain/prolog
import ./plain/scanning { Scan, scan, scan_from_start }
import ./tags { StartTag, read_start_tag }

pub type Scanner {
  pub readonly max_step_size: TagSize,
  pub readonly input: Input,
  pub readonly mode: Mode = :content,
  pub readonly is_at_start: Bool = true,
  lookout: Lookout? = none,  // It's there while a long step waits for the rest of its text.
}
  claim if @lookout is some(lookout) { @input.unread().starts_with(lookout.opening) }
  claim if @is_at_start { @mode is :content }

// The last two mean that the text has ended outside any markup, and hold the offset of its end.
pub type Scanned =
  | token(Token)
  | need_input
  | ended(Size)         // So have the bytes.
  | partial_char(Size)  // The bytes go on, with part of one more character.

pub fn Scanner.new(
  max_step_size: TagSize,
  take document: ProofOnly<List<u8>> = unforeseen(),
) -> Scanner {
  Scanner { max_step_size, input: Input.new(document) }
}

pub fn Scanner.push(edit self, chunk: [u8]) { @input.push(chunk) }

pub fn Scanner.finish(edit self) { @input.finish() }

// An offset in a token or a Flaw is only good until the next call of `next`.
pub fn Scanner.position_of(self, at: Size) -> Position { @input.position_of(at) }

pub fn Scanner.locate(edit self, at: Size) -> Position { @input.locate(at) }

pub fn Scanner.read_tag_again(self, at: Size) -> StartTag {
  text = @input.text.slice(at, @input.at) else panic("an offset is in the text that it came from")
  var cursor = Cursor.new(text)
  read_start_tag(edit cursor)
}

pub fn Scanner.next(edit self, is_in_root: Bool) -> Scanned {
  proved require is_in_root or @mode is not :inside(:cdata)
  claim is_in_root or @mode is not :inside(:cdata)
  claim if succeeds and result is :token(token) { fits(token, @mode, is_in_root) }

  claim if succeeds and result is :token(:start_tag(_) | :end_tag(_)) { not @is_at_start }

  claim @work_left() <= old @work_left()
  claim if succeeds and result is :token(_) { @work_left() < old @work_left() }
  claim if succeeds and result is :need_input { not @input.decoder.is_finished }

  // However the document has been cut, it takes the start of what's ahead and leaves the rest.
  spec before = (old self).ahead(is_in_root)
  claim if (old self).keeps_encoding() { @reads_same_as(old self) }
  claim if (old self).keeps_encoding() and succeeds {
    match result {
      :token(token) =>
        not @is_at_start and before == put_back(token, @input.place(), @ahead(is_in_root))
      :need_input => before == @ahead(is_in_root)
      :ended(_) | :partial_char(_) =>
        before == @ahead(is_in_root) and before == Scan { stop: :ended } and @ends_as(result)
    }
  }

  claim if (old self).keeps_encoding() and fails flaw {
    before == malformed()
      or (before == Scan { stop: :ended } and not @input.whole().is_complete)
      or @is_limit(flaw.problem)
  }

  var is_stopped = false
  loop {
    invariant if (old self).keeps_encoding() {
      @reads_same_as(old self) and before == @ahead(is_in_root)
    }

    invariant if (old self).keeps_encoding() and is_stopped { @input.has_all() }
    invariant is_in_root or @mode is not :inside(:cdata)
    invariant @work_left() <= old @work_left()
    decreases (@input.undecoded(), Int(not is_stopped))

    // When the input stops, an unfinished step gets a last try, since it may hold an earlier error.
    if (is_stopped or @is_worth_trying()) and @read_token(is_in_root) is some(token) {
      return :token(token)
    }

    if is_stopped {
      if is_in_root and @read_last_brackets() is some(text) { return :token(:text(text)) }
      return @end()
    }

    match @input.refill() {
      :progressed(block) => if edit @lookout is some(lookout) { lookout.search(block) }
      :need_input => return :need_input
      :stopped => is_stopped = true
    }
  }
}

// Whether the step that's waiting for input is sure to be a tag, an error, or text that doesn't
// start with white space.
pub fn Scanner.rules_out_space(self) -> Bool {
  claim if result {
    is_white_space(@ahead(true).text) == @ahead(true).text.is_empty()
  }

  // These are the same bytes. But this runs after every chunk, and in JavaScript, reading the
  // unread text copies all of it, so a long tag would take quadratic time.
  opening = if @lookout is some(lookout) { lookout.opening[..] } else { @input.unread() }
  @mode is :content and match opening {
    ['<', '!' | '?', ..] | ['&', '#', ..] => false
    ['<' | '&', _, ..] | [']', ..] => true
    else => false
  }
}

fn Scanner.is_worth_trying(self) -> Bool {
  lookout = @lookout else return true
  lookout.has_seen_end() or @is_over_limit()
}

// Whether a step that's cut short now would have had all the text that it's allowed.
fn Scanner.is_over_limit(self) -> Bool { @input.unread_size() > @max_step_size }

// Returns none if the text runs out first.
fn Scanner.read_token(edit self, is_in_root: Bool) -> Token? {
  proved require is_in_root or @mode is not :inside(:cdata)
  claim is_in_root or @mode is not :inside(:cdata)
  claim if succeeds and result is some(token) {
    fits(token, @mode, is_in_root) and not @is_at_start
  }

  claim @input.undecoded() == old @input.undecoded()
  claim @input.unread().size + Int(succeeds and result is not none) <= old @input.unread().size

  spec before = (old self).ahead(is_in_root)
  claim if (old self).keeps_encoding() { @reads_same_as(old self) }
  claim if (old self).keeps_encoding() and succeeds {
    before == put_back(result, @input.place(), @ahead(is_in_root))
      and if result is none { @is_stuck_rightly(is_in_root) } else { not @is_at_start }
  }

  claim if (old self).keeps_encoding() and fails flaw {
    before == malformed() or @is_limit(flaw.problem)
  }

  @lookout = none
  loop {
    // A step without a token, such as a comment, leaves what's ahead as it was.
    invariant if (old self).keeps_encoding() {
      @reads_same_as(old self) and before == @ahead(is_in_root)
    }

    decreases @input.unread().size

    token = @take_step(is_in_root) catch Flaw { problem: :unexpected_end, .. } {
      if @is_over_limit() {
        fail Flaw { problem: :tag_too_long(@max_step_size), at: @input.at }
      }

      @lookout = watch(@input.unread())
      return none
    }

    if token is not none { return token }
  }
}

fn Scanner.take_step(edit self, is_in_root: Bool) -> Token? {
  proved require is_in_root or @mode is not :inside(:cdata)
  claim is_in_root or @mode is not :inside(:cdata)
  claim if succeeds and result is some(token) {
    fits(token, @mode, is_in_root) and not @is_at_start
  }

  proved require @lookout is none
  claim @input.undecoded() == old @input.undecoded()
  claim @input.unread().size + Int(succeeds) <= old @input.unread().size

  spec before = (old self).ahead(is_in_root)
  claim if (old self).keeps_encoding() { @reads_same_as(old self) }
  claim if (old self).keeps_encoding() and succeeds {
    not @is_at_start and before == put_back(result, @input.place(), @ahead(is_in_root))
  }

  claim if (old self).keeps_encoding() and fails flaw {
    before == @ahead(is_in_root)
      and if flaw.problem is :unexpected_end {
        @input.unread().size > @max_step_size or @is_stuck_rightly(is_in_root)
      } else {
        before == malformed()
      }
  }

  if @is_at_start { @read_start() }
  var cursor = @input.cursor(@max_step_size)
  token = step(edit cursor, edit @mode, is_in_root)
  @input.advance_to(cursor.at)
  token
}

// Reads the XML declaration, if there is one. The top of this file says why it's `simd`.
simd fn Scanner.read_start(edit self) {
  proved require @lookout is none
  claim @input.unread().size <= old @input.unread().size

  proved require @is_at_start
  claim if (old self).keeps_encoding() { @reads_same_as(old self) and @is_at_start == fails }
  claim if (old self).keeps_encoding() {
    every is_in_root: Bool { @ahead(is_in_root) == (old self).ahead(is_in_root) }
  }

  claim if (old self).keeps_encoding() and fails flaw {
    every is_in_root: Bool {
      if flaw.problem is :unexpected_end {
        @input.unread().size > @max_step_size or @is_stuck_rightly(is_in_root)
      } else {
        @ahead(is_in_root) == malformed()
      }
    }
  }

  var cursor = @input.cursor(@max_step_size)
  encoding = read_declaration(edit cursor)
  @input.advance_to(cursor.at)
  @is_at_start = false

  name = encoding else return @input.keep_encoding()
  if @input.declare_encoding(name.value) is some(problem) { fail Flaw { problem, at: name.at } }
}

// A "]" or "]]" waits in case it starts "]]>". Once the input has stopped, it's just text.
fn Scanner.read_last_brackets(edit self) -> Text? {
  if @mode is :inside(:comment | :instruction) { return none }

  // Slicing `@input.text` would be shorter, but a JavaScript build would then warn
  // that it may be quadratic, though this only runs at the end.
  brackets: Text = match @input.unread() {
    [']'] => "]"
    [']', ']'] => "]]"
    else => return none
  }

  @lookout = none
  @input.advance_to(@input.text.size)
  brackets
}

fn Scanner.end(self) -> Scanned {
  at = @input.text.size
  if @input.fault is some(:problem(problem)) { fail Flaw { problem, at } }
  if @input.at < at or @mode is :inside(_) { fail Flaw { problem: :unexpected_end, at } }
  if @input.fault is some(:partial_char) { :partial_char(at) } else { :ended(at) }
}

// The terms that the claims use.

// What the whole document has from here to the next tag, including the part that hasn't come.
pub spec fn Scanner.ahead(self, is_in_root: Bool) -> Scan {
  text = @input.whole().text
  if @is_at_start { return scan_from_start(text, @input.place(), is_in_root) }
  scan(text, @input.place(), within(@mode), is_in_root)
}

// A declaration that changes the encoding changes the text that's ahead, so the claims about that
// text only start to apply once such a declaration has been read.
pub spec fn Scanner.keeps_encoding(self) -> Bool {
  not @is_at_start
    or prolog.keeps_encoding(@input.whole().text, @input.place(), @input.decoder.encoding_ahead())
}

pub spec fn Scanner.reads_same_as(self, earlier: Scanner) -> Bool {
  @keeps_encoding()
    and @input.whole() == earlier.input.whole()
    and (@input.has_all() or not earlier.input.has_all())
}

// Whether all the text has come, and it's `:ended` just if nothing was wrong with the bytes.
pub spec fn Scanner.ends_as(self, ending: Scanned) -> Bool {
  @input.has_all() and @input.whole().is_complete == (ending is :ended(_))
}

// Whether a problem is that a tag was too long for a limit that the caller set.
pub spec fn Scanner.is_limit(self, problem: Problem) -> Bool {
  @max_step_size < no_limit and problem is :tag_too_long(_)
}

// A step that's cut short with the whole document in view has found it malformed, or at its end.
spec fn Scanner.is_stuck_rightly(self, is_in_root: Bool) -> Bool {
  not @input.has_all()
    or @ahead(is_in_root) == malformed()
    or (is_last_text(@input.text.bytes[@input.at..], @mode, is_in_root)
      and (not @is_at_start or @input.at == @input.text.size))
}

// Decoding makes the first number smaller, and reading the second.
pub spec fn Scanner.work_left(self) -> (Int, Int) { (@input.undecoded(), @input.unread().size) }
