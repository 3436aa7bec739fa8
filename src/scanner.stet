// Runs the grammar over input that arrives in chunks. A step that's cut short changes nothing, and
// is tried again from its start when more has come.

import ./content { Mode, Token, step }
import ./declaration { read_declaration }
import ./errors { Flaw, Position }
import ./input { Input }
import ./limits { TagSize }
import ./lookout { Lookout, watch }

pub type Scanner {
  max_step_size: TagSize,
  input: Input = Input.new(),
  pub readonly mode: Mode = :content,
  is_at_start: Bool = true,
  lookout: Lookout? = none,  // It's there while a long step waits for the rest of its text.
}
  claim if @lookout is some(lookout) { lookout.searched <= @input.unread().size }

pub type Scanned = token(Token) | need_input | ended(Size)  // It holds the end's offset.

pub fn Scanner.new(max_step_size: TagSize) -> Scanner { Scanner { max_step_size } }

pub fn Scanner.push(edit self, chunk: [u8]) { @input.push(chunk) }

pub fn Scanner.finish(edit self) { @input.finish() }

// An offset in a token or a Flaw is only good until the next call of `next`.
pub fn Scanner.position_of(self, at: Size) -> Position { @input.position_of(at) }

pub fn Scanner.next(edit self, is_in_root: Bool) -> Scanned {
  proved require is_in_root or @mode is not :inside(:cdata)
  claim is_in_root or @mode is not :inside(:cdata)
  claim if succeeds and result is :token(token) {
    if token is :text(_) { is_in_root } else { @mode is :content }
  }

  claim if succeeds and result is :token(_) { @work_left() < old @work_left() }

  var is_stopped = false
  loop {
    invariant @work_left() <= old @work_left()
    decreases (@input.undecoded(), Int(not is_stopped))

    // When the input stops, an unfinished step gets a last try, since it may hold an earlier error.
    if (is_stopped or @is_worth_trying()) and @read_token(is_in_root) is some(token) {
      return :token(token)
    }

    if is_stopped {
      if is_in_root and @read_last_brackets() is some(text) { return :token(:text(text)) }
      return @end()
    }

    match @input.refill() {
      :progressed => {}
      :need_input => return :need_input
      :stopped => is_stopped = true
    }
  }
}

fn Scanner.is_worth_trying(edit self) -> Bool {
  if @is_over_limit() { return true }
  edit lookout = @lookout else return true
  lookout.sees_end(@input.unread())
}

// Whether a step that's cut short now would have had all the text that it's allowed.
fn Scanner.is_over_limit(self) -> Bool { @input.unread().size > @max_step_size }

// Returns none if the text runs out first.
fn Scanner.read_token(edit self, is_in_root: Bool) -> Token? {
  claim @input.undecoded() == old @input.undecoded()
  claim @input.unread().size + Int(succeeds and result is not none) <= old @input.unread().size

  @lookout = none
  loop {
    decreases @input.unread().size

    token = @take_step(is_in_root) catch Flaw { problem: :unexpected_end, .. } {
      if @is_over_limit() {
        fail Flaw { problem: :tag_too_long(@max_step_size), at: @input.at }
      }

      @lookout = watch(@input.unread())
      return none
    }

    if token is not none { return token }
  }
}

fn Scanner.take_step(edit self, is_in_root: Bool) -> Token? {
  proved require @lookout is none
  claim @input.undecoded() == old @input.undecoded()
  claim @input.unread().size + Int(succeeds) <= old @input.unread().size

  if @is_at_start { @read_start() }
  var cursor = @input.cursor(@max_step_size)
  token = step(edit cursor, edit @mode, is_in_root)
  @input.advance_to(cursor.at)
  token
}

fn Scanner.read_start(edit self) {
  proved require @lookout is none
  claim @input.unread().size <= old @input.unread().size

  var cursor = @input.cursor(@max_step_size)
  encoding = read_declaration(edit cursor)
  @input.advance_to(cursor.at)
  @is_at_start = false

  name = encoding else return @input.keep_encoding()
  if @input.declare_encoding(name.value) is some(problem) { fail Flaw { problem, at: name.at } }
}

// A "]" or "]]" waits in case it starts "]]>". Once the input has stopped, it's just text.
fn Scanner.read_last_brackets(edit self) -> Text? {
  if @mode is :inside(:comment | :instruction) { return none }
  unread = @input.text[@input.at..]
  if unread is not "]" | "]]" { return none }
  brackets: Text = unread
  @lookout = none
  @input.advance_to(@input.text.size)
  brackets
}

fn Scanner.end(self) -> Scanned {
  at = @input.text.size
  if @input.problem is some(problem) { fail Flaw { problem, at } }
  if @input.at < at or @mode is :inside(_) { fail Flaw { problem: :unexpected_end, at } }
  :ended(at)
}

// Decoding makes the first number smaller, and reading the second.
pub spec fn Scanner.work_left(self) -> (Int, Int) { (@input.undecoded(), @input.unread().size) }
