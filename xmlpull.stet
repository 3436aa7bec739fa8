// Reads XML from chunks as a sequence of events. It resolves namespaces and character references,
// and checks that the document is well formed.
//
// Call `next` until it returns `:done`. Whenever it returns `:need_input`, call `push` with another
// chunk, or `finish` if there are no more.

pub module

import ./src/elements { Elements }
import ./src/errors { Flaw }
import ./src/limits
import ./src/names
import ./src/namespaces
import ./src/scanner { Scanner }

pub type TagSize = limits.TagSize

pub type Name = names.Name
pub type Attribute = names.Attribute
pub type Element = names.Element
pub type Limits = limits.Limits
pub type Position = errors.Position
pub type Problem = errors.Problem

// The namespace of attributes such as xml:lang.
pub const xml_namespace: Str = namespaces.xml_namespace

pub type Event =
  | start(Element)
  | text(Text)  // One piece of the text, which is never empty. Join the pieces that are adjacent.
  | end(Name)
  | need_input
  | done  // The whole document has been read, and was well formed.

pub data Error { problem: Problem, position: Position }

pub Error is Shown {
  fn text(self) -> Text {
    "line {@position.line}, column {@position.column}: {@problem}"
  }
}

pub type Parser {
  scanner: Scanner,
  elements: Elements,
  is_self_closing: Bool = false,  // Whether the innermost element's end is the next event.
  skipped_depth: Size? = none,    // The depth of the element that's being skipped.
  error: Error? = none,
  pub readonly is_finished: Bool = false,
}

pub fn Parser.new(limits: Limits = Limits {}) -> Parser {
  Parser { scanner: Scanner.new(limits.max_tag_bytes), elements: Elements.new(limits.max_depth) }
}

// Adds the document's next bytes. A chunk can be any size, and can end anywhere.
pub fn Parser.push(edit self, chunk: [u8]) {
  require not @is_finished

  // Nothing after an error will be read, so it isn't kept.
  if @error is none { @scanner.push(chunk) }
}

// Says that there are no more chunks.
pub fn Parser.finish(edit self) {
  @is_finished = true
  @scanner.finish()
}

// Returns the next event. Once it has failed, it always fails with the same error.
pub fn Parser.next(edit self) -> Event fails Error {
  if @error is some(error) { fail error }
  @read_unskipped_event() catch flaw {
    error = Error { problem: flaw.problem, position: @scanner.position_of(flaw.at) }
    @error = error
    fail error
  }
}

// Skips the rest of the innermost open element, so that the next event is its end. `next` may ask
// for more input first, and still fails if what's skipped isn't well formed.
pub fn Parser.skip(edit self) {
  require @depth() > 0

  @skipped_depth = @depth()
}

// Returns how many start events haven't had their end event.
pub fn Parser.depth(self) -> Size { @skipped_depth else @elements.open.size }

// Returns what a prefix means in the innermost open element, for a value such as xsi:type="p:T".
// The prefix "" gives the default namespace, which is "" if there isn't one.
pub fn Parser.namespace_of(self, prefix: Str) -> Str? {
  from self

  @elements.namespace_of(prefix, @depth())
}

fn Parser.read_unskipped_event(edit self) -> Event {
  depth = @skipped_depth else return @read_event()
  loop {
    event = @read_event()
    if event is :need_input { return event }
    if @elements.open.size < depth {
      @skipped_depth = none
      return event
    }
  }
}

fn Parser.read_event(edit self) -> Event {
  if @is_self_closing {
    @is_self_closing = false
    return :end(@elements.end())
  }

  match take @scanner.next(is_in_root: not @elements.open.is_empty()) {
    :token(:start_tag(tag)) => {
      is_self_closing = tag.is_self_closing
      element = @elements.start(tag)
      @is_self_closing = is_self_closing
      :start(element)
    }
    :token(:end_tag(tag)) => {
      @elements.check_end_tag(tag)
      :end(@elements.end())
    }
    :token(:text(text)) => :text(text)
    :need_input => :need_input
    :ended(at) => {
      if @elements.problem_at_end() is some(problem) { fail Flaw { problem, at } }
      :done
    }
  }
}
