// Reads XML from chunks as a sequence of events. It resolves namespaces and character references,
// and checks that the document is well formed.
//
// Call `next` until it returns `:done`. Whenever it returns `:need_input`, call `push` with another
// chunk, or `finish` if there are no more.

pub module

// Documents come from outside, so no index, slice or sum may depend on one being well formed.
must only panic explicitly

part src/parser_terms

import ./src/errors
import ./src/gatherer { Gatherer }
import ./src/input { unforeseen }
import ./src/limits
import ./src/names { are_distinct }
import ./src/namespaces
import ./src/plain/events { Item, Outcome, outcome_of, text_is_skipped }
import ./src/plain/indentation { is_white_space }
import ./src/plain/resolved { meaning }
import ./src/plain/sizes { size_of_items }
import ./src/reader { Reader, gives }
import ./src/records { items_in }

pub type Event = reader.Event
pub type Name = names.Name
pub type Attribute = names.Attribute
pub type Element = names.Element
pub type Limits = limits.Limits
pub type TagSize = limits.TagSize
pub type ByteCount = limits.ByteCount
pub type Position = errors.Position
pub type Problem = errors.Problem
pub type Record = records.Record
pub type Child = records.Child
pub type Gathered = gatherer.Gathered
pub type TooLarge = gatherer.TooLarge

// The namespace of attributes such as xml:lang.
pub const xml_namespace: Str = namespaces.xml_namespace

pub data Error { problem: Problem, position: Position }

pub Error is Shown {
  fn text(self) -> Text {
    "line {@position.line}, column {@position.column}: {@problem}"
  }
}

pub type Parser {
  reader: Reader,
  skipped_depth: Size? = none,  // The depth of the element that's being skipped.
  gathering: Gatherer? = none,  // Gathering is a skip that hands what it passes over to this.
  gathered: Gathered? = none,
  error: Error? = none,
  pub readonly is_finished: Bool = false,
}
  claim if @skipped_depth is some(depth) { 1 <= depth <= @reader.elements.open.size }
  claim if @gathering is some(gathering) {
    @skipped_depth is some(depth) and gathering.is_inside(@reader.elements.names()[depth..])
  }

  claim @is_finished == @reader.scanner.input.decoder.is_finished

  claim every pub method { @omits_indentation() == (old self).omits_indentation() }

  // No call can clear an error, or change it.
  claim every pub method {
    if (old self).failure() is some(error) { @failure() == error }
  }

// With `omit_indentation`, the text between two tags is left out if it's all white space and has a
// line feed in it, unless it's over 1 MiB.
pub fn Parser.new(limits: Limits = Limits {}, omit_indentation: Bool = false) -> Parser {
  claim result.unclosed().is_empty()

  // `read` in proved.stet starts from `foreseeing`, so this makes it hold of a caller's parser too.
  claim identical(result, Parser.foreseeing(unforeseen(), limits, omit_indentation))

  Parser.foreseeing(unforeseen(), limits, omit_indentation)
}

// Tells a proof what's going to be pushed. No code can read that, so it's the same parser.
internal fn Parser.foreseeing(
  take document: ProofOnly<List<u8>>,
  limits: Limits,
  omit_indentation: Bool,
) -> Parser {
  claim result.unclosed().is_empty() and result.to_come() == document
  claim result.is_foreseen() == events.keeps_encoding(document)
  claim result.ahead()
    == outcome_of(document, limits.max_depth, limits.max_open_bytes).omitting(omit_indentation)
  claim result.omits_indentation() == omit_indentation and not result.is_limit_pending()

  Parser { reader: Reader.new(limits, omit_indentation, document) }
}

// Adds the document's next bytes. A chunk can be any size, and can end anywhere.
pub fn Parser.push(edit self, chunk: [u8]) {
  require not @is_finished
  claim @unclosed() == (old self).unclosed() and @is_skipping() == (old self).is_skipping()
  claim @is_limit_pending() == (old self).is_limit_pending()
  claim if (old self).is_foreseen() and (old self).to_come().starts_with(chunk) {
    @is_foreseen() and @ahead() == (old self).ahead() and (old self).to_come() == chunk + @to_come()
  }

  claim @gathering_limit() == (old self).gathering_limit()
  claim if (old self).is_foreseen() and (old self).to_come().starts_with(chunk) {
    @record_ahead() == (old self).record_ahead()
  }

  // Nothing after an error will be read, so it isn't kept.
  claim if (old self).failure() is not none { identical(self, old self) }

  if @error is none { @reader.push(chunk) }
}

// Says that there are no more chunks.
pub fn Parser.finish(edit self) {
  claim @unclosed() == (old self).unclosed() and @is_skipping() == (old self).is_skipping()
  claim if (old self).is_foreseen() and (old self).to_come().is_empty() {
    @is_foreseen() and @ahead() == (old self).ahead()
  }

  claim if (old self).is_foreseen() and (old self).to_come().is_empty() {
    @record_ahead() == (old self).record_ahead()
  }

  @is_finished = true
  @reader.finish()
}

// Returns `:start(element)`, `:text(piece)`, `:end(name)`, `:need_input` or `:done`. Text can come
// in any number of pieces. Once it has failed, it always fails with the same error.
pub fn Parser.next(edit self) -> Event fails Error {
  claim if succeeds { nests(result, (old self).unclosed(), @unclosed()) }
  claim if fails { @unclosed() == (old self).unclosed() }
  claim if succeeds and result is :start(element) { are_distinct(element.attributes) }
  claim if succeeds and result is :start(element) { @reader.elements.resolves(element) }
  claim if succeeds and (old self).is_skipping() {
    if @is_skipping() { result is :need_input } else { result is :end(_) }
  }

  claim if fails error { @failure() == error } else { @failure() is none }
  claim if (old self).failure() is some(first) { fails error and error == first }
  claim terminates

  // However the document has been cut, it takes the start of what's ahead and leaves the rest.
  spec before = (old self).ahead()
  claim if (old self).is_foreseen() and succeeds {
    @is_foreseen() and (gives(result, before, @ahead()) or @is_limit_pending())
  }

  claim if succeeds and @is_limit_pending() { result is :text(text) and is_white_space(text.bytes) }
  claim if (old self).is_foreseen() and (old self).is_limit_pending() {
    fails error and @reader.scanner.is_limit(error.problem)
  }

  claim if (old self).is_foreseen() and fails error {
    before == Outcome { is_well_formed: false } or @reader.scanner.is_limit(error.problem)
  }

  // A record gets all that's passed over on the way to its element's end, and nothing else.
  claim if (old self).is_foreseen() and (old self).gathering_limit() is some(limit) and succeeds {
    if result is :need_input {
      @gathering_limit() == limit and @keeps_record(old self)
    } else {
      @gathered is some(outcome)
        and respects(outcome, limit)
        and if outcome is :record(record) {
          (old self).record_ahead() == items_in(record.children) + before.items
        }
    }
  }

  claim @to_come() == (old self).to_come()
  claim if @is_finished and succeeds { result is not :need_input }

  if @error is some(error) { fail error }
  @read_unskipped_event() catch flaw {
    error = Error { problem: flaw.problem, position: @reader.scanner.position_of(flaw.at) }
    @error = error
    @gathering = none
    fail error
  }
}

// Skips the rest of the innermost open element, so that the next event is its end. `next` may ask
// for more input first, and still fails if what's skipped isn't well formed. If the element was
// being gathered, it will have no outcome.
pub fn Parser.skip(edit self) {
  require @depth() > 0
  claim @is_skipping() and @unclosed() == (old self).unclosed()
  claim @ahead()
    == if (old self).is_skipping() { (old self).ahead() } else { (old self).ahead().skipping(0) }

  @skipped_depth = @depth()
  @gathering = none
}

// Gathers the element that has just started. As with `skip`, the next event is its end, and then
// `take_gathered` has the outcome. That's a record, unless its size is over the limit.
pub fn Parser.gather(edit self, limit: ByteCount) {
  require @can_gather()
  claim @is_skipping() and @unclosed() == (old self).unclosed()
  claim @ahead() == (old self).ahead().skipping(0)
  claim @gathering_limit() == limit
  claim if @record_ahead() is some(items) { items == (old self).ahead().items }

  @skipped_depth = @depth()
  @gathered = none
  @gathering = Gatherer.begin(edit @reader, limit)
}

// Whether `next` last returned a start, and that element isn't being skipped or gathered yet.
pub fn Parser.can_gather(self) -> Bool { @skipped_depth is none and @reader.is_after_start() }

// Returns the outcome of the latest `gather`, once. There's none before the element's end event.
pub fn Parser.take_gathered(edit self) -> Gathered? { @gathered.take() }

// Returns where the tag of the latest event begins, if `next` last returned a start or an end.
pub fn Parser.position(edit self) -> Position? { @reader.position() }

// Returns how many start events haven't had their end event.
pub fn Parser.depth(self) -> Size {
  claim result == @unclosed().size

  @skipped_depth else @reader.elements.open.size
}

// Returns what a prefix means in the innermost open element, for a value such as xsi:type="p:T".
// The prefix "" gives the default namespace, which is "" if there isn't one.
pub fn Parser.namespace_of(self, prefix: Str) -> Str? {
  from self
  spec meant = meaning(@reader.elements.plain().in_force_at(@unclosed().size), prefix)
  claim if result is some(uri) { meant == uri.bytes } else { meant is none }

  @reader.elements.namespace_of(prefix, @depth())
}

// It's `inline` to save a call for each event (see the top of src/scanner.stet).
inline fn Parser.read_unskipped_event(edit self) -> Event {
  depth = @skipped_depth else return @reader.next()
  loop {
    invariant @skipped_depth == depth and depth <= @reader.elements.open.size
    invariant @unclosed() == (old self).unclosed()
    invariant if @gathering is some(gathering) {
      gathering.is_inside(@reader.elements.names()[depth..])
    }

    invariant @gathering_limit() == (old self).gathering_limit()
    invariant @omits_indentation() == (old self).omits_indentation()
    invariant if (old self).is_limit_pending() { @is_limit_pending() }
    invariant if (old self).is_foreseen() { @is_foreseen() }
    invariant if (old self).is_foreseen() and not @is_limit_pending() {
      @keeps_record(old self) and @ahead() == (old self).ahead()
    }

    decreases (@reader.scanner.work_left().0, @reader.scanner.work_left().1, @reader.backlog())

    event = @reader.next()
    proof if event is :text(text) {
      text_is_skipped(text.bytes, @reader.ahead().items, @reader.elements.open.size - depth)
    }

    if event is :need_input { return event }
    if @reader.elements.open.size < depth {
      @skipped_depth = none
      if @gathering.take() is some(ended) { @gathered = ended.finish() }
      return event
    }

    if edit @gathering is some(gathering) { gathering.add(edit @reader, event) }
  }
}
