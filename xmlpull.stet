// Reads XML from chunks as a sequence of events. It resolves namespaces and character references,
// and checks that the document is well formed.
//
// Call `next` until it returns `:done`. Whenever it returns `:need_input`, call `push` with another
// chunk, or `finish` if there are no more.

pub module

// Documents come from outside, so no index, slice or sum may depend on one being well formed.
must only panic explicitly

import ./src/elements { Elements, size_of_attributes }
import ./src/errors { Flaw }
import ./src/gatherer { Gatherer }
import ./src/indentation { IndentationFilter }
import ./src/input { unforeseen }
import ./src/limits
import ./src/names { are_distinct, plain_element, plain_name }
import ./src/namespaces
import ./src/plain/events { Item, Outcome, outcome, outcome_of, text_is_skipped, text_items }
import ./src/plain/indentation as plain_indentation { is_white_space }
import ./src/plain/resolved { meaning }
import ./src/plain/scanning { Scan }
import ./src/plain/sizes { size_of_declarations, size_of_items }
import ./src/records { items_in }
import ./src/scanner { Scanner }

pub type Name = names.Name
pub type Attribute = names.Attribute
pub type Element = names.Element
pub type Limits = limits.Limits
pub type TagSize = limits.TagSize
pub type ByteCount = limits.ByteCount
pub type Position = errors.Position
pub type Problem = errors.Problem
pub type Record = records.Record
pub type Child = records.Child
pub type Gathered = gatherer.Gathered
pub type TooLarge = gatherer.TooLarge

// The namespace of attributes such as xml:lang.
pub const xml_namespace: Str = namespaces.xml_namespace

pub type Event =
  | start(Element)
  | text(Text)  // One piece of the text, which is never empty. Join the pieces that are adjacent.
  | end(Name)
  | need_input
  | done  // The whole document has been read, and was well formed.

pub data Error { problem: Problem, position: Position }

pub Error is Shown {
  fn text(self) -> Text {
    "line {@position.line}, column {@position.column}: {@problem}"
  }
}

pub type Parser {
  reader: Reader,
  skipped_depth: Size? = none,  // The depth of the element that's being skipped.
  gathering: Gatherer? = none,  // Gathering is a skip that hands what it passes over to this.
  gathered: Gathered? = none,
  error: Error? = none,
  pub readonly is_finished: Bool = false,
}
  claim if @skipped_depth is some(depth) { 1 <= depth <= @reader.elements.open.size }
  claim if @gathering is some(gathering) {
    @skipped_depth is some(depth) and gathering.is_inside(@reader.elements.names()[depth..])
  }

  claim @is_finished == @reader.scanner.input.decoder.is_finished

  claim every pub method { @omits_indentation() == (old self).omits_indentation() }

  // No call can clear an error, or change it.
  claim every pub method {
    if (old self).failure() is some(error) { @failure() == error }
  }

// With `omit_indentation`, the text between two tags is left out if it's all white space and has a
// line feed in it, unless it's over 1 MiB.
pub fn Parser.new(limits: Limits = Limits {}, omit_indentation: Bool = false) -> Parser {
  claim result.unclosed().is_empty()

  // `read` in proved.stet starts from `foreseeing`, so this makes it hold of a caller's parser too.
  claim identical(result, Parser.foreseeing(unforeseen(), limits, omit_indentation))

  Parser.foreseeing(unforeseen(), limits, omit_indentation)
}

// Tells a proof what's going to be pushed. No code can read that, so it's the same parser.
internal fn Parser.foreseeing(
  take document: ProofOnly<List<u8>>,
  limits: Limits,
  omit_indentation: Bool,
) -> Parser {
  claim result.unclosed().is_empty() and result.to_come() == document
  claim result.is_foreseen() == events.keeps_encoding(document)
  claim result.ahead()
    == outcome_of(document, limits.max_depth, limits.max_open_bytes).omitting(omit_indentation)
  claim result.omits_indentation() == omit_indentation and not result.is_cut_short()

  Parser { reader: Reader.new(limits, omit_indentation, document) }
}

// Adds the document's next bytes. A chunk can be any size, and can end anywhere.
pub fn Parser.push(edit self, chunk: [u8]) {
  require not @is_finished
  claim @unclosed() == (old self).unclosed() and @is_skipping() == (old self).is_skipping()
  claim @is_cut_short() == (old self).is_cut_short()
  claim if (old self).is_foreseen() and (old self).to_come().starts_with(chunk) {
    @is_foreseen() and @ahead() == (old self).ahead() and (old self).to_come() == chunk + @to_come()
  }

  claim @gathering_limit() == (old self).gathering_limit()
  claim if (old self).is_foreseen() and (old self).to_come().starts_with(chunk) {
    @record_ahead() == (old self).record_ahead()
  }

  // Nothing after an error will be read, so it isn't kept.
  claim if (old self).failure() is not none { identical(self, old self) }

  if @error is none { @reader.scanner.push(chunk) }
}

// Says that there are no more chunks.
pub fn Parser.finish(edit self) {
  claim @unclosed() == (old self).unclosed() and @is_skipping() == (old self).is_skipping()
  claim if (old self).is_foreseen() and (old self).to_come().is_empty() {
    @is_foreseen() and @ahead() == (old self).ahead()
  }

  claim if (old self).is_foreseen() and (old self).to_come().is_empty() {
    @record_ahead() == (old self).record_ahead()
  }

  @is_finished = true
  @reader.scanner.finish()
}

// Returns the next event. Once it has failed, it always fails with the same error.
pub fn Parser.next(edit self) -> Event fails Error {
  claim if succeeds { nests(result, (old self).unclosed(), @unclosed()) }
  claim if fails { @unclosed() == (old self).unclosed() }
  claim if succeeds and result is :start(element) { are_distinct(element.attributes) }
  claim if succeeds and result is :start(element) { @reader.elements.resolves(element) }
  claim if succeeds and (old self).is_skipping() {
    if @is_skipping() { result is :need_input } else { result is :end(_) }
  }

  claim if fails error { @failure() == error } else { @failure() is none }
  claim if (old self).failure() is some(first) { fails error and error == first }
  claim terminates

  // However the document has been cut, it takes the start of what's ahead and leaves the rest.
  spec before = (old self).ahead()
  claim if (old self).is_foreseen() and succeeds {
    @is_foreseen() and (gives(result, before, @ahead()) or @is_cut_short())
  }

  claim if succeeds and @is_cut_short() { result is :text(text) and is_white_space(text.bytes) }
  claim if (old self).is_foreseen() and (old self).is_cut_short() {
    fails error and @reader.scanner.is_limit(error.problem)
  }

  claim if (old self).is_foreseen() and fails error {
    before == Outcome { is_well_formed: false } or @reader.scanner.is_limit(error.problem)
  }

  // A record gets all that's passed over on the way to its element's end, and nothing else.
  claim if (old self).is_foreseen() and (old self).gathering_limit() is some(limit) and succeeds {
    if result is :need_input {
      @gathering_limit() == limit and @keeps_record(old self)
    } else {
      @gathered is some(outcome)
        and respects(outcome, limit)
        and if outcome is :record(record) {
          (old self).record_ahead() == items_in(record.children) + before.items
        }
    }
  }

  claim @to_come() == (old self).to_come()
  claim if @is_finished and succeeds { result is not :need_input }

  if @error is some(error) { fail error }
  @read_unskipped_event() catch flaw {
    error = Error { problem: flaw.problem, position: @reader.scanner.position_of(flaw.at) }
    @error = error
    @gathering = none
    fail error
  }
}

// Skips the rest of the innermost open element, so that the next event is its end. `next` may ask
// for more input first, and still fails if what's skipped isn't well formed. If the element was
// being gathered, it will have no outcome.
pub fn Parser.skip(edit self) {
  require @depth() > 0
  claim @is_skipping() and @unclosed() == (old self).unclosed()
  claim @ahead()
    == if (old self).is_skipping() { (old self).ahead() } else { (old self).ahead().skipping(0) }

  @skipped_depth = @depth()
  @gathering = none
}

// Gathers the element that has just started. As with `skip`, the next event is its end, and then
// `take_gathered` has the outcome. That's a record, unless its size is over the limit.
pub fn Parser.gather(edit self, limit: ByteCount) {
  require @can_gather()
  claim @is_skipping() and @unclosed() == (old self).unclosed()
  claim @ahead() == (old self).ahead().skipping(0)
  claim @gathering_limit() == limit
  claim if @record_ahead() is some(items) { items == (old self).ahead().items }

  @skipped_depth = @depth()
  @gathered = none
  @gathering = @reader.begin_gathering(limit)
}

// Whether `next` last returned a start, and that element isn't being skipped or gathered yet.
pub fn Parser.can_gather(self) -> Bool { @skipped_depth is none and @reader.is_after_start() }

// Returns the outcome of the latest `gather`, once. There's none before the element's end event.
pub fn Parser.take_gathered(edit self) -> Gathered? { @gathered.take() }

// Returns where the tag of the latest event begins, if `next` last returned a start or an end.
pub fn Parser.position(edit self) -> Position? { @reader.scanner.locate((try @reader.latest).at) }

// Returns how many start events haven't had their end event.
pub fn Parser.depth(self) -> Size {
  claim result == @unclosed().size

  @skipped_depth else @reader.elements.open.size
}

// Returns what a prefix means in the innermost open element, for a value such as xsi:type="p:T".
// The prefix "" gives the default namespace, which is "" if there isn't one.
pub fn Parser.namespace_of(self, prefix: Str) -> Str? {
  from self
  spec meant = meaning(@reader.elements.plain().in_force_at(@unclosed().size), prefix)
  claim if result is some(uri) { meant == uri.bytes } else { meant is none }

  @reader.elements.namespace_of(prefix, @depth())
}

fn Parser.read_unskipped_event(edit self) -> Event {
  depth = @skipped_depth else return @reader.next()
  loop {
    invariant @skipped_depth == depth and depth <= @reader.elements.open.size
    invariant @unclosed() == (old self).unclosed()
    invariant if @gathering is some(gathering) {
      gathering.is_inside(@reader.elements.names()[depth..])
    }

    invariant @gathering_limit() == (old self).gathering_limit()
    invariant @omits_indentation() == (old self).omits_indentation()
    invariant if (old self).is_cut_short() { @is_cut_short() }
    invariant if (old self).is_foreseen() { @is_foreseen() }
    invariant if (old self).is_foreseen() and not @is_cut_short() {
      @keeps_record(old self) and @ahead() == (old self).ahead()
    }

    decreases (@reader.scanner.work_left().0, @reader.scanner.work_left().1, @reader.backlog())

    event = @reader.next()
    proof if event is :text(text) {
      text_is_skipped(text.bytes, @reader.ahead().items, @reader.elements.open.size - depth)
    }

    if event is :need_input { return event }
    if @reader.elements.open.size < depth {
      @skipped_depth = none
      if @gathering.take() is some(ended) { @gathered = ended.finish() }
      return event
    }

    if edit @gathering is some(gathering) { @reader.gather_event(edit gathering, event) }
  }
}

// Turns tokens into events. It reads every element, whether or not the caller is skipping it.
type Reader {
  scanner: Scanner,
  filter: IndentationFilter?,  // It's only there if the caller asked to omit indentation.
  elements: Elements,
  is_self_closing: Bool = false,  // Whether the innermost element's end is the next event.
  latest: LatestTag? = none,      // The latest event's tag, if it had one.
}
  claim if @is_self_closing { not @elements.open.is_empty() and @scanner.mode is :content }
  claim if @scanner.mode is :inside(:cdata) { not @elements.open.is_empty() }
  claim if @latest is some(tag) and tag.is_start { not @elements.open.is_empty() }
  claim if @filter is some(filter) { filter.fits(@scanner, not @elements.open.is_empty()) }
  claim if @filter is some(filter) and (@is_self_closing or @latest is not none) { filter.is_new() }

// The caller takes a start event's attributes, and copying them would slow down those who never
// gather. So only their size is kept, and `gather` reads the tag again if there's room for them.
data LatestTag { at: Size, is_start: Bool = false, attributes_size: Size = 0 }

fn Reader.new(
  limits: Limits,
  omit_indentation: Bool,
  take document: ProofOnly<List<u8>> = unforeseen(),
) -> Reader {
  claim result.ahead()
    == outcome_of(document, limits.max_depth, limits.max_open_bytes).omitting(omit_indentation)
  claim result.scanner.keeps_encoding() == events.keeps_encoding(document)

  scanner = Scanner.new(limits.max_tag_bytes, document)
  elements = Elements.new(limits.max_depth, limits.max_open_bytes)
  proof events.omits_scan_by_scan(scanner.input.whole(), scanner.ahead(false), elements.plain())
  Reader {
    scanner,
    filter: if omit_indentation { IndentationFilter.new() } else { none },
    elements,
  }
}

fn Reader.next(edit self) -> Event {
  claim if succeeds { nests(result, old @elements.names(), @elements.names()) }
  claim if fails { @elements.names() == old @elements.names() }
  claim if succeeds and result is :start(element) { are_distinct(element.attributes) }
  claim if succeeds and result is :start(element) { @elements.resolves(element) }
  claim if succeeds and result is :text(piece) { not piece.is_empty() }
  claim if succeeds and result is :start(_) { @has_measured(result) }
  claim @is_after_start() == (succeeds and result is :start(_))
  claim @omits_indentation() == (old self).omits_indentation()
  claim if @is_cut_short() {
    succeeds and result is :text(text) and is_white_space(text.bytes)
  }

  claim if (old self).is_cut_short() { fails flaw and @scanner.is_limit(flaw.problem) }

  // However the document has been cut, it takes the start of what's ahead and leaves the rest.
  spec before = (old self).ahead()
  claim if (old self).scanner.keeps_encoding() { @scanner.keeps_encoding() }
  claim if (old self).scanner.keeps_encoding() and succeeds {
    gives(result, before, @ahead()) or @is_cut_short()
  }

  claim if (old self).scanner.keeps_encoding() and fails flaw {
    before == Outcome { is_well_formed: false } or @scanner.is_limit(flaw.problem)
  }

  if @is_self_closing {
    @is_self_closing = false
    if edit @latest is some(tag) { tag.is_start = false }
    return :end(@elements.end())
  }

  @latest = none
  is_in_root = not @elements.open.is_empty()
  scanned = if edit @filter is some(filter) {
    filter.next(edit @scanner, is_in_root)
  } else {
    @scanner.next(is_in_root)
  }

  match take scanned {
    :token(:start_tag(tag)) => {
      (at, is_self_closing) = (tag.at, tag.is_self_closing)
      element = @elements.start(tag)
      @is_self_closing = is_self_closing
      @latest = LatestTag {
        at,
        is_start: true,
        attributes_size: size_of_attributes(element.attributes),
      }

      :start(element)
    }
    :token(:end_tag(tag)) => {
      @elements.check_end_tag(tag)
      @latest = LatestTag { at: tag.at }
      :end(@elements.end())
    }
    :token(:text(text)) => :text(text)
    :need_input => :need_input
    :ended(at) => {
      if @elements.problem_at_end() is some(problem) { fail Flaw { problem, at } }
      if @scanner.input.problem is some(problem) { fail Flaw { problem, at } }
      :done
    }
  }
}

fn Reader.is_after_start(self) -> Bool { @latest is some(tag) and tag.is_start }

fn Reader.begin_gathering(edit self, limit: ByteCount) -> Gatherer {
  proved require @is_after_start()
  claim @reads_same_as(old self)
    and result.limit == limit
    and result.is_inside([])
    and result.items().is_empty()

  at = (@latest else never).at
  var gathering = Gatherer.new(@scanner.locate(at), limit)
  if gathering.count(@start_size()) {
    element = @elements.resolve_again(@scanner.read_tag_again(at)) catch _ {
      panic("a tag that has just been read can be read again")
    }

    gathering.add_start(@record_of(element))
  }

  gathering
}

// Takes the event that `next` has just returned.
fn Reader.gather_event(edit self, edit gathering: Gatherer, take event: Event) {
  proved require if event is :start(_) { @has_measured(event) }
  proved require if event is :text(piece) { not piece.is_empty() }
  proved require gathering.is_too_large() or gathering.open.size > Int(event is :end(_))
  proved require if event is :end(name) and gathering.open.last() is some(ended) {
    ended.name == name
  }

  claim @reads_same_as(old self)
  claim (old self).size_of(old event) >= size_of_items(items_of(old event)) >= 0
  claim gathering.limit == old gathering.limit
  claim gathering.size == old gathering.size + (old self).size_of(old event)
  claim gathering.is_too_large() or not (old gathering).is_too_large()
  claim gathering.is_too_large()
    or gathering.items() == (old gathering).items() + items_of(old event)
  claim gathering.is_too_large() or match old event {
    :start(element) => gathering.names() == (old gathering).names() + [element.name]
    :end(name) => gathering.names() + [name] == (old gathering).names()
    else => gathering.names() == (old gathering).names()
  }

  match take event {
    :start(element) => if gathering.count(@start_size()) {
      gathering.add_start(@record_of(element))
    }
    :text(piece) => if gathering.count(piece.size) { gathering.add_text(piece) }
    :end(_) => gathering.add_end()
    :need_input | :done => {}
  }
}

// Returns what the latest tag counts toward a record's size.
fn Reader.start_size(self) -> i128 {
  proved require @is_after_start()
  claim result == @exact_start_size()

  @elements.innermost_size() + (@latest else never).attributes_size
}

fn Reader.record_of(edit self, take element: Element) -> Record {
  proved require @is_after_start()
  claim records.declarations_of(result) == @elements.plain().in_force

  position = @scanner.locate((@latest else never).at)
  records.empty_record(element, position, @elements.innermost_prefixes())
}

// The terms that the claims use. These are never compiled.

// The names of the start events that haven't had their end event, with the latest last.
pub spec fn Parser.unclosed(self) -> [Name] {
  open = @reader.elements.names()
  open[..@skipped_depth else open.size]
}

pub spec fn Parser.is_skipping(self) -> Bool { @skipped_depth is not none }

// The error that `next` has failed with, if it has.
pub spec fn Parser.failure(self) -> Error? { @error }

// Whether an event fits the names that were unclosed before it, and leaves the right ones after it.
pub spec fn nests(event: Event, before: [Name], after: [Name]) -> Bool {
  match event {
    :start(element) => after == before + [element.name]
    :end(name) => before == after + [name]
    :text(_) => after == before and not before.is_empty()
    :need_input => after == before
    :done => after == before and before.is_empty()
  }
}

// What the caller is going to get from the whole document, including the part that hasn't come.
internal spec fn Parser.ahead(self) -> Outcome {
  depth = @skipped_depth else return @reader.ahead()
  @reader.ahead().skipping(@reader.elements.open.size - depth)
}

internal spec fn Parser.gathering_limit(self) -> Int? { @gathering?.limit }

// What has been gathered, followed by the rest of the document. It's none without a record to come.
internal spec fn Parser.record_ahead(self) -> [Item]? {
  gathering = try @gathering
  if gathering.is_too_large() { none } else { gathering.items() + @reader.ahead().items }
}

spec fn Parser.keeps_record(self, earlier: Parser) -> Bool {
  @record_ahead() is none or @record_ahead() == earlier.record_ahead()
}

internal spec fn Parser.to_come(self) -> [u8] { @reader.scanner.input.decoder.to_come }

// Whether `ahead` applies. It doesn't after an error, or before a change of encoding.
internal spec fn Parser.is_foreseen(self) -> Bool {
  @error is none and @reader.scanner.keeps_encoding()
}

internal spec fn Parser.omits_indentation(self) -> Bool { @reader.omits_indentation() }

// Whether the latest event was white space that a `:tag_too_long` error is about to cut short. That
// only happens with `omit_indentation`, and `ahead` doesn't foresee it.
internal spec fn Parser.is_cut_short(self) -> Bool { @reader.is_cut_short() }

spec fn Reader.omits_indentation(self) -> Bool { @filter is not none }

spec fn Reader.is_cut_short(self) -> Bool {
  @filter is some(filter) and filter.is_cut_short(@scanner)
}

// Each event that's returned without any more being read makes this smaller.
spec fn Reader.backlog(self) -> Int {
  Int(@is_self_closing) + if @filter is some(filter) { filter.backlog() } else { 0 }
}

spec fn Reader.scan_ahead(self, is_in_root: Bool) -> Scan {
  filter = @filter else return @scanner.ahead(is_in_root)
  filter.ahead(@scanner, is_in_root)
}

// The same as `Parser.ahead`, with nothing skipped.
spec fn Reader.ahead(self) -> Outcome {
  (source, nesting, omits) = (@scanner.input.whole(), @elements.plain(), @omits_indentation())
  if not @is_self_closing {
    return outcome(source, @scan_ahead(not nesting.open.is_empty()), nesting, omits)
  }

  (outside, name) = nesting.end()
  outcome(source, @scan_ahead(not outside.open.is_empty()), outside, omits).after([:end(name)])
}

// What the event that `next` has just returned counts toward a record's size.
spec fn Reader.size_of(self, event: Event) -> Int {
  size_of_items(items_of(event))
    + if event is :start(_) { size_of_declarations(@elements.plain()) } else { 0 }
}

spec fn Reader.has_measured(self, start: Event) -> Bool {
  @is_after_start() and @exact_start_size() == @size_of(start)
}

// A term that called `start_size` would have to show that its sum can't overflow.
spec fn Reader.exact_start_size(self) -> Int {
  require @is_after_start()

  @elements.exact_innermost_size() + (@latest else never).attributes_size
}

// Whether they differ only in what they've worked out for positions and records.
spec fn Reader.reads_same_as(self, earlier: Reader) -> Bool {
  @ahead() == earlier.ahead()
    and @elements.names() == earlier.elements.names()
    and @is_self_closing == earlier.is_self_closing
    and identical(@filter, earlier.filter)
    and @scanner.keeps_encoding() == earlier.scanner.keeps_encoding()
    and @scanner.work_left() == earlier.scanner.work_left()
}

// Whether an event is the start of what was ahead before it, and leaves the rest.
spec fn gives(event: Event, before: Outcome, after: Outcome) -> Bool {
  before == after.after(items_of(event))
    and if event is :done {
      after == Outcome { is_well_formed: true }
    } else {
      event is :need_input or not items_of(event).is_empty()
    }
}

// A record never holds more than the limit, and the size that's reported for a larger one is over
// it.
internal spec fn respects(outcome: Gathered, limit: Int) -> Bool {
  match outcome {
    :record(record) => size_of_items(items_in(record.children)) <= limit
    :too_large(large) => large.size > limit
  }
}

internal spec fn items_of(event: Event) -> [Item] {
  match event {
    :start(element) => [:start(plain_element(element))]
    :text(text) => text_items(text.bytes)
    :end(name) => [:end(plain_name(name))]
    :need_input | :done => []
  }
}
