// Turns a scanner's tokens into events. It reads every element, whether or not the caller is
// skipping it.

import ./elements { Elements }
import ./errors { Flaw, Position }
import ./gatherer { size_of_attributes }
import ./indentation { IndentationFilter }
import ./limits { Limits }
import ./names { Element, Name, are_distinct, plain_element, plain_name }
import ./plain/events { Item, Outcome, outcome, outcome_of, text_items }
import ./plain/indentation as plain_indentation { is_white_space }
import ./plain/scanning { Scan }
import ./plain/sizes
import ./records { Record }
import ./scanner { Scanner }

pub type Event =
  | start(Element)
  | text(Text)  // One piece of the text, which is never empty. Join the pieces that are adjacent.
  | end(Name)
  | need_input
  | done  // The whole document has been read, and was well formed.

pub type Reader {
  pub readonly scanner: Scanner,
  filter: IndentationFilter?,  // It's only there if the caller asked to omit indentation.
  pub readonly elements: Elements,
  is_self_closing: Bool = false,  // Whether the innermost element's end is the next event.
  latest: LatestTag? = none,      // The latest event's tag, if it had one.
}
  claim if @is_self_closing { not @elements.open.is_empty() and @scanner.mode is :content }
  claim if @scanner.mode is :inside(:cdata) { not @elements.open.is_empty() }
  claim if @latest is some(tag) and tag.is_start { not @elements.open.is_empty() }
  claim if @filter is some(filter) { filter.fits(@scanner, not @elements.open.is_empty()) }
  claim if @filter is some(filter) and (@is_self_closing or @latest is not none) { filter.is_new() }

// The caller takes a start event's attributes, and copying them would slow down those who never
// gather. So only their size is kept, and `gather` reads the tag again if there's room for them.
data LatestTag { at: Size, is_start: Bool = false, attributes_size: Size = 0 }

pub fn Reader.new(
  limits: Limits,
  omit_indentation: Bool,
  take document: ProofOnly<List<u8>>,
) -> Reader {
  claim result.ahead()
    == outcome_of(document, limits.max_depth, limits.max_open_bytes).omitting(omit_indentation)
  claim result.scanner.keeps_encoding() == events.keeps_encoding(document)

  scanner = Scanner.new(limits.max_tag_bytes, document)
  elements = Elements.new(limits.max_depth, limits.max_open_bytes)
  proof events.omits_scan_by_scan(scanner.input.whole(), scanner.ahead(false), elements.plain())
  Reader {
    scanner,
    filter: if omit_indentation { IndentationFilter.new() } else { none },
    elements,
  }
}

pub fn Reader.push(edit self, chunk: [u8]) { @scanner.push(chunk) }

pub fn Reader.finish(edit self) { @scanner.finish() }

pub fn Reader.next(edit self) -> Event {
  claim if succeeds { nests(result, old @elements.names(), @elements.names()) }
  claim if fails { @elements.names() == old @elements.names() }
  claim if succeeds and result is :start(element) { are_distinct(element.attributes) }
  claim if succeeds and result is :start(element) { @elements.resolves(element) }
  claim if succeeds and result is :text(piece) { not piece.is_empty() }
  claim if succeeds and result is :start(element) { @has_just_started(element) }
  claim @is_after_start() == (succeeds and result is :start(_))
  claim @omits_indentation() == (old self).omits_indentation()
  claim if @is_limit_pending() {
    succeeds and result is :text(text) and is_white_space(text.bytes)
  }

  claim if (old self).is_limit_pending() { fails flaw and @scanner.is_limit(flaw.problem) }

  // However the document has been cut, it takes the start of what's ahead and leaves the rest.
  spec before = (old self).ahead()
  claim if (old self).scanner.keeps_encoding() { @scanner.keeps_encoding() }
  claim if (old self).scanner.keeps_encoding() and succeeds {
    gives(result, before, @ahead()) or @is_limit_pending()
  }

  claim if (old self).scanner.keeps_encoding() and fails flaw {
    before == Outcome { is_well_formed: false } or @scanner.is_limit(flaw.problem)
  }

  if @is_self_closing {
    @is_self_closing = false
    if edit @latest is some(tag) { tag.is_start = false }
    return :end(@elements.end())
  }

  @latest = none
  is_in_root = not @elements.open.is_empty()
  scanned = if edit @filter is some(filter) {
    filter.next(edit @scanner, is_in_root)
  } else {
    @scanner.next(is_in_root)
  }

  match take scanned {
    :token(:start_tag(tag)) => {
      (at, is_self_closing) = (tag.at, tag.is_self_closing)
      element = @elements.start(tag)
      @is_self_closing = is_self_closing
      @latest = LatestTag {
        at,
        is_start: true,
        attributes_size: size_of_attributes(element.attributes),
      }

      :start(element)
    }
    :token(:end_tag(tag)) => {
      @elements.check_end_tag(tag)
      @latest = LatestTag { at: tag.at }
      :end(@elements.end())
    }
    :token(:text(text)) => :text(text)
    :need_input => :need_input
    :ended(at) => {
      if @elements.problem_at_end() is some(problem) { fail Flaw { problem, at } }
      :done
    }

    // A download that's cut off gets the error that it would without that part of a character. The
    // bytes are only blamed if the document is complete without them.
    :partial_char(at) => fail Flaw { problem: @elements.problem_at_end() else :invalid_bytes, at }
  }
}

pub fn Reader.is_after_start(self) -> Bool { @latest is some(tag) and tag.is_start }

// Returns where the latest event's tag begins, if it had one.
pub fn Reader.position(edit self) -> Position? { @scanner.locate((try @latest).at) }

pub fn Reader.attributes_size(self) -> Size {
  proved require @is_after_start()

  (@latest else never).attributes_size
}

// Returns the element that the latest event started, by reading its tag a second time.
pub fn Reader.read_start_again(self) -> Element {
  proved require @is_after_start()

  @elements.resolve_again(@scanner.read_tag_again((@latest else never).at)) catch _ {
    panic("a tag that has just been read can be read again")
  }
}

// Returns a record with no children, for the element that the latest event started.
pub fn Reader.record_of(edit self, take element: Element) -> Record {
  proved require @is_after_start()
  claim records.declarations_of(result) == @elements.plain().in_force

  records.empty_record(element, @position() else never, @elements.innermost_prefixes())
}

// The terms that the claims use.

pub spec fn Reader.omits_indentation(self) -> Bool { @filter is not none }

pub spec fn Reader.is_limit_pending(self) -> Bool {
  @filter is some(filter) and filter.is_limit_pending(@scanner)
}

// Each event that's returned without any more being read makes this smaller.
pub spec fn Reader.backlog(self) -> Int {
  Int(@is_self_closing) + if @filter is some(filter) { filter.backlog() } else { 0 }
}

spec fn Reader.scan_ahead(self, is_in_root: Bool) -> Scan {
  filter = @filter else return @scanner.ahead(is_in_root)
  filter.ahead(@scanner, is_in_root)
}

// What the rest of the document comes to, including the part that hasn't come.
pub spec fn Reader.ahead(self) -> Outcome {
  (source, nesting, omits) = (@scanner.input.whole(), @elements.plain(), @omits_indentation())
  if not @is_self_closing {
    return outcome(source, @scan_ahead(not nesting.open.is_empty()), nesting, omits)
  }

  (outside, name) = nesting.end()
  outcome(source, @scan_ahead(not outside.open.is_empty()), outside, omits).after([:end(name)])
}

// Whether this is the innermost element, and its attributes are those that were last measured.
pub spec fn Reader.has_just_started(self, element: Element) -> Bool {
  @is_after_start()
    and @elements.names().last() == element.name
    and @attributes_size() == sizes.size_of_attributes(plain_element(element).attributes)
}

// Whether they differ only in what they've worked out for positions and records.
pub spec fn Reader.reads_same_as(self, earlier: Reader) -> Bool {
  @ahead() == earlier.ahead()
    and @elements.names() == earlier.elements.names()
    and @is_self_closing == earlier.is_self_closing
    and identical(@filter, earlier.filter)
    and @scanner.keeps_encoding() == earlier.scanner.keeps_encoding()
    and @scanner.work_left() == earlier.scanner.work_left()
}

// Whether an event is the start of what was ahead before it, and leaves the rest.
pub spec fn gives(event: Event, before: Outcome, after: Outcome) -> Bool {
  before == after.after(items_of(event))
    and if event is :done {
      after == Outcome { is_well_formed: true }
    } else {
      event is :need_input or not items_of(event).is_empty()
    }
}

pub spec fn items_of(event: Event) -> [Item] {
  match event {
    :start(element) => [:start(plain_element(element))]
    :text(text) => text_items(text.bytes)
    :end(name) => [:end(plain_name(name))]
    :need_input | :done => []
  }
}

// Whether an event fits the names that were unclosed before it, and leaves the right ones after it.
pub spec fn nests(event: Event, before: [Name], after: [Name]) -> Bool {
  match event {
    :start(element) => after == before + [element.name]
    :end(name) => before == after + [name]
    :text(_) => after == before and not before.is_empty()
    :need_input => after == before
    :done => after == before and before.is_empty()
  }
}
