// Puts an element's events together as a record, and adds up its size. Once that's over the limit,
// it only counts them.

import ./elements { Elements }
import ./errors { Position }
import ./limits { ByteCount }
import ./names { Attribute, Name, plain_attribute, plain_name, written_size }
import ./plain/events { Item, text_items }
import ./plain/sizes { size_of_declarations, size_of_element, size_of_items }
import ./reader { Event, Reader, items_of }
import ./records { Record, append_record, append_text, items_in, start_of }
import ./scope { Binding }

// What each element, attribute and declaration adds to a record's size, besides its own bytes.
const item_overhead = 32

pub type Gathered = record(Record) | too_large(TooLarge)

// The size is that of the whole element, so it's the lowest limit that would have given a record.
pub data TooLarge { position: Position, size: ByteCount }

pub type Gatherer {
  pub readonly position: Position,
  pub readonly limit: ByteCount,
  pub readonly size: ByteCount = 0,
  // The records that haven't ended, with the outermost first.
  pub readonly open: List<Record> = [],
}
  // However long an element is, nothing of it is kept once it's over the limit.
  claim if @size > @limit { @open.is_empty() }

// Begins with the element that the reader has just started.
pub fn Gatherer.begin(edit reader: Reader, limit: ByteCount) -> Gatherer {
  proved require reader.is_after_start()
  claim reader.reads_same_as(old reader)
    and result.limit == limit
    and result.is_inside([])
    and result.items().is_empty()

  var gatherer = Gatherer { position: reader.position() else never, limit }
  if gatherer.count(size_of_start(reader)) {
    gatherer.add_start(reader.record_of(reader.read_start_again()))
  }

  gatherer
}

// Takes the event that the reader has just returned.
pub fn Gatherer.add(edit self, edit reader: Reader, take event: Event) {
  proved require if event is :start(element) { reader.has_just_started(element) }
  proved require if event is :text(piece) { not piece.is_empty() }
  proved require @is_too_large() or @open.size > Int(event is :end(_))
  proved require if event is :end(name) and @open.last() is some(ended) { ended.name == name }

  spec added = size_of_event(old event, old reader.elements)
  claim reader.reads_same_as(old reader)
  claim added >= size_of_items(items_of(old event)) >= 0
  claim @limit == old @limit
  claim @size == old @size + added
  claim @is_too_large() or not (old self).is_too_large()
  claim @is_too_large() or @items() == (old self).items() + items_of(old event)
  claim @is_too_large() or match old event {
    :start(element) => @names() == (old self).names() + [element.name]
    :end(name) => @names() + [name] == (old self).names()
    else => @names() == (old self).names()
  }

  match take event {
    :start(element) => if @count(size_of_start(reader)) { @add_start(reader.record_of(element)) }
    :text(piece) => if @count(piece.size) { @add_text(piece) }
    :end(_) => @add_end()
    :need_input | :done => {}
  }
}

// Returns what the start tag that has just been read counts: its name, its declarations and its
// attributes.
fn size_of_start(reader: Reader) -> i128 {
  proved require reader.is_after_start()
  claim result
    == size_of_element(plain_name(reader.elements.innermost_name()))
      + size_of_declarations(reader.elements.plain())
      + reader.attributes_size()

  size_of_bindings(reader.elements.innermost_bindings())
    + (item_overhead + written_size(reader.elements.innermost_name()) + reader.attributes_size())
}

fn size_of_bindings(bindings: [Binding]) -> i128 {
  claim result == sizes.size_of_declared(bindings.map(binding => binding.plain()))

  var total: i128 = 0
  for binding in bindings { total += binding.size() }

  total + item_overhead * bindings.size
}

// The reader calls this at each start tag, since the attributes are gone by the time of a `gather`.
pub fn size_of_attributes(attributes: [Attribute]) -> Size {
  claim result == sizes.size_of_attributes(attributes.map(attribute => plain_attribute(attribute)))

  var total: i128 = 0
  for Attribute { name, value } in attributes {
    total += item_overhead + written_size(name) + value.size
  }

  Size.of(total) else panic("a tag's attributes fit in memory")
}

// Counts a start tag or some text, and returns whether there's room to add it.
fn Gatherer.count(edit self, bytes: i128) -> Bool {
  proved require bytes >= 0

  @size = ByteCount.of(@size + bytes) else panic("an element's size is under 2^63")
  if @size > @limit { @open.clear() }
  @size <= @limit
}

fn Gatherer.add_start(edit self, take record: Record) {
  proved require @size <= @limit and record.children.is_empty()
  claim if not (old @open).is_empty() { @items() == (old self).items() + [start_of(old record)] }

  @open.push(record)
}

fn Gatherer.add_text(edit self, take piece: Text) {
  proved require not @open.is_empty() and not piece.is_empty()
  claim @items() == (old self).items() + text_items((old piece).bytes)

  append_text(edit @open[@open.size - 1], piece)
}

// Ends an element that's inside the gathered one.
fn Gatherer.add_end(edit self) {
  proved require @size > @limit or @open.size > 1
  claim if (old @open).last() is some(ended) {
    @items() == (old self).items() + [:end(plain_name(ended.name))]
  }

  if @size > @limit { return }
  ended = @open.pop() else never
  append_record(edit @open[@open.size - 1], ended)
}

// Ends the gathered element.
pub fn Gatherer.finish(take self) -> Gathered {
  proved require @size > @limit or @open.size == 1
  claim if result is :record(record) { items_in(record.children) == (old self).items() }
  claim (result is :record(_)) == (old @size <= old @limit)
  claim if result is :too_large(large) {
    large.size == old @size and large.position == old @position
  }

  if @size > @limit {
    return :too_large(TooLarge { position: @position, size: @size })
  }

  :record(@open.pop() else never)
}

// The terms that the claims use.

// What the event that has just been read counts, with these elements open.
spec fn size_of_event(event: Event, elements: Elements) -> Int {
  size_of_items(items_of(event))
    + if event is :start(_) { size_of_declarations(elements.plain()) } else { 0 }
}

pub spec fn Gatherer.is_too_large(self) -> Bool { @size > @limit }

// Whether it's in step with a reader that has these elements open inside the gathered one.
pub spec fn Gatherer.is_inside(self, inner: [Name]) -> Bool {
  @is_too_large()
    or (not @open.is_empty() and @names()[1..] == inner and size_of_items(@items()) <= @size)
}

pub spec fn Gatherer.names(self) -> [Name] { @open.map(record => record.name) }

// The events that it holds, after the gathered element's own start.
pub spec fn Gatherer.items(self) -> [Item] { items_so_far(@open) }

spec fn items_so_far(open: [Record]) -> [Item] {
  innermost = open.last() else return []
  if open.size == 1 { return items_in(innermost.children) }
  items_so_far(open[..open.size - 1]) + [start_of(innermost)] + items_in(innermost.children)
}
