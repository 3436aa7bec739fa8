// Puts an element's events together as a record. Once that's too large, it only counts them.

import ./errors { Position }
import ./limits { ByteCount }
import ./names { Name, plain_name }
import ./plain/events { Item, text_items }
import ./plain/sizes { size_of_items }
import ./records { Record, append_record, append_text, items_in, start_of }

pub type Gathered = record(Record) | too_large(TooLarge)

// The size is that of the whole element, so it's the lowest limit that would have given a record.
pub data TooLarge { position: Position, size: ByteCount }

pub type Gatherer {
  pub readonly position: Position,
  pub readonly limit: ByteCount,
  pub readonly size: ByteCount = 0,
  // The records that haven't ended, with the outermost first.
  pub readonly open: List<Record> = [],
}
  // However long an element is, nothing of it is kept once it's over the limit.
  claim if @size > @limit { @open.is_empty() }

pub fn Gatherer.new(position: Position, limit: ByteCount) -> Gatherer {
  Gatherer { position, limit }
}

// Counts a start tag or some text, and returns whether there's room to add it.
pub fn Gatherer.count(edit self, bytes: i128) -> Bool {
  proved require bytes >= 0

  @size = ByteCount.of(@size + bytes) else panic("an element's size is under 2^63")
  if @size > @limit { @open.clear() }
  @size <= @limit
}

pub fn Gatherer.add_start(edit self, take record: Record) {
  proved require @size <= @limit and record.children.is_empty()
  claim if not (old @open).is_empty() { @items() == (old self).items() + [start_of(old record)] }

  @open.push(record)
}

pub fn Gatherer.add_text(edit self, take piece: Text) {
  proved require not @open.is_empty() and not piece.is_empty()
  claim @items() == (old self).items() + text_items((old piece).bytes)

  append_text(edit @open[@open.size - 1], piece)
}

// Ends an element that's inside the gathered one.
pub fn Gatherer.add_end(edit self) {
  proved require @size > @limit or @open.size > 1
  claim if (old @open).last() is some(ended) {
    @items() == (old self).items() + [:end(plain_name(ended.name))]
  }

  if @size > @limit { return }
  ended = @open.pop() else never
  append_record(edit @open[@open.size - 1], ended)
}

// Ends the gathered element.
pub fn Gatherer.finish(take self) -> Gathered {
  proved require @size > @limit or @open.size == 1
  claim if result is :record(record) { items_in(record.children) == (old self).items() }
  claim (result is :record(_)) == (old @size <= old @limit)
  claim if result is :too_large(large) {
    large.size == old @size and large.position == old @position
  }

  if @size > @limit {
    return :too_large(TooLarge { position: @position, size: @size })
  }

  :record(@open.pop() else never)
}

// The terms that the claims use.

pub spec fn Gatherer.is_too_large(self) -> Bool { @size > @limit }

// Whether it's in step with a reader that has these elements open inside the gathered one.
pub spec fn Gatherer.is_inside(self, inner: [Name]) -> Bool {
  @is_too_large()
    or (not @open.is_empty() and @names()[1..] == inner and size_of_items(@items()) <= @size)
}

pub spec fn Gatherer.names(self) -> [Name] { @open.map(record => record.name) }

// The events that it holds, after the gathered element's own start.
pub spec fn Gatherer.items(self) -> [Item] { items_so_far(@open) }

spec fn items_so_far(open: [Record]) -> [Item] {
  innermost = open.last() else return []
  if open.size == 1 { return items_in(innermost.children) }
  items_so_far(open[..open.size - 1]) + [start_of(innermost)] + items_in(innermost.children)
}
