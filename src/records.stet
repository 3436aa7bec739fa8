// An element with everything that's inside it. A document decides how deeply records are nested, so
// no code here may recurse.

import ./errors { Position }
import ./names {
  Attribute, Element, Name, find_attribute, plain_attribute, plain_element, plain_name,
}
import ./plain/events { Item, text_items }
import ./plain/resolved { Declaration, meaning }
import ./prefixes { Prefixes }

pub type Record {
  pub readonly name: Name,
  pub readonly attributes: List<Attribute>,
  pub readonly position: Position,  // Where its start tag begins.
  pub readonly children: List<Child> = [],
  prefixes: Frozen<Prefixes>,
}
  claim every at, child in @children {
    if child is :text(text) {
      not text.is_empty() and (at == 0 or @children[at - 1] is :record(_))
    }
  }

pub type Child =
  | text(Text)  // It's never empty, or next to another text.
  | record(Record)

// Returns an attribute's value. The namespace of an attribute without a prefix is "".
pub fn Record.attribute(self, namespace: Str, local: Str) -> Str? {
  from self
  claim result == @attributes.first_where(found => found.name.matches(namespace, local))?.value

  find_attribute(@attributes, namespace, local)
}

// Returns the first direct child with this name.
pub fn Record.child(self, namespace: Str, local: Str) -> read Record? {
  from self
  spec all = named(@children, namespace, local)
  claim if result is some(found) {
    not all.is_empty() and identical(found, all[0])
  } else {
    all.is_empty()
  }

  for child in @children {
    if child is :record(record) and record.name.matches(namespace, local) { return record }
  }

  none
}

// Returns all the direct children with this name, in order.
pub fn Record.children_named(self, namespace: Str, local: Str) -> List<read Record> {
  from self
  spec all = named(@children, namespace, local)
  claim result.size == all.size and every at, found in result { identical(found, all[at]) }

  var found = List<read Record>()
  for child in @children {
    if child is :record(record) and record.name.matches(namespace, local) { found.push(record) }
  }

  found
}

// Joins all the text beneath it, at any depth.
pub fn Record.text(self) -> Text {
  claim result.bytes == text_in(@children)
  claim terminates

  var text = "", unread: List<[Child]> = [@children]  // The rest of each level, outermost first.
  while unread.pop() is some(children) {
    invariant text_in(@children) == text.bytes + text_left(unread)
    decreases unread.sum(level => 1 + 2 * count_in(level))

    first = children.first() else continue
    unread.push(children[1..])
    match first {
      :text(piece) => text.add(piece)
      :record(record) => unread.push(record.children)
    }
  }

  text
}

// Returns what a prefix meant in this element, as `Parser.namespace_of` would have.
pub fn Record.namespace_of(self, prefix: Str) -> Str? {
  from self
  spec meant = meaning(declarations_of(self), prefix)
  claim if result is some(uri) { meant == uri.bytes } else { meant is none }

  @prefixes.namespace_of(prefix)
}

// It isn't a method, so that the package's users can't call it. The same goes for the next two.
pub fn empty_record(
  take element: Element,
  position: Position,
  take prefixes: Frozen<Prefixes>,
) -> Record {
  claim start_of(result) == :start(plain_element(old element))

  Element { name, attributes } = take element
  Record { name, attributes, position, prefixes }
}

pub fn append_text(edit record: Record, take piece: Text) {
  proved require not piece.is_empty()
  claim identical(record, Record { ..old record, children: record.children })
  claim items_in(record.children) == items_in(old record.children) + text_items((old piece).bytes)

  if edit record.children.last() is some(:text(text)) {
    text.add(piece)
  } else {
    record.children.push(:text(piece))
  }
}

pub fn append_record(edit record: Record, take child: Record) {
  claim identical(record, Record { ..old record, children: record.children })
  claim items_in(record.children) == items_in(old record.children) + items_in([:record(old child)])

  record.children.push(:record(child))
}

// The terms that the claims use.

// The declarations that a record answers from.
pub spec fn declarations_of(record: Record) -> [Declaration] { record.prefixes.in_force }

// The events that some children stand for.
pub spec fn items_in(children: [Child]) -> [Item] {
  children.flat_map(child => match child {
    :text(text) => text_items(text.bytes)
    :record(record) =>
      [start_of(record)] + items_in(record.children) + [:end(plain_name(record.name))]
  })
}

pub spec fn start_of(record: Record) -> Item {
  attributes = record.attributes.map(attribute => plain_attribute(attribute))
  :start(resolved.Element { name: plain_name(record.name), attributes })
}

pub spec fn named(children: [Child], namespace: Str, local: Str) -> [Record] {
  children.flat_map(child => match child {
    :record(record) if record.name.matches(namespace, local) => [record]
    else => []
  })
}

pub spec fn text_in(children: [Child]) -> [u8] {
  children.flat_map(child => match child {
    :text(text) => text.bytes
    :record(record) => text_in(record.children)
  })
}

spec fn text_left(levels: [[Child]]) -> [u8] {
  innermost = levels.last() else return []
  text_in(innermost) + text_left(levels[..levels.size - 1])
}

spec fn count_in(children: [Child]) -> Int {
  claim result >= 0

  children.sum(child => if child is :record(record) { 1 + count_in(record.children) } else { 1 })
}
