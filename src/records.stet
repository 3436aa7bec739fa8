// An element with everything that's inside it. A document decides how deeply records are nested, so
// no code here may recurse.

import ./errors { Position }
import ./names { Attribute, Element, Name }

pub type Record {
  pub readonly name: Name,
  pub readonly attributes: List<Attribute>,
  pub readonly position: Position,  // Where its start tag begins.
  pub readonly children: List<Child> = [],
}

pub type Child =
  | text(Text)  // It's never empty, or next to another text.
  | record(Record)

// It isn't a method, so that the package's users can't call it. The same goes for the next two.
pub fn empty_record(take element: Element, position: Position) -> Record {
  Element { name, attributes } = take element
  Record { name, attributes, position }
}

pub fn append_text(edit record: Record, take piece: Text) {
  if edit record.children.last() is some(:text(text)) {
    text.add(piece)
  } else {
    record.children.push(:text(piece))
  }
}

pub fn append_record(edit record: Record, take child: Record) {
  record.children.push(:record(child))
}
