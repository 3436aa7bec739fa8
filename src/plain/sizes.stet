// What each part of an element counts toward its size as a record.

import ./events { Item }
import ./nesting { Nesting, declared_bytes, name_bytes }
import ./resolved { Attribute }

// No item has the namespace declarations, so those are counted apart.
pub spec fn size_of_items(items: [Item]) -> Int {
  items.sum(item => match item {
    :start(element) => 32 + name_bytes(element.name) + size_of_attributes(element.attributes)
    :text(_) => 1
    :end(_) => 0
  })
}

pub spec fn size_of_attributes(attributes: [Attribute]) -> Int {
  attributes.sum(attribute => 32 + name_bytes(attribute.name) + attribute.value.size)
}

// It counts those in the innermost element's own tag.
pub spec fn size_of_declarations(nesting: Nesting) -> Int {
  claim result >= 0

  own = nesting.in_force[nesting.in_force_at(nesting.open.size - 1).size..]
  32 * own.size + declared_bytes(own)
}
