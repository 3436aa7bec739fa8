// What each part of an element counts toward its size as a record.

import ./events { Item }
import ./nesting { Nesting, declared_bytes, name_bytes }
import ./resolved { Attribute, Declaration, Name }

// No item has the namespace declarations, so those are counted apart.
pub spec fn size_of_items(items: [Item]) -> Int {
  items.sum(item => match item {
    :start(element) => size_of_element(element.name) + size_of_attributes(element.attributes)
    :text(_) => 1
    :end(_) => 0
  })
}

// An element's own share, apart from what's in its tag or inside it.
pub spec fn size_of_element(name: Name) -> Int { 32 + name_bytes(name) }

pub spec fn size_of_attributes(attributes: [Attribute]) -> Int {
  attributes.sum(attribute => 32 + name_bytes(attribute.name) + attribute.value.size)
}

// It counts those in the innermost element's own tag.
pub spec fn size_of_declarations(nesting: Nesting) -> Int {
  claim result >= 0

  size_of_declared(nesting.in_force[nesting.in_force_at(nesting.open.size - 1).size..])
}

pub spec fn size_of_declared(declarations: [Declaration]) -> Int {
  32 * declarations.size + declared_bytes(declarations)
}
