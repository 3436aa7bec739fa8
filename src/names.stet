// Names whose prefixes have been resolved, and the elements and attributes that have them.

import ./cursor { QualifiedName }
import ./plain/resolved

// To recognize a name, use `matches`, since each document chooses its own prefixes. `==` compares
// the prefix too.
pub type Name {
  uri: Frozen<Text>,  // It's shared, or a long one would be copied for each name that uses it.
  pub readonly prefix: Text,  // It's empty if the name was written without one.
  pub readonly local: Text,
}

pub Name is Equal

// A name is shown as it was written.
pub Name is Shown {
  fn text(self) -> Text {
    if @prefix.is_empty() { @local } else { "{@prefix}:{@local}" }
  }
}

pub data Attribute { name: Name, value: Text }

// The attributes are in the document's order, and don't include namespace declarations.
pub data Element { name: Name, attributes: List<Attribute> }

pub fn name_in(take uri: Frozen<Text>, take written: QualifiedName) -> Name {
  QualifiedName { prefix, local } = take written
  Name { uri, prefix, local }
}

// Returns the namespace's URI, or "" for a name that isn't in one.
pub fn Name.namespace(self) -> Str { @uri.value }

pub fn Name.matches(self, namespace: Str, local: Str) -> Bool {
  claim result == (plain_name(self).namespace == namespace and plain_name(self).local == local)

  @local == local and @namespace() == namespace
}

// Returns an attribute's value. The namespace of an attribute without a prefix is "", whatever its
// element's is.
pub fn Element.attribute(self, namespace: Str, local: Str) -> Str? {
  from self
  claim result == @attributes.first_where(found => found.name.matches(namespace, local))?.value

  find_attribute(@attributes, namespace, local)
}

pub fn find_attribute(attributes: [Attribute], namespace: Str, local: Str) -> Str? {
  from attributes

  for attribute in attributes {
    if attribute.name.matches(namespace, local) { return attribute.value }
  }

  none
}

// Returns how many bytes a name takes as it's written. It isn't a method, so that the package's
// users can't call it.
pub fn written_size(name: Name) -> Int { size_with_colon(name.prefix) + name.local.size }

pub fn size_with_colon(prefix: Str) -> Size {
  if prefix.is_empty() { 0 } else { prefix.size + 1 }
}

// The terms that the claims use.

pub spec fn plain_name(name: Name) -> resolved.Name {
  resolved.Name {
    namespace: name.namespace().bytes,
    prefix: name.prefix.bytes,
    local: name.local.bytes,
  }
}

pub spec fn plain_attribute(attribute: Attribute) -> resolved.Attribute {
  resolved.Attribute { name: plain_name(attribute.name), value: attribute.value.bytes }
}

pub spec fn plain_element(element: Element) -> resolved.Element {
  resolved.Element {
    name: plain_name(element.name),
    attributes: element.attributes.map(attribute => plain_attribute(attribute)),
  }
}

pub spec fn are_distinct(attributes: [Attribute]) -> Bool {
  every later in 0..attributes.size {
    every earlier in 0..later {
      attributes[earlier].name.local != attributes[later].name.local
        or attributes[earlier].name.namespace() != attributes[later].name.namespace()
    }
  }
}
