// Resolves the names in a start tag, by the rules of Namespaces in XML 1.0.

import ./cursor { QualifiedName }
import ./errors { Flaw, Problem }
import ./names { Attribute, Element, name_in }
import ./scope { Scope }
import ./tags { StartTag, WrittenAttribute }

pub const xml_namespace = "http://www.w3.org/XML/1998/namespace"
const xmlns_namespace = "http://www.w3.org/2000/xmlns/"

// The position of the binding that an attribute without a prefix uses, whatever the default is.
const no_namespace = 0

// Up to this many attributes, comparing each pair is faster than making a Set.
const few_attributes = 8

// Returns the bindings that every document starts with.
pub fn outermost_scope() -> Scope {
  var scope = Scope.new()
  scope.bind("", "")
  scope.bind("xml", xml_namespace)
  scope
}

// Adds a tag's declarations to the scope, and then resolves its names, since a declaration also
// covers the names that come before it in the same tag.
pub fn resolve(edit scope: Scope, take tag: StartTag) -> Element {
  declare(edit scope, tag.attributes)
  tag.attributes.retain(attribute => declared_prefix(attribute.name) is none)
  binding = scope.bindings[find_binding(scope, tag.name.prefix, tag.at)]
  Element {
    name: name_in(binding.uri, take tag.name),
    attributes: resolve_attributes(scope, take tag.attributes),
  }
}

fn declare(edit scope: Scope, attributes: [WrittenAttribute]) {
  outer_count = scope.bindings.size
  for attribute in attributes {
    prefix = declared_prefix(attribute.name) else continue
    if scope.find(prefix) is some(position) and position >= outer_count {
      fail duplicate(attribute)
    }

    if refusal(prefix, attribute.value) is some(problem) { fail Flaw { problem, at: attribute.at } }
    scope.bind(prefix, attribute.value)
  }
}

// Returns none for an ordinary attribute, and "" for one that declares the default namespace.
fn declared_prefix(name: QualifiedName) -> Str? {
  if name.prefix == "xmlns" { return name.local }
  if name.prefix.is_empty() and name.local == "xmlns" { "" } else { none }
}

// Returns the reason, if a prefix can't be bound to a URI.
fn refusal(prefix: Str, uri: Str) -> Problem? {
  if prefix == "xmlns" or uri == xmlns_namespace { return :reserved_namespace }
  if (prefix == "xml") != (uri == xml_namespace) { return :reserved_namespace }
  if uri.is_empty() and not prefix.is_empty() { :empty_namespace(prefix) } else { none }
}

fn resolve_attributes(scope: Scope, take written: List<WrittenAttribute>) -> List<Attribute> {
  if find_duplicate(scope, written) is some(index) { fail duplicate(written[index]) }

  var attributes = List<Attribute>()
  attributes.reserve(written.size)
  for attribute in take written {
    uri = scope.bindings[attribute_binding(scope, attribute)].uri
    attributes.push(Attribute {
      name: name_in(uri, take attribute.name),
      value: take attribute.value,
    })
  }

  attributes
}

// Returns the first attribute that resolves to the same name as an earlier one.
fn find_duplicate(scope: Scope, attributes: [WrittenAttribute]) -> Size? {
  if attributes.size < 2 { return none }
  var keys = List<(Size, Str)>()
  for attribute in attributes {
    binding = scope.bindings[attribute_binding(scope, attribute)]
    keys.push((binding.uri_number, attribute.name.local))
  }

  find_repeat(keys)
}

fn find_repeat(keys: [(Size, Str)]) -> Size? {
  if keys.size <= few_attributes {
    for index, key in keys {
      if keys[..index].has(key) { return index }
    }
  } else {
    var seen = Set<(Size, Str)>()
    for index, key in keys {
      if not seen.add(key) { return index }
    }
  }

  none
}

fn attribute_binding(scope: Scope, attribute: WrittenAttribute) -> Size {
  if attribute.name.prefix.is_empty() { return no_namespace }
  find_binding(scope, attribute.name.prefix, attribute.at)
}

fn find_binding(scope: Scope, prefix: Str, at: Size) -> Size {
  scope.find(prefix) else fail Flaw { problem: :undeclared_prefix(prefix), at }
}

fn duplicate(attribute: WrittenAttribute) -> Flaw {
  Flaw { problem: :duplicate_attribute("{attribute.name}"), at: attribute.at }
}
