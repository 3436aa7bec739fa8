// Resolves the names in a start tag, by the rules of Namespaces in XML 1.0.

import ./cursor { QualifiedName }
import ./errors { Flaw, Problem }
import ./names { Attribute, Element, are_distinct, name_in, plain_attribute, plain_element }
import ./plain/resolved
import ./scope { Binding, Scope, is_nearest }
import ./tags { StartTag, WrittenAttribute, plain_attributes }

pub const xml_namespace = "http://www.w3.org/XML/1998/namespace"
const xmlns_namespace = "http://www.w3.org/2000/xmlns/"

// The index of the binding that an attribute without a prefix uses, whatever the default is.
const no_namespace = 0

// Up to this many attributes, comparing each pair is faster than making a Set.
const few_attributes = 8

// Returns the bindings that every document starts with.
pub fn outermost_scope() -> Scope {
  claim has_base(result.bindings) and result.declarations() == resolved.built_in()

  var scope = Scope.new()
  scope.bind("", "")
  scope.bind("xml", xml_namespace)
  scope
}

// Adds a tag's declarations to the scope, and then resolves its names, since a declaration also
// covers the names that come before it in the same tag.
pub fn resolve(edit scope: Scope, take tag: StartTag) -> Element {
  proved require has_base(scope.bindings)
  claim scope.bindings.starts_with(old scope.bindings)
  claim if succeeds {
    are_distinct(result.attributes) and is_resolved(result, scope.bindings)
  }

  claim if succeeds {
    result.name.prefix == old tag.name.prefix and result.name.local == old tag.name.local
  }

  spec in_force = old scope.declarations() + resolved.declarations((old tag).plain().attributes)
  claim succeeds == resolved.is_allowed(in_force, (old tag).plain())
  claim if succeeds {
    scope.declarations() == in_force
      and plain_element(result) == resolved.element(in_force, (old tag).plain())
  }

  declare(edit scope, tag.attributes)
  resolve_names(scope, tag)
}

// Takes a tag whose declarations are already in the scope.
pub fn resolve_names(scope: Scope, take tag: StartTag) -> Element {
  proved require has_base(scope.bindings)
  claim if succeeds {
    plain_element(result) == resolved.element(scope.declarations(), (old tag).plain())
  }

  tag.attributes.retain(attribute => declared_prefix(attribute.name) is none)
  prove plain_attributes(tag.attributes) == resolved.ordinary((old tag).plain().attributes)
  binding = scope.bindings[find_binding(scope, tag.name.prefix, tag.at)]
  Element {
    name: name_in(binding.uri, take tag.name),
    attributes: resolve_attributes(scope, take tag.attributes),
  }
}

fn declare(edit scope: Scope, attributes: [WrittenAttribute]) {
  spec own = resolved.declarations(plain_attributes(attributes))
  claim scope.bindings.starts_with(old scope.bindings)
  claim succeeds == resolved.are_declarations_allowed(own)
  claim if succeeds { scope.declarations() == old scope.declarations() + own }

  outer_count = scope.bindings.size
  for index, attribute in attributes {
    spec done = resolved.declarations(plain_attributes(attributes)[..index])

    invariant scope.declarations() == old scope.declarations() + done
    invariant resolved.are_declarations_allowed(done)

    spec added = if resolved.is_declaration(attribute.plain()) {
      [resolved.declaration(attribute.plain())]
    } else {
      []
    }

    prove resolved.declarations(plain_attributes(attributes)[..index + 1]) == done + added
    prove (done + added).is_prefix_of(own)
    prefix = declared_prefix(attribute.name) else continue
    if scope.find(prefix) is some(binding_index) and binding_index >= outer_count {
      fail duplicate(attribute)
    }

    if refusal(prefix, attribute.value) is some(problem) { fail Flaw { problem, at: attribute.at } }
    scope.bind(prefix, attribute.value)
  }
}

// Returns none for an ordinary attribute, and "" for one that declares the default namespace.
fn declared_prefix(name: QualifiedName) -> Str? {
  if name.prefix == "xmlns" { return name.local }
  if name.prefix.is_empty() and name.local == "xmlns" { "" } else { none }
}

// Returns the reason, if a prefix can't be bound to a URI.
fn refusal(prefix: Str, uri: Str) -> Problem? {
  if prefix == "xmlns" or uri == xmlns_namespace { return :reserved_namespace }
  if (prefix == "xml") != (uri == xml_namespace) { return :reserved_namespace }
  if uri.is_empty() and not prefix.is_empty() { :empty_namespace(prefix) } else { none }
}

fn resolve_attributes(scope: Scope, take written: List<WrittenAttribute>) -> List<Attribute> {
  proved require has_base(scope.bindings)
  claim if succeeds { are_distinct(result) }
  claim if succeeds {
    every attribute in result { is_attribute_resolved(attribute, scope.bindings) }
  }

  claim succeeds
    == resolved.are_attributes_allowed(scope.declarations(), plain_attributes(old written))
  claim if succeeds {
    result.map(attribute => plain_attribute(attribute))
      == plain_attributes(old written).map(given => resolved.attribute(scope.declarations(), given))
  }

  if find_duplicate(scope, written) is some(index) { fail duplicate(written[index]) }

  var attributes = List<Attribute>()
  attributes.reserve(written.size)
  for index, attribute in take written {
    invariant attributes.size == index
    invariant every at in 0..index {
      attributes[at].name.local == (old written)[at].name.local
        and attributes[at].name.prefix == (old written)[at].name.prefix
        and attributes[at].value == (old written)[at].value
        and binding_for(scope, (old written)[at]) is some(binding_index)
        and attributes[at].name.namespace() == scope.bindings[binding_index].uri.value
    }

    uri = scope.bindings[attribute_binding(scope, attribute)].uri
    attributes.push(Attribute {
      name: name_in(uri, take attribute.name),
      value: take attribute.value,
    })
  }

  attributes
}

// Returns the first attribute that resolves to the same name as an earlier one.
fn find_duplicate(scope: Scope, attributes: [WrittenAttribute]) -> Size? {
  proved require has_base(scope.bindings)
  claim if succeeds and result is some(later) {
    later < attributes.size
      and any earlier in 0..later { clash(scope, attributes[earlier], attributes[later]) }
  }

  claim if succeeds and result is none {
    every later in 0..attributes.size {
      every earlier in 0..later { not clash(scope, attributes[earlier], attributes[later]) }
    }
  }

  claim if fails {
    any attribute in attributes { binding_for(scope, attribute) is none }
  }

  if attributes.size < 2 { return none }
  var keys = List<(Size, Str)>()
  for index, attribute in attributes {
    invariant keys.size == index
    invariant every at in 0..index {
      keys[at].1 == attributes[at].name.local
        and binding_for(scope, attributes[at]) is some(binding_index)
        and keys[at].0 == scope.bindings[binding_index].uri_number
    }

    binding = scope.bindings[attribute_binding(scope, attribute)]
    keys.push((binding.uri_number, attribute.name.local))
  }

  find_repeat(keys)
}

fn find_repeat(keys: [(Size, Str)]) -> Size? {
  claim if result is some(later) { later < keys.size and keys[..later].has(keys[later]) }
  claim if result is none {
    every later in 0..keys.size {
      every earlier in 0..later { keys[earlier] != keys[later] }
    }
  }

  if keys.size <= few_attributes {
    for index, key in keys {
      if keys[..index].has(key) { return index }
    }
  } else {
    var seen = Set<(Size, Str)>()
    for index, key in keys {
      if not seen.add(key) { return index }
    }
  }

  none
}

fn attribute_binding(scope: Scope, attribute: WrittenAttribute) -> Size {
  if attribute.name.prefix.is_empty() { return no_namespace }
  find_binding(scope, attribute.name.prefix, attribute.at)
}

fn find_binding(scope: Scope, prefix: Str, at: Size) -> Size {
  scope.find(prefix) else fail Flaw { problem: :undeclared_prefix(prefix), at }
}

fn duplicate(attribute: WrittenAttribute) -> Flaw {
  Flaw { problem: :duplicate_attribute("{attribute.name}"), at: attribute.at }
}

// The terms that the claims use.

pub spec fn has_base(bindings: [Binding]) -> Bool {
  bindings.size > no_namespace and bindings[no_namespace].uri.value == ""
}

// Whether each of an element's names has the namespace of its prefix's nearest binding.
pub spec fn is_resolved(element: Element, bindings: [Binding]) -> Bool {
  has_nearest_namespace(element.name, bindings)
    and every attribute in element.attributes { is_attribute_resolved(attribute, bindings) }
}

spec fn is_attribute_resolved(attribute: Attribute, bindings: [Binding]) -> Bool {
  if attribute.name.prefix == "" { return attribute.name.namespace() == "" }
  has_nearest_namespace(attribute.name, bindings)
}

spec fn has_nearest_namespace(name: names.Name, bindings: [Binding]) -> Bool {
  any at in 0..bindings.size {
    is_nearest(bindings, bindings.size, name.prefix, Size(at))
      and bindings[at].uri.value == name.namespace()
  }
}

spec fn binding_for(scope: Scope, attribute: WrittenAttribute) -> Size? {
  if attribute.name.prefix == "" { no_namespace } else { scope.find(attribute.name.prefix) }
}

spec fn clash(scope: Scope, a: WrittenAttribute, b: WrittenAttribute) -> Bool {
  a.name.local == b.name.local
    and binding_for(scope, a) is some(first)
    and binding_for(scope, b) is some(second)
    and scope.bindings.get(first)?.uri == scope.bindings.get(second)?.uri
}
