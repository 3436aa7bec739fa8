// What a start tag means, by Namespaces in XML 1.0.

import ./written

pub spec data Name { namespace: [u8], prefix: [u8], local: [u8] }
pub spec data Attribute { name: Name, value: [u8] }
pub spec data Element { name: Name, attributes: [Attribute] }

// In a list of these, the outermost is first.
pub spec data Declaration { prefix: [u8], uri: [u8] }

pub spec fn built_in() -> [Declaration] {
  [
    Declaration { prefix: "", uri: "" },
    Declaration { prefix: "xml", uri: "http://www.w3.org/XML/1998/namespace" },
  ]
}

// A prefix means what its latest declaration says.
pub spec fn meaning(declarations: [Declaration], prefix: [u8]) -> [u8]? {
  last = try declarations.last()
  if last.prefix == prefix {
    last.uri
  } else {
    meaning(declarations[..declarations.size - 1], prefix)
  }
}

pub spec fn is_declaration(attribute: written.Attribute) -> Bool {
  attribute.name.prefix == "xmlns"
    or (attribute.name.prefix == "" and attribute.name.local == "xmlns")
}

pub spec fn declaration(attribute: written.Attribute) -> Declaration {
  prefix = if attribute.name.prefix == "" { attribute.name.prefix } else { attribute.name.local }
  Declaration { prefix, uri: attribute.value }
}

pub spec fn declarations(attributes: [written.Attribute]) -> [Declaration] {
  attributes.filter(attribute => is_declaration(attribute)).map(attribute => declaration(attribute))
}

pub spec fn ordinary(attributes: [written.Attribute]) -> [written.Attribute] {
  attributes.filter(attribute => not is_declaration(attribute))
}

// An attribute without a prefix has no namespace, whatever the default is.
pub spec fn attribute_namespace(in_force: [Declaration], name: written.Name) -> [u8]? {
  if name.prefix == "" { name.prefix } else { meaning(in_force, name.prefix) }
}

pub spec fn attribute(in_force: [Declaration], given: written.Attribute) -> Attribute {
  namespace = attribute_namespace(in_force, given.name) else []
  Attribute {
    name: Name { namespace, prefix: given.name.prefix, local: given.name.local },
    value: given.value,
  }
}

// The element has all of the tag's ordinary attributes, in order and with their values.
pub spec fn element(in_force: [Declaration], tag: written.Tag) -> Element {
  namespace = meaning(in_force, tag.name.prefix) else []
  Element {
    name: Name { namespace, prefix: tag.name.prefix, local: tag.name.local },
    attributes: ordinary(tag.attributes).map(given => attribute(in_force, given)),
  }
}

// `in_force` includes the tag's own declarations.
pub spec fn is_allowed(in_force: [Declaration], tag: written.Tag) -> Bool {
  are_declarations_allowed(declarations(tag.attributes))
    and meaning(in_force, tag.name.prefix) is not none
    and are_attributes_allowed(in_force, ordinary(tag.attributes))
}

pub spec fn are_declarations_allowed(own: [Declaration]) -> Bool {
  every later in 0..own.size {
    is_declaration_allowed(own[later])
      and every earlier in 0..later { own[earlier].prefix != own[later].prefix }
  }
}

pub spec fn is_declaration_allowed(own: Declaration) -> Bool {
  own.prefix != "xmlns"
    and own.uri != "http://www.w3.org/2000/xmlns/"
    and (own.prefix == "xml") == (own.uri == "http://www.w3.org/XML/1998/namespace")
    and (own.prefix == "" or own.uri != "")
}

// Each prefix is declared, and no two attributes resolve to the same name.
pub spec fn are_attributes_allowed(in_force: [Declaration], given: [written.Attribute]) -> Bool {
  every later in 0..given.size {
    attribute_namespace(in_force, given[later].name) is not none and every earlier in 0..later {
      given[earlier].name.local != given[later].name.local
        or attribute_namespace(in_force, given[earlier].name)
          != attribute_namespace(in_force, given[later].name)
    }
  }
}
