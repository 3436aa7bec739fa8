// How tags have to nest, and how long their declarations last.

import ./resolved { Declaration, Element, Name }
import ./written

pub spec data Open {
  name: Name,
  outer_count: Int,  // How many declarations were in force outside it.
}

pub spec data Nesting {
  max_depth: Int,
  max_open_bytes: Int?,
  open: [Open] = [],  // The root is first.
  in_force: [Declaration] = resolved.built_in(),
  has_root: Bool = false,
}

// Returns none if the tag isn't allowed here.
pub spec fn Nesting.start(self, tag: written.Tag) -> (Nesting, Element)? {
  in_force = @in_force + resolved.declarations(tag.attributes)
  if (@open.is_empty() and @has_root) or @open.size >= @max_depth { return none }
  if not resolved.is_allowed(in_force, tag) { return none }

  element = resolved.element(in_force, tag)
  open = @open + [Open { name: element.name, outer_count: @in_force.size }]
  inside = Nesting { ..self, open, in_force, has_root: true }
  if @max_open_bytes is some(limit) and inside.open_bytes() > limit { return none }
  (inside, element)
}

// An end tag has to be spelled like the latest start tag that's still open.
pub spec fn Nesting.can_end(self, name: written.Name) -> Bool {
  @open.last() is some(innermost)
    and innermost.name.prefix == name.prefix
    and innermost.name.local == name.local
}

pub spec fn Nesting.end(self) -> (Nesting, Name) {
  require not @open.is_empty()

  depth = @open.size - 1
  (Nesting { ..self, open: @open[..depth], in_force: @in_force_at(depth) }, @open[depth].name)
}

// The declarations that were made by the outermost `depth` elements, or are built in.
pub spec fn Nesting.in_force_at(self, depth: Int) -> [Declaration] {
  if @open.get(depth) is some(inner) {
    @in_force.first_items(max(inner.outer_count, 0))
  } else {
    @in_force
  }
}

pub spec fn Nesting.is_complete(self) -> Bool { @has_root and @open.is_empty() }

// What `max_open_bytes` counts: the open elements' names, and each declaration that isn't built in.
pub spec fn Nesting.open_bytes(self) -> Int {
  @open.sum(element => name_bytes(element.name))
    + declared_bytes(@in_force)
    - declared_bytes(resolved.built_in())
}

pub spec fn name_bytes(name: Name) -> Int {
  if name.prefix == "" { name.local.size } else { name.prefix.size + ":".size + name.local.size }
}

pub spec fn declared_bytes(declarations: [Declaration]) -> Int {
  declarations.sum(declaration => declaration_bytes(declaration))
}

spec fn declaration_bytes(declaration: Declaration) -> Int {
  name_size = if declaration.prefix == "" {
    "xmlns".size
  } else {
    "xmlns:".size + declaration.prefix.size
  }

  name_size + declaration.uri.size
}
