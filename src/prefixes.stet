// What the prefixes mean in one element, in a form that a record can keep. It shares those of the
// elements around it, so making one only takes as long as the element's own declarations.

import ./scope { Binding }

pub type Prefixes { own: Map<Text, Frozen<Text>>, outer: Frozen<Prefixes>? }

pub fn with_bindings(take outer: Frozen<Prefixes>?, bindings: [Binding]) -> Frozen<Prefixes> {
  if bindings.is_empty() and outer is some(same) { return same }

  var own = Map<Text, Frozen<Text>>()
  for binding in bindings { own[binding.prefix] = binding.uri }
  Frozen.of(Prefixes { own, outer })
}

pub fn Prefixes.namespace_of(self, prefix: Str) -> Str? {
  from self

  var level: read Prefixes = self
  loop {
    if level.own.get(prefix) is some(uri) { return uri.value }
    level = (try level.outer).value
  }
}
