// What the prefixes mean in one element, in a form that a record can keep. It shares those of the
// elements around it, so making one only takes as long as the element's own declarations.

import ./plain/resolved { Declaration, meaning }
import ./scope { Binding }

pub type Prefixes {
  own: Map<Text, Frozen<Text>>,
  outer: Frozen<Prefixes>?,
  pub readonly in_force: ProofOnly<List<Declaration>>,
}
  claim every prefix: Text {
    meaning(@in_force, prefix)
      == if @own.get(prefix) is some(uri) {
        some(uri.value.bytes)
      } else {
        meaning(in_force_of(@outer), prefix)
      }
  }

pub fn with_bindings(take outer: Frozen<Prefixes>?, bindings: [Binding]) -> Frozen<Prefixes> {
  spec around = in_force_of(old outer)
  spec declared = bindings.map(binding => binding.plain())
  claim result.in_force == around + declared

  if bindings.is_empty() and outer is some(same) { return same }

  var own = Map<Text, Frozen<Text>>()
  for index, binding in bindings {
    invariant every prefix: Text {
      meaning(around + declared[..index], prefix)
        == if own.get(prefix) is some(uri) {
          some(uri.value.bytes)
        } else {
          meaning(around, prefix)
        }
    }

    own[binding.prefix] = binding.uri
  }

  Frozen.of(Prefixes { own, outer, in_force: proof_only(around + declared) })
}

pub fn Prefixes.namespace_of(self, prefix: Str) -> Str? {
  from self
  spec meant = meaning(@in_force, prefix)
  claim if result is some(uri) { meant == uri.bytes } else { meant is none }

  var level: read Prefixes = self
  loop {
    invariant meaning(level.in_force, prefix) == meant

    if level.own.get(prefix) is some(uri) { return uri.value }
    level = (try level.outer).value
  }
}

spec fn in_force_of(prefixes: Frozen<Prefixes>?) -> [Declaration] {
  if prefixes is some(known) { known.in_force } else { [] }
}
