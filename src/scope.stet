// The namespace declarations that are in force, as a stack. No lookup searches the stack, so a
// document can't slow the parser down by declaring many prefixes.

import ./names { size_with_colon }
import ./plain/resolved { Declaration, meaning }

// The default namespace has the empty prefix, and "no namespace" is the empty URI.
pub data Binding {
  prefix: Text,
  uri: Frozen<Text>,
  hides: Size?,  // The index of the outer binding of the same prefix.

  // The index of the first binding with this URI. Comparing these takes the same time however
  // long the URIs are.
  uri_number: Size,
}

// Returns the bytes of the declaration's name, which is `xmlns` or `xmlns:p`, and of its value.
pub fn Binding.size(self) -> Int { "xmlns".size + size_with_colon(@prefix) + @uri.value.size }

pub type Scope {
  pub readonly bindings: List<Binding> = [],
  innermost: Map<Text, Size> = Map(),  // For each prefix, the index of its last binding.
  uri_numbers: Map<Text, Size> = Map(),
}
  // Neither Map is ever out of step with the stack.
  claim every prefix: Text {
    is_nearest(@bindings, @bindings.size, prefix, @innermost.get(prefix))
  }
  claim every at, binding in @bindings { is_nearest(@bindings, at, binding.prefix, binding.hides) }
  claim every at, binding in @bindings {
    binding.uri_number <= at and @uri_numbers.get(binding.uri.value) == binding.uri_number
  }
  claim every uri, number in @uri_numbers {
    number < @bindings.size and @bindings[number].uri.value == uri
  }

pub fn Scope.new() -> Scope {
  claim result.bindings.is_empty()

  Scope {}
}

// Returns the index of the binding that's in force for a prefix.
pub fn Scope.find(self, prefix: Str) -> Size? {
  claim is_nearest(@bindings, @bindings.size, prefix, result)
  claim meaning(@declarations(), prefix)
    == if result is some(at) { some(@bindings[at].plain().uri) } else { none }

  proof nearest_is_meant(@bindings, @bindings.size, prefix, @innermost.get(prefix))
  @innermost.get(prefix)
}

// The same, as if there were only the bindings before `end`.
pub fn Scope.find_before(self, end: Size, prefix: Str) -> Size? {
  claim if result is some(at) {
    at < @bindings.size
      and meaning(@declarations().first_items(end), prefix) == @bindings[at].plain().uri
  } else {
    meaning(@declarations().first_items(end), prefix) is none
  }

  claim terminates

  var found = @find(prefix)
  while found is some(at) and at >= end {
    invariant if found is some(next) and next >= end {
      next < @bindings.size and @bindings[next].prefix == prefix
    } else {
      is_nearest(@bindings, min(end, @bindings.size), prefix, found)
    }

    decreases (found else -1) + 1

    found = @bindings[at].hides
  }

  proof nearest_is_meant(@bindings, min(end, @bindings.size), prefix, found)
  found
}

pub fn Scope.bind(edit self, prefix: Str, uri: Str) {
  claim @bindings.size == old @bindings.size + 1
  claim @bindings[..old @bindings.size] == old @bindings
  claim @bindings.last() is some(added) and added.prefix == prefix and added.uri.value == uri
  claim @declarations()
    == old @declarations() + [Declaration { prefix: prefix.bytes, uri: uri.bytes }]

  index = @bindings.size
  hides = @find(prefix)
  uri_number = @uri_numbers.get_or_insert(uri, index)
  @bindings.push(Binding { prefix, uri: Frozen.of(copy uri), hides, uri_number })
  @innermost[prefix] = index
}

// Undoes the latest bindings, until only `size` are left.
pub fn Scope.truncate(edit self, size: Size) {
  claim @bindings == (old @bindings).first_items(size)

  while @bindings.size > size { @unbind() }
}

fn Scope.unbind(edit self) {
  require not @bindings.is_empty()
  claim @bindings == (old @bindings)[..old @bindings.size - 1]

  binding = @bindings.pop() else never
  match binding.hides {
    some(outer) => @innermost[binding.prefix] = outer
    none => @innermost.swap_remove(binding.prefix)
  }

  if binding.uri_number == @bindings.size { @uri_numbers.swap_remove(binding.uri.value) }
}

// The terms that the claims use.

pub spec fn Scope.declarations(self) -> [Declaration] { @bindings.map(binding => binding.plain()) }

pub spec fn Binding.plain(self) -> Declaration {
  Declaration { prefix: @prefix.bytes, uri: @uri.value.bytes }
}

// Whether `found` is the index of the prefix's last binding before `end`, or none if it has
// none.
pub spec fn is_nearest(bindings: [Binding], end: Int, prefix: Str, found: Size?) -> Bool {
  require end <= bindings.size

  match found {
    some(at) => at < end
      and bindings[at].prefix == prefix
      and every later in at + 1..end { bindings[later].prefix != prefix }
    none => every at in 0..end { bindings[at].prefix != prefix }
  }
}

proof fn nearest_is_meant(bindings: [Binding], end: Int, prefix: Str, found: Size?) {
  require 0 <= end <= bindings.size, is_nearest(bindings, end, prefix, found)
  decreases end
  claim meaning(bindings.map(binding => binding.plain())[..end], prefix)
    == if found is some(at) { some(bindings[at].plain().uri) } else { none }

  if end > 0 and bindings[end - 1].prefix != prefix {
    nearest_is_meant(bindings, end - 1, prefix, found)
  }
}
