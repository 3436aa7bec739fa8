// The namespace declarations that are in force, as a stack. No lookup searches the stack, so a
// document can't slow the parser down by declaring many prefixes.

// The default namespace has the empty prefix, and "no namespace" is the empty URI.
pub data Binding {
  prefix: Text,
  uri: Frozen<Text>,
  hides: Size?,  // The position of the outer binding of the same prefix.

  // The position of the first binding with this URI. Comparing these takes the same time however
  // long the URIs are.
  uri_number: Size,
}

pub type Scope {
  pub readonly bindings: List<Binding> = [],
  innermost: Map<Text, Size> = Map(),  // For each prefix, the position of its last binding.
  uri_numbers: Map<Text, Size> = Map(),
}

pub fn Scope.new() -> Scope { Scope {} }

// Returns the position of the binding that's in force for a prefix.
pub fn Scope.find(self, prefix: Str) -> Size? { @innermost.get(prefix) }

pub fn Scope.bind(edit self, prefix: Str, uri: Str) {
  position = @bindings.size
  uri_number = @uri_numbers.get_or_insert(uri, position)
  @bindings.push(Binding { prefix, uri: Frozen.of(copy uri), hides: @find(prefix), uri_number })
  @innermost[prefix] = position
}

// Undoes the latest bindings, until only `size` are left.
pub fn Scope.truncate(edit self, size: Size) {
  while @bindings.size > size { @unbind() }
}

fn Scope.unbind(edit self) {
  require not @bindings.is_empty()

  binding = @bindings.pop() else never
  match binding.hides {
    some(outer) => @innermost[binding.prefix] = outer
    none => @innermost.swap_remove(binding.prefix)
  }

  if binding.uri_number == @bindings.size { @uri_numbers.swap_remove(binding.uri.value) }
}
