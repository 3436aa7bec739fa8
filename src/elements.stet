// The elements that are open, and the namespaces that they've declared.

import ./errors { Flaw, Problem }
import ./limits { ByteCount }
import ./names { Element, Name, are_distinct, plain_element, plain_name, written_size }
import ./namespaces { has_base, is_resolved, outermost_scope, resolve, resolve_names }
import ./plain/nesting { Nesting, Open, declared_bytes, name_bytes }
import ./plain/resolved { built_in, meaning }
import ./prefixes { Prefixes, with_bindings }
import ./scope { Binding, Scope }
import ./tags { EndTag, StartTag }

pub data OpenElement {
  name: Name,
  outer_bindings: Size,  // How many bindings there were before its own.
}

pub type Elements {
  pub readonly open: List<OpenElement> = [],  // The root is first.
  scope: Scope = outermost_scope(),
  has_root: Bool = false,
  max_depth: Size,
  max_open_bytes: ByteCount?,
  open_bytes: i128 = 0,  // It's only counted if there's a limit. No sum of sizes overflows an i128.

  // One for each open element, as far in as a record has needed them.
  prefixes: List<Frozen<Prefixes>> = [],
}
  claim has_base(@scope.bindings)
  claim every element in @open { 0 < element.outer_bindings <= @scope.bindings.size }
  claim @plain().in_force_at(0) == built_in()
  claim every inner, element in @open {
    every outer in 0..inner { @open[outer].outer_bindings <= element.outer_bindings }
  }

  // What's kept for records is never stale.
  claim @prefixes.size <= @open.size
  claim every index, kept in @prefixes { kept.in_force == @plain().in_force_at(index + 1) }

  // The total is never out of step with what's really held, and never over the limit.
  claim if @max_open_bytes is some(limit) {
    @open_bytes == @plain().open_bytes() and 0 <= @open_bytes <= limit
  }

pub fn Elements.new(max_depth: Size, max_open_bytes: ByteCount?) -> Elements {
  claim result.plain() == Nesting { max_depth, max_open_bytes }

  Elements { max_depth, max_open_bytes }
}

pub fn Elements.start(edit self, take tag: StartTag) -> Element {
  claim @names() == if succeeds { old @names() + [result.name] } else { old @names() }
  claim if succeeds { are_distinct(result.attributes) and @resolves(result) }
  claim if succeeds {
    (old self).plain().start((old tag).plain()) == (@plain(), plain_element(result))
  } else {
    (old self).plain().start((old tag).plain()) is none and @plain() == (old self).plain()
  }

  // Between them, this and the claim on `end` say that an element's declarations end with it.
  claim if succeeds {
    @open.starts_with(old @open)
      and @scope.bindings.starts_with(old @scope.bindings)
      and @open.last()?.outer_bindings == old @scope.bindings.size
  }

  if @open.is_empty() and @has_root { fail Flaw { problem: :second_root, at: tag.at } }
  if @open.size >= @max_depth { fail Flaw { problem: :too_deep(@max_depth), at: tag.at } }

  at = tag.at
  outer_bindings = @scope.bindings.size
  element = resolve(edit @scope, tag) catch flaw {
    @scope.truncate(outer_bindings)
    fail flaw
  }

  // This comes last, so that a tag that's also wrong in another way gets that error.
  if @max_open_bytes is some(limit) {
    total = @open_bytes + bytes_held(element.name, @scope.bindings[outer_bindings..])
    if total > limit {
      @scope.truncate(outer_bindings)
      fail Flaw { problem: :too_much_open(limit), at }
    }

    @open_bytes = total
  }

  @open.push(OpenElement { name: element.name, outer_bindings })
  @has_root = true
  element
}

// Takes the innermost element's tag, and returns what `start` did.
pub fn Elements.resolve_again(self, take tag: StartTag) -> Element { resolve_names(@scope, tag) }

// Returns what an element with these declarations counts toward `max_open_bytes`.
fn bytes_held(name: Name, own: [Binding]) -> i128 {
  spec declared = own.map(binding => binding.plain())
  claim result == name_bytes(plain_name(name)) + declared_bytes(declared)

  var total = i128(written_size(name))
  for binding in own { total += binding.size() }

  total
}

pub fn Elements.innermost_name(self) -> read Name {
  proved require not @open.is_empty()

  @open[@open.size - 1].name
}

// Returns the declarations in the innermost element's own tag.
pub fn Elements.innermost_bindings(self) -> [Binding] {
  proved require not @open.is_empty()

  @scope.bindings[@open[@open.size - 1].outer_bindings..]
}

// An end tag has to be spelled like its start tag. Another prefix for the same namespace won't do.
pub fn Elements.check_end_tag(self, tag: EndTag) {
  claim succeeds == @plain().can_end(tag.name.plain())

  innermost = @open.last() else fail Flaw { problem: :end_tag_outside_root, at: tag.at }
  if innermost.name.local != tag.name.local or innermost.name.prefix != tag.name.prefix {
    fail Flaw { problem: :mismatched_end_tag("{innermost.name}"), at: tag.at }
  }
}

// Ends the innermost element, along with its declarations.
pub fn Elements.end(edit self) -> Name {
  require not @open.is_empty()
  claim old @names() == @names() + [result]
  claim (old self).plain().end() == (@plain(), plain_name(result))
  claim @open == (old @open)[..@open.size]
  claim @scope.bindings == (old @scope.bindings).first_items((old @open)[@open.size].outer_bindings)

  innermost = @open.pop() else never
  if @max_open_bytes is not none {
    @open_bytes -= bytes_held(innermost.name, @scope.bindings[innermost.outer_bindings..])
  }

  @scope.truncate(innermost.outer_bindings)
  @prefixes.truncate(@open.size)
  innermost.name
}

// Returns what's wrong with ending the document here, if anything is.
pub fn Elements.problem_at_end(self) -> Problem? {
  claim (result is none) == @plain().is_complete()

  if @open.last() is some(innermost) { return :unclosed_element("{innermost.name}") }
  if @has_root { none } else { :no_root }
}

// Returns what a prefix means in the element at a depth. The deeper ones are being skipped, so
// their declarations don't count.
pub fn Elements.namespace_of(self, prefix: Str, depth: Size) -> Str? {
  from self
  claim if result is some(uri) {
    meaning(@plain().in_force_at(depth), prefix) == uri.bytes
  } else {
    meaning(@plain().in_force_at(depth), prefix) is none
  }

  visible = @open.get(depth)?.outer_bindings else @scope.bindings.size
  index = try @scope.find_before(visible, prefix)
  @scope.bindings[index].uri.value
}

// Returns what the prefixes mean in the innermost element. The result outlasts that element.
pub fn Elements.innermost_prefixes(edit self) -> Frozen<Prefixes> {
  proved require not @open.is_empty()
  claim identical(self, Elements { ..old self, prefixes: @prefixes })
  claim result.in_force == @plain().in_force

  for index in @prefixes.size..@open.size {
    from = if index == 0 { 0 } else { @open[index].outer_bindings }  // The root has the built-ins.
    to = @open.get(index + 1)?.outer_bindings else @scope.bindings.size
    @prefixes.push(with_bindings(@prefixes.last(), @scope.bindings[from..to]))
  }

  @prefixes[@open.size - 1]
}

// The terms that the claims use.

pub spec fn Elements.plain(self) -> Nesting {
  Nesting {
    max_depth: @max_depth,
    max_open_bytes: @max_open_bytes,
    open: @open.map(element => Open {
      name: plain_name(element.name),
      outer_count: element.outer_bindings,
    }),
    in_force: @scope.declarations(),
    has_root: @has_root,
  }
}

pub spec fn Elements.names(self) -> [Name] { @open.map(element => element.name) }

// Whether each of an element's names has the namespace that its prefix means now.
pub spec fn Elements.resolves(self, element: Element) -> Bool {
  is_resolved(element, @scope.bindings)
}
