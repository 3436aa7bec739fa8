// With only three words, random steps often use the same prefix or URI.
type Word = a | b | c
type Step = bind(Word, Word) | undo(Word)

test "a Scope agrees with a plain list that's searched from its end" (steps: List<Step>) {
  var scope = Scope.new(), model = List<(Word, Word)>()
  for step in steps {
    match step {
      :bind(prefix, uri) => {
        scope.bind(prefix.name, uri.name)
        model.push((prefix, uri))
      }
      :undo(count) => {
        model.truncate(max(model.size - Int(count), 0))
        scope.truncate(model.size)
      }
    }

    for word in Word.all {
      expect scope.find(word.name) == model.find_last_where(((prefix, _)) => prefix == word)
    }

    for at, (_, uri) in model {
      expect scope.bindings[at].uri.value == uri.name
      expect scope.bindings[at].uri_number == model.find_where(((_, other)) => other == uri)
    }
  }

  // Nothing is remembered about declarations that have ended.
  scope.truncate(0)
  expect scope.innermost.is_empty() and scope.uri_numbers.is_empty()
}
