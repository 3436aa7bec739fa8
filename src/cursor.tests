fn qualified(text: Str) -> (Text, Text) {
  var cursor = Cursor.new(text)
  name = cursor.qualified_name(0)
  (name.prefix, name.local)
}

test qualified {
  "a>"         => ("", "a")
  "_a-1.b "    => ("", "_a-1.b")
  "dc:title="  => ("dc", "title")
  "é·:日本😀×" => ("é·", "日本😀")
}

test "a name can't start with a digit, a mark or a sign" {
  expect qualified(each("1a ", "-a ", ".a ", "·a ", "×a ", " a ")) fails Flaw {
    problem: :expected("a name"),
    at: 0,
  }
}

test "a colon has to be between two names" {
  name = each(":", ":a", "a:", "a::b", "a:b:c", "a:1")
  expect qualified("{name} ") fails Flaw { problem: :misplaced_colon(name), at: 0 }
}

test "a name that reaches the end of the text may have more to come" {
  expect qualified(each("", "a", "a:", "é")) fails Flaw { problem: :unexpected_end, .. }
}

test "a word is neither accepted nor refused until enough of it has come" {
  var cursor = Cursor.new("<!-")
  expect not cursor.accept("<![CDATA[")
  expect cursor.accept("<!--") fails Flaw { problem: :unexpected_end, at: 3 }
  expect cursor.accept("<!") and cursor.at == 2
}
