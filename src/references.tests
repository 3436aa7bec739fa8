fn resolve(text: Str) -> Char {
  var cursor = Cursor.new(text)
  read_reference(edit cursor)
}

test resolve {
  "&lt;"                               => '<'
  "&gt;"                               => '>'
  "&amp;"                              => '&'
  "&quot;"                             => '"'
  "&apos;"                             => '\''
  "&#13;"                              => '\r'
  "&#233;"                             => 'é'
  "&#x1F60a;"                          => '😊'
  "&#x10FFFF;"                         => '\u{10ffff}'
  "&#0000000000000000000000000000065;" => 'A'
}

test "a reference can't bring in a character that XML forbids" {
  number = each("0", "8", "x1F", "xD800", "xDFFF", "xFFFE", "xFFFF", "x110000", "x100000041")
  expect resolve("&#{number};") fails Flaw { problem: :invalid_character_reference, at: 0 }
}

test "a huge number doesn't wrap around to a letter" {
  expect resolve("&#x10000000000000041;") fails Flaw { problem: :invalid_character_reference, .. }
}

test "a reference has to be spelled exactly" {
  expect resolve("&nbsp;") fails Flaw { problem: :unknown_entity("nbsp"), at: 0 }
  expect resolve("&LT;") fails Flaw { problem: :unknown_entity("LT"), at: 0 }
  expect resolve("& ") fails Flaw { problem: :expected("a name"), at: 1 }
  expect resolve("&amp ") fails Flaw { problem: :expected("';'"), at: 4 }
  expect resolve(each("&#;", "&#X41;", "&#-1;")) fails Flaw { problem: :expected("a digit"), at: 2 }
  expect resolve("&#6a;") fails Flaw { problem: :expected("';'"), at: 3 }
}

test "the start of a reference is never an answer" {
  whole = each("&quot;", "&#65;", "&#x41;")
  for size in 0..whole.size {
    expect resolve(whole[..size]) fails Flaw { problem: :unexpected_end, .. }
  }
}
