import ./limits { Limits }

fn unlimited() -> Scanner { Scanner.new(Limits {}.max_tag_bytes) }

// Everything that the scanner can tell so far, with a bar after each token.
fn Scanner.drain(edit self, is_in_root: Bool = true) -> Text {
  var seen = ""
  loop {
    match @next(is_in_root) {
      :token(:start_tag(tag)) => seen.add("<{tag.name}>|")
      :token(:end_tag(tag)) => seen.add("</{tag.name}>|")
      :token(:text(text)) => seen.add("{text}|")
      :need_input => return seen
      :ended(_) => return "{seen}ended"
      :partial_char(_) => return "{seen}partial"
    }
  }
}

fn Scanner.feed(edit self, chunk: Str) -> Text {
  @push(chunk)
  @drain()
}

test "each token is delivered as soon as its last byte has come" {
  var scanner = unlimited()
  expect scanner.feed("<a b='>") == ""
  expect scanner.feed("'>x &lt; y &a") == "<a>|x < y |"
  expect scanner.feed("mp;]]") == "&|"
  expect scanner.feed("]") == "]|"
  expect scanner.feed("z</a") == "]]z|"
  expect scanner.feed(">") == "</a>|"
  scanner.finish()
  expect scanner.drain() == "ended"
}

test "the text before an error is delivered first" {
  var scanner = unlimited()
  scanner.push(each("ab]]>", "ab&c;", "ab\u{0}"))
  expect scanner.next(true) is :token(:text("ab"))
  expect scanner.next(true) fails Flaw { .. }
}

test "input can't end partway through a token" {
  var scanner = unlimited()
  expect scanner.feed(each("<", "<a", "<a b='", "</a", "&amp")) == ""
  scanner.finish()
  expect scanner.drain() fails Flaw { problem: :unexpected_end, .. }
}

test "input that stops inside a character hasn't ended well" {
  var scanner = unlimited()
  scanner.push(concat(["<a/>x", [0xc3]]))
  scanner.finish()
  expect scanner.drain() == "<a>|x|partial"
}

test "only white space can be outside the root, and it isn't reported" {
  var scanner = unlimited()
  scanner.push(" \r\n\t")
  expect scanner.drain(is_in_root: false) == ""
  scanner.push(each("x", "&#32;"))
  expect scanner.drain(is_in_root: false) fails Flaw { problem: :text_outside_root, .. }
}

test "a long token is also delivered as soon as its last byte has come" {
  long = "0".repeat(40)
  (written, token) = each(
    ("<a b='{long}\">' c=\"'>\">", "<a>|"),
    ("</a{" ".repeat(40)}>", "</a>|"),
    ("&#{long}65;", "A|"),
    ("<?p{long} \"?>x", "x|"),
    ("<?p{long}?>x", "x|"),
    ("<?xml{" ".repeat(40)}version='1.0'?>x", "x|"),
  )

  var scanner = unlimited()
  for at in 0..written.size - 1 { expect scanner.feed(written[at..at + 1]) == "" }
  expect scanner.feed(written[written.size - 1..]) == token
}

test "a missing quote is noticed at the next tag" {
  var scanner = unlimited()
  expect scanner.feed("<a b='{"x".repeat(40)}>") == ""
  expect scanner.feed("text<") fails Flaw { problem: :less_than_in_attribute, .. }
}

test "an error in a long tag is found even if the tag never ends" {
  var scanner = unlimited()
  expect scanner.feed("<a{" ".repeat(40)}") == ""
  scanner.push("=")
  scanner.finish()
  expect scanner.drain() fails Flaw { problem: :expected("a name"), at: 42 }
}

// If each byte made the scanner start again, these would read billions of bytes.
test "a long token that comes a byte at a time isn't read over and over" {
  (start, repeated) =
    each(("<a", "é"), ("<a b='", ">"), ("<a", " b='\"'"), ("&#", "0"), ("<?p", "é"))
  var scanner = unlimited()
  scanner.push(start)
  for byte in repeated.repeat(100_000 / repeated.size).bytes {
    scanner.push([byte])
    expect scanner.next(true) is :need_input
  }
}
