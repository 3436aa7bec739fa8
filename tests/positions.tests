// An export is often one very long line, so these go well past the 64 KB that's decoded at a time.
import xmlpull { Error, Parser, Position }
import ./generator { any_chunk_size, any_document, any_limits, documents_per_run }
import ./helpers { Encoding, Fed, end_of, show, with_line_feeds }

fn chunk_size() -> Int { each(1000, 65_537, 1 << 20) }

test "an error is located far along one line" {
  // Text and comments are dropped as they're read, while a tag is held whole.
  (start, repeated, end) =
    each(("", "xé€😀", ""), ("", "<b/>", ""), ("<!--", "xé€😀", "-->"), ("<b c='", "xé€😀", "'/>"))

  line = "<a>{start}{repeated.repeat(50_000)}{end}"
  expect Fed.new("\n{line}<!DOCTYPE a>", [chunk_size()]).read_all().error == Error {
    problem: :document_type,
    position: Position { line: 2, column: line.char_count() + 1 },
  }
}

test "an error is located after many lines" {
  lines = "é{each("\n", "\r", "\r\n")}".repeat(100_000)
  expect Fed.new("<a>{lines}é&b;", [chunk_size()]).read_all().error
    == Error { problem: :unknown_entity("b"), position: Position { line: 100_001, column: 2 } }
}

test "an error is located inside a long tag, at either end" {
  long = "é".repeat(100_000)
  expect Fed.new("<a b='{long}' b=''/>", [chunk_size()]).read_all().error?.position
    == Position { line: 1, column: 100_009 }

  expect Fed.new("<a>x<p:b c='\n{long}'/>", [chunk_size()]).read_all().error?.position
    == Position { line: 1, column: 5 }
}

test "a long document that ends too soon has its error at its end" {
  expect Fed.new("<a>{"é".repeat(100_000)}", [chunk_size()]).read_all().error?.position
    == Position { line: 1, column: 100_004 }
}

test "a start or an end has its tag's position, and text has none" {
  text = "<r>\r\n é<a/>\n<b>é</b></r>"
  document = each(Encoding.utf8, Encoding.utf16_big).encode(text)
  way = each("read", "skip", "gather")
  var fed = Fed.new(document, [each(1, 2, 3, 100)]), seen = ""
  loop {
    event = fed.next()
    if show(event) == "<b>" and way == "skip" { fed.parser.skip() }
    if show(event) == "<b>" and way == "gather" { fed.parser.gather(35) }
    if fed.parser.position() is some(at) { seen.add("{show(event)}{at.line}:{at.column} ") }
    if event is :done { break }
  }

  expect seen == "<r>1:1 <a>2:3 </a>2:3 <b>3:1 </b>3:5 </r>3:9 "
}

test "a position lasts until the next event is asked for" {
  var parser = Parser.new()
  parser.push("\n <a>")
  expect parser.position() is none
  _ = parser.next()
  expect parser.position() == Position { line: 2, column: 2 }
  parser.push(each("</b>", "<p:b>", "<", ""))
  parser.finish()
  expect parser.position() == Position { line: 2, column: 2 }
  expect parser.next() fails Error { .. }
  expect parser.position() is none
}

test "tags are located all through a long document" {
  document = "<a>\n{"{"é€😀<b/>".repeat(10_000)}\r\n".repeat(3)}</a>"
  var fed = Fed.new(document, [chunk_size()])
  _ = fed.next()
  for line in 2..=4 {
    for index in 0..10_000 {
      while fed.next() is not :start(_) {}
      expect fed.parser.position() == Position { line, column: 4 + 7 * index }
    }
  }
}

// Returns the text before a position, and the text from there on.
fn split_at(text: Str, position: Position) -> (Text, Text) {
  lines = with_line_feeds(text)
  for size in 0..=lines.size {
    before = lines.first_bytes(size)
    if end_of(before) == position { return (before, lines[before.size..]) }
  }

  panic("a position is in its document")
}

test "an error about an element is at its '<', and one about an attribute's name is at that name" {
  for _ in 0..documents_per_run {
    text = any_document()
    error = Fed.new(text, [any_chunk_size()], any_limits()).read_all().error else continue
    (before, after) = split_at(text, error.position)
    is_at_attribute = before.trim_end().size < before.size and not after.starts_with("<")
    is_right = match error.problem {
      :misplaced_colon(name) | :undeclared_prefix(name) => ["<", "</", "<?"].any(
        opener => after.starts_with(opener + name)
      ) or (is_at_attribute and after.starts_with(name))
      :duplicate_attribute(name) => is_at_attribute and after.starts_with(name)
      :mismatched_end_tag(_) | :end_tag_outside_root => after.starts_with("</")
      :second_root | :too_deep(_) | :too_much_open(_) => after.starts_with("<")
      else => true
    }

    if not is_right { panic("{error}, in {text}") }
  }
}
