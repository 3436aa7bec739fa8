// An export is often one very long line, so these go well past the 64 KB that's decoded at a time.
import xmlpull { Error, Position }
import ./helpers { read_in_chunks }

fn chunk_size() -> Int { each(1000, 65_537, 1 << 20) }

test "an error is located far along one line" {
  // Text and comments are dropped as they're read, while a tag is held whole.
  (start, repeated, end) =
    each(("", "xé€😀", ""), ("", "<b/>", ""), ("<!--", "xé€😀", "-->"), ("<b c='", "xé€😀", "'/>"))

  line = "<a>{start}{repeated.repeat(50_000)}{end}"
  expect read_in_chunks("\n{line}<!DOCTYPE a>", [chunk_size()]).error == Error {
    problem: :document_type,
    position: Position { line: 2, column: line.char_count() + 1 },
  }
}

test "an error is located after many lines" {
  lines = "é{each("\n", "\r", "\r\n")}".repeat(100_000)
  expect read_in_chunks("<a>{lines}é&b;", [chunk_size()]).error
    == Error { problem: :unknown_entity("b"), position: Position { line: 100_001, column: 2 } }
}

test "an error is located inside a long tag, at either end" {
  long = "é".repeat(100_000)
  expect read_in_chunks("<a b='{long}' b=''/>", [chunk_size()]).error?.position
    == Position { line: 1, column: 100_009 }

  expect read_in_chunks("<a>x<p:b c='\n{long}'/>", [chunk_size()]).error?.position
    == Position { line: 1, column: 5 }
}

test "a long document that ends too soon has its error at its end" {
  expect read_in_chunks("<a>{"é".repeat(100_000)}", [chunk_size()]).error?.position
    == Position { line: 1, column: 100_004 }
}
