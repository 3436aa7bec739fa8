data Decoded { text: Text, end: Position, fault: Fault? }

fn decode(bytes: [u8], chunk_size: Int) -> Decoded {
  var input = Input.new(), text = ""
  for chunk in bytes.chunks(chunk_size) {
    input.push(chunk)
    drain(edit input, edit text)
  }

  input.finish()
  drain(edit input, edit text)
  Decoded { text, end: input.position_of(input.at), fault: input.fault }
}

fn drain(edit input: Input, edit text: Text) {
  while input.refill() is :progressed(_) {
    text.add(input.text)
    input.advance_to(input.text.size)
  }
}

test "every kind of line end becomes one LF" {
  expect decode("a\r\nb\rc\n\r\r\n\né€😀", each(1..20))
    == Decoded { text: "a\nb\nc\n\n\n\né€😀", end: Position { line: 7, column: 4 }, fault: none }
}

test "the text stops just before a character that XML forbids" {
  c: Char = each('\u{0}', '\u{b}', '\u{1f}', '\u{fffe}', '\u{ffff}')
  expect decode("é\t{c}x\u{fffe}\u{ffff}\u{1}", each(1..20)) == Decoded {
    text: "é\t",
    end: Position { column: 3 },
    fault: :problem(:forbidden_character(c)),
  }
}

test "the text stops just before bytes that aren't UTF-8" {
  // A stray byte, an overlong form, a surrogate, a number past Unicode, and an unfinished
  // character.
  bad: List<u8> =
    each([0x80], [0xc0, 0xbc], [0xed, 0xa0, 0x80], [0xf4, 0x90, 0x80, 0x80], [0xe2, 0x82, 'x'])

  expect decode(concat(["é\n", bad]), each(1..8))
    == Decoded { text: "é\n", end: Position { line: 2 }, fault: :problem(:invalid_bytes) }
}

test "part of a last character is told apart from those" {
  expect decode(concat(["é\n", [0xe2, 0x82]]), each(1..8))
    == Decoded { text: "é\n", end: Position { line: 2 }, fault: :partial_char }
}

test "a character or a line end can span two blocks of one chunk" {
  padding = "x".repeat(64 * 1024 - each(0..6))
  expect decode("{padding}😀\r\n", 1 << 20).text == "{padding}😀\n"
}

test "any bytes decode the same way in chunks of any size" (bytes: List<u8>) {
  expect decode(bytes, each(1, 2, 3)) == decode(bytes, 1 << 20)
}
