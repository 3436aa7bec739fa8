import sim
import xmlpull { Error, Limits, Position }
import ./generator { any_chunk_size, any_document, any_limits, documents_per_run, pick }
import ./helpers { Encoding, Fed, declaration, end_of, parsed, read_every_way }

fn either_utf16() -> Encoding { each(Encoding.utf16_big, Encoding.utf16_little) }

test "a byte order mark isn't part of the document" {
  expect parsed("\u{feff}{each("", declaration("UTF-8"))}<a>\u{feff}</a>") == "<a>[\u{feff}]</a>"
  expect parsed("\u{feff}\u{feff}<a/>")
    == "!line 1, column 1: there can't be text outside the root element"
}

test "UTF-16 is read in either byte order" {
  start = each("\u{feff}", "\u{feff}{declaration("utf-16")}", declaration("UTF-16"))
  expect parsed(either_utf16().encode("{start}<é b='㸾'>😀\r\n\u{10ffff}</é>"))
    == "<é b=㸾>[😀\n\u{10ffff}]</é>"
}

test "UTF-16 needs no byte order mark, and a declaration can name its byte order" {
  (utf16, name) = each((Encoding.utf16_big, "UTF-16BE"), (Encoding.utf16_little, "UTF-16LE"))
  expect parsed(utf16.encode("{each("", declaration(name))}<a>é</a>")) == "<a>[é]</a>"
}

test "half of a UTF-16 character is refused" {
  utf16 = either_utf16()
  bad = each(
    utf16.encode_units([0xd800, 0x41]),
    utf16.encode_units([0xdc00, 0xdc00]),
    utf16.encode_units([0xdc00]),
  )

  expect parsed(utf16.encode("\u{feff}<a>x") + bad)
    == "<a>[x]!line 1, column 5: these bytes aren't valid in the document's encoding"
}

test "UTF-16 that's cut off inside a character ends too soon" {
  utf16 = either_utf16()
  start = each(utf16.encode_units([0xd800]), utf16.encode_units([0xd83d]), [0x41], [0x62])
  expect parsed(utf16.encode("\u{feff}<t>a") + start)
    == "<t>[a]!line 1, column 5: the document ends before </t>"
}

test "part of a UTF-16 character is refused if nothing could complete it" {
  start = Encoding.utf16_big.encode("\u{feff}<t>")
  expect read_every_way(
    start + each([0xdc], [0xdf], [0xd8, 0, 0xdb], [0xd8, 0, 0xe0])
  ).error?.problem == :invalid_bytes
}

fn ending_in(text: Str, bytes: [u8]) -> Text { parsed(concat([text, bytes])) }

test ending_in {
  "<title>caf", [0xc3]        => "<title>[caf]!line 1, column 11: the document ends before </title>"
  "<t a='caf", [0xc3]         => "!line 1, column 10: the document ends too soon"
  "<t><!--", [0xe3, 0x81]     => "<t>!line 1, column 8: the document ends too soon"
  "<t>]]", [0xf0, 0x9f, 0x98] => "<t>[]]]!line 1, column 6: the document ends before </t>"
  "<t/><!--", [0xc3]          => "<t></t>!line 1, column 9: the document ends too soon"
  "", [0xef, 0xbf]            => "!line 1, column 1: the document has no root element"
  "\u{feff}", [0xef, 0xbb]    => "!line 1, column 1: the document has no root element"
  "<", [0xef, 0xbb]           => "!line 1, column 2: the document ends too soon"
}

test "bytes are still blamed if nothing could complete them, or the rest is complete" {
  (text, bytes, column): (Str, List<u8>, Int) = each(
    ("<t>caf", [0xff], 7),
    ("<t>caf", [0xc3, '<'], 7),
    ("<t>", [0xe0, 0x80], 4),
    ("<t/>", [0xc3], 5),
    ("", [0xef, 0xbb], 1),
    ("<?xml version='1.0' encoding='US-ASCII'?><t>", [0xc3], 45),
  )

  expect read_every_way(concat([text, bytes])).error
    == Error { problem: :invalid_bytes, position: Position { line: 1, column } }
}

test "the declaration decides what the bytes after it mean" {
  body = "\n<a>é</a>"
  expect parsed(declaration("UTF-8") + body) == "<a>[é]</a>"
  expect parsed(declaration("ISO-8859-1") + body) == "<a>[Ã©]</a>"
  expect parsed(concat([declaration("iso-8859-1"), "<a>", [0xe9], "</a>"])) == "<a>[é]</a>"
  expect parsed(declaration("US-ASCII") + body)
    == "<a>!line 2, column 4: these bytes aren't valid in the document's encoding"
}

test "UTF8 and ascii are names for UTF-8 and US-ASCII" {
  expect parsed("{declaration("UTF8")}<a>é</a>") == "<a>[é]</a>"
  expect parsed("{declaration("ascii")}<a>é</a>")
    == "<a>!line 1, column 42: these bytes aren't valid in the document's encoding"
}

test "latin-1 and ISO_8859-1 are names for ISO-8859-1" {
  name = each("latin-1", "LATIN-1", "ISO_8859-1", "iso_8859-1")
  expect parsed(concat([declaration(name), "<a>", [0xe9], "</a>"])) == "<a>[é]</a>"
  expect parsed(concat(["\u{feff}", declaration(name), "<a>", [0xe9], "</a>"]))
    == "!line 1, column 31: the document says that it's in {name}, but it isn't"
}

test "a name that's only like one of those isn't supported" {
  name = each("windows-1252", "latin_1", "latin-2", "ISO_8859_1", "ISO8859-1", "ISO_8859-15")
  expect parsed("{declaration(name)}<a/>")
    == "!line 1, column 31: the encoding {name} isn't supported"
}

// The proofs leave out a change of encoding, so this is all that checks where it happens.
test "the encoding changes right after the declaration, wherever that's cut" {
  start = each(
    declaration("ISO-8859-1"),
    "<?xml\r\n  version = \"1.0\"\r\n  encoding = \"latin1\" standalone = 'yes'\r\n?>",
  )

  // Read as UTF-8, the first pair would be one character, and the byte after it invalid.
  expect parsed(concat([start, "<a b='", [0xc3, 0xa9], "'>", [0xe9], "</a>"])) == "<a b=Ã©>[é]</a>"
  expect parsed(concat([start, "<", [0xe9], "/>"])) == "<é></é>"
  expect read_every_way("{declaration("US-ASCII")}<é/>").error?.problem == :invalid_bytes
}

test "a declaration can't contradict the first bytes" {
  expect parsed("{declaration("UTF-16")}<a/>")
    == "!line 1, column 31: the document says that it's in UTF-16, but it isn't"

  expect read_every_way("\u{feff}{declaration("latin1")}<a/>").error?.problem
    == :wrong_encoding("latin1")

  name = each("UTF-8", "UTF-16LE")
  expect read_every_way(Encoding.utf16_big.encode("\u{feff}{declaration(name)}<a/>")).error?.problem
    == :wrong_encoding(name)
}

test "part of a mark isn't a document" {
  bytes: List<u8> = each([0xef], [0xef, 0xbb], [0xfe], [0xff])
  expect read_every_way(bytes).error?.problem == :invalid_bytes
}

test "a document in ISO-8859-1 says the same as in UTF-8, whichever name it declares" {
  for _ in 0..documents_per_run {
    name = pick(["iso-8859-1", "iso_8859-1", "latin1", "latin-1"]).bytes.map(byte => {
      if Sim.below(2) == 1 { byte.upper_ascii() } else { byte }
    })

    // Each x, whether it's in a name, a value or text, becomes a byte above ASCII.
    body =
      any_document().bytes.map(byte => if byte == 'x' { u8(0x80 + Sim.below(0x80)) } else { byte })
    bytes = concat(["<?xml version='1.0' encoding='", name, "'\n?>", body])
    expect (bytes, Fed.new(bytes, [any_chunk_size()]).read_all())
      == (bytes, Fed.new("<?xml version='1.0'\n?>{Text.from_latin1(body)}", [1 << 20]).read_all())
  }
}

// Each size of character is about as likely as the others.
fn any_char() -> Char {
  Char.of(u32(Sim.below([0x80, 0x800, 0x10000, 0x110000][Sim.below(4)]))) else any_char()
}

type Unicode = Encoding where it is :utf8 | :utf16_big | :utf16_little

test "part of a last character changes nothing, except that the document is never done" (
  encoding: Unicode,
  is_limited: Bool,
  omit_indentation: Bool,
) {
  for _ in 0..documents_per_run {
    (full, skipped) = (any_document(), pick(["", "s"]))
    text = if Sim.below(4) == 0 { full[..] } else { full.first_bytes(Sim.below(full.size)) }
    limits = if is_limited { any_limits() } else { Limits {} }
    start = encoding.encode("\u{feff}{text}")
    var expected = Fed.new(start, [start.size], limits, omit_indentation).read_all(skipped)
    if expected.error is none {
      expected.error = Error { problem: :invalid_bytes, position: end_of(text) }
    }

    last = encoding.encode("{any_char()}")
    for part_size in 1..last.size {
      cut = start + last[..part_size]
      for size in [1, any_chunk_size(), cut.size] {
        expect (cut, Fed.new(cut, [size], limits, omit_indentation).read_all(skipped))
          == (cut, expected)
      }
    }
  }
}
