import xmlpull { Error, Limits, Parser, Position, xml_namespace }
import ./generator { any_chunk_size, any_document, documents_per_run }
import ./helpers { Encoding, Fed, parsed, read_every_way }
import ./model { peak_open_bytes }

fn holding(max_open_bytes: Int) -> Limits { Limits { max_open_bytes } }

fn refusal(limit: Int, column: Size) -> Error {
  Error { problem: :too_much_open(limit), position: Position { column } }
}

// Checks that a document is read with this limit, and refused at the column with one less.
fn expect_peak(document: [u8], peak: Int, column: Size, skipped: Str = "") {
  expect read_every_way(document, skipped, holding(peak)).error is none
  expect read_every_way(document, skipped, holding(peak - 1)).error == refusal(peak - 1, column)
}

test "the open elements can hold exactly as much as the limit" {
  document = "<a xmlns:p='urn:x'><p:b c='a long value'/></a>"
  message = "the open elements hold more than max_open_bytes, which is"
  expect parsed(document, limits: holding(16)) == "<a><urn:x|b c=a long value></urn:x|b></a>"
  expect parsed(document, limits: holding(15)) == "<a>!line 1, column 20: {message} 15"
  expect parsed(document, limits: holding(12)) == "!line 1, column 1: {message} 12"
}

test "the limit can be any number from 0 up" {
  expect_peak("<a/>", 1, column: 1)
  expect parsed("<a/>", limits: holding(Int.max_value())) == "<a></a>"
}

test "a tag that doesn't fit opens and declares nothing" {
  var parser = Parser.new(holding(15))
  parser.push("<a xmlns:p='urn:x'>{each("<p:b c='a long value'/>", "<b xmlns:p='v' xmlns:q='v'>")}")
  _ = parser.next()
  expect parser.next() fails refusal(15, 20)
  expect parser.depth() == 1
  expect parser.namespace_of("p") == "urn:x" and parser.namespace_of("q") is none
}

test "the count is in UTF-8, once references are resolved" {
  document = "<é xmlns='&#233;'/>"
  expect_peak(document, 9, column: 1)
  expect_peak(Encoding.utf16_big.encode(document), 9, column: 1)
}

test "an element stops counting at its end" {
  document = "<a>{"<b xmlns='u'/>".repeat(100_000)}</a>"
  expect Fed.new(document, [4096], holding(8)).read_all().error is none
  expect Fed.new(document, [4096], holding(7)).read_all().error == refusal(7, 4)
}

test "a declaration counts even if it's repeated, hidden or skipped" {
  expect_peak(
    "<a xmlns='u'><b xmlns='{each("u", "v")}'/></a>",
    14,
    column: 14,
    skipped: each("", "a"),
  )
}

test "attributes, text and the built-in prefixes count nothing, but any declaration does" {
  expect_peak("<a b='c' xml:lang='en'>text</a>", 1, column: 1)
  expect_peak("<a xmlns=''/>", 6, column: 1)
  expect_peak("<a xmlns:xml='{xml_namespace}'/>", 10 + xml_namespace.size, column: 1)
}

test "a tag that's also wrong in another way gets that error" {
  expect parsed("<a><p:b/></a>", limits: holding(1))
    == "<a>!line 1, column 4: the prefix p isn't declared"

  tag = each(
    "<b p:c=''>",
    "<b c='' c=''>",
    "<b xmlns:p=''>",
    "<b xmlns:xml='u'>",
    "<b c>",
    "<b",
    "</a><bb>",
  )
  expect parsed("<a>{tag}", limits: holding(1)) == parsed("<a>{tag}")
}

test "so does a tag that breaks another limit" {
  other = each(Limits { max_depth: 1 }, Limits { max_tag_bytes: 16 })
  document = "<a><b c='a long value'/></a>"
  expect parsed(document, limits: Limits { ..other, max_open_bytes: 1 })
    == parsed(document, limits: other)
}

test "max_open_bytes refuses a document just when a plain reader counts more" (is_skipping: Bool) {
  skipped = if is_skipping { "s" } else { "" }
  for _ in 0..documents_per_run {
    text = any_document()
    peak = peak_open_bytes(text) else continue
    sizes = [any_chunk_size()]
    within = Fed.new(text, sizes, Limits { max_open_bytes: peak }).read_all(skipped)
    expect (text, within) == (text, Fed.new(text, sizes).read_all(skipped))
    over = Fed.new(text, sizes, Limits { max_open_bytes: peak - 1 }).read_all(skipped)
    expect (text, over.error?.problem) == (text, some(:too_much_open(peak - 1)))
  }
}
