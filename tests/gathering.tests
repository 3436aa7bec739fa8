import sim
import tasks
import xmlpull { Error, Limits, Parser }
import ./generator { any_chunk_size, any_document, any_limits, any_local_name, documents_per_run }
import ./helpers { Encoding, Fed, gather_first, show, show_gathered }

// Shows a document's events and its error. Each element with this local name is gathered, and its
// outcome is shown after its end.
fn gathering(document: [u8], local: Str, limit: Int, limits: Limits = Limits {}) -> Text {
  var fed = Fed.new(document, [each(1, 3, 1000)], limits), seen = ""
  loop {
    event = fed.next() catch error {
      expect fed.parser.take_gathered() is none
      return "{seen}!{error}"
    }

    seen.add(show(event))
    if event is :start(element) and element.name.local == local { fed.parser.gather(limit) }
    if fed.parser.take_gathered() is some(outcome) { seen.add(" {show_gathered(outcome)} ") }
    if event is :done { return seen }
  }
}

// Returns a parser that has given this many events.
fn after_events(start: Str, count: Int) -> Parser {
  var parser = Parser.new()
  parser.push(start)
  for _ in 0..count { _ = parser.next() }
  parser
}

const mixed = "<r><e id='7'>a<![CDATA[<]]><!--c-->&amp;<b>x</b> </e></r>"

test "a record's size may equal the limit, and a larger one isn't an error" {
  expect gathering(mixed, "e", 106)
    == "<r><e id=7></e> 1:4<e id=7>[a<&]1:41<b>[x]</b>[ ]</e> </r>(done)"

  expect gathering(mixed, "e", each(105, 68, 67, 0))
    == "<r><e id=7></e> 1:4 too large: 106 </r>(done)"
}

test "declarations count, and so do prefixes" {
  tag = "<p:e xmlns='' xmlns:p='&#233;' p:a = '&lt;\r\n' xmlns:xml='{xmlpull.xml_namespace}'/>"
  size = (32 + 3) + (32 + 5) + (32 + 7 + 2) + (32 + 3 + 2) + (32 + 9 + 36)
  expect gather_first(tag, "e", size - 1) is some(:too_large(large)) and large.size == size
  expect show_gathered(try gather_first(tag, "e", size)) == "1:1<é|e é|a=< ></é|e>"
}

test "sizes and positions don't depend on the encoding" {
  text = "<r>\r\n é<a/>\n<b>é</b></r>"
  document = each(Encoding.utf8, Encoding.utf16_big).encode(text)
  expect show_gathered(try gather_first(document, "b", 35)) == "3:1<b>[é]</b>"
  expect show_gathered(try gather_first(document, "b", 34)) == "3:1 too large: 35"
  expect show_gathered(try gather_first(document, "a", 33)) == "2:3<a></a>"
}

test "an error inside the element is the usual one, and leaves no outcome" {
  expect gathering("<r><e>long text<p:b/></e></r>", "e", each(0, 1000))
    == "<r><e>!line 1, column 16: the prefix p isn't declared"
}

test "so is the error of a document that ends inside a character" {
  expect gathering(concat(["<r><a>caf", [0xc3]]), "a", 1000)
    == "<r><a>!line 1, column 10: the document ends before </a>"
}

test "the elements inside a record count toward max_open_bytes" {
  nested = "<r><a xmlns:p='u'><p:b/></a></r>"
  expect gathering(nested, "a", 1000, Limits { max_open_bytes: 13 })
    == "<r><a></a> 1:4<a>1:19<u|b></u|b></a> </r>(done)"

  expect gathering(nested, "a", 1000, Limits { max_open_bytes: 12 })
    == "<r><a>!line 1, column 19: the open elements hold more than max_open_bytes, which is 12"
}

test "skipping abandons the record" {
  var parser = after_events("<r><e><b>ab", 2)
  parser.gather(each(0, 1000))
  expect parser.next() is :need_input and parser.depth() == 2
  parser.skip()
  parser.push("c</b></e></r>")
  parser.finish()
  expect show(parser.next()) == "</e>"
  expect parser.take_gathered() is none
  expect show(parser.next()) == "</r>"
  expect parser.next() is :done
}

test "an outcome that wasn't taken is never mistaken for a later element's" {
  var parser = after_events("<r><a/><b>{each("</b>", "</c>")}", 2)
  parser.gather(1000)
  for _ in 0..2 { _ = parser.next() }
  parser.gather(1000)
  parser.skip()
  _ = parser.next() catch _ {}
  expect parser.take_gathered() is none
}

test "input can be pushed between a start and its gather" {
  var parser = after_events("<e a='1'>", 1)
  parser.push("x</e>")
  parser.finish()
  parser.gather(Int.max_value())
  expect parser.next() is :end(_)
  expect show_gathered(try parser.take_gathered()) == "1:1<e a=1>[x]</e>"
}

fn expect_gather_to_panic(parser: Parser) {
  expect not parser.can_gather()
  sim.allow_panics(1)
  expect tasks.isolated(() => {
    var misused = copy parser
    misused.gather(1000)
  }) fails tasks.StopReport { .. }
}

test "gathering at any other time than right after a start is a bug" {
  // That's before any event, or after a self-closing tag's end, text, an end tag or `:need_input`.
  expect_gather_to_panic(after_events("<r><a/><b>x</b><c>", each(0, 3, 5, 6, 8)))
}

test "so is gathering after a skip, a gather or an error" {
  var parser = after_events("<r></a>", 1)
  match each(0..3) {
    0 => parser.skip()
    1 => parser.gather(1000)
    else => expect parser.next() fails Error { .. }
  }

  expect_gather_to_panic(parser)
}

test "gathering gives the same events and error as skipping" (is_limited: Bool) {
  for _ in 0..documents_per_run {
    (text, local) = (any_document(), any_local_name())
    limits = if is_limited { any_limits() } else { Limits {} }
    gathering = Fed.new(text, [any_chunk_size()], limits).read_all(local, Sim.below(500))
    expect (text, gathering) == (text, Fed.new(text, [text.size], limits).read_all(local))
  }
}
