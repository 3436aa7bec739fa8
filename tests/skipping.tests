import xmlpull { Limits, Parser }
import ./generator { any_chunk_size, any_document, any_limits, any_local_name, documents_per_run }
import ./helpers { Fed, parsed, show }

test "a skipped element has only its start and its end" {
  expect parsed("<a>1<s x='y'>2<s><b/>3</s><![CDATA[</s>]]><!--</s>--></s>4<s/>5</a>", "s")
    == "<a>[1]<s x=y></s>[4]<s></s>[5]</a>"

  expect parsed("<s><a/></s> ", "s") == "<s></s>"
}

test "a skipped element's declarations end with it" {
  expect parsed("<a xmlns='u'><s xmlns='v'><b xmlns='w'/></s><c/></a>", "s")
    == "<u|a><v|s></v|s><u|c></u|c></u|a>"
}

test "what's skipped is still checked" {
  inside = each("<b>", "<p:b/>", "<b x='' x=''/>", "&c;", "<!DOCTYPE b>", "]]>", "\u{1}", "<!--")
  document = "<s>{inside}</s>"
  error = helpers.read_every_way(document).error else panic("the document is malformed")
  expect parsed(document, "s") == "<s>!{error}"
}

test "the rest of an element can be skipped after part of it has been read" {
  var parser = Parser.new()
  parser.push("<a><b><c/>x<d/></b><e/>")
  for _ in 0..4 { _ = parser.next() }
  parser.skip()
  expect show(parser.next()) == "</b>"
  expect show(parser.next()) == "<e>"
}

test "the elements inside a skipped one don't show while it waits for input" {
  var parser = Parser.new()
  parser.push("<a xmlns:p='u'><b xmlns:p='v' xmlns:q='v'><c xmlns:p='w'>")
  _ = parser.next()
  parser.skip()
  expect parser.next() is :need_input and parser.depth() == 1
  expect parser.namespace_of("p") == "u" and parser.namespace_of("q") is none

  parser.skip()  // This is the same element again.
  parser.push("</c></b></a>")
  expect show(parser.next()) == "</a>" and parser.depth() == 0
}

test "skipping never changes the error" (is_limited: Bool) {
  for _ in 0..documents_per_run {
    text = any_document()
    limits = if is_limited { any_limits() } else { Limits {} }
    skipping = Fed.new(text, [any_chunk_size()], limits).read_all(any_local_name())
    expect (text, skipping.error) == (text, Fed.new(text, [text.size], limits).read_all().error)
  }
}
