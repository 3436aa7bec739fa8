import sim
import xmlpull { Limits, Parser, Position }
import ./generator { any_chunk_size, any_document, any_limits, documents_per_run, pick }
import ./helpers {
  Encoding, Fed, Reading, gather_first, parsed, ready_events, show, show_all, show_gathered,
}
import ./model { is_indentation }

fn omitting(document: [u8]) -> Text { parsed(document, omit_indentation: true) }

const indented = "<r>\n  <a>1</a>\n  <b/>\n</r>"

test "indentation gives no event, and moves no position" {
  text = each(indented, indented.replace("\n", "\r\n").replace(" ", "\t"))
  document = each(Encoding.utf8, Encoding.utf16_big).encode(text)
  expect omitting(document) == "<r><a>[1]</a><b></b></r>"

  var fed = Fed.new(document, [each(1, 100)], omit_indentation: true)
  while show(fed.next()) != "<b>" {}
  expect fed.parser.position() == Position { line: 3, column: 3 }
}

test "it arrives unless I ask" {
  expect parsed(indented) == "<r>[\n  ]<a>[1]</a>[\n  ]<b></b>[\n]</r>"

  var parser = Parser.new()
  parser.push(indented)
  _ = parser.next()
  expect show(parser.next()) == "[\n  ]"
}

test "it isn't a child in a record, and adds nothing to its size" {
  :record(record) =
    try gather_first(indented, "r", 100, omit_indentation: true) else panic("it fits")
  expect show_gathered(:record(record)) == "1:1<r>2:3<a>[1]</a>3:3<b></b></r>"
  expect record.text() == "1"
  expect show_gathered(try gather_first(indented, "r", 99, omit_indentation: true))
    == "1:1 too large: 100"

  expect gather_first(indented, "r", 107) is some(:record(whole)) and whole.children.size == 5
  expect show_gathered(try gather_first(indented, "r", 106)) == "1:1 too large: 107"
}

test "white space without a line feed stays" {
  inline = "<r><b>Earl</b> <i>Grey</i><s> </s></r>"
  expect omitting(inline) == "<r><b>[Earl]</b>[ ]<i>[Grey]</i><s>[ ]</s></r>"
  expect omitting("<r>\t&#13;</r>") == "<r>[\t\r]</r>"
  expect show_gathered(try gather_first(inline, "r", 142, omit_indentation: true))
    == "1:1<r>1:4<b>[Earl]</b>[ ]1:16<i>[Grey]</i>1:27<s>[ ]</s></r>"
}

test "words that only indentation divides run together" {
  prose = "<a><b>Earl</b>\n<i>Grey</i></a>"
  expect gather_first(prose, "a", 107, omit_indentation: true) is some(:record(record))
    and record.text() == "EarlGrey"

  expect show_gathered(try gather_first(prose, "a", 107)) == "1:1 too large: 108"
}

test "other text arrives whole" {
  expect omitting("<r>\n Tea\n</r>") == "<r>[\n Tea\n]</r>"
  expect omitting("<r>\n\u{a0}\n</r>") == "<r>[\n\u{a0}\n]</r>"
  expect omitting("<r>\n<!--c-->x</r>") == "<r>[\nx]</r>"
  expect omitting("<r>x<!--c-->\n<a/>\n</r>") == "<r>[x\n]<a></a></r>"
}

test "it doesn't matter how indentation is written" {
  expect omitting("<r> <!--c--><?p?><![CDATA[ ]]>&#10;<a/></r>") == "<r><a></a></r>"
  expect omitting("<r>&#13;&#x9;\r&#32;</r>") == "<r></r>"
  expect omitting("<r xml:space='preserve'>\n</r>")
    == "<r {xmlpull.xml_namespace}|space=preserve></r>"
}

test "text that an error cuts short is judged by what there is of it" {
  expect omitting("<r>\n<a>\n</r>") == "<r><a>!line 3, column 1: expected the end tag </a>"
  expect omitting("<r> </a>") == "<r>[ ]!line 1, column 5: expected the end tag </r>"
}

test "that goes for every kind of error" {
  limits = Limits { max_tag_bytes: 16 }
  wrong = each("", "<", "<a b>", "<p:a>", "&b;", "]]>", "\u{1}", "<!--", "&#00000000000000010;")
  for space, is_kept in Map.of_pairs([(" ", true), (" \n", false)]) {
    document = "<r>{space}{wrong}"
    plain = parsed(document, limits: limits)
    expect plain.starts_with("<r>[{space}]!")
    expect parsed(document, limits: limits, omit_indentation: true)
      == if is_kept { plain } else { plain.replace("[{space}]", "") }
  }
}

test "a space that waited for a tag comes before anything of that tag is seen" {
  var parser = Parser.new(omit_indentation: true)
  parser.push("<r xmlns:p='u'> <a xmlns:p='v' b='1'> </a></r>")
  _ = parser.next()
  for (depth, uri, tag) in [(1, "u", "<a b=1>"), (2, "v", "</a>")] {
    expect show(parser.next()) == "[ ]"
    expect parser.depth() == depth and parser.namespace_of("p") == uri
    expect parser.position() is none and not parser.can_gather()
    expect show(parser.next()) == tag
  }
}

test "a skip drops the white space that's waiting, and the tag behind it" {
  var parser = Parser.new(omit_indentation: true)
  (start, rest) = each((" ", "x</a>"), (" <b>", "</b></a>"), (" </a>", ""), ("x", "</a>"))
  parser.push("<r><a>{start}")
  for _ in 0..3 { _ = parser.next() }
  parser.skip()
  parser.push("{rest}\n<c/> </r>")
  for event in ["</a>", "<c>", "</c>", "[ ]", "</r>"] { expect show(parser.next()) == event }
}

test "indentation is left out up to 1 MiB, and beyond that it arrives whole" {
  longest = " \t\n ".repeat(1 << 18)
  (more, end) = each(("", "</r>"), ("", "</a>"), (" ", "</r>"), (" ", "</a>"), ("x", "</r>"))
  document = "<r>{longest}{more}{end}"
  var expected = Fed.new(document).read_all()
  expect expected.events[1] == :text("{longest}{more}")
  if more.is_empty() { _ = expected.events.remove(1) }
  expect Fed.new(document, [each(1000, 1 << 21)], omit_indentation: true).read_all() == expected
}

test "a record counts just the indentation that would have arrived" {
  longest = "\n".repeat(1 << 20)
  document = "<r>{longest}<a/>{longest}&#32;<a/>{longest}</r>"
  size = 3 * 33 + longest.size + 1
  expect gather_first(document, "r", size, omit_indentation: true) is some(:record(record))
    and record.text() == "{longest} "

  expect show_gathered(try gather_first(document, "r", 99, omit_indentation: true))
    == "1:1 too large: {size}"
}

// Shows the events that have come once this much has been pushed after "<r>".
fn ready_after(start: Str) -> Text {
  var parser = Parser.new(omit_indentation: true)
  show_all(ready_events(edit parser, "<r>{start}", each(1, 100))).trim_prefix("<r>")
}

test "white space waits while it may yet be indentation" {
  expect ready_after(" {each("", "<", "<!", "<!--c", "<?p ", "&", "&#1", "<![CDATA[]]")}") == ""
  expect ready_after("\n{each("", "<a", "</", "&a", "]]")}") == ""
}

test "a space comes as soon as anything else is seen to follow it" {
  expect ready_after(" {each("<a", "</", "<a b='a long value, not ended", "&a", "]", "]]")}")
    == "[ ]"
  expect ready_after(" <!--c--><a") == "[ ]"
  expect ready_after(" &amp;\n") == "[ &\n]"
}

test "other text, and a tag, come with their last byte" {
  expect ready_after("\n T") == "[\n T]"
  expect ready_after("T\n ") == "[T\n ]"
  expect ready_after("\n <a>") == "<a>"
  expect ready_after(" <a/>") == "[ ]<a></a>"
}

fn without_indentation(reading: Reading) -> Reading {
  var kept = Reading { error: reading.error }
  for at, event in reading.events {
    if event is :text(text) and is_indentation(text) { continue }
    kept.events.push(event)
    kept.answers.push(reading.answers[at])
  }

  kept
}

test "omit_indentation leaves out indentation, and changes nothing else" (is_limited: Bool) {
  for _ in 0..documents_per_run {
    (text, local) = (any_document(), pick(["", "s"]))
    gather_limit = if Sim.below(2) == 1 { some(200) } else { none }
    limits = if is_limited { any_limits() } else { Limits {} }
    all = Fed.new(text, [text.size], limits).read_all(local, gather_limit, is_asking: true)
    for size in [1, any_chunk_size(), text.size] {
      fed = Fed.new(text, [size], limits, omit_indentation: true)
      expect (text, fed.read_all(local, gather_limit, is_asking: true))
        == (text, without_indentation(all))
    }
  }
}
