import xmlpull { Error, Parser, Position }
import ./helpers { parsed, show }

test "elements nest, and a self-closing one has an end event too" {
  expect parsed(" <a x='1'>é<b/> <c>&lt;\r\n</c ></a>\n") == "<a x=1>[é]<b></b>[ ]<c>[<\n]</c></a>"
}

test "a declaration lasts until its element ends" {
  expect parsed("<a xmlns='u'><b xmlns='v'><c/></b><d xmlns=''/><e/></a>")
    == "<u|a><v|b><v|c></v|c></v|b><d></d><u|e></u|e></u|a>"

  expect parsed("<a><b xmlns:p='u'/><p:c/></a>")
    == "<a><b></b>!line 1, column 20: the prefix p isn't declared"
}

test "a start event has all of its tag's attributes, in order and with their values" {
  names = ["id", "class", "href", "type", "p:id", "xml:id", "xmlnsx", "p:xmlns"]
    + List.filled_by(each(0, 300), n => "x{n}")
  var parser = Parser.new()
  parser.push("<a xmlns='v'{names.map(name => " {name}='{name}!'").join("")} xmlns:p='u'>")
  :start(element) = parser.next() else panic("the document begins with a start tag")
  expect element.attributes.map(found => ("{found.name}", found.value))
    == names.map(name => (name, "{name}!"))
}

test "attributes clash according to the nearest declarations" {
  expect parsed("<a xmlns:p='u' xmlns:q='v'><b p:x='1' q:x='2'/>\n<c xmlns:q='u' p:x='' q:x=''/>")
    == "<a><b u|x=1 v|x=2></b>[\n]"
      + "!line 2, column 23: the attribute q:x has the same name as an earlier one"
}

test "an end tag has to be spelled like its start tag" {
  expect parsed("<a><b></a>") == "<a><b>!line 1, column 7: expected the end tag </b>"
  expect parsed("<p:a xmlns:p='u' xmlns:q='u'></q:a>")
    == "<u|a>!line 1, column 30: expected the end tag </p:a>"
}

test "a misplaced colon is located at its element's '<', or at its attribute" {
  expect parsed("<a:b:c/>") == "!line 1, column 1: the name a:b:c has a misplaced colon"
  expect parsed("<r>\n  <a:b:c/></r>")
    == "<r>[\n  ]!line 2, column 3: the name a:b:c has a misplaced colon"
  expect parsed("<r><:a/></r>") == "<r>!line 1, column 4: the name :a has a misplaced colon"
  expect parsed("<r><a></a:b:c></r>")
    == "<r><a>!line 1, column 7: the name a:b:c has a misplaced colon"
  expect parsed("<r><a x:y:z='1'/></r>")
    == "<r>!line 1, column 7: the name x:y:z has a misplaced colon"
}

test "a name that's missing is located where it should be" {
  expect parsed("<r><1a/></r>") == "<r>!line 1, column 5: expected a name"
}

test "an ampersand that starts no reference is refused, after the text before it" {
  expect parsed("<r>AT&T rocks</r>") == "<r>[AT]!line 1, column 8: expected ';'"
}

test "a document is exactly one element" {
  expect parsed("") == "!line 1, column 1: the document has no root element"
  expect parsed("</a>") == "!line 1, column 1: this end tag has no element to close"
  expect parsed("<a>\r\né") == "<a>[\né]!line 2, column 2: the document ends before </a>"
  expect parsed("<a/><a/>") == "<a></a>!line 1, column 5: a document can have only one root element"
  expect parsed("<a/> x")
    == "<a></a>!line 1, column 6: there can't be text outside the root element"
  expect parsed("<a/><") == "<a></a>!line 1, column 6: the document ends too soon"
  expect parsed("<a/>\u{0}") == "<a></a>!line 1, column 5: XML doesn't allow the character U+0000"
}

test "a document isn't done until the input is finished" {
  var parser = Parser.new()
  parser.push("<a/>")
  expect show(parser.next()) == "<a>" and parser.depth() == 1
  expect show(parser.next()) == "</a>" and parser.depth() == 0
  expect parser.next() is :need_input
  parser.finish()
  expect parser.next() is :done and parser.next() is :done
}

test "nothing is read after an error" {
  var parser = Parser.new()
  for _ in 0..2 {
    parser.push("<p:a/><b/>")
    expect parser.next() fails Error {
      problem: :undeclared_prefix("p"),
      position: Position { line: 1, column: 1 },
    }
  }
}

test "an error is repeated exactly, whatever is called after it" {
  var parser = Parser.new()
  parser.push("<a>\n é</b>")
  for _ in 0..2 { _ = parser.next() }
  error = Error { problem: :mismatched_end_tag("a"), position: Position { line: 2, column: 3 } }
  expect parser.next() fails error
  parser.push("\n</a>")
  expect parser.next() fails error
  parser.skip()
  expect parser.next() fails error
  parser.finish()
  expect parser.next() fails error
}

test "a prefix in a value can be looked up" {
  var parser = Parser.new()
  parser.push("<a xmlns:p='u'><b xmlns:p='v' xmlns='w'/>")
  _ = parser.next()
  _ = parser.next()
  expect parser.namespace_of("p") == "v" and parser.namespace_of("") == "w"
  _ = parser.next()
  expect parser.namespace_of("p") == "u" and parser.namespace_of("") == ""
  expect parser.namespace_of("q") is none and parser.namespace_of("xml") == xmlpull.xml_namespace
}

test "a tag that's refused declares nothing" {
  var parser = Parser.new()
  parser.push(
    "<a xmlns:p='u'><b xmlns:p='v' xmlns:q='v' {each("r:x=''", "x='' x=''", "xmlns:r=''")}>"
  )
  _ = parser.next()
  expect parser.next() fails Error { .. }
  expect parser.namespace_of("p") == "u" and parser.namespace_of("q") is none
}
