import xmlpull { Error, Parser, Position }
import ./helpers { parsed, read_every_way }

test "comments and processing instructions are dropped, wherever they are" {
  expect parsed("<!----><?xml-stylesheet a?b??><a>x<!-- <b> - &c; -->y<?p?>z</a><!-->--><?q\n>?>")
    == "<a>[xyz]</a>"
}

test "a CDATA section is text, exactly as it's written" {
  expect parsed("<a>x<![CDATA[<b>&amp;]] ]>\r\né]]]]><![CDATA[]]><![CDATA[>]]></a>")
    == "<a>[x<b>&amp;]] ]>\né]]>]</a>"
}

test "text can have any part of the mark that ends CDATA, but not all of it" {
  expect parsed("<a>]>]] >]]&gt;]]<!---->></a>") == "<a>[]>]] >]]>]]>]</a>"
  expect parsed("<a>x]]]></a>") == "<a>[x]]!line 1, column 6: text can't contain ']]>'"
}

test "brackets just before an error are delivered like any other text" {
  brackets = each("]", "]]", "]]]")
  start = "<a>{each("", "<![CDATA[")}x{brackets}"
  position = "line 1, column {start.size + 1}"
  expect parsed("{start}\u{1}")
    == "<a>[x{brackets}]!{position}: XML doesn't allow the character U+0001"
  expect parsed(start).starts_with("<a>[x{brackets}]!{position}: the document ends ")
}

test "a document type declaration is refused, with its position" {
  expect parsed("<!-- é -->\r\n  <!DOCTYPE a [<!ENTITY b 'c'>]><a>&b;</a>")
    == "!line 2, column 3: document type declarations are refused"

  expect parsed("<!doctype html>") == "!line 1, column 1: document type declarations are refused"
  expect parsed("<a><!DOCTYPE") == "<a>!line 1, column 4: document type declarations are refused"
  expect parsed("<!--<!DOCTYPE a>--><a><![CDATA[<!DOCTYPE a>]]></a>") == "<a>[<!DOCTYPE a>]</a>"
}

test "a document type declaration is refused before the rest of it has come" {
  var parser = Parser.new()
  parser.push("<!DOCTYPE")
  expect parser.next() fails Error {
    problem: :document_type,
    position: Position { line: 1, column: 1 },
  }
}

test parsed {
  "<!-- a -- b --><a/>" => "!line 1, column 8: a comment can't contain '--'"
  "<!-- a ---><a/>"     => "!line 1, column 8: a comment can't contain '--'"
  "<![CDATA[]]><a/>"    => "!line 1, column 1: there can't be text outside the root element"
  "<!ENTITY a 'b'>"     => "!line 1, column 1: expected '<!--' or '<![CDATA['"
  "<? p?><a/>"          => "!line 1, column 3: expected a name"
  "<?p?x?><a/>"         => "!line 1, column 4: expected a space or '?>'"
  "<?p:q?><a/>"         => "!line 1, column 1: the name p:q has a misplaced colon"
  "<?XmL?><a/>"         => "!line 1, column 1: '<?xml' can only be at the very start, in lower case"
}

test "a document can't end inside a section" {
  ending = each("<!--", "<!--x", "<!--x-", "<!--x--", "<?p", "<?p ", "<?p x?", "<![CDATA[x]]")
  expect read_every_way("<a>{ending}").error?.problem == :unexpected_end
  expect read_every_way("<a/><!--x").error?.problem == :unexpected_end
}
