fn start_tag(text: Str) -> StartTag {
  var cursor = Cursor.new(text)
  read_start_tag(edit cursor)
}

fn end_tag(text: Str) -> Text {
  var cursor = Cursor.new(text)
  "{read_end_tag(edit cursor).name}"
}

fn value_of(quoted: Str) -> Text { start_tag("<a b={quoted}>").attributes[0].value }

const sample = "<p:a x='1'\n  q:y = \"&lt;2\" />"

test "a start tag has its attributes in order" {
  tag = start_tag(sample)
  expect "{tag.name}" == "p:a" and tag.is_self_closing
  expect tag.attributes.map(each_one => "{each_one.name}={each_one.value}") == ["x=1", "q:y=<2"]
  expect not start_tag("<a >").is_self_closing
}

test "the start of a tag is never an answer" {
  expect start_tag(sample[..each(0..sample.size)]) fails Flaw { problem: :unexpected_end, .. }
}

test value_of {
  `""`               => ""
  `"it's > ]]>"`     => "it's > ]]>"
  `'say "é"'`        => `say "é"`
  "' a\t\nb '"       => " a  b "
  "'&#9;&#10;&#13;'" => "\t\n\r"
  "'&amp;lt;&apos;'" => "&lt;'"
}

test "a malformed start tag is refused where it goes wrong" {
  expect start_tag("< a>") fails Flaw { problem: :expected("a name"), at: 1 }
  expect start_tag("<a b>") fails Flaw { problem: :expected("'='"), at: 4 }
  expect start_tag("<a b=c>") fails Flaw { problem: :expected("a value in quotes"), at: 5 }
  expect start_tag("<a b='<'>") fails Flaw { problem: :less_than_in_attribute, at: 6 }
  expect start_tag("<a b='&'>") fails Flaw { problem: :expected("a name"), at: 7 }
  expect start_tag("<a/ >") fails Flaw { problem: :expected("'>'"), at: 3 }
  expect start_tag("<a b=''c=''>") fails Flaw {
    problem: :expected("a space or the end of the tag"),
    at: 7,
  }
}

test "an end tag has a name and nothing else" {
  expect end_tag("</p:a \n>") == "p:a"
  expect end_tag("</ a>") fails Flaw { problem: :expected("a name"), at: 2 }
  expect end_tag("</a b='1'>") fails Flaw { problem: :expected("'>'"), at: 4 }
}
