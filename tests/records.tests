// What a record answers. Each is only asked after its parser has gone.
import xmlpull { Record, xml_namespace }
import ./helpers { Fed, gather_first }

fn record_of(document: Str, local: Str, limit: Int = 1000) -> Record {
  some(:record(record)) = gather_first(document, local, limit) else panic("it's within the limit")
  record
}

test "a record has its attributes, its children and all its text" {
  record = record_of("<r><e id='7'>a<![CDATA[<]]><!--c-->&amp;<b>x</b> </e></r>", "e", 106)
  expect record.attribute("", "id") == "7" and record.attribute("u", "id") is none
  expect record.children is [:text("a<&"), :record(inner), :text(" ")]
    and inner.position.column == 41

  expect record.text() == "a<&x "
}

test "text is joined in the document's order" {
  expect record_of("<e><a>1<b>2</b><b/>3</a>4<a><b>5</b></a></e>", "e").text() == "12345"
  expect record_of("<e><a/><![CDATA[]]></e>", "e").text() == ""
}

const prefixed = "<r xmlns:p='u'><e><p:a/><p:a xmlns:p='v'/><q:a xmlns:q='u'><p:a/></q:a></e></r>"

test "direct children are found by their namespace, and not their prefix" {
  expect gather_first(prefixed, "e", 252) is some(:too_large(large)) and large.size == 253
  record = record_of(prefixed, "e", 253)
  expect record.children_named("u", "a").map(child => child.position.column) == [19, 43]
  expect record.child("u", "a")?.position.column == 19
  expect record.child("v", "a")?.position.column == 25
  expect record.child("", "a") is none and record.children_named("", "a").is_empty()
  expect record.child("u", "b") is none
}

test "a prefix means what it did at that record" {
  record = record_of(prefixed, "e")
  expect record.namespace_of("p") == "u" and record.namespace_of("q") is none
  expect record.namespace_of("") == "" and record.namespace_of("xml") == xml_namespace
  [_, :record(second), :record(third)] = record.children else panic("it has three children")
  expect second.namespace_of("p") == "v" and third.namespace_of("p") == "u"
  expect third.child("u", "a")?.namespace_of("q") == "u"
}

test "a record has the declarations of its own ancestors, and not an earlier record's" {
  document = "<r xmlns='t'><g xmlns:p='u'><e/></g><g xmlns:p='v'><e xmlns=''/></g><g><e/></g></r>"
  var fed = Fed.new(document), records = List<Record>()
  while fed.next() is not :done {
    if fed.parser.depth() == 3 { fed.parser.gather(1000) }
    if fed.parser.take_gathered() is some(:record(record)) { records.push(record) }
  }

  expect records.map(record => record.namespace_of("p") else "none") == ["u", "v", "none"]
  expect records.map(record => record.namespace_of("") else "none") == ["t", "", "t"]
}

test "a record can be inside more declarations than a stack would allow" {
  document = "<r xmlns:p='u'>{"<a xmlns:q='v'>".repeat(200_000)}<e/>{"</a>".repeat(200_000)}</r>"
  record = record_of(document, "e")
  expect record.namespace_of("p") == "u" and record.namespace_of("z") is none
}

test "a record can be nested far deeper than a stack would allow" {
  document = "{"<a>".repeat(200_000)}x{"</a>".repeat(200_000)}"
  record = record_of(document, "a", 6_600_001)
  expect record.text() == "x"
  expect gather_first(document, "a", 6_600_000) is some(:too_large(large))
    and large.size == 6_600_001
}
