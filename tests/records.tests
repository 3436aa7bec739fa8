// What a record answers. Each is only asked after its parser has gone.
import xmlpull { Record }
import ./helpers { outcome_of }

fn record_of(document: Str, local: Str, limit: Int = 1000) -> Record {
  some(:record(record)) = outcome_of(document, local, limit) else panic("it's within the limit")
  record
}

test "a record has its attributes, its children and all its text" {
  record = record_of("<r><e id='7'>a<![CDATA[<]]><!--c-->&amp;<b>x</b> </e></r>", "e", 106)
  expect record.attribute("", "id") == "7" and record.attribute("u", "id") is none
  expect record.children is [:text("a<&"), :record(inner), :text(" ")]
    and inner.position.column == 41

  expect record.text() == "a<&x "
}

test "text is joined in the document's order" {
  expect record_of("<e><a>1<b>2</b><b/>3</a>4<a><b>5</b></a></e>", "e").text() == "12345"
  expect record_of("<e><a/><![CDATA[]]></e>", "e").text() == ""
}

const prefixed = "<r xmlns:p='u'><e><p:a/><p:a xmlns:p='v'/><q:a xmlns:q='u'><p:a/></q:a></e></r>"

test "direct children are found by their namespace, and not their prefix" {
  expect outcome_of(prefixed, "e", 252) is some(:too_large(large)) and large.size == 253
  record = record_of(prefixed, "e", 253)
  expect record.children_named("u", "a").map(child => child.position.column) == [19, 43]
  expect record.child("u", "a")?.position.column == 19
  expect record.child("v", "a")?.position.column == 25
  expect record.child("", "a") is none and record.children_named("", "a").is_empty()
  expect record.child("u", "b") is none
}

test "a record can be nested far deeper than a stack would allow" {
  document = "{"<a>".repeat(200_000)}x{"</a>".repeat(200_000)}"
  record = record_of(document, "a", 6_600_001)
  expect record.text() == "x"
  expect outcome_of(document, "a", 6_600_000) is some(:too_large(large)) and large.size == 6_600_001
}
