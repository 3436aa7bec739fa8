import ./cursor { Cursor }
import ./tags { read_start_tag }

fn element(text: Str) -> Element {
  var cursor = Cursor.new(text), scope = outermost_scope()
  resolve(edit scope, read_start_tag(edit cursor))
}

// The element's name and then each attribute's, as namespace|local.
fn resolved(text: Str) -> Text {
  found = element(text)
  all_names = [found.name] + found.attributes.map(attribute => attribute.name)
  all_names.map(name => "{name.namespace()}|{name.local}").join(" ")
}

test resolved {
  "<a b=''>"                                  => "|a |b"
  "<a b='' xmlns='u'>"                        => "u|a |b"
  "<a xmlns=''>"                              => "|a"
  "<p:a p:b='' xmlns:p='u'>"                  => "u|a u|b"
  "<p:a xmlns:p='&#117;'>"                    => "u|a"
  "<a xmlns='u' xmlns:p='u' b='' p:b=''>"     => "u|a |b u|b"
  "<a xmlns:p='u' xmlns:q='U' p:b='' q:b=''>" => "|a u|b U|b"
  "<xmlns xmlns:p='u' p:xmlns=''>"            => "|xmlns u|xmlns"
  "<a xml:lang=''>"                           => "|a {xml_namespace}|lang"
  "<a xmlns:xml='{xml_namespace}'>"           => "|a"
}

test "an attribute is found by its namespace, and not its prefix" {
  found = element("<a xmlns='u' xmlns:p='u' b='1' p:b='2'>")
  expect found.attribute("", "b") == "1" and found.attribute("u", "b") == "2"
  expect found.attribute("p", "b") is none and "{found.attributes[1].name}" == "p:b"
}

test "two attributes can't resolve to the same name, among few or many" {
  others = List.filled_by(each(0, 6, 7, 50), n => " x{n}=''").join("")
  before = "<a xmlns:p='u' xmlns:q='&#117;' p:b=''{others} "
  expect element("{before}q:c=''>") succeeds
  name = each("p:b", "q:b", "xmlns:p")
  expect element("{before}{name}='u'>") fails Flaw {
    problem: :duplicate_attribute(name),
    at: before.size,
  }
}

test "an attribute without a prefix can't be repeated either" {
  expect element("<a b='' b=''>") fails Flaw { problem: :duplicate_attribute("b"), at: 8 }
  expect element("<a xmlns='' xmlns=''>") fails Flaw {
    problem: :duplicate_attribute("xmlns"),
    at: 12,
  }
}

test "a prefix has to be declared, with a namespace" {
  expect element("<p:a>") fails Flaw { problem: :undeclared_prefix("p"), at: 0 }
  expect element("<a p:b=''>") fails Flaw { problem: :undeclared_prefix("p"), at: 3 }
  expect element("<xmlns:a>") fails Flaw { problem: :undeclared_prefix("xmlns"), at: 0 }
  expect element("<a xmlns:p=''>") fails Flaw { problem: :empty_namespace("p"), at: 3 }
}

test "the reserved prefixes and namespaces can't be rebound" {
  declaration = each(
    "xmlns:xml='u'",
    "xmlns:xmlns='u'",
    "xmlns:xmlns='{xmlns_namespace}'",
    "xmlns:p='{xml_namespace}'",
    "xmlns:p='{xmlns_namespace}'",
    "xmlns='{xml_namespace}'",
    "xmlns='{xmlns_namespace}'",
  )

  expect element("<a {declaration}>") fails Flaw { problem: :reserved_namespace, at: 3 }
}
