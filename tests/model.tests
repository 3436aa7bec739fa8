// A slow, plain reader of a whole document, written from the XML and Namespaces recommendations. It
// shares no code with the parser. It knows only ASCII names, no XML declaration, and no
// indentation that's too long to leave out.

data Malformed {}
data Reading { events: Text, peak_open_bytes: Int, sizes: List<Int> }

type Model {
  rest: Str,
  omit_indentation: Bool,
  events: Text = "",
  open_bytes: Int = 0,
  peak_open_bytes: Int = 0,
  counted: Int = 0,  // What everything so far counts toward a record's size.
  sizes: List<Int> = [],
}

// Declarations, as (prefix, URI), with the outermost first.
type Declared = List<(Text, Text)>

const xml_uri = "http://www.w3.org/XML/1998/namespace"
const xmlns_uri = "http://www.w3.org/2000/xmlns/"

// Returns the events in the form that `helpers.parsed` uses, or none if the document is malformed.
pub fn plain_events(document: Str, skipped: Str, omit_indentation: Bool) -> Text? {
  read_whole(document, skipped, omit_indentation)?.events
}

// Returns the most that the open elements ever hold, or none if the document is malformed.
pub fn peak_open_bytes(document: Str) -> Int? { read_whole(document, "")?.peak_open_bytes }

// Returns each element's size as a record, in the order that they start.
pub fn record_sizes(document: Str, omit_indentation: Bool) -> List<Int>? {
  read_whole(document, "", omit_indentation)?.sizes
}

pub fn is_indentation(text: Str) -> Bool {
  text.contains("\n") and text.char_list().all(c => c is ' ' | '\t' | '\n' | '\r')
}

fn read_whole(document: Str, skipped: Str, omit_indentation: Bool = false) -> Reading? {
  normalized = document.replace("\r\n", "\n").replace("\r", "\n")
  if not normalized.char_list().all(c => is_allowed(Int(c))) { return none }

  var model = Model { rest: normalized, omit_indentation }
  model.document(skipped) catch _ { return none }
  Reading { events: model.events, peak_open_bytes: model.peak_open_bytes, sizes: model.sizes }
}

fn demand(holds: Bool) {
  if not holds { fail Malformed {} }
}

fn is_allowed(code: Int) -> Bool {
  if code < 0x20 { return code == 9 or code == 10 or code == 13 }
  code <= 0x10ffff and not 0xd800 <= code <= 0xdfff and code != 0xfffe and code != 0xffff
}

fn Model.document(edit self, skipped: Str) {
  while @spaces() or @comment_or_instruction() {}
  @element([("", ""), ("xml", xml_uri)], skipped)
  while @spaces() or @comment_or_instruction() {}
  demand(@rest.is_empty())
}

fn Model.element(edit self, outer: Declared, skipped: Str) {
  demand(@eat("<"))
  name = @name()
  written = @attributes()
  declared = outer + declarations(written)
  attributes = written
    .filter(((key, _)) => not is_declaration(key))
    .map(((key, value)) => (expand(key, if key.has(':') { declared } else { [("", "")] }), value))

  demand(written.all(((key, _)) => written.count(other => other.0 == key) == 1))
  demand(attributes.all(((key, _)) => attributes.count(other => other.0 == key) == 1))
  expanded = expand(name, declared)
  @events.add("<{expanded}{attributes.map(((key, value)) => " {key}={value}").join("")}>")

  own = written.filter(((key, _)) => is_declaration(key))
  own_bytes = name.size + own.sum(((key, value)) => key.size + value.size)
  @open_bytes += own_bytes
  @peak_open_bytes = max(@peak_open_bytes, @open_bytes)

  (index, counted_before) = (@sizes.size, @counted)
  @sizes.push(0)
  @counted += 32 + name.size + written.sum(((key, value)) => 32 + key.size + value.size)

  if not @eat("/>") {
    demand(@eat(">"))
    size_before = @events.size
    @content(declared, skipped)
    if split_name(name).1 == skipped { @events.truncate(size_before) }
    demand(@name() == name)
    _ = @spaces()
    demand(@eat(">"))
  }

  @open_bytes -= own_bytes
  @sizes[index] = @counted - counted_before
  @events.add("</{expanded}>")
}

fn Model.attributes(edit self) -> List<(Text, Text)> {
  var found = List<(Text, Text)>()
  while @spaces() and not @rest.starts_with(">") and not @rest.starts_with("/") {
    name = @name()
    _ = @spaces()
    demand(@eat("="))
    _ = @spaces()
    quote = if @rest.starts_with("'") { "'" } else { "\"" }
    demand(@eat(quote))
    value = @until(quote)
    demand(not value.has('<'))
    found.push((name, unescape(value.replace("\n", " ").replace("\t", " "))))
  }

  found
}

// Reads up to and including the "</" of the end tag.
fn Model.content(edit self, declared: Declared, skipped: Str) {
  var text = ""
  loop {
    size = @rest.find('<') else fail Malformed {}
    demand(not @rest[..size].contains("]]>"))
    text.add(unescape(@rest[..size]))
    @rest = @rest[size..]
    if @eat("<![CDATA[") {
      text.add(@until("]]>"))
    } else if not @comment_or_instruction() {
      if @omit_indentation and is_indentation(text) { text.clear() }
      if not text.is_empty() { @events.add("[{text}]") }
      @counted += text.size
      text.clear()
      if @eat("</") { return }
      @element(declared, skipped)
    }
  }
}

fn Model.comment_or_instruction(edit self) -> Bool {
  if @eat("<!--") {
    body = @until("-->")
    demand(not body.contains("--") and not body.ends_with("-"))
    return true
  }

  if not @eat("<?") { return false }
  target = @name()
  demand(target.lower_ascii() != "xml" and not target.has(':'))
  demand(@spaces() or @rest.starts_with("?>"))
  _ = @until("?>")
  true
}

fn Model.name(edit self) -> Str {
  size = @rest.bytes.find_where(b => not (b.is_letter() or b.is_digit() or "_:.-".has(b)))
    else fail Malformed {}

  name = @rest[..size]
  @rest = @rest[size..]
  demand(name.count(":") <= 1)
  demand(name.split(':').all(piece => piece.get(0) is some(b) and (b.is_letter() or b == '_')))
  name
}

fn Model.spaces(edit self) -> Bool {
  size = @rest.size
  while @eat(" ") or @eat("\t") or @eat("\n") {}
  @rest.size < size
}

fn Model.eat(edit self, word: Str) -> Bool {
  @rest = @rest.strip_prefix(word) else return false
  true
}

fn Model.until(edit self, word: Str) -> Str {
  (before, after) = @rest.cut_text(word)
  @rest = after else fail Malformed {}
  before
}

fn is_declaration(name: Str) -> Bool { name == "xmlns" or name.starts_with("xmlns:") }

fn declarations(attributes: [(Text, Text)]) -> Declared {
  var found = List<(Text, Text)>()
  for (name, uri) in attributes {
    prefix = if name == "xmlns" { "" } else { name.strip_prefix("xmlns:") else continue }
    demand(prefix != "xmlns" and uri != xmlns_uri)
    demand(if prefix == "xml" { uri == xml_uri } else { uri != xml_uri })
    demand(prefix == "" or uri != "")
    found.push((prefix, uri))
  }

  found
}

fn split_name(name: Str) -> (Str, Str) {
  (first, second) = name.cut(':')
  if second is some(local) { (first, local) } else { ("", first) }
}

fn expand(name: Str, declared: Declared) -> Text {
  (prefix, local) = split_name(name)
  (_, uri) = declared.last_where(pair => pair.0 == prefix) else fail Malformed {}
  if uri == "" { local } else { "{uri}|{local}" }
}

fn unescape(text: Str) -> Text {
  (before, after) = text.cut('&')
  (name, rest) = (after else return before).cut(';')
  "{before}{referent(name)}{unescape(rest else fail Malformed {})}"
}

fn referent(name: Str) -> Char {
  known = ["lt", "gt", "amp", "quot", "apos"].find(name)
  if known is some(index) { return Char("<>&\"'"[index]) }

  digits = name.strip_prefix("#") else fail Malformed {}
  number = if digits.starts_with("x") {
    digits[1..].parse_digits(16)
  } else {
    digits.parse_digits(10)
  }

  code = number else fail Malformed {}
  demand(is_allowed(code))
  Char.of(u32(code)) else never
}
