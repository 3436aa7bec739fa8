// Generated documents, most of them well formed or nearly so.
import sim
import xmlpull { Element, Error, Event, Gathered, Limits, Position, Record }
import ./helpers { Answers, Encoding, Fed, Reading, namespaces_by, owned, show_all }
import ./model { is_indentation, peak_open_bytes, plain_events, record_sizes }

// There are few of each, so that prefixes often hide one another and attributes often clash.
const prefixes: List<Text> = ["", "", "p:", "q:"]
const locals: List<Text> = ["a", "b", "s"]

const attributes: List<Text> = [
  "x='1'",
  "y = \"'>\t\r\n&#10;\"",
  "p:x='&lt;'",
  "q:x=''",
  "q:y='€'",
  "xml:lang='en'",
  "xmlns='u'",
  "xmlns='v'",
  "xmlns=''",
  "xmlns:p='u'",
  "xmlns:p='v'",
  "xmlns:q='u'",
  "xmlns:q='&#118;'",
]

const contents: List<Text> = [
  "x",
  " ",
  "\r",
  "\n",
  "\n\t",
  "&#32;",
  "<![CDATA[\n]]>",
  "€😀",
  "]",
  "]]",
  ">",
  "&amp;",
  "&#13;",
  "&#x00000000000000001F600;",
  "<![CDATA[]]>",
  "<![CDATA[<&\r]]]>",
  "<!--<a>- -->",
  "<?p?>",
  "<?a_long_target_name '>??>",
]

const damage: List<Text> = [
  "",
  "<",
  ">",
  "/",
  "&",
  ";",
  "'",
  "\"",
  "=",
  ":",
  " ",
  "-",
  "--",
  "?",
  "!",
  "]]>",
  "#",
  "1",
  "x",
  "\u{1}",
  "\u{ffff}",
  "<a>",
  "</a>",
  "<!DOCTYPE a>",
  "<![CDATA[",
  " xmlns:p=''",
  " r:x=''",
]

fn pick(choices: [Text]) -> Str { choices[Sim.below(choices.size)] }

fn element(depth: Int, extra: Str = "") -> Text {
  name = "{pick(prefixes)}{pick(locals)}"
  var text = "<{name}{extra}"
  if extra.is_empty() {
    for _ in 0..Sim.below(4) { text.add(" {pick(attributes)}") }
  }

  if Sim.below(5) == 4 { return "{text}/>" }
  text.add(">")
  for _ in 0..Sim.below(6) {
    if depth < 3 and Sim.below(3) == 2 {
      text.add(element(depth + 1))
    } else {
      text.add(pick(contents))
    }
  }

  "{text}</{name}>"
}

// Half of them have a character replaced, or something put in.
fn document() -> Text {
  text = "{pick(["", "\r\n<!---->"])}{element(0, " xmlns:p='u' xmlns:q='v'")}{pick(["", " <?p?>"])}"
  if Sim.below(2) == 0 { return text }

  before = text.first_bytes(Sim.below(text.size))
  var after = text[before.size..]
  if Sim.below(2) == 1 { _ = after.next_char() }
  "{before}{pick(damage)}{after}"
}

// Each limit is either left out, or low enough that documents often break it.
fn any_limits() -> Limits {
  var limits = Limits {}
  if Sim.below(2) == 1 { limits.max_tag_bytes = 16 + Sim.below(40) }
  if Sim.below(2) == 1 { limits.max_depth = Sim.below(5) }
  if Sim.below(2) == 1 { limits.max_open_bytes = Sim.below(50) }
  limits
}

// Each run tries many documents, since one takes so little time.
const documents_per_run = 40

test "the parser agrees with a plain reader" (is_skipping: Bool, omit_indentation: Bool) {
  skipped = if is_skipping { "s" } else { "" }
  for _ in 0..documents_per_run {
    text = document()
    reading =
      Fed.new(text, [1 + Sim.below(50)], omit_indentation: omit_indentation).read_all(skipped)
    events = if reading.error is none { some(show_all(reading.events)) } else { none }
    expect (text, events) == (text, plain_events(text, skipped, omit_indentation))
  }
}

test "max_open_bytes refuses a document just when a plain reader counts more" (is_skipping: Bool) {
  skipped = if is_skipping { "s" } else { "" }
  for _ in 0..documents_per_run {
    text = document()
    peak = peak_open_bytes(text) else continue
    sizes = [1 + Sim.below(50)]
    within = Fed.new(text, sizes, Limits { max_open_bytes: peak }).read_all(skipped)
    expect (text, within) == (text, Fed.new(text, sizes).read_all(skipped))
    over = Fed.new(text, sizes, Limits { max_open_bytes: peak - 1 }).read_all(skipped)
    expect (text, over.error?.problem) == (text, some(:too_much_open(peak - 1)))
  }
}

test "skipping never changes the error" (is_limited: Bool) {
  for _ in 0..documents_per_run {
    text = document()
    limits = if is_limited { any_limits() } else { Limits {} }
    skipping = Fed.new(text, [1 + Sim.below(50)], limits).read_all(pick(locals))
    expect (text, skipping.error) == (text, Fed.new(text, [text.size], limits).read_all().error)
  }
}

test "the events and the error don't depend on the chunks" (is_skipping: Bool, is_limited: Bool) {
  skipped = if is_skipping { "s" } else { "" }
  for _ in 0..documents_per_run {
    text = document()
    limits = if is_limited { any_limits() } else { Limits {} }
    whole = Fed.new(text, [text.size], limits).read_all(skipped)
    for sizes in [[1, 1, 1], [Sim.below(4), Sim.below(40), 1 + Sim.below(9)]] {
      expect (text, Fed.new(text, sizes, limits).read_all(skipped)) == (text, whole)
    }
  }
}

test "nor do they when any byte is damaged" (byte: u8) {
  start = pick(["", "\u{feff}", "<?xml version='1.0' encoding='latin1'?>"])
  var bytes = concat([start, document()])
  bytes[Sim.below(bytes.size)] = byte
  expect Fed.new(bytes, [1 + Sim.below(3)]).read_all() == Fed.new(bytes).read_all()
}

test "a document in ISO-8859-1 says the same as in UTF-8, whichever name it declares" {
  for _ in 0..documents_per_run {
    name = pick(["iso-8859-1", "iso_8859-1", "latin1", "latin-1"]).bytes.map(byte => {
      if Sim.below(2) == 1 { byte.upper_ascii() } else { byte }
    })

    // Each x, whether it's in a name, a value or text, becomes a byte above ASCII.
    body = document().bytes.map(byte => if byte == 'x' { u8(0x80 + Sim.below(0x80)) } else { byte })
    bytes = concat(["<?xml version='1.0' encoding='", name, "'\n?>", body])
    expect (bytes, Fed.new(bytes, [1 + Sim.below(50)]).read_all())
      == (bytes, Fed.new("<?xml version='1.0'\n?>{Text.from_latin1(body)}", [1 << 20]).read_all())
  }
}

// Each size of character is about as likely as the others.
fn any_char() -> Char {
  Char.of(u32(Sim.below([0x80, 0x800, 0x10000, 0x110000][Sim.below(4)]))) else any_char()
}

fn with_line_feeds(text: Str) -> Text { text.replace("\r\n", "\n").replace("\r", "\n") }

fn end_of(text: Str) -> Position {
  lines = with_line_feeds(text)
  (before, after) = lines.cut_last('\n')
  Position { line: lines.count("\n") + 1, column: (after else before).char_count() + 1 }
}

type Unicode = Encoding where it is :utf8 | :utf16_big | :utf16_little

test "part of a last character changes nothing, except that the document is never done" (
  encoding: Unicode,
  is_limited: Bool,
  omit_indentation: Bool,
) {
  for _ in 0..documents_per_run {
    (full, skipped) = (document(), pick(["", "s"]))
    text = if Sim.below(4) == 0 { full[..] } else { full.first_bytes(Sim.below(full.size)) }
    limits = if is_limited { any_limits() } else { Limits {} }
    start = encoding.encode("\u{feff}{text}")
    var expected = Fed.new(start, [start.size], limits, omit_indentation).read_all(skipped)
    if expected.error is none {
      expected.error = Error { problem: :invalid_bytes, position: end_of(text) }
    }

    last = encoding.encode("{any_char()}")
    for part_size in 1..last.size {
      cut = start + last[..part_size]
      for size in [1, 1 + Sim.below(50), cut.size] {
        expect (cut, Fed.new(cut, [size], limits, omit_indentation).read_all(skipped))
          == (cut, expected)
      }
    }
  }
}

// Returns the text before a position, and the text from there on.
fn split_at(text: Str, position: Position) -> (Text, Text) {
  lines = with_line_feeds(text)
  for size in 0..=lines.size {
    before = lines.first_bytes(size)
    if end_of(before) == position { return (before, lines[before.size..]) }
  }

  panic("a position is in its document")
}

test "an error about an element is at its '<', and one about an attribute's name is at that name" {
  for _ in 0..documents_per_run {
    text = document()
    error = Fed.new(text, [1 + Sim.below(50)], any_limits()).read_all().error else continue
    (before, after) = split_at(text, error.position)
    is_at_attribute = before.trim_end().size < before.size and not after.starts_with("<")
    is_right = match error.problem {
      :misplaced_colon(name) | :undeclared_prefix(name) => ["<", "</", "<?"].any(
        opener => after.starts_with(opener + name)
      ) or (is_at_attribute and after.starts_with(name))
      :duplicate_attribute(name) => is_at_attribute and after.starts_with(name)
      :mismatched_end_tag(_) | :end_tag_outside_root => after.starts_with("</")
      :second_root | :too_deep(_) | :too_much_open(_) => after.starts_with("<")
      else => true
    }

    if not is_right { panic("{error}, in {text}") }
  }
}

// All that a caller learns from a start event, or from a record about its own tag.
data Start { element: Element, position: Position?, namespaces: List<Text?> }
type Step = start(Start) | other(Event)

// Reads a document without gathering, and returns the steps of each element in the order that they
// start. One that doesn't end has none.
fn steps_of_elements(text: Str, limits: Limits, omit_indentation: Bool) -> List<List<Step>?> {
  reading = Fed.new(text, [text.size], limits, omit_indentation).read_all(is_asking: true)
  var steps = List<Step>(), elements = List<List<Step>?>(), unclosed = List<(Int, Int)>()
  for at, event in reading.events {
    if event is :start(element) {
      unclosed.push((elements.size, at))
      elements.push(none)
      Answers { position, namespaces, .. } = reading.answers[at]
      steps.push(:start(Start { element, position, namespaces }))
    } else {
      steps.push(:other(event))
    }

    if event is :end(_) {
      (index, first_step) = unclosed.pop() else panic("an end has a start")
      elements[index] = copy steps[first_step..]
    }
  }

  elements
}

fn steps_of(record: Record) -> List<Step> {
  start = Start {
    element: Element { name: record.name, attributes: record.attributes },
    position: record.position,
    namespaces: namespaces_by(prefix => owned(record.namespace_of(prefix))),
  }

  var steps: List<Step> = [:start(start)]
  for child in record.children {
    match child {
      :text(text) => steps.push(:other(:text(text)))
      :record(inner) => steps.append(steps_of(inner))
    }
  }

  steps + [:other(:end(record.name))]
}

// Gathers the element that starts after `index` others, and returns what there is at its end.
fn gather_at(
  text: Str,
  limits: Limits,
  omit_indentation: Bool,
  index: Int,
  limit: Int,
) -> Gathered? {
  var fed = Fed.new(text, [1 + Sim.below(50)], limits, omit_indentation)
  for _ in 0..=index {
    while fed.next() is not :start(_) {}
  }

  fed.parser.gather(limit)
  _ = fed.next() catch _ {}
  fed.parser.take_gathered()
}

test "a record holds just what its element's events tell" (
  is_limited: Bool,
  omit_indentation: Bool,
) {
  for _ in 0..documents_per_run {
    text = document()
    limits = if is_limited { any_limits() } else { Limits {} }
    for index, expected in steps_of_elements(text, limits, omit_indentation) {
      match gather_at(text, limits, omit_indentation, index, 1 << 20) {
        some(:record(record)) => expect (text, some(steps_of(record))) == (text, expected)
        other => expect other is none and expected is none
      }
    }
  }
}

test "there's a record just when a plain reader's count is within the limit" (
  has_room: Bool,
  omit_indentation: Bool,
) {
  for _ in 0..documents_per_run {
    text = document()
    for index, size in record_sizes(text, omit_indentation) else [] {
      limit = if has_room { size } else { max(0, size - 1 - Sim.below(2) * Sim.below(size)) }
      match try gather_at(text, Limits {}, omit_indentation, index, limit) {
        :record(_) => expect has_room
        :too_large(large) => expect (text, has_room, large.size) == (text, false, size)
      }
    }
  }
}

test "gathering gives the same events and error as skipping" (is_limited: Bool) {
  for _ in 0..documents_per_run {
    (text, local) = (document(), pick(locals))
    limits = if is_limited { any_limits() } else { Limits {} }
    gathering = Fed.new(text, [1 + Sim.below(50)], limits).read_all(local, Sim.below(500))
    expect (text, gathering) == (text, Fed.new(text, [text.size], limits).read_all(local))
  }
}

fn without_indentation(reading: Reading) -> Reading {
  var kept = Reading { error: reading.error }
  for at, event in reading.events {
    if event is :text(text) and is_indentation(text) { continue }
    kept.events.push(event)
    kept.answers.push(reading.answers[at])
  }

  kept
}

test "omit_indentation leaves out indentation, and changes nothing else" (is_limited: Bool) {
  for _ in 0..documents_per_run {
    (text, local) = (document(), pick(["", "s"]))
    gather_limit = if Sim.below(2) == 1 { some(200) } else { none }
    limits = if is_limited { any_limits() } else { Limits {} }
    all = Fed.new(text, [text.size], limits).read_all(local, gather_limit, is_asking: true)
    for size in [1, 1 + Sim.below(50), text.size] {
      fed = Fed.new(text, [size], limits, omit_indentation: true)
      expect (text, fed.read_all(local, gather_limit, is_asking: true))
        == (text, without_indentation(all))
    }
  }
}
