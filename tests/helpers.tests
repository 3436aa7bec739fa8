import xmlpull { Element, Error, Event, Gathered, Limits, Name, Parser, Position, Record }

// A parser with its document, which it's given a chunk at a time.
pub data Fed { parser: Parser, rest: [u8], sizes: List<Int>, chunk_count: Int = 0 }

// The chunks' sizes are used in turn, and then again.
pub fn Fed.new(
  document: [u8],
  sizes: [Int] = [1 << 30],
  limits: Limits = Limits {},
  omit_indentation: Bool = false,
) -> Fed {
  from document

  Fed { parser: Parser.new(limits, omit_indentation), rest: document, sizes }
}

// Returns the next event that isn't `:need_input`.
pub fn Fed.next(edit self) -> Event {
  loop {
    event = @parser.next()
    if event is not :need_input { return event }
    expect @parser.position() is none and not @parser.is_finished
    chunk = @rest.first_items(@sizes[@chunk_count % @sizes.size])
    if @rest.is_empty() { @parser.finish() } else { @parser.push(chunk) }
    @rest = @rest[chunk.size..]
    @chunk_count += 1
  }
}

// The events up to `:done` or the error, with adjacent text joined.
pub data Reading {
  events: List<Event> = [],
  answers: List<Answers> = [],  // There's one for each event, if they were asked for.
  error: Error? = none,
}

// What the parser says just after an event.
pub data Answers { position: Position?, depth: Size, namespaces: List<Text?> }

// Each element whose local name is `skipped` is skipped, or gathered if there's a limit for that.
pub fn Fed.read_all(
  take self,
  skipped: Str = "",
  gather_limit: Int? = none,
  is_asking: Bool = false,
) -> Reading {
  var reading = Reading {}
  loop {
    event = @next() catch error { return Reading { ..reading, error } }
    if event is :done { return reading }
    if event is :start(element) and element.name.local == skipped {
      if gather_limit is some(limit) { @parser.gather(limit) } else { @parser.skip() }
    }

    add_joined(edit reading.events, event)
    if is_asking and reading.answers.size < reading.events.size {
      reading.answers.push(Answers {
        position: @parser.position(),
        depth: @parser.depth(),
        namespaces: namespaces_by(prefix => owned(@parser.namespace_of(prefix))),
      })
    }
  }
}

// Looks up each prefix that a generated document can use.
pub fn namespaces_by(look_up: fn(Str) -> Text?) -> List<Text?> {
  ["", "p", "q", "r", "xml"].map(prefix => look_up(prefix))
}

pub fn owned(uri: Str?) -> Text? { copy (try uri) }

// Pushes some of a document, and returns the events that are ready, with adjacent text joined.
pub fn ready_events(edit parser: Parser, bytes: [u8], chunk_size: Int) -> List<Event> {
  var events = List<Event>()
  for chunk in bytes.chunks(chunk_size) {
    parser.push(chunk)
    loop {
      event = parser.next()
      if event is :need_input { break }
      add_joined(edit events, event)
    }
  }

  events
}

fn add_joined(edit events: List<Event>, take event: Event) {
  if event is :text(more) {
    expect not more.is_empty()
    if edit events.last() is some(:text(text)) {
      text.add(more)
      return
    }
  }

  events.push(event)
}

// Gathers the first element with this local name, and only takes the outcome after `:done`.
pub fn gather_first(
  document: [u8],
  local: Str,
  limit: Int,
  omit_indentation: Bool = false,
) -> Gathered? {
  var fed = Fed.new(document, omit_indentation: omit_indentation)
  loop {
    match fed.next() {
      :start(element) if element.name.local == local => break
      :done => return none
      else => {}
    }
  }

  fed.parser.gather(limit)
  while fed.next() is not :done {}
  fed.parser.take_gathered()
}

// Reads a document whole, and checks that other ways of cutting it give the same reading.
pub fn read_every_way(
  document: [u8],
  skipped: Str = "",
  limits: Limits = Limits {},
  omit_indentation: Bool = false,
) -> Reading {
  whole = Fed.new(document, [document.size], limits, omit_indentation).read_all(skipped)
  var ways: List<List<Int>> = [[1], [2], [3], [7]]
  for cut in 0..min(document.size, 200) { ways.push([cut, document.size]) }
  for sizes in ways {
    expect Fed.new(document, sizes, limits, omit_indentation).read_all(skipped) == whole
  }

  whole
}

// Shows a document's events in the form <uri|a b=1>[text]</uri|a>, and then its error, if any.
pub fn parsed(
  document: [u8],
  skipped: Str = "",
  limits: Limits = Limits {},
  omit_indentation: Bool = false,
) -> Text {
  reading = read_every_way(document, skipped, limits, omit_indentation)
  shown = show_all(reading.events)
  if reading.error is some(error) { "{shown}!{error}" } else { shown }
}

pub fn show_all(events: [Event]) -> Text { events.map(show).join("") }

pub fn show(event: Event) -> Text {
  match event {
    :start(element) => {
      attributes = element.attributes.map(found => " {expanded(found.name)}={found.value}")
      "<{expanded(element.name)}{attributes.join("")}>"
    }
    :text(text) => "[{text}]"
    :end(name) => "</{expanded(name)}>"
    :need_input => "(need input)"
    :done => "(done)"
  }
}

pub fn show_position(position: Position) -> Text { "{position.line}:{position.column}" }

// Shows a record as its events, with a position before each start.
pub fn show_gathered(outcome: Gathered) -> Text {
  match outcome {
    :record(record) => show_record(record)
    :too_large(large) => "{show_position(large.position)} too large: {large.size}"
  }
}

fn show_record(record: Record) -> Text {
  start = show(:start(Element { name: record.name, attributes: record.attributes }))
  children = record.children.map(child => match child {
    :text(text) => show(:text(text))
    :record(inner) => show_record(inner)
  })

  "{show_position(record.position)}{start}{children.join("")}{show(:end(record.name))}"
}

fn expanded(name: Name) -> Text {
  if name.namespace().is_empty() { name.local } else { "{name.namespace()}|{name.local}" }
}

pub table Encoding | label: Str {
  utf8             | "UTF-8"
  utf16_big        | "UTF-16"
  utf16_little     | "UTF-16"
  latin1           | "ISO-8859-1"
  ascii            | "US-ASCII"
}

pub fn Encoding.encode(self, text: Str) -> List<u8> {
  match self {
    :utf8 => text.bytes
    :utf16_big | :utf16_little => @encode_units(text.to_utf16())
    :latin1 | :ascii => text.to_utf16().map(unit => u8(unit))
  }
}

// Writes UTF-16, with units that needn't make up whole characters.
pub fn Encoding.encode_units(self, units: [u16]) -> List<u8> {
  require self is :utf16_big | :utf16_little

  var bytes = List<u8>()
  for unit in units {
    if self is :utf16_big { bytes.put_be16(unit) } else { bytes.put_le16(unit) }
  }

  bytes
}

pub fn declaration(name: Str) -> Text { "<?xml version='1.0' encoding='{name}'?>" }

pub fn with_line_feeds(text: Str) -> Text { text.replace("\r\n", "\n").replace("\r", "\n") }

// Returns the position just after a text.
pub fn end_of(text: Str) -> Position {
  lines = with_line_feeds(text)
  (before, after) = lines.cut_last('\n')
  Position { line: lines.count("\n") + 1, column: (after else before).char_count() + 1 }
}
