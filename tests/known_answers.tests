// Documents that are built from pieces whose events are known, in every encoding. They check what
// the proofs leave out: where each limit refuses, and how soon each event comes.
import sim
import xmlpull { Error, Event, Limits, Parser, Position }
import ./helpers {
  Encoding, Fed, declaration, gather_first, ready_events, show, show_all, show_gathered,
}

data Piece {
  written: Text,
  events: Text = "",
  held_size: Size = 0,  // How much of it counts toward `max_tag_bytes`.
}

fn held(written: Str, events: Str = "") -> Piece {
  Piece { written, events, held_size: written.size }
}

fn any_number_of(text: Str) -> Text { text.repeat(Sim.below(40)) }

fn any_content(letter: Str) -> List<Piece> {
  name = "b{any_number_of(letter)}"
  spaces = any_number_of(" ")
  match Sim.below(7) {
    0 => [held("<{name}{spaces}>", "<{name}>"), held("</{name}{spaces}>", "</{name}>")]
    1 => [held("<b c='\">{name}' d=\"'>{spaces}\"/>", "<b c=\">{name} d='>{spaces}></b>")]
    2 => [held("&#{any_number_of("00")}65;", "[A]")]
    3 => [held("<?{name}?>")]
    4 => [held("<?{name} "), Piece { written: "{spaces}'{name}?>" }]
    5 => [Piece { written: "<!--{spaces}'{name}-->" }]
    else => [Piece { written: letter, events: "[{letter}]" }]
  }
}

// It's all on one line.
fn any_pieces(encoding: Encoding) -> List<Piece> {
  var pieces: List<Piece> = [held(declaration(encoding.label)), held("<a>", "<a>")]
  for _ in 0..8 {
    pieces.append(any_content(if encoding is :ascii { "e" } else { "é" }))
  }

  pieces + [held("</a>", "</a>")]
}

// No piece has more than one character of text, so this shows events as the pieces do.
fn show_by_char(event: Event) -> Text {
  if event is :text(text) { text.char_list().map(c => "[{c}]").join("") } else { show(event) }
}

test "an event comes with its last byte" (encoding: Encoding) {
  var parser = Parser.new()
  for piece in any_pieces(encoding) {
    events = show_all(ready_events(edit parser, encoding.encode(piece.written), 1))
    expect (piece.written, events) == (piece.written, piece.events)
  }
}

test "each start and end is located at its tag" (encoding: Encoding) {
  pieces = any_pieces(encoding)
  document = encoding.encode(pieces.map(piece => piece.written).join(""))
  var fed = Fed.new(document, [1 + Sim.below(200)]), column = 1
  for piece in pieces {
    for _ in 0..piece.events.count("<") {
      while fed.next() is :text(_) { expect fed.parser.position() is none }
      if Sim.below(3) == 2 { continue }  // An answer mustn't depend on what was asked before.
      expect fed.parser.position() == Position { column }
    }

    column += piece.written.char_count()
  }
}

test "a record and its size are the same in every encoding" (encoding: Encoding) {
  value = any_number_of(if encoding is :ascii { "e" } else { "é" })
  start = declaration(encoding.label)
  document = encoding.encode("{start}\r\n<a{value} b='{value}'>&#x20AC;{value}</a{value}>")
  size = 32 + "a{value}".size + 32 + "b{value}".size + "€{value}".size
  expect show_gathered(try gather_first(document, "a{value}", size))
    == "2:1<a{value} b={value}>[€{value}]</a{value}>"

  expect show_gathered(try gather_first(document, "a{value}", size - 1)) == "2:1 too large: {size}"
}

test "max_tag_bytes refuses the first markup that's longer, and nothing else" (encoding: Encoding) {
  pieces = any_pieces(encoding)
  limit = max(16, pieces[Sim.below(pieces.size)].held_size - Sim.below(2))
  too_long = pieces.find_where(piece => piece.held_size > limit)
  accepted = pieces[..too_long else pieces.size]

  document = encoding.encode(pieces.map(piece => piece.written).join(""))
  reading = Fed.new(document, [1 + Sim.below(200)], Limits { max_tag_bytes: limit }).read_all()
  expect reading.events.map(show_by_char).join("") == accepted.map(piece => piece.events).join("")

  position = Position { column: 1 + accepted.sum(piece => piece.written.char_count()) }
  expect reading.error == too_long.map(_ => Error { problem: :tag_too_long(limit), position })
}

test "max_open_bytes refuses the first tag that doesn't fit" (encoding: Encoding) {
  letter = if encoding is :ascii { "e" } else { "é" }
  limit = Sim.below(600)
  var text = declaration(encoding.label), total = 0, column = 0, count = 0
  while total <= limit {
    (prefix, value) = ("p{any_number_of(letter)}", any_number_of(letter))
    column = 1 + text.char_count()
    text.add("<{prefix}:b c='{value}' xmlns:{prefix} = '&#x20AC;{value}'>{letter}")
    total += "{prefix}:b".size + "xmlns:{prefix}".size + "€{value}".size
    count += 1
  }

  limits = Limits { max_open_bytes: limit }
  reading = Fed.new(encoding.encode(text), [1 + Sim.below(200)], limits).read_all()
  expect reading.events.count(event => event is :start(_)) == count - 1
  expect reading.error == Error { problem: :too_much_open(limit), position: Position { column } }
}
