// For test/expat.py. Each line of input is a chunk size and a document in hex, and each line of
// output is that document's events in hex, or "refused".
import codec
import io
import xmlpull { Name, Parser }

fn main() {
  var input = List<u8>()
  while io.read_stdin_chunk() is some(chunk) { input.extend(chunk) }
  for line in input.lines() {
    (size, hex) = line.cut(' ')
    document = codec.from_hex(hex else "") else panic("a document is in hex")
    events = events_of(document, size.to_int() else panic("a line starts with a size")) catch _ {
      Console.print("refused")
      continue
    }

    Console.print(codec.hex(events))
  }
}

// The separators are control characters, which no document can contain.
fn events_of(document: [u8], chunk_size: Int) -> Text {
  var parser = Parser.new(), rest = document, events = ""
  loop {
    match parser.next() {
      :start(element) => {
        events.add("\u{2}{expanded(element.name)}")
        for found in element.attributes { events.add("\u{3}{expanded(found.name)}={found.value}") }
        events.add("\u{4}")
      }
      :text(text) => events.add(text)
      :end(name) => events.add("\u{5}{expanded(name)}\u{4}")
      :need_input if rest.is_empty() => parser.finish()
      :need_input => {
        chunk = rest.first_items(chunk_size)
        parser.push(chunk)
        rest = rest[chunk.size..]
      }
      :done => return events
    }
  }
}

fn expanded(name: Name) -> Text {
  if name.namespace().is_empty() { name.local } else { "{name.namespace()}\u{1}{name.local}" }
}
