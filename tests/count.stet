// For test/large.py and test/javascript.py. Reads a document from standard input with no limits
// set, and prints how many elements it has, or else how many of them were gathered.
import cli
import io
import xmlpull { ByteCount, Parser }

data Options {
  chunk_size: Size?,           // read all the input first, and push it in chunks of this size
  gather: Text?,               // gather each element that has this local name
  limit: ByteCount = 1 << 40,  // the limit to gather with
  omit: Bool,                  // omit indentation
  positions: Bool,             // ask for every event's position
}

Options is cli.Cli

fn main() {
  options = cli.read<Options>("count")
  document = if options.chunk_size is none { List<u8>() } else { io.read_stdin() }
  var parser = Parser.new(omit_indentation: options.omit), rest = document[..]
  var starts = 0, outcomes = 0
  loop {
    event = parser.next()
    if options.positions and (parser.position() is none) == (event is :start(_) | :end(_)) {
      panic("a tag has a position")
    }

    match event {
      :start(element) => {
        starts += 1
        if options.gather == element.name.local { parser.gather(options.limit) }
      }
      :end(_) => if parser.take_gathered() is some(outcome) {
        if outcome is :record(record) and record.namespace_of("xml") is none {
          panic("xml is always declared")
        }

        outcomes += 1
      }
      :text(_) => {}
      :need_input => if options.chunk_size is some(size) {
        chunk = rest.first_items(size)
        if chunk.is_empty() { parser.finish() } else { parser.push(chunk) }
        rest = rest[chunk.size..]
      } else if io.read_stdin_chunk() is some(chunk) {
        parser.push(chunk)
      } else {
        parser.finish()
      }
      :done => break
    }
  }

  Console.print("{if options.gather is none { starts } else { outcomes }}")
}
