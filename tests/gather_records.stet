// For test/large.py. Gathers each element named e on standard input, and asks for every event's
// position. It counts the outcomes. With the argument "whole", it pushes the input as one chunk,
// and with "omit" it omits indentation.
import io
import xmlpull { Parser }

fn main() {
  var parser = Parser.new(omit_indentation: Env.args().any(arg => arg == "omit")), count = 0
  if Env.args().any(arg => arg == "whole") { parser.push(io.read_stdin()) }
  loop {
    event = parser.next()
    if (parser.position() is none) == (event is :start(_) | :end(_)) {
      panic("a tag has a position")
    }

    match event {
      :start(element) => if element.name.local == "e" { parser.gather(8 << 20) }
      :end(_) => if parser.take_gathered() is some(outcome) {
        if outcome is :record(record) and record.namespace_of("xml") is none {
          panic("xml is always declared")
        }

        count += 1
      }
      :text(_) => {}
      :need_input => if io.read_stdin_chunk() is some(chunk) {
        parser.push(chunk)
      } else {
        parser.finish()
      }
      :done => break
    }
  }

  Console.print("{count}")
}
