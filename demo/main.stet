// Prints the title of each entry in an Atom feed of any size, which it reads from standard input.
import io
import xmlpull { Event, Limits, Name, Parser, TooLarge }

const atom = "http://www.w3.org/2005/Atom"
const limits = Limits { max_tag_bytes: 1 << 20, max_depth: 1000, max_open_bytes: 1 << 20 }
const max_title_size = 1 << 20

type NotAtom { root: Name }

NotAtom is Shown {
  fn text(self) -> LogLine {
    (name, namespace) = (@root.text(), @root.namespace())
    if namespace.is_empty() {
      "this isn't an Atom feed: its root is {name}, which has no namespace"
    } else {
      "this isn't an Atom feed: its root is {name}, in the namespace {namespace}"
    }
  }
}

fn main() -> u8 {
  var parser = Parser.new(limits), exit_code: u8 = 0
  loop {
    match next_event(edit parser) {
      :start(element) => match parser.depth() {
        1 if element.name.matches(atom, "feed") => {}
        1 => fail NotAtom { root: element.name }
        2 if element.name.matches(atom, "entry") => {}
        3 if element.name.matches(atom, "title") => parser.gather(max_title_size)
        else => parser.skip()
      }
      :end(_) => match parser.take_gathered() {
        some(:record(title)) => Console.print(title.text())
        some(:too_large(title)) => {
          report(title)
          exit_code = 1
        }
        none => {}
      }
      :done => return exit_code
      else => {}
    }
  }
}

fn report(title: TooLarge) {
  (line, column) = (title.position.line, title.position.column)
  Log.line("line {line}, column {column}: this title's size is {title.size}, which is over 1 MiB")
}

// Returns the next event, and reads as much input as that takes.
fn next_event(edit parser: Parser) -> Event {
  loop {
    event = parser.next()
    if event is not :need_input { return event }
    if io.read_stdin_chunk() is some(chunk) { parser.push(chunk) } else { parser.finish() }
  }
}
