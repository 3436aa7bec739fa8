// Prints the title of each entry in an Atom feed of any size, which it reads from standard input.
import io
import xmlpull { Event, Limits, Name, Parser }

const atom = "http://www.w3.org/2005/Atom"
const limits = Limits { max_tag_bytes: 1 << 20, max_depth: 1000, max_open_bytes: 1 << 20 }

type NotAtom { root: Name }

NotAtom is Shown {
  fn text(self) -> LogLine {
    (name, namespace) = (@root.text(), @root.namespace())
    if namespace.is_empty() {
      "this isn't an Atom feed: its root is {name}, which has no namespace"
    } else {
      "this isn't an Atom feed: its root is {name}, in the namespace {namespace}"
    }
  }
}

fn main() {
  var parser = Parser.new(limits)
  loop {
    match next_event(edit parser) {
      :start(element) => match parser.depth() {
        1 if element.name.matches(atom, "feed") => {}
        1 => fail NotAtom { root: element.name }
        2 if element.name.matches(atom, "entry") => {}
        3 if element.name.matches(atom, "title") => Console.print(read_text(edit parser))
        else => parser.skip()
      }
      :done => return
      else => {}
    }
  }
}

// Returns the next event, and reads as much input as that takes.
fn next_event(edit parser: Parser) -> Event {
  loop {
    event = parser.next()
    if event is not :need_input { return event }
    if io.read_stdin_chunk() is some(chunk) { parser.push(chunk) } else { parser.finish() }
  }
}

// Joins all the text in the element that has just started, since it can come in any number of
// pieces.
fn read_text(edit parser: Parser) -> Text {
  depth = parser.depth()
  var text = ""
  while parser.depth() >= depth {
    if next_event(edit parser) is :text(piece) { text.add(piece) }
  }

  text
}
