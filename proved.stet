// This file is only here for its proof, and the package's users can't import it.
import ./xmlpull { Name, Parser }

pub type Call = push(List<u8>) | finish | next | skip

// Makes any calls in any order, and follows the events with a stack of its own, as a caller would.
// Returns whether each end event matched the latest unclosed start, with none left at `:done`.
pub fn ends_match_starts(limits: xmlpull.Limits, calls: [Call]) -> Bool {
  claim result

  var parser = Parser.new(limits), unclosed = List<Name>()
  for call in calls {
    invariant parser.unclosed() == unclosed

    match call {
      :push(chunk) => if not parser.is_finished { parser.push(chunk) }
      :finish => parser.finish()
      :skip => if not unclosed.is_empty() { parser.skip() }
      :next => {
        event = parser.next() catch _ { continue }
        match event {
          :start(element) => unclosed.push(element.name)
          :end(name) => if unclosed.pop() != name { return false }
          :done => if not unclosed.is_empty() { return false }
          :text(_) | :need_input => {}
        }
      }
    }
  }

  true
}
