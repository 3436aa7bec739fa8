// Compares the records of generated documents with their events, and with a plain reader's count.
import sim
import xmlpull { Element, Event, Gathered, Limits, Position, Record }
import ./generator { any_chunk_size, any_document, any_limits, documents_per_run }
import ./helpers { Answers, Fed, namespaces_by, owned }
import ./model { record_sizes }

// All that a caller learns from a start event, or from a record about its own tag.
data Start { element: Element, position: Position?, namespaces: List<Text?> }
type Step = start(Start) | other(Event)

// Reads a document without gathering, and returns the steps of each element in the order that they
// start. One that doesn't end has none.
fn steps_of_elements(text: Str, limits: Limits, omit_indentation: Bool) -> List<List<Step>?> {
  reading = Fed.new(text, [text.size], limits, omit_indentation).read_all(is_asking: true)
  var steps = List<Step>(), elements = List<List<Step>?>(), unclosed = List<(Int, Int)>()
  for at, event in reading.events {
    if event is :start(element) {
      unclosed.push((elements.size, at))
      elements.push(none)
      Answers { position, namespaces, .. } = reading.answers[at]
      steps.push(:start(Start { element, position, namespaces }))
    } else {
      steps.push(:other(event))
    }

    if event is :end(_) {
      (index, first_step) = unclosed.pop() else panic("an end has a start")
      elements[index] = copy steps[first_step..]
    }
  }

  elements
}

fn steps_of(record: Record) -> List<Step> {
  start = Start {
    element: Element { name: record.name, attributes: record.attributes },
    position: record.position,
    namespaces: namespaces_by(prefix => owned(record.namespace_of(prefix))),
  }

  var steps: List<Step> = [:start(start)]
  for child in record.children {
    match child {
      :text(text) => steps.push(:other(:text(text)))
      :record(inner) => steps.append(steps_of(inner))
    }
  }

  steps + [:other(:end(record.name))]
}

// Gathers the element that starts after `index` others, and returns what there is at its end.
fn gather_at(
  text: Str,
  limits: Limits,
  omit_indentation: Bool,
  index: Int,
  limit: Int,
) -> Gathered? {
  var fed = Fed.new(text, [any_chunk_size()], limits, omit_indentation)
  for _ in 0..=index {
    while fed.next() is not :start(_) {}
  }

  fed.parser.gather(limit)
  _ = fed.next() catch _ {}
  fed.parser.take_gathered()
}

test "a record holds just what its element's events tell" (
  is_limited: Bool,
  omit_indentation: Bool,
) {
  for _ in 0..documents_per_run {
    text = any_document()
    limits = if is_limited { any_limits() } else { Limits {} }
    for index, expected in steps_of_elements(text, limits, omit_indentation) {
      match gather_at(text, limits, omit_indentation, index, 1 << 20) {
        some(:record(record)) => expect (text, some(steps_of(record))) == (text, expected)
        other => expect other is none and expected is none
      }
    }
  }
}

test "there's a record just when a plain reader's count is within the limit" (
  has_room: Bool,
  omit_indentation: Bool,
) {
  for _ in 0..documents_per_run {
    text = any_document()
    for index, size in record_sizes(text, omit_indentation) else [] {
      limit = if has_room { size } else { max(0, size - 1 - Sim.below(2) * Sim.below(size)) }
      match try gather_at(text, Limits {}, omit_indentation, index, limit) {
        :record(_) => expect has_room
        :too_large(large) => expect (text, has_room, large.size) == (text, false, size)
      }
    }
  }
}
