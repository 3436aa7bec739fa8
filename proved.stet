// This file is only here for its proofs, and the package's users can't import it.
import ./src/limits { no_limit }
import ./src/plain/events {
  Item, Outcome, keeps_encoding, outcome_of, text_is_joined, text_items, without_indentation,
}
import ./src/plain/indentation { is_white_space }
import ./src/reader { items_of }
import ./src/records { items_in }
import ./xmlpull { ByteCount, Error, Event, Gathered, Limits, Name, Parser, respects }

pub type Call = push(List<u8>) | finish | next | skip | gather(ByteCount) | take_gathered | position

// Makes any calls in any order, and follows the events with a stack of its own, as a caller would.
// Returns whether each end event matched the latest unclosed start, with none left at `:done`.
pub fn ends_match_starts(limits: Limits, omit_indentation: Bool, calls: [Call]) -> Bool {
  claim result

  var parser = Parser.new(limits, omit_indentation), unclosed = List<Name>()
  for call in calls {
    invariant parser.unclosed() == unclosed

    match call {
      :push(chunk) => if not parser.is_finished { parser.push(chunk) }
      :finish => parser.finish()
      :skip => if not unclosed.is_empty() { parser.skip() }
      :gather(limit) => if parser.can_gather() { parser.gather(limit) }
      :take_gathered => _ = parser.take_gathered()
      :position => _ = parser.position()
      :next => {
        event = parser.next() catch _ { continue }
        match event {
          :start(element) => unclosed.push(element.name)
          :end(name) => if unclosed.pop() != name { return false }
          :done => if not unclosed.is_empty() { return false }
          :text(_) | :need_input => {}
        }
      }
    }
  }

  true
}

pub data Reading { events: List<Event> = [], error: Error? = none }

// Pushes some chunks, with any other calls between them, and then reads to the end. What it gets
// depends only on the chunks' bytes once they're joined, so it's the same however they were cut.
pub fn read(limits: Limits, omit_indentation: Bool, calls: [Call]) -> Reading {
  spec document = pushed(calls)
  proved require keeps_encoding(document)
  claim terminates

  spec expected =
    outcome_of(document, limits.max_depth, limits.max_open_bytes).omitting(omit_indentation)
  spec is_too_long =
    limits.max_tag_bytes < no_limit and result.error?.problem is some(:tag_too_long(_))
  claim if result.error is none {
    expected.is_well_formed
  } else {
    not expected.is_well_formed or is_too_long
  }

  spec reads_all = not calls.any(call => call is :skip | :gather(_))
  claim if reads_all {
    if is_too_long {
      joined(result.events).is_prefix_of(expected.items)
        or (omit_indentation and is_right_but_for_a_space(result.events, expected.items))
    } else {
      joined(result.events) == expected.items
    }
  }

  var parser = Parser.foreseeing(proof_only(document), limits, omit_indentation)
  var events = List<Event>()
  for at, call in calls {
    invariant parser.is_foreseen()
      and not parser.is_finished
      and parser.to_come() == pushed(calls[at..])
    invariant parser.omits_indentation() == omit_indentation
    invariant is_on_course(parser, events, expected, reads_all)

    match call {
      :push(chunk) => parser.push(chunk)
      :finish => {}  // That has to wait until all the chunks have been pushed.
      :skip => if parser.depth() > 0 { parser.skip() }
      :gather(limit) => if parser.can_gather() { parser.gather(limit) }
      :take_gathered => _ = parser.take_gathered()
      :position => _ = parser.position()
      :next => events.push(parser.next() catch error { return Reading { events, error } })
    }
  }

  parser.finish()
  loop {
    invariant parser.is_foreseen() and parser.is_finished
    invariant parser.omits_indentation() == omit_indentation
    invariant is_on_course(parser, events, expected, reads_all)
    decreases (Int(not parser.is_limit_pending()), parser.ahead().items.size)

    event = parser.next() catch error { return Reading { events, error } }
    if event is :done { return Reading { events } }
    events.push(event)
  }
}

// Gathers the element that has just started, with the rest of the document cut into any chunks. A
// record's children are just the events that would have come before the element's end.
pub fn gather(edit parser: Parser, limit: ByteCount, chunks: [List<u8>]) -> Gathered? {
  proved require parser.can_gather() and parser.is_foreseen() and not parser.is_finished
  proved require parser.to_come() == chunks.flat_map(chunk => chunk)

  spec unread = (old parser).ahead()
  claim if succeeds { result is some(outcome) and respects(outcome, limit) }
  claim if succeeds and result is some(:record(record)) {
    unread.items == items_in(record.children) + unread.skipping(0).items
  }

  parser.gather(limit)
  for at, chunk in chunks {
    invariant parser.is_foreseen() and not parser.is_finished and parser.gathering_limit() == limit
    invariant parser.to_come() == chunks[at..].flat_map(rest => rest)
    invariant parser.ahead() == unread.skipping(0) and not parser.is_limit_pending()
    invariant if parser.record_ahead() is some(items) { items == unread.items }

    if parser.next() is not :need_input { return parser.take_gathered() }
    parser.push(chunk)
  }

  parser.finish()
  _ = parser.next()
  parser.take_gathered()
}

// `read` says that `omit_indentation` gives what `without_indentation` leaves. This and the next
// say that it does no harm. Every start and end is still there, in order.
pub proof fn tags_are_kept(text: [u8], items: [Item]) {
  decreases items.size
  claim tags_in(without_indentation(text, items)) == tags_in(items)

  match items.first() {
    some(:text(byte)) => tags_are_kept(text + [byte], items[1..])
    some(_) => tags_are_kept([], items[1..])
    none => {}
  }
}

// Text that has no line feed, or has anything but white space, is still there, whole and in its
// place.
pub proof fn other_text_is_kept(
  earlier: [u8],
  before: [Item],
  tag: Item,
  text: [u8],
  after: [Item],
) {
  require tag is not :text(_), after.first() is not some(:text(_))
  require not text.has('\n') or text.any(byte => byte is not ' ' | '\t' | '\n' | '\r')
  decreases before.size
  claim without_indentation(earlier, before + [tag] + text_items(text) + after)
    == without_indentation(earlier, before)
      + [tag]
      + text_items(text)
      + without_indentation([], after)

  match before.first() {
    some(:text(byte)) => other_text_is_kept(earlier + [byte], before[1..], tag, text, after)
    some(_) => other_text_is_kept([], before[1..], tag, text, after)
    none => text_is_joined([], text, after)
  }
}

// Whether the events so far, and those that are ahead, make up what's expected.
spec fn is_on_course(parser: Parser, events: [Event], expected: Outcome, reads_all: Bool) -> Bool {
  if parser.is_limit_pending() {
    return not reads_all or is_right_but_for_a_space(events, expected.items)
  }

  parser.ahead().is_well_formed == expected.is_well_formed
    and (not reads_all or expected == parser.ahead().after(joined(events)))
}

// White space that an error cuts short is judged by what there is of it. So a space can arrive that
// would have been left out if the line feed after it had been read.
spec fn is_right_but_for_a_space(events: [Event], items: [Item]) -> Bool {
  events.last() is some(:text(text))
    and is_white_space(text.bytes)
    and joined(events[..events.size - 1]).is_prefix_of(items)
}

spec fn tags_in(items: [Item]) -> [Item] { items.filter(item => item is not :text(_)) }

spec fn pushed(calls: [Call]) -> [u8] {
  calls.flat_map(call => if call is :push(chunk) { chunk } else { [] })
}

spec fn joined(events: [Event]) -> [Item] { events.flat_map(event => items_of(event)) }

// `read` would prove nothing if no document met its condition, or if none were well formed.
pub proof fn some_documents_are_covered() {
  tested claim keeps_encoding("<a/>") and outcome_of("<a/>", 1, none).is_well_formed
  tested claim keeps_encoding("<a></b>") and not outcome_of("<a></b>", 1, none).is_well_formed
  tested claim keeps_encoding("<?xml version='1.0' encoding='UTF-8'?><a/>")
  tested claim keeps_encoding([0xff, 0xfe, '<', 0, 'a', 0, '/', 0, '>', 0])
  tested claim outcome_of("<a xmlns:p='urn:x'><p:b c='d'/></a>", 2, 16).is_well_formed
  tested claim not outcome_of("<a xmlns:p='urn:x'><p:b c='d'/></a>", 2, 15).is_well_formed
}
