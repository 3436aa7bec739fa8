// Whole generated documents, against a plain reader and in chunks of many sizes.
import sim
import xmlpull { Limits }
import ./generator { any_chunk_size, any_document, any_limits, documents_per_run, pick }
import ./helpers { Fed, show_all }
import ./model { plain_events }

test "the parser agrees with a plain reader" (is_skipping: Bool, omit_indentation: Bool) {
  skipped = if is_skipping { "s" } else { "" }
  for _ in 0..documents_per_run {
    text = any_document()
    reading =
      Fed.new(text, [any_chunk_size()], omit_indentation: omit_indentation).read_all(skipped)
    events = if reading.error is none { some(show_all(reading.events)) } else { none }
    expect (text, events) == (text, plain_events(text, skipped, omit_indentation))
  }
}

test "the events and the error don't depend on the chunks" (is_skipping: Bool, is_limited: Bool) {
  skipped = if is_skipping { "s" } else { "" }
  for _ in 0..documents_per_run {
    text = any_document()
    limits = if is_limited { any_limits() } else { Limits {} }
    whole = Fed.new(text, [text.size], limits).read_all(skipped)
    for sizes in [[1, 1, 1], [Sim.below(4), Sim.below(40), 1 + Sim.below(9)]] {
      expect (text, Fed.new(text, sizes, limits).read_all(skipped)) == (text, whole)
    }
  }
}

test "nor do they when any byte is damaged" (byte: u8) {
  start = pick(["", "\u{feff}", "<?xml version='1.0' encoding='latin1'?>"])
  var bytes = concat([start, any_document()])
  bytes[Sim.below(bytes.size)] = byte
  expect Fed.new(bytes, [1 + Sim.below(3)]).read_all() == Fed.new(bytes).read_all()
}
