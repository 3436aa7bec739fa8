// The terms that the claims in xmlpull.stet and proved.stet use. These are never compiled.

part of xmlpull

// The names of the start events that haven't had their end event, with the latest last.
pub spec fn Parser.unclosed(self) -> [Name] {
  open = @reader.elements.names()
  open[..@skipped_depth else open.size]
}

pub spec fn Parser.is_skipping(self) -> Bool { @skipped_depth is not none }

// The error that `next` has failed with, if it has.
pub spec fn Parser.failure(self) -> Error? { @error }

// Whether an event fits the names that were unclosed before it, and leaves the right ones after it.
pub spec fn nests(event: Event, before: [Name], after: [Name]) -> Bool {
  reader.nests(event, before, after)
}

// What the caller is going to get from the whole document, including the part that hasn't come.
internal spec fn Parser.ahead(self) -> Outcome {
  depth = @skipped_depth else return @reader.ahead()
  @reader.ahead().skipping(@reader.elements.open.size - depth)
}

internal spec fn Parser.gathering_limit(self) -> Int? { @gathering?.limit }

// What has been gathered, followed by the rest of the document. It's none without a record to come.
internal spec fn Parser.record_ahead(self) -> [Item]? {
  gathering = try @gathering
  if gathering.is_too_large() { none } else { gathering.items() + @reader.ahead().items }
}

spec fn Parser.keeps_record(self, earlier: Parser) -> Bool {
  @record_ahead() is none or @record_ahead() == earlier.record_ahead()
}

internal spec fn Parser.to_come(self) -> [u8] { @reader.scanner.input.decoder.to_come }

// Whether `ahead` applies. It doesn't after an error, or before a change of encoding.
internal spec fn Parser.is_foreseen(self) -> Bool {
  @error is none and @reader.scanner.keeps_encoding()
}

internal spec fn Parser.omits_indentation(self) -> Bool { @reader.omits_indentation() }

// Whether the latest event was white space, with a `:tag_too_long` error waiting behind it. That
// only happens with `omit_indentation`, and `ahead` doesn't foresee it.
internal spec fn Parser.is_limit_pending(self) -> Bool { @reader.is_limit_pending() }

// A record never holds more than the limit, and the size that's reported for a larger one is over
// it.
internal spec fn respects(outcome: Gathered, limit: Int) -> Bool {
  match outcome {
    :record(record) => size_of_items(items_in(record.children)) <= limit
    :too_large(large) => large.size > limit
  }
}
