// What a whole document comes to: its events, and whether it's well formed.

import ./decoding { Characters, detect }
import ./indentation { as_asked, kept }
import ./nesting { Nesting }
import ./normalizing { text_of }
import ./prolog
import ./resolved { Element, Name }
import ./scanning { Scan, Stop, scan, scan_from_start }

// Text is listed a byte at a time, so it makes no difference what pieces it came in.
pub spec type Item = start(Element) | text(u8) | end(Name)

// The items stop at the first thing that's wrong, if anything is.
pub spec data Outcome { items: [Item] = [], is_well_formed: Bool }

pub spec fn Outcome.after(self, items: [Item]) -> Outcome {
  Outcome { ..self, items: items + @items }
}

pub spec fn text_items(text: [u8]) -> [Item] { text.map(byte => :text(byte)) }

// It only stands for a document that passes `keeps_encoding`.
pub spec fn outcome_of(document: [u8], max_depth: Int, max_open_bytes: Int?) -> Outcome {
  source = text_of(document)
  outcome(
    source,
    scan_from_start(source.text, 0, false),
    Nesting { max_depth, max_open_bytes },
    false,
  )
}

// Whether a document either names no encoding, or names the one that its first bytes show.
pub spec fn keeps_encoding(document: [u8]) -> Bool {
  prolog.keeps_encoding(text_of(document).text, 0, detect(document).0)
}

// The rest of a document, given what comes up to its next tag and which elements are open. The
// option only applies to the text after that tag.
pub spec fn outcome(
  source: Characters,
  found: Scan,
  nesting: Nesting,
  omit_indentation: Bool,
) -> Outcome {
  decreases if found.stop is :start_tag(_, end) | :end_tag(_, end) {
    1 + max(source.text.size - end, 0)
  } else {
    0
  }

  text = text_items(found.text)
  passed = pass(found.stop, nesting) else return Outcome {
    items: text,
    is_well_formed: found.stop is :ended and source.is_complete and nesting.is_complete(),
  }

  next = scan(source.text, passed.end, :content, not passed.nesting.open.is_empty())
  outcome(source, as_asked(next, omit_indentation), passed.nesting, omit_indentation)
    .after(text + passed.items)
}

pub spec data Passed { items: [Item], nesting: Nesting, end: Int }

// Returns none unless it's a tag that's allowed here.
pub spec fn pass(stop: Stop, nesting: Nesting) -> Passed? {
  match stop {
    :start_tag(tag, end) => {
      (inside, element) = try nesting.start(tag)
      if not tag.is_self_closing {
        return Passed { items: [:start(element)], nesting: inside, end }
      }

      (outside, name) = inside.end()
      Passed { items: [:start(element), :end(name)], nesting: outside, end }
    }
    :end_tag(written, end) if nesting.can_end(written) => {
      (outside, name) = nesting.end()
      Passed { items: [:end(name)], nesting: outside, end }
    }
    else => none
  }
}

// What's left once the rest of an element has been skipped. `inner` more are open inside that one.
pub spec fn Outcome.skipping(self, inner: Int) -> Outcome {
  Outcome { ..self, items: from_end(@items, inner) }
}

pub spec fn from_end(items: [Item], inner: Int) -> [Item] {
  decreases items.size

  match items.first() {
    some(:start(_)) => from_end(items[1..], inner + 1)
    some(:text(_)) => from_end(items[1..], inner)
    some(:end(_)) if inner > 0 => from_end(items[1..], inner - 1)
    else => items
  }
}

pub proof fn text_is_skipped(text: [u8], rest: [Item], inner: Int) {
  decreases text.size
  claim from_end(text_items(text) + rest, inner) == from_end(rest, inner)

  if not text.is_empty() { text_is_skipped(text[1..], rest, inner) }
}

// What's left for a caller who may have asked to omit indentation.
pub spec fn Outcome.omitting(self, omit_indentation: Bool) -> Outcome {
  Outcome { ..self, items: if omit_indentation { without_indentation([], @items) } else { @items } }
}

// `text` is what has come since the last tag, before these items.
pub spec fn without_indentation(text: [u8], items: [Item]) -> [Item] {
  decreases items.size

  match items.first() {
    some(:text(byte)) => without_indentation(text + [byte], items[1..])
    some(tag) => text_items(kept(text)) + [tag] + without_indentation([], items[1..])
    none => text_items(kept(text))
  }
}

pub proof fn text_is_joined(text: [u8], more: [u8], rest: [Item]) {
  decreases more.size
  claim without_indentation(text, text_items(more) + rest) == without_indentation(text + more, rest)

  if not more.is_empty() { text_is_joined(text + [more[0]], more[1..], rest) }
}

// Leaving indentation out a scan at a time is the same as taking it out of the events afterward.
pub proof fn omits_scan_by_scan(source: Characters, found: Scan, nesting: Nesting) {
  decreases if found.stop is :start_tag(_, end) | :end_tag(_, end) {
    1 + max(source.text.size - end, 0)
  } else {
    0
  }

  claim outcome(source, as_asked(found, true), nesting, true)
    == outcome(source, found, nesting, false).omitting(true)

  if pass(found.stop, nesting) is some(passed) {
    next = scan(source.text, passed.end, :content, not passed.nesting.open.is_empty())
    omits_scan_by_scan(source, next, passed.nesting)
    text_is_joined(
      [],
      found.text,
      passed.items + outcome(source, next, passed.nesting, false).items,
    )
  } else {
    text_is_joined([], found.text, [])
  }
}
