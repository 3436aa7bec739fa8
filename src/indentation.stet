// Leaves indentation out of what a scanner reads. White space is held back until the text that it
// starts has either ended, or turned out to have something else in it.

import ./content { fits, malformed, put_back }
import ./errors { Flaw }
import ./limits { max_indentation_bytes }
import ./plain/indentation { as_asked, is_white_space }
import ./plain/scanning { Scan }
import ./scanner { Scanned, Scanner }

const white_space = ascii_set(" \t\n\r")  // A reference can still give a CR.

pub type IndentationFilter {
  held: Text = "",  // The text since the last tag, for as long as it may yet be left out.
  has_line_feed: Bool = false,
  is_passing: Bool = false,  // Whether that text is sure to stay, so that none of it is held.

  // What ended the text that has just been returned. It waits here so that nothing acts on a tag
  // before the caller has had the text. Its offsets stay good, as the scanner doesn't move.
  postponed: Ending? = none,
}
  claim @held.size <= 1024 * 1024
  claim is_white_space(@held.bytes) and @has_line_feed == @held.bytes.has('\n')
  claim if @is_passing { @held.is_empty() }
  claim if @postponed is not none { @held.is_empty() and not @is_passing }
  claim @postponed is not some(:scanned(:need_input | :token(:text(_))))

type Ending = scanned(Scanned) | flaw(Flaw)

pub fn IndentationFilter.new() -> IndentationFilter { IndentationFilter {} }

// Stands in for `Scanner.next`. The top of scanner.stet says why it's `simd`.
pub simd fn IndentationFilter.next(edit self, edit scanner: Scanner, is_in_root: Bool) -> Scanned {
  proved require is_in_root or scanner.mode is not :inside(:cdata)
  proved require @fits(scanner, is_in_root)
  claim is_in_root or scanner.mode is not :inside(:cdata)
  claim @fits(scanner, is_in_root)
  claim if succeeds and result is :token(token) { fits(token, scanner.mode, is_in_root) }
  claim if succeeds and result is :token(:start_tag(_) | :end_tag(_)) {
    @is_new() and not scanner.is_at_start
  }

  claim scanner.work_left() <= old scanner.work_left()
  claim if succeeds and result is :token(_) {
    scanner.work_left() < old scanner.work_left() or @backlog() < old @backlog()
  }

  claim if succeeds and result is :need_input { not scanner.input.decoder.is_finished }

  claim if (old self).is_limit_pending(old scanner) {
    fails flaw and scanner.is_limit(flaw.problem)
  }

  claim if @is_limit_pending(scanner) {
    succeeds and result is :token(:text(text)) and is_white_space(text.bytes)
  }

  // However the document has been cut, it takes the start of what's ahead and leaves the rest.
  spec before = (old self).ahead(old scanner, is_in_root)
  claim if (old scanner).keeps_encoding() { scanner.reads_same_as(old scanner) }
  claim if (old scanner).keeps_encoding() and succeeds {
    match result {
      // A document that stops inside its root is malformed, whichever way the scan says so.
      :token(token) => before == put_back(token, scanner.input.place(), @ahead(scanner, is_in_root))
        or (token is :text(text)
          and @ahead(scanner, is_in_root) == malformed()
          and before == Scan { text: text.bytes, stop: :ended })
        or @is_limit_pending(scanner)
      :need_input => before == @ahead(scanner, is_in_root)
      :ended(_) | :partial_char(_) => before == Scan { stop: :ended }
        and (is_in_root or (before == @ahead(scanner, is_in_root) and scanner.ends_as(result)))
    }
  }

  claim if (old scanner).keeps_encoding() and fails flaw {
    before == malformed()
      or (before == Scan { stop: :ended } and not scanner.input.whole().is_complete)
      or scanner.is_limit(flaw.problem)
  }

  if @postponed.take() is some(ending) { return deliver(ending) }
  loop {
    invariant @postponed is none and @fits(scanner, is_in_root)
    invariant is_in_root or scanner.mode is not :inside(:cdata)
    invariant scanner.work_left() < old scanner.work_left()
      or (scanner.work_left() == old scanner.work_left() and @backlog() == old @backlog())
    invariant if (old scanner).keeps_encoding() {
      scanner.reads_same_as(old scanner) and before == @ahead(scanner, is_in_root)
    }

    decreases (scanner.work_left().0, scanner.work_left().1)

    scanned = scanner.next(is_in_root) catch flaw { return @end_text(:flaw(flaw)) }
    match take scanned {
      :token(:text(piece)) => {
        if @is_passing { return :token(:text(piece)) }
        if piece.skip(0, white_space) < piece.size
            or @held.size + piece.size > max_indentation_bytes {
          return :token(:text(@release() + piece))
        }

        @held.add(piece)
        if piece.has('\n') { @has_line_feed = true }
      }
      :need_input => {
        // A tag can be long, so text that's sure to stay doesn't wait for the rest of it.
        if @would_stay() and scanner.rules_out_space() { return :token(:text(@release())) }
        return :need_input
      }
      ending => return @end_text(:scanned(ending))
    }
  }
}

// Whether there's white space held that isn't indentation, if no more is added to it.
fn IndentationFilter.would_stay(self) -> Bool { not @held.is_empty() and not @has_line_feed }

// Returns what's held, and lets the rest of that text through.
fn IndentationFilter.release(edit self) -> Text {
  text = replace(edit @held, "")
  self = IndentationFilter { is_passing: true }
  text
}

// Returns what's held if that isn't indentation, and otherwise what ended it.
fn IndentationFilter.end_text(edit self, take ending: Ending) -> Scanned {
  proved require ending is not :scanned(:need_input | :token(:text(_)))

  if @would_stay() {
    text = replace(edit @held, "")
    self = IndentationFilter { postponed: ending }
    return :token(:text(text))
  }

  self = IndentationFilter {}
  deliver(ending)
}

fn deliver(take ending: Ending) -> Scanned {
  match take ending {
    :scanned(scanned) => scanned
    :flaw(flaw) => fail flaw
  }
}

// The terms that the claims use.

// The same as `Scanner.ahead`, for what comes out of the filter.
pub spec fn IndentationFilter.ahead(self, scanner: Scanner, is_in_root: Bool) -> Scan {
  unread = scanner.ahead(is_in_root)
  match @postponed {
    some(:scanned(:token(tag))) => put_back(tag, scanner.input.place(), unread)
    some(:scanned(_)) => Scan { stop: :ended }
    some(:flaw(_)) => malformed()
    none if @is_passing => unread
    none => as_asked(unread.after(@held.bytes), true)
  }
}

// Whether it has seen no text since the last tag.
pub spec fn IndentationFilter.is_new(self) -> Bool {
  @held.is_empty() and not @is_passing and @postponed is none
}

// Text is only inside the root, and the scanner stays at the end of a tag that's waiting.
pub spec fn IndentationFilter.fits(self, scanner: Scanner, is_in_root: Bool) -> Bool {
  (is_in_root or @is_new())
    and (@postponed is not some(:scanned(:token(_)))
      or (scanner.mode is :content and not scanner.is_at_start))
}

// Whether a `:tag_too_long` error is waiting behind the white space that was just returned. That
// was judged by what there was of it, so in the whole document it may be the start of some
// indentation.
pub spec fn IndentationFilter.is_limit_pending(self, scanner: Scanner) -> Bool {
  @postponed is some(:flaw(flaw)) and scanner.is_limit(flaw.problem)
}

// Each token that's returned without any more being read makes this smaller.
pub spec fn IndentationFilter.backlog(self) -> Int {
  if not @held.is_empty() { 3 } else if @postponed is not none { 2 } else { 0 }
}
