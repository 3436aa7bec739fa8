// Leaves indentation out of what a scanner reads. White space is held back until the text that it
// starts has either ended, or turned out to have something else in it.

import hint
import ./errors { Flaw }
import ./limits { max_indentation_bytes }
import ./scanner { Scanned, Scanner }

const white_space = ascii_set(" \t\n\r")  // A reference can still give a CR.

pub type IndentationFilter {
  held: Text = "",  // The text since the last tag, for as long as it may be indentation.
  has_line_feed: Bool = false,
  is_passing: Bool = false,  // Whether that text is known not to be, so that none of it is held.

  // What ended the text that has just been returned. It waits here so that nothing acts on a tag
  // before the caller has had the text. Its offsets stay good, as the scanner doesn't move.
  postponed: Ending? = none,
}

type Ending = scanned(Scanned) | flaw(Flaw)

pub fn IndentationFilter.new() -> IndentationFilter { IndentationFilter {} }

// Stands in for `Scanner.next`.
pub fn IndentationFilter.next(edit self, edit scanner: Scanner, is_in_root: Bool) -> Scanned {
  hint.no_inline()  // Otherwise it slows down the callers who don't use it.
  if @postponed.take() is some(ending) { return deliver(ending) }
  loop {
    scanned = scanner.next(is_in_root) catch flaw { return @end_text(:flaw(flaw)) }
    match take scanned {
      :token(:text(piece)) => {
        if @is_passing { return :token(:text(piece)) }
        @held.add(piece)
        if piece.has('\n') { @has_line_feed = true }
        if piece.skip(0, white_space) < piece.size or @held.size > max_indentation_bytes {
          return @release()
        }
      }
      :need_input => {
        // A tag can be long, so text that's sure to stay doesn't wait for the rest of it.
        if @would_stay() and scanner.rules_out_space() { return @release() }
        return :need_input
      }
      ending => return @end_text(:scanned(ending))
    }
  }
}

// Whether there's white space held that isn't indentation, if no more is added to it.
fn IndentationFilter.would_stay(self) -> Bool { not @held.is_empty() and not @has_line_feed }

// Returns what's held, and lets the rest of that text through.
fn IndentationFilter.release(edit self) -> Scanned {
  text = replace(edit @held, "")
  self = IndentationFilter { is_passing: true }
  :token(:text(text))
}

// Returns what's held if that isn't indentation, and otherwise what ended it.
fn IndentationFilter.end_text(edit self, take ending: Ending) -> Scanned {
  if @would_stay() {
    text = replace(edit @held, "")
    self = IndentationFilter { postponed: ending }
    return :token(:text(text))
  }

  self = IndentationFilter {}
  deliver(ending)
}

fn deliver(take ending: Ending) -> Scanned {
  match take ending {
    :scanned(scanned) => scanned
    :flaw(flaw) => fail flaw
  }
}
