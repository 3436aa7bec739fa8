// The XML declaration, as in <?xml version="1.0" encoding="UTF-8" standalone="yes"?>.

import ./cursor { Cursor }
import ./errors { Flaw }
import ./plain/grammar { spaces_end }
import ./plain/prolog { Optional }
import ./tags { open_value }

const value_chars = ascii_set_where(byte => {
  byte.is_letter() or byte.is_digit() or byte is '.' | '_' | '-'
})

pub data Setting { value: Text, at: Size }

// Reads the declaration if one comes next, and returns its encoding if it gives one.
pub fn read_declaration(edit cursor: Cursor) -> Setting? {
  claim cursor.at >= old cursor.at and cursor.text == old cursor.text
  claim cursor.window == old cursor.window
  claim if succeeds { not cursor.text.is_empty() }
  spec plain = prolog.declaration(old cursor.whole(), old cursor.place())
  claim if succeeds { plain == as_optional(result, cursor.place()) }
  claim if fails flaw {
    plain is none
      or cursor.must_wait(flaw)
      or (flaw.problem is :unexpected_end and "<".bytes.starts_with((old cursor).unread()))
  }

  var ahead = cursor
  if not (ahead.accept("<?") and ahead.name() == "xml") { return none }
  cursor = ahead

  version = read_setting(edit cursor, "version") else fail cursor.expected("a version")
  if not is_version(version.value) { fail expected("version 1.0", version) }

  encoding = read_setting(edit cursor, "encoding")
  if encoding is some(name) and not name.value[0].is_letter() {
    fail expected("the name of an encoding", name)
  }

  if read_setting(edit cursor, "standalone") is some(standalone)
      and standalone.value is not "yes" | "no" {
    fail expected("'yes' or 'no'", standalone)
  }

  _ = cursor.skip_spaces()
  cursor.demand("?>")
  encoding
}

// Reads nothing unless white space and this name come next.
fn read_setting(edit cursor: Cursor, name: Str) -> Setting? {
  proved require not name.is_empty()
  claim cursor.at >= old cursor.at and cursor.text == old cursor.text
  claim cursor.window == old cursor.window
  spec plain = prolog.setting(old cursor.whole(), old cursor.place(), name)
  claim if succeeds {
    plain == as_optional(result, cursor.place()) or (result is none and cursor.is_at_end())
  }

  claim if succeeds and result is some(setting) { not setting.value.is_empty() }
  claim if fails flaw {
    plain is none
      or cursor.must_wait(flaw)
      or (flaw.problem is :unexpected_end
        and plain == Optional { value: none, end: old cursor.place() }
        and name.bytes.starts_with(
          cursor.whole()[spaces_end(cursor.whole(), old cursor.place())..]
        ))
  }

  var ahead = cursor
  if not (ahead.skip_spaces() and ahead.accept(name)) { return none }
  cursor = ahead
  quote = open_value(edit cursor)
  at = cursor.at
  value = cursor.run_of(value_chars)
  if value.is_empty() { fail cursor.expected("a value") }
  if not cursor.accept(quote) { fail cursor.expected("a closing quote") }
  Setting { value, at }
}

// XML 1.0 says to read any version 1.x as if it were 1.0.
fn is_version(value: Str) -> Bool {
  claim result == prolog.is_version(value)

  value.strip_prefix("1.") is some(minor)
    and not minor.is_empty()
    and minor.bytes.all(byte => byte.is_digit())
}

fn expected(what: Str, found: Setting) -> Flaw { Flaw { problem: :expected(what), at: found.at } }

pub spec fn as_optional(setting: Setting?, end: Int) -> Optional {
  Optional { value: if setting is some(given) { some(given.value.bytes) } else { none }, end }
}
