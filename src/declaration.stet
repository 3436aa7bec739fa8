// The XML declaration, as in <?xml version="1.0" encoding="UTF-8" standalone="yes"?>.

import ./cursor { Cursor }
import ./errors { Flaw }
import ./tags { open_value }

const value_chars = ascii_set_where(byte => {
  byte.is_letter() or byte.is_digit() or byte is '.' | '_' | '-'
})

pub data Setting { value: Text, at: Size }

// Reads the declaration if one comes next, and returns its encoding if it gives one.
pub fn read_declaration(edit cursor: Cursor) -> Setting? {
  claim cursor.at >= old cursor.at and cursor.text == old cursor.text

  var ahead = cursor
  if not (ahead.accept("<?") and ahead.name() == "xml") { return none }
  cursor = ahead

  version = read_setting(edit cursor, "version") else fail cursor.expected("a version")
  if not is_version(version.value) { fail expected("version 1.0", version) }

  encoding = read_setting(edit cursor, "encoding")
  if encoding is some(name) and not name.value[0].is_letter() {
    fail expected("the name of an encoding", name)
  }

  if read_setting(edit cursor, "standalone") is some(standalone)
      and standalone.value is not "yes" | "no" {
    fail expected("'yes' or 'no'", standalone)
  }

  _ = cursor.skip_spaces()
  cursor.demand("?>")
  encoding
}

// Reads nothing unless white space and this name come next.
fn read_setting(edit cursor: Cursor, name: Str) -> Setting? {
  var ahead = cursor
  if not (ahead.skip_spaces() and ahead.accept(name)) { return none }
  cursor = ahead
  quote = open_value(edit cursor)
  at = cursor.at
  value = cursor.run_of(value_chars)
  if value.is_empty() { fail cursor.expected("a value") }
  if not cursor.accept(quote) { fail cursor.expected("a closing quote") }
  Setting { value, at }
}

// XML 1.0 says to read any version 1.x as if it were 1.0.
fn is_version(value: Str) -> Bool {
  value.strip_prefix("1.") is some(minor)
    and not minor.is_empty()
    and minor.bytes.all(byte => byte.is_digit())
}

fn expected(what: Str, found: Setting) -> Flaw { Flaw { problem: :expected(what), at: found.at } }
