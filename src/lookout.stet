// Watches for the end of a long tag, reference or name that was cut short. Without this, it would
// be read again from its start after every chunk, which takes quadratic time.
//
// It only decides when to try again. What's read then is up to the grammar.

import ./cursor { ascii_name_chars }

// Anything this short is simply tried again. That covers every fixed mark, such as "<![CDATA[".
const short_size = 16

const special_in_tag = ascii_set("<>\"'")
const ends_name = ascii_set_where(byte => not ascii_name_chars.has(byte))

type Awaited = name_end | tag_end | quote(u8)

pub type Lookout { awaited: Awaited, pub readonly searched: Size }

// Returns none if the unfinished text is too short to need one.
pub fn watch(unfinished: [u8]) -> Lookout? {
  if unfinished.size <= short_size { return none }

  // After "<?" comes a target's name. Only the XML declaration is cut short later than that.
  is_name =
    unfinished[0] == '&' or (unfinished[1] == '?' and unfinished[2..].find_in(ends_name) is none)

  if is_name { return Lookout { awaited: :name_end, searched: 2 } }
  Lookout { awaited: :tag_end, searched: 1 }
}

// Takes the text that was given to `watch`, and all that has come since.
pub fn Lookout.sees_end(edit self, text: [u8]) -> Bool {
  require @searched <= text.size
  claim @searched <= text.size

  while text[@searched..].find_in(if @awaited is :name_end { ends_name } else { special_in_tag })
      is some(offset) {
    byte = text[@searched + offset]
    @searched += offset + 1
    @awaited = after(@awaited, byte) else return true
  }

  @searched = text.size
  false
}

// Returns none at the end. No tag can contain a "<", so a missing quote is noticed at the next one.
fn after(awaited: Awaited, byte: u8) -> Awaited? {
  if byte == '<' { return none }
  match awaited {
    :name_end => none
    :tag_end => if byte == '>' { none } else { :quote(byte) }
    :quote(quote) => if byte == quote { :tag_end } else { awaited }
  }
}
