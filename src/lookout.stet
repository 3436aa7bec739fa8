// Watches for the end of a long tag, reference or name that was cut short. Without this, it would
// be read again from its start after every chunk, which takes quadratic time.
//
// It's given each new block, and nothing else reads the unfinished text meanwhile. In JavaScript,
// reading any part of a text that has been added to copies all of it, which is quadratic too.
//
// It only decides when to try again. What's read then is up to the grammar.

import ./cursor { ascii_name_chars }

// Anything this short is simply tried again. That covers every fixed mark, such as "<![CDATA[".
const short_size = 16

const special_in_tag = ascii_set("<>\"'")
const ends_name = ascii_set_where(byte => not ascii_name_chars.has(byte))

type Awaited = name_end | tag_end | quote(u8)

pub type Lookout {
  awaited: Awaited?,              // It's none once the end has come.
  pub readonly opening: [u8; 2],  // The unfinished text's first bytes.
}

// Returns none if the unfinished text is too short to need one.
pub fn watch(unfinished: [u8]) -> Lookout? {
  if unfinished.size <= short_size { return none }

  // After "<?" comes a target's name. Only the XML declaration is cut short later than that.
  is_name =
    unfinished[0] == '&' or (unfinished[1] == '?' and unfinished[2..].find_in(ends_name) is none)

  var lookout = Lookout {
    awaited: if is_name { :name_end } else { :tag_end },
    opening: [unfinished[0], unfinished[1]],
  }

  lookout.search(unfinished[if is_name { 2 } else { 1 }..])
  lookout
}

// Takes the text that follows what it has already searched.
pub fn Lookout.search(edit self, text: [u8]) {
  var rest = text
  while @awaited is some(awaited)
      and rest.find_in(if awaited is :name_end { ends_name } else { special_in_tag }) is some(at) {
    @awaited = after(awaited, rest[at])
    rest = rest[at + 1..]
  }
}

pub fn Lookout.has_seen_end(self) -> Bool { @awaited is none }

// Returns none at the end. No tag can contain a "<", so a missing quote is noticed at the next one.
fn after(awaited: Awaited, byte: u8) -> Awaited? {
  if byte == '<' { return none }
  match awaited {
    :name_end => none
    :tag_end => if byte == '>' { none } else { :quote(byte) }
    :quote(quote) => if byte == quote { :tag_end } else { awaited }
  }
}
