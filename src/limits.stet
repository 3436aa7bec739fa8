// Besides the chunks that are pushed ahead, memory goes to four things. `Limits` bounds the longest
// tag and the open elements, `gather`'s own limit bounds a record, and `max_indentation_bytes`
// bounds the white space that's held back. An open element keeps its declarations, so without
// `max_open_bytes`, `max_tag_bytes` and `max_depth` multiply.

pub const no_limit = 1 << 56

// The shortest limit still has room for each of XML's fixed marks, such as "<![CDATA[".
pub type TagSize = Int where 16 <= it <= no_limit

pub type ByteCount = Int where it >= 0

// `omit_indentation` holds back no more white space than this, or memory would grow with a
// document's length. Longer indentation is passed on as text.
pub const max_indentation_bytes = 1 << 20

// There are no limits unless you set them, which you should for documents from strangers.
pub data Limits {
  // The longest tag, in bytes of UTF-8. It also covers a reference, the XML declaration and the
  // start of a processing instruction. Text, CDATA and comments can be any length.
  max_tag_bytes: TagSize = no_limit,

  // How many elements can be open at once, including any that are being skipped.
  max_depth: Size = no_limit,

  // How much those elements can hold between them, in bytes of UTF-8. Each counts its name as it's
  // written, and the name and the value of each namespace declaration in its tag.
  max_open_bytes: ByteCount? = none,
}
