// Memory goes to the longest tag and to the elements that are open, so limiting both limits it all.
// An open element keeps its declarations, so that can be about ten times the two limits' product.

pub const no_limit = 1 << 56

// The shortest limit still has room for each of XML's fixed marks, such as "<![CDATA[".
pub type TagSize = Int where 16 <= it <= no_limit

// There are no limits unless you set them, which you should for documents from strangers.
pub data Limits {
  // The longest tag, in bytes of UTF-8. It also covers a reference, the XML declaration and the
  // start of a processing instruction. Text, CDATA and comments can be any length.
  max_tag_bytes: TagSize = no_limit,

  // How many elements can be open at once, including any that are being skipped.
  max_depth: Size = no_limit,
}
