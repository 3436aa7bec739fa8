// What can be wrong with a document, and where.

// Both count from 1. A column counts characters, and not bytes.
pub data Position { line: Int = 1, column: Int = 1 }

pub type Problem = invalid_bytes | forbidden_character(Char)

Problem is Shown {
  fn text(self) -> Text {
    match self {
      :invalid_bytes => "these bytes aren't valid in the document's encoding"
      :forbidden_character(c) => "XML doesn't allow the character U+{Int(c).hex(4).upper_ascii()}"
    }
  }
}
