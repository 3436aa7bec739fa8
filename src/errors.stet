// What can be wrong with a document, and where.

// Both count from 1. A column counts characters, and not bytes.
pub data Position { line: Size = 1, column: Size = 1 }

// A problem at an offset in the text that's being read. Lines and columns are only worked out for
// one that reaches the caller.
pub data Flaw { problem: Problem, at: Size }

pub type Problem =
  | invalid_bytes
  | forbidden_character(Char)
  | unexpected_end
  | expected(Text)         // What had to come next, in words.
  | misplaced_colon(Text)  // The name.
  | unknown_entity(Text)   // The entity's name.
  | invalid_character_reference
  | less_than_in_attribute
  | duplicate_attribute(Text)  // The later one's name, as it's written.
  | undeclared_prefix(Text)
  | empty_namespace(Text)  // The prefix.
  | reserved_namespace
  | text_outside_root
  | cdata_end_in_text
  | mismatched_end_tag(Text)  // The name of the element that's open.
  | unclosed_element(Text)    // The innermost one's name.
  | end_tag_outside_root
  | second_root
  | no_root
  | document_type
  | double_hyphen_in_comment
  | misplaced_declaration
  | unsupported_encoding(Text)  // The name that the document gives it.
  | wrong_encoding(Text)        // The same.
  | tag_too_long(Int)           // The limit.
  | too_deep(Int)               // The limit.
  | too_much_open(Int)          // The limit.

Problem is Shown {
  fn text(self) -> Text {
    match self {
      :invalid_bytes => "these bytes aren't valid in the document's encoding"
      :forbidden_character(c) => "XML doesn't allow the character U+{Int(c).hex(4).upper_ascii()}"
      :unexpected_end => "the document ends too soon"
      :expected(what) => "expected {what}"
      :misplaced_colon(name) => "the name {name} has a misplaced colon"
      :unknown_entity(name) => "&{name}; isn't one of XML's five entities"
      :invalid_character_reference => "this refers to a character that XML doesn't allow"
      :less_than_in_attribute => "an attribute's value can't contain '<'"
      :duplicate_attribute(name) => "the attribute {name} has the same name as an earlier one"
      :undeclared_prefix(prefix) => "the prefix {prefix} isn't declared"
      :empty_namespace(prefix) => "the prefix {prefix} can't be bound to an empty namespace"
      :reserved_namespace => "the prefixes xml and xmlns, and their namespaces, are reserved"
      :text_outside_root => "there can't be text outside the root element"
      :cdata_end_in_text => "text can't contain ']]>'"
      :mismatched_end_tag(name) => "expected the end tag </{name}>"
      :unclosed_element(name) => "the document ends before </{name}>"
      :end_tag_outside_root => "this end tag has no element to close"
      :second_root => "a document can have only one root element"
      :no_root => "the document has no root element"
      :document_type => "document type declarations are refused"
      :double_hyphen_in_comment => "a comment can't contain '--'"
      :misplaced_declaration => "'<?xml' can only be at the very start, in lower case"
      :unsupported_encoding(name) => "the encoding {name} isn't supported"
      :wrong_encoding(name) => "the document says that it's in {name}, but it isn't"
      :tag_too_long(limit) => "this markup is longer than max_tag_bytes, which is {limit}"
      :too_deep(limit) => "this element is nested deeper than max_depth, which is {limit}"
      :too_much_open(limit) => "the open elements hold more than max_open_bytes, which is {limit}"
    }
  }
}
