// Tags as they're written, for claims to talk about. Nothing in this folder is in a built program,
// and none of it calls the code that it describes.

pub spec data Name { prefix: [u8], local: [u8] }
pub spec data Attribute { name: Name, value: [u8] }
pub spec data Tag { name: Name, attributes: [Attribute], is_self_closing: Bool }
