# Notes

## Open questions about the spec
None.

## Rules that must always hold
1. Every end event matches the latest start event that's still unclosed.
2. No element has two attributes with the same namespace and local name, whatever their prefixes.
3. With any limits, once I join adjacent text, I get the same events and the same error however I cut the input, even if it stops inside a character. Skipping or gathering an element never changes the events after it, or the error.
4. A prefix means what the nearest enclosing declaration says.
5. I'm only told that a document is done if all of it was well formed, including the parts that I skipped and its last character. One with a document type declaration is refused, and I'm told where.
6. No input crashes or hangs my program.
7. Memory depends on my longest tag, my deepest nesting and the limit that I gather with, and not on the length of the document or of an element. With the limits that README.md recommends, and chunks pushed only when asked for, no document makes the parser or the demo take more than 128 MB.
8. The open elements never hold more than my `max_open_bytes`, and it refuses no document that stays within it.
9. An element that's gathered to its end gives me a record exactly when its size is within my limit. The record holds exactly what that element's events and positions would have told me, however I cut the input.
10. `omit_indentation` never loses or changes any text that isn't indentation. With it or without it, I get the same start and end events, at the same positions, and the same error.
11. A document in ISO-8859-1 has the same names, values and text, whichever accepted name it declares for that.
12. A program that imports the package as README.md shows can be released.

## Other rules

### Documents
- "Well formed" means XML 1.0 (fifth edition) with Namespaces in XML 1.0. A document that says it's any other version 1.x is read as 1.0.
- The only entities are `lt`, `gt`, `amp`, `quot` and `apos`. Any other, such as `&nbsp;`, is an error.
- CR and CR LF become LF. In an attribute's value, a tab or a line end becomes a space. A character that's written as a reference is kept as it is.
- An end tag has to use the same prefix as its start tag, even if another means the same.
- Namespaces are compared exactly, and aren't checked for being URIs. `==` on names compares their prefixes too.
- `<!doctype` in lower case is also reported as a document type, since that's how an error page starts.

### Encodings
- A declaration can name `UTF-8` or `UTF8`; `UTF-16`, `UTF-16BE` or `UTF-16LE`; `ISO-8859-1`, `ISO_8859-1`, `latin1` or `latin-1`; and `US-ASCII` or `ASCII`, in upper or lower case. Any other name, such as windows-1252, is refused, and so is one that contradicts the first bytes.
- A document without a byte order mark or a declared encoding is UTF-8, unless it starts with a `<` in UTF-16.
- If the input ends partway through a character of UTF-8 or UTF-16 that more bytes could have completed, the error and its position are those of an input that ends just before that character. The bytes are only called invalid if the document is otherwise complete, or the whole input is part of a byte order mark.

### Events
- White space inside the root is text. Outside it, it isn't reported.
- A self-closing tag gives a start event and an end event, which share a position.
- An event is available as soon as its last byte has been pushed. A `]` or `]]` at the end of text waits, since it may start `]]>`.
- With `omit_indentation`, white space that has no LF comes as soon as a tag or other text is seen to begin, and doesn't wait for that to end. Part of a character, or of a numbered reference, doesn't show that yet.
- The events before an error, including text, are delivered before it. An error inside a long tag may not be reported until the tag or the input ends.
- A tag that's refused opens and declares nothing, so `depth` and `namespace_of` answer as they did before the error.

### Positions
- Lines and columns count from 1. A column counts characters, and a byte order mark isn't one.
- An event's position lasts until `next` is called again, whatever I push, skip or gather in between.
- An error about an attribute's name is located at that attribute, and one about an element at its `<`. A document that ends too soon has its error at its end.

### Limits
- `max_tag_bytes` is at least 16, and counts bytes of UTF-8 whatever the encoding, with CR LF as one. It also limits a reference, the XML declaration and the start of a processing instruction.
- `max_open_bytes` is any number from 0 up, and the total may equal it. It counts bytes of UTF-8, with names as they're written and values once their references are resolved. An element counts from its start to its end, also when it's self-closing or skipped. So does every declaration in its tag, even one that repeats an outer one, is hidden by an inner one or is for `xml`. The built-in prefixes count nothing.
- A start tag that would go over `max_open_bytes` is refused with `:too_much_open`, shown as "the open elements hold more than max_open_bytes, which is N". If the tag is also wrong in another way, or breaks another limit, it gets that error instead.

### Gathering
- `push`, `finish` and the calls that only ask something may come between a start event and its `gather`, but `next`, `skip` and another `gather` may not. Its limit is any number from 0 up.
- While an element is gathered, `depth` and `namespace_of` answer as they do for a skip.
- An outcome waits from the element's end until it's taken or `gather` is called again.

### The demo
- It gathers each title with a limit of 1 MiB. For a larger one it prints nothing on standard output, gives its line, column and size on standard error, goes on, and finally exits with 1.
- If the root isn't `feed` in Atom's namespace, it prints nothing on standard output and exits with 1. Standard error says that this isn't an Atom feed, and gives the root's name as written and its namespace, or says that it has none.
