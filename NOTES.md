# Notes

## Open questions about the spec
None.

## Rules that must always hold
1. Every end event matches the latest start event that's still unclosed.
2. No element has two attributes with the same namespace and local name, whatever their prefixes.
3. With any limits, once I join adjacent text, I get the same events and the same error however I cut the input. Skipping never changes the error.
4. A prefix means what the nearest enclosing declaration says.
5. I'm only told that a document is done if all of it was well formed, even the parts that I skipped. One with a document type declaration is refused, and I'm told where.
6. No input crashes or hangs my program, and memory depends on my longest tag and deepest nesting, not on the document's length.
7. The open elements never hold more than my `max_open_bytes`, and it refuses no document that stays within it.
8. With the limits that README.md recommends, and chunks pushed only when asked for, no document makes the parser take more than 128 MB.
9. A record holds exactly what that element's events and positions would have told me, however I cut the input. Gathering never changes the events after it, or the error.
10. An element that's gathered to its end gives me a record exactly when its size is within my limit.
11. The memory that gathering takes depends on my limits, not on the element's length. No document makes the demo take more than 128 MB.
12. `omit_indentation` never loses or changes any text that isn't indentation.
13. With it or without it, I get the same start and end events, at the same positions, and the same error.
14. A program that imports the package as README.md shows can be released.
15. A document that's cut off inside a character is never called done, and gives the same events and error however I cut it into chunks.
16. A document in ISO-8859-1 has the same names, values and text, whichever accepted name it declares for that.

## Other rules
- "Well formed" means XML 1.0 (fifth edition) with Namespaces in XML 1.0.
- A document that says it's version 1.1, or any other 1.x, is read as 1.0.
- The only entities are `lt`, `gt`, `amp`, `quot` and `apos`. Any other, such as `&nbsp;`, is an error.
- CR and CR LF become LF. In an attribute's value, a tab or a line end becomes a space. A character that's written as a reference is kept as it is.
- White space inside the root is text, unless it's indentation and `omit_indentation` is on. Outside it, it isn't reported.
- Indentation is the text between one tag and the next, if it's all spaces, tabs, LFs and CRs, and includes an LF. It's judged once it's joined and its references are resolved, whatever comments, processing instructions, CDATA and `xml:space` there are. Text that an error cuts short is judged by what there is of it.
- With `omit_indentation`, which is off by default, indentation of up to 1 MiB (1,048,576 bytes of that text) gives no event, isn't a child in a record, and adds nothing to its size. Longer indentation, like any other text, arrives whole.
- A self-closing tag gives a start event and an end event.
- A skipped element keeps its end event, and is still checked.
- Comments and processing instructions are checked and dropped.
- An end tag has to use the same prefix as its start tag, even if another means the same.
- Namespace declarations aren't listed among an element's attributes. Namespaces are compared exactly, and aren't checked for being URIs.
- `==` on names compares their prefixes too.
- An event is available as soon as its last byte has been pushed. A `]` or `]]` at the end of text waits, since it may start `]]>`.
- With `omit_indentation`, white space also waits while it may yet be indentation. If it has no LF, it comes as soon as a tag or other text is seen to begin, and doesn't wait for that to end. Part of a character, or of a numbered reference, doesn't show that yet.
- The events before an error, including text, are delivered before it. An error inside a long tag may not be reported until the tag or the input ends.
- There are no limits by default.
- `max_tag_bytes` is at least 16, and counts bytes of UTF-8 whatever the encoding, with CR LF as one. It also limits a reference, the XML declaration and the start of a processing instruction.
- `max_open_bytes` is any number from 0 up, and the total may equal it. It counts bytes of UTF-8 whatever the encoding.
- An open element counts its name as written, with any prefix and colon. Each namespace declaration in its tag adds its name as written (`xmlns` or `xmlns:p`) and its value once references are resolved, even if it repeats an outer one or an inner one hides it. Ordinary attributes, text and the built-in prefixes count nothing, but an `xmlns:xml` that's written out is a declaration like any other.
- An element counts from its start to its end, also when it's self-closing or skipped.
- A start tag that would go over `max_open_bytes` is refused with `:too_much_open`, shown as "the open elements hold more than max_open_bytes, which is N". If the tag is also wrong in another way, or breaks another limit, it gets that error instead.
- A tag that's refused opens and declares nothing, so `depth` and `namespace_of` answer as they did before the error.
- Lines and columns count from 1. A column counts characters, and a byte order mark isn't one.
- A start or end event has a position until `next` is called again, whatever I push, skip or gather in between. It's that of the tag's `<`, so a self-closing tag's two events share one. At other times, including after an error, there's none.
- An error about an attribute's name is located at that attribute, and one about an element at its `<`. A document that ends too soon has its error at its end.
- If the input ends partway through a character of UTF-8 or UTF-16 that more bytes could have completed, the error and its position are those of an input that ends just before that character. The bytes are only called invalid if the document is otherwise complete, or the whole input is part of a byte order mark.
- `<!doctype` in lower case is also reported as a document type, since that's how an error page starts.
- The encodings are UTF-8, UTF-16, ISO-8859-1 and US-ASCII. A document that declares any other, such as windows-1252, is refused.
- ISO-8859-1 can be declared as `ISO-8859-1`, `ISO_8859-1`, `latin1` or `latin-1`, in upper or lower case.
- A document without a byte order mark or a declared encoding is UTF-8, unless it starts with a `<` in UTF-16. A declaration that contradicts the first bytes is an error.
- `gather` has to follow a start event, with no `next`, `skip` or other `gather` in between, or it panics. `push`, `finish` and the calls that only ask something may come in between.
- While an element is gathered, the events, `depth` and `namespace_of` are as for a skip. An error or a `skip` before its end leaves no outcome.
- An outcome can be taken once. It waits from the element's end until it's taken or `gather` is called again.
- In a record, adjacent text is one child, which is never empty. A prefix means what it meant in that element, counting declarations outside what was gathered.
- A record's size is in bytes of UTF-8. Each element counts 32 plus its name as written. Each attribute and namespace declaration in those elements' tags counts 32, plus its name as written, plus its resolved value. Text counts the bytes of its events.
- The limit on that size is any number from 0 up, and the size may equal it. A larger element is still checked to its end, and its outcome has its position and its full size.
- Reading takes time in proportion to the document's length, however long its tags and however it's cut, also in a JavaScript build, apart from the exception in README.md.
- Gathering every record, or asking for every position, takes time in proportion to the document's length.
- The demo gathers each title with a limit of 1 MiB. For a larger one it prints nothing on standard output, gives its line, column and size on standard error, goes on, and finally exits with 1.
- If the root isn't `feed` in Atom's namespace, the demo prints nothing on standard output and exits with 1. Standard error says that this isn't an Atom feed, and gives the root's name as written and its namespace, or says that it has none.
