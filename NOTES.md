# Notes

## Open questions about the spec
- Does a skipped element still get its end event? Here it does. Otherwise its start event would stay unclosed, and the next end event wouldn't match it.
- Is a skipped element still checked? Here it is, so skipping never changes whether a document is accepted.
- Should comments and processing instructions be events? SPEC.md doesn't list them, so they're checked and dropped.

## Rules that must always hold
1. Every end event matches the latest start event that's still unclosed.
2. No element has two attributes with the same namespace and local name, whatever their prefixes.
3. Once I join adjacent text, I get the same events and the same error however I cut the input.
4. A prefix means what the nearest enclosing declaration says.
5. I'm only told that a document is done if all of it was well formed, even the parts that I skipped. One with a document type declaration is refused, and I'm told where.
6. No input crashes or hangs my program, and a longer document doesn't need more memory.

## Other rules
- "Well formed" means XML 1.0 (fifth edition) with Namespaces in XML 1.0.
