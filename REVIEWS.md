# Reviews

## 2027-01-07, at 6cd9b27: no bug found

### Tried
- 30,000 generated documents in all four encodings, over half of them malformed or over a limit. Each was read ten ways: whole, a byte at a time and in random chunks pushed early, with and without `omit_indentation`, and gathering or skipping. Events, positions, records and errors agreed, and no start or end came late.
- Those without limits were also compared with expat. 31 differed. In the 12 that I read, expat accepted a document type, a bad version, a bad name or bad UTF-16, or refused a name that the fifth edition allows.
- Names, references, values, declarations, instructions and runs of `]`, `?` or CR of 40 MB each. None took a second. A record nested 1,000,000 deep was gathered, copied and dropped.
- About 4,000 hostile feeds for the demo, from a search for the most memory. The worst took 115 MB. That's within the 128 MB promised, and a little over the 112 MB that README.md reports.

### For the owner to decide
I saw each of these. They look deliberate, or are too small to call bugs.

1. **Indentation over 1 MiB isn't left out,** though the ticket gives no bound. With the option and a limit of 1,000, `<g>`, 1,048,576 LFs, `</g>` is an empty record. With one more LF it's too large, with a size of 1,048,610. This is NOTES.md's open question.
2. **`omit_indentation` can join words.** In `<g><b>Earl</b>`, LF, `<i>Grey</i></g>`, the record's text is `EarlGrey`. The ticket asks for that, but README.md only shows the case where the space stays. It matters for XHTML that's wrapped between inline elements.
3. **`record.namespace_of` can make an import quadratic.** Take `<a xmlns:z='u'>` nested 40,000 deep around 40,000 `<e/>`, which is 0.9 MB. Gathering each `e` and looking up `xml` once took 10.5 s, against 0.4 s for a quarter of that. Within the recommended depth of 1,000, a million records took 4 s, against 0.2 s at depth 1.
4. **The demo's output isn't one line for each title.** It prints a title's LFs and CRs as they are, so `<title>One`, LF, `two</title>` looks like two entries to a script.
5. **A document that declares windows-1252 or ISO-8859-15 is refused,** even if it's all ASCII. Older feeds and exports use those.
6. **With no limits set, one long name, value or reference is held whole.** A name of 40 MB took 122 MB. README.md says to set limits for strangers, but neither of its examples does.
7. **A misplaced colon in an element's name is located at the name.** `<a:b:c/>` fails at column 2, where NOTES.md says that an error about an element is at its `<`. `<p:a/>` and `<?p:q?>` fail at column 1.

### What's called proved
In a scratch copy, all 386 claims were still proved after each of these slips. README.md now says that those parts are only tested.

- Adding 1,000 to a record's size for every event, and not counting an event's own size once the record is over its limit.
- Giving each child record its parent's namespace declarations.
