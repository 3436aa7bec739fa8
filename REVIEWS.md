# Reviews

## 2027-01-07, at 36e3d79: one bug

### Bug: a program that imports the package can't be released
**Input.** In an empty folder, run `stet new . tool empty` and `stet add PATH/TO/xmlpull local/xmlpull`. Put either of README.md's examples in src/main.stet, unchanged, and run `stet release`.

**The right answer** is a release in out/main. SPEC.md asks for "a package that other programs import", README.md says to add it this way, and `stet release` is how a Stet program ships.

**What it did.** It built nothing, and exited with 1:

    release: FAILED: 2 claims aren't proved (deps/local.xmlpull/src/encodings.stet:36, deps/local.xmlpull/xmlpull.stet:412).

- `stet prove` in that program fails on the same two claims, also with `--thorough --fresh`. So did the release of each of four other small callers.
- `stet run`, `stet build` and `stet prove deps` pass there, and a program that adds the package without importing it is released.
- In this repository, `stet prove --thorough`, `stet release` and `stet release demo/main.stet` all pass, so a green gate doesn't rule it out.
- At fea23b9, before `omit_indentation`, the first example failed too, on encodings.stet:36 alone. I didn't try earlier commits.

### Also tried, with no bug found
- 76,000 well-formed documents built from known answers, in UTF-8, UTF-16 and ISO-8859-1, with 12.9 million calls in random order. Those included a skip in the middle of text, a skip or a gather, outcomes taken late, and going back to a copy of the parser. Every event, record, size, position, depth and namespace was right, and no start or end came late.
- 1,603 real XML and SVG files, with any document type removed. All agreed with expat, including each start tag's position. Both refused the same four.
- Parsing in a constant, in tasks, and in JavaScript and Wasm builds. Records nested 300,000 to 500,000 deep went into and out of tasks.
- The demo on two feeds joined, a feed inside an entry, titles in comments and CDATA, a feed cut short, a folder and a full disk.

### For the owner to decide
1. **The demo's 128 MB has little room left.** A search of some 13,000 hostile feeds found one of 18 MB that takes 123 to 126 MB. README.md reports 112 MB as the worst. Its root and entries nearly fill `max_open_bytes`, its full titles alternate between deep and wide, with 1 MiB tags among them, and it ends in a tag with too many declarations.
2. **In a JavaScript build, a long tag takes quadratic time.** An SVG with an embedded image of 5, 10 or 20 MB, pushed 4,096 bytes at a time, took 2, 9 and 35 s. In Wasm each took under 0.1 s. A value of 1 MB, which the recommended limits allow, took 20 s in chunks of 16 bytes. README.md doesn't say which builds it supports.
3. **A file that's cut off inside a character is reported as badly encoded.** `<title>caf` and the byte C3 give "these bytes aren't valid in the document's encoding". One byte earlier, it's "the document ends before </title>".
4. **The demo prints C1 controls as they are,** such as a title's `&#x9b;31m`, which some terminals obey.
5. **The names `latin-1` and `ISO_8859-1` are refused,** though `latin1` and `ISO-8859-1` are read.

## 2027-01-07, at 6cd9b27: no bug found

### Tried
- 30,000 generated documents in all four encodings, over half of them malformed or over a limit. Each was read ten ways: whole, a byte at a time and in random chunks pushed early, with and without `omit_indentation`, and gathering or skipping. Events, positions, records and errors agreed, and no start or end came late.
- Those without limits were also compared with expat. 31 differed. In the 12 that I read, expat accepted a document type, a bad version, a bad name or bad UTF-16, or refused a name that the fifth edition allows.
- Names, references, values, declarations, instructions and runs of `]`, `?` or CR of 40 MB each. None took a second. A record nested 1,000,000 deep was gathered, copied and dropped.
- About 4,000 hostile feeds for the demo, from a search for the most memory. The worst took 115 MB. That's within the 128 MB promised, and a little over the 112 MB that README.md reports.

### For the owner to decide
I saw each of these. They look deliberate, or are too small to call bugs.

1. **Indentation over 1 MiB isn't left out,** though the ticket gives no bound. With the option and a limit of 1,000, `<g>`, 1,048,576 LFs, `</g>` is an empty record. With one more LF it's too large, with a size of 1,048,610. This is NOTES.md's open question.
2. **`omit_indentation` can join words.** In `<g><b>Earl</b>`, LF, `<i>Grey</i></g>`, the record's text is `EarlGrey`. The ticket asks for that, but README.md only shows the case where the space stays. It matters for XHTML that's wrapped between inline elements.
3. **`record.namespace_of` can make an import quadratic.** Take `<a xmlns:z='u'>` nested 40,000 deep around 40,000 `<e/>`, which is 0.9 MB. Gathering each `e` and looking up `xml` once took 10.5 s, against 0.4 s for a quarter of that. Within the recommended depth of 1,000, a million records took 4 s, against 0.2 s at depth 1.
4. **The demo's output isn't one line for each title.** It prints a title's LFs and CRs as they are, so `<title>One`, LF, `two</title>` looks like two entries to a script.
5. **A document that declares windows-1252 or ISO-8859-15 is refused,** even if it's all ASCII. Older feeds and exports use those.
6. **With no limits set, one long name, value or reference is held whole.** A name of 40 MB took 122 MB. README.md says to set limits for strangers, but neither of its examples does.
7. **A misplaced colon in an element's name is located at the name.** `<a:b:c/>` fails at column 2, where NOTES.md says that an error about an element is at its `<`. `<p:a/>` and `<?p:q?>` fail at column 1.

### What's called proved
In a scratch copy, all 386 claims were still proved after each of these slips. README.md now says that those parts are only tested.

- Adding 1,000 to a record's size for every event, and not counting an event's own size once the record is over its limit.
- Giving each child record its parent's namespace declarations.
