# xmlpull

A pull parser for XML that's too large to hold in memory. You supply chunks of bytes and ask for the next event. It resolves namespaces and character references, and checks that the document is well formed.

Add it to a Stet program with `stet add PATH/TO/xmlpull local/xmlpull`.

```stet
import local/xmlpull { Parser }

fn main() {
  chunks = ["<shop xmlns:t='urn:tea'><ad><b>Buy!</b></ad><t:it", "em>Earl &amp; ", "Grey</t:item></shop>"]
  var parser = Parser.new(), pushed = 0, text = ""
  loop {
    match parser.next() {
      :start(element) => if element.name.matches("", "ad") { parser.skip() }
      :text(piece) => text.add(piece)  // Text can come in any number of pieces.
      :end(name) => {
        if name.matches("urn:tea", "item") { Console.print(text) }  // Earl & Grey
        text.clear()
      }
      :need_input => {
        if chunks.get(pushed) is some(chunk) { parser.push(chunk) } else { parser.finish() }
        pushed += 1
      }
      :done => break
    }
  }
}
```

demo/main.stet is a program to start from. It prints the titles in an Atom feed of any size:

    stet build demo/main.stet -o tmp/titles
    tmp/titles < demo/feed.xml

## The calls

| Call | What it does |
|-|-|
| `Parser.new(limits)` | Starts a document. The limits can be left out. |
| `push(chunk)` | Adds bytes. A chunk can end anywhere, even inside a character. |
| `finish()` | Says that there are no more chunks. |
| `next()` | Returns `:start(element)`, `:text(piece)`, `:end(name)`, `:need_input` or `:done`. Or it fails with an `Error`, which has a `problem` and a `position`, and prints as `line 2, column 3: document type declarations are refused`. |
| `skip()` | Skips the rest of the innermost open element, so that the next event is its end. What's skipped is still checked. |
| `depth()` | Counts the open elements. |
| `namespace_of(prefix)` | Resolves a prefix that's inside a value, as in `xsi:type="p:T"`. |
| `name.matches(namespace, local)` | Recognizes a name, whatever its prefix. A name also has `namespace()`, `prefix` and `local`. |
| `element.attribute(namespace, local)` | Finds a value in `element.attributes`. An attribute without a prefix has the namespace `""`. |

An error can come after many events, so don't commit to what you've read until `:done`. Calling `push` after `finish`, or `skip` with no element open, is a bug in the caller and panics.

It reads UTF-8, UTF-16, ISO-8859-1 and US-ASCII. CDATA sections are text, and comments and processing instructions are dropped.

Memory goes to the chunks that you've pushed ahead, the longest tag and the open elements. By default there's no limit on those, so for documents from strangers, pass something like `Limits { max_tag_bytes: 1 << 20, max_depth: 1000 }`. On one core, a 230 MB feed took 2 seconds and under 1 MB of memory.

## What's proved

- Every end event has the name of the latest unclosed start event, and none is unclosed at `:done`, in whatever order you push, skip and ask for events (proved.stet).
- No start event has two attributes with the same namespace and local name.
- Each name in a start event has the namespace of its prefix's latest binding, apart from an attribute without a prefix, which has none. An element's bindings end with it. Turning `xmlns` attributes into bindings is only tested.
- After `skip`, you get nothing but `:need_input` or an error until the element's end.
- Once `next` has failed, it always fails.
- `next` never loops forever, and no document can take an index, a slice or a sum in this package out of range. Two things are checked at run time instead: that an error's offset is inside the text, and that a line or column is under 2^56.

## What's only tested

- That the joined events and the error are the same however the input is cut. Generated and damaged documents are read in chunks of many sizes.
- That exactly the well-formed documents are accepted, with the right text, names and values. The parser is compared with a plain reader (tests/model.tests), and with expat on 100,000 generated documents (test/expat.py).
- The refusal of document types, the positions of errors, the encodings and the limits.
- That memory stays flat on long documents, and that awkward ones aren't slow (test/large.py).
