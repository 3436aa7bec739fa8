# xmlpull

A pull parser for XML that's too large to hold in memory. You supply chunks of bytes and ask for the next event. It resolves namespaces and character references, and checks that the document is well formed.

Add it to a Stet program with `stet add PATH/TO/xmlpull local/xmlpull`. Your program's first `stet release` proves the package again, which takes about a minute.

```stet
import local/xmlpull { Parser }

fn main() {
  chunks = ["<shop xmlns:t='urn:tea'><ad><b>Buy!</b></ad><t:it", "em>Earl &amp; ", "Grey</t:item></shop>"]
  var parser = Parser.new(), pushed = 0, open_items = 0, text = ""
  loop {
    match parser.next() {
      :start(element) => {
        if element.name.matches("", "ad") { parser.skip() }
        if element.name.matches("urn:tea", "item") { open_items += 1 }
      }
      :text(piece) => if open_items > 0 { text.add(piece) }  // It can come in any number of pieces.
      :end(name) => if name.matches("urn:tea", "item") {
        open_items -= 1
        if open_items == 0 {
          Console.print(text)  // Earl & Grey
          text.clear()
        }
      }
      :need_input => {
        if chunks.get(pushed) is some(chunk) { parser.push(chunk) } else { parser.finish() }
        pushed += 1
      }
      :done => break
    }
  }
}
```

demo/main.stet is a program to start from. It prints the titles in an Atom feed of any size, reports any title that's over 1 MiB, and refuses any other document:

    stet build demo/main.stet -o tmp/titles
    tmp/titles < demo/feed.xml

## Importing records

Right after a start event, `gather` puts that element together as a record, unless it's larger than your limit. Either way, you know where it is and reading goes on.

```stet
import local/xmlpull { Parser, Record }

data Tea { id: Text, name: Text, grams: Int }

fn tea_of(record: Record) -> Tea? {
  Tea {
    id: try record.attribute("", "id"),
    name: (try record.child("", "name")).text(),
    grams: try (try record.child("", "grams")).text().trim().to_int(),
  }
}

fn main() {
  chunks = [
    "<teas>\n<tea id='1'><name>Earl <b>Grey</b></name><grams>125</grams></tea>\n<tea id='2'><na",
    "me>Assam</name><grams>lots</grams></tea>\n</teas>",
  ]
  var parser = Parser.new(), pushed = 0
  loop {
    match parser.next() {
      :start(element) => if element.name.matches("", "tea") { parser.gather(10_000) }
      :end(_) => match parser.take_gathered() {
        some(:record(record)) => if tea_of(record) is some(tea) {
          Console.print("{tea.id}: {tea.name}, {tea.grams} g")  // 1: Earl Grey, 125 g
        } else {
          Log.line("line {record.position.line}: a field is missing or wrong")  // line 3: …
        }
        some(:too_large(large)) => Log.line("line {large.position.line}: this tea is too large")
        none => {}
      }
      :text(_) => {}
      :need_input => {
        if chunks.get(pushed) is some(chunk) { parser.push(chunk) } else { parser.finish() }
        pushed += 1
      }
      :done => break
    }
  }
}
```

A record's size is in bytes of UTF-8, and may equal the limit. Each element counts 32 plus its name, each attribute or namespace declaration counts 32 plus its name and its value, and text counts its bytes. An error or a `skip` before the element's end leaves no outcome.

## Leaving out indentation

`Parser.new(omit_indentation: true)`, or `Parser.new(limits, omit_indentation: true)`, leaves out the line ends and spaces between the tags of an indented document. It's off unless you ask for it.

- Indentation is the text between one tag and the next, if it's all spaces, tabs, line feeds and carriage returns, and includes a line feed. It gives no event, isn't a child in a record, and adds nothing to a record's size.
- Any other text arrives whole, with the white space at its ends. So the space in `<b>Earl</b> <i>Grey</i>` stays.
- What counts is the text once it's joined. Comments and processing instructions don't divide it, and references, CDATA and `xml:space` make no difference. Text that an error cuts short is judged by what there is of it.
- White space waits while it may yet be indentation. Start and end events, positions and errors are the same as without the option.
- **Indentation that's over 1 MiB isn't left out.** It arrives whole, and counts in a record, like any other text. Otherwise the parser would have to hold any amount of white space, in case other text followed it.

## The calls

| Call | What it does |
|-|-|
| `Parser.new(limits, omit_indentation)` | Starts a document. Either argument can be left out. |
| `push(chunk)` | Adds bytes. A chunk can end anywhere, even inside a character. |
| `finish()` | Says that there are no more chunks. |
| `next()` | Returns `:start(element)`, `:text(piece)`, `:end(name)`, `:need_input` or `:done`. Or it fails with an `Error`, which has a `problem` and a `position`, and prints as `line 2, column 3: document type declarations are refused`. |
| `skip()` | Skips the rest of the innermost open element, so that the next event is its end. What's skipped is still checked. |
| `gather(limit)` | Right after a start event, gathers that element. As with a skip, the next event is its end. `can_gather()` says whether it's the right time. |
| `take_gathered()` | After that end, returns `:record(record)`, or `:too_large(large)` with the element's `position` and full `size`. It gives each outcome once. |
| `position()` | Returns the `line` and `column` of the tag's `<`, if `next` last returned a start or an end. Otherwise there's none. |
| `depth()` | Counts the open elements. |
| `namespace_of(prefix)` | Resolves a prefix that's inside a value, as in `xsi:type="p:T"`. |
| `name.matches(namespace, local)` | Recognizes a name, whatever its prefix. A name also has `namespace()`, `prefix` and `local`. |
| `element.attribute(namespace, local)` | Finds a value in `element.attributes`. An attribute without a prefix has the namespace `""`. |
| `record.attribute(namespace, local)` | Does the same for a record, which has a `name`, `attributes`, a `position` and `children`. Each child is `:text(text)` or `:record(record)`. |
| `record.child(namespace, local)` | Finds the first direct child with that name. `children_named` lists them all. |
| `record.text()` | Joins all the text beneath a record. |
| `record.namespace_of(prefix)` | Returns what a prefix meant there, however far the parser has moved on. It looks once in each enclosing element that has declarations. |

An error can come after many events, so don't commit to what you've read until `:done`. Calling `push` after `finish`, `skip` with no element open, or `gather` at any other time than right after a start, is a bug in the caller and panics.

It reads UTF-8, UTF-16, ISO-8859-1 and US-ASCII. CDATA sections are text, and comments and processing instructions are dropped. A download that's cut off is reported as ending too soon, even if that's in the middle of a character.

On one core, a 230 MB feed took 2 seconds and under 1 MB of memory. Memory goes to the chunks that you've pushed ahead, the longest tag, and each open element's name and namespace declarations. `omit_indentation` also holds up to 1 MiB of white space.

By default there's no limit on those, so for documents from strangers, pass something like `Limits { max_tag_bytes: 1 << 20, max_depth: 1000, max_open_bytes: 1 << 20 }`, and push a chunk only when you're asked for one. Under those limits, the worst hostile document that we measured took 95 MB. None of them limits text that you join yourself, so gather it instead. A record can take some 17 times its size in memory, and shares the declarations around it. The demo's worst, with its titles of 1 MiB, was 126 MB.

`max_open_bytes` counts the open elements' names, and the names and values of their namespace declarations, so `<a xmlns:p='urn:x'>` holds 13 bytes. Without it the other two limits multiply, and a hostile document can take about ten times their product.

Time is in proportion to a document's length, however long its tags are and however it's cut. A JavaScript build has one exception, since node is slow to tell very long keys apart: hundreds of different prefixes or namespaces of over 16 KB each, all in force at once. 1,200 of them, in 20 MB, took 5 seconds, and twice as many took 23. Set the limits above to rule that out, or use a native build.

## What's proved

src/plain/ defines what a whole document means, with no chunks and none of the parser's code. The parser is proved to agree with it (see proved.stet, and the claims on `next`, `skip` and `gather`), so:

- Once adjacent text is joined, you get the same events however the input is cut, and however you mix `push` and `next`. That includes the events before an error.
- You get `:done` exactly when the document is well formed and within `max_depth` and `max_open_bytes`, whatever you skip or gather. So a document type declaration is refused, and so is `<a></b>`.
- A start event has all of its tag's attributes apart from namespace declarations, in order and with their values. A tag is refused if two of them resolve to the same name.
- Each `xmlns` attribute declares its prefix until its element ends, and each name has the namespace of the nearest declaration. An attribute without a prefix has none.
- `skip` drops the rest of the element and nothing else. After `gather`, you get the same events as after `skip`.
- An element that's gathered to its end has an outcome. If that's a record, its children are exactly the elements, attributes and text that the events inside it would have given, however the input is cut.
- The names, attributes and text inside a record never count more than your limit, and the size that's reported for a larger element is over it.
- After `finish`, reading comes to `:done` or an error.
- All of that also holds with `omit_indentation`. It leaves out each indentation of up to 1 MiB, and never loses or changes a start, an end or any other text.

That proof stops in three places.

- It covers UTF-8 and UTF-16. It leaves out a document whose XML declaration names an encoding other than the one that its first bytes show, so ISO-8859-1, US-ASCII and the refusal of a wrong or unknown encoding are only tested.
- If you set `max_tag_bytes`, it allows a `:tag_too_long` error at any point, after events that are right as far as they go. With `omit_indentation`, it also allows any white space just before that error. That it comes at just the tags that are too long is only tested.
- It says whether there's an error, and after which events, but not which problem is reported or where.

These are proved for every document, in any encoding, with any limits, and with or without `omit_indentation`:

- Every end event has the name of the latest unclosed start event, and none is unclosed at `:done`, in whatever order you push, skip, gather and ask for events (`ends_match_starts` in proved.stet).
- No start event has two attributes with the same namespace and local name.
- The open elements, including any that are being skipped, never hold more than `max_open_bytes`.
- `namespace_of` returns what the nearest declaration among the open elements says, leaving out those that are being skipped.
- `matches` compares just the namespace and the local name, and `attribute` finds the attribute that matches.
- You get a record exactly when the size that the parser counts is within your limit, and once it's over, none of the record is kept. That it counts the right total is only tested, so the proof would let it call an element too large that isn't.
- A record's text children are never empty or next to each other. `attribute`, `child`, `children_named` and `text` return what the table above says.
- A record is made with the declarations in force at its start tag, and its `namespace_of` returns the nearest one. That it still has them when you get it is only tested.
- After `skip` or `gather`, you get nothing but `:need_input` or an error until the element's end.
- Once `next` has failed, it always fails with the same problem and position, and what you push isn't kept.
- Turning a place in the text into a line and a column counts all the text before it, however long ago that was read. Choosing the place for an error, an event or a record is only tested.
- `next` never loops forever. Apart from the checks below, no document can take an index, a slice or a sum in this package out of range.

## What's checked at run time

These aren't proved. If one fails, the parser panics.

- That you don't `push` after `finish`, `skip` with no element open, or `gather` unless `can_gather()`.
- That an error's or a tag's offset is inside the text, and that `gather` can read its start tag a second time.
- That a line, a column and the size of a tag's attributes are under 2^56, and an element's size under 2^63.

## What's only tested

- That src/plain/ says what the XML standards do. The parser is compared with a separate plain reader (tests/model.tests), and with expat on 100,000 generated documents (test/expat.py). The characters that are allowed in names, text and references are checked against the standard's lists (tests/characters.tests).
- Which problem is reported and where, and that those are the same however the input is cut and whatever you skip or gather, with any limits. Generated and damaged documents are read in chunks of many sizes, and tests/positions.tests has errors far into long ones.
- That `omit_indentation` changes no position or error, and that white space which `:tag_too_long` cuts short is judged by what there is of it. Generated and damaged documents are read with it and without it (tests/generated.tests). That it holds back only what may yet be indentation is tested on examples (tests/indentation.tests).
- That a gathered element's own name and attributes are those of its start event, and that its size is counted right. Generated documents are compared with plain reading and with the separate reader (tests/generated.tests).
- That each record keeps its own element's declarations (tests/records.tests).
- That an error or a `skip` leaves no outcome, and that an outcome is only given once (tests/gathering.tests).
- The positions of events and records, and when there's none (tests/positions.tests and tests/known_answers.tests).
- That a document which is cut off inside a character gets the error that it would without that part (tests/generated.tests). That it's never done is proved, as above.
- That a document in ISO-8859-1 says the same under each of that encoding's names (tests/generated.tests).
- The encodings that the proof leaves out. A few examples in proved.stet check that it doesn't leave out ordinary documents.
- That `max_tag_bytes` refuses every tag that's longer, and no other (tests/known_answers.tests). The proof would let the parser ignore it.
- That a tag which breaks `max_open_bytes` and is also wrong in another way gets the other error (tests/open_bytes.tests).
- That an event is available as soon as its last byte has been pushed. The proof would let the parser wait until `finish`.
- That memory stays flat on long documents, and that awkward ones aren't slow, also when you gather and ask for every position, or omit indentation (test/large.py).
- That long tags aren't slow in a JavaScript build (test/javascript.py).
- That a program which imports the package can be released (slow/release.py). That takes minutes and the gate doesn't run it, so run it after changing the code or a claim.
- That the limits recommended above keep the demo's memory under 128 MB, even if it omitted indentation (test/strangers.py), and still let honest feeds through (demo/main.tests).
- That the demo and the two examples above are right (demo/main.tests and test/readme.py).
