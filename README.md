# xmlpull

This package reads XML that's too large to hold in memory, such as a feed or a data export. You push chunks of bytes and ask for the next event, which is a start tag, some text or an end tag. It resolves namespaces and character references, checks that the document is well formed, and refuses document type declarations. It reads UTF-8, UTF-16, ISO-8859-1 and US-ASCII.

Add it to a Stet program with `stet add PATH/TO/xmlpull local/xmlpull`. Your program's first `stet release` proves the package again, which takes about a minute.

## Reading events

This program prints the text of each item in a shop, and skips the ads.

```stet
import local/xmlpull { Limits, Parser }

fn main() {
  chunks = ["<shop xmlns:t='urn:tea'><ad><b>Buy!</b></ad><t:it", "em>Earl &amp; ", "Grey</t:item></shop>"]
  limits = Limits { max_tag_bytes: 1 << 20, max_depth: 1000, max_open_bytes: 1 << 20 }
  var parser = Parser.new(limits), pushed = 0, open_items = 0, text = ""
  loop {
    match parser.next() {
      :start(element) => {
        if element.name.matches("", "ad") { parser.skip() }
        if element.name.matches("urn:tea", "item") { open_items += 1 }
      }
      :text(piece) => if open_items > 0 { text.add(piece) }  // It can come in any number of pieces.
      :end(name) => if name.matches("urn:tea", "item") {
        open_items -= 1
        if open_items == 0 {
          Console.print(text)  // Earl & Grey
          text.clear()
        }
      }
      :need_input => {
        if chunks.get(pushed) is some(chunk) { parser.push(chunk) } else { parser.finish() }
        pushed += 1
      }
      :done => break
    }
  }
}
```

CDATA sections arrive as text, and comments and processing instructions are dropped. An error can come after many events, so don't commit to what you've read until `:done`. A download that's cut off is reported as ending too soon, even if that's in the middle of a character.

## Documents from strangers

There are no limits unless you set them, so a hostile document could make the parser use all of your memory. The example's three limits prevent that, as long as you only push a chunk when you're asked for one.

- `max_tag_bytes` limits the length of one tag.
- `max_depth` limits how many elements are open at once.
- `max_open_bytes` limits the open elements' names, and the names and values of their namespace declarations, so `<a xmlns:p='urn:x'>` counts 13 bytes. Without it the other two multiply, and a document can take about ten times their product.

None of them limits text that you join yourself, as the example does. To limit that too, gather it as a record.

## Importing records

Right after a start event, `gather` puts that element together as a record, unless it's larger than your limit. Either way, you know where it is and reading goes on.

```stet
import local/xmlpull { Limits, Parser, Record }

data Tea { id: Text, name: Text, grams: Int }

fn tea_of(record: Record) -> Tea? {
  Tea {
    id: try record.attribute("", "id"),
    name: (try record.child("", "name")).text(),
    grams: try (try record.child("", "grams")).text().trim().to_int(),
  }
}

fn main() {
  chunks = [
    "<teas>\n<tea id='1'><name>Earl <b>Grey</b></name><grams>125</grams></tea>\n<tea id='2'><na",
    "me>Assam</name><grams>lots</grams></tea>\n</teas>",
  ]
  limits = Limits { max_tag_bytes: 1 << 20, max_depth: 1000, max_open_bytes: 1 << 20 }
  var parser = Parser.new(limits), pushed = 0
  loop {
    match parser.next() {
      :start(element) => if element.name.matches("", "tea") { parser.gather(10_000) }
      :end(_) => match parser.take_gathered() {
        some(:record(record)) => if tea_of(record) is some(tea) {
          Console.print("{tea.id}: {tea.name}, {tea.grams} g")  // 1: Earl Grey, 125 g
        } else {
          Log.line("line {record.position.line}: a field is missing or wrong")  // line 3: …
        }
        some(:too_large(large)) => Log.line("line {large.position.line}: this tea is too large")
        none => {}
      }
      :text(_) => {}
      :need_input => {
        if chunks.get(pushed) is some(chunk) { parser.push(chunk) } else { parser.finish() }
        pushed += 1
      }
      :done => break
    }
  }
}
```

A record's size is in bytes of UTF-8, and may equal the limit. Each element counts 32 plus its name as it's written. Each attribute or namespace declaration counts 32 plus its name and its resolved value, and text counts its bytes. An error or a `skip` before the element's end leaves no outcome.

## Leaving out indentation

`Parser.new(limits, omit_indentation: true)` leaves out the line ends and spaces between the tags of an indented document. They give no event, aren't children in a record and add nothing to its size. Start and end events, positions and errors stay the same.

**Use it for data, and not for prose, since it can run words together.** If a line ends with `<b>Earl</b>` and the next begins with `<i>Grey</i>`, the text that you get is `EarlGrey`.

- Indentation is the text between one tag and the next, if it's all spaces, tabs, line feeds and carriage returns, and includes a line feed. Any other text arrives whole, so the space in `<b>Earl</b> <i>Grey</i>` stays.
- What counts is the text once it's joined. Comments and processing instructions don't divide it, and references, CDATA and `xml:space` make no difference. Text that an error cuts short is judged by what there is of it.
- White space is held back while it may yet be indentation. To bound that memory, indentation that's over 1 MiB isn't left out, and is like any other text.

## The calls

| Call | What it does |
|-|-|
| `Parser.new(limits, omit_indentation)` | Starts a document. Either argument can be left out. |
| `push(chunk)` | Adds bytes. A chunk can end anywhere, even inside a character. |
| `finish()` | Says that there are no more chunks. |
| `next()` | Returns `:start(element)`, `:text(piece)`, `:end(name)`, `:need_input` or `:done`. Or it fails with an `Error`, which has a `problem` and a `position`, and prints as `line 2, column 3: document type declarations are refused`. |
| `skip()` | Skips the rest of the innermost open element, so that the next event is its end. What's skipped is still checked. |
| `gather(limit)` | Right after a start event, gathers that element. As with a skip, the next event is its end. `can_gather()` says whether it's the right time. |
| `take_gathered()` | After that end, returns `:record(record)`, or `:too_large(large)` with the element's `position` and full `size`. It gives each outcome once. |
| `position()` | Returns the `line` and `column` of the tag's `<`, if `next` last returned a start or an end. Otherwise there's none. |
| `depth()` | Counts the open elements. |
| `namespace_of(prefix)` | Resolves a prefix that's inside a value, as in `xsi:type="p:T"`. |
| `name.matches(namespace, local)` | Recognizes a name, whatever its prefix. A name also has `namespace()`, `prefix` and `local`. |
| `element.attribute(namespace, local)` | Finds a value in `element.attributes`. An attribute without a prefix has the namespace `""`. |
| `record.attribute(namespace, local)` | Does the same for a record, which has a `name`, `attributes`, a `position` and `children`. Each child is `:text(text)` or `:record(record)`. |
| `record.child(namespace, local)` | Finds the first direct child with that name. `children_named` lists them all. |
| `record.text()` | Joins all the text beneath a record. |
| `record.namespace_of(prefix)` | Returns what a prefix meant there, however far the parser has moved on. It looks once in each enclosing element that has declarations. |

Adjacent text in a record is one child, which is never empty. Calling `push` after `finish`, `skip` with no element open, or `gather` at any other time than right after a start, is a bug in the caller and panics.

## The demo

demo/main.stet is a program to start from. It prints the titles in an Atom feed of any size, reports any title that's over 1 MiB, and refuses any other document:

    stet build demo/main.stet -o tmp/titles
    tmp/titles < demo/feed.xml

It prints a title's line ends and control characters as they are. So one title can take several lines, and a stranger's feed can send commands to your terminal.

## Time and memory

On one core, a 230 MB feed took 2 seconds and under 1 MB of memory. Memory goes to the chunks that you've pushed ahead, the longest tag, the open elements, any white space that's held back, and records. A record can take some 17 times its size, and shares the declarations around it. Under the limits above, the worst hostile document that we measured took 95 MB, and the worst for the demo, with its titles of 1 MiB, took 126 MB.

Time is in proportion to a document's length, however long its tags are and however it's cut, even if you gather every record or ask for every position. A JavaScript build has one exception, since node is slow to tell very long keys apart. That's when hundreds of different prefixes or namespaces, of over 16 KB each, are in force at once: 1,200 of them took 5 seconds, and twice as many took 23. The limits above rule that out.

## What's proved, and what's only tested

src/plain/ defines what a whole document means, with no chunks and none of the parser's code, and the parser is proved to agree with it (see proved.stet). That the definition says what the XML standards do is only tested, against a separate plain reader, the standard's lists of characters, and expat on 100,000 generated documents.

The proof of agreement has two gaps, and only tests cover them:

- It leaves out a document that declares an encoding other than the one that its first bytes show. So it covers UTF-8 and UTF-16, but not ISO-8859-1, US-ASCII or the refusal of a wrong encoding.
- If you set `max_tag_bytes`, it allows a `:tag_too_long` error at any point, and with `omit_indentation`, any white space just before that error. It would also let the parser ignore that limit.

Within those bounds, this is how each part stands.

| Part | What's proved | What's only tested |
|-|-|-|
| Events | Once adjacent text is joined, you get the document's events, however it's cut. Every end matches the latest unclosed start. | Each event comes as soon as its last byte is pushed. |
| Names | Each prefix means what its nearest declaration says. A start event has all of its tag's ordinary attributes, and no two have the same namespace and local name. | |
| Errors | You get `:done` exactly when the document is well formed and within `max_depth` and `max_open_bytes`, whatever you skip or gather. An error never changes once you've had it. | The right problem is reported, and it's the same however you cut, skip, gather or omit indentation. |
| Positions | A place in the text is turned into the right line and column. | The right place is chosen for each error, event and record. |
| Skipping | `skip` and `gather` drop the rest of the element from the events, and nothing else. | |
| Records | An element that's gathered to its end has an outcome. A record's children are exactly the events inside it, and their names, attributes and text never count more than your limit. A record's calls answer correctly from what it holds. | A record has its own element's name, attributes and declarations. Its size is added up right, so one that fits is never called too large. An outcome is given once, and never after an error or a skip. |
| Indentation | `omit_indentation` leaves out each indentation of up to 1 MiB, and never loses or changes anything else. | White space is only held back while it may be indentation. |
| Time and memory | `next` never loops forever, and the open elements never hold more than `max_open_bytes`. | Time is linear, memory stays flat on long documents, and the limits above keep the demo under 128 MB. |

It's also proved that no document can take an index, a slice or a sum in this package out of range, apart from a few checks that are made at run time and panic if they fail. Those are that an error's or a tag's place is inside the text, that `gather` can read its tag a second time, that lines, columns and a tag's attributes count under 2^56, and that an element's size is under 2^63.

The demo and the examples on this page are only tested. So is releasing a program that imports the package. `python3 slow/release.py` does that, and since it takes minutes, `stet test --scripts` leaves it out. Run it after you change the code or a claim.
