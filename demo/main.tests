import system { FakeLog, FakeStdin, FakeStdout }

const feed: [u8] = embed "feed.xml"

with Log = FakeLog.new()

// Returns the exit code and the output.
fn run(input: [u8]) -> (u8, Text) {
  var stdout = FakeStdout.new()
  code = with Console = edit stdout, Stdin = FakeStdin.new(input) { main() }
  (code, stdout.out.utf8_lossy())
}

test "only the entries' own titles are printed" {
  expect run(feed) == (0, "Fish & chips at the café\nTides < 2 m this week\n")
}

test "a feed that's cut off is an error, and half a title isn't printed" {
  end = feed.find_bytes(" this week") else panic("the feed has this title")
  expect run(feed[..end]) == (1, "Fish & chips at the café\n")
}

// A title's tag counts 37.
fn feed_with_title(size: Int) -> Text {
  entries =
    ["One", "x".repeat(size - 37), "Three"].map(text => "<entry><title>{text}</title></entry>")
  "<feed xmlns='{atom}'>\n{entries.join("\n")}\n</feed>"
}

test "a title of 1 MiB is printed" {
  expect run(feed_with_title(1 << 20)) == (0, "One\n{"x".repeat((1 << 20) - 37)}\nThree\n")
  expect Log.lines.is_empty()
}

test "a larger title is reported, and the rest are printed" {
  expect run(feed_with_title((1 << 20) + 1)) == (1, "One\nThree\n")
  expect Log.lines == ["line 3, column 8: this title's size is 1048577, which is over 1 MiB"]
}

test "an empty title is an empty line" {
  expect run("<feed xmlns='{atom}'><entry><title/></entry></feed>") == (0, "\n")
}

test "a title's line ends and control characters are printed as they are" {
  entries = ["One\ntwo", "a&#13;&#x9b;b"].map(text => "<entry><title>{text}</title></entry>")
  expect run("<feed xmlns='{atom}'>{entries.join("")}</feed>") == (0, "One\ntwo\na\r\u{9b}b\n")
}

test "an entry can embed a picture" {
  picture = "<img src='{"data:image/png;base64,".pad_end(200_000, 'A')}'/>"
  first = "<entry><title>One</title><content>{picture}</content></entry>"
  second = "<entry><title>Two</title></entry>"
  expect run("<feed xmlns='{atom}'>{first}{second}</feed>") == (0, "One\nTwo\n")
}

type TagBytes = Int where 16 <= it <= 1 << 20
type Depth = Int where 3 <= it <= 1000

// Lower limits would be an easy way to pass test/strangers.py, but they'd refuse honest feeds.
test "a feed is read with any tag up to 1 MiB, at any depth up to 1000" (
  size: TagBytes,
  depth: Depth,
) {
  tag = "{"<img src='".pad_end(size - 3, 'A')}'/>"
  content = "{"<div xmlns='urn:x'>".repeat(depth - 3)}{tag}{"</div>".repeat(depth - 3)}"
  expect run("<feed xmlns='{atom}'><entry>{content}<title>One</title></entry></feed>")
    == (0, "One\n")
}

test "RSS is refused, and so is a feed without a namespace" {
  (root, document) = each(
    ("rss", `<rss version="2.0"><channel><item><title>One</title></item></channel></rss>`),
    ("feed", "<feed><entry><title>One</title></entry></feed>"),
  )

  expect run(document) == (1, "")
  expect Log.lines == ["error: this isn't an Atom feed: its root is {root}, which has no namespace"]
}

test "an empty Atom feed is read" {
  expect run("<a:feed xmlns:a='http://www.w3.org/2005/Atom'/>") == (0, "")
  expect Log.lines.is_empty()
}

test "whatever the root is, an entry is either printed or refused with the reason" {
  local = each("feed", "Feed", "feeds", "entry", "rss")
  namespace = each(atom, "{atom}/", atom.lower_ascii(), "http://purl.org/atom/ns#", "")
  (name, declarations) = each(
    (local, "xmlns='{namespace}' xmlns:p='{atom}'"),
    ("p:{local}", "xmlns='{atom}' xmlns:p='{namespace}'"),
  )

  if name != local and namespace.is_empty() { return }  // A prefix has to have a namespace.
  outcome = run("<{name} {declarations}><entry xmlns='{atom}'><title>One</title></entry></{name}>")
  if local == "feed" and namespace == atom {
    expect outcome == (0, "One\n")
  } else {
    expect outcome == (1, "")
    reason = Log.lines.join("\n")
    expect reason.contains("this isn't an Atom feed: its root is {name},")
    expect reason.contains(if namespace.is_empty() { "no namespace" } else { namespace })
  }
}
