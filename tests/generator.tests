// Generates documents for the other tests, most of them well formed or nearly so.
import sim
import xmlpull { Limits }

// There are few of each, so that prefixes often hide one another and attributes often clash.
const prefixes: List<Text> = ["", "", "p:", "q:"]
const locals: List<Text> = ["a", "b", "s"]

const attributes: List<Text> = [
  "x='1'",
  "y = \"'>\t\r\n&#10;\"",
  "p:x='&lt;'",
  "q:x=''",
  "q:y='€'",
  "xml:lang='en'",
  "xmlns='u'",
  "xmlns='v'",
  "xmlns=''",
  "xmlns:p='u'",
  "xmlns:p='v'",
  "xmlns:q='u'",
  "xmlns:q='&#118;'",
]

const contents: List<Text> = [
  "x",
  " ",
  "\r",
  "\n",
  "\n\t",
  "&#32;",
  "<![CDATA[\n]]>",
  "€😀",
  "]",
  "]]",
  ">",
  "&amp;",
  "&#13;",
  "&#x00000000000000001F600;",
  "<![CDATA[]]>",
  "<![CDATA[<&\r]]]>",
  "<!--<a>- -->",
  "<?p?>",
  "<?a_long_target_name '>??>",
]

const damage: List<Text> = [
  "",
  "<",
  ">",
  "/",
  "&",
  ";",
  "'",
  "\"",
  "=",
  ":",
  " ",
  "-",
  "--",
  "?",
  "!",
  "]]>",
  "#",
  "1",
  "x",
  "\u{1}",
  "\u{ffff}",
  "<a>",
  "</a>",
  "<!DOCTYPE a>",
  "<![CDATA[",
  " xmlns:p=''",
  " r:x=''",
]

pub fn pick(choices: [Text]) -> Str { choices[Sim.below(choices.size)] }

fn element(depth: Int, extra: Str = "") -> Text {
  name = "{pick(prefixes)}{pick(locals)}"
  var text = "<{name}{extra}"
  if extra.is_empty() {
    for _ in 0..Sim.below(4) { text.add(" {pick(attributes)}") }
  }

  if Sim.below(5) == 4 { return "{text}/>" }
  text.add(">")
  for _ in 0..Sim.below(6) {
    if depth < 3 and Sim.below(3) == 2 {
      text.add(element(depth + 1))
    } else {
      text.add(pick(contents))
    }
  }

  "{text}</{name}>"
}

// Half of them have a character replaced, or something put in.
pub fn any_document() -> Text {
  text = "{pick(["", "\r\n<!---->"])}{element(0, " xmlns:p='u' xmlns:q='v'")}{pick(["", " <?p?>"])}"
  if Sim.below(2) == 0 { return text }

  before = text.first_bytes(Sim.below(text.size))
  var after = text[before.size..]
  if Sim.below(2) == 1 { _ = after.next_char() }
  "{before}{pick(damage)}{after}"
}

pub fn any_local_name() -> Str { pick(locals) }

pub fn any_chunk_size() -> Int { 1 + Sim.below(50) }

// Each limit is either left out, or low enough that documents often break it.
pub fn any_limits() -> Limits {
  var limits = Limits {}
  if Sim.below(2) == 1 { limits.max_tag_bytes = 16 + Sim.below(40) }
  if Sim.below(2) == 1 { limits.max_depth = Sim.below(5) }
  if Sim.below(2) == 1 { limits.max_open_bytes = Sim.below(50) }
  limits
}

// Each run tries many documents, since one takes so little time.
pub const documents_per_run = 40
