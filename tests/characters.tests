// Which characters XML allows, and where. A slip here could be about one character, so each is
// tried.
import ./helpers { Fed }

// The first and last of each range in productions 2, 4 and 4a of XML 1.0 (fifth edition).
const chars: List<(Int, Int)> = [
  (0x9, 0xA),
  (0xD, 0xD),
  (0x20, 0xD7FF),
  (0xE000, 0xFFFD),
  (0x10000, 0x10FFFF),
]

// The colon is left out, since namespaces give it a meaning of its own.
const name_start_chars: List<(Int, Int)> = [
  (0x41, 0x5A),
  (0x5F, 0x5F),
  (0x61, 0x7A),
  (0xC0, 0xD6),
  (0xD8, 0xF6),
  (0xF8, 0x2FF),
  (0x370, 0x37D),
  (0x37F, 0x1FFF),
  (0x200C, 0x200D),
  (0x2070, 0x218F),
  (0x2C00, 0x2FEF),
  (0x3001, 0xD7FF),
  (0xF900, 0xFDCF),
  (0xFDF0, 0xFFFD),
  (0x10000, 0xEFFFF),
]

const later_name_chars: List<(Int, Int)> = [
  (0x2D, 0x2E),
  (0x30, 0x39),
  (0xB7, 0xB7),
  (0x300, 0x36F),
  (0x203F, 0x2040),
]

fn is_in(ranges: [(Int, Int)], code: Int) -> Bool {
  ranges.any(((first, last)) => first <= code <= last)
}

// All of the first plane. The others are allowed or refused whole, so just their ends are here.
fn codes() -> List<Int> {
  ends = List.filled_by(16, n => (n + 1) << 16).flat_map(first => [first, first + 0xFFFF])
  List.filled_by(0x10000, code => code) + ends
}

// Returns the characters that the parser takes and shouldn't, or refuses and shouldn't.
fn misjudged(allowed: [(Int, Int)], document: fn(Char) -> Text) -> List<Int> {
  codes().filter(code => {
    Char.of(u32(code)) is some(c) and is_accepted(document(c)) != is_in(allowed, code)
  })
}

fn is_accepted(document: Str) -> Bool { Fed.new(document).read_all().error is none }

test "a name starts with exactly the characters that XML lists" {
  before = each("", "p:")
  expect misjudged(name_start_chars, c => "<{before}{c}a xmlns:p='u'/>") == []
}

test "a name goes on with exactly the characters that XML lists" {
  expect misjudged(name_start_chars + later_name_chars, c => "<a{c}b/>") == []
}

test "a document can hold exactly the characters that XML lists" {
  expect misjudged(chars, c => "<a><![CDATA[{c}]]></a>") == []
}

test "a reference can stand for exactly the same ones" {
  expect codes().filter(code => is_accepted("<a>&#{code};</a>") != is_in(chars, code)) == []
}
