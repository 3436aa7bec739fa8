import xmlpull { Error, Limits, Parser }
import ./helpers { parsed }

const short_tags = Limits { max_tag_bytes: 20 }

test "a tag can be exactly as long as the limit" {
  expect parsed("<a><b c='123456789é'/></a>", limits: short_tags) == "<a><b c=123456789é></b></a>"
  expect parsed("<a><b c='1234567890é'/></a>", limits: short_tags)
    == "<a>!line 1, column 4: this markup is longer than max_tag_bytes, which is 20"
}

test "the limit covers everything that has to be held whole" {
  long = "0".repeat(30)
  markup = each("<b{long}/>", "</a{" ".repeat(30)}>", "&#{long}65;", "<?p{long}?>")
  expect parsed("<a>x{markup}</a>", limits: short_tags)
    == "<a>[x]!line 1, column 5: this markup is longer than max_tag_bytes, which is 20"

  expect parsed("<?xml version='1.0' ?><a/>", limits: short_tags)
    == "!line 1, column 1: this markup is longer than max_tag_bytes, which is 20"
}

test "the limit doesn't cover what's read in pieces" {
  long = "é]&amp;".repeat(10)
  document = "{" ".repeat(50)}<a>{long}<![CDATA[{long}]]><!--{long}--><?p {long}?></a>"
  expect parsed(document, limits: short_tags) == "<a>[{"é]&".repeat(10)}{long}]</a>"
}

test "a tag that never ends is refused as soon as it's too long" {
  var parser = Parser.new(short_tags)
  parser.push("<a b='12345678901234")
  expect parser.next() is :need_input
  parser.push("5")
  expect parser.next() fails Error { problem: :tag_too_long(20), .. }
}

test "part of a last character doesn't count toward the limit" {
  limits = Limits { max_tag_bytes: 16 }
  expect parsed(concat(["<t a='1234567890", [0xc3]]), limits: limits)
    == "!line 1, column 17: the document ends too soon"

  expect parsed(concat(["<t a='12345678901", [0xc3]]), limits: limits)
    == "!line 1, column 1: this markup is longer than max_tag_bytes, which is 16"
}

test "elements can be nested exactly as deep as the limit, even while skipping" {
  limits = Limits { max_depth: 2 }
  refusal = "!line 1, column 7: this element is nested deeper than max_depth, which is 2"
  expect parsed("<a><b/><b/></a>", limits: limits) == "<a><b></b><b></b></a>"
  expect parsed("<a><b><c/></b></a>", limits: limits) == "<a><b>{refusal}"
  expect parsed("<a><b><c/></b></a>", "a", limits) == "<a>{refusal}"
}
