#!/usr/bin/env python3
"""Releases programs as a user would, each in a new project that has just added the package. Run it
from the project's top, after any change to the package. It takes a minute or two for each program.

A release proves the package's claims again, for the code that the program reaches and without
proofs/found/, so a proof can pass here and fail there.
"""
import subprocess
import sys

sys.path.insert(0, "test")
from support import new_importer, readme_examples, stet

EXAMPLE, IMPORTER = readme_examples()

# These reach the least and the most of the package that a program can.
FEWEST_CALLS = """import local/xmlpull { Parser }

fn main() {
  var parser = Parser.new()
  Console.print("{parser.next() is :need_input}")
}
"""

EVERY_CALL = r"""import local/xmlpull { Limits, Parser, xml_namespace }

fn main() {
  limits = Limits { max_tag_bytes: 1 << 20, max_depth: 1000, max_open_bytes: 1 << 20 }
  var parser = Parser.new(limits, omit_indentation: true)
  parser.push("<a xmlns='u'>\n<b xml:lang='en'><c>x</c></b>\n<d e='f'>y</d></g>")
  parser.finish()
  loop {
    event = parser.next() catch error { return Console.print("{error}") }
    if event is :start(element) {
      if element.name.matches("u", "b") and parser.can_gather() { parser.gather(1000) }
      if element.attribute("", "e") is some(value) and parser.position() is some(at) {
        Console.print("{element.name} {value} {at.line} {parser.depth()}")
        Console.print("{element.name.namespace()} {parser.namespace_of("") else ""}")
        parser.skip()
      }
    }

    if parser.take_gathered() is some(:record(record)) {
      Console.print("{record.attribute(xml_namespace, "lang") else ""} {record.text()}")
      Console.print("{record.children_named("u", "c").size} {record.child("u", "d") is none}")
      Console.print(record.namespace_of("") else "")
    }
  }
}
"""

EVERY_ANSWER = "en x\n1 true\nu\nd f 3 2\nu u\nline 3, column 15: expected the end tag </a>\n"

# Each has a name, its source and what it prints.
PROGRAMS = [
    ("the first example", EXAMPLE, "Earl & Grey\n"),
    ("the second example", IMPORTER, "1: Earl Grey, 125 g\n"),
    ("the fewest calls", FEWEST_CALLS, "true\n"),
    ("every call", EVERY_CALL, EVERY_ANSWER),
]


def check(name, source, expected):
    with new_importer() as folder:
        (folder / "src/main.stet").write_text(source)
        stet("release", "--fresh", folder=folder)  # A user's cache has none of our proofs.
        assert subprocess.check_output([folder / "out/main"], text=True) == expected, name
        print(f"{name} was released")


for program in PROGRAMS:
    check(*program)
