#!/usr/bin/env python3
"""Compares the parser with expat, which doesn't share its author's reading of the standards.

Both have to refuse a document, or else give the same events. The documents stay clear of where
they're meant to differ: expat reads document types, accepts any version, and has the older rules
for which characters can be in a name.
"""
import os
import random
import subprocess
import tempfile
from xml.parsers import expat

from support import build

DOCUMENT_COUNT = 100_000
NAMES = ["a", "b", "p:a", "q:a", "é-1.b", "p:日本", "xml:a"]
ATTRIBUTES = [
    "x='1'", 'y = "\'>\t\r\n&#10;"', "p:x='&lt;'", "q:x=''", "xml:lang='é'", "xmlns='u'",
    "xmlns=''", "xmlns:p='v'", "xmlns:q='&#117;'", "xmlns:xml='http://www.w3.org/XML/1998/namespace'",
]
CONTENTS = [
    "x", " ", "\r", "\n", "é", "\x85", "]", "]]", ">", "&amp;", "&quot;", "&#13;", "&#x1F600;",
    "&#xFFFD;", "<![CDATA[<&\r]]]>", "<!--<a>- -->", "<?p?>", "<?xml-p '>??>",
]
DAMAGE = list("<>/&;'\"=: -?![]#1x\t\0×\ufffe") + ["", "--", "]]>", "<a>", "</a>", "xml", "xmlns"]
STARTS = [
    ("", "utf-8"), ("\ufeff", "utf-8"), ("<?xml version='1.0' standalone='yes' ?>", "utf-8"),
    ("\ufeff", "utf-16-le"), ("<?xml version='1.0' encoding='UTF-16'?>", "utf-16-be"),
    ("<?xml version='1.0' encoding='ISO-8859-1'?>", "latin-1"),
]


def element(rng, depth):
    name = rng.choice(NAMES)
    attributes = rng.choices(ATTRIBUTES, k=rng.randrange(3))
    tag = " ".join([name] + (attributes if depth else ["xmlns:p='u'", "xmlns:q='v'"]))
    if rng.random() < 0.2:
        return f"<{tag}/>"
    inside = [
        element(rng, depth + 1) if depth < 3 and rng.random() < 0.3 else rng.choice(CONTENTS)
        for _ in range(rng.randrange(6))
    ]
    return f"<{tag}>{''.join(inside)}</{name}>"


def document(rng):
    body = rng.choice(["", "\n<!---->"]) + element(rng, 0) + rng.choice(["", " <?p?>"])
    for _ in range(rng.randrange(3)):
        at = rng.randrange(len(body) + 1)
        body = body[:at] + rng.choice(DAMAGE) + body[at + rng.randrange(2):]
    start, encoding = rng.choice(STARTS)
    return (start + body).encode(encoding, "replace")


def expat_answer(data):
    events = []
    parser = expat.ParserCreate(namespace_separator="\1")
    parser.StartElementHandler = lambda name, attributes: events.append(
        f"\2{name}" + "".join(f"\3{key}={value}" for key, value in attributes.items()) + "\4"
    )
    parser.EndElementHandler = lambda name: events.append(f"\5{name}\4")
    parser.CharacterDataHandler = events.append
    try:
        parser.Parse(data, True)
    except expat.ExpatError:
        return "refused"
    return "".join(events).encode().hex()


def our_answers(rng, documents):
    lines = "".join(f"{rng.choice([1, 3, 20, 65536])} {data.hex()}\n" for data in documents)
    with tempfile.TemporaryDirectory() as folder:
        program = build("tests/print_events.stet", os.path.join(folder, "print_events"))
        return subprocess.check_output([program], input=lines, text=True).splitlines()


def main():
    rng = random.Random(1)
    documents = [document(rng) for _ in range(DOCUMENT_COUNT)]
    answers = our_answers(rng, documents)
    assert len(answers) == len(documents)
    differing = [data for data, ours in zip(documents, answers) if ours != expat_answer(data)]
    assert not differing, f"{len(differing)} differ, such as {sorted(differing, key=len)[:5]}"

    refused = answers.count("refused")
    assert 0.2 < refused / len(answers) < 0.8, "the documents should be a mix of good and bad"
    print(f"{len(answers)} documents agree, and {refused} of them were refused")


if __name__ == "__main__":
    main()
