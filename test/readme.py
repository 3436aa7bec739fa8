#!/usr/bin/env python3
"""Runs README.md's examples as a user would: in a new program, and on documents of their own."""
import json
import random
import re
import subprocess
from xml.etree import ElementTree

from support import new_importer, readme_examples, stet

EXAMPLE, IMPORTER = readme_examples()


def run(folder, source):
    (folder / "src/main.stet").write_text(source)
    return stet("run", "src/main.stet", folder=folder)


def example_reading(chunks):
    source, count = re.subn(r"chunks = \[.*", lambda _: f"chunks = {json.dumps(chunks)}", EXAMPLE)
    assert count == 1, "the example lists its chunks on one line"
    return source


def content(rng, depth):
    if depth == 4 or rng.random() < 0.5:
        return rng.choice(["\n  ", "Assam", "&amp;", "<![CDATA[<b>]]>", "<!-- -->"])
    name = rng.choice(["t:item", "item", "ad", "b"])
    inside = "".join(content(rng, depth + 1) for _ in range(rng.randrange(5)))
    return f"<{name}>{inside}</{name}>"


def text_without_ads(element):
    if element.tag == "ad":
        return ""
    inside = "".join(text_without_ads(child) + (child.tail or "") for child in element)
    return (element.text or "") + inside


def items(element):
    if element.tag == "{urn:tea}item":
        yield text_without_ads(element)
    elif element.tag != "ad":
        for child in element:
            yield from items(child)


def check_generated_shop(folder):
    """Whatever is in an item or around it, its line has all of its text and no other."""
    rng = random.Random(1)
    shop = f"<shop xmlns:t='urn:tea'>{''.join(content(rng, 0) for _ in range(300))}</shop>"
    expected = "".join(f"{item}\n" for item in items(ElementTree.fromstring(shop)))
    chunks = [shop[at : at + 37] for at in range(0, len(shop), 37)]
    assert run(folder, example_reading(chunks)) == expected, "the items differ from ElementTree's"


def run_importer(folder, source):
    """Returns the lines that it prints, and those that it reports."""
    (folder / "src/main.stet").write_text(source)
    stet("build", "src/main.stet", "--dev", "-o", "importer", folder=folder)
    done = subprocess.run([folder / "importer"], capture_output=True, text=True, check=True)
    return done.stdout.splitlines(), done.stderr.splitlines()


def check_importer(folder):
    bad = "a field is missing or wrong"
    assert run_importer(folder, IMPORTER) == (["1: Earl Grey, 125 g"], [f"line 3: {bad}"])

    lines = [
        "<teas>",
        "<tea><name>No id</name><grams>1</grams></tea>",
        f"<tea id='2'><name>{'x' * 10_000}</name><grams>1</grams></tea>",
        "<tea id='3'><grams>1</grams><maker><name>Not the tea's</name></maker></tea>",
        "<tea id='4'><grams> 50 </grams><name>Lapsang &amp; co</name></tea>",
        "</teas>",
    ]
    chunks = json.dumps(["\n".join(lines)])
    source = re.sub(r"chunks = \[.*?\]", lambda _: f"chunks = {chunks}", IMPORTER, flags=re.DOTALL)
    assert run_importer(folder, source) == (
        ["4: Lapsang & co, 50 g"],
        [f"line 2: {bad}", "line 3: this tea is too large", f"line 4: {bad}"],
    )


with new_importer() as folder:
    assert run(folder, EXAMPLE) == "Earl & Grey\n"
    check_generated_shop(folder)
    check_importer(folder)

    shop = "<shop xmlns:t='urn:tea'>Hi!<t:item>Assam</t:item><t:item>Earl <b>Grey</b> tea</t:item></shop>"
    printed = run(folder, example_reading([shop]))
    assert printed == "Assam\nEarl Grey tea\n", repr(printed)
