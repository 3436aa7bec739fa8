#!/usr/bin/env python3
"""Checks that long documents aren't slow in a JavaScript build. There, reading a text that has just
been added to copies all of it, so code can be quadratic that isn't in a native build."""
import os
import shutil
import subprocess
import sys
import tempfile
import time
from pathlib import Path

from support import stet

MAX_SECONDS = 10


def check(script, name, document, chunk_size, element_count, *options):
    started = time.monotonic()
    command = ["node", script, "--chunk-size", str(chunk_size), *options]
    output = subprocess.check_output(command, input=document, timeout=MAX_SECONDS)
    print(f"{name}, {' '.join(command[2:])}: {time.monotonic() - started:.1f} s")
    assert output == b"%d\n" % element_count, name


def svg(size):
    return b"<svg><image href='%s'/></svg>" % (b"A" * size)


# Each is a start, something to repeat, an end and a count of elements. The space after <r> is one
# that omit_indentation holds back until it sees what follows.
LONG_PIECES = [
    ("a name", "<r> <", "é", "/></r>", 2),
    ("a value", "<r> <a b='", "é>\"\r\n&lt;", "'/></r>", 2),
    ("a namespace", "<r> <p:a xmlns:p='", "u", "'/></r>", 2),
    ("a start tag's spaces", "<r> <a", " ", "/></r>", 2),
    ("an end tag's spaces", "<r> </r", " ", ">", 1),
    ("a reference", "<r> &#", "0", "65;</r>", 1),
    ("an instruction's target", "<r> <?", "p", "?></r>", 1),
    ("an instruction", "<r> <?p ", "x?", "?></r>", 1),
    ("a declaration", "<?xml", " ", "version='1.0'?><r/>", 1),
    ("a comment", "<r> <!--", "-x", "--></r>", 1),
    ("a CDATA section", "<r> <![CDATA[", "x]]", "]]></r>", 1),
    ("text", "<r> ", "é]&lt;", "</r>", 1),
    ("white space", "<r>", " ", "</r>", 1),
]


def long_documents(size):
    for name, start, repeated, end, element_count in LONG_PIECES:
        yield name, start + repeated * (size // len(repeated.encode())) + end, element_count
    attributes = "".join(f" a{n}='{n:040}'" for n in range(size // 50))
    yield "many attributes", f"<r> <a{attributes}/></r>", 2


if not shutil.which("node"):
    Path(os.environ["SKIP_FILE"]).write_text("node isn't installed")
    sys.exit()

with tempfile.TemporaryDirectory() as folder:
    stet("build", "tests/count.stet", "--js", folder)
    script = os.path.join(folder, "count.js")
    check(script, "a large image", svg(20_000_000), 4096, 2)
    check(script, "a small image", svg(1_000_000), 16, 2)

    # If each of these chunks copied what came before it, a document would take about a minute.
    for name, text, element_count in long_documents(2_000_000):
        check(script, name, text.encode(), 16, element_count)
        check(script, name, text.encode("utf-16"), 31, 1, "--omit", "--gather", "r")
