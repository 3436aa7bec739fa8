#!/usr/bin/env python3
"""Runs README.md's example as a user would: in a new program, and on a document of their own."""
import json
import re
import subprocess
import tempfile
from pathlib import Path

EXAMPLE = re.search(r"```stet\n(.*?)```", Path("README.md").read_text(), re.DOTALL)[1]


def stet(folder, *arguments):
    return subprocess.check_output(["stet", *arguments], cwd=folder, text=True)


def run(folder, source):
    Path(folder, "src/main.stet").write_text(source)
    return stet(folder, "run", "src/main.stet")


def example_reading(chunks):
    source, count = re.subn(r"chunks = \[.*", lambda _: f"chunks = {json.dumps(chunks)}", EXAMPLE)
    assert count == 1, "the example lists its chunks on one line"
    return source


with tempfile.TemporaryDirectory() as folder:
    stet(folder, "new", ".", "tool", "empty")
    stet(folder, "add", Path.cwd(), "local/xmlpull")
    assert run(folder, EXAMPLE) == "Earl & Grey\n"

    shop = "<shop xmlns:t='urn:tea'>Hi!<t:item>Assam</t:item><t:item>Earl <b>Grey</b> tea</t:item></shop>"
    printed = run(folder, example_reading([shop]))
    assert printed == "Assam\nEarl Grey tea\n", repr(printed)
