#!/usr/bin/env python3
"""Checks that the limits recommended for documents from strangers keep the demo's memory small."""
import os
import re
import subprocess
import tempfile
from contextlib import suppress
from itertools import product
from pathlib import Path
from string import ascii_letters

MB = 1 << 20
MAX_MEMORY = 128 * MB


def filled_tag(pattern, size):
    """Returns a start tag of this size, which repeats the pattern with a new name for each #."""
    tag = bytearray(b"<a")
    for letters in product(ascii_letters, repeat=3):
        part = pattern.replace("#", "".join(letters)).encode()
        if len(tag) + len(part) >= size:
            break
        if letters != tuple("xml"):
            tag += part
    return tag.ljust(size - 1) + b">"


def peak_memory(pid):
    """A process that has ended has none to report."""
    found = re.search(r"VmHWM:\s*(\d+)", Path(f"/proc/{pid}/status").read_text())
    return int(found[1]) * 1024 if found else 0


def nest(program, tag, depth):
    """Opens this many elements, and returns the error. It stops as soon as memory is too high."""
    pipe = subprocess.PIPE
    with subprocess.Popen([program], bufsize=0, stdin=pipe, stderr=pipe) as child:
        with suppress(BrokenPipeError):
            for count in range(1, depth + 1):
                child.stdin.write(tag)
                peak = peak_memory(child.pid)
                assert peak < MAX_MEMORY, f"{peak // MB} MB for {count} of {tag[:30].decode()}..."
        return child.communicate()[1].decode()


def check_largest_allowed(demo):
    """Memory is small for tags that are as long and as deeply nested as README.md's limits allow."""
    readme = Path("README.md").read_text()
    limits = re.search(r"Limits \{ max_tag_bytes: 1 << (\d+), max_depth: (\d+) \}", readme)
    assert limits[0] in Path("demo/main.stet").read_text(), "the demo uses the recommended limits"
    size, depth = 1 << int(limits[1]), int(limits[2])
    for pattern in [" xmlns:#='#'", " xmlns:#='u'", " #=''", "#" * 10]:
        assert "the document ends before" in nest(demo, filled_tag(pattern, size), depth), pattern


with tempfile.TemporaryDirectory() as folder:
    demo = os.path.join(folder, "titles")
    subprocess.run(["stet", "build", "demo/main.stet", "-o", demo], check=True)
    check_largest_allowed(demo)
    assert "longer than max_tag_bytes" in nest(demo, filled_tag(" xmlns:#='u'", MB), 1000)
