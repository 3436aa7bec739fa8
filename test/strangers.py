#!/usr/bin/env python3
"""Checks that the limits recommended for documents from strangers keep the demo's memory small."""
import os
import re
import subprocess
import tempfile
from contextlib import suppress
from itertools import product
from pathlib import Path
from string import ascii_letters, digits

from support import MB, MIB, build, peak_memory, readme_examples

MAX_MEMORY = 128 * MB
MAX_TITLE = MIB
INDENTATION = b"\n" * MIB  # The longest that omit_indentation holds back.
FEED = b"<feed xmlns='http://www.w3.org/2005/Atom'>"
CUT_OFF = "the document ends before"
TOO_MUCH_OPEN = "the open elements hold more than max_open_bytes"


def new_names():
    names = map("".join, product(ascii_letters, ascii_letters, ascii_letters + digits))
    return (name for name in names if name != "xml")


def filled_tag(pattern, size, names=None, end=b">", start=b"<a"):
    """Returns a start tag of this size, which repeats the pattern with a new name for each #."""
    tag = bytearray(start)
    for name in names or new_names():
        part = pattern.replace("#", name).encode()
        if len(tag) + len(part) + len(end) > size:
            break
        tag += part
    return tag.ljust(size - len(end)) + end


def check(demo, title, tags, error, root=FEED):
    """A feed with these tags gets this error, and takes little memory. Returns what's printed."""
    pipe, output = subprocess.PIPE, tempfile.TemporaryFile()
    with subprocess.Popen([demo], bufsize=0, stdin=pipe, stdout=output, stderr=pipe) as child:
        with suppress(BrokenPipeError), child.stdin:
            for tag in [root, *tags]:
                child.stdin.write(tag)
                assert peak_memory(child.pid) < MAX_MEMORY, title  # Stop before it takes gigabytes.
        message = child.stderr.read().decode()
        _, status, usage = os.wait4(child.pid, 0)

    peak = usage.ru_maxrss * 1024  # This includes the last tag, which takes memory even if refused.
    print(f"{title}: {peak // MB} MB")
    assert os.waitstatus_to_exitcode(status) == 1 and error in message, f"{title}: {message[-200:]}"
    assert peak < MAX_MEMORY, title
    with output:
        output.seek(0)
        return output.read()


def check_largest_allowed(demo, omitting):
    """Memory is small for tags that are as long and as deeply nested as README.md's limits allow."""
    limits = re.search(
        r"Limits \{ max_tag_bytes: 1 << (\d+), max_depth: (\d+), max_open_bytes: 1 << (\d+) \}",
        Path("README.md").read_text(),
    )
    assert limits[0] in Path("demo/main.stet").read_text(), "the demo uses the recommended limits"
    assert all(limits[0] in example for example in readme_examples()), "and so do the examples"
    size, depth, open_bytes = 1 << int(limits[1]), int(limits[2]), 1 << int(limits[3])

    for pattern in [" xmlns:#='#'", " xmlns:#='u'", "#" * 10]:
        check(demo, pattern, [filled_tag(pattern, size)] * depth, TOO_MUCH_OPEN)

    # Attributes don't count, so no open element may keep them. Many short ones are slow to read.
    check(demo, "long values", [filled_tag(f" #='{'v' * 1000}'", size)] * (depth - 1), CUT_OFF)
    check(demo, "attributes", [b"<a>"] * (depth - 101) + [filled_tag(" #=''", size)] * 100, CUT_OFF)
    check(demo, "a longer tag", [filled_tag(" xmlns:#='u'", size + 1)], "longer than max_tag_bytes")

    # The worst kind that's known has full tags inside elements that have nearly used up the limit.
    # Each of these declarations counts 12 of its 16 bytes.
    names = new_names()
    tags = [filled_tag(" #=''", size, end=b"/>")]
    tags += [filled_tag(" xmlns:#='#'", open_bytes * 2 // 3 - 100, names) for _ in range(2)]
    tags += [filled_tag(pattern, size, end=b"/>") for pattern in [" aaa:#='v'", " #='v'"]]
    check(demo, "nearly full", tags, CUT_OFF)
    check(omitting, "nearly full, indented", [INDENTATION + tag for tag in tags], CUT_OFF)
    check(demo, "overfull", tags + [filled_tag(" xmlns:#='#'", size, names)], TOO_MUCH_OPEN)

    # A title's record keeps the declarations around it, and is held while a full tag is read.
    names = new_names()
    root, entry = (
        filled_tag(" xmlns:#='#'", open_bytes * 2 // 3 - 5000, names, start=start)
        for start in [FEED[:-1], b"<entry"]
    )
    tags = [entry]
    for start, end, counted in [(b"<a>x", b"</a>x", 35), (b"<a xmlns=''>x", b"</a>", 71)]:
        nest = start * (depth - 10) + end * (depth - 10)
        for pattern in [" #=''", " aaa:#='v'", " #='v'"]:
            tags += [b"<title>", nest * (MAX_TITLE // (counted * (depth - 10)))]
            tags += [filled_tag(pattern, size, end=b"/>"), b"</title>"]
            tags += [filled_tag(pattern, size, end=b"/>", start=b"<title")]
    check(demo, "full titles", tags, CUT_OFF, root)

    nest = b"<a:a>x" * (depth - 10) + b"</a:a>x" * (depth - 10)
    tags += [b"</entry>", entry, b"<title xmlns:a='u'>", nest * (MAX_TITLE // (37 * (depth - 10)))]
    tags += [filled_tag(" xmlns:#='#'", size, names)]
    check(demo, "an overfull title", tags, TOO_MUCH_OPEN, root)

    # Indentation is held while the tag after it is read, and leaves a title's record as full.
    tags[-1:] = [b"<a/>", INDENTATION, tags[-1]]
    check(omitting, "an overfull title, indented", tags, TOO_MUCH_OPEN, root)
    check(omitting, "endless indentation", [b"<entry><title>", *[INDENTATION] * 300], CUT_OFF)


def check_huge_title(demo):
    start, end = b"\n<entry><title>", b"</title></entry>"
    tags = [start, b"One", end, start, *[b"x" * MB] * 300, end, start, b"Three", end, b"\n</feed>"]
    printed = check(demo, "a huge title", tags, "line 3, column 8: this title's size is 300000037,")
    assert printed == b"One\nThree\n"


def build_omitting(program):
    """Builds the demo as it would be with omit_indentation."""
    before, after = Path("demo/main.stet").read_text().split("Parser.new(limits)")
    Path("tmp").mkdir(exist_ok=True)
    with tempfile.TemporaryDirectory(dir="tmp") as folder:
        source = Path(folder, "main.stet")
        source.write_text(f"{before}Parser.new(limits, omit_indentation: true){after}")
        return build(source, program)


with tempfile.TemporaryDirectory() as folder:
    demo = build("demo/main.stet", os.path.join(folder, "titles"))
    omitting = build_omitting(os.path.join(folder, "omitting"))
    check_largest_allowed(demo, omitting)
    check_huge_title(demo)
