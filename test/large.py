#!/usr/bin/env python3
"""Streams long documents, and ones that are shaped to be slow, through a built program."""
import os
import random
import subprocess
import tempfile
import time

from support import MB, MIB, build, peak_memory

ENTRY = (
    "<entry xmlns:m='urn:m'><title type='text'>Fish &amp; chips</title>\r\n"
    "<m:image m:w='10' m:h='20'/><summary>Some text about a café, and no more.</summary></entry>\n"
).encode()


def repeated(start, middle, times, end):
    yield start
    for _ in range(times):
        yield middle
    yield end


def numbered(start, pattern, count, end):
    yield start
    for first in range(0, count, 1000):
        yield b"".join(pattern.replace(b"#", b"%d" % n) for n in range(first, first + 1000))
    yield end


# Each has a name, its chunks and its count of elements. These have to run in flat memory.
LONG = [
    ("a feed", repeated(b"<a>", ENTRY * 1000, 1500, b"</a>"), 6_000_001),
    ("one text", repeated(b"<a>", b"abc &lt;" * 8192, 2000, b"</a>"), 1),
    ("one CDATA section", repeated(b"<a><![CDATA[", b"ab]]" * 16384, 2000, b"]]></a>"), 1),
    ("one comment", repeated(b"<!--", b"abc-" * 16384, 2000, b" --><a/>"), 1),
    ("one instruction", repeated(b"<?p ", b"abc?" * 16384, 2000, b"?><a/>"), 1),
    ("ever new prefixes", numbered(b"<a>", b"<p#:b xmlns:p#='u#'/>", 2_000_000, b"</a>"), 2_000_001),
]

# These need memory, but would take minutes if any work were quadratic.
LONG_URIS = b"<a xmlns:p='%s1' xmlns:q='%s2'>" % (b"u" * 4 * MIB, b"u" * 4 * MIB)
AWKWARD = [
    ("a huge value", repeated(b"<a b='", b">" * 65536, 1000, b"'/>"), 1),
    ("many attributes", numbered(b"<a", b" xmlns:p#='u#' p#:x=''", 500_000, b"/>"), 1),
    ("deep nesting", numbered(b"", b"<a xmlns:p#='u'>", 1_000_000, b"</a>" * 1_000_000), 1_000_000),
    ("long namespaces", repeated(LONG_URIS, b"<p:b p:x='' q:x=''/>" * 1000, 1000, b"</a>"), 1_000_001),
]

# In these, each element named e is gathered with a limit of 8 MiB, and the count is of those.
LONG_GATHERED = [
    ("many records", repeated(b"<a>", b"<e>%s</e>" % ENTRY * 1000, 500, b"</a>"), 500_000),
    ("records in new scopes", numbered(b"<a>", b"<b xmlns:p#='u#'><e/></b>", 2_000_000, b"</a>"), 2_000_000),
    ("one record of text", repeated(b"<e>", b"abc &lt;" * 8192, 2000, b"</e>"), 1),
    ("one record of elements", repeated(b"<e>", ENTRY * 1000, 500, b"</e>"), 1),
]

PREFIXES = b"<a%s>" % b"".join(b" xmlns:p%d='u'" % n for n in range(20_000))
AWKWARD_GATHERED = [
    ("under many prefixes", [PREFIXES, b"<e xmlns:z='u'/>" * 1_000_000, b"</a>"], 1_000_000),
    ("deep down", [b"<a>" * 200_000, b"<e xmlns:z='u'/>" * 1_000_000, b"</a>" * 200_000], 1_000_000),
    ("in a long namespace", [LONG_URIS, b"<p:e q:x=''/>" * 1_000_000, b"</a>"], 1_000_000),
    ("a deep record", [b"<e>" * 200_000, b"x", b"</e>" * 200_000], 1),
    ("deep declarations", [b"<a xmlns:z='u'>" * 1_000_000, b"<e/>", b"</a>" * 1_000_000], 1),
    ("a wide record", [b"<e>", b"x<a/>" * 240_000, b"</e>"], 1),
    ("text in many pieces", [b"<e>", b"x<!---->" * 4_000_000, b"</e>"], 1),
]

# These are read with omit_indentation, which holds white space back, and gathered too. The mixed
# kind has no pattern, so there's no shorter way to remember it.
MIXED = bytes(random.Random(1).choices(b" \t\n", k=MIB))
LONG_WHITE_SPACE = [
    ("indented records", repeated(b"<a>", b"\n  <e/>" * 1000, 2000, b"</a>"), 2_000_001, 2_000_000),
    ("the longest indentation", repeated(b"<e>", MIXED + b"<a/>", 200, b"</e>"), 201, 1),
    ("endless indentation", repeated(b"<e>", MIXED, 200, b"</e>"), 1, 1),
    ("white space before text", repeated(b"<e>", MIXED, 200, b"x</e>"), 1, 1),
    ("white space in pieces", repeated(b"<e>", b" <!---->&#32;" * 1000, 10_000, b"</e>"), 1, 1),
]


def run(command, name, chunks, element_count, max_seconds=30):
    """Returns the most memory that the program had used before its input ended."""
    started = time.monotonic()
    with subprocess.Popen(command, stdin=subprocess.PIPE, stdout=subprocess.PIPE) as child:
        size = sum(child.stdin.write(chunk) for chunk in chunks)
        child.stdin.flush()
        peak = peak_memory(child.pid)
        output, _ = child.communicate()

    seconds = time.monotonic() - started
    print(f"{name}: {size // MB} MB in {seconds:.1f} s")
    assert (child.returncode, output) == (0, b"%d\n" % element_count), name
    assert peak > 0, f"{name} ended before its input did"
    assert seconds < max_seconds, f"{name} took too long"
    return peak


def check_flat(command, cases, max_memory):
    for case in cases:
        peak = run(command, *case)
        print(f"  with {peak // 1024} KB of memory")
        assert peak < max_memory, f"{case[0]} used too much memory"


with tempfile.TemporaryDirectory() as folder:
    counter = [build("tests/count.stet", os.path.join(folder, "count"))]
    check_flat(counter, LONG, 20 * MIB)
    for case in AWKWARD:
        run(counter, *case)

    gatherer = [*counter, "--gather", "e", "--limit", str(8 * MIB), "--positions"]
    check_flat(gatherer, LONG_GATHERED, 64 * MIB)
    for case in AWKWARD_GATHERED:
        run([*gatherer, "--chunk-size", str(1 << 40)], *case, max_seconds=10)

    for name, chunks, element_count, record_count in LONG_WHITE_SPACE:
        chunks = list(chunks)
        check_flat([*counter, "--omit"], [(name, chunks, element_count)], 20 * MIB)
        check_flat([*gatherer, "--omit"], [(f"{name}, gathered", chunks, record_count)], 64 * MIB)
