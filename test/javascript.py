#!/usr/bin/env python3
"""Checks that long documents aren't slow in a JavaScript build. There, reading a text that has just
been added to copies all of it, so code can be quadratic that isn't in a native build."""
import os
import shutil
import subprocess
import sys
import tempfile
import time
from pathlib import Path

MAX_SECONDS = 10


def check(script, name, document, chunk_size, element_count, *options):
    started = time.monotonic()
    command = ["node", script, str(chunk_size), *options]
    output = subprocess.check_output(command, input=document, timeout=MAX_SECONDS)
    print(f"{name}, {' '.join(command[2:])}: {time.monotonic() - started:.1f} s")
    assert output == b"%d\n" % element_count, name


def svg(size):
    return b"<svg><image href='%s'/></svg>" % (b"A" * size)


if not shutil.which("node"):
    Path(os.environ["SKIP_FILE"]).write_text("node isn't installed")
    sys.exit()

with tempfile.TemporaryDirectory() as folder:
    subprocess.run(["stet", "build", "tests/count_in_chunks.stet", "--js", folder], check=True)
    script = os.path.join(folder, "count_in_chunks.js")
    check(script, "a large image", svg(20_000_000), 4096, 2)
    check(script, "a small image", svg(1_000_000), 16, 2)
