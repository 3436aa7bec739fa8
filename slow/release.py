#!/usr/bin/env python3
"""Releases README.md's examples as a user would, each in a new program that has just added the
package. Run it from the project's top. It takes some minutes for each program.

A release proves the package's claims again, for the code that the program reaches and without
proofs/found/, so a proof can pass here and fail there.
"""
import re
import subprocess
import tempfile
from pathlib import Path

EXAMPLE, IMPORTER = re.findall(r"```stet\n(.*?)```", Path("README.md").read_text(), re.DOTALL)

# Each has a name, its source and what it prints.
PROGRAMS = [
    ("the first example", EXAMPLE, "Earl & Grey\n"),
    ("the second example", IMPORTER, "1: Earl Grey, 125 g\n"),
]


def check(name, source, expected):
    with tempfile.TemporaryDirectory() as folder:
        def run(*command):
            return subprocess.check_output(command, cwd=folder, text=True)

        run("stet", "new", ".", "tool", "empty")
        run("stet", "add", Path.cwd(), "local/xmlpull")
        Path(folder, "src/main.stet").write_text(source)
        run("stet", "release", "--fresh")  # A user's machine has none of our proofs in its cache.
        assert run("out/main") == expected, name
        print(f"{name} was released")


for program in PROGRAMS:
    check(*program)
