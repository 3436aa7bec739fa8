"""What the scripts in test/ and slow/ share. They all run from the project's top."""
import re
import subprocess
import tempfile
from contextlib import contextmanager
from pathlib import Path

MB = 1_000_000
MIB = 1 << 20


def stet(*arguments, folder=None):
    return subprocess.check_output(["stet", *arguments], cwd=folder, text=True)


def build(source, program):
    stet("build", source, "-o", program)
    return program


def peak_memory(pid):
    """Returns the most bytes that a process has used so far, or 0 if it has ended."""
    found = re.search(r"VmHWM:\s*(\d+)", Path(f"/proc/{pid}/status").read_text())
    return int(found[1]) * 1024 if found else 0


def readme_examples():
    return re.findall(r"```stet\n(.*?)```", Path("README.md").read_text(), re.DOTALL)


@contextmanager
def new_importer():
    """Gives the folder of a new program that has just added the package, as README.md says to."""
    with tempfile.TemporaryDirectory() as folder:
        stet("new", ".", "tool", "empty", folder=folder)
        stet("add", Path.cwd(), "local/xmlpull", folder=folder)
        yield Path(folder)
