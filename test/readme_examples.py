#!/usr/bin/env python3
# Runs each example in README.md as it tells a user to, and compares what it prints with the output
# that's shown below it. The server has a script of its own.

import re
import subprocess
import tempfile
from pathlib import Path

PACKAGE = Path.cwd()


def documented_examples():
    """Returns each example's source and output."""
    blocks = re.findall(r"```(\w+)\n(.*?)```", (PACKAGE / "README.md").read_text(), re.DOTALL)
    blocks = [(kind, text) for kind, text in blocks if "http.serve" not in text]
    kinds = [kind for kind, _ in blocks]
    assert kinds and kinds == ["stet", "text"] * (len(kinds) // 2), "each example needs its output"
    return [(source, output) for (_, source), (_, output) in zip(blocks[::2], blocks[1::2])]


with tempfile.TemporaryDirectory() as folder:
    subprocess.run(["stet", "new", "shop", "tool", "empty"], cwd=folder, check=True)
    project = Path(folder, "shop")
    subprocess.run(["stet", "add", PACKAGE, "local/cookieheaders"], cwd=project, check=True)

    for source, output in documented_examples():
        (project / "src/main.stet").write_text(source)
        printed = subprocess.check_output(["stet", "run"], cwd=project, text=True)
        assert printed == output, f"this example:\n{source}\nprinted:\n{printed}"
