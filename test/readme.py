#!/usr/bin/env python3
"""Runs README.md's examples in one shell, and compares what they print with what it shows."""
import difflib
import os
import re
import shutil
import subprocess
import sys
from pathlib import Path

if not all(shutil.which(tool) for tool in ["bash", "curl", "jq"]):
    Path(os.environ["SKIP_FILE"]).write_text("the examples need bash, curl and jq")
    sys.exit()

readme = (Path(__file__).parent.parent / "README.md").read_text(encoding="utf-8")


def blocks(language):
    return "".join(re.findall(f"^```{language}\\n(.*?)^```$", readme, re.MULTILINE | re.DOTALL))


# This stands for `stet build`.
os.mkdir("tmp")
os.symlink(os.environ["PROGRAM"], "tmp/main")

stop_on_failure = "set -e -o pipefail; trap 'kill $(jobs -p) 2> /dev/null || true' EXIT\n"
ran = subprocess.run(
    ["bash", "-c", stop_on_failure + blocks("bash")],
    env=os.environ | {"TMPDIR": os.getcwd()},
    stdout=subprocess.PIPE,
    encoding="utf-8",
)
shown = blocks("text")
print(*difflib.unified_diff(shown.splitlines(), ran.stdout.splitlines(), lineterm=""), sep="\n")
assert ran.returncode == 0 and shown and ran.stdout == shown
