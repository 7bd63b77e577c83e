#!/usr/bin/env python3
"""Runs README.md's example in a shell, and checks that it ends with the report that's shown there."""
import os
import re
import shutil
import subprocess
import sys
from pathlib import Path

README = (Path(__file__).resolve().parent.parent / "README.md").read_text()

# A script is given its own build, database and port.
REPLACEMENTS = {
    "stet build\n": "",
    "DATABASE_URL= DATA=$(mktemp -d) kit/bin/with-database tmp/main": '"$PROGRAM"',
    ":8080": ":${PORT}",
}


def blocks(language):
    return "".join(re.findall(rf"^```{language}\n(.*?)^```$", README, re.DOTALL | re.MULTILINE))


if missing := [tool for tool in ("curl", "jq", "openssl") if not shutil.which(tool)]:
    Path(os.environ["SKIP_FILE"]).write_text(f"The example needs {', '.join(missing)}.")
    sys.exit()

example, shown = blocks("sh"), blocks("json")
for old, new in REPLACEMENTS.items():
    assert old in example, old
    example = example.replace(old, new)

printed = subprocess.check_output(["sh", "-ec", "trap 'kill $!; wait' EXIT\n" + example], text=True)
assert shown and printed.endswith(shown), printed
