#!/usr/bin/env python3
# Runs each of README.md's programs in a new project, as a user would, and checks that it prints
# the text that's shown after it.
import re
import subprocess
import tempfile
from pathlib import Path

package = Path.cwd()
readme = (package / "README.md").read_text(encoding="utf-8")
examples = re.findall(r"```stet\n(.*?)```.*?```text\n(.*?)```", readme, re.DOTALL)
assert len(examples) == readme.count("```stet") > 0


def stet(folder, *args):
    return subprocess.run(["stet", *args], cwd=folder, check=True, stdout=subprocess.PIPE, text=True).stdout


with tempfile.TemporaryDirectory() as folder:
    stet(folder, "new", "user", "tool", "empty")
    project = Path(folder, "user")
    stet(project, "add", package, "me/graphform")
    for program, shown in examples:
        (project / "src/main.stet").write_text(program, encoding="utf-8")
        printed = stet(project, "run")
        assert printed == shown, f"README.md shows\n{shown}but its program printed\n{printed}"
