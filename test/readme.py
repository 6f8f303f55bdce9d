#!/usr/bin/env python3
# Runs README.md's example with the built program, and compares what it prints with what's shown.
import os
import re
import subprocess
from pathlib import Path

readme = (Path(__file__).parent.parent / "README.md").read_text()
commands = "".join(re.findall(r"```sh\n(.*?)```", readme, re.DOTALL))
shown = "".join(re.findall(r"```text\n(.*?)```", readme, re.DOTALL))

Path("prune-mail").symlink_to(os.environ["PROGRAM"])
printed = subprocess.check_output(["sh", "-ec", commands], stderr=subprocess.STDOUT, text=True)
assert shown and printed == shown, printed
