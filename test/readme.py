#!/usr/bin/env python3
"""Runs the example in README.md, which has to print just the replies that it shows. It needs `curl`."""
import os, pathlib, re, subprocess
from support.server import ADMIN, PORT, serving

readme = (pathlib.Path(__file__).parent.parent / "README.md").read_text()
example = "".join(re.findall(r"^```sh\n(.*?)^```", readme, re.DOTALL | re.MULTILINE))
shown = re.findall(r"^#> (.*)", example, re.MULTILINE)

with serving(PORT):
    command = ["sh", "-ec", example.replace(":8080", f":{PORT}")]
    printed = subprocess.check_output(command, env={**os.environ, "ADMIN_TOKEN": ADMIN}, text=True)
assert shown and printed.splitlines() == shown, printed
