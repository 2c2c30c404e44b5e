#!/usr/bin/env python3
"""Runs the commands in README.md's `sh` blocks on an empty database, and checks that they print
each line of its `text` blocks."""
import re
import subprocess
import time
from pathlib import Path

from harness import PORTS, start_server, stop_server

readme = (Path(__file__).parent.parent / "README.md").read_text()


def blocks(kind):
    return re.findall(rf"^```{kind}\n(.*?)^```", readme, re.MULTILINE | re.DOTALL)


# The first block builds and starts the server, which is done here instead.
start, *calls = blocks("sh")
name, password = re.search(r"ADMIN_NAME=(\w+) ADMIN_PASSWORD='(.*)'", start).groups()
try:
    start_server(0, {"name": name, "password": password})
    commands = "".join(calls).replace(":8080", f":{PORTS[0]}")
    printed = subprocess.run(["sh", "-ec", commands], stdout=subprocess.PIPE, encoding="utf-8", check=True).stdout
finally:
    stop_server(0)

# The report begins with a byte order mark.
lines = printed.replace("\ufeff", "").splitlines()
for shown in "".join(blocks("text")).replace("2027-03", time.strftime("%Y-%m", time.gmtime())).splitlines():
    assert shown in lines, (shown, printed)
