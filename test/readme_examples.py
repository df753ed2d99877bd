#!/usr/bin/env python3
"""Runs the examples in README.md against the built server, and checks what it says of them."""
import json
import os
import re
import shutil
import subprocess
import sys
from pathlib import Path

from harness import Server

if not shutil.which("curl"):
    Path(os.environ["SKIP_FILE"]).write_text("the examples need curl")
    sys.exit()

readme = (Path(__file__).resolve().parent.parent / "README.md").read_text(encoding="utf-8")
examples = "".join(re.findall(r"^```sh\n(.*?)^```", readme, re.DOTALL | re.MULTILINE))
with Server():
    commands = examples.replace(":8080", ":" + os.environ["PORT"]).encode()
    printed = subprocess.run(["sh", "-e"], input=commands, stdout=subprocess.PIPE, check=True).stdout

replies = [json.loads(line) for line in printed.splitlines() if line]
assert not any("error" in reply for reply in replies), replies
_, report, saved, released, table, quest, camp = replies


def missing(line):
    return [combination["listeners"] for combination in line["missing"]]


assert missing(report) == ["feminine_singular", "masculine_dual"]
assert saved["status"] == "ready" and released["number"] == 1
assert [variant["text"] for variant in table["lines"][0]["variants"]] == ["قفي!", "قفا!"]
assert [missing(line) for line in quest["lines"]] == [["masculine_dual"], ["feminine_singular"]]
assert camp["parties"] == [["layla"], ["layla", "omar"], ["layla", "hala"]]
