#!/usr/bin/env python3
"""Runs README.md's example campaign, as it's written there, against the built server."""
import json
import os
import re
import subprocess
from pathlib import Path

readme = (Path(__file__).resolve().parent.parent / "README.md").read_text(encoding="utf-8")
_, campaign = re.findall(r"```sh\n(.*?)```", readme, re.DOTALL)  # The first starts the server.
settings = {**os.environ, "ADMIN_TOKEN": "a token for the example"}

with open("server.log", "w") as log:
    server = subprocess.Popen([os.environ["PROGRAM"]], env=settings, stderr=log)
try:
    printed = subprocess.check_output(["sh", "-ec", campaign], env=settings, timeout=120)
finally:
    server.terminate()
    server.wait()

replies = [json.loads(line) for line in printed.splitlines() if line]
assert not any("error" in reply for reply in replies), replies
settled, refund = replies[-2:]
assert [(each["size"], each["loose"]) for each in settled["assignments"]] == [("magnum", 5)]
assert refund["cents"] == 10_000 and refund["paid_at"] is not None
