#!/usr/bin/env python3
"""Runs README.md's example as it's shown, and compares the replies with its comments."""
import os
import pathlib
import re
import subprocess

from service import ADMIN_TOKEN, servers

readme = (pathlib.Path(__file__).resolve().parent.parent / "README.md").read_text()
[example] = re.findall(r"^```bash\n(.*?)^```", readme, re.MULTILINE | re.DOTALL)
expected = re.findall(r"^api .*  # (.*)$", example, re.MULTILINE)

with servers(1):
    settings = dict(os.environ, ADMIN_TOKEN=ADMIN_TOKEN)
    printed = subprocess.check_output(["bash", "-e", "-c", example], env=settings, text=True, timeout=60)

    # The calls that have comments are the last ones.
    replies = [line for line in printed.splitlines() if line][-len(expected) :]
    assert len(replies) == len(expected) == 8, printed
    for comment, reply in zip(expected, replies):
        assert comment in reply, (comment, reply)
