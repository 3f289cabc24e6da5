#!/usr/bin/env python3
"""Runs README.md's example against the built server, and checks what README.md says of it."""
import json
import os
import pathlib
import subprocess

readme = (pathlib.Path(__file__).parent.parent / "README.md").read_text()
example = readme.split("```sh\n")[1].split("```")[0]
env = {**os.environ, "ADMIN_TOKEN": "an admin's token for this script"}

server = subprocess.Popen([os.environ["PROGRAM"]], env=env, stderr=open("server.log", "w"))
try:
    printed = subprocess.check_output(["bash", "-c", example], env=env, timeout=120)
finally:
    server.kill()
    server.wait()

*_, losses, plan = map(json.loads, printed.splitlines())
assert losses["total"] == {"water_kl": 200, "salt_kg": 900}, losses
assert plan["leaves_room"] and plan["spill_kl"] == 0, plan

# The two tables under "Reading the plan" show its runs and its ponds.
section = readme.split("### Reading the plan")[1].split("\n## ")[0]
tables = [block.splitlines() for block in section.split("\n\n") if block.startswith("|")]
for (heading, _, *lines), items in zip(tables, [plan["runs"], plan["ponds"]], strict=True):
    names = [cell.strip(" `") for cell in heading.strip("|").split("|")]
    rows = [[cell.strip() for cell in line.strip("|").split("|")] for line in lines]
    shown = [[name, *map(int, figures)] for name, *figures in rows]
    assert shown == [[item[name] for name in names] for item in items], plan
