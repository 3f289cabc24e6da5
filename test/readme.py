#!/usr/bin/env python3
"""Runs README.md's example against the built server, and checks what README.md says of it."""
import json
import os
import pathlib
import subprocess

readme = (pathlib.Path(__file__).parent.parent / "README.md").read_text()
example = readme.split("```sh\n")[1].split("```")[0]
wait_until_up = "curl -s --retry 60 --retry-delay 1 --retry-connrefused -o /dev/null $URL/healthz\n"
env = {**os.environ, "ADMIN_TOKEN": "an admin's token for this script"}

server = subprocess.Popen([os.environ["PROGRAM"]], env=env, stderr=open("server.log", "w"))
try:
    printed = subprocess.check_output(["bash", "-c", wait_until_up + example], env=env, timeout=120)
finally:
    server.kill()
    server.wait()

*_, losses, plan = map(json.loads, printed.splitlines())
assert losses["total"] == {"water_kl": 200, "salt_kg": 900}, losses
assert plan["leaves_room"] and plan["runs"], plan
