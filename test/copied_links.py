#!/usr/bin/env python3
# Surveys an office whose many links to one large folder have been copied to its backup.
import json
import os
import subprocess
import time


def expect_clean(title, jobs):
    with open("jobs.json", "w") as file:
        json.dump({"jobs": jobs}, file)
    began = time.time()
    run = subprocess.run([os.environ["PROGRAM"], "jobs.json"], capture_output=True, timeout=10)
    print(f"{title}: {time.time() - began:.1f} s")
    assert run.returncode == 0, (title, run.returncode, run.stdout[-500:])


for outer in range(100):
    for inner in range(500):
        os.makedirs(f"data/maps/{outer}/{inner}")

for top in ["office", "nas"]:
    for number in range(3000):
        os.makedirs(f"{top}/stands/{number}")
        os.symlink(os.path.realpath("data/maps"), f"{top}/stands/{number}/maps")

night = {"name": "night", "source": "office", "destination": "nas", "follow_destination_links": True}
expect_clean("3,000 links", [night])

# Far more links than the limit, in a sync that goes both ways.
for top in ["office", "nas"]:
    for number in range(40_000):
        os.symlink(os.path.realpath("data/maps"), f"{top}/stands/{number % 3000}/{number}")

back = {**night, "name": "back", "source": "nas", "destination": "office"}
expect_clean("43,000 links, both ways", [night, back])
