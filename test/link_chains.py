#!/usr/bin/env python3
# Makes chains of real links, some of which lead through others. A job that follows them covers
# exactly the folders that the system lets it reach.
import json
import os
import random
import subprocess


def make_chain(rng, top, length):
    """Links each folder to the next, by way of up to three more links."""
    os.makedirs(f"{top}/ways")
    for number in range(length):
        os.makedirs(f"{top}/days/{number}")
        target = f"{top}/days/{number + 1}"
        for step in range(rng.choice([0, 0, 0, 1, 3])):
            os.symlink(target, f"{top}/ways/{number}-{step}")
            target = f"{top}/ways/{number}-{step}"
        if number + 1 < length:
            os.symlink(target, f"{top}/days/{number}/next")
        open(f"{top}/days/{number}/file", "w").close()


complete = 0
for seed, length in enumerate(list(range(15, 45)) + [9000]):
    top = os.path.realpath(f"chain-{seed}")
    make_chain(random.Random(seed), top, length)
    job = {"name": "a", "source": f"{top}/days/0", "destination": "copy", "follow_source_links": True}
    with open("jobs.json", "w") as file:
        json.dump({"survey": [f"{top}/days"], "jobs": [job]}, file)

    run = subprocess.run([os.environ["PROGRAM"], "--json", "jobs.json"], capture_output=True, timeout=60)
    regions = json.loads(run.stdout)["regions"]
    uncovered = {region["folder"] for region in regions if region["is_uncovered"]}
    beyond = {f"{top}/days/{n}" for n in range(length) if not os.path.isdir(job["source"] + "/next" * n)}
    assert uncovered == beyond, (seed, len(uncovered), len(beyond))
    assert run.returncode == (3 if beyond else 0), seed
    complete += not beyond

assert 3 < complete < 27
