#!/usr/bin/env python3
# Surveys a large office, and the tangles that are hardest to follow.
import json
import os
import subprocess
import sys
import time

# The number of projects in each department, which an argument can raise.
PROJECTS = int(sys.argv[1]) if len(sys.argv) > 1 else 50


def survey(title, jobs, exit_code, folders=(), accept=()):
    named = [{"name": str(n), **job} for n, job in enumerate(jobs)]
    with open("jobs.json", "w") as file:
        json.dump({"survey": list(folders), "jobs": named, "accept": list(accept)}, file)
    began = time.time()
    run = subprocess.run([os.environ["PROGRAM"], "--json", "jobs.json"], capture_output=True)
    print(f"{title}: {time.time() - began:.1f} s, {len(run.stdout)} bytes")
    assert run.returncode == exit_code, (title, run.returncode, run.stderr)
    return json.loads(run.stdout)


def job(source, destination, **options):
    return {"source": source, "destination": destination, **options}


for department in range(40):
    for project in range(PROJECTS):
        for part in ["maps", "photos/2026", "notes"]:
            folder = f"office/d{department}/p{project}/{part}"
            os.makedirs(folder)
            for name in ["1.csv", "2.csv", "3.jpg", "4.pdf", "5.tmp"]:
                open(f"{folder}/{name}", "w").close()

exclude = ["*.tmp", "*.bak", "~*", "[Tt]humbs.db", "cache/", "/old/**/drafts"]
jobs = [job(f"office/d{n}", f"nas/d{n}", exclude=exclude) for n in range(39)]
jobs += [job(f"nas/d{n}", f"vault/d{n}", exclude=exclude) for n in range(39)]
report = survey("office", jobs, 1, ["office"])
uncovered = [region for region in report["regions"] if region["is_uncovered"]]
assert [(os.path.relpath(r["folder"]), r["file_count"]) for r in uncovered] == [("office/d39", 15 * PROJECTS)]
assert sum(len(region["left_out"]) for region in report["regions"]) == 39 * 3 * PROJECTS

# The same office is clean once each department has accepted what it means.
accept = [{"kind": "uncovered", "folder": "office/d39", "why": "closed"}]
for n in range(39):
    accept.append({"kind": "repeated", "folder": f"office/d{n}", "times": 2, "why": "second backup"})
    accept.append({"kind": "uncovered", "folder": f"office/d{n}", "match": ["*.tmp"], "why": "scratch"})
report = survey("accepted office", jobs, 0, ["office"], accept)
assert [(len(entry["regions"]), len(entry["files"])) for entry in report["accepted"]] == (
    [(1, 0)] + [(1, 0), (0, 3 * PROJECTS)] * 39)

# It stays clean with a tablet for each department, all unplugged, whose uploads are backed up too.
for n in range(39):
    jobs.append(job(f"media/t{n}", f"inbox/t{n}", removable_source=True))
    accept.append({"kind": "repeated", "folder": f"media/t{n}", "times": 2, "why": "uploads"})
report = survey("tablets", jobs + [job("inbox", "inbox-copy")], 0, ["office"], accept)
assert [entry["is_away"] for entry in report["jobs"]] == [False] * 78 + [True] * 39 + [False]

# Each department's files now have their originals in the first, but for those that it has lost.
for project in range(PROJECTS):
    os.remove(f"office/d0/p{project}/maps/1.csv")
jobs = [job("office/d0", f"office/d{n}", exclude=exclude) for n in range(1, 40)]
report = survey("backups", jobs, 1, ["office"])
assert sorted(os.path.relpath(file) for region in report["regions"] for file in region["no_original"]) == sorted(
    f"office/d{n}/p{project}/maps/1.csv" for n in range(1, 40) for project in range(PROJECTS))

# One loop through 60 jobs, and then the same with an exclusion halfway around.
ring = [job(f"ring/{n}", f"ring/{n + 1}") for n in range(59)] + [job("ring/59", "ring/0/in")]
assert [len(loop["steps"]) for loop in survey("ring", ring, 1)["loops"]] == [60]
ring[30]["exclude"] = ["/in/in/in"]
assert survey("broken ring", ring, 1)["loops"] == []

# Eight machines that all back each other up. Every job is on some loop.
mesh = [job(f"mesh/{a}", f"mesh/{b}/from-{a}") for a in range(8) for b in range(8) if a != b]
report = survey("mesh", mesh, 1)
assert len({step["job"] for loop in report["loops"] for step in loop["steps"]}) == len(mesh)

# Each stage doubles the copies, to 2^30 in all. That isn't a loop, and it can't be followed.
stages = [job(f"stage/{n}", f"stage/{n + 1}/{side}") for n in range(30) for side in "ab"]
report = survey("doubling", stages, 3)
assert report["loops"] == [] and all("too many copies" in gap for gap in report["gaps"])

# A source that 200 jobs will make in turn, listed last first, and then the same with no start.
chain = [job(f"chain/{n}", f"chain/{n + 1}") for n in range(200)] + [job("chain/200/permits", "chain/end")]
chain.reverse()
assert len(survey("dead chain", chain, 1)["idle"]) == 201

# An unplugged tablet at its start makes every link of the chain, but nothing in them.
away = survey("away chain", chain[:-1] + [{**chain[-1], "removable_source": True}], 1)
assert [line[:6] for line in away["idle"]] == ["job 0:"]
os.makedirs("chain/0/permits")
assert survey("chain", chain, 1)["idle"] == []

# Jobs that nest a folder and empty it again leave no end to the places that a source could come from.
os.makedirs("tangle/kept/permits")
tangle = [job(*ends, exclude=exclude) for side in "ab" for ends in
          [("tangle", f"tangle/{side}"), (f"tangle/{side}", "tangle")]]
report = survey("tangle", tangle + [job("tangle/permits", "x"), job("tangle/gone", "y")], 3)
assert [line[:6] for line in report["idle"] + report["gaps"]] == ["job 5:", "job 4:"]

# Folders that all link to each other have more paths than could be walked.
for a in range(14):
    os.makedirs(f"web/{a}")
    for b in range(14):
        os.symlink(f"../{b}", f"web/{a}/{b}")
report = survey("links", [job("web/0", "web-copy", follow_source_links=True)], 3)
assert any("too many links" in gap for gap in report["gaps"])
