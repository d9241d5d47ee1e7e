#!/usr/bin/env python3
# Builds random trees of real folders and links, and surveys them. Then it puts a file in a folder,
# really copies it as the jobs say until nothing changes, and compares that with the report.
import json
import os
import random
import shutil
import subprocess

NAMES = ["a", "b", "c"]
MARKER = "sample.txt"
ENDLESS_DEPTH = 20


def random_path(rng, top):
    return os.path.join(top, *rng.choices(NAMES, k=rng.randint(1, 3)))


def make_world(rng, top):
    for _ in range(8):
        os.makedirs(random_path(rng, top), exist_ok=True)
    folders = sorted(folder for folder, _, _ in os.walk(top))
    for _ in range(rng.randint(1, 4)):
        link = os.path.join(rng.choice(folders), rng.choice(NAMES))
        if not os.path.lexists(link):
            os.symlink(os.path.relpath(rng.choice(folders[1:]), os.path.dirname(link)), link)

    jobs = [
        {
            "name": str(number),
            "source": random_path(rng, top),
            "destination": random_path(rng, top),
            "exclude": rng.sample(["a", "b", "c", "/a", "/b", "/c"], rng.randint(0, 2)),
            "follow_source_links": rng.random() < 0.5,
            "follow_destination_links": rng.random() < 0.7,
        }
        for number in range(rng.randint(1, 4))
    ]
    return folders, {"survey": [top], "jobs": jobs}


def marked_folders(job, names=()):
    folder = os.path.join(job["source"], *names)
    for entry in list(os.scandir(folder)) if os.path.isdir(folder) else []:
        if entry.name == MARKER:
            yield names
        elif entry.name in job["exclude"] or (not names and "/" + entry.name in job["exclude"]):
            continue
        elif entry.is_dir(follow_symlinks=job["follow_source_links"]):
            yield from marked_folders(job, names + (entry.name,))


def write_marker(job, names):
    folder = job["destination"]
    for name in names:
        folder = os.path.join(folder, name)
        if os.path.islink(folder) and not job["follow_destination_links"]:
            os.unlink(folder)  # A folder takes its place, as with rsync.
    folder = os.path.realpath(folder)
    os.makedirs(folder, exist_ok=True)
    open(os.path.join(folder, MARKER), "w").close()
    return folder


def really_copy(jobs, start):
    """Returns the folders that the file gets to, or None if there's no end to them."""
    open(os.path.join(start, MARKER), "w").close()
    reached = {start}
    while True:
        count = len(reached)
        for job in jobs:
            reached.update([write_marker(job, names) for names in list(marked_folders(job))])
        if len(reached) == count:
            return reached
        if len(reached) > 300 or max(path.count("/") for path in reached) > start.count("/") + ENDLESS_DEPTH:
            return None


def predicted(report, start):
    regions = [r for r in report["regions"] if (start + "/").startswith(r["folder"] + "/")]
    region = max(regions, key=lambda r: len(r["folder"]))
    if region["is_endless"]:
        assert report["loops"], "a file nests without end, but no loop is reported"
        return None
    below = start[len(region["folder"]):]
    return {start} | {os.path.dirname(made["to"]) + below for made in region["copies"]}


top = os.path.join(os.getcwd(), "world")
compared = endless = spread = 0
for seed in range(600):
    rng = random.Random(seed)
    shutil.rmtree(top, ignore_errors=True)
    folders, job_list = make_world(rng, top)
    with open("jobs.json", "w") as file:
        json.dump(job_list, file)

    run = subprocess.run([os.environ["PROGRAM"], "--json", "jobs.json"], capture_output=True)
    report = json.loads(run.stdout)
    if report["gaps"]:
        # No copier could finish such a tree, or else the jobs would change where their links lead.
        assert run.returncode == 3, seed
        causes = ["would replace"]
        if any("leads back into" in gap for gap in report["gaps"]):
            causes += ["leads back into", "some job copies what the survey couldn't see"]
        assert all(any(cause in gap for cause in causes) for gap in report["gaps"]), seed
        continue

    sources = [os.path.realpath(job["source"]) + "/" for job in job_list["jobs"]]
    inside = [folder for folder in folders if (folder + "/").startswith(tuple(sources))]
    start = rng.choice(inside if inside and rng.random() < 0.7 else folders)
    reached = really_copy(job_list["jobs"], start)
    assert reached == predicted(report, start), (seed, start, reached, predicted(report, start))
    compared += 1
    endless += reached is None
    spread += reached is not None and len(reached) > 1

print(f"{compared} worlds: {spread} with copies, and {endless} without end")
assert compared > 400 and spread > 100 and endless > 10
