#!/usr/bin/env python3
"""Runs the built program on a pit a day for 200 days at each of five sites, up to 101 layers deep."""
import os
import subprocess
from concurrent.futures import ThreadPoolExecutor
from datetime import date, timedelta
from pathlib import Path

SITES, DAYS, DAYS_PER_STORM = 5, 200, 4


def nested(path, content):
    for name in reversed(path.split("/")):
        content = f"<{name}>{content}</{name}>"
    return content


def snowpack(day):
    """Yields each layer's thickness, grains, hardness and comment, from the ground up."""
    yield 20, "DH", "4F", ""
    for fell in range(0, day + 1, DAYS_PER_STORM):
        age = day - fell
        grains, hardness = [("PP", "F"), ("DF", "4F"), ("RG", "1F"), ("RG", "P")][min(age // 3, 3)]
        yield max(20 - age, 8) + fell % 7, grains, hardness, ""
        yield 1, "SH", "F", "name: First hoar" if day == 0 else ""


def document(site, day):
    height, layers = 0, ""
    for thickness, grains, hardness, comment in snowpack(day):
        height += thickness
        fields = {"metaData/comment": comment, "depthTop": height, "thickness": thickness,
                  "grainFormPrimary": grains, "hardness": hardness}
        layers += nested("Layer", "".join(nested(*field) for field in fields.items()))
    return f"""<SnowProfile xmlns="http://caaml.org/Schemas/SnowProfileIACS/v6.0.3">
      {nested("timeRef/recordTime/TimeInstant/timePosition", date(2026, 11, 1) + timedelta(day))}
      {nested("locRef/name", f"Site {site}")}
      <snowProfileResultsOf><SnowProfileMeasurements dir="bottom up">
        {nested("snowPackCond/hS/Components/height", height)}{nested("stratProfile", layers)}
      </SnowProfileMeasurements></snowProfileResultsOf></SnowProfile>"""


files = []
for site in range(SITES):
    for day in range(DAYS):
        files.append(Path(f"{site}-{day}.xml"))
        files[-1].write_text(document(site, day))

with ThreadPoolExecutor() as pool:
    report, briefing, shortened = pool.map(
        lambda options: subprocess.check_output([os.environ["PROGRAM"], *options, *files], text=True),
        [[], ["--briefing"], ["--briefing", "--deep", "100"]])

assert report.count("Layer 3: First hoar\n") == SITES
assert report.count("No weak layer is unlocated") == report.count("unlocated") == SITES
history = [line.split() for line in report.splitlines() if line.startswith(("2026-", "2027-"))]
expected = [f"{20 + max(20 - day, 8)}-{21 + max(20 - day, 8)}" for day in range(DAYS)]
assert [row[1] for row in history] == expected * SITES

_, sites, named, unnamed = [part.splitlines() for part in briefing.split("\n\n")]
before, now = [sum(layer[0] for layer in snowpack(day)) for day in (DAYS - 2, DAYS - 1)]
assert len(sites) == 1 + SITES
assert named[0] == "== First hoar =="
assert [row.split()[2:] for row in named[2:]] == [
    ["3", "28-29", f"{now - 29}", f"{now - before}", "SH", "F"]] * SITES
assert len(unnamed[2:]) == DAYS // DAYS_PER_STORM * SITES  # The other hoar, and the depth hoar.

*kept, short = [part.splitlines() for part in shortened.split("\n\n")]
rows = [row.split() for row in unnamed[2:]]  # "Site", its digit, the layer, its height, its depth...
assert kept[1:3] == [sites, named]
assert [row.split() for row in kept[3][2:]] == [row for row in rows if int(row[4]) <= 100]
assert short == ["== Unnamed weak layers deeper than 100 cm ==", "Site    Layers (depth)"] + [
    f"Site {site}  " + ", ".join(
        f"{row[2]} ({row[4]})" for row in rows if row[1] == str(site) and int(row[4]) > 100)
    for site in range(SITES)]
