#!/usr/bin/env python3
"""Follows links on a real disk, where the limits in package.stet apply."""
import os
import shutil
from pathlib import Path

from meter import LEFT, Meter

DEMO = Path(__file__).resolve().parent.parent / "demo"

for number, named in enumerate(["story.json", "languages/story.json"]):
    top = Path(shutil.copytree(DEMO, f"demo{number}"))
    story, folder = top / "story.json", top / "languages"
    os.symlink("../story.json", folder / "story.json")
    os.symlink(story.resolve(), folder / "adventure.json")

    with Meter(top / named, folder) as meter:
        meter.wait_for("│de ", "│es ", "│fr ", "27%", without="no figures yet")
        added = story.read_bytes().replace(b'"quay.1":', b'"quay.0": "Night falls.", "quay.1":')
        (top / "story.tmp").write_bytes(added)
        os.replace(top / "story.tmp", story)
        meter.wait_for("de: 0 of 10 scenes playable", without="no figures yet")
        meter.quit()

    # A translation outside the folder isn't read, and a sheet outside it isn't replaced.
    (folder / "fr.json").rename(top / "fr.json")
    os.symlink("../fr.json", folder / "fr.json")
    with Meter(top / named, folder) as meter:
        meter.wait_for("de: 0 of 10 scenes playable", "no figures yet")
        meter.press("ew")
        meter.wait_for("Wrote de-dark.txt")
        outside = (folder / "de-dark.txt").rename(top / "de-dark.txt")
        os.symlink("../de-dark.txt", folder / "de-dark.txt")
        as_written = outside.read_bytes()
        (folder / "de.json").write_text("{}")
        meter.wait_for("quay.1: not translated")
        meter.press("w")
        meter.wait_for("Move de-dark.txt away")
        assert outside.read_bytes() == as_written and (folder / "de-dark.txt").is_symlink()

        meter.press(LEFT)
        meter.wait_for("Can't read fr.json", "access is denied")
        meter.quit()

    assert sorted(os.listdir(top)) == ["de-dark.txt", "fr.json", "languages", "story.json"]
