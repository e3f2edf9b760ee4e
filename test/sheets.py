#!/usr/bin/env python3
"""Writes the sheet for a chain of 20,000 scenes, and meets what only a real disk has."""
import os
import stat
import time
from pathlib import Path

from meter import Meter
from stories import save

count = 20_000


def save_chain(names):
    scenes = {name: {"lines": {f"{name}.1": "word " * 40}} for name in names}
    for name, following in zip(names, names[1:]):
        scenes[name]["choices"] = [{"to": following}]
    save("story.json", {"start": names[0], "scenes": scenes})


def rows_in_two_seconds(keys, wanted):
    began = time.monotonic()
    meter.press(keys)
    while time.monotonic() - began < 2:
        rows = sheet.read_text("utf-8").splitlines() if sheet.exists() else []
        if len(rows) == wanted:
            print(f"{wanted} rows took {time.monotonic() - began:.2f} s")
            return rows
        meter.read()
    raise AssertionError(f"the sheet had {len(rows)} rows after two seconds")


save_chain([f"s{n}" for n in range(count)])
os.mkdir("languages")
french, sheet = Path("languages/fr.json"), Path("languages/fr-s19999.txt")
french.write_text("{}")

with Meter("story.json", "languages") as meter:
    meter.wait_for("fr: 0 of 20,000")
    rows = rows_in_two_seconds("ew", 80_003)
    assert rows[-5:-1] == [
        "20000. s19999: 1 line to do, opens 0",
        "s19999.1: not translated",
        "  " + "word " * 40,
        "",
    ]
    assert rows[-1].startswith("Meter's mark: ")
    meter.wait_for("Wrote fr-s19999.txt")
    meter.quit()

# Another run has to check all of that sheet before it may replace it.
french.write_text('{"s0.1": "mot"}')
with Meter("story.json", "languages") as meter:
    meter.wait_for("fr: 1 of 20,000")
    rows_in_two_seconds("ew", 79_999)
    meter.wait_for("Wrote fr-s19999.txt")

    sheet.unlink()
    os.mkfifo(sheet)
    meter.press("w")
    meter.wait_for("No sheet was written")
    assert stat.S_ISFIFO(sheet.stat().st_mode)

    save_chain(["x" * 300])
    meter.wait_for("fr: 0 of 1 ")
    meter.press("w")
    meter.wait_for("The sheet couldn't be written")
    assert sorted(os.listdir("languages")) == ["fr-s19999.txt", "fr.json"]
    meter.quit()
