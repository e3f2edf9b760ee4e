#!/usr/bin/env python3
"""Runs a story of 200,000 lines in 8 languages, in a shape that's slow to rank.

The opening leads to half of the scenes, and each of those to one chain through all the others.
"""
import os
import sys
import time

from meter import Meter
from stories import save, scene, whole_translation

half = int(sys.argv[1]) // 2 if len(sys.argv) > 1 else 10_000

scenes = {"opening": scene("opening", [f"door{n}" for n in range(half)])}
for n in range(half):
    scenes[f"door{n}"] = scene(f"door{n}", ["hall0"])
    scenes[f"hall{n}"] = scene(f"hall{n}", [f"hall{(n + 1) % half}"])
save("story.json", {"start": "opening", "scenes": scenes})

whole = whole_translation(scenes)
doors_shut = {id: text for id, text in whole.items() if not (id[:4] == "door" and id[-1] == "0")}
os.mkdir("languages")
for language in "abcdefgh":
    save(f"languages/{language}.json", doors_shut)

with Meter("story.json", "languages") as meter:
    began = time.monotonic()
    meter.wait_for(f"a: 1 of {len(scenes):,} scenes", f"Opens {half * 10 + 9:,} finished lines")
    print(f"the first language took {time.monotonic() - began:.1f} s")

    began = time.monotonic()
    save("languages/a.json", whole)
    meter.wait_for(f"a: {len(scenes):,} of {len(scenes):,} scenes", "Every line is finished.")
    print(f"the other languages and a save took {time.monotonic() - began:.1f} s")

    # It quits even while it's measuring every language against a new map.
    save("story.json", {"start": "opening", "title": "New", "scenes": scenes})
    time.sleep(0.5)
    began = time.monotonic()
    meter.quit()
    print(f"quitting took {time.monotonic() - began:.1f} s")
