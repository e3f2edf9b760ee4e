#!/usr/bin/env python3
"""Plans for 20,000 scenes: a road of 10,000 steps, and then 5,000 endings at its far end.

Each ending leads on to the same 5,000 finished halls, so every plan has those to count as well.
"""
import os
import sys
import time

from meter import DOWN, END, TAB, UP, Meter
from stories import save, scene, whole_translation

quarter = int(sys.argv[1]) // 4 if len(sys.argv) > 1 else 5_000
road = 2 * quarter


def timed(what, keys, *texts):
    began = time.monotonic()
    meter.press(keys)
    meter.wait_for(*texts)
    print(f"{what} took {time.monotonic() - began:.1f} s")


endings = [f"end{n}" for n in range(quarter)]
scenes = {}
for n in range(road):
    scenes[f"road{n}"] = scene(f"road{n}", [f"road{n + 1}"] if n + 1 < road else endings)
for n in range(quarter):
    scenes[f"end{n}"] = scene(f"end{n}", ["hall0"])
    scenes[f"hall{n}"] = scene(f"hall{n}", [f"hall{(n + 1) % quarter}"])
save("story.json", {"start": "road0", "endings": endings, "scenes": scenes})

whole = whole_translation(scenes)
os.mkdir("languages")
save("languages/a.json", {id: whole[id] for id in whole if id[:4] == "hall" or id[-1] != "0"})

with Meter("story.json", "languages") as meter:
    timed("measuring", "", f"0/{quarter}")
    timed("e", "e", "Plan for end0 ", "1. road0: 1 line to do, opens 9")
    timed("a hundred endings down", TAB + DOWN * 100, "Plan for end100 ")
    last = endings[-1]
    last_step = f"{road + 1}. {last}: 1 line to do, opens {quarter * 10 + 9:,}"
    timed("the last step of the last ending", END + TAB + END, last_step)
    timed("a hundred rows up", UP * 100, f"{road - 35}. road{road - 36}: ")

    save("languages/a.json", whole)
    timed("a save", "", f"{quarter}/{quarter}", f"Plan for {last} ", "It's playable")
    meter.quit()
