#!/usr/bin/env python3
"""Runs lines with far more placeholders, branches and levels than a real one would have."""
import os
import sys
import time

from meter import Meter
from stories import save

size = int(sys.argv[1]) if len(sys.argv) > 1 else 3_000


def nested(heading, words):
    return (heading + " other {") * size + words + "}}" * size


def lines(words):
    return {
        "plurals": nested("{n, plural,", f"# {words}"),
        "selects": "{n, plural, other {" + nested("{g, select,", f"# {words}") + "}}",
        "in a row": f"{{n, plural, other {{# {words}}}}}" * size,
        "labels": "{n, plural, " + "".join(f"={n} {{{words}}}" for n in range(size)) + " other {#}}",
        "percents": f"{words} " * size,
        "unclosed": "%(" * size + "{" * size + words,
    }


scenes = {"only": {"lines": lines("%s coins")}}
save("story.json", {"placeholders": "percent", "start": "only", "scenes": scenes})
os.mkdir("languages")
save("languages/fr.json", lines("%s pièces"))

with Meter("story.json", "languages") as meter:
    began = time.monotonic()
    meter.wait_for("fr: 1 of 1 scene playable")
    print(f"the sound lines took {time.monotonic() - began:.1f} s")

    began = time.monotonic()
    save("languages/fr.json", lines("pièces"))
    meter.wait_for("fr: 0 of 1 scene playable", "6 lines have wrong placeholders")
    print(f"the damaged lines took {time.monotonic() - began:.1f} s")
    meter.quit()
