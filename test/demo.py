#!/usr/bin/env python3
"""Follows the README's walk through the demo, saving in the ways that editors do."""
import os
import shutil
from pathlib import Path

from meter import LEFT, Meter

shutil.copytree(Path(__file__).resolve().parent.parent / "demo", "demo")
french = Path("demo/languages/fr.json")
broken = french.read_bytes()
mended = broken.replace("{pièces}".encode(), b"{coins}")

with Meter("demo/story.json", "demo/languages") as meter:
    meter.wait_for("de: 2 of 10 scenes playable", "93%")

    # The plans follow a save, and stay while the file is cut off.
    meter.press("e")
    meter.wait_for("0/2", "Plan for dark", "1. ferry: 1 line to do, opens 10", "missing {name}")
    german = Path("demo/languages/de.json")
    with_name = german.read_text("utf-8").replace("{fare} Münzen.", "{fare} Münzen, {name}.").encode()
    after = ["1/2", "Plan for dawn", "1. dawn: 1 line to do, opens 1 "]
    german.write_bytes(with_name)
    meter.wait_for(*after, without="OLD")
    german.write_bytes(with_name[: len(with_name) // 2])
    meter.wait_for(*after, "OLD: can't read de.json")
    german.write_bytes(with_name)
    meter.press(LEFT)
    meter.wait_for("1. quay: 1 line to do, opens 27", "missing {coins}, extra {pièces}")

    meter.press("e")
    meter.wait_for("fr: 0 of 10 scenes playable", "missing {coins}, extra {pièces}")

    # Written in place, and caught halfway.
    with open(french, "wb", buffering=0) as file:
        file.write(mended[:200])
        meter.wait_for("OLD: can't read fr.json", "fr: 0 of 10 scenes playable", "93%")
        file.write(mended[200:])
    meter.wait_for("fr: 9 of 10 scenes playable", without="OLD")

    # Moved aside, and written anew.
    french.rename("demo/languages/fr.json~")
    meter.wait_for("OLD: can't read fr.json: it's missing", "fr: 9 of 10 scenes playable")
    french.write_bytes(broken)
    meter.wait_for("fr: 0 of 10 scenes playable", without="OLD")

    # Written beside it, and renamed over it.
    Path("demo/languages/fr.json.tmp").write_bytes(mended)
    os.replace("demo/languages/fr.json.tmp", french)
    meter.wait_for("fr: 9 of 10 scenes playable", without="OLD")

    # The map and the whole folder are replaced, as by a fresh download.
    shutil.copytree("demo", "fresh")
    story = Path("fresh/story.json")
    story.write_bytes(story.read_bytes().replace(b"Lantern", b"Last"))
    shutil.rmtree("demo")
    meter.wait_for("OLD: can't read the map", "fr: 9 of 10 scenes playable")
    os.rename("fresh", "demo")
    meter.wait_for("The Last Ferry", "fr: 9 of 10 scenes playable", without="OLD")

    # Things that aren't files of text don't hold up the others.
    os.mkfifo("demo/languages/pipe.json")
    os.mkdir("demo/languages/folder.json")
    Path(os.fsdecode(b"demo/languages/\xff.json")).write_bytes(b"\xff\xfe{\0}\0")
    french.write_bytes(broken)
    meter.wait_for("fr: 0 of 10 scenes playable", "no figures yet")
    meter.quit()
