# Playable Translation Meter
A terminal screen for game translators. It shows how far a player can get in each language before
meeting an unfinished line, and which scene to finish next to open up the most finished work. It
watches the files, and keeps up with each save.

    stet build
    tmp/main demo/story.json demo/languages

In the demo, French is 93% finished and 0% playable. Press ← to see why, then change `{pièces}` to
`{coins}` in demo/languages/fr.json, and save.

| Key | What it does |
|-|-|
| ↑ ↓, Page Up, Page Down, Home, End | Move in the current panel |
| ← → | Change the language |
| Tab | Go to the next panel: the languages, the scenes, or a scene's lines |
| g | Hide or show the charts |
| q | Quit |

Bars and charts count lines. █ is playable, ▒ is finished but locked away, and · is unfinished.
"Along the story" has a bar for each number of choices from the start, and "Save by save" has one
for each change since the meter started. While a file can't be read, as happens halfway through a
save, the last good figures stay, marked OLD.

## The files
The first argument is the developer's map. Each line has an id that's unique in the whole story. A
choice's label is a line of the scene that offers it, and a choice with only a `to` has no label.

    {
      "title": "The Ferry",
      "start": "quay",
      "scenes": {
        "quay": {
          "lines": { "quay.1": "You have {coins} coins, {name}." },
          "choices": [{ "id": "quay.board", "text": "Board the ferry", "to": "deck" }]
        },
        "deck": { "lines": { "deck.1": "The end." } }
      }
    }

The second is a folder with a UTF-8 file for each language, such as fr.json:

    { "quay.1": "{name}, tu as {coins} pièces.", "quay.board": "Monter à bord", "deck.1": "" }

A line is unfinished if it's left out, null or blank, or if it doesn't have each of the original's
`{placeholders}` exactly as many times. They may be in any order.

## What's proved
- A scene is found to be playable exactly when some series of choices leads to it from the start,
  and every line is finished in it and in each scene on the way.
- A line is finished exactly when it has the original's placeholders and isn't blank, unless the
  original is. Finding the placeholders in a text, and telling what's blank, are only tested.
- A file that can't be read leaves the figures as they were, and makes them old. Figures always
  follow from the last good map and translation, and one language's file never affects another's.
  That half a file can't be read, and that the screen shows the mark, are only tested.
- The ranking is in order of the amounts that it gives. The amounts themselves are only tested.
- The meter does nothing to files but read them.

## What's only tested
The counts and the ranking's amounts are compared with a slow model on generated stories. Reading
the files, noticing saves and drawing the screen are tested on a simulated machine, and by scripts
that run the built program. One of those has 20,000 scenes and 200,000 lines, in the shape that's
slowest to rank, which takes about a second for each language.
