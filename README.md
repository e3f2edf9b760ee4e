# Playable Translation Meter
This is a progress screen for people who translate branching games. A translation can be nearly
finished and still be unplayable, because one unfinished line near the start blocks all that lies
behind it. The meter shows how far a player can get in each language, and which scene to finish next
to open up the most finished work. It also plans the cheapest way to each ending, and can write a plan
out as a work sheet. It runs in a terminal, and keeps up as the files are saved.

## Try it
Run these commands from the top of the project. They build the meter, copy the demo into tmp/, and
start the meter with the copy's map and its folder of translations.

    stet build
    cp -R demo tmp/
    tmp/main tmp/demo/story.json tmp/demo/languages

French is 93% finished and 0% playable. Press ← to select it, and the screen shows that a line in the
opening has lost a placeholder. Leave the meter running, and open tmp/demo/languages/fr.json in an
editor. Change `{pièces}` to `{coins}`, and save. French is now 96% playable. Press `q` to quit.

| Key | What it does |
|-|-|
| ↑ ↓, Page Up, Page Down, Home, End | Move in the current panel |
| ← → | Change the language |
| Tab | Go to the next panel: the languages, the scenes or endings, or a scene's lines or a plan |
| e | Swap the ranking of scenes for the list of endings, and back |
| w | Write the selected ending's plan as a work sheet, while the endings are shown |
| g | Hide or show the charts |
| q | Quit |

Percentages, bars and charts count lines. Percentages round down, so 100% means that nothing is left.
In a bar, █ is playable, ▒ is finished but locked away, and · is unfinished. The screen calls an
unfinished scene a gap. "Along the story" has a bar for each number of choices from the start, and
"Save by save" has one for each change since the meter started. While a file can't be read, as happens
halfway through a save, the last good figures stay, marked OLD.

## The files
The first argument is the developer's map. Each line has an id that's unique in the whole story. A
choice's label is a line of the scene that offers it, and a choice with only a `to` has no label.

    {
      "title": "The Ferry",
      "start": "quay",
      "scenes": {
        "quay": {
          "lines": { "quay.1": "You have {coins} coins, {name}." },
          "choices": [{ "id": "quay.board", "text": "Board the ferry", "to": "deck" }]
        },
        "deck": { "lines": { "deck.1": "The end." } }
      }
    }

The second is a folder with a UTF-8 file for each language, such as fr.json:

    { "quay.1": "{name}, tu as {coins} pièces.", "quay.board": "Monter à bord", "deck.1": "" }

The folder may also hold the map, or links to it, and the map may be named by any of them. They aren't
listed as languages. The meter is allowed to read anywhere, and to write only in that folder.

## Endings and plans
An ending is a scene with no choices. If the game loops back to its title, the map can instead name
all its endings beside its `"start"`, as `"endings": ["dawn", "dark"]`. That list may be empty, and a
named ending's choices can still be taken. A name that's repeated, or isn't a scene, makes the map
unreadable. An ending is playable when its scene is, and the Endings column counts those out of all.

Press `e` for the list of endings. Those with work left come first, cheapest first, each with its
lines to do and its number of steps. Then come those marked "playable", and then "no way in". Ties go
by the map's order of scenes.

Beside the list is the selected ending's plan, which follows its cheapest route from the start. A
route costs the unfinished lines in its scenes, the first and last included. Ties go to the route
with fewer choices, and then to the one that takes the earlier-listed choice where they first part.
The steps are the route's unfinished scenes, in the order played, so a team can share them out. Tab
to the plan, and scroll to read each step's lines and what to mend.

    1. ferry: 1 line to do, opens 10
    ferry.1: missing {name}

"Opens 10" means that ten lines that are already finished become playable with this step, once the
steps before it are done. That includes the step's own and those off the route, and no line counts
twice in a plan.

## Work sheets
While the endings are shown, press `w` in any panel to write the selected language's plan for the
selected ending. The sheet is a UTF-8 text file in the folder of translations, such as de-dawn.txt. In
the ending's name, any character but a letter of any alphabet, a digit, `-` or `_` becomes `_`.

    de: plan for dawn, 2 lines to do

    1. ferry: 1 line to do, opens 10
    ferry.1: missing {name}
      That's {fare} coins, {name}.
      → Das macht {fare} Münzen.

    2. dawn: 1 line to do, opens 1
    dawn.2: not translated
      The boats come home, {name}.

    Meter's mark: bcd609b3a0c8d1e843be669499b00bdb-35e8627eed108524c21e8158f2b8f371

It has the panel's words, with nothing wrapped or cut off. Its first line ends in `(OLD)` if the
figures are old. Until the next key, a message names the sheet or says why none was written, as when
the plan has no steps or the folder is gone. A sheet is never taken for a language, and changes no
figure.

Press `w` again when the plan has moved on, and the sheet is replaced, even if the lines that it quotes
have been reworded. So is one that a teammate's meter wrote. The mark in its last row is a checksum,
by which any meter can tell that it's untouched. Any difference is an edit, even in the line breaks.
The meter doesn't replace an edited sheet, one from before sheets had marks, or a file of someone's own
that has the name. It asks you to move that file away.

Two plans can get one name, as those for the endings `end?` and `end!` do. The first sheet then stays,
and the message says that it's another plan's, and asks you to move it away.

## When a line is finished
A line is unfinished if it's left out, null or blank, or if it doesn't have each of the original's
placeholders exactly as many times. They may be in any order. It's also unfinished if it has more
partnerless braces than the original, as `Salut {name} {coins` does. The scene's panel says what to
mend.

Anything in braces, such as `{name}` or `{{help}}`, is a placeholder. If the game has another style
too, the map says `"placeholders": "percent"` or `"brackets"` beside its `"start"`, and that style is
checked outside the braces. The default is `"braces"`, and any other value makes the map unreadable.
- **percent:** `%`, an optional position (`2$`) or name (`(gold)`), any of the flags `-+0#`, an
  optional width (`5`) and precision (`.2`), an optional length (`h hh l ll L z`), and one of
  `s d i u f x @ c e E g G o X`. `%%` and any other `%` are plain text. `%d` doesn't pass for `%ld`.
  Those with no position or name are numbered from 1 in order, so `%s %d` means `%1$s %2$d`. To swap
  them, write `%2$d %1$s`.
- **brackets:** `[`, one or more characters that aren't brackets or braces, and `]`. `[[` is plain
  text.

In every style, the words in a branching placeholder are there to be translated. That's
`{NAME, KIND, LABEL {words} LABEL {words} …}`, as in `{n, plural, one {a coin} other {# coins}}`,
where KIND is `plural`, `selectordinal` or `select`. It has an `other` branch, and no label twice.
Except in a `select`, the labels are `zero`, `one`, `two`, `few`, `many`, `other`, or `=` and digits.
Spaces between the parts don't matter. Anything else in braces has to match exactly, so `{Name}`,
`{ name }` and `{{name}}` don't pass for `{name}`.
- Each needs a partner in the translation with the same name and kind, with none left over. Several
  with the same name and kind pair up in order.
- A `select` must keep exactly its labels. The other kinds may add or drop labels, since languages
  count differently.
- Each translated branch must be finished as a line of its own would be, against the original's
  branch with that label, or else the original's `other`. Branches may hold branching placeholders.
- Except in a `select`, if the original's `other` has a `#`, so must the translation's `other`.
  Elsewhere `#` is free.

## Limits
Some lines count as finished though a player would see something wrong.
- Other syntaxes, such as the `$` of `${name}`, are plain text, so losing them isn't noticed.
- An apostrophe before a placeholder, as in `l'{item}`, isn't noticed, though ICU would quote it.
- Only a plural's `other` has to keep `#`. Russian uses `other` only for fractions, so a Russian line
  can lose the number wherever a player would see it.
- A plural may drop any branch but `other`, even the only one that has some placeholder, as in
  `=0 {{who} has none}`.
- Swapped tags pass, as `{/i}Non{i}` does for `{i}No{/i}`. In the brackets style, a tag that holds
  braces or brackets isn't checked as a whole, so `[objets[0]]` passes for `[items[0]]`.

Some lines count as unfinished though they're right.
- `{n}` is refused in a branch whose original lacks it, where `#` passes.
- In the percent style, `100%complete` holds a `%c`, and needs `%%`.
- A plural's `offset:` isn't understood, so a plural that has one has to match exactly.
- Apostrophe quoting isn't understood, so the brace in `'{'` counts like any other.
- Only ASCII spaces may come between a branching placeholder's parts, so a no-break space is refused.

Figures, plans and sheets have limits too.
- The map has no conditions, such as needing a key, so any choice can be taken. In a game that has
  them, a player may need more scenes than the plan's.
- Figures aren't marked OLD while a save is being measured. So a sheet that's written then has the
  earlier plan, with no OLD.
- A half-overwritten file that is valid JSON counts as a whole one. A tool that writes over a file
  without emptying it, as `rsync --inplace` does, can leave one until its save ends.
- Links to the map, and chains of them, are only traced when the meter starts. One that's added later,
  or that the system can't follow just then, is listed as a language until a restart.
- A translation that's a link out of the folder is listed, but can't be read.
- A teammate's sheet can only be replaced if your account may write to it.
- A save to a sheet is lost if it comes in the very instant that a new sheet takes its place.
- A story of 20,000 scenes and 200,000 lines can take a second or two to measure in each language, or
  ten seconds if it has ten choices to a scene. Branches that are nested 3,000 deep take about
  3 seconds, and that grows with the square of the depth.

## What's proved
`stet prove` proves these for every map and translation, once the files have been read. It doesn't
rule out a panic.
- **Lines.** A line is finished exactly when it meets the rules above, in every branch, and a copy of
  the original always is. Finding and numbering a text's placeholders, branches, `#` and partnerless
  braces is only tested, and so is telling what's blank.
- **Scenes.** A scene or an ending is called playable exactly when a player can get there, and through
  it, without meeting an unfinished line. The counts of playable, finished and total lines and scenes
  are exact, and the share behind a percentage or a bar is only full when nothing is left.
- **The ranking.** It has each unfinished scene once, with its unfinished lines and exactly what
  finishing it alone would open. No scene is ranked below one that opens less.
- **Plans.** Each ending is listed once, in order, and has "no way in" exactly when no translation
  would make it playable. Finishing a plan's steps makes its ending playable, and no fewer lines
  would. Each step opens what it says. What's proved of endings relies on the check of the routes,
  below.
- **Old figures.** Figures follow from the last good map and translation that have been measured. A
  file that can't be read leaves them as they were and makes them old, until both files can be read
  again. One language's file never changes another's figures.
- **Sheets.** The meter gathers just a plan's steps and lines for its sheet, and only counts the sheet
  as written once its text has been saved. Only the code that saves sheets can change a file, and it
  only replaces one whose mark it has accepted. It accepts what a meter wrote for the same language and
  ending, and never judges an untouched sheet to be someone's work.

## What's only tested
`stet test --scripts` runs the tests. The proofs leave out the following, so these rest on tests alone.
- Reading the files, finding the endings and the scenes' distances, choosing between equally cheap
  routes, and what the screen and the sheets say are compared with slow models on generated stories.
- Noticing every save, and telling that a file is half saved, are tested by running the whole program
  on a simulated machine. The keys, the selection and the layout are tested with generated keys and
  sizes.
- That a sheet is for the selected plan, and survives a failing disk or a power cut, is only tested.
  So are reading it back from the disk, leaving links, folders and pipes alone, and that its mark
  gives away every edit and every other plan, which rests on SHA-256.
- Scripts run the built program on a real terminal and disk, with stories of up to 20,000 scenes.

## What's checked as it runs
Each time that the routes are found, the meter checks that none was missed and none could be cheaper.
It would panic rather than show a plan that fails this check, and that this never happens is only
tested. It also checks that every choice leads to a scene, and that no count has more playable than
finished, or more finished than there is. The runtime refuses any change to a file outside the folder
of translations.
