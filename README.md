# Playable Translation Meter
A terminal screen for game translators. It shows how far a player can get in each language before
meeting an unfinished line, and which scene to finish next to open up the most finished work. It
also plans the cheapest way to each ending, and writes a plan out as a work sheet. It watches the
files, and keeps up with each save.

    stet build
    tmp/main demo/story.json demo/languages

In the demo, French is 93% finished and 0% playable. Press ← to see why, then change `{pièces}` to
`{coins}` in demo/languages/fr.json, and save.

| Key | What it does |
|-|-|
| ↑ ↓, Page Up, Page Down, Home, End | Move in the current panel |
| ← → | Change the language |
| Tab | Go to the next panel: the languages, the scenes or endings, or a scene's lines or a plan |
| e | Swap the ranking of scenes for the list of endings, and back |
| w | Write the selected ending's plan as a work sheet, while the endings are shown |
| g | Hide or show the charts |
| q | Quit |

Bars and charts count lines. █ is playable, ▒ is finished but locked away, and · is unfinished.
"Along the story" has a bar for each number of choices from the start, and "Save by save" has one
for each change since the meter started. While a file can't be read, as happens halfway through a
save, the last good figures stay, marked OLD.

## The files
The first argument is the developer's map. Each line has an id that's unique in the whole story. A
choice's label is a line of the scene that offers it, and a choice with only a `to` has no label.

    {
      "title": "The Ferry",
      "start": "quay",
      "scenes": {
        "quay": {
          "lines": { "quay.1": "You have {coins} coins, {name}." },
          "choices": [{ "id": "quay.board", "text": "Board the ferry", "to": "deck" }]
        },
        "deck": { "lines": { "deck.1": "The end." } }
      }
    }

The second is a folder with a UTF-8 file for each language, such as fr.json:

    { "quay.1": "{name}, tu as {coins} pièces.", "quay.board": "Monter à bord", "deck.1": "" }

The folder may also hold the map, or links to it, and the map may be named by any of them. They aren't
listed as languages. The meter is allowed to read anywhere, and to write only in that folder.

## Endings and plans
An ending is a scene with no choices. If the game loops back to its title, the map can instead name
all its endings beside its `"start"`, as `"endings": ["dawn", "dark"]`. That list may be empty, and a
named ending's choices can still be taken. A name that's repeated, or isn't a scene, makes the map
unreadable. An ending is playable when its scene is, and the Endings column counts those out of all.

Press `e` for the list of endings. Those with work left come first, cheapest first, each with its
lines to do and its number of steps. Then come those marked "playable", and then "no way in". Ties go
by the map's order of scenes.

Beside the list is the selected ending's plan, which follows its cheapest route from the start. A
route costs the unfinished lines in its scenes, the first and last included. Ties go to the route
with fewer choices, and then to the one that takes the earlier-listed choice where they first part.
The steps are the route's unfinished scenes, in the order played, so a team can share them out. Tab
to the plan, and scroll to read each step's lines and what to mend.

    1. ferry: 1 line to do, opens 10
    ferry.1: missing {name}

"Opens 10" means that ten lines that are already finished become playable with this step, once the
steps before it are done. That includes the step's own and those off the route, and no line counts
twice in a plan.

## Work sheets
While the endings are shown, press `w` in any panel to write the selected language's plan for the
selected ending. The sheet is a UTF-8 text file in the folder of translations, such as de-dawn.txt. In
the ending's name, any character but a letter of any alphabet, a digit, `-` or `_` becomes `_`.

    de: plan for dawn, 2 lines to do

    1. ferry: 1 line to do, opens 10
    ferry.1: missing {name}
      That's {fare} coins, {name}.
      → Das macht {fare} Münzen.

    2. dawn: 1 line to do, opens 1
    dawn.2: not translated
      The boats come home, {name}.

    Meter's mark: bcd609b3a0c8d1e843be669499b00bdb-35e8627eed108524c21e8158f2b8f371

It has the panel's words, with nothing wrapped or cut off. Its first line ends in `(OLD)` if the
figures are old. Until the next key, a message names the sheet or says why none was written, as when
the plan has no steps or the folder is gone. A sheet is never taken for a language, and changes no
figure.

Press `w` again when the plan has moved on, and the sheet is replaced, even if the lines that it quotes
have been reworded. So is one that a teammate's meter wrote. The mark in its last row is a checksum,
by which any meter can tell that it's untouched. Any difference is an edit, even in the line breaks.
The meter doesn't replace an edited sheet, one from before sheets had marks, or a file of someone's own
that has the name. It asks you to move that file away.

Two plans can get one name, as those for the endings `end?` and `end!` do. The first sheet then stays,
and the message says that it's another plan's, and asks you to move it away.

## When a line is finished
A line is unfinished if it's left out, null or blank, or if it doesn't have each of the original's
placeholders exactly as many times. They may be in any order. It's also unfinished if it has more
partnerless braces than the original, as `Salut {name} {coins` does. The scene's panel says what to
mend.

Anything in braces, such as `{name}` or `{{help}}`, is a placeholder. If the game has another style
too, the map says `"placeholders": "percent"` or `"brackets"` beside its `"start"`, and that style is
checked outside the braces. The default is `"braces"`, and any other value makes the map unreadable.
- **percent:** `%`, an optional position (`2$`) or name (`(gold)`), any of the flags `-+0#`, an
  optional width (`5`) and precision (`.2`), an optional length (`h hh l ll L z`), and one of
  `s d i u f x @ c e E g G o X`. `%%` and any other `%` are plain text. `%d` doesn't pass for `%ld`.
  Those with no position or name are numbered from 1 in order, so `%s %d` means `%1$s %2$d`. To swap
  them, write `%2$d %1$s`.
- **brackets:** `[`, one or more characters that aren't brackets or braces, and `]`. `[[` is plain
  text.

In every style, the words in a branching placeholder are there to be translated. That's
`{NAME, KIND, LABEL {words} LABEL {words} …}`, as in `{n, plural, one {a coin} other {# coins}}`,
where KIND is `plural`, `selectordinal` or `select`. It has an `other` branch, and no label twice.
Except in a `select`, the labels are `zero`, `one`, `two`, `few`, `many`, `other`, or `=` and digits.
Spaces between the parts don't matter. Anything else in braces has to match exactly, so `{Name}`,
`{ name }` and `{{name}}` don't pass for `{name}`.
- Each needs a partner in the translation with the same name and kind, with none left over. Several
  with the same name and kind pair up in order.
- A `select` must keep exactly its labels. The other kinds may add or drop labels, since languages
  count differently.
- Each translated branch must be finished as a line of its own would be, against the original's
  branch with that label, or else the original's `other`. Branches may hold branching placeholders.
- Except in a `select`, if the original's `other` has a `#`, so must the translation's `other`.
  Elsewhere `#` is free.

## Limits
Some lines count as finished though a player would see something wrong.
- Other syntaxes, such as the `$` of `${name}`, are plain text, so losing them isn't noticed.
- An apostrophe before a placeholder, as in `l'{item}`, isn't noticed, though ICU would quote it.
- Only a plural's `other` has to keep `#`. Russian uses `other` only for fractions, so a Russian line
  can lose the number wherever a player would see it.
- A plural may drop any branch but `other`, even the only one that has some placeholder, as in
  `=0 {{who} has none}`.
- Swapped tags pass, as `{/i}Non{i}` does for `{i}No{/i}`. In the brackets style, a tag that holds
  braces or brackets isn't checked as a whole, so `[objets[0]]` passes for `[items[0]]`.

Some lines count as unfinished though they're right.
- `{n}` is refused in a branch whose original lacks it, where `#` passes.
- In the percent style, `100%complete` holds a `%c`, and needs `%%`.
- A plural's `offset:` isn't understood, so a plural that has one has to match exactly.
- Apostrophe quoting isn't understood, so the brace in `'{'` counts like any other.
- Only ASCII spaces may come between a branching placeholder's parts, so a no-break space is refused.

Figures, plans and sheets have limits too.
- The map has no conditions, such as needing a key, so any choice can be taken. In a game that has
  them, a player may need more scenes than the plan's.
- Figures aren't marked OLD while a save is being measured. So a sheet that's written then has the
  earlier plan, with no OLD.
- A half-overwritten file that is valid JSON counts as a whole one. A tool that writes over a file
  without emptying it, as `rsync --inplace` does, can leave one until its save ends.
- Links to the map, and chains of them, are only traced when the meter starts. One that's added later,
  or that the system can't follow just then, is listed as a language until a restart.
- A translation that's a link out of the folder is listed, but can't be read.
- A teammate's sheet can only be replaced if your account may write to it.
- A save to a sheet is lost if it comes in the very instant that a new sheet takes its place.
- A story of 20,000 scenes and 200,000 lines can take a second or two to measure in each language, and
  ten seconds or more if it has ten choices to a scene. Branches that are nested 3,000 deep take about
  3 seconds, and that grows with the square of the depth.

## What's proved
The proofs are about working out the figures from a map and a translation. Noticing a save, reading
the files, telling that one is half saved, and drawing the screen are only tested. Nor do the proofs
rule out a panic.
- A line is finished exactly when it meets the rules above, in every branch at every depth. Finding a
  text's placeholders, branches, `#` and partnerless braces is only tested. So are numbering its
  percent placeholders and its branching ones, and telling what's blank.
- A line that's the same as its original is finished.
- A scene is found to be playable exactly when some series of choices leads to it from the start,
  and every line is finished in it and in each scene on the way.
- The counts of playable, finished and total lines and scenes are exact. So are the counts of lines
  at each distance from the start, given the scenes' distances. Finding those is only tested.
- The ranking has each unfinished scene once, with just its unfinished lines, and no other scene.
- A scene is said to open exactly as many finished lines and other scenes as would become playable
  if it alone were finished.
- No scene is ranked below one that opens less. Ties go as NOTES.md says, given the scenes'
  distances and which ones nothing leads to.
- The list of endings has each ending once, in the order given under "Endings and plans", with its
  plan's cost and number of steps. Finding which scenes are endings is only tested.
- An ending is called playable exactly when a player can reach it and read it without meeting an
  unfinished line, and "no way in" exactly when no translation would make it playable. Finishing a
  plan's steps makes its ending playable, and no smaller number of lines would. These rely on the
  routes being checked each time, as "What's checked as it runs" says. Which of several equally cheap
  routes a plan takes is only tested.
- Each step is an unfinished scene that a player can get to once the steps before it are done. It's
  said to open exactly as many finished lines as would then become playable.
- The share behind a percentage or a bar rounds down, and is only full when nothing is left.
- A file that can't be read leaves the figures as they were, and makes them old. They're fresh again
  as soon as both the map and the translation have been read.
- Figures follow from the last good map, in its style, and the last good translation that the meter
  has measured. While it's still measuring a save, they aren't marked OLD.
- Reading or dropping one language's file never changes another's figures, or whether they're old.

The rules for work sheets are only partly proved.
- **A sheet has exactly the selected plan's steps and lines.** It's proved that the meter gathers just
  a plan's steps, in order, each with its scene's name, its unfinished lines and what it opens. That
  it takes the selected plan, and that all of this gets into the sheet's text, are only tested.
- **If the meter says that it wrote a sheet, the whole sheet is there.** It's proved that a sheet only
  counts as written once its text has been saved. The file's name and the message are only tested.
- **The meter doesn't replace anyone's work, or another plan's sheet.** It's proved that only the code
  that saves sheets can change a file, and that it only replaces one whose mark it has accepted. That
  the mark gives away every edit and every other plan rests on SHA-256, and is only tested. So is
  leaving links, folders and pipes alone.
- **An untouched sheet is never called someone's work.** It's proved that what a meter writes is
  accepted for any later sheet with the same language and ending, and is at worst called another
  plan's. Reading it back from the disk, and the message, are only tested.

## What's only tested
- **Placeholders** are compared with a slow model, on every short text of braces, of brackets, and of
  a percent placeholder's parts, and on every length with every letter. So are the verdicts on
  generated lines in each style, with stray braces and with branches three deep. Other generated
  lines lose or gain one placeholder or brace.
- **What the panel says to mend** is tested on generated lines for braces, and on examples for
  positions, branches and labels. Reading the map's style is tested on examples.
- **Reading the files, the distances and the screen** are compared with a slow model that tries
  every way through generated stories of seven scenes. That covers the percentages, each language's
  bar, the nearest gap, the ranking, the counts of damaged and copied lines, and unknown ids.
- **Endings and plans** are compared with the same model, on the screen too: the Endings column, the
  list, and each step with its lines. Ties between routes are also tried on generated layers of
  scenes. That the arrows reach every step, and the map's list of endings, are tested on examples.
- **Sheets** are compared with the same model's, by pressing `w` on each ending. Their names, line
  breaks, OLD marks and messages are tested on examples, and so is that they change no figure.
- **That a sheet is whole** is tested with a failing disk, crashes and power cuts, and with three
  meters writing at once. **That nobody's work is replaced** is tested with a change at every
  place in a sheet, and with generated edits, between changes to the map and the translation. Also
  with restarts, links, a pipe, and a save while the new sheet is being written. That another
  plan's sheet stays is tested on every pair of 40 plans with look-alike names.
- **That no save is missed** is tested by running the whole program on a simulated machine, through
  generated mixes of saves, half saves, renames and deletions. After each rest of 3 s or more, the
  languages' shares, endings and OLD marks have to agree with the files.
- **When a language is dropped** is tested in the same way, with the meter held up and the file or
  the folder moved away. Telling the map from the languages is tried with each kind of link,
  and with chains of them.
- **That the ranking and the OLD mark stay on the screen** is tested with generated messages at many
  sizes, and which scene or ending is selected with generated keys and saves. So is that an ending
  shows with its first step, at 80 by 24.
- **That the first part of a file can't be read,** that a choice's label is one of its scene's lines,
  what's blank, what goes in the history, and how the charts are drawn, are tested on examples.
- **The built program** is run by six scripts. One has 20,000 scenes and 200,000 lines, in a shape
  that's slow to rank, which takes a second or two for each language. More choices would take longer.
  Another has branches 3,000 deep, which take about 3 s. That grows with the square of the depth.
  A third has 5,000 endings with 10,000 steps each, which are measured in about half a second. Only
  the selected ending's steps are worked out, which takes a few milliseconds for each key. A fourth
  writes and then replaces a sheet of 20,000 steps, in about a quarter of a second each time.
  A fifth has real links to the map, and to a translation and a sheet outside the folder.

## What's checked as it runs
Every choice leads to a scene that the map has. No count has more that's playable than finished, or
more that's finished than there is. Every branching placeholder has an `other` branch.

The runtime refuses any change to a file outside the folder of translations, by the limits in
package.stet.

Each time the routes are found, the meter checks that no choice leads to a scene that was missed, or
leads to one more cheaply than its route. It would panic rather than show such a plan. That this
never happens is only tested.
