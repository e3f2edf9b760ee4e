# Reviews

## 2027-01-07, at c25a464
I ran the built program on a terminal, and found two bugs.

### Bugs
1. **`w` wipes notes that were added to a sheet below a `→` row.**
   - Input: in a copy of the demo, choose de and dawn, and press `w`. In de-dawn.txt, add these rows
     below `→ Das macht {fare} Münzen.`, indented by two spaces like that row, and change nothing else:

           Anna: mine. Draft for the next line: Die Boote kehren heim.
           Ask Ben about du or Sie.

     Put `{name}` back into ferry.1 in de.json, and save. Press `w` again, in the same run.
   - Right answer: the file stays, and the message says to move it away, as it does before de.json is
     mended. Rule 6 in NOTES.md only allows replacing a sheet "that's still as a meter wrote it", and
     README.md says that one that has been written in isn't replaced. Its exceptions have a reworded
     `→` text, but no added notes.
   - What it did: it said "Wrote de-dawn.txt", and the notes were gone, with no warning or copy. So
     was `<- Anna takes this` at the end of the `→` row. Noting who has a line, mending it and
     pressing `w` again is how a team would use a sheet.
2. **A link to the map is listed as a language, if the map is outside the folder.** This one is minor.
   - Input: in a copy of the demo, run `ln -s ../story.json languages/story.json`. Then name the map
     itself, as README.md says to: `tmp/main story.json languages`.
   - Right answer: three languages. NOTES.md says that the map is ignored "under any name that it has
     in the folder at the start".
   - What it did: it listed a fourth, `story`, with "no figures yet" and "Can't read story.json:
     languages/story.json: access is denied". If the link is called adventure.json, the meter opens on
     that error. A test in src/main.tests expects the extra row, so it and NOTES.md disagree.

### Known gaps that could hurt, for the owner to decide
README.md or NOTES.md names each of these, and I saw each happen.
- **Two plans can share a sheet.** The sheet for `end!` replaced that for `end?`, and pt-BR's for
  `dawn` replaced pt's for `BR-dawn`. The message only said "Wrote".
- **Some edits to a sheet are replaced without warning:** a changed "opens" figure, and a last step
  that was deleted with the total put right.
- **A sheet that nobody touched can be refused.** After a restart, `w` said that it "might replace
  someone's work" once the map had reworded dawn.2, or de.json had reworded ferry.1 without mending it.
- **A line can lose a placeholder and count as finished.** In the percent style, `pièces` passes for
  `%ld coins`. In any style, `{name}` passes for `${name}`, and `{n, plural, other {# pièces}}` for
  `{n, plural, =0 {{who} has none} other {# coins}}`.
- **A plural with `offset:1` is never finished once its words are translated,** so its scene can't
  become playable.
- **Figures aren't marked OLD while a save is being measured, and nor is a sheet.** With 200,000 lines
  and 12 languages, a new map took 3 s. A sheet that was written meanwhile left out its new line. A
  shape that's slow to rank, with 20,000 scenes and 220,000 choices, took 11 s for one language.
- **A file that's half overwritten in place can be valid JSON.** French showed 89%, unmarked, between
  a true 93% and a true 86%.
- **Links out of the folder aren't followed.** Such a translation has no figures, even by way of
  `../languages/fr.json`. A map that's named through one ends the meter with 1. The message is "access
  is denied", and a note on standard error tells the translator to edit package.stet.

### What else I tried, and found right
- The sheets for 39 generated stories, with loops, ties, each style, and names and texts that look
  like parts of a sheet, matched a separate model byte for byte. A second run accepted each as its own.
- Three meters pressing `w` 200 times each, a half-saved map or translation, a byte-order mark, and
  sheet names of up to 255 bytes and one more.
- The folder replaced, deleted and made again, or reached through a link that was then changed. It
  was also given as `.`, after `--`, and inside hidden folders.
- Languages with line breaks, escape codes or invalid UTF-8 in their names, and pipes, folders and
  looping links among them.
- Scrolling through lines that are taller than the panel, a save that shortens a scrolled plan,
  screens from 1 by 1 to 500 by 200, and quitting while a large story is measured.

I didn't try files that the user isn't allowed to read or write, or a network disk.

## 2027-01-07, at 7a3da02
I ran the built program on a terminal, looking where the review above didn't, and found one minor
bug. The code hasn't changed since that review, so its two bugs are still open.

### Bugs
1. **A chosen scene outlasts being finished, if the whole language was finished with it.**
   - Input: in a copy of the demo, in de, press Tab and End to choose dawn. Save a de.json in which
     all 29 lines are finished, and wait for "Every line is finished." Then save the first de.json again.
   - Right answer: ferry, the best scene, is selected. NOTES.md says that a chosen scene "stays
     selected until it's finished". Ferry is selected if the first save leaves cellar.1 blank.
   - What it did: it selected dawn, the last in the ranking, and showed its lines. No figure was wrong.

### Known gaps that could hurt, for the owner to decide
These are besides those above, and I saw each happen. The first four follow README.md's rules.
- **An apostrophe before a placeholder isn't noticed.** `Prends l'{item}.` counts as finished. That's
  everyday French, and a game with ICU's apostrophe quoting would print `{item}` instead of the name.
- **A plural can lose its number everywhere but in `other`.** For `one {# coin} other {# coins}`,
  `one {монета} few {монеты} many {монет} other {# монеты}` counts as finished. Russian uses `other`
  only for fractions, so the player would never see how many coins there are.
- **A correct plural can be refused.** For `one {a coin} other {{n} coins}`, Russian needs
  `one {{n} монета}`, since that branch also covers 21. It gets "extra {n}". Writing `#` avoids it.
- **In the brackets style, a tag that holds braces or brackets isn't checked as a whole.**
  `{link}Aide[/url]` passes for `[url={link}]Help[/url]`, and `[objets[0]]` for `[items[0]]`.
- **A teammate's sheet may not be replaceable,** though README.md says that it is. With the usual
  umask of 022, a sheet's mode is 644. If another account owns it, `w` says "access is denied", even in
  a folder that the group may write in. With mode 664 it's replaced.

### What else I tried, and found right
- The verdicts on 60,000 generated and then damaged lines, in all three styles and with branches
  three deep, matched a separate model of README.md's rules. Only ASCII spaces are skipped between a
  plural's parts. A no-break space there makes the line unfinished, and looks like any other space
  in the panel: "one  isn't one of a plural's labels".
- A map, translation, sheet or folder that may not be read or written, and then may again. For this
  the meter ran without its right to override permissions. Also a limit of 0 on a file's size.
- About 50 odd or broken maps and translations, such as ones with merge markers, trailing zero
  bytes, UTF-16, half a surrogate pair, repeated fields and wrong types. Each bad one kept the
  figures, marked OLD.
- A map whose own link was pointed elsewhere during a run, one inside the folder, and a hard link.
- 33,000 random keys, clicks, wheel turns, resizes and saves, with no panic and no sheet refused.
  Also keys typed ahead of `w`, pasted text, Ctrl-Z with a save meanwhile, signals and a closed terminal.
- Japanese, Thai, Hindi, Arabic, emoji and control codes in the panel, and scenes named like its lists.
- One scene of 200,000 lines, a line of 1 MB, 100,000 scenes with loops that cost nothing, and 500
  languages. Each loaded and answered keys in under half a second. Memory was steady over 150 saves.

I didn't try a network disk, or one that ignores the case of names.
