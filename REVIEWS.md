# Reviews

## 2027-01-07, at c25a464
I ran the built program on a terminal, and found two bugs.

### Bugs
1. **`w` wipes notes that were added to a sheet below a `→` row.**
   - Input: in a copy of the demo, choose de and dawn, and press `w`. In de-dawn.txt, add these rows
     below `→ Das macht {fare} Münzen.`, indented by two spaces like that row, and change nothing else:

           Anna: mine. Draft for the next line: Die Boote kehren heim.
           Ask Ben about du or Sie.

     Put `{name}` back into ferry.1 in de.json, and save. Press `w` again, in the same run.
   - Right answer: the file stays, and the message says to move it away, as it does before de.json is
     mended. Rule 6 in NOTES.md only allows replacing a sheet "that's still as a meter wrote it", and
     README.md says that one that has been written in isn't replaced. Its exceptions have a reworded
     `→` text, but no added notes.
   - What it did: it said "Wrote de-dawn.txt", and the notes were gone, with no warning or copy. So
     was `<- Anna takes this` at the end of the `→` row. Noting who has a line, mending it and
     pressing `w` again is how a team would use a sheet.
2. **A link to the map is listed as a language, if the map is outside the folder.** This one is minor.
   - Input: in a copy of the demo, run `ln -s ../story.json languages/story.json`. Then name the map
     itself, as README.md says to: `tmp/main story.json languages`.
   - Right answer: three languages. NOTES.md says that the map is ignored "under any name that it has
     in the folder at the start".
   - What it did: it listed a fourth, `story`, with "no figures yet" and "Can't read story.json:
     languages/story.json: access is denied". If the link is called adventure.json, the meter opens on
     that error. A test in src/main.tests expects the extra row, so it and NOTES.md disagree.

### Known gaps that could hurt, for the owner to decide
README.md or NOTES.md names each of these, and I saw each happen.
- **Two plans can share a sheet.** The sheet for `end!` replaced that for `end?`, and pt-BR's for
  `dawn` replaced pt's for `BR-dawn`. The message only said "Wrote".
- **Some edits to a sheet are replaced without warning:** a changed "opens" figure, and a last step
  that was deleted with the total put right.
- **A sheet that nobody touched can be refused.** After a restart, `w` said that it "might replace
  someone's work" once the map had reworded dawn.2, or de.json had reworded ferry.1 without mending it.
- **A line can lose a placeholder and count as finished.** In the percent style, `pièces` passes for
  `%ld coins`. In any style, `{name}` passes for `${name}`, and `{n, plural, other {# pièces}}` for
  `{n, plural, =0 {{who} has none} other {# coins}}`.
- **A plural with `offset:1` is never finished once its words are translated,** so its scene can't
  become playable.
- **Figures aren't marked OLD while a save is being measured, and nor is a sheet.** With 200,000 lines
  and 12 languages, a new map took 3 s. A sheet that was written meanwhile left out its new line. A
  shape that's slow to rank, with 20,000 scenes and 220,000 choices, took 11 s for one language.
- **A file that's half overwritten in place can be valid JSON.** French showed 89%, unmarked, between
  a true 93% and a true 86%.
- **Links out of the folder aren't followed.** Such a translation has no figures, even by way of
  `../languages/fr.json`. A map that's named through one ends the meter with 1. The message is "access
  is denied", and a note on standard error tells the translator to edit package.stet.

### What else I tried, and found right
- The sheets for 39 generated stories, with loops, ties, each style, and names and texts that look
  like parts of a sheet, matched a separate model byte for byte. A second run accepted each as its own.
- Three meters pressing `w` 200 times each, a half-saved map or translation, a byte-order mark, and
  sheet names of up to 255 bytes and one more.
- The folder replaced, deleted and made again, or reached through a link that was then changed. It
  was also given as `.`, after `--`, and inside hidden folders.
- Languages with line breaks, escape codes or invalid UTF-8 in their names, and pipes, folders and
  looping links among them.
- Scrolling through lines that are taller than the panel, a save that shortens a scrolled plan,
  screens from 1 by 1 to 500 by 200, and quitting while a large story is measured.

I didn't try files that the user isn't allowed to read or write, or a network disk.
