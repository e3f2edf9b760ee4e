# Notes

## Open questions about the spec
None.

## Rules that must always hold
1. A scene or an ending is called playable exactly when a player can get there from the start, and
   through it, without meeting an unfinished line.
2. A line that has lost or gained a placeholder, in braces, in the map's style or in any branch,
   never counts as finished. Nor does a blank one, unless the original is blank too. A line that's
   the same as its original always does.
3. A file that's caught halfway through saving never wipes or changes the figures. They stay on the
   screen, marked as old, until it can be read again. One that's valid JSON counts as whole.
4. No save is missed. Once it has been measured, figures that aren't marked as old are those of the
   latest files. In every language, they follow the style of the last good map.
5. What a scene or a step is said to open is what finishing it would open: a scene by itself, and a
   step once those before it are done. No scene is ranked below one that opens less.
6. Finishing a plan's steps makes its ending playable, and no smaller number of lines would.
7. A sheet has exactly the steps and lines of the plan that was selected when `w` was pressed. If the
   meter says that it wrote one, the whole sheet is there.
8. The meter never changes anyone's files. It only writes sheets, and only in the folder of
   translations. It only replaces a file if it's exactly what a meter wrote for that language and
   ending, and it never calls such a sheet someone's work, whatever has changed since.

## Other rules
- A line that's the same as its original is pointed out.
- What a scene opens includes its own finished lines. One that's behind another unfinished scene
  opens nothing yet.
- Ties in the ranking go first to a scene that a player can get to now, then to the one that's fewer
  choices from the start, then to the one with fewer lines to do, and then by the map's order.
- A scene that the user has moved to stays selected until it's finished. At the start, and after a
  move to the top or to another language, the selection follows the best scene.
- The top ending is selected until the user moves. From then on the chosen one stays selected, even
  if it's the top one, through saves, changes of language and `e`. Once it's no longer an ending, the
  selection follows the top again. A key that leaves the selection where it was isn't a move.
- `e` leaves the focus on the languages if it's there, and otherwise puts it on the new list.
- A plan is shown from its first step whenever the ending or the language changes.
- `"endings": null` is the same as leaving the field out.
- A scene that nothing leads to counts in the totals, is never playable, and is pointed out.
- `{name}}` doesn't pass for `{name}`, even if the original has a partnerless brace elsewhere.
- Partnerless braces are counted together, whichever way they face.
- The name in `%(gold)s` is one or more characters that aren't parentheses.
- A branching placeholder's name, and a `select`'s label, is one word with no comma or brace.
- A plural's own `#` is one in its words, or in any branch of a `select` inside it. One in a further
  plural, or in a placeholder such as `{x:#}` or `%#x`, isn't, since it wouldn't show this number.
- Bare percent placeholders are numbered afresh in each branch.
- The panel names a percent placeholder with its position if only the order is wrong, or if the
  original or the translation gives a position itself.
- A line is blank if it has only spaces and invisible characters, such as a zero-width space or a
  mark of direction.
- An id that the map doesn't have is pointed out, and counts for nothing.
- A translation can't be read if it repeats an id, or has a value that isn't text or null. Nor can a
  map that repeats an id or a scene, has an unknown field, or leads to a scene that it doesn't have.
- While the map can't be read, every language is old. A good save of one file is measured against
  the last good copy of the other, and stays old until both can be read.
- A file that has never been read has no figures, rather than zeros.
- A language whose file is gone is old for 30 seconds, and is then dropped. Time doesn't count while
  the whole folder is gone, or while the meter is suspended or measuring.
- Hidden files, subfolders' contents and names that don't end in .json are ignored.
- Files are checked five times a second. On a disk that keeps coarse times, a save just after
  another can take 2 seconds more to show.
- If the map or the folder is missing at the start, or there's no terminal, it exits with 1.
- The charts need a screen of 70 columns and 23 rows. When room is short they shrink and then go, and
  then so do a scene's lines, before the ranking does. At 80 by 24, its selected scene always shows.
  The same goes for a plan and the list of endings. At 80 by 24, the selected ending shows with a
  step of its plan, unless messages need the room.
- Under 70 columns, a plan is below the list of endings, and the key line leaves out `g`.
- A message is cut off after two rows, or four on a screen of under 70 columns.
- In a sheet's name, a letter keeps its accents and vowel signs, even those that are stored as
  separate characters. Digits may be of any script. The language's name is left as it is.
- In a sheet, LF, CR LF and CR are each a line break, and are written as LF. One in a name, an id or a
  placeholder starts an indented row, as in a text. Other characters are written as they are.
- Another plan's sheet that has been written in is called someone's work.
- A link, a folder or a pipe that has a sheet's name is left alone.
- Keys wait while a sheet is written. If another meter is writing the same one, `w` waits up to 2
  seconds for it, and then says that none was written.
- The message about a sheet is above the key line. Ctrl-L only redraws, so the message stays.
- Under 80 columns, the key line leaves out `w`, which still works.
