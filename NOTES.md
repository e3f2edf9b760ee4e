# Notes

## Open questions about the spec
- **Which file formats?** SPEC.md names none. The map and the translations are JSON, because half
  of a JSON file is never valid, so a save in progress can't pass for a shorter translation.
- **What does a placeholder look like?** Anything in braces, such as `{name}` or `{0}`. `%s` is
  plain text, and isn't checked.
- **Is a line that's the same as the original translated?** It counts as translated, since "OK" and
  "{name}!" often are. The screen says how many there are, which gives away a copied file.
- **What does a scene "open up"?** The finished lines that would become playable if that scene alone
  were finished, its own included. So a scene behind another unfinished one opens nothing yet.

## Rules that must always hold
1. A scene is never called playable unless a player can get there from the start, and through it,
   without meeting an unfinished line. Every scene for which they can is called playable.
2. A line that's blank, or has lost or gained a placeholder, never counts as finished.
3. A file that's caught halfway through saving never wipes or changes the figures. They stay on the
   screen, marked as old, until it can be read again.
4. Every save shows up, and figures that aren't marked as old are those of the latest files.
5. What a scene is said to open up is what finishing it would open up, and no scene is ranked below
   one that opens less.
6. The meter never changes anyone's files.
