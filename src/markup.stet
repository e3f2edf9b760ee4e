// Finds the parts of a line that the game reads, and a translation has to keep.

// Which placeholders a game has besides those in braces: none, those like %s, or those like [name].
pub type Style = braces | percent | brackets
