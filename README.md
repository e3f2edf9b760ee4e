# Playable Translation Meter
A progress screen for game translators that shows how far a player can get before meeting a line
that hasn't been translated.
