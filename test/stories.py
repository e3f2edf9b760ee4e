"""Writes the large stories that the scripts run."""
import json
from pathlib import Path

# A finished translation of any line that `scene` makes.
FINISHED = "Tu me dois {coins} pièces, {name}."


def scene(name, targets):
    """Returns a scene of ten lines, NAME.0 to NAME.9, with a choice for each target."""
    lines = {f"{name}.{n}": "Well met, {name}. You owe me {coins} coins." for n in range(10)}
    return {"lines": lines, "choices": [{"to": target} for target in targets]}


def whole_translation(scenes):
    return {id: FINISHED for each in scenes.values() for id in each["lines"]}


def save(path, value):
    Path(path).write_text(json.dumps(value))
