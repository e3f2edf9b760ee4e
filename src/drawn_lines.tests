// Draws a line with nested branching placeholders, together with a translation of it. Each kind of
// slip is rare, so that many translations are sound, and many have just one thing wrong.
import random { Rng }

pub data DrawnLine { original: Text, translated: Text }

fn pick(edit rng: Rng, choices: [Str]) -> Text { choices[rng.below(choices.size)] }

fn happens(edit rng: Rng, one_in: Int) -> Bool { rng.below(one_in) == 0 }

const words = ["#", "#", "word", "word", " ", `{who}`, `{n:#}`, "%s", "%#x", "[who]", "[#]"]

const labels = [
  "zero", "one", "two", "few", "many", "=0", "=12", "other", "male", "=", "offset:1 one",
]

const kinds = ["plural", "selectordinal", "select"]

pub fn draw_line(edit rng: Rng, depth: Size) -> DrawnLine {
  var parts = List<DrawnLine>()
  for _ in 0..=rng.below(2) {
    is_branching = depth > 0 and rng.below(4) <= depth
    parts.push(if is_branching { draw_branching(edit rng, depth - 1) } else { draw_word(edit rng) })
  }

  original = parts.map(part => part.original).join("")
  if happens(edit rng, 4) { parts.reverse() }
  if happens(edit rng, 40) { _ = parts.pop() }
  if happens(edit rng, 80) { parts += copy parts }
  DrawnLine { original, translated: parts.map(part => part.translated).join("") }
}

fn draw_word(edit rng: Rng) -> DrawnLine {
  original = pick(edit rng, words)
  var translated = original.replace("word", "mot")
  if happens(edit rng, 12) { translated = pick(edit rng, words) }
  if happens(edit rng, 100) { translated += pick(edit rng, [`{`, `}`]) }
  DrawnLine { original, translated }
}

fn draw_branching(edit rng: Rng, depth: Size) -> DrawnLine {
  var name = pick(edit rng, ["n", "n", "m"]), kind = pick(edit rng, kinds)
  var own_labels = List.filled_by(rng.below(2), _ => pick(edit rng, labels))
  if not happens(edit rng, 30) { own_labels.insert(rng.below(own_labels.size + 1), "other") }

  var original = "\{{name}, {kind},", branches = List<(Text, Text)>()
  for label in own_labels {
    branch = draw_line(edit rng, depth)
    original += " {label} \{{branch.original}}"
    if not happens(edit rng, 15) { branches.push((label, branch.translated)) }
    if happens(edit rng, 8) { branches.push((pick(edit rng, labels), branch.translated)) }
  }

  if happens(edit rng, 40) { name = pick(edit rng, ["m", "", "n n"]) }
  if happens(edit rng, 40) { kind = pick(edit rng, ["plural", "select", "pluriel"]) }
  rng.shuffle(edit branches)
  gap = pick(edit rng, ["", " ", " \n\t"])
  body = branches.map(((label, text)) => "{label}{gap}\{{text}}{gap}").join("")
  translated = "\{{gap}{name}{gap},{gap}{kind}{gap},{gap}{body}}"
  DrawnLine { original: original + "}", translated }
}
