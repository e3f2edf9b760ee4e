// Every verdict on a single line is tested here: `flaw_of` gives what's wrong with it, and
// `verdict` gives how it's counted.
import random
import ./drawn_lines { draw_line }
import ./figures { Figures }
import ./json_file { Problem }
import ./line_model { model_is_finished, model_placeholders, model_strays }
import ./maps { one_line_file, one_line_map }
import ./story { Story }

fn flaw_of(original: Str, translated: Str, style: PlaceholderStyle = :braces) -> Flaw? {
  find_flaw(original, translated, style)
}

fn mismatch(take missing: List<Text>, take extra: List<Text>, strays: Str = "") -> Flaw {
  :placeholders([Mismatch { missing, extra, strays }])
}

type Verdict = finished | damaged | untranslated

// Returns what the figures make of a story with just this line, from its files.
fn verdict(original: Str, translated: Str, style: PlaceholderStyle? = none) -> Verdict {
  story = Story.parse(one_line_map(original, style))
  figures = Figures.of(story, Translation.parse(one_line_file(translated)))
  match (figures.lines.playable, figures.damaged_lines) {
    (1, 0) => :finished
    (0, 1) => :damaged
    (0, 0) => :untranslated
    else => panic("the line is counted twice")
  }
}

// Blank lines

test "a line that's left out, null or blank is untranslated" {
  french = Translation.parse(`{"null": null, "empty": "", "spaces": " \t\u00a0\u3000"}`)
  id = each("absent", "null", "empty", "spaces")
  expect flaw_of("Hello", french.text_of(id)) == :untranslated
}

// A zero-width space, a byte-order mark, marks of direction, a soft hyphen, a filler and a NUL.
const invisible = [
  "\u{200b}",
  "\u{feff}",
  "\u{200f}",
  "\u{202b}\u{202c}",
  "\u{ad}",
  "\u{3164}",
  "\x00",
]

test "a line in which a player would see nothing is untranslated, and one letter is enough" {
  for first in invisible {
    expect flaw_of("Hello", first) == :untranslated
    for second in invisible {
      expect flaw_of("Hello", "{first} {second}") == :untranslated
      expect flaw_of("Hello", "{first}و{second}") is none
      expect flaw_of(first, second) is none
    }
  }
}

test "a blank original needs no translation, but can't gain a placeholder" {
  expect flaw_of("", "") is none
  expect flaw_of("", `{name}`) == mismatch([], [`{name}`])
}

// Placeholders in braces

test "placeholders may move" {
  expect flaw_of(`{name} pays {0} coins`, `{0}枚、{name}が払う`) is none
}

test "a placeholder that's lost, added, repeated or altered is named" {
  expect flaw_of(`Hi {name}`, "Salut") == mismatch([`{name}`], [])
  expect flaw_of("Hi", `Salut {name}`) == mismatch([], [`{name}`])
  expect flaw_of(`{n} by {n}`, `{n} sur`) == mismatch([`{n}`], [])
  expect flaw_of(`{n}`, `{n} {n}`) == mismatch([], [`{n}`])
  for altered in [`{имя}`, `{Name}`, `{ name }`, `{{name}}`] {
    expect flaw_of(`Hi {name}`, "Hoi {altered}") == mismatch([`{name}`], [altered])
  }

  expect flaw_of(`Hi {name}`, `Hoi {name}}`) == mismatch([`{name}`], [`{name}}`], `}`)
  expect flaw_of(`Hi {name}`, `Hoi {name`) == mismatch([`{name}`], [], `{`)
  expect flaw_of(`Hi {name}`, `Hoi name}`) == mismatch([`{name}`], [], `}`)
  for broken in ["\u{ff5b}name\u{ff5d}", "(name)"] {
    expect flaw_of(`Hi {name}`, "Hoi {broken}") == mismatch([`{name}`], [])
  }
}

test "a placeholder that holds another has to survive whole" {
  expect flaw_of(`{gold:{width}}`, `{or:{width}}`) == mismatch([`{gold:{width}}`], [`{or:{width}}`])
  expect flaw_of(`{gold:{width}d}`, `{width}`) == mismatch([`{gold:{width}d}`], [`{width}`])
  expect flaw_of(`Pay {gold:{width}d}.`, `Paie {gold:{width}d}.`) is none
}

test "a translation can't have more partnerless braces than its original" {
  expect verdict(`Hi {name}`, `Salut {name} {coins`) == :damaged
  expect verdict(`Hi {name}`, `Salut {name} coins}`) == :damaged
  expect verdict(`Press { now`, `Appuie sur {`) == :finished
  expect verdict(`Press { now`, "Appuie") == :finished
  expect verdict(`Press { now`, `Appuie sur { ou {`) == :damaged
}

// The percent and brackets styles

test "in the percent style, names and numbers have to survive, each in its position" {
  expect verdict("Hi %s, %d coins", "Salut", :percent) == :damaged
  expect verdict("Hi %s, %d coins", "Salut %s, %d pièces", :percent) == :finished
  expect verdict("Hi %s, %d coins", "%d pièces, %s", :percent) == :damaged
  expect verdict("Hi %s, %d coins", "%2$d pièces, %1$s", :percent) == :finished
  expect verdict("%(who)s is 100%%sure, 50% done", "%(who)s en est sûr", :percent) == :finished
  expect verdict("%.2f kg", "%f kg", :percent) == :damaged
}

test "a percent placeholder is named with its position if only that's wrong, or a line gives it" {
  expect flaw_of("%s has %d", "a", :percent) == mismatch(["%s", "%d"], [])
  expect flaw_of("%s has %d", "%d", :percent) == mismatch(["%s"], [])
  expect flaw_of("%s has %d", "%i %s %d", :percent) == mismatch([], ["%i"])
  expect flaw_of("%s has %d", "%d %s", :percent) == mismatch(["%1$s", "%2$d"], ["%1$d", "%2$s"])
  expect flaw_of("%s and %s", "%2$s", :percent) == mismatch(["%1$s"], [])
  expect flaw_of("%1$s and %2$s", "%s", :percent) == mismatch(["%2$s"], [])
}

test "a percent placeholder with a length, or a rarer letter, has to survive like any other" {
  expect flaw_of("%ld coins", "pièces", :percent) == mismatch(["%ld"], [])
  expect verdict("%ld coins", "pièces", :percent) == :damaged
  expect verdict("%ld coins", "%d pièces", :percent) == :damaged
  expect verdict("%lld coins", "%ld pièces", :percent) == :damaged
  expect verdict("%s has %ld coins", "%ld pièces pour %s", :percent) == :damaged
  expect verdict("Press %c", "Appuie", :percent) == :damaged
  expect verdict("%(n)zu left", "Il en reste", :percent) == :damaged
  expect verdict(
    `{n, plural, other {%ld coins}}`,
    `{n, plural, one {pièce} other {%ld pièces}}`,
    :percent,
  ) == :damaged
}

test "such a placeholder is numbered like any other, and only looked for in the percent style" {
  expect verdict("%ld coins, %s", "%2$s : %1$ld pièces", :percent) == :finished
  expect verdict("Press %c for %.1g kg", "Appuie sur %c pour %.1g kg", :percent) == :finished
  expect verdict("100%%light, 5%l, 5%lk", "Léger", :percent) == :finished
  expect verdict("%ld coins", "pièces") == :finished
}

test "in the bracket style, names have to survive, and so does what's in braces" {
  tagged = `{i}Hi{/i} [name]`
  expect verdict("Hi [name]", "Salut", :brackets) == :damaged
  expect verdict("Hi [name]", "Salut [nom]", :brackets) == :damaged
  expect verdict(tagged, "Salut [name]", :brackets) == :damaged
  expect verdict("{tagged} [[sighs]", `[name], {i}salut{/i} [[soupire]`, :brackets) == :finished
}

test "a style that the map doesn't name is plain text" {
  expect verdict("Quite sure", "100%ig sicher") == :finished
  expect verdict("Quite sure", "100%ig sicher", :brackets) == :finished
  expect verdict("[Leave]", "[Partir]") == :finished
  expect verdict("[Leave]", "[Partir]", :percent) == :finished
}

// Branching placeholders

const coins = `{n, plural, one {a coin} other {# coins}}`

test "a plural's words may be translated, and it may add or drop labels" {
  expect verdict(
    `{n, plural, one {# coin} other {# coins}}`,
    `{n, plural, one {# pièce} other {# pièces}}`,
  ) == :finished
  expect verdict(coins, `{n,plural,one{# moneta} few{# monety} other{# monet}}`) == :finished
  expect verdict(coins, `{n, plural, other {#枚}}`) == :finished
}

test "a plural can't lose its number, translate a label or leave a branch blank" {
  expect verdict(coins, `{n, plural, one {# pièce} other {des pièces}}`) == :damaged
  expect verdict(coins, `{n, plural, un {# pièce} other {# pièces}}`) == :damaged
  expect verdict(coins, `{n, plural, one {} other {# pièces}}`) == :damaged
}

test "a branch that the original doesn't have needs the placeholders of its other" {
  original = `{n, plural, one {{who} has one} other {{who} has #}}`
  polish = `{n, plural, one {{who} ma jedną} few {{who} ma #} other {{who} ma #}}`
  expect verdict(original, polish) == :finished
  expect verdict(original, polish.replace(`few {{who} ma`, `few {ma`)) == :damaged
  expect verdict(
    `{n, plural, other {[who] has #}}`,
    `{n, plural, one {une} other {[who] en a #}}`,
    :brackets,
  ) == :damaged
}

test "a select keeps its labels, and may hold a plural" {
  pronoun = `{g, select, male {He} other {They}}`
  expect verdict(pronoun, `{g, select, other {Iel} male {Il}}`) == :finished
  expect verdict(pronoun, `{g, select, homme {Il} other {Iel}}`) == :damaged
  expect verdict(
    `{g, select, other {{n, plural, other {# cats}}}}`,
    `{g, select, other {{n, plural, one {un chat} other {# chats}}}}`,
  ) == :finished
}

test "a plural that has lost its partner, or gained one, is named" {
  cats = `{n, plural, other {# cats}}`
  expect flaw_of(cats, `{m, plural, other {# chats}}`)
    == mismatch([`{n, plural, …}`], [`{m, plural, …}`])
  expect flaw_of(cats, `{n, selectordinal, other {#e}}`)
    == mismatch([`{n, plural, …}`], [`{n, selectordinal, …}`])
  expect flaw_of(cats, `{n, plural, …}`) == mismatch([`{n, plural, …}`], [`{n, plural, …}`])
  expect flaw_of(cats, cats + cats) == mismatch([], [`{n, plural, …} no. 2`])
  expect flaw_of(cats, cats + "}") == mismatch([], [], "}")
}

test "plurals with the same name and kind pair up in order" {
  (first, second) = (`{n, plural, other {{a}}}`, `{n, plural, other {{b}}}`)
  elsewhere = `{m, plural, other {x}}`
  expect flaw_of(first + elsewhere + second, elsewhere + first + second) is none
  expect flaw_of(first + second, second + first) is not none
}

test "what only looks like a branching placeholder has to match exactly" {
  original = each(
    `{{help}}`,
    `{{n, plural, other {help}}}`,
    `{n, plural, one {help}}`,
    `{n, plural, other {help} other {help}}`,
    `{n, plural, =x {help} other {help}}`,
    `{n, plural, offset:1 other {help}}`,
    `{n, plural, other {help} more}`,
    `{n, choice, other {help}}`,
  )

  translated = original.replace("help", "aide")
  expect flaw_of(original, translated) == mismatch([original], [translated])
  expect flaw_of("See {original}", "Voir {original}") is none
}

fn in_plural(words: Str) -> Text { `{n, plural, other {` + words + `}}` }

test "a plural's # may be in a select, but not in another plural or placeholder" {
  lost = Mismatch { place: `branch other of {n, plural, …}`, missing: ["#"] }
  for kept in [`{m, plural, other {#}}`, `{x:#}`, "%#x"] {
    expect flaw_of(in_plural("# {kept}"), in_plural(kept), :percent) == :placeholders([lost])
  }

  (numbered, bare) = (`{g, select, other {# cats}}`, `{g, select, other {chats}}`)
  expect flaw_of(in_plural(numbered), in_plural(bare)) == :placeholders([lost])
  expect flaw_of(in_plural(numbered), in_plural("# {bare}")) is none
  expect flaw_of(in_plural("cats"), in_plural("# chats")) is none
  expect flaw_of(numbered, bare) is none
}

// The limits that README.md gives

test "an apostrophe before a placeholder isn't noticed" {
  expect verdict(`Take the {item}.`, `Prends l'{item}.`) == :finished
}

test "only a plural's other has to keep its #" {
  original = `{n, plural, one {# coin} other {# coins}}`
  expect verdict(original, `{n, plural, one {pièce} other {# pièces}}`) == :finished
}

test "a branch can't gain the plural's own placeholder, though it may gain a #" {
  original = `{n, plural, one {a coin} other {{n} coins}}`
  named = `{n, plural, one {{n} pièce} other {{n} pièces}}`
  expect verdict(original, named) == :damaged
  expect flaw_of(original, named)
    == :placeholders([Mismatch { place: `branch one of {n, plural, …}`, extra: [`{n}`] }])
  expect verdict(original, `{n, plural, one {# pièce} other {{n} pièces}}`) == :finished
}

test "swapped tags pass, and so does a change to a tag that holds brackets" {
  expect verdict(`{i}No{/i}`, `{/i}Non{i}`) == :finished
  expect verdict("[items[0]]", "[objets[0]]", :brackets) == :finished
}

test "in the percent style, a word after a lone % can start a placeholder" {
  expect verdict("100%complete", "terminé", :percent) == :damaged
  expect flaw_of("100%complete", "terminé", :percent) == mismatch(["%c"], [])
  expect verdict("100%%complete", "terminé", :percent) == :finished
}

// Generated lines

type Piece = name | gold | doubled | word | space

table spelling(piece: Piece) -> Str {
  :name    => `{name}`
  :gold    => `{gold}`
  :doubled => `{{name}}`
  :word    => "né"
  :space   => " "
}

test "a line is finished when it's written and no placeholder's count has changed" (
  original: List<Piece>,
  translated: List<Piece>,
) {
  is_written = translated.any(piece => piece != :space) or original.all(piece => piece == :space)
  counts_agree = [Piece.name, :gold, :doubled].all(kind => {
    original.count(piece => piece == kind) == translated.count(piece => piece == kind)
  })

  flaw = flaw_of(original.map(spelling).join(""), translated.map(spelling).join(""))
  expect (flaw is none) == (is_written and counts_agree)
}

table Scrap | text: Str {
  name      | `{name}`
  nested    | `{gold:{width}}`
  open      | `{`
  close     | `}`
  word      | "né"
  space     | " "
}

// Returns, in order, what `these` has more of than `those`.
fn surplus(these: [Text], those: [Text]) -> List<Text> {
  Set.of(these).keys().sorted().flat_map(text => {
    List.filled(max(these.count(it => it == text) - those.count(it => it == text), 0), text)
  })
}

// The translation is the original with a few slips, since two unrelated texts hardly ever match.
test "among stray and nested braces, just what's lost or gained is named" (
  scraps: [Scrap; 8],
  slips: [(u8, Scrap)?; 2],
) {
  var slipped = scraps
  for slip in slips {
    if slip is some((at, scrap)) { slipped[at % 8] = scrap }
  }

  original = scraps.map(scrap => scrap.text).join("") + "."
  translated = slipped.map(scrap => scrap.text).join("") + "!"
  missing = surplus(model_placeholders(original), model_placeholders(translated))
  extra = surplus(model_placeholders(translated), model_placeholders(original))
  flaw = flaw_of(original, translated)
  has_more_strays = model_strays(translated).size > model_strays(original).size
  strays = if has_more_strays { model_strays(translated) } else { "" }
  if missing.is_empty() and extra.is_empty() and not has_more_strays {
    expect flaw is none
  } else {
    expect flaw is some(:placeholders([named]))
      and (named.missing.sorted(), named.extra.sorted(), named.strays) == (missing, extra, strays)
  }
}

// Whole placeholders of each style, their parts, and what's easily taken for one.
const bits: List<Text> = (
  `%s %s %d %1$s %2$d %2$s %(who)s %-05.2f %#x %% % s 2$ ( `
    + `%ld %1$ld %lld %c %#hhX %(n)zu %l l `
    + `[name] [é] [[ [ ] {name} {%s[a]} { } # né`
).words().map(word => copy word) + [" "]

type Slip = change(at: u8, bit: u8) | drop(at: u8) | swap(u8, u8)

fn slipped(parts: [Text], slips: [Slip?]) -> Text {
  var changed = copy parts
  for slip in slips.filter_map(slip => slip) {
    match slip {
      :change(at, bit) => changed[at % parts.size] = bits[bit % bits.size]
      :drop(at) => changed[at % parts.size] = ""
      :swap(first, second) => changed.swap(first % parts.size, second % parts.size)
    }
  }

  changed.join("")
}

test "in every style, a line is finished just when the model says so" (
  drawn: [u8; 6],
  slips: [Slip?; 2],
) {
  parts = drawn.map(bit => copy bits[bit % bits.size])
  original = parts.join("") + "."
  translated = slipped(parts, slips) + "!"
  for style in PlaceholderStyle.all {
    expected: Verdict = if model_is_finished(original, translated, style) {
      :finished
    } else {
      :damaged
    }

    expect (style, original, translated, verdict(original, translated, style))
      == (style, original, translated, expected)
  }
}

test "with branches at any depth, a line is finished just when the model says so" (seed: u64) {
  var rng = random.new(seed), finished_count = 0
  for number in 0..120 {
    line = draw_line(edit rng, depth: 1 + number % 3)
    style = PlaceholderStyle.all[rng.below(3)]
    is_finished = verdict(line.original, line.translated, style) == :finished
    expect (style, line, is_finished)
      == (style, line, model_is_finished(line.original, line.translated, style))
    expect verdict(line.translated, line.translated, style) == :finished
    if is_finished { finished_count += 1 }
  }

  // The test would show little if nearly all the lines had the same verdict.
  expect 12 <= finished_count <= 108
}

test "losing or gaining one placeholder anywhere in a line leaves it unfinished" (seed: u64) {
  var rng = random.new(seed)
  for (style, placeholder) in [
    (PlaceholderStyle.braces, `{who}`),
    (:percent, "%s"),
    (:brackets, "[who]"),
  ] {
    for _ in 0..10 {
      original = draw_line(edit rng, depth: 2).original
      parts = original.split_text(placeholder)
      for at in 1..parts.size {
        (before, after) = (parts[..at].join(placeholder), parts[at..].join(placeholder))
        expect flaw_of(original, before + "x" + after, style) is not none
        expect flaw_of(original, before + placeholder + placeholder + after, style) is not none
      }
    }
  }
}

test "no brace that's typed into a sound translation, or deleted from it, goes unnoticed" (
  pieces: [Piece; 4],
  place: u8,
) {
  original = pieces.map(spelling).join("") + "."
  chars = original.char_list().map(char => "{char}")
  at = place % chars.size
  before = chars[..at].join("")
  for brace in [`{`, `}`] {
    expect verdict(original, before + brace + chars[at..].join("")) == :damaged
    if chars[at] == brace {
      expect verdict(original, before + chars[at + 1..].join("")) == :damaged
    }
  }
}

test "any text is a sound translation of itself" (text: Text, style: PlaceholderStyle) {
  expect flaw_of(text, text, style) is none
}

// Reading a translator's file

test "no part of a file passes for a whole one" {
  file = "\u{feff}\{\"a\": \"Déjà \{name}\",\n \"b\": null}".bytes
  expect Translation.parse(file).text_of("a") == `Déjà {name}`
  for size in 0..file.size { expect Translation.parse(file[..size]) fails Problem { .. } }
}

test "a file that isn't one text for each id is refused" {
  file = each(`{"a": "x", "a": "y"}`, `{"a": 1}`, `{"a": {"b": "x"}}`, `["x"]`, "null", `{} "x"}`)
  expect Translation.parse(file) fails Problem { .. }
}
