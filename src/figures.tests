import ./model { Model }
import ./samples { ferry, translation_without, verdict }

test "one choice's label in the opening keeps all the rest from being played" {
  figures = Figures.of(ferry(), translation_without(["q2"]))
  expect figures.lines == Tally { playable: 0, finished: 11, total: 12 }
  expect figures.scenes == Tally { playable: 0, finished: 6, total: 7 }
}

test "a lost placeholder blocks the way, as a missing line does" {
  figures = Figures.of(ferry(), translation_without([], [("f1", "Paga.")]))
  expect figures.lines == Tally { playable: 4, finished: 11, total: 12 }
  expect figures.scenes.playable == 3 and figures.damaged_lines == 1
  expect figures.by_distance.map(tally => (tally.playable, tally.finished, tally.total))
    == [(2, 2, 2), (1, 2, 3), (1, 3, 3), (0, 3, 3)]
}

test "a scene that nothing leads to is never playable" {
  figures = Figures.of(ferry(), translation_without([]))
  expect figures.lines == Tally { playable: 11, finished: 12, total: 12 }
}

test "a copied line is finished, a misspelled id is not, and both are pointed out" {
  figures = Figures.of(ferry(), translation_without(["c1"], [("m1", "Eels!"), ("cl", "Oscuro.")]))
  expect figures.lines.finished == 11 and figures.damaged_lines == 0
  expect figures.copied_lines == 1 and figures.unknown_ids == ["cl"]
}

test "in the percent style, names and numbers have to survive, each in its position" {
  expect verdict("Hi %s, %d coins", "Salut", :percent) == :damaged
  expect verdict("Hi %s, %d coins", "Salut %s, %d pièces", :percent) == :finished
  expect verdict("Hi %s, %d coins", "%d pièces, %s", :percent) == :damaged
  expect verdict("Hi %s, %d coins", "%2$d pièces, %1$s", :percent) == :finished
  expect verdict("%(who)s is 100%%sure, 50% done", "%(who)s en est sûr", :percent) == :finished
  expect verdict("%.2f kg", "%f kg", :percent) == :damaged
}

test "in the bracket style, names have to survive, and so does what's in braces" {
  tagged = `{i}Hi{/i} [name]`
  expect verdict("Hi [name]", "Salut", :brackets) == :damaged
  expect verdict("Hi [name]", "Salut [nom]", :brackets) == :damaged
  expect verdict(tagged, "Salut [name]", :brackets) == :damaged
  expect verdict("{tagged} [[sighs]", `[name], {i}salut{/i} [[soupire]`, :brackets) == :finished
}

test "a style that the map doesn't name is plain text" {
  expect verdict("Quite sure", "100%ig sicher") == :finished
  expect verdict("Quite sure", "100%ig sicher", :brackets) == :finished
  expect verdict("[Leave]", "[Partir]") == :finished
  expect verdict("[Leave]", "[Partir]", :percent) == :finished
}

const coins = `{n, plural, one {a coin} other {# coins}}`

test "a plural's words may be translated, and it may add or drop labels" {
  expect verdict(
    `{n, plural, one {# coin} other {# coins}}`,
    `{n, plural, one {# pièce} other {# pièces}}`,
  ) == :finished
  expect verdict(coins, `{n,plural,one{# moneta} few{# monety} other{# monet}}`) == :finished
  expect verdict(coins, `{n, plural, other {#枚}}`) == :finished
}

test "a plural can't lose its number, translate a label or leave a branch blank" {
  expect verdict(coins, `{n, plural, one {# pièce} other {des pièces}}`) == :damaged
  expect verdict(coins, `{n, plural, un {# pièce} other {# pièces}}`) == :damaged
  expect verdict(coins, `{n, plural, one {} other {# pièces}}`) == :damaged
}

test "a branch that the original doesn't have needs the placeholders of its other" {
  original = `{n, plural, one {{who} has one} other {{who} has #}}`
  polish = `{n, plural, one {{who} ma jedną} few {{who} ma #} other {{who} ma #}}`
  expect verdict(original, polish) == :finished
  expect verdict(original, polish.replace(`few {{who} ma`, `few {ma`)) == :damaged
  expect verdict(
    `{n, plural, other {[who] has #}}`,
    `{n, plural, one {une} other {[who] en a #}}`,
    :brackets,
  ) == :damaged
}

test "a select keeps its labels, and may hold a plural" {
  pronoun = `{g, select, male {He} other {They}}`
  expect verdict(pronoun, `{g, select, other {Iel} male {Il}}`) == :finished
  expect verdict(pronoun, `{g, select, homme {Il} other {Iel}}`) == :damaged
  expect verdict(
    `{g, select, other {{n, plural, other {# cats}}}}`,
    `{g, select, other {{n, plural, one {un chat} other {# chats}}}}`,
  ) == :finished
}

test "a translation can't have more partnerless braces than its original" {
  expect verdict(`Hi {name}`, `Salut {name} {coins`) == :damaged
  expect verdict(`Hi {name}`, `Salut {name} coins}`) == :damaged
  expect verdict(`Press { now`, `Appuie sur {`) == :finished
  expect verdict(`Press { now`, "Appuie") == :finished
  expect verdict(`Press { now`, `Appuie sur { ou {`) == :damaged
}

fn Tally.counts(self) -> (Int, Int, Int) { (@playable, @finished, @total) }

fn figures_from_files(drawn: Model) -> Figures {
  Figures.of(Story.parse(drawn.map_file()), Translation.parse(drawn.translation_file()))
}

test "the counts agree with trying every way" (drawn: Model) {
  figures = figures_from_files(drawn)
  expect figures.scenes.counts() == drawn.scene_counts()
  expect figures.lines.counts() == drawn.line_counts()
  expect figures.by_distance.map(tally => tally.counts()) == drawn.counts_by_distance()
  expect figures.damaged_lines == drawn.count_lines([:lost_name, :extra_name])
  expect figures.copied_lines == drawn.count_lines([:copied])
  expect figures.unknown_ids == drawn.unknown_ids()
}

test "the ranking agrees with trying every way, down to the order of ties" (drawn: Model) {
  jobs = figures_from_files(drawn).jobs
  ranked = drawn.ranking()
  expect jobs.map(job => job.name) == ranked.map(job => job.name)
  for at, job in jobs {
    expected = ranked[at]
    expect "s{job.scene}" == expected.name
    expect job.lines.map(line => line.id) == expected.line_ids
    expect job.opens_lines == expected.opens_lines and job.opens_scenes == expected.opens_scenes
    expect (job.standing == :in_the_way) == expected.is_in_the_way
    expect (job.standing == :cut_off) == (expected.distance is none)
  }
}

test "the list of endings agrees with trying every way" (drawn: Model) {
  listed = figures_from_files(drawn).endings
  expected = drawn.list_of_endings()
  expect listed.map(ending => ending.name) == expected.map(ending => ending.name)
  for at, ending in expected {
    expect "s{listed[at].scene}" == ending.name
    match listed[at].outlook {
      :work(cost, steps) => expect cost == ending.cost and steps == ending.steps.size and steps > 0
      :playable => expect ending.is_playable
      :no_way_in => expect ending.cost is none
    }
  }
}

test "each ending's steps agree with trying every way, and finishing them in turn" (drawn: Model) {
  figures = figures_from_files(drawn)
  for at, ending in drawn.list_of_endings() {
    steps = figures.planner.steps_to(figures.endings[at].scene)
    expect steps.map(step => ("s{step.scene}", Int(step.to_do), Int(step.opens_lines)))
      == ending.steps.map(step => (step.name, Int(step.line_ids.size), step.opens_lines))
  }
}
