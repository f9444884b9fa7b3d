import random { Rng }
import test_tabs { BrowserTab, css }
import unicode
import ../exploring { add, branching, choose_only, open_lab_playground, remove, remove_all }
import ../playing { text_of }
import ../rules/invent { pick }
import ../rules/samples { example }

with test_tabs

fn offers(tab: BrowserTab, typed: Str) -> List<Text> {
  tab.type("Species to show", typed)
  tab.texts(css("[role=option]"))
}

// Presses Enter, and returns the name that it added, just as the tree has it.
fn enter(tab: BrowserTab) -> Text {
  tab.press("enter")
  label = tab.attribute(css(".chip-remove"), "aria-label") else panic("nothing was added")
  remove_all(tab)
  label["Remove: ".size..]
}

test "the playground draws three to seven species, and waits while there are more or fewer" {
  tab = open_lab_playground(example)
  choose_only(tab, ["Lemur", "Indri", "Mirza"])
  expect branching(tab) == "(Lemur, Indri, Mirza)"
  for label in ["Shuffle the picture", "Lengths", "Fossils"] { tab.click(label) }
  remove(tab, "Indri")
  expect text_of(tab, "#species-advice") == "Choose 1 more, and the tree will be redrawn."
  expect tab.count(css(".lemur")) == 3

  for name in ["Avahi", "Phaner", "Varecia", "Eulemur", "Prolemur", "Allocebus"] { add(tab, name) }
  expect text_of(tab, "#species-advice") == "Take 1 away, and the tree will be redrawn."
  expect branching(tab) == "((Varecia, (Eulemur, (Lemur, Prolemur))), Avahi, (Phaner, Mirza))"
  remove(tab, "Avahi")
  expect branching(tab) == "((Varecia, (Eulemur, (Lemur, Prolemur))), (Phaner, (Allocebus, Mirza)))"
  expect text_of(tab, "#species-advice") == "Choose any 3 to 7."
}

test "any name can be chosen, and the whole list is back after a pick" {
  tab = open_lab_playground("((' P ','Q,\"q\"',<b>),1,2,'R;r')")
  for _ in 0..3 { tab.click(css(".chip:first-of-type .chip-remove")) }
  expect branching(tab) == "((“Q,\"q\"”, <b>), R;r)"
  add(tab, "P")
  expect branching(tab) == "(( P , “Q,\"q\"”, <b>), R;r)"
  tab.press("down")
  expect tab.texts(css("[role=option]")) == ["1", "2"]
}

test "a name that's typed in full comes first, and Enter adds it" {
  tab = open_lab_playground(example)
  remove_all(tab)
  expect offers(tab, each("lemur", "Lemur"))
    == ["Lemur", "Eulemur", "Hapalemur", "Lepilemur", "Prolemur"]
  expect enter(tab) == "Lemur"
}

test "names that match only in part are offered with capitals first, unlike in A to Z" {
  tab = open_lab_playground("((Varecia,aye-aye,Indri),Mirza,Avahi);")
  remove_all(tab)
  expect offers(tab, "a") == ["Avahi", "Mirza", "Varecia", "aye-aye"]
}

test "a species that's chosen already isn't offered, even if it's typed in full" {
  tab = open_lab_playground("((Lemur,Eulemur,Prolemur),Indri,Avahi);")
  for name in ["Eulemur", "Prolemur"] { remove(tab, name) }
  expect offers(tab, "Lemur") == ["Eulemur", "Prolemur"]
  tab.press("enter")
  expect branching(tab) == "((Lemur, Eulemur), Indri, Avahi)"
}

test "a zero-width space in a quoted name isn't found by typing a space" {
  tab = open_lab_playground("((Indri,Avahi,'Propi\u{200b}thecus'),Mirza,Phaner);")
  remove_all(tab)
  expect offers(tab, "Propi") == ["Propi\u{200b}thecus"]
  expect offers(tab, "Propi thecus") == []
}

test "a name is found however its spaces and accents were pasted" {
  tab = open_lab_playground(
    "((Indri,Avahi,'Lemur\u{a0}catta'),(Mirza,Le\u{301}mur_vari,Phaner),'Eulemur  fulvus');"
  )
  remove_all(tab)
  for (typed, name) in [
    ("Lemur catta", "Lemur\u{a0}catta"),
    ("L\u{e9}mur vari", "Le\u{301}mur vari"),
    ("lemur vari", "Le\u{301}mur vari"),
    ("Eulemur fulvus", "Eulemur  fulvus"),
  ] {
    expect offers(tab, typed).size == 1
    expect enter(tab) == name
  }

  expect offers(tab, "Lemurcatta") == []
  expect tab.is_visible("No other species has that in its name.")
}

// Each letter can be encoded in two ways. Those with the same `base` differ in capitals or accents.
table Letter     | base: Str | joined: Str | split: Str {
  small          | "e"       | "e"         | "e"
  capital        | "e"       | "E"         | "E"
  small_accent   | "e"       | "\u{e9}"    | "e\u{301}"
  capital_accent | "e"       | "\u{c9}"    | "E\u{301}"
  kana           | "g"       | "\u{304c}"  | "\u{304b}\u{3099}"
}

// A name is a row of words, each of one letter.
fn spelled(edit rng: Rng, name: [Letter]) -> Text {
  space = pick(edit rng, [" ", "  ", "\u{a0}"])
  name.map(letter => if rng.chance(0.5) { letter.joined } else { letter.split }).join(space)
}

fn bases(name: [Letter]) -> Text { name.map(letter => letter.base).join("") }

fn look_of(name: [Letter]) -> Text { name.map(letter => letter.joined).join(" ") }

test "however names are spelled and typed, those that match are offered, the closest first" {
  set_time_limit(120s)
  var rng = random.new(each(0..6)), looks = Set<List<Letter>>()
  while looks.size < 12 {
    looks.add(List.filled_by(rng.between(1, 3), _ => pick(edit rng, Letter.all)))
  }

  // The last two are typed, but aren't on the tree.
  names = looks.keys()[..10].map(name => (spelled(edit rng, name), name)).sorted_by(it => it.0)
  quoted = names.map(it => "'{it.0}'")
  tab = open_lab_playground("(({quoted[..3].join(",")}),{quoted[3..].join(",")})")
  remove_all(tab)
  for wanted in looks {
    expected = names.filter(((_, name)) => name == wanted)
      + names.filter(((_, name)) => name != wanted and bases(name) == bases(wanted))
      + names.filter(
        ((_, name)) => bases(name) != bases(wanted) and bases(name).contains(bases(wanted))
      )
    offered = offers(tab, " {spelled(edit rng, wanted)} ")
    expect offered.map(it => unicode.nfc(unicode.words(it).join(" ")))
      == expected.map(it => look_of(it.1))
    if expected.first() is some((pasted, _)) { expect enter(tab) == pasted }
  }
}
