// Presses in a tab that has missed what another one saved.
import test_tabs { BrowserTab, css, open_tab }
import ./playing { answer, give_tree, listed_species, open_drill, play, text_of }
import ./saves { drill_save, tree_save }

with test_tabs

const at_question_2 = drill_save(2, steps: [:answer(:closer(:tie)), :advance])

const five_species = tree_save("((P,Q,R),S,T);")

fn expect_question_2(tab: BrowserTab) {
  expect tab.stored(:local, "drill") == at_question_2
  expect text_of(tab, ".bead.marked") == "1: right" and text_of(tab, "[aria-current=step]") == "2"
}

test "a tab on the welcome screen catches up with a drill, and doesn't start another" {
  tab = open_tab("/")
  tab.store(:local, "drill", at_question_2, is_heard: false)
  tab.click("Start the drill")
  expect_question_2(tab)
}

test "starting over only forgets the drill that was asked about" {
  tab = open_drill(5)
  (is_asked_first, is_heard) = each((false, false), (true, false), (true, true))
  if is_asked_first { tab.click("Start over") }
  tab.store(:local, "drill", at_question_2, is_heard: is_heard)
  if not is_asked_first { tab.click("Start over") }
  tab.click("Yes, start over")
  expect_question_2(tab)
}

test "a tab that has missed a tree lists it, and doesn't replace it" {
  tab = open_tab("/")
  tab.click("Your tree")
  tab.store(:local, "tree", five_species, is_heard: false)
  tab.click("Fill in the example")
  tab.click("Use this tree")
  expect tab.stored(:local, "tree") == five_species
  expect listed_species(tab) == ["P", "Q", "R", "S", "T"]

  // Only that one press is dropped.
  tab.click("Use this tree")
  expect text_of(tab, "dialog").contains("5 species")
  tab.click("Yes, forget it")
  expect listed_species(tab).size == 15
}

test "a tab that has missed a tree doesn't start a drill on the one before" {
  tab = open_tab("/")
  give_tree(tab, "((A,B,C),D,E)")
  tab.click("Drill")
  tab.store(:local, "tree", five_species, is_heard: false)
  tab.click("Start the drill")
  expect tab.stored(:local, "drill") is none
  tab.click("Start the drill")
  expect tab.texts(css("#drawing .lemur > text")) == ["P", "Q", "R", "S", "T"]
}

type Screen = welcome | question | explanation | demonstration | results | your_tree

fn saves(tab: BrowserTab) -> (Text?, Text?) {
  (tab.stored(:local, "drill"), tab.stored(:local, "tree"))
}

// Goes as far toward the screen as a save can keep.
fn open_at(screen: Screen) -> BrowserTab {
  tab = if screen == :welcome { open_tab("/") } else { open_drill(2) }
  tab.store(:local, "tree", tree_save("((A,B,C),D,E);"))
  match screen {
    :explanation => answer(tab, :by_tips)
    :demonstration => play(tab, :by_tips, 4)
    :results => play(tab, :by_ancestors, 12)
    :welcome | :question | :your_tree => {}
  }

  tab
}

fn return_to(tab: BrowserTab, screen: Screen, saved: (Text?, Text?)) {
  tab.store(:local, "drill", saved.0)
  tab.store(:local, "tree", saved.1)
  tab.reload()
  if screen == :demonstration {
    for _ in 0..3 { tab.click(css(".story + button")) }
  } else if screen == :your_tree {
    tab.click("Your tree")
    tab.click("Fill in the example")
  }
}

fn press_and_agree(tab: BrowserTab, label: Str) {
  tab.click(css("main button", text: label))
  for agreement in tab.texts(css("dialog button")).filter(it => it.starts_with("Yes")) {
    tab.click(agreement)
  }
}

// What the tab shows of the two saves.
fn knowledge(tab: BrowserTab) -> Text {
  tab.click("Drill")
  drill = text_of(tab, ".eyebrow, .bead")
  tab.click("Your tree")
  "{drill} {listed_species(tab).join(" ")}"
}

test "on any screen, each press that would save is dropped if a change was missed, and catches up" {
  set_time_limit(180s)
  screen = each(Screen.all)
  tab = open_at(screen)
  seen = saves(tab)
  return_to(tab, screen, seen)
  saving = tab.texts(css("main button:enabled")).filter(label => {
    return_to(tab, screen, seen)
    press_and_agree(tab, label)
    saves(tab) != seen
  })

  expect not saving.is_empty()

  // The third is from a later edition, which this page can't read.
  missed: List<(Text, Text?)> = [
    ("drill", at_question_2),
    ("drill", if screen == :welcome { drill_save(2, edition: 2) } else { none }),
    ("drill", drill_save(2, edition: 9)),
    ("tree", five_species),
    ("tree", tree_save(none)),
  ]
  for label in saving {
    for (key, text) in missed {
      return_to(tab, screen, seen)
      tab.store(:local, key, text, is_heard: false)
      elsewhere = saves(tab)
      press_and_agree(tab, label)
      expect (label, saves(tab)) == (label, elsewhere)

      caught_up = knowledge(tab)
      tab.reload()
      expect (label, caught_up) == (label, knowledge(tab))
    }
  }
}

test "a tab that can't save isn't taken to have fallen behind" {
  tab = open_tab("/")
  tab.set_frame_rate(4)
  tab.store(:local, "drill", each(at_question_2, drill_save(2, edition: 9)))
  tab.store(:local, "tree", five_species)
  tab.set_storage_full(true)
  give_tree(tab, "((Avahi,Indri,Lemur),Mirza,Phaner)")
  tab.click("Drill")
  press_and_agree(
    tab,
    if tab.is_visible("Start the drill") { "Start the drill" } else { "Start over" },
  )
  play(tab, :by_ancestors, 2)
  expect text_of(tab, ".bead.marked") == "1: right | 2: right"
  expect text_of(tab, "#drawing .lemur > text") == "Avahi | Indri | Lemur | Mirza | Phaner"
}

test "a tab whose last saves failed doesn't erase what another has saved since" {
  tab = open_drill(5)
  tab.set_storage_full(true)
  give_tree(tab, "((A,B,C),D,E)")
  tab.click("Drill")
  play(tab, :by_ancestors, 2)
  tab.set_storage_full(false)
  tab.store(:local, "drill", at_question_2, is_heard: false)
  tab.store(:local, "tree", five_species, is_heard: false)
  press_and_agree(tab, "Start over")
  give_tree(tab, "((A,B,C),D,F)")
  expect saves(tab) == (at_question_2, five_species)
  tab.reload()
  expect_question_2(tab)
}
