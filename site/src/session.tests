// Presses in a tab that has missed what another one saved.
import test_tabs { BrowserTab, css, open_tab }
import ./playing { give_tree, listed_species, open_drill, text_of }

with test_tabs

const at_question_2 =
  `{"log":{"seed":2,"steps":[{"answer":{"closer":"tie"}},"advance"]},"edition":3}`

const five_species = `{"lab":"((P,Q,R),S,T);"}`

fn expect_question_2(tab: BrowserTab) {
  expect tab.stored(:local, "drill") == at_question_2
  expect text_of(tab, ".bead.marked") == "1: right" and text_of(tab, "[aria-current=step]") == "2"
}

test "a tab on the welcome screen catches up with a drill, and doesn't start another" {
  tab = open_tab("/")
  tab.store(:local, "drill", at_question_2, is_heard: false)
  tab.click("Start the drill")
  expect_question_2(tab)
}

test "starting over only forgets the drill that was asked about" {
  tab = open_drill(5)
  (is_asked_first, is_heard) = each((false, false), (true, false), (true, true))
  if is_asked_first { tab.click("Start over") }
  tab.store(:local, "drill", at_question_2, is_heard: is_heard)
  if not is_asked_first { tab.click("Start over") }
  tab.click("Yes, start over")
  expect_question_2(tab)
}

test "a tab that has missed a tree lists it, and doesn't replace it" {
  tab = open_tab("/")
  tab.click("Your tree")
  tab.store(:local, "tree", five_species, is_heard: false)
  tab.click("Fill in the example")
  tab.click("Use this tree")
  expect tab.stored(:local, "tree") == five_species
  expect listed_species(tab) == ["P", "Q", "R", "S", "T"]

  // Only that one press is dropped.
  tab.click("Use this tree")
  expect text_of(tab, "dialog").contains("5 species")
  tab.click("Yes, forget it")
  expect listed_species(tab).size == 15
}

test "a tab that has missed a tree doesn't start a drill on the one before" {
  tab = open_tab("/")
  give_tree(tab, "((A,B,C),D,E)")
  tab.click("Drill")
  tab.store(:local, "tree", five_species, is_heard: false)
  tab.click("Start the drill")
  expect tab.stored(:local, "drill") is none
  tab.click("Start the drill")
  expect tab.texts(css("#drawing .lemur > text")) == ["P", "Q", "R", "S", "T"]
}
