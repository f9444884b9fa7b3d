import test_tabs { BrowserTab, css, open_tab }
import ../playing { give_tree }
import ../rules/samples { example }

with test_tabs

// Opens the playground on the tree, with no species chosen.
fn open_empty_field(newick: Str) -> BrowserTab {
  tab = open_tab("/")
  give_tree(tab, newick)
  tab.click("Playground")
  clear_chips(tab)
  tab
}

fn clear_chips(tab: BrowserTab) {
  for _ in 0..tab.count(css(".chip")) { tab.click(css(".chip:first-of-type .chip-remove")) }
}

fn offers(tab: BrowserTab, typed: Str) -> List<Text> {
  tab.type("Species to show", typed)
  tab.texts(css("[role=option]"))
}

// Presses Enter, and returns the name that it added, just as the tree has it.
fn enter(tab: BrowserTab) -> Text {
  tab.press("enter")
  label = tab.attribute(css(".chip-remove"), "aria-label") else panic("nothing was added")
  clear_chips(tab)
  label["Remove: ".size..]
}

test "a name that's typed in full comes first, and Enter adds it" {
  tab = open_empty_field(example)
  expect offers(tab, each("lemur", "Lemur"))
    == ["Lemur", "Eulemur", "Hapalemur", "Lepilemur", "Prolemur"]
  expect enter(tab) == "Lemur"
}

test "a name is found however its spaces and accents were pasted" {
  tab = open_empty_field(
    "((Indri,Avahi,'Lemur\u{a0}catta'),(Mirza,Le\u{301}mur_vari,Phaner),'Eulemur  fulvus');"
  )
  for (typed, name) in [
    ("Lemur catta", "Lemur\u{a0}catta"),
    ("L\u{e9}mur vari", "Le\u{301}mur vari"),
    ("lemur vari", "Le\u{301}mur vari"),
    ("Eulemur fulvus", "Eulemur  fulvus"),
  ] {
    expect offers(tab, typed).size == 1
    expect enter(tab) == name
  }

  expect offers(tab, "Lemurcatta") == []
  expect tab.is_visible("No other species has that in its name.")
}
