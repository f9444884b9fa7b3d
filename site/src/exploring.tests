// Uses the playground in a page test.
import test_tabs { BrowserTab, css, open_tab }
import ./playing { give_tree, settle, text_of }
import ./reading { Reading, read_tree }
import ./words

pub fn open_playground() -> BrowserTab {
  tab = open_tab("/")
  tab.set_frame_rate(4)
  tab.click("Playground")
  tab
}

pub fn open_lab_playground(newick: Str) -> BrowserTab {
  tab = open_playground()
  give_tree(tab, newick)
  tab.click("Playground")
  tab
}

// Presses the three lemurs, or lets them go.
pub fn press_all(tab: BrowserTab, names: [Text]) {
  for name in names { tab.click(css(".playground .lemur[aria-label={name}]")) }
}

pub fn add(tab: BrowserTab, name: Str) {
  tab.type("Species to show", name.lower_ascii())
  tab.click(css("[role=option]", text: name))
}

pub fn remove(tab: BrowserTab, name: Str) { tab.click("Remove: {name}") }

pub fn remove_all(tab: BrowserTab) {
  for _ in 0..tab.count(css(".chip")) { tab.click(css(".chip:first-of-type .chip-remove")) }
}

pub fn choose_only(tab: BrowserTab, names: [Str]) {
  for name in read_tree(tab, ".playground").names() { remove(tab, name) }
  for name in names { add(tab, name) }
  tab.press("escape")
  settle()
}

// The drawing as a screen reader is given it, as in "((P, Q), R)".
pub fn branching(tab: BrowserTab) -> Text {
  (tab.attribute(css(".playground .tree"), "aria-label") else "")["A tree that branches as ".size..]
}

// The tips in the order that they're printed, once they've stopped gliding.
pub fn row(tab: BrowserTab) -> Text {
  settle()
  read_tree(tab, ".playground").row().join(", ")
}

pub fn drawn_branches(tree: Reading) -> Set<Text> {
  var found = Set<Text>()
  for branch in tree.branches() { found.add(words.in_a_row(branch)) }
  found
}

// Whether the page says that this many of the tips' orders have been seen.
pub fn has_seen(tab: BrowserTab, count: Int, possible: Int) -> Bool {
  text_of(tab, ".ledger p").starts_with("You've seen {count} of the {possible} orders")
}
