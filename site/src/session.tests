// What's saved: over a reload, from other editions, between tabs, and when storage is full.
import test_tabs { BrowserTab, css, open_tab }
import ./playing {
  answer, give_tree, give_up_tree, listed_species, open_drill, open_with_tree, play, settle,
  text_of,
}
import ./reading { read_tree }
import ./rules/samples { example, untidy_example }
import ./saves { drill_save, tree_save }

with test_tabs

// A reload, or another tab that hears of each change.

test "a reload or a second tab finds the drill where it was, and can't answer again" {
  tab = open_drill(2)
  other = open_tab("/")
  tab.click("Rano and Sira")
  expect text_of(other, ".choice.tone-wrong") == "Rano and Sira Your answer"
  expect other.count(css(".choice:enabled")) == 0

  other.click("Next")
  tab.reload()
  expect text_of(tab, ".sheet > header .eyebrow") == "Question 2 · the same tree, redrawn"
  expect text_of(tab, ".bead.marked") == "1: wrong"
}

test "a drill keeps the tree that it began with, whatever is pasted or removed" {
  tab = open_with_tree(example)
  tab.click("Drill")
  tab.click("Start the drill")
  play(tab, :by_ancestors, 5)
  settle()
  (before, names) = (text_of(tab, "main"), read_tree(tab, "#drawing").names())
  expect names.size == 6 and names.all(name => example.contains(name))
  expect tab.count(css(".bead.marked.tone-right")) == 5

  give_tree(tab, untidy_example)
  expect tab.is_visible(css(".kept"))
  tab.reload()
  expect text_of(tab, "main") == before

  tab.click("Your tree")
  give_up_tree(tab)
  tab.reload()
  expect text_of(tab, "main") == before

  // Its later trees come from the example too.
  play(tab, :by_ancestors, 3)
  expect read_tree(tab, "#drawing").names().all(name => example.contains(name))
  tab.click("Start over")
  tab.click("Yes, start over")
  expect tab.count(css("#drawing .lemur")) == 5 and tab.count(css("[data-species^=real]")) == 0
}

test "a tree that's pasted in one tab reaches the other's next drill, and not the one it's on" {
  tab = open_drill(2)
  other = open_tab("/")
  give_tree(other, "((P,Q,R),S,T)")
  tab.click("Rano and Sira")
  expect text_of(tab, ".bead.marked") == "1: wrong"

  tab.click("Start over")
  tab.click("Yes, start over")
  other.click("Drill")
  expect read_tree(other, "#drawing").names() == ["P", "Q", "R", "S", "T"]
  answer(other, :by_ancestors)
  expect text_of(tab, ".bead.marked") == "1: right"
}

// Saves that are damaged, or come from other versions of the page.

const start_again = "The drill has changed since your last visit, so it must be started again."

test "a damaged save leads back to the first screen" {
  tab = open_tab("/")
  tab.store(:local, "drill", drill_save(-1, edition: 1))
  tab.reload()
  expect tab.is_visible("Start the drill") and not tab.is_visible(start_again)
}

test "a drill from an earlier edition has to be started again, and the new one is kept" {
  tab = open_tab("/")
  expect tab.is_visible("Start the drill") and not tab.is_visible(start_again)

  tab.store(:local, "drill", each(saves.from_edition_1, saves.from_edition_2))
  tab.reload()
  expect tab.is_visible(start_again) and tab.count(css(".bead")) == 0

  tab.click("Start the drill")
  play(tab, :by_ancestors, 1)
  tab.reload()
  expect text_of(tab, ".bead.marked") == "1: right" and text_of(tab, "[aria-current=step]") == "2"
  expect not tab.is_visible(start_again)
}

test "a new drill is saved with its edition, and a later edition's save isn't replayed" {
  tab = open_tab("/")
  tab.click("Start the drill")
  expect (tab.stored(:local, "drill") else "").contains(`"edition":3`)

  tab.store(:local, "drill", drill_save(2, edition: 4))
  tab.reload()
  expect tab.is_visible("Start the drill")
}

test "a drill on a lab's tree is saved as an edition that the earlier page won't replay" {
  tab = open_with_tree(example)
  tab.click("Drill")
  tab.click("Start the drill")
  expect (tab.stored(:local, "drill") else "").contains(`"edition":4`)

  // Nor is it replayed on invented lemurs if its tree is damaged, or is from a later edition.
  (text, number) = each(("((P,Q,R),S", 4), ("((P,Q,R),S,T)", 5))
  tab.store(:local, "drill", drill_save(2, lab: text, edition: number))
  tab.reload()
  expect tab.is_visible("Start the drill")
}

test "a drill that was saved before there were lab trees opens at the same question" {
  tab = open_with_tree(example)
  tab.store(:local, "drill", saves.from_before_lab_trees)
  tab.reload()
  expect text_of(tab, ".bead.marked") == "1: right | 2: right | 3: wrong | 4: right | 5: right"
  expect tab.attribute(css(".tree"), "aria-label")
    == "A tree that branches as ((Dova, (Rano, Jiro)), (Kely, (Mena, Vato)))"
  expect text_of(tab, ".choice") == "Mena and Jiro | Mena and Dova | They're equally close"
}

// Presses in a tab that has missed what another one saved.

const at_question_2 = drill_save(2, steps: [:answer(:closer(:tie)), :advance])

const five_species = tree_save("((P,Q,R),S,T);")

fn expect_question_2(tab: BrowserTab) {
  expect tab.stored(:local, "drill") == at_question_2
  expect text_of(tab, ".bead.marked") == "1: right" and text_of(tab, "[aria-current=step]") == "2"
}

test "a press changes no saved drill but the one that's on the screen" {
  set_time_limit(120s)
  tab = open_drill(2)
  is_answered = each(false, true)
  if is_answered { answer(tab, :by_tips) }

  // Another tab has gone on, started over, or saved with an earlier edition of the page.
  elsewhere = each(
    drill_save(2, steps: [:answer(:closer(:first)), :advance]),
    drill_save(2, steps: [:answer(:closer(:first)), :advance, :answer(:closer(:tie))]),
    drill_save(5),
    drill_save(2, edition: 2),
  )
  tab.store(:local, "drill", elsewhere, is_heard: false)
  tab.click(if is_answered { "Next" } else { "Rano and Sira" })
  expect tab.stored(:local, "drill") == elsewhere
}

// A page test can't make another tab save in the middle of a press.
test "a step is only added to the save that its tab showed" {
  (tie, first) = (Step.answer(:closer(:tie)), Step.answer(:closer(:first)))
  shown = Saved { log: Log { seed: 2 }, edition }
  var newest = copy shown
  newest.add_step(tie, shown)
  newest.add_step(first, shown)
  expect newest == Saved { log: Log { seed: 2, steps: [tie] }, edition }
}

test "a tab on the welcome screen catches up with a drill, and doesn't start another" {
  tab = open_tab("/")
  tab.store(:local, "drill", at_question_2, is_heard: false)
  tab.click("Start the drill")
  expect_question_2(tab)
}

test "starting over only forgets the drill that was asked about" {
  tab = open_drill(5)
  (is_asked_first, is_heard) = each((false, false), (true, false), (true, true))
  if is_asked_first { tab.click("Start over") }
  tab.store(:local, "drill", at_question_2, is_heard: is_heard)
  if not is_asked_first { tab.click("Start over") }
  tab.click("Yes, start over")
  expect_question_2(tab)
}

test "a yes is only for the tree that was asked about" {
  tab = open_with_tree(example)
  tab.type("Newick text", "((A,B,C),D,E)")
  tab.click(each("Use this tree", "Go back to invented lemurs"))
  expect text_of(tab, "dialog").contains("15 species")
  give_tree(open_tab("/"), "((P,Q,R),S,T)")
  tab.click("Yes, forget it")
  tab.reload()
  tab.click("Your tree")
  expect listed_species(tab) == ["P", "Q", "R", "S", "T"]
}

test "a yes to starting over still counts if another tab has only changed the tree" {
  tab = open_drill(5)
  tab.click("Start over")
  tab.store(:local, "tree", five_species)
  tab.click("Yes, start over")
  expect tab.texts(css("#drawing .lemur > text")) == ["P", "Q", "R", "S", "T"]
}

test "a tab that has missed a tree lists it, and doesn't replace it" {
  tab = open_tab("/")
  tab.click("Your tree")
  tab.store(:local, "tree", five_species, is_heard: false)
  tab.click("Fill in the example")
  tab.click("Use this tree")
  expect tab.stored(:local, "tree") == five_species
  expect listed_species(tab) == ["P", "Q", "R", "S", "T"]

  // Only that one press is dropped.
  tab.click("Use this tree")
  expect text_of(tab, "dialog").contains("5 species")
  tab.click("Yes, forget it")
  expect listed_species(tab).size == 15
}

test "a tab that has missed a tree doesn't ask about giving up the one before" {
  tab = open_with_tree("((A,B,C),D,E);")
  tab.store(:local, "tree", tree_save("((P,Q,R),S,T,U);"), is_heard: false)
  tab.click("Go back to invented lemurs")
  expect text_of(tab, "dialog") == "" and listed_species(tab) == ["P", "Q", "R", "S", "T", "U"]
  tab.click("Go back to invented lemurs")
  expect text_of(tab, "dialog").contains("6 species")
}

test "a tab that has missed a change to the drill still asks before starting over" {
  tab = open_drill(5)
  tab.store(:local, "drill", at_question_2, is_heard: false)
  tab.click("Start over")
  expect text_of(tab, "dialog").starts_with("Start over?")
}

test "a tab that has missed a tree doesn't start a drill on the one before" {
  tab = open_tab("/")
  give_tree(tab, "((A,B,C),D,E)")
  tab.click("Drill")
  tab.store(:local, "tree", five_species, is_heard: false)
  tab.click("Start the drill")
  expect tab.stored(:local, "drill") is none
  tab.click("Start the drill")
  expect tab.texts(css("#drawing .lemur > text")) == ["P", "Q", "R", "S", "T"]
}

type Screen = welcome | question | explanation | demonstration | results | your_tree

fn both_saves(tab: BrowserTab) -> (Text?, Text?) {
  (tab.stored(:local, "drill"), tab.stored(:local, "tree"))
}

// Goes as far toward the screen as a save can keep.
fn open_at(screen: Screen) -> BrowserTab {
  tab = if screen == :welcome { open_tab("/") } else { open_drill(2) }
  tab.store(:local, "tree", tree_save("((A,B,C),D,E);"))
  match screen {
    :explanation => answer(tab, :by_tips)
    :demonstration => play(tab, :by_tips, 4)
    :results => play(tab, :by_ancestors, 12)
    :welcome | :question | :your_tree => {}
  }

  tab
}

fn return_to(tab: BrowserTab, screen: Screen, saved: (Text?, Text?)) {
  tab.store(:local, "drill", saved.0)
  tab.store(:local, "tree", saved.1)
  tab.reload()
  if screen == :demonstration {
    for _ in 0..3 { tab.click(css(".story + button")) }
  } else if screen == :your_tree {
    tab.click("Your tree")
    tab.click("Fill in the example")
  }
}

fn press_and_agree(tab: BrowserTab, label: Str) {
  tab.click(css("main button", text: label))
  for agreement in tab.texts(css("dialog button")).filter(it => it.starts_with("Yes")) {
    tab.click(agreement)
  }
}

// What the tab shows of the two saves.
fn knowledge(tab: BrowserTab) -> Text {
  tab.click("Drill")
  drill = text_of(tab, ".eyebrow, .bead")
  tab.click("Your tree")
  "{drill} {listed_species(tab).join(" ")}"
}

test "on any screen, each press that would save is dropped if a change was missed, and catches up" {
  set_time_limit(180s)
  screen = each(Screen.all)
  tab = open_at(screen)
  seen = both_saves(tab)
  return_to(tab, screen, seen)
  saving = tab.texts(css("main button:enabled")).filter(label => {
    return_to(tab, screen, seen)
    press_and_agree(tab, label)
    both_saves(tab) != seen
  })

  expect not saving.is_empty()

  // The third is from a later edition, which this page can't read.
  missed: List<(Text, Text?)> = [
    ("drill", at_question_2),
    ("drill", if screen == :welcome { drill_save(2, edition: 2) } else { none }),
    ("drill", drill_save(2, edition: 9)),
    ("tree", five_species),
    ("tree", tree_save(none)),
  ]
  for label in saving {
    for (key, text) in missed {
      return_to(tab, screen, seen)
      tab.store(:local, key, text, is_heard: false)
      elsewhere = both_saves(tab)
      press_and_agree(tab, label)
      expect (label, both_saves(tab)) == (label, elsewhere)

      caught_up = knowledge(tab)
      tab.reload()
      expect (label, caught_up) == (label, knowledge(tab))
    }
  }
}

// Full storage.

test "a drill can be taken when the browser won't save it" {
  tab = open_tab("/")
  tab.set_storage_full(true)
  tab.click("Start the drill")
  play(tab, :by_ancestors, 2)
  expect text_of(tab, ".bead.marked") == "1: right | 2: right"
}

test "answers that couldn't be saved are saved with the next one, once there's room" {
  tab = open_drill(5)
  tab.set_storage_full(true)
  play(tab, :by_ancestors, 2)
  tab.set_storage_full(false)
  answer(tab, :by_ancestors)
  tab.reload()
  expect text_of(tab, ".bead.marked") == "1: right | 2: right | 3: right"
}

test "a tab that can't save isn't taken to have fallen behind" {
  tab = open_tab("/")
  tab.set_frame_rate(4)
  tab.store(:local, "drill", each(at_question_2, drill_save(2, edition: 9)))
  tab.store(:local, "tree", five_species)
  tab.set_storage_full(true)
  give_tree(tab, "((Avahi,Indri,Lemur),Mirza,Phaner)")
  tab.click("Drill")
  press_and_agree(
    tab,
    if tab.is_visible("Start the drill") { "Start the drill" } else { "Start over" },
  )
  play(tab, :by_ancestors, 2)
  expect text_of(tab, ".bead.marked") == "1: right | 2: right"
  expect text_of(tab, "#drawing .lemur > text") == "Avahi | Indri | Lemur | Mirza | Phaner"
}

test "a tab whose last saves failed doesn't erase what another has saved since" {
  tab = open_drill(5)
  tab.set_storage_full(true)
  give_tree(tab, "((A,B,C),D,E)")
  tab.click("Drill")
  play(tab, :by_ancestors, 2)
  tab.set_storage_full(false)
  tab.store(:local, "drill", at_question_2, is_heard: false)
  tab.store(:local, "tree", five_species, is_heard: false)
  press_and_agree(tab, "Start over")
  give_tree(tab, "((A,B,C),D,F)")
  expect both_saves(tab) == (at_question_2, five_species)
  tab.reload()
  expect_question_2(tab)
}
