import test_tabs { css, open_tab }
import ../playing {
  Way, answer, onward_button, open_drill, play, play_to_naming, settle, text_of, watch_ambush,
}
import ../reading { read_tree }

with test_tabs

test "clues are counted without a name, and then dodges are counted with one" {
  tab = open_drill(2)
  expect text_of(tab, ".findings li") == ""
  answer(tab, :by_tips)
  expect text_of(tab, ".remark")
    == "A common shortcut gives that very answer. It's noted as a clue."
  expect text_of(tab, ".findings li") == "On the trail of a shortcut: 1 clue"
  tab.click("Next")
  play(tab, :by_tips, 1)
  expect text_of(tab, ".findings li") == "On the trail of a shortcut: 2 clues"
  play(tab, :by_tips, 1)
  expect text_of(tab, ".findings li") == "On the trail of a shortcut: 3 clues"
  answer(tab, :by_tips)
  expect text_of(tab, ".findings li") == "A shortcut has been spotted"
  tab.click("Show me my shortcut")
  expect text_of(tab, ".evidence").ends_with("to questions 1, 2, 3 and 4.")
  watch_ambush(tab)

  answer(tab, :by_ancestors)
  expect text_of(tab, ".remark") == "Reading along the tips would have got this one wrong."
  expect text_of(tab, ".findings li") == "Reading along the tips takes 2 more dodges to shake off"
  tab.click("Next")
  answer(tab, :by_tips)
  expect text_of(tab, ".remark") == "Reading along the tips gives that very answer."
  expect text_of(tab, ".findings li") == "Reading along the tips takes 3 more dodges to shake off"
  tab.click("Next")
  play(tab, :by_ancestors, 3)
  expect text_of(tab, ".findings li") == "Reading along the tips is shaken off"
  expect text_of(tab, ".bead")
    == "1: wrong | 2: wrong | 3: wrong | 4: wrong | 5: right | 6: wrong | 7: right | 8: right | 9: right | 10 | 11 | 12"
  expect text_of(tab, "[aria-current=step]") == "10"
}

test "starting over asks first, and then forgets everything" {
  tab = open_drill(2)
  play(tab, :by_tips, 2)
  tab.click("Hazo")
  tab.click("Start over")
  tab.press("escape")
  expect tab.count(css(".bead.marked")) == 2 and tab.count(css(".tray li")) == 3

  tab.click("Start over")
  tab.click("Yes, start over")
  expect text_of(tab, ".sheet > header .eyebrow") == "Question 1 · a new tree"
  expect tab.count(css(".bead.marked, .findings li")) == 0
  expect tab.is_focused(css("#prompt"))
}

test "starting over brings new trees" {
  tab = open_tab("/")
  tab.click("Start the drill")
  first = read_tree(tab, "#drawing").branches()
  tab.click("Start over")
  tab.click("Yes, start over")
  expect read_tree(tab, "#drawing").branches() != first
}

test "a double click doesn't skip an explanation" {
  tab = open_drill(2)
  tab.resize(1366, 768)
  play(tab, :by_ancestors, 2)

  // "Next" once appeared under the lower edge of this button.
  tab.point_at("Check this branch", 100, 46)
  for _ in 0..2 {
    tab.pointer_down()
    tab.pointer_up()
  }

  expect text_of(tab, "#verdict h3") == "Not quite"
}

test "on a comparison, even the longest labels have room inside their button" {
  set_time_limit(120s)
  tab = open_drill(2)
  tab.resize(each(870, 1280), 800)
  for (count, label) in [(3, "Show me my shortcut"), (7, "One more, to shake it off")] {
    play(tab, :by_tips, count)
    answer(tab, :by_tips)
    expect tab.is_visible(css("#drawing-a"))

    // The label is centered, so it has the room on its left that its arrow has on its right.
    (button, arrow) = (tab.bounding_box(label), tab.bounding_box(css("{onward_button} svg")))
    expect button.x + button.width - (arrow.x + arrow.width) >= 16.0
    tab.click(label)
    if tab.is_visible(css(".story")) { watch_ambush(tab) }
  }
}

test "a tree that's said to be the same is drawn with the same branches, in a new picture" {
  set_time_limit(120s)
  way = each(Way.by_tips, Way.by_forks, Way.by_lengths)
  tab = open_drill(3)
  var previous = read_tree(tab, "#drawing")
  for number in 2..=18 {
    play(tab, way, 1)
    if tab.is_visible(css(".story")) { watch_ambush(tab) }
    settle()
    about = [
      "a new tree",
      "the same tree, redrawn",
      "the same tree, redrawn",
      "a second drawing",
    ][(number - 1) % 4]
    expect text_of(tab, ".sheet > header .eyebrow") == "Question {number} · {about}"

    tree = read_tree(tab, if about == "a second drawing" { "#drawing-a" } else { "#drawing" })
    expect (tree.branches() == previous.branches()) == (about != "a new tree")
    if about == "the same tree, redrawn" { expect tree.row() != previous.row() }
    previous = tree
  }
}

test "a second habit goes unnamed until its own screen, and is then followed by itself" {
  tab = open_drill(77)
  play_to_naming(tab, :by_tips)
  tab.click("Show me my shortcut")
  watch_ambush(tab)
  _ = always(
    () => not tab.screen().lower_ascii().contains("counting forks"),
    () => play_to_naming(tab, :by_forks),
  )

  expect text_of(tab, ".remark")
    == "A common shortcut gives that very answer. It's noted as a clue."
  expect text_of(tab, ".findings li")
    == "Reading along the tips takes 3 more dodges to shake off | A shortcut has been spotted"

  tab.click("Show me my shortcut")
  expect text_of(tab, "#prompt") == "Counting forks"
  expect text_of(tab, ".evidence").ends_with("to questions 5, 6, 9 and 10.")
  watch_ambush(tab)

  // The last of these would catch out both methods.
  play(tab, :by_ancestors, 3)
  expect text_of(tab, ".findings li")
    == "Reading along the tips takes 2 more dodges to shake off | Counting forks is shaken off"
}

test "two names that one answer earns get a screen each, even after the last question" {
  set_time_limit(120s)
  tab = open_drill(3)
  play(tab, :by_forks, 4)
  play(tab, :by_tips, 2)
  play(tab, :by_forks, 1)
  play_to_naming(tab, :by_tips)
  expect tab.count(css(".bead.marked")) == 18

  tab.click("Show me my shortcut")
  expect text_of(tab, "#prompt") == "Reading along the tips"
  expect not tab.screen().lower_ascii().contains("counting forks")
  watch_ambush(tab)
  expect text_of(tab, "#prompt") == "Counting forks"
  expect text_of(tab, ".evidence").ends_with("to questions 2, 3, 4 and 7.")
  expect text_of(tab, ".story").ends_with("Now redraw the tree.")
  watch_ambush(tab)
  expect text_of(tab, ".habit h3") == "Reading along the tips | Counting forks"
}

test "a student who swaps one shortcut for another isn't told that the first is back" {
  tab = open_drill(2)
  play(tab, :by_tips, 4)
  watch_ambush(tab)

  // Questions 10 and 11 would catch out both methods, which give different answers to them.
  play(tab, :by_lengths, 7)
  expect text_of(tab, ".findings li")
    == "Reading along the tips is shaken off | On the trail of a shortcut: 3 clues"
  play(tab, :by_lengths, 1)
  expect text_of(tab, "#prompt") == "Measuring the branches"
}
