import test_tabs { css, wait }
import ../playing { answer, glowing, open_drill, play, settle, text_of, watch_ambush }
import ../reading { read_tree }

with test_tabs

test "answers read from the drawn lines are all marked right" {
  set_time_limit(120s)
  tab = open_drill(each(1, 2, 3))
  for number in 1..=12 {
    expect text_of(tab, ".sheet > header .eyebrow").starts_with("Question {number} · ")
    expect not tab.is_visible(css("#verdict"))
    answer(tab, :by_ancestors)
    expect text_of(tab, "#verdict h3") == "Right"
    expect tab.is_focused(css("#verdict"))
    tab.click(css(".side > .primary"))
  }
}

test "no kind of question can be spun, or shows its answer, until it's been answered" {
  tab = open_drill(2)
  for _ in 0..4 {
    settle()
    set = read_tree(tab, "#drawing")
    expect tab.count(css(".flag, .glow, .knot[role], .knot[tabindex], .choice small")) == 0
    expect not text_of(tab, "figcaption").contains("Press a fork")
    tab.click(css("#drawing .knot:nth-child(1 of .knot)"))
    settle()
    expect read_tree(tab, "#drawing") == set

    answer(tab, :by_ancestors)
    expect tab.count(css("#drawing .knot[role=button]")) == 4
    expect text_of(tab, "figcaption").contains("Press a fork")
    tab.click(css("#drawing .knot:nth-child(1 of .knot)"))
    settle()
    expect read_tree(tab, "#drawing").row() == set.row().reversed()
    tab.click("Next")
  }
}

test "a wrong pair is shown beside the right answer, and can't be changed" {
  tab = open_drill(2)
  expect read_tree(tab, "#drawing").row() == ["Dova", "Jiro", "Rano", "Sira", "Hazo"]
  expect tab.count(css(".flag, .glow, .knot[role=button]")) == 0

  tab.click("Rano and Sira")
  expect text_of(tab, "#verdict h3") == "Not quite"
  expect text_of(tab, ".choice.tone-wrong") == "Rano and Sira Your answer"
  expect text_of(tab, ".choice.tone-right") == "They're equally close Right answer"
  expect text_of(tab, ".reason")
    == "Rano meets both Sira and Hazo at the same ancestor, X. So it's a tie."
  expect text_of(tab, ".knot[aria-label='Spin the branch of Hazo, Jiro, Rano and Sira']") == "X"
  expect tab.count(css(".choice:disabled")) == 3
  expect glowing(tab, read_tree(tab, "#drawing"), "first") == ["Rano", "Sira"]
  expect glowing(tab, read_tree(tab, "#drawing"), "second") == ["Hazo", "Rano"]
}

test "spins after an answer move the tips and keep the ancestors, even in mid-glide" {
  tab = open_drill(2)
  tab.click("Rano and Sira")
  tab.click("Spin the branch of Hazo, Jiro, Rano and Sira")
  wait(600ms)
  tab.click("Spin the branch of Jiro and Rano")
  settle()

  tree = read_tree(tab, "#drawing")
  expect tree.row() == ["Dova", "Hazo", "Sira", "Jiro", "Rano"]
  expect tree.branch_of("Rano", "Sira") == ["Hazo", "Jiro", "Rano", "Sira"]
  expect tree.branch_of("Rano", "Jiro") == ["Jiro", "Rano"]

  // The next question is drawn as it was set, whatever was done to this one.
  tab.click("Next")
  settle()
  spun = read_tree(tab, "#drawing")
  tab.reload()
  expect read_tree(tab, "#drawing") == spun
}

test "a branch is picked on the tree, by pointer or keyboard, and a slip can be taken back" {
  tab = open_drill(2)
  play(tab, :by_ancestors, 2)
  expect text_of(tab, "#prompt") == "What's the smallest complete branch with both Jiro and Sira?"
  tab.click("Hazo")
  tab.click("Hazo")
  tab.click(css(".lemur[data-species=jiro]"))
  tab.press_in("Dova", "enter")
  tab.press_in("Rano", "space")
  expect text_of(tab, ".tray li") == "Dova | Jiro | Rano | Sira"

  tab.click("Check this branch")
  expect text_of(tab, ".reason")
    .ends_with("Hazo, Jiro, Rano and Sira. You left out Hazo. Dova doesn't descend from X.")
  tab.click(css(".lemur[data-species=hazo]"))
  expect text_of(tab, ".tray li") == "Dova | Jiro | Rano | Sira"
}

test "a drawing of the same history can be turned into the other, and back" {
  tab = open_drill(2)
  play(tab, :by_ancestors, 3)
  expect not tab.is_visible("Turn B into A")
  answer(tab, :by_ancestors)
  (a, b) = (read_tree(tab, "#drawing-a"), read_tree(tab, "#drawing"))
  expect a != b

  tab.click("Turn B into A")
  settle()
  expect read_tree(tab, "#drawing") == a
  tab.click("Put B back")
  settle()
  expect read_tree(tab, "#drawing") == b
}

test "drawings that disagree each show the branch in dispute" {
  tab = open_drill(2)
  play(tab, :by_tips, 3)
  watch_ambush(tab)
  play(tab, :by_tips, 1)
  play(tab, :by_ancestors, 7)
  answer(tab, :by_ancestors)
  expect text_of(tab, ".choice.tone-right") == "They disagree Your answer"
  expect not tab.is_visible("Turn B into A")

  (a, b) = (read_tree(tab, "#drawing-a"), read_tree(tab, "#drawing"))
  expect glowing(tab, a, "first") == a.branch_of("Hazo", "Kely")
  expect glowing(tab, b, "second") == b.branch_of("Hazo", "Kely")
  expect text_of(tab, "#drawing-a .flag") == "X" and text_of(tab, "#drawing .flag") == "Y"
}
