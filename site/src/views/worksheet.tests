import test_tabs { BrowserTab, css, wait }
import ../playing { Way, answer, glowing, go_on, open_drill, play, settle, text_of, watch_ambush }
import ../reading { coat, read_tree }

with test_tabs

test "answers read from the drawn lines are all marked right" {
  set_time_limit(120s)
  tab = open_drill(each(1, 2, 3))
  for number in 1..=12 {
    expect text_of(tab, ".sheet > header .eyebrow").starts_with("Question {number} · ")
    expect not tab.is_visible(css("#verdict"))
    answer(tab, :by_ancestors)
    expect text_of(tab, "#verdict h3") == "Right"
    expect tab.is_focused(css("#verdict"))
    go_on(tab)
  }
}

test "no kind of question can be spun, or shows its answer, until it's been answered" {
  tab = open_drill(2)
  for _ in 0..4 {
    settle()
    set = read_tree(tab, "#drawing")
    expect tab.count(css(".flag, .glow, .knot[role], .knot[tabindex], .choice small")) == 0
    expect not text_of(tab, "figcaption").contains("Press a fork")
    tab.click(css("#drawing .knot:nth-child(1 of .knot)"))
    settle()
    expect read_tree(tab, "#drawing") == set

    answer(tab, :by_ancestors)
    expect tab.count(css("#drawing .knot[role=button]")) == 4
    expect text_of(tab, "figcaption").contains("Press a fork")
    tab.click(css("#drawing .knot:nth-child(1 of .knot)"))
    settle()
    expect read_tree(tab, "#drawing").row() == set.row().reversed()
    tab.click("Next")
  }
}

test "a wrong pair is shown beside the right answer, and can't be changed" {
  tab = open_drill(2)
  expect read_tree(tab, "#drawing").row() == ["Dova", "Jiro", "Rano", "Sira", "Hazo"]
  expect tab.count(css(".flag, .glow, .knot[role=button]")) == 0

  tab.click("Rano and Sira")
  expect text_of(tab, "#verdict h3") == "Not quite"
  expect text_of(tab, ".choice.tone-wrong") == "Rano and Sira Your answer"
  expect text_of(tab, ".choice.tone-right") == "They're equally close Right answer"
  expect text_of(tab, ".reason")
    == "Rano meets both Sira and Hazo at the same ancestor, X. So it's a tie."
  expect text_of(tab, ".knot[aria-label='Spin the branch of Hazo, Jiro, Rano and Sira']") == "X"
  expect tab.count(css(".choice:disabled")) == 3
  expect glowing(tab, read_tree(tab, "#drawing"), "first") == ["Rano", "Sira"]
  expect glowing(tab, read_tree(tab, "#drawing"), "second") == ["Hazo", "Rano"]
}

test "spins after an answer move the tips and keep the ancestors, even in mid-glide" {
  tab = open_drill(2)
  tab.click("Rano and Sira")
  tab.click("Spin the branch of Hazo, Jiro, Rano and Sira")
  wait(600ms)
  tab.click("Spin the branch of Jiro and Rano")
  settle()

  tree = read_tree(tab, "#drawing")
  expect tree.row() == ["Dova", "Hazo", "Sira", "Jiro", "Rano"]
  expect tree.branch_of("Rano", "Sira") == ["Hazo", "Jiro", "Rano", "Sira"]
  expect tree.branch_of("Rano", "Jiro") == ["Jiro", "Rano"]

  // The next question is drawn as it was set, whatever was done to this one.
  tab.click("Next")
  settle()
  spun = read_tree(tab, "#drawing")
  tab.reload()
  expect read_tree(tab, "#drawing") == spun
}

test "a branch is picked on the tree, by pointer or keyboard, and a slip can be taken back" {
  tab = open_drill(2)
  play(tab, :by_ancestors, 2)
  expect text_of(tab, "#prompt") == "What's the smallest complete branch with both Jiro and Sira?"
  tab.click("Hazo")
  tab.click("Hazo")
  tab.click(css(".lemur[data-species=jiro]"))
  tab.press_in("Dova", "enter")
  tab.press_in("Rano", "space")
  expect text_of(tab, ".tray li") == "Dova | Jiro | Rano | Sira"

  tab.click("Check this branch")
  expect text_of(tab, ".reason")
    .ends_with("Hazo, Jiro, Rano and Sira. You left out Hazo. Dova doesn't descend from X.")
  tab.click(css(".lemur[data-species=hazo]"))
  expect text_of(tab, ".tray li") == "Dova | Jiro | Rano | Sira"
  tab.reload()
  expect text_of(tab, ".tray li") == "Dova | Jiro | Rano | Sira"
}

// A glide into B would hint that it's the same tree.
test "a redrawn tree glides out of the last one, but two drawings appear at once" {
  tab = open_drill(2)
  for is_redrawn in [true, true, false] {
    answer(tab, :by_ancestors)
    go_on(tab)
    at_first = read_tree(tab, "#drawing")
    settle()
    expect (read_tree(tab, "#drawing") != at_first) == is_redrawn
  }
}

test "a drawing of the same history can be turned into the other, and back" {
  tab = open_drill(2)
  play(tab, :by_ancestors, 3)
  expect not tab.is_visible("Turn B into A")
  answer(tab, :by_ancestors)
  (a, b) = (read_tree(tab, "#drawing-a"), read_tree(tab, "#drawing"))
  expect a != b

  tab.click("Turn B into A")
  settle()
  expect read_tree(tab, "#drawing") == a
  tab.click("Put B back")
  settle()
  expect read_tree(tab, "#drawing") == b
}

test "extinct branches in B are explained away, and no method is named" {
  tab = open_drill(3)
  play(tab, :by_forks, 3)
  expect tab.count(css("#drawing .fossil[data-species=hazo]")) == 3
  tab.click("They agree")
  expect text_of(tab, "#verdict h3") == "Right"
  expect text_of(tab, ".reason").contains("extinct branches, but they lead to no living lemur")
  for word in ["reading along", "counting", "measuring"] {
    expect not tab.screen().lower_ascii().contains(word)
  }
}

test "B's extinct branches and their caption go when it's turned into A, and come back with it" {
  tab = open_drill(3)
  play(tab, :by_forks, 3)
  tab.click("They agree")
  settle()
  set = read_tree(tab, "#drawing")
  expect tab.count(css("#drawing .fossil")) == 4 and text_of(tab, "figcaption").contains("†")

  tab.click("Turn B into A")
  settle()
  expect tab.count(css(".fossil")) == 0 and not text_of(tab, "figcaption").contains("†")

  tab.click(css("#drawing .knot:nth-child(1 of .knot)"))
  settle()
  expect read_tree(tab, "#drawing").row() == read_tree(tab, "#drawing-a").row().reversed()
  tab.click("Put B back")
  settle()
  expect read_tree(tab, "#drawing") == set and text_of(tab, "figcaption").contains("†")
}

test "drawings that disagree each show the branch in dispute" {
  tab = open_drill(2)
  play(tab, :by_tips, 4)
  watch_ambush(tab)
  play(tab, :by_ancestors, 7)
  answer(tab, :by_ancestors)
  expect text_of(tab, ".choice.tone-right") == "They disagree Your answer"
  expect not tab.is_visible("Turn B into A")

  (a, b) = (read_tree(tab, "#drawing-a"), read_tree(tab, "#drawing"))
  expect glowing(tab, a, "first") == a.branch_of("Hazo", "Kely")
  expect glowing(tab, b, "second") == b.branch_of("Hazo", "Kely")
  expect text_of(tab, "#drawing-a .flag") == "X" and text_of(tab, "#drawing .flag") == "Y"
}

test "B can be turned into A just when they agree, whatever was answered, and A stays as it is" {
  (seed, do_agree) = each((2, true), (5, false))
  tab = open_drill(seed)
  play(tab, :by_ancestors, 3)
  settle()
  (a, b) = (read_tree(tab, "#drawing-a"), read_tree(tab, "#drawing"))
  expect (a.branches() == b.branches()) == do_agree

  tab.click(if do_agree { "They disagree" } else { "They agree" })
  settle()
  expect text_of(tab, "#verdict h3") == "Not quite"
  expect tab.is_visible("Turn B into A") == do_agree
  expect read_tree(tab, "#drawing") == b

  tab.click(css("#drawing .knot:nth-child(2 of .knot)"))
  settle()
  expect read_tree(tab, "#drawing").branches() == b.branches()
  expect read_tree(tab, "#drawing-a") == a
}

// A student who isn't told what a long branch or a dagger means can't be blamed for misreading it.
test "lengths and fossils are explained whenever a question shows them" {
  tab = open_drill(3)
  way = each(Way.by_forks, Way.by_lengths)
  var explained_in_comparisons = 0
  for _ in 0..12 {
    settle()
    (has_fossils, is_level) = (tab.count(css(".fossil")) > 0, read_tree(tab, "#drawing").is_level())
    expect text_of(tab, "figcaption").contains("†") == has_fossils
    expect text_of(tab, "figcaption").contains("longer branch") == not is_level
    if tab.is_visible(css("#drawing-a")) and (has_fossils or not is_level) {
      explained_in_comparisons += 1
    }

    play(tab, way, 1)
    if tab.is_visible(css(".story")) { watch_ambush(tab) }
  }

  expect explained_in_comparisons > 0
}

test "each choice shows the faces that its lemurs have on the tree" {
  tab = open_drill(2)
  [rano, sira, hazo] = ["rano", "sira", "hazo"].map(
    name => coat(tab, ".lemur[data-species={name}]")
  ) else panic("three were asked for")
  expect Set.of([rano, sira, hazo]).size == 3
  expect tab.texts(css(".choice"))[..2] == ["Rano and Sira", "Rano and Hazo"]
  for (choice, place, expected) in [(1, 1, rano), (1, 2, sira), (2, 1, rano), (2, 2, hazo)] {
    expect coat(tab, ".choice:nth-child({choice}) .portrait:nth-child({place})") == expected
  }
}
