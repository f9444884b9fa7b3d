// Whole drills on a lab's tree, taken from what's on the screen.
import test_tabs { BrowserTab, css }
import ../playing {
  Way, answer, compare, go_on, open_lab_drill, pair_in, play, play_to_naming, settle, text_of,
}
import ../reading { coat, expect_legible, read_tree }
import ../rules/samples { bush, example, ladder, untidy_example }

with test_tabs

test "a student who is always right ends at 12, and has met a tie at an unresolved fork" {
  set_time_limit(120s)
  (newick, most) = each((bush, 7), (example, 7), (untidy_example, 6), ("((1,2,3),4,5)", 5))
  tab = open_lab_drill(each(1, 2), newick)
  var unresolved_ties = 0
  for index in 0..12 {
    answer(tab, :by_ancestors)
    expect text_of(tab, "#verdict h3") == "Right"
    expect tab.count(css("#drawing .lemur")) == min(5 + index / 4, most)
    expect text_of(tab, "figcaption").contains("lengths and portraits are made up")
    expect text_of(tab, "figcaption").contains("The extinct branches,")
      == (tab.count(css(".fossil")) > 0)

    reason = text_of(tab, ".reason")
    expect reason.contains("B was made up")
      == text_of(tab, ".choice.tone-right").starts_with("They disagree")
    expect reason.contains("doesn't show which split off first") == asks_about_three_branches(tab)
    if asks_about_three_branches(tab) { unresolved_ties += 1 }
    go_on(tab)
  }

  expect text_of(tab, "#results") == "12 of 12 right" and unresolved_ties > 0
}

// Whether the three species of an answered question all meet at one fork.
fn asks_about_three_branches(tab: BrowserTab) -> Bool {
  [a, b, c] = tab.texts(css(".lemur:not(.tone-none) > text")) else return false
  tree = read_tree(tab, "#drawing")
  text_of(tab, "#prompt").starts_with("Which pair")
    and tree.meeting_place(a, b) == tree.meeting_place(a, c)
    and tree.meeting_place(a, b) == tree.meeting_place(b, c)
}

test "each method is named, and goes from right to wrong on the lab's species" {
  set_time_limit(120s)
  (way, title) = each(
    (Way.by_tips, "Reading along the tips"),
    (Way.by_forks, "Counting forks"),
    (Way.by_lengths, "Measuring the branches"),
  )
  tab = open_lab_drill(each(1, 2), bush)
  play_to_naming(tab, way)
  tab.click("Show me my shortcut")
  expect text_of(tab, "#prompt") == title
  expect_demonstration(tab, way)

  // The results show it again on the last tree, which has all seven species.
  tab.click("Carry on")
  play(tab, :by_ancestors, 12 - tab.count(css(".bead.marked")))
  tab.click("Watch it fail: {title}")
  expect tab.count(css(".lemur")) == 7
  expect_demonstration(tab, way)
}

fn expect_demonstration(tab: BrowserTab, way: Way) {
  [subject, near, far] = ["subject", "first", "second"].map(
    tone => text_of(tab, ".lemur.tone-{tone}")
  ) else panic("three tones")
  expect [subject, near, far].all(name => bush.contains(name))
  loop {
    settle()
    (tree, is_over) = (read_tree(tab, ".plate"), tab.is_visible("Watch it again"))
    expect compare(tree, :by_ancestors, subject, near, far) == -1
    expect compare(tree, way, subject, near, far) == if is_over { 1 } else { -1 }
    if is_over { return }
    tab.click(css(".story + button"))
  }
}

test "a choice shows the faces that its species have on the tree, and no two there are alike" {
  tab = open_lab_drill(each(1, 2, 3), example)
  names = read_tree(tab, "#drawing").names()
  expect Set.of(names.map(name => coat(tab, ".lemur[data-species='real {name}']"))).size == 5
  (subject, first) = pair_in(tab.texts(css(".choice"))[0])
  for (place, name) in [(1, subject), (2, first)] {
    expect coat(tab, ".choice:first-child .portrait:nth-child({place})")
      == coat(tab, ".lemur[data-species='real {name}']")
  }
}

test "a drill on 200 species with names of 30 characters can be read on a phone" {
  set_time_limit(180s)
  tab = open_lab_drill(
    1,
    ladder(200)
      .replace("Microcebus_mittermeieri_MM", each("Microcebus_mittermeieri_MM", "W".repeat(26))),
  )
  tab.resize(390, 800)
  tab.set_reduced_motion(true)
  for _ in 0..4 {
    expect_legible(tab, "#drawing")
    answer(tab, :by_tips)
    expect_legible(tab, "#drawing")
    go_on(tab)
  }

  expect text_of(tab, "#prompt") == "Reading along the tips"
  expect_legible(tab, ".plate")
}
