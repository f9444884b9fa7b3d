// With square lines, the branches of an unresolved fork leave from different places on one bar.
import random
import test_tabs { BrowserTab, css, open_tab }
import ../playing { answer, give_tree, go_on, open_drill, open_lab_drill, play, settle, text_of }
import ../reading { expect_lines_to_meet_at_ancestors, wide_fork_count }
import ../rules/samples { bush, example, random_newick }

with test_tabs

const sentence = "A whole crossbar is one ancestor."

fn is_captioned(tab: BrowserTab) -> Bool { text_of(tab, "figcaption").contains(sentence) }

test "a tie on a crossbar is drawn, captioned and explained as one ancestor" {
  tab = open_lab_drill(2, example)
  expect text_of(tab, ".choice")
    == "Propithecus and Phaner | Propithecus and Eulemur | They're equally close"
  expect tab.attribute(css(".tree"), "data-shape") == "square"
  expect_lines_to_meet_at_ancestors(tab, "#drawing")
  expect tab.count(css(".crossbar")) == 1 and is_captioned(tab)

  tab.click("Propithecus and Eulemur")
  expect text_of(tab, "#verdict h3") == "Not quite"
  expect text_of(tab, ".reason").ends_with("which split off first. {sentence}")
  expect tab.count(css(".crossbar.tone-subject")) == 1
}

test "the playground has crossbars just while unresolved forks have square lines" {
  tab = open_tab("/")
  tab.set_frame_rate(4)
  tab.click("Playground")
  tab.click("Square")
  settle()
  expect tab.count(css(".crossbar")) == 0 and not is_captioned(tab)

  give_tree(tab, "(A,(B,C,D,E),F,G);")
  tab.click("Playground")
  for facing in ["Point right", "Point up", "Point left", "Point down", "Fan out"] {
    tab.click(facing)
    for (shape, count) in [("Slanted", 0), ("Curved", 0), ("Square", 2)] {
      tab.click(shape)
      settle()
      expect tab.count(css(".crossbar")) == count and is_captioned(tab) == (count > 0)
    }
  }

  for name in ["D", "E", "F", "G"] { tab.click("Remove: {name}") }
  expect tab.attribute(css(".tree"), "data-shape") == "square"
  expect tab.count(css(".crossbar")) == 0 and not is_captioned(tab)
}

test "a fork with a crossbar can be pressed, in every direction" {
  set_time_limit(120s)
  tab = open_tab("/")
  tab.resize(390, 800)
  tab.set_reduced_motion(true)
  give_tree(tab, "(A,(B,C,D,E),F,G);")
  tab.click("Playground")
  tab.click("Square")
  for facing in ["Point right", "Point up", "Point left", "Point down", "Fan out"] {
    tab.click(facing)
    for group in ["B, C, D and E", "A, B, C, D, E, F and G"] {
      before = tab.attribute(css(".tree"), "aria-label")
      tab.click("Spin the branch of {group}")
      expect tab.attribute(css(".tree"), "aria-label") != before
    }
  }
}

test "the results' advice speaks of crossbars if the drill's own tree has an unresolved fork" {
  set_time_limit(120s)
  (newick, has_unresolved_fork) = each((example, true), ("(((P,Q),R),(S,T))", false), ("", false))
  tab = if newick == "" { open_drill(2) } else { open_lab_drill(2, newick) }
  give_tree(tab, if has_unresolved_fork { "(((P,Q),R),(S,T))" } else { example })
  tab.click("Drill")
  play(tab, :by_ancestors, 12)
  expect text_of(tab, ".notes").contains("until their lines meet")
  expect text_of(tab, ".notes").contains(sentence) == has_unresolved_fork
}

// Checks each drawing on the screen, and returns how many crossbars each one has.
fn expect_honest_drawings(tab: BrowserTab) -> List<Int> {
  settle()
  drawings: List<Text> = if tab.is_visible(css("#drawing-a")) {
    ["#drawing-a", "#drawing"]
  } else {
    [".plate"]
  }

  counts = drawings.map(within => {
    expect_lines_to_meet_at_ancestors(tab, within)
    is_square = tab.attribute(css("{within} .tree"), "data-shape") == "square"
    count = tab.count(css("{within} .crossbar"))
    expect count == if is_square { wide_fork_count(tab, within) } else { 0 }
    count
  })

  expect is_captioned(tab) == (counts.sum() > 0)
  counts
}

test "on any tree, in any style, lines only meet at what's drawn as their ancestor" {
  set_time_limit(120s)
  var rng = random.new(each(0..8))
  tab = open_tab("/")
  tab.set_frame_rate(4)
  give_tree(tab, "({random_newick(edit rng, 5)},{each("(P,Q)", "P,Q")})")
  tab.click("Playground")
  for facing in ["Point right", "Point up", "Point left", "Point down", "Fan out"] {
    tab.click("Shuffle the picture")
    tab.click(["Plain", "Lengths", "Fossils"][rng.below(3)])
    tab.click(facing)
    for shape in ["Square", "Slanted", "Curved"] {
      tab.click(shape)
      _ = expect_honest_drawings(tab)
    }
  }
}

test "so they do on every screen of a drill, whose caption speaks of any crossbar" {
  set_time_limit(180s)
  var seen = Set<Text>()
  for (seed, newick) in [(1, bush), (2, bush), (3, bush), (9, bush), (2, example)] {
    tab = open_lab_drill(seed, newick)
    while not tab.is_visible(css("#results")) {
      counts = expect_honest_drawings(tab)
      if counts is [(1..), 0] { seen.add("only in A") }
      if tab.is_visible(css(".story")) {
        if counts != [0] { seen.add("demonstration") }
        tab.click(if tab.is_visible("Carry on") { "Carry on" } else { css(".story + button") })
        continue
      }

      answer(tab, if tab.count(css(".bead.marked")) < 6 { :by_tips } else { :by_ancestors })
      expect expect_honest_drawings(tab) == counts
      is_tie_on_crossbar = text_of(tab, ".reason").contains("So it's a tie.")
        and tab.count(css(".crossbar.tone-subject")) == 1
      expect text_of(tab, ".reason").contains(sentence) == is_tie_on_crossbar
      if is_tie_on_crossbar { seen.add("tie") }
      go_on(tab)
    }

    _ = expect_honest_drawings(tab)
    tab.close()
  }

  expect seen.keys().sorted() == ["demonstration", "only in A", "tie"]
}
