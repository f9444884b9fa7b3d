// With square lines, the branches of an unresolved fork leave from different places on one bar.
import test_tabs { BrowserTab, css, open_tab }
import ../playing { give_tree, open_drill, open_lab_drill, play, settle, text_of }
import ../rules/samples { example }

with test_tabs

const sentence = "A whole crossbar is one ancestor."

fn is_captioned(tab: BrowserTab) -> Bool { text_of(tab, "figcaption").contains(sentence) }

test "a tie on a crossbar is drawn, captioned and explained as one ancestor" {
  tab = open_lab_drill(2, example)
  expect text_of(tab, ".choice")
    == "Propithecus and Phaner | Propithecus and Eulemur | They're equally close"
  expect tab.attribute(css(".tree"), "data-shape") == "square"
  expect tab.count(css(".crossbar")) == 1 and is_captioned(tab)

  tab.click("Propithecus and Eulemur")
  expect text_of(tab, "#verdict h3") == "Not quite"
  expect text_of(tab, ".reason").ends_with("which split off first. {sentence}")
  expect tab.count(css(".crossbar.tone-subject")) == 1
}

test "the playground has crossbars just while unresolved forks have square lines" {
  tab = open_tab("/")
  tab.set_frame_rate(4)
  tab.click("Playground")
  tab.click("Square")
  settle()
  expect tab.count(css(".crossbar")) == 0 and not is_captioned(tab)

  give_tree(tab, "(A,(B,C,D,E),F,G);")
  tab.click("Playground")
  for facing in ["Point right", "Point up", "Point left", "Point down", "Fan out"] {
    tab.click(facing)
    for (shape, count) in [("Slanted", 0), ("Curved", 0), ("Square", 2)] {
      tab.click(shape)
      settle()
      expect tab.count(css(".crossbar")) == count and is_captioned(tab) == (count > 0)
    }
  }

  for name in ["D", "E", "F", "G"] { tab.click("Remove: {name}") }
  expect tab.attribute(css(".tree"), "data-shape") == "square"
  expect tab.count(css(".crossbar")) == 0 and not is_captioned(tab)
}

test "a fork with a crossbar can be pressed, in every direction" {
  set_time_limit(120s)
  tab = open_tab("/")
  tab.resize(390, 800)
  tab.set_reduced_motion(true)
  give_tree(tab, "(A,(B,C,D,E),F,G);")
  tab.click("Playground")
  tab.click("Square")
  for facing in ["Point right", "Point up", "Point left", "Point down", "Fan out"] {
    tab.click(facing)
    for group in ["B, C, D and E", "A, B, C, D, E, F and G"] {
      before = tab.attribute(css(".tree"), "aria-label")
      tab.click("Spin the branch of {group}")
      expect tab.attribute(css(".tree"), "aria-label") != before
    }
  }
}

test "the results' advice speaks of crossbars if the drill's own tree has an unresolved fork" {
  set_time_limit(120s)
  (newick, is_unresolved) = each((example, true), ("(((P,Q),R),(S,T))", false), ("", false))
  tab = if newick == "" { open_drill(2) } else { open_lab_drill(2, newick) }
  give_tree(tab, if is_unresolved { "(((P,Q),R),(S,T))" } else { example })
  tab.click("Drill")
  play(tab, :by_ancestors, 12)
  expect text_of(tab, ".notes").contains("until their lines meet")
  expect text_of(tab, ".notes").contains(sentence) == is_unresolved
}
