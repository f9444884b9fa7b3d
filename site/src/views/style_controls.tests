import test_tabs { css }
import ../exploring { open_lab_playground, open_playground }
import ../playing { settle }
import ../reading { expect_legible, read_tree }

with test_tabs

test "each style's button draws the tree in that style" {
  tab = open_playground()
  for (label, attribute, expected) in [
    ("Square", "data-shape", "square"),
    ("Slanted", "data-shape", "slanted"),
    ("Curved", "data-shape", "curved"),
    ("Point up", "data-facing", "up"),
    ("Point left", "data-facing", "left"),
    ("Fan out", "data-facing", "fan"),
    ("Point down", "data-facing", "down"),
    ("Point right", "data-facing", "right"),
  ] {
    tab.click(label)
    expect tab.attribute(css(".tree"), attribute) == expected
  }

  for label in ["Lengths", "Fossils", "Plain"] {
    tab.click(label)
    settle()
    expect read_tree(tab, ".playground").is_level() == (label != "Lengths")
    expect (tab.count(css(".fossil")) > 0) == (label == "Fossils")
  }
}

test "long names are whole and legible in every style, on a phone and on a laptop" {
  set_time_limit(180s)
  names = [
    "Daubentonia madagascariensis",
    "Microcebus mittermeieri MM0199",
    "W".repeat(30),
    "abcdefghijklmnopqrstuvwxyzabcd",
    "Eulemur (red), Ranomafana",
    "MMMMMMMMM MMMMMMMMM MMMMMMMMMM",
    "P",
  ].map(name => Text(name))
  [a, b, c, d, e, f, g] = names.map(name => "'{name}'") else panic("seven names")
  tab = open_lab_playground("(({a},{b},{c}),({d},({e},{f})),{g})")
  tab.set_reduced_motion(true)
  tab.resize(each(390, 1280), 700)
  expect tab.texts(css(".lemur > text")) == names.sorted()

  // A name is at its widest when it's pressed, and so in bold.
  for name in [names[2], names[3], names[5]] {
    tab.press_in(css(".lemur[aria-label='{name}']"), "enter")
  }

  for facing in ["Point right", "Point up", "Point left", "Point down", "Fan out"] {
    for detail in ["Plain", "Lengths", "Fossils"] {
      tab.click(detail)
      tab.click(facing)
      expect_legible(tab, ".playground")
    }
  }
}
