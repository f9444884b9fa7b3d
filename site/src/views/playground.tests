import test_tabs { BrowserTab, css, open_tab }
import ../playing { Way, compare, open_drill, play, play_to_naming, settle, text_of, watch_ambush }
import ../reading { Reading, read_tree }

with test_tabs

fn open_playground() -> BrowserTab {
  tab = open_tab("/")
  tab.set_frame_rate(4)
  tab.click("Playground")
  tab
}

fn drawn_branches(tree: Reading) -> Set<Text> {
  var found = Set<Text>()
  for branch in tree.branches() { found.add(words.in_a_row(branch)) }
  found
}

test "the ledger matches the drawn lines through every spin and style" {
  tab = open_playground()
  ledger = tab.texts(css(".ledger li"))
  expect ledger.size == 6
  styles = [
    "Slanted",
    "Point up",
    "Fossils",
    "Point left",
    "Lengths",
    "Fan out",
    "Square",
    "Point down",
    "Shuffle the picture",
  ]
  var rows = Set.of([read_tree(tab, ".playground").row()])
  for index, style in styles {
    for label in ["Spin the branch of {ledger[index % 6]}", Text(style)] {
      tab.click(label)
      settle()
      tree = read_tree(tab, ".playground")
      rows.add(tree.row())
      expect drawn_branches(tree) == Set.of(ledger) and tab.texts(css(".ledger li")) == ledger
    }
  }

  expect text_of(tab, ".ledger p").starts_with("You've seen {rows.size} of the 64 orders")
}

test "each style's button draws the tree in that style" {
  tab = open_playground()
  for (label, attribute, expected) in [
    ("Square", "data-shape", "square"),
    ("Slanted", "data-shape", "slanted"),
    ("Curved", "data-shape", "curved"),
    ("Point up", "data-facing", "up"),
    ("Point left", "data-facing", "left"),
    ("Fan out", "data-facing", "fan"),
    ("Point down", "data-facing", "down"),
    ("Point right", "data-facing", "right"),
  ] {
    tab.click(label)
    expect tab.attribute(css(".tree"), attribute) == expected
  }

  for label in ["Lengths", "Fossils", "Plain"] {
    tab.click(label)
    settle()
    expect read_tree(tab, ".playground").is_level() == (label != "Lengths")
    expect (tab.count(css(".fossil")) > 0) == (label == "Fossils")
  }
}

test "two lemurs show their branch, and three are compared" {
  tab = open_playground()
  tree = read_tree(tab, ".playground")
  [a, b, c, ..] = tree.names() else panic("too few lemurs")
  tab.click(a)
  tab.click(b)
  expect text_of(tab, ".reason")
    .contains("makes the branch: {words.in_a_row(tree.branch_of(a, b))}.")
  expect tab.texts(css(".lemur[aria-pressed=true]")) == [a, b]
  tab.click(c)
  expect text_of(tab, ".reason").ends_with(match compare(tree, :by_ancestors, a, b, c) {
    -1 => "So {a} and {b} are closer."
    1 => "So {a} and {c} are closer."
    else => "So it's a tie."
  })

  expect tab.count(css(".gauge")) == 0

  tab.click("New tree")
  expect text_of(tab, ".reason") == "Press two lemurs to find their most recent common ancestor."
  expect text_of(tab, ".ledger p").starts_with("You've seen 1 of")
}

test "a method can be tried out only once it's been named, and the drill waits meanwhile" {
  tab = open_drill(2)
  play(tab, :by_tips, 2)
  tab.click("Dova")
  tab.click("Playground")
  for name in read_tree(tab, ".playground").names()[..3] {
    tab.click(css(".playground .lemur[aria-label={name}]"))
  }

  expect tab.count(css(".gauge")) == 0

  tab.click("Drill")
  expect text_of(tab, ".tray li") == "Dova | Jiro | Sira"
  tab.click("Dova")
  play(tab, :by_tips, 2)
  tab.click("Playground")
  expect text_of(tab, ".playground .side > h3") == "Reading along the tips"
  expect tab.count(css(".playground .gauge")) == 1
}

// Presses the three lemurs, or lets them go.
fn press_all(tab: BrowserTab, names: [Text]) {
  for name in names { tab.click(css(".playground .lemur[aria-label={name}]")) }
}

test "a name is held back here too, until the drill has shown it" {
  tab = open_drill(1)
  play_to_naming(tab, :by_tips)
  tab.click("Playground")
  press_all(tab, read_tree(tab, ".playground").names()[..3])
  expect text_of(tab, ".playground .side > h3") == "" and tab.count(css(".gauge")) == 0

  tab.click("Drill")
  tab.click("Show me my shortcut")
  watch_ambush(tab)
  play_to_naming(tab, :by_forks)
  tab.click("Playground")
  expect text_of(tab, ".playground .side > h3") == "Reading along the tips"

  tab.click("Drill")
  tab.click("Show me my shortcut")
  tab.click("Playground")
  expect text_of(tab, ".playground .side > h3") == "Reading along the tips | Counting forks"
}

test "the gauge says what the shortcut and the ancestors pick, and a tie is a tie" {
  set_time_limit(120s)
  way = each(Way.by_tips, Way.by_forks, Way.by_lengths)
  tab = open_drill(2)
  play_to_naming(tab, way)
  tab.click("Show me my shortcut")
  tab.click("Playground")
  tree = read_tree(tab, ".playground")

  // One trio is tried for each pair of verdicts that this tree can give.
  var tried = Set<(Int, Int)>()
  for subject in tree.names() {
    for first in tree.names() {
      for second in tree.names() {
        if subject == first or subject == second or first == second { continue }
        guess = compare(tree, way, subject, first, second)
        truth = compare(tree, :by_ancestors, subject, first, second)
        if tried.has((guess, truth)) { continue }
        tried.add((guess, truth))

        press_all(tab, [subject, first, second])
        picks: List<Text> = [first, "A tie", second]
        expect tab.texts(css(".playground .gauge dd")) == [picks[guess + 1], picks[truth + 1]]
        expect text_of(tab, ".playground .gauge .tone-wrong dt")
          == if guess == truth { "" } else { "The shortcut picks" }
        expect text_of(tab, ".playground .gauge").contains("Sideways distance doesn't count.")
          == (way == :by_lengths)
        press_all(tab, [subject, first, second])
      }
    }
  }

  for verdict in -1..=1 {
    expect tried.any(((guess, _)) => guess == verdict)
      and tried.any(((_, truth)) => truth == verdict)
  }
}

test "each named method has its own gauge, which follows the picture" {
  tab = open_drill(1)
  for way in [Way.by_tips, Way.by_forks] {
    play_to_naming(tab, way)
    tab.click("Show me my shortcut")
    watch_ambush(tab)
  }

  tab.click("Playground")
  [a, b, c, ..] = read_tree(tab, ".playground").names() else panic("too few lemurs")
  press_all(tab, [a, b, c])
  for change in ["Shuffle the picture", "Fossils", "Fossils", "Plain"] {
    tab.click(change)
    settle()
    tree = read_tree(tab, ".playground")
    expect (tab.count(css(".playground .fossil")) > 0) == (change == "Fossils")
    expect tab.texts(css(".playground .measure b")) == [
      tree.places(a, b).with_noun("place", "places"),
      tree.places(a, c).with_noun("place", "places"),
      tree.forks(a, b).with_noun("fork", "forks"),
      tree.forks(a, c).with_noun("fork", "forks"),
    ]
  }
}
