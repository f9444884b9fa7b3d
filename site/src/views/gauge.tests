// Trying out a named method in the playground.
import test_tabs { css }
import ../exploring { press_all }
import ../playing { Way, compare, open_drill, play, play_to_naming, settle, text_of, watch_ambush }
import ../reading { read_tree }

with test_tabs

test "a method can be tried out only once it's been named, and the drill waits meanwhile" {
  tab = open_drill(2)
  play(tab, :by_tips, 2)
  tab.click("Dova")
  tab.click("Playground")
  for name in read_tree(tab, ".playground").names()[..3] {
    tab.click(css(".playground .lemur[aria-label={name}]"))
  }

  expect tab.count(css(".gauge")) == 0

  tab.click("Drill")
  expect text_of(tab, ".tray li") == "Dova | Jiro | Sira"
  tab.click("Dova")
  play(tab, :by_tips, 2)
  tab.click("Playground")
  expect text_of(tab, ".playground .side > h3") == "Reading along the tips"
  expect tab.count(css(".playground .gauge")) == 1
}

test "a name is held back here too, until the drill has shown it" {
  tab = open_drill(1)
  play_to_naming(tab, :by_tips)
  tab.click("Playground")
  press_all(tab, read_tree(tab, ".playground").names()[..3])
  expect text_of(tab, ".playground .side > h3") == "" and tab.count(css(".gauge")) == 0

  tab.click("Drill")
  tab.click("Show me my shortcut")
  watch_ambush(tab)
  play_to_naming(tab, :by_forks)
  tab.click("Playground")
  expect text_of(tab, ".playground .side > h3") == "Reading along the tips"

  tab.click("Drill")
  tab.click("Show me my shortcut")
  tab.click("Playground")
  expect text_of(tab, ".playground .side > h3") == "Reading along the tips | Counting forks"
}

test "the gauge says what the shortcut and the ancestors pick, and a tie is a tie" {
  set_time_limit(120s)
  way = each(Way.by_tips, Way.by_forks, Way.by_lengths)
  tab = open_drill(2)
  play_to_naming(tab, way)
  tab.click("Show me my shortcut")
  tab.click("Playground")
  tree = read_tree(tab, ".playground")

  // One trio is tried for each pair of verdicts that this tree can give.
  var tried = Set<(Int, Int)>()
  for subject in tree.names() {
    for first in tree.names() {
      for second in tree.names() {
        if subject == first or subject == second or first == second { continue }
        guess = compare(tree, way, subject, first, second)
        truth = compare(tree, :by_ancestors, subject, first, second)
        if tried.has((guess, truth)) { continue }
        tried.add((guess, truth))

        press_all(tab, [subject, first, second])
        picks: List<Text> = [first, "A tie", second]
        expect tab.texts(css(".playground .gauge dd")) == [picks[guess + 1], picks[truth + 1]]
        expect text_of(tab, ".playground .gauge .tone-wrong dt")
          == if guess == truth { "" } else { "The shortcut picks" }
        expect text_of(tab, ".playground .gauge").contains("Sideways distance doesn't count.")
          == (way == :by_lengths)
        press_all(tab, [subject, first, second])
      }
    }
  }

  for verdict in -1..=1 {
    expect tried.any(((guess, _)) => guess == verdict)
      and tried.any(((_, truth)) => truth == verdict)
  }
}

test "each named method has its own gauge, which follows the picture" {
  tab = open_drill(1)
  for way in [Way.by_tips, Way.by_forks] {
    play_to_naming(tab, way)
    tab.click("Show me my shortcut")
    watch_ambush(tab)
  }

  tab.click("Playground")
  [a, b, c, ..] = read_tree(tab, ".playground").names() else panic("too few lemurs")
  press_all(tab, [a, b, c])
  for change in ["Shuffle the picture", "Fossils", "Fossils", "Plain"] {
    tab.click(change)
    settle()
    tree = read_tree(tab, ".playground")
    expect (tab.count(css(".playground .fossil")) > 0) == (change == "Fossils")
    expect tab.texts(css(".playground .measure b")) == [
      tree.places(a, b).with_noun("place", "places"),
      tree.places(a, c).with_noun("place", "places"),
      tree.forks(a, b).with_noun("fork", "forks"),
      tree.forks(a, c).with_noun("fork", "forks"),
    ]
  }
}
