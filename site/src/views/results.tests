import test_tabs { BrowserTab, css }
import ../playing {
  Way, answer, compare, go_on, open_drill, play, play_to_naming, settle, text_of, watch_ambush,
}
import ../reading { read_tree }
import ../rules/students { sit }

with test_tabs

fn fall_for_the_tips() -> BrowserTab {
  tab = open_drill(2)
  play(tab, :by_tips, 4)
  watch_ambush(tab)
  tab
}

test "a perfect drill names no shortcut" {
  tab = open_drill(7)
  play(tab, :by_ancestors, 11)
  answer(tab, :by_ancestors)
  tab.click("See my results")
  expect text_of(tab, "#results") == "12 of 12 right" and tab.is_focused(css("#results"))
  expect text_of(tab, ".scores dd") == "6 of 6 | 2 of 2 | 3 of 3 | 3 of 3"
  expect text_of(tab, ".outcome").starts_with("No redrawing fooled you.")
  expect tab.count(css(".habit")) == 0

  tab.click("Take a new drill")
  expect text_of(tab, ".sheet > header .eyebrow") == "Question 1 · a new tree"
}

test "three mistakes are too few to name, even at the end" {
  tab = open_drill(2)
  play(tab, :by_tips, 3)
  play(tab, :by_ancestors, 9)
  expect text_of(tab, "#results") == "9 of 12 right"
  expect text_of(tab, ".outcome") == "No one shortcut fit your answers often enough to be named."
  tab.click("Question 2, wrong")
  expect text_of(tab, ".remark").starts_with("A common shortcut")
  expect tab.count(css(".habit")) == 0
}

test "a habit that was shaken off is reported, and its questions can be looked at again" {
  tab = fall_for_the_tips()
  play(tab, :by_ancestors, 8)
  expect text_of(tab, "#results") == "8 of 12 right"
  expect text_of(tab, ".scores dd") == "4 of 6 | 3 of 4 | 2 of 3 | 2 of 3"
  expect text_of(tab, ".habit .eyebrow, .habit h3") == "Shaken off | Reading along the tips"
  expect text_of(tab, ".outcome") == "The picture had you fooled, and then you saw through it."

  tab.click("Question 1, wrong")
  expect read_tree(tab, "#drawing").row() == ["Dova", "Jiro", "Rano", "Sira", "Hazo"]
  expect text_of(tab, ".choice.tone-wrong") == "Rano and Sira Your answer"
  expect text_of(tab, ".remark") == "Reading along the tips gives that very answer."

  tab.click("Watch it fail: Reading along the tips")
  expect text_of(tab, ".evidence").ends_with("to questions 1, 2, 3 and 4.")
}

test "an unbroken habit earns extra questions, up to eighteen" {
  tab = fall_for_the_tips()
  play(tab, :by_tips, 7)
  answer(tab, :by_tips)
  tab.click("One more, to shake it off")
  expect tab.count(css(".bead")) == 13
  play(tab, :by_tips, 4)
  play(tab, :by_ancestors, 2)
  expect text_of(tab, "#results") == "2 of 18 right"
  expect text_of(tab, ".habit .eyebrow") == "Still to shake off"
  expect text_of(tab, ".tally")
    == "You gave its answer to 16 of the 18 questions that could catch it out."
}

test "the extra questions stop as soon as the habit is broken" {
  tab = fall_for_the_tips()
  play(tab, :by_tips, 7)
  play(tab, :by_ancestors, 3)
  expect text_of(tab, "#results") == "3 of 14 right"
}

test "a student with two habits gets each one's own tally and demonstration" {
  tab = open_drill(77)
  for way in [Way.by_tips, Way.by_forks] {
    play_to_naming(tab, way)
    tab.click("Show me my shortcut")
    watch_ambush(tab)
  }

  play(tab, :by_forks, 4)
  play(tab, :by_ancestors, 4)
  expect text_of(tab, ".habit .eyebrow, .habit h3")
    == "Still to shake off | Reading along the tips | Shaken off | Counting forks"
  expect text_of(tab, ".outcome").starts_with("The look of the picture is still steering you.")
  expect tab.texts(css(".tally")) == [
    "You gave its answer to 4 of the 13 questions that could catch it out.",
    "You gave its answer to 8 of the 11 questions that could catch it out.",
  ]

  for (title, unit, numbers) in [
    ("Counting forks", "fork", "5, 6, 9, 10, 11, 12, 13 and 14"),
    ("Reading along the tips", "place", "1, 2, 3 and 4"),
  ] {
    tab.click("Watch it fail: {title}")
    expect text_of(tab, "#review #prompt") == title
    expect text_of(tab, ".evidence").ends_with("to questions {numbers}.")
    expect text_of(tab, ".measure b").contains(unit)
    expect text_of(tab, ".story").ends_with("Now redraw the tree.")
    tab.click(css(".story + button"))
  }
}

test "one mistake isn't a perfect drill, and it's the first thing to be looked back at" {
  tab = open_drill(2)
  play(tab, :by_ancestors, 2)
  play(tab, :by_tips, 1)
  play(tab, :by_ancestors, 9)
  expect text_of(tab, "#results") == "11 of 12 right"
  expect text_of(tab, ".outcome").starts_with("No one shortcut")
  expect text_of(tab, "#review .sheet > header .eyebrow") == "Question 3"
}

test "a student who has just taken up another shortcut is followed up, and isn't praised" {
  tab = open_drill(8)
  play_to_naming(tab, :by_forks)
  tab.click("Show me my shortcut")
  watch_ambush(tab)
  play(tab, :by_tips, 11 - tab.count(css(".bead.marked")))
  answer(tab, :by_tips)
  expect text_of(tab, ".findings li")
    == "Counting forks is shaken off | On the trail of a shortcut: 2 clues"
  tab.click("One more, to be sure")
  expect text_of(tab, ".sheet > header .eyebrow") == "Question 13 · a new tree"

  // Following it every other time keeps the trail open, and never earns a name.
  for _ in 0..3 {
    play(tab, :by_ancestors, 1)
    play(tab, :by_tips, 1)
  }

  expect text_of(tab, "#results") == "8 of 18 right"
  expect text_of(tab, ".outcome")
    == "You shook off what was spotted, but some of your other answers may point to a shortcut too. Have another go to find out."
  expect text_of(tab, ".habit .eyebrow, .habit h3") == "Shaken off | Counting forks"
  expect not tab.screen().lower_ascii().contains("reading along the tips")
}

test "the results mention a trail just when one is open, and then give no praise" {
  set_time_limit(120s)
  var seen = Set<(Bool, Bool)>()
  for seed in 0..100 {
    for method in Method.all {
      book = sit(u32(seed), method, learns: true, guesses: 0.6).book
      (said, is_on_trail) = (outcome(book), book.suspect() is not none)
      expect said.contains("may point to a shortcut") == is_on_trail
      expect not (is_on_trail and said.contains("saw through"))
      expect Method.all.all(it => not said.lower_ascii().contains(habits.title(it).lower_ascii()))
      if is_on_trail { seen.add((book.named.is_empty(), book.favorite() is none)) }
    }
  }

  // A trail was left open with nothing named, with a habit that lasts, and with one shaken off.
  expect seen.size == 3
}

test "a student who never accepts a tie is shown that, and the ties still count as closer pairs" {
  tab = open_drill(3)
  while not tab.is_visible(css("#results")) {
    settle()
    pairs = tab.texts(css(".choice"))
    is_tie = pairs.size == 3
      and compare(
        read_tree(tab, "#drawing"),
        :by_ancestors,
        pairs[0][..4],
        pairs[0][9..],
        pairs[1][9..],
      ) == 0
    if is_tie { tab.click(pairs[0]) } else { answer(tab, :by_ancestors) }
    go_on(tab)
  }

  expect text_of(tab, "#results") == "9 of 12 right"
  expect text_of(tab, ".scores dt")
    == "Closer pairs | Ties among them | Complete branches | Two drawings"

  // A trail was followed for a while, which put pairs in the place of two complete branches.
  expect text_of(tab, ".scores dd") == "5 of 8 | 0 of 3 | 1 of 1 | 3 of 3"
}

test "a drill that asked no tie has no score on ties" {
  tab = open_drill(18)
  play(tab, :by_ancestors, 12)
  expect text_of(tab, ".scores dt") == "Closer pairs | Complete branches | Two drawings"
  expect text_of(tab, ".scores dd") == "6 of 6 | 3 of 3 | 3 of 3"
}
