import test_tabs { BrowserTab, css, open_tab, wait }
import ./playing { answer, give_tree, open_drill, open_lab_drill, play, text_of, watch_ambush }
import ./rules/samples { ladder, untidy_example }

with test_tabs

test "the first tree redraws itself until someone spins it by hand" {
  tab = open_tab("/")
  first = tab.attribute(css(".tree"), "aria-label")
  expect first == "A tree that branches as (((Mena, Bika), Nofy), (Jiro, (Rano, Sira)))"
  wait(2s)
  expect tab.attribute(css(".tree"), "aria-label") != first

  tab.reload()
  tab.click("Spin the branch of Bika, Mena and Nofy")
  wait(5s)
  expect tab.attribute(css(".tree"), "aria-label")
    == "A tree that branches as ((Nofy, (Bika, Mena)), (Jiro, (Rano, Sira)))"
  expect tab.is_visible("Play")
}

test "every screen fits a small phone" {
  set_time_limit(120s)
  tab = open_tab("/")
  tab.resize(340, 700)
  expect not tab.overflows_horizontally(css("html"))

  drill = open_drill(2)
  drill.resize(340, 700)
  always(
    () => not drill.overflows_horizontally(css("html")),
    () => {
      play(drill, :by_tips, 4)
      watch_ambush(drill)
      play(drill, :by_ancestors, 8)
      drill.click("Playground")
    },
  )
}

test "nothing panics, whatever is pressed" {
  set_time_limit(120s)
  tab = open_drill(each(1, 2))
  tab.run_random_steps(80)
}

test "the screens for a lab's tree fit a small phone" {
  set_time_limit(120s)
  wide = ladder(200).replace("Microcebus_mittermeieri_MM", "W".repeat(26))
  tab = open_lab_drill(2, wide)
  tab.resize(340, 700)
  always(
    () => not tab.overflows_horizontally(css("html")),
    () => {
      play(tab, :by_tips, 4)
      watch_ambush(tab)
      give_tree(tab, "(P,{"W".repeat(99)})")
      give_tree(tab, wide)
      tab.click("Playground")
    },
  )
}

test "nothing panics on a lab's tree, whatever is pressed" {
  set_time_limit(120s)
  tab = open_lab_drill(1, untidy_example)
  give_tree(tab, untidy_example)
  tab.click(each("Drill", "Playground"))
  tab.run_random_steps(60)
}

// Where the student has got to, leaving out whatever depends on a new drill's random trees.
fn whereabouts(tab: BrowserTab) -> Text {
  text_of(tab, ".eyebrow, .story, .bead, #verdict, button:not(.choice)")
}

// Presses each button on the screen both ways, and puts the saved drill back after each press.
fn expect_double_clicks_to_count_once(tab: BrowserTab) {
  saved = tab.stored(:local, "drill") else "\{}"
  for label in tab.texts(css("main button:enabled")) {
    var outcomes = List<Text>()
    for is_double in [false, true] {
      button = css("main button", text: label)
      if is_double { tab.double_click(button) } else { tab.click(button) }
      outcomes.push(whereabouts(tab))
      tab.store(:local, "drill", saved)
      tab.reload()
    }

    expect (label, outcomes[1]) == (label, outcomes[0])
  }
}

test "a double click counts as one on the first screen" {
  set_time_limit(120s)
  expect_double_clicks_to_count_once(open_tab("/"))
}

test "a double click counts as one on each kind of question, open or answered" {
  set_time_limit(120s)
  tab = open_drill(2)
  play(tab, :by_ancestors, each(0, 2, 3))
  expect_double_clicks_to_count_once(tab)
  answer(tab, :by_ancestors)
  expect_double_clicks_to_count_once(tab)
}

test "a double click counts as one on a demonstration, and on the results" {
  set_time_limit(120s)
  tab = open_drill(2)
  play(tab, :by_tips, 4)
  expect_double_clicks_to_count_once(tab)
  watch_ambush(tab)
  play(tab, :by_ancestors, 8)
  expect_double_clicks_to_count_once(tab)
}
