import test_tabs { css, open_tab, wait }
import ./playing { open_drill, play, watch_ambush }

with test_tabs

test "the first tree redraws itself until someone spins it by hand" {
  tab = open_tab("/")
  first = tab.attribute(css(".tree"), "aria-label")
  expect first == "A tree that branches as (((Mena, Bika), Nofy), (Jiro, (Rano, Sira)))"
  wait(2s)
  expect tab.attribute(css(".tree"), "aria-label") != first

  tab.reload()
  tab.click("Spin the branch of Bika, Mena and Nofy")
  wait(5s)
  expect tab.attribute(css(".tree"), "aria-label")
    == "A tree that branches as ((Nofy, (Bika, Mena)), (Jiro, (Rano, Sira)))"
  expect tab.is_visible("Play")
}

test "every screen fits a small phone" {
  set_time_limit(120s)
  tab = open_tab("/")
  tab.resize(340, 700)
  expect not tab.overflows_horizontally(css("html"))

  drill = open_drill(2)
  drill.resize(340, 700)
  always(
    () => not drill.overflows_horizontally(css("html")),
    () => {
      play(drill, :by_tips, 3)
      watch_ambush(drill)
      play(drill, :by_ancestors, 9)
      drill.click("Playground")
    },
  )
}

test "nothing panics, whatever is pressed" {
  set_time_limit(120s)
  tab = open_drill(each(1, 2))
  tab.run_random_steps(80)
}
